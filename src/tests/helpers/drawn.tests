// Draws stations and storms at random. A storm is a long run of any actions at all.
import random { Rng }
import /src/network { Delay }
import /src/scenario { Action, Cue, Scenario }
import /src/station { Station }

pub const storm_length = 40s
const longest_delay = 3s
pub const quick_delay = 100ms

pub fn add_cue(edit scenario: Scenario, at: Duration, action: Action) {
  scenario.cues.push(Cue { at, action, text: "{action}" })
}

// Returns a station of 1 to 7 studios, to which nothing happens yet.
pub fn any_station(edit rng: Rng, length: Duration) -> Scenario {
  station = Station { studios: rng.between(1, 7) }
  Scenario { station, names: [], seed: rng.below(1 << 30), length, cues: [] }
}

pub fn fixed_delay(delay: Duration) -> Action {
  :network(:delay(Delay { shortest: delay, longest: delay }))
}

pub fn any_delay(edit rng: Rng, limit: Duration) -> Action {
  longest = rng.between(0, limit.ms())
  :network(:delay(Delay { shortest: rng.between(0, longest) * 1ms, longest: longest * 1ms }))
}

fn any_action(edit rng: Rng, station: Station) -> Action {
  studio = rng.below(station.studios)
  machine = rng.below(station.machines())
  match rng.below(20) {
    0..=2 => :ready(studio, true)
    3 => :ready(studio, false)
    4 => :handover(studio, (studio + rng.between(1, station.studios)) % station.voters())
    5..=6 => :crash(machine)
    7..=11 => :restart(machine)
    12 => :network(:loss(rng.below(60)))
    13 => :network(:repeat(rng.below(101)))
    14 => any_delay(edit rng, if rng.chance(0.3) { longest_delay } else { 400ms })
    15 => :network(:partition([machine, rng.below(station.machines())]))
    16 => :network(:cut(machine, rng.below(station.machines())))
    else => :network(:heal)
  }
}

pub fn any_storm(edit rng: Rng, length: Duration) -> Scenario {
  var scenario = any_station(edit rng, length), at = 0s
  longest_gap = rng.between(100, 2000)
  while at < storm_length {
    add_cue(edit scenario, at, any_action(edit rng, scenario.station))
    at += rng.below(longest_gap) * 1ms
  }

  scenario
}

// Returns the latest that a message can arrive, if it's sent by `time`.
pub fn last_arrival(scenario: Scenario, time: Duration) -> Duration {
  var longest = 20ms, latest = 0s  // This is the default delay.
  for cue in scenario.cues {
    :network(:delay(delay)) = cue.action else continue
    if cue.at > time { break }
    latest = max(latest, cue.at + longest)
    longest = delay.longest
  }

  max(latest, time + longest)
}
