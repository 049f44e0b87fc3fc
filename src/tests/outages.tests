// After a single outage, the fallback player waits for a ready studio, but not for long.
import random { Rng }
import /src/logbook
import /src/network { Delay }
import /src/scenario { Action, Scenario }
import /src/simulation
import /src/station { Id, Station }
import ./helpers/cycles { Cycle }
import ./helpers/drawn { add_cue, any_delay, any_station, quick_delay }
import ./helpers/faults { Faults, any_fault, handicaps, impose }
import ./helpers/listening { heard_in, last_switch, shows_in, switches_in }
import ./helpers/written { expect_heard, read_scenario, station_with }

// A studio that can take the air goes first.

test "a ready studio goes ahead of the fallback player when a majority comes back" {
  outage = each(
    "9s crash sport; 20.05s restart sport",
    "9s partition sport; 14.15s heal",  // This is just as the fallback player's turn comes.
  )
  expect shows_in(station_with("0s ready music; 5s ready news; 10s crash music; {outage}"))
    == "music 1, news 2"
}

test "an outage of one beat gives a studio that comes back with it the whole head start" {
  show = "0s ready music; 5s ready sport; 9s cut sport transmitter; 10.98s unready music"
  outage = each("partition fallback", "partition transmitter", "partition news music")
  for heal_ms in 13_000..=14_200 by 50 {
    expect shows_in(station_with("{show}; {heal_ms - 100}ms {outage}; {heal_ms}ms heal"))
      == "music 1, sport 2"
  }
}

test "a studio that comes back with a second short outage still goes first" {
  show = "0s ready music; 5s ready sport; 9s cut transmitter sport; 10.98s unready music"
  length_ms = each(100, 200, 500)
  for first_ms in [11_500, 13_500] {
    first = "{first_ms}ms partition news music; {first_ms + length_ms}ms heal"
    still_cut = "{first_ms + length_ms}ms cut transmitter sport"
    for second_ms in first_ms + 600..=first_ms + 2_900 by 230 {
      second = "{second_ms}ms partition news music; {second_ms + length_ms}ms heal"
      scenario = station_with("{show}; {first}; {still_cut}; {second}")
      expect shows_in(Scenario { ..scenario, length: 22s }) == "music 1, sport 2"
    }
  }
}

test "a handover that failed doesn't count as the fallback player's wait" {
  // It calls the roll from 4s to 6s, and then can't win the handover before news crashes.
  earlier = "0s ready news; 3s cut news transmitter; 6s heal; 7s ready sport"
  handover = "8s cut music fallback; 8s cut sport fallback; 9s handover news fallback"
  for heal_ms in 16_100..=16_300 by 50 {
    scenario = station_with("{earlier}; {handover}; 15s crash news; {heal_ms}ms heal")
    expect shows_in(scenario) == "news 1, news 1, sport 2"
  }
}

test "the fallback player doesn't resume ahead of a studio that got ready during an outage" {
  outage = each(
    "9s crash sport; 10s partition fallback; 20s heal",
    "10s partition transmitter; 20s heal",
    "10s crash transmitter; 20s restart transmitter",
    "11.9s crash transmitter; 12.1s restart transmitter",
  )
  expect shows_in(station_with("12s ready music; {outage}")) == "fallback 1, music 2"
}

test "the fallback player isn't elected while a studio waits for a candidate that has failed" {
  // Only talk hears sport's request for votes.
  scenario = read_scenario("""
    studios news music sport talk
    length 30s
    at 0s delay 75ms 75ms
    at 0s ready news
    at 6s ready sport
    at 6s ready talk
    at 6.4s unready news
    at 7.25s cut sport news
    at 7.25s cut sport music
    at 7.25s cut sport fallback
    """)
  expect shows_in(scenario) == "news 1, talk 3"
}

test "the fallback player doesn't resume while a studio waits for a candidate that has failed" {
  // music stands, and then hears no votes.
  outage = "0s delay 10ms 10ms; 5s crash transmitter; 8s restart transmitter"
  deaf = "9.65s cut news music; 9.65s cut sport music; 9.65s cut fallback music"
  expect shows_in(station_with("{outage}; 6s ready music; 6s ready sport; {deaf}"))
    == "fallback 1, sport 3"
}

test "answers that were lost in an earlier wait don't make a single outage look like many" {
  expect_heard("10s partition transmitter; 12s ready music; 20s heal", "fallback, dead, music")
}

// One that can't only holds the fallback player up for so long.

test "a ready studio that can't win or can't feed doesn't hold up the fallback player" {
  for links in [
    "cut news transmitter",
    "cut transmitter news",
    "cut music news; 0s cut sport news",
  ] {
    expect heard_in(station_with("0s ready news; 0s {links}")) == "fallback"
  }
}

test "with no studio that can take the air, the fallback player follows in good time" {
  (cues, deadline) = each(
    ("9s crash sport; 20s restart sport", 26s),
    ("5s ready news; 9s cut news transmitter; 9s crash sport; 20s restart sport", 26s),
    ("0s heal", 14.5s),
  )
  scenario = station_with("0s ready music; 10s crash music; {cues}")
  expect shows_in(scenario) == "music 1, fallback 2"
  expect shows_in(Scenario { ..scenario, length: deadline }) == "music 1, fallback 2"
}

test "with no studio that can take the air, the fallback player resumes in its old term" {
  (cues, deadline) = each(
    ("10s crash transmitter; 20s restart transmitter", 20.3s),
    ("10s partition fallback; 15s crash news; 15s crash music; 20s heal", 20.3s),
    ("10s partition fallback; 11s crash news; 12s ready music; 20s heal; 20s cut sport music", 26s),
  )
  scenario = station_with(cues)
  expect shows_in(scenario) == "fallback 1, fallback 1"
  expect shows_in(Scenario { ..scenario, length: deadline }) == "fallback 1, fallback 1"
}

test "a studio that stands but can't win doesn't keep the air dead for over six timeouts" {
  // news is endorsed by everyone as the majority comes back, and then hears only the transmitter.
  outage = "0s delay 50ms 50ms; 0s partition music sport; 0s ready news; 10s heal"
  deaf = "10.06s cut music news; 10.06s cut sport news; 10.06s cut fallback news"
  expect shows_in(Scenario { ..station_with("{outage}; {deaf}"), length: 16s }) == "fallback 2"
}

test "a studio that keeps looking electable but never wins costs twelve timeouts" {
  outage = each("0s heal", "0s ready news; 5s unready news")  // It resumes, or has to be elected.

  // Every two seconds, music reaches the other studios for one beat.
  cycle = Cycle { begins: 10s, ends: 30s, period: 2s, lasts: 100ms }
  flaps =
    cycle.lines("heal; cut music fallback", "cut music news; cut music sport; cut music fallback")
  cues = "0s delay 50ms 50ms; {outage}; 5s partition transmitter; 6s ready music"

  entries = simulation.run(station_with(cues, flaps)).entries
  shows = entries.filter(entry => entry.at > 5s and entry.event is :on_air(_, _))
  expect shows is [show] and show.event is :on_air(3, _) and 22s < show.at < 23s
}

test "lost roll calls don't let a studio that can't win or feed keep the fallback player off" {
  loss = each(1, 10, 33)
  links = each("cut transmitter news", "cut music news; 0s cut sport news")
  for seed in 0..5 {
    scenario = station_with("0s loss {loss}%; 0s ready news; 0s {links}")
    expect heard_in(Scenario { ..scenario, seed }).starts_with("fallback")
  }
}

test "under light loss, a deaf studio seldom costs the fallback player over one more wait" {
  set_time_limit(120s)

  // Only a bare majority hears the roll call, so every lost message misses a call.
  scenario = station_with(
    "0s ready news; 5s loss 1%; 5s ready music; 5s cut transmitter music; 10s crash news"
  )
  var late = 0
  for seed in 1..=200 {
    entries = simulation.run(Scenario { ..scenario, seed, length: 22s }).entries
    on_air = entries.first_where(entry => entry.event is :on_air(3, _))
    expect on_air is not none
    if on_air is some(entry) and entry.at > 18.5s { late += 1 }
  }

  expect late <= 2
}

// The rest play random outages, on a network that loses nothing unless the title says so.

fn any_faults(edit rng: Rng, station: Station) -> Faults {
  var faults = Faults {}
  for _ in 0..rng.below(station.machines()) {
    machine = rng.below(station.machines())
    others = List.filled_by(station.machines(), id => id).filter(id => id != machine)
    match rng.below(5) {
      0 => faults.add(:down, machine, station)
      1 => faults.add(:isolated, machine, station)
      2 => faults.add(:cannot_feed, machine, station)
      else => faults.cuts.push((others[rng.below(others.size)], machine))
    }
  }

  faults
}

// Draws until the fallback player is, or isn't, let through.
fn any_faults_for_fallback(edit rng: Rng, station: Station, is_let_through: Bool) -> Faults {
  loop {
    faults = any_faults(edit rng, station)
    if faults.lets_through(station.fallback(), station) == is_let_through { return faults }
  }
}

// Half of the time the sign-off is cut off, so that the fallback player has its usual wait.
fn Scenario.end_show(edit self, edit rng: Rng, at: Duration, source: Id) {
  if rng.chance(0.5) {
    add_cue(edit self, at, :network(:cut(source, @station.transmitter())))
  }

  add_cue(edit self, at, :ready(source, false))
}

// The outage keeps the fallback player from the transmitter or a majority, from `begins` until
// `ends`. `has_studio` says whether a ready studio can reach both from then on, as it can.
data Outage { scenario: Scenario, begins: Duration, ends: Duration, has_studio: Bool }

// A show ends at 6s, and the outage begins before, during or after the wait that follows.
fn any_outage(edit rng: Rng) -> Outage {
  var scenario = any_station(edit rng, 0s)
  station = scenario.station
  longest = rng.between(0, quick_delay.ms())
  delay = Delay { shortest: rng.between(0, longest) * 1ms, longest: longest * 1ms }
  add_cue(edit scenario, 0s, :network(:delay(delay)))

  source = rng.below(station.studios)
  add_cue(edit scenario, 0s, :ready(source, true))
  impose(edit scenario, 5s, any_faults(edit rng, station))
  if rng.chance(0.8) { scenario.end_show(edit rng, 6s, source) }

  // A shorter outage might not touch any message.
  shortest_outage = station.beat() + delay.longest
  begins = 6s + rng.below(6000) * 1ms
  ends = begins + shortest_outage + rng.below(if rng.chance(0.5) { 1000 } else { 8000 }) * 1ms
  impose(edit scenario, begins, any_faults_for_fallback(edit rng, station, false))

  ready = List.filled_by(station.studios, _ => rng.chance(0.3))
  for studio, is_ready in ready { add_cue(edit scenario, begins, :ready(studio, is_ready)) }

  after = any_faults_for_fallback(edit rng, station, true)
  impose(edit scenario, ends, after)
  scenario.length = ends + 10s
  var has_studio = false
  for studio, is_ready in ready {
    if is_ready and after.lets_through(studio, station) { has_studio = true }
  }

  Outage { scenario, begins, ends, has_studio }
}

test "after any outage, the fallback player doesn't go ahead of a ready studio" (seed: u64) {
  var rng = random.new(seed)
  var outage = any_outage(edit rng)
  while not outage.has_studio { outage = any_outage(edit rng) }
  fallback = outage.scenario.station.fallback()
  entries = simulation.run(outage.scenario).entries

  // An election that the outage came too late to stop may put it on air, but only once. Its last
  // roll call takes a round trip.
  var old_terms = entries.filter_map(entry => {
    :voted(voter, ballot) = entry.event else return none
    is_standing = voter == fallback and ballot.candidate == fallback
    if is_standing and entry.at <= outage.begins + quick_delay * 2 { ballot.term } else { none }
  })

  for entry in entries {
    :on_air(source, term) = entry.event else continue
    expect source != fallback or old_terms.has(term)
    old_terms.retain(old_term => old_term != term)
  }

  expect last_switch(entries).source() is some(source) and source != fallback
}

// Returns actions that keep a candidate off the air. Its requests may still reach the `ready`.
fn any_mishap(edit rng: Rng, candidate: Id, ready: [Id], station: Station) -> List<Action> {
  others = List.filled_by(station.voters(), id => id).filter(id => id != candidate)
  match rng.below(6) {
    0 => [:crash(candidate)]
    1 => [:network(:partition([candidate]))]
    2 => [:network(:cut(candidate, station.transmitter()))]
    3 => [:ready(candidate, false)]
    4 => others.map(id => Action.network(:cut(id, candidate)))
    else => others.filter(id => not ready.has(id)).map(id => Action.network(:cut(candidate, id)))
  }
}

test "the fallback player doesn't go ahead of a ready studio when other candidates fail" (
  seed: u64,
) {
  var rng = random.new(seed)
  var scenario = any_station(edit rng, 25s)
  scenario.station.studios += 2
  station = scenario.station
  failures = if station.studios > 3 { rng.between(1, 2) } else { 1 }
  studios: List<Id> = List.filled_by(station.studios, id => id)
  ready = rng.sample(studios, failures + rng.between(1, 2))

  // The fallback player has to be elected if a studio was on air, and otherwise only resumes.
  add_cue(edit scenario, 0s, any_delay(edit rng, quick_delay))
  add_cue(edit scenario, 0s, :ready(0, rng.chance(0.5)))
  add_cue(edit scenario, 5s, :ready(0, false))
  add_cue(edit scenario, 5s, :network(:partition([station.transmitter()])))
  if rng.chance(0.5) { add_cue(edit scenario, 5s, :crash(station.transmitter())) }
  for id in ready { add_cue(edit scenario, 6s, :ready(id, true)) }
  var at = 8s + rng.below(100) * 1ms
  impose(edit scenario, at, Faults {})

  for _ in 0..failures {
    stand = simulation.run(scenario).entries.first_where(
      entry => entry.at > at
        and entry.event is :voted(voter, ballot)
        and voter == ballot.candidate
        and ready.has(voter)
    ) else break
    :voted(candidate, _) = stand.event else panic("expected a vote")
    at = stand.at + rng.below(20) * 1ms
    for action in any_mishap(edit rng, candidate, ready, station) {
      add_cue(edit scenario, at, action)
    }
  }

  switches = switches_in(simulation.run(scenario).entries).filter(switch => switch.at > 8s)
  expect switches.all(switch => switch.source() != station.fallback())
  expect switches.last()?.show is not none
}

test "after any outage, a studio that can't win or feed doesn't keep the air dead" (seed: u64) {
  var rng = random.new(seed)
  var outage = any_outage(edit rng)
  while outage.has_studio { outage = any_outage(edit rng) }
  rows = logbook.summary(simulation.run(outage.scenario))

  // A studio may be on air instead: one that still feeds in its old term, which takes no majority,
  // or for a timeout, one that can feed the transmitter but has just stopped hearing from it.
  deadline = outage.ends + 6s
  expect rows.any(row => row.show is not none and row.from <= deadline and row.to > outage.ends)
  expect rows.last()?.show is not none
}

test "if the majority never left, the fallback player only waits its turn" (seed: u64) {
  var rng = random.new(seed)
  var scenario = any_station(edit rng, 15s)
  station = scenario.station
  delay = rng.between(0, quick_delay.ms()) * 1ms
  source = rng.below(station.studios)
  faults = any_faults_for_fallback(edit rng, station, true)
  ends = 6s + rng.below(1000) * 1ms

  add_cue(edit scenario, 0s, :network(:delay(Delay { shortest: delay, longest: delay })))
  add_cue(edit scenario, 0s, :ready(source, true))
  impose(edit scenario, 5s, faults)
  for studio in 0..station.studios {
    if not faults.lets_through(studio, station) and studio != source {
      add_cue(edit scenario, 5s, :ready(studio, true))
    }
  }

  scenario.end_show(edit rng, ends, source)

  // It takes up to two beats and a round trip to hear of the dead air, three timeouts to wait, and
  // five messages in a row to get on air.
  [_, silence, next] = switches_in(simulation.run(scenario).entries)
    else panic("expected a show, dead air and the fallback player")
  expect silence.show is none and next.source() == station.fallback()
  expect next.at <= silence.at + 3.2s + delay * 7
}

// Cuts off all but a bare majority from the fallback player, so that any lost answer misses a call.
fn Faults.leave_bare_majority(edit self, station: Station) {
  for studio in 0..station.studios {
    fewer = Faults { ..self, cuts: @cuts + [(studio, station.fallback())] }
    if fewer.lets_through(station.fallback(), station) { self = fewer }
  }
}

test "under light loss, a studio that can't win or feed doesn't keep the air dead" (seed: u64) {
  var rng = random.new(seed)
  var scenario = any_station(edit rng, 20s)
  scenario.station.studios += 2
  station = scenario.station
  [source, hobbled] =
    rng.sample(List.filled_by(station.studios, id => id), 2) else panic("expected two studios")

  var faults = Faults {}
  faults.add(any_fault(edit rng, handicaps), hobbled, station)
  if rng.chance(0.8) { faults.leave_bare_majority(station) }
  expect faults.lets_through(station.fallback(), station)
  expect not faults.lets_through(hobbled, station)

  add_cue(edit scenario, 0s, :ready(source, true))
  impose(edit scenario, 5s, faults)
  add_cue(edit scenario, 5s, :network(:loss(if rng.chance(0.6) { 1 } else { rng.between(2, 10) })))
  add_cue(edit scenario, 5s, any_delay(edit rng, quick_delay))
  add_cue(edit scenario, 5s, :ready(hobbled, true))
  ends = 6s + rng.below(1000) * 1ms
  scenario.end_show(edit rng, ends, source)

  // Two lost answers show loss, so it waits at most twice, and a timeout to be sure of the second.
  // It waits a third time if one machine's answers are lost twice in a row, as in an outage.
  switches = switches_in(simulation.run(scenario).entries)
  expect switches.map(switch => switch.source()) == [source, none, station.fallback()]
  expect switches[2].at <= switches[1].at + 11s
}
