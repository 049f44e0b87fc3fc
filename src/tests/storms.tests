// What holds in any storm, which is a long run of random actions.
import random
import time
import /src/logbook { Row }
import /src/scenario { Cue, Scenario }
import /src/simulation
import /src/station { Id, Station, Term }
import ./helpers/drawn { add_cue, any_delay, any_storm, fixed_delay, storm_length }
import ./helpers/listening { endings_in, last_switch }

test "in any storm, each term has one winner, and only the newest is on air" (seed: u64) {
  var rng = random.new(seed)
  scenario = any_storm(edit rng, storm_length)
  var votes = Map<(Term, Id), Id>(), winners = Map<Term, Id>(), newest_on_air = 0
  for entry in simulation.run(scenario).entries {
    match entry.event {
      :voted(voter, ballot) => {
        expect not votes.has((ballot.term, voter))
        votes[(ballot.term, voter)] = ballot.candidate
      }
      :won(id, term) => {
        expect not winners.has(term)
        expect votes.count((key, candidate) => key.0 == term and candidate == id) * 2
          > scenario.station.studios + 1
        winners[term] = id
      }
      :on_air(source, term) => {
        expect term >= newest_on_air and winners.get(term) == source
        newest_on_air = term
      }
      else => {}
    }
  }
}

// Reads a printed time, which is cut to whole milliseconds.
fn read_ms(word: Str) -> Int? { time.parse_duration(word)?.ms() }

// Reads "m2 (term 3)" or "dead air".
fn read_show(words: [Str]) -> (Id, Term)? {
  if words is ["dead", "air"] { return none }
  [name, "(term", term] = words else panic("expected a source and its term")
  (
    name.trim_prefix("m").to_int() else panic("expected a name"),
    term.trim_suffix(")").to_int() else panic("expected a term"),
  )
}

// The proofs stop at the entries and the rows.
test "in any storm, the printed log and summary read back as what was recorded" (seed: u64) {
  var rng = random.new(seed)
  var scenario = any_storm(edit rng, storm_length)
  scenario.names = List.filled_by(scenario.station.machines(), id => "m{id}")
  played = simulation.run(scenario)
  text = logbook.write(scenario, played)
  (log, some(rest)) = text.cut_text("\nWho was on air\n") else panic("expected a summary")

  var changes = List<(Int?, (Id, Term)?)>()
  expect log.lines().size == played.entries.size
  for index, line in log.lines() {
    words = line.words().list()
    expect read_ms(words[0]) == played.entries[index].at.ms()
    if words is [at, "ON", "AIR:", ..] { changes.push((read_ms(at), read_show(words[3..]))) }
    if words is [_, "DEAD", "AIR", "since", since] { changes.push((read_ms(since), none)) }
  }

  rows = logbook.summary(played)
  expect changes == rows[1..].map(row => (some(row.from.ms()), row.show))

  lines = rest.cut_text("\nMessages: ").0.lines()
  expect lines.size == rows.size
  for index, row in rows {
    words = lines[index].words().list()
    expect read_ms(words[0]) == row.from.ms() and read_ms(words[2]) == row.to.ms()
    expect read_show(words[3..]) == row.show
  }
}

// The proofs don't say that the transmitter gets its beats, so one that slept could hide dead air.
test "in any storm, dead air is logged at a crash or a sign-off, or within a beat of a timeout" (
  seed: u64,
) {
  var rng = random.new(seed)
  scenario = any_storm(edit rng, storm_length)
  crashes = scenario.cues.filter(cue => cue.action == :crash(scenario.station.transmitter()))
  entries = simulation.run(scenario).entries
  endings = endings_in(scenario, entries)
  var term_on_air = 0
  for entry in entries {
    if entry.event is :on_air(_, term) { term_on_air = term }
    :dead_air(since) = entry.event else continue
    if since == entry.at and crashes.any(cue => cue.at == since) { continue }

    may_have_signed_off = endings.get(term_on_air) is some(ended) and ended <= entry.at
    expect entry.at - since <= 1.1s
    expect entry.at - since >= 1s or may_have_signed_off
  }
}

// Returns the storm with every time multiplied by `factor`. Each delay is fixed at its longest,
// since a seed draws other times from a wider range.
fn Scenario.slowed(self, factor: Int) -> Scenario {
  // A beat of this timeout divides evenly among up to nine machines.
  station = Station { ..@station, timeout: 1.008s * factor }
  var slow = Scenario { ..self, station, length: @length * factor, cues: [] }
  for cue in [Cue { at: 0s, action: fixed_delay(10ms), text: "" }] + @cues {
    action = if cue.action is :network(:delay(delay)) {
      fixed_delay(delay.longest * factor)
    } else {
      cue.action
    }

    add_cue(edit slow, cue.at * factor, action)
  }

  slow
}

// The other tests of timing all use the default timeout.
test "any storm plays the same way with a longer timeout, if all else is as much slower" (
  seed: u64,
) {
  var rng = random.new(seed)
  storm = any_storm(edit rng, storm_length)
  factor = rng.between(2, 60)
  usual = simulation.run(storm.slowed(1))
  slow = simulation.run(storm.slowed(factor))

  expect slow.traffic == usual.traffic
  expect logbook.summary(slow) == logbook.summary(usual)
    .map(row => Row { ..row, from: row.from * factor, to: row.to * factor })
}

test "after any storm, a majority that can talk puts its best source on air to stay" (seed: u64) {
  var rng = random.new(seed)
  var scenario = any_storm(edit rng, storm_length + 30s)
  station = scenario.station

  var nodes: List<Id> = List.filled_by(station.voters(), id => id)
  rng.shuffle(edit nodes)
  majority = nodes[..rng.between(nodes.size / 2 + 1, nodes.size)]
  ready = majority.filter(id => station.is_studio(id) and rng.chance(0.4))
  reachable: List<Id> = majority + [station.transmitter()]

  add_cue(edit scenario, storm_length, :network(:heal))
  add_cue(edit scenario, storm_length, :network(:partition(reachable)))
  add_cue(edit scenario, storm_length, :network(:loss(rng.below(11))))
  add_cue(edit scenario, storm_length, any_delay(edit rng, 300ms))
  for id in reachable {
    add_cue(edit scenario, storm_length, :restart(id))
    if station.is_studio(id) {
      add_cue(edit scenario, storm_length, :ready(id, ready.has(id)))
    }
  }

  // A studio that kept failing in the storm has to recover first.
  entries = simulation.run(scenario).entries
  was_passed_over = entries.any(entry => entry.event is :passed_over(id) and ready.has(id))
  last = last_switch(entries)
  expect last.at < storm_length + if was_passed_over { 20s } else { 15s }
  if ready.is_empty() {
    expect last.source() == if majority.has(station.fallback()) { station.fallback() } else { none }
  } else {
    expect last.source() is some(studio) and ready.has(studio)
  }
}
