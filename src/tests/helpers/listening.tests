// Finds out from a run's log who won, who was on air, and whose show ended.
import /src/recording { Entry }
import /src/scenario { Scenario }
import /src/simulation
import /src/station { Id, Term }

// An ON AIR entry of the log, or a DEAD AIR entry if `show` is none. `at` is when it was logged.
pub data Switch { at: Duration, show: (Id, Term)? }

pub fn Switch.source(self) -> Id? { @show?.0 }

pub fn switches_in(entries: [Entry]) -> List<Switch> {
  entries.filter_map(entry => match entry.event {
    :on_air(source, term) => Switch { at: entry.at, show: (source, term) }
    :dead_air(_) => Switch { at: entry.at, show: none }
    else => none
  })
}

// Returns the last switch, or the dead air that a run begins with.
pub fn last_switch(entries: [Entry]) -> Switch {
  switches_in(entries).last() else Switch { at: 0s, show: none }
}

// Spells out the switches' sources, as "news, dead, music".
pub fn heard_in(scenario: Scenario) -> Text {
  switches_in(simulation.run(scenario).entries)
    .map(switch => if switch.source() is some(source) { scenario.names[source] } else { "dead" })
    .join(", ")
}

// Spells out their shows and terms, as "music 1, news 2", for a test that leaves dead air open.
pub fn shows_in(scenario: Scenario) -> Text {
  switches_in(simulation.run(scenario).entries)
    .filter_map(switch => switch.show)
    .map(((source, term)) => "{scenario.names[source]} {term}")
    .join(", ")
}

pub fn wins_in(scenario: Scenario) -> List<(Id, Term)> {
  simulation.run(scenario).entries
    .filter_map(entry => if entry.event is :won(id, term) { (id, term) } else { none })
}

// Returns the terms in which a studio went unready while it was feeding, and when it did.
pub fn endings_in(scenario: Scenario, entries: [Entry]) -> Map<Term, Duration> {
  var endings = Map<Term, Duration>(), cues_done = 0
  for index, entry in entries {
    if entry.event is not :cue(_) { continue }
    if scenario.cues[cues_done].action is :ready(studio, false)
        and entries.get(index + 1) is some(next)
        and next.event is :stopped_feeding(id, term)
        and (id, next.at) == (studio, entry.at) {
      endings[term] = entry.at
    }

    cues_done += 1
  }

  endings
}
