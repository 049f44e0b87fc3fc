// Faults that recur, in written scenarios and in drawn ones.
import /src/scenario { Scenario }
import ./faults { Faults, impose }

// A spell that `lasts` that long starts in each `period`, from `begins` until `ends`.
pub data Cycle { begins: Duration, ends: Duration, period: Duration, lasts: Duration }

// Returns when each spell starts and stops. The last may stop after `ends`.
fn Cycle.spells(self) -> List<(Duration, Duration)> {
  var spells = List<(Duration, Duration)>(), at = @begins
  while at < @ends {
    spells.push((at, at + @lasts))
    at += @period
  }

  spells
}

// Returns `at` lines that do `first` as each spell starts, and `then` as it stops. Each may be
// several actions, separated by semicolons.
pub fn Cycle.lines(self, first: Str, then: Str) -> Text {
  @spells().map(((start, stop)) => lines_at(start, first) + lines_at(stop, then)).join("")
}

fn lines_at(time: Duration, actions: Str) -> Text {
  actions.split(';').map(action => "at {time} {action}\n").join("")
}

// Adds the `recurring` faults to the `lasting` ones in each spell, but not beyond `ends`.
pub fn Cycle.impose_on(self, edit scenario: Scenario, recurring: Faults, lasting: Faults) {
  both = Faults { down: recurring.down + lasting.down, cuts: recurring.cuts + lasting.cuts }
  for (start, stop) in @spells() {
    impose(edit scenario, start, both)
    impose(edit scenario, min(stop, @ends), lasting)
  }
}

expect Cycle { begins: 1s, ends: 3.5s, period: 2s, lasts: 1s }.lines("heal;loss 0%", "crash news")
  == "at 1s heal\nat 1s loss 0%\nat 2s crash news\nat 3s heal\nat 3s loss 0%\nat 4s crash news\n"
