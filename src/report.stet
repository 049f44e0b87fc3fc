// Plays a script, and writes what the command prints.
import ./judge
import ./logbook { clock }
import ./scenario { Expectation, Script }
import ./simulation

pub data Report { text: Text, has_failure: Bool }

// Writes the log, and then how each expectation fared.
pub fn of_one_run(script: Script, seed: Int) -> Report {
  drawn = script.with_seed(seed)
  recording = simulation.run(drawn)
  rows = logbook.printed_summary(recording)
  failures = script.expectations.map(expectation => judge.failure_time(expectation, rows))

  var text = logbook.write(drawn, recording)
  if not failures.is_empty() { text += "\n" }
  for index, failure in failures {
    verdict = if failure is some(at) { "FAILED at {clock(at)}" } else { "held" }
    text += verdict_line(script.expectations[index], verdict)
  }

  Report { text, has_failure: failures.any(failure => failure is not none) }
}

fn verdict_line(expectation: Expectation, verdict: Str) -> Text {
  "line {expectation.line_number}: {expectation.text}: {verdict}\n"
}
