// Plays a script, and writes what the command prints.
import ./judge
import ./logbook { clock }
import ./scenario { Expectation, Script }
import ./simulation
import ./survey { Seeds }

pub data Printout { text: Text, has_failure: Bool }

// Writes the log, and then how each expectation fared.
pub fn of_one_run(script: Script, seed: Int) -> Printout {
  claim result.has_failure == any expectation in script.expectations {
    not judge.is_borne_out(expectation, survey.rows_of(script, seed))
  }

  drawn = script.with_seed(seed)
  recording = simulation.run(drawn)
  rows = logbook.printed_summary(recording)
  failures = script.expectations.map(expectation => judge.failure_time(expectation, rows))

  var text = logbook.write(drawn, recording)
  if not failures.is_empty() { text += "\n" }
  for index, failure in failures {
    verdict = if failure is some(at) { "FAILED at {clock(at)}" } else { "held" }
    text += verdict_line(script.expectations[index], verdict)
  }

  Printout { text, has_failure: failures.any(failure => failure is not none) }
}

// Writes how each expectation fared on all of the seeds, and how much dead air they had.
pub fn of_many_runs(script: Script, seeds: Seeds) -> Printout {
  claim result.has_failure == any expectation in script.expectations {
    any seed in seeds.first..=seeds.last {
      not judge.is_borne_out(expectation, survey.rows_of(script, seed))
    }
  }

  found = survey.run(script, seeds)

  var text = "Seeds {seeds.first} to {seeds.last}\n"
  for index, tally in found.tallies {
    expectation = script.expectations[index]
    verdict = if tally.first_failed_seed is some(seed) {
      "FAILED in {tally.failures}, first with seed {seed}"
    } else {
      "held"
    }

    text += verdict_line(expectation, verdict)
    if expectation.rule is :gap(_) {
      text += spread_line("  longest gap", tally.longest_gaps, seeds)
    }
  }

  text += spread_line("Dead air", found.dead_air, seeds)
  Printout { text, has_failure: found.tallies.any(tally => tally.first_failed_seed is not none) }
}

fn verdict_line(expectation: Expectation, verdict: Str) -> Text {
  "line {expectation.line_number}: {expectation.text}: {verdict}\n"
}

fn spread_line(label: Str, times: [Duration], seeds: Seeds) -> Text {
  spread = survey.spread(times, seeds.first)
  "{label}: median {clock(spread.median)}, worst {clock(spread.worst)} (seed {spread.worst_seed})\n"
}
