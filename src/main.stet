// onair [SCENARIO] [--seed NUMBER] [--runs COUNT]
//
// Exits with 1 for a mistake in the scenario, 2 for a wrong option or a file that can't be read,
// 3 if output was lost, and otherwise 4 if an expectation failed.
import cli
import io
import system
import ./printout
import ./scenario
import ./survey { RunCount, Seeds }

// Plays a scenario of studio elections on a simulated network, and prints who was on air.
// Reads standard input if no file is named.
data Options {
  file: cli.File?,
  seed: Int?,       // use this seed in place of the scenario's
  runs: RunCount?,  // play this many consecutive seeds, and print totals in place of the log
}

Options is cli.Cli {
  file as "SCENARIO", seed as "--seed NUMBER", runs as "--runs COUNT"
}

fn read_input(file: cli.File?) -> List<u8> { io.reader_or_stdin(file?.path()).read_all() }

// Prints the message on standard error, with any control characters escaped, and returns the code.
fn report_error(exit_code: u8, message: Str) -> u8 {
  io.report(exit_code, "onair: {system.unquoted_line(message)}")
}

fn main() -> u8 {
  options = cli.read<Options>("onair") catch e { return cli.report(e) }
  input = read_input(options.file) catch e { return report_error(2, "{e}") }
  text = input.utf8() else return report_error(1, "the scenario isn't UTF-8")
  script = scenario.parse(text) catch mistake {
    place = if mistake.line_number is some(number) { "line {number}: " } else { "" }
    return report_error(1, place + mistake.message)
  }

  seed = options.seed else script.seed
  outcome = if options.runs is some(count) {
    seeds = Seeds.starting_at(seed, count)
      else return cli.report(cli.invalid("onair", "--runs goes past the last seed of 64 bits"))
    printout.of_many_runs(script, seeds)
  } else {
    printout.of_one_run(script, seed)
  }

  io.write_stdout(outcome.text) catch e { return report_error(3, "output was lost: {e}") }

  if outcome.has_failure { 4 } else { 0 }
}
