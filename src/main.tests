// The command's input, seeds and exit codes. These tests run the real main on a simulated machine,
// and so do those in tests/ that use the helpers here.
import server/scenarios { CommandResult, run_command }

const readme: [u8] = embed "../README.md"
const outage: [u8] = embed "../scenarios/outage.txt"
const voter_crash: [u8] = embed "../scenarios/voter-crash.txt"
const storm: [u8] = embed "../scenarios/storm.txt"
const takeover: [u8] = embed "../scenarios/takeover.txt"

pub fn with_tool(scene: fn()) {
  scenarios.run(main, autostart: false, () => {
    scenarios.write_file("voter-crash", voter_crash)
    scenarios.write_file("storm", storm)
    scenarios.write_file("binary", [u8(255)])
    scene()
  })
}

// Plays the scenario, and checks all that the command prints.
pub fn expect_output(input: Str, stdout: Str, exit_code: u8 = 0) {
  with_tool(() => {
    expect run_command("", input: input) == CommandResult { exit_code, stdout }
  })
}

// Plays the scenario on that many seeds, and checks that its expectations hold in each.
pub fn expect_held(runs: Int, input: Str) {
  with_tool(() => {
    result = run_command("--runs {runs}", input: input)
    expect result.stdout.lines().filter(line => line.contains("FAILED")) == []
    expect result.exit_code == 0
  })
}

test "the log of an election in which the deciding voter crashes" with scenarios {
  with_tool(() => {
    stdout = """
      0.000s  > delay 400ms 400ms
      0.000s  > cut news music
      0.000s  > cut music news
      0.000s  > ready news
      0.000s  > ready music
      1.700s    news stands for term 1
      2.100s    fallback votes for news in term 1
      2.200s  > crash fallback
      2.225s    music stands for term 1
      2.300s  > restart fallback
      2.500s    news wins term 1
      2.900s  ON AIR: news (term 1)

      Who was on air
      0.000s  to   2.900s  dead air
      2.900s  to  10.000s  news (term 1)

      Messages: 975 sent, 69 lost, 0 repeated (seed 1)

      """

    expect run_command("voter-crash") == CommandResult { stdout }
  })
}

test "a seed always gives the same log, and --seed replaces the scenario's" with scenarios {
  with_tool(() => {
    log = run_command("storm").stdout
    expect log.ends_with("(seed 3)\n")
    expect run_command("storm --seed 3").stdout == log
    expect run_command("storm --seed 4").stdout.lines()[..10] != log.lines()[..10]
  })
}

test "writing the drawn times in place of their ranges gives the same log" with scenarios {
  with_tool(() => {
    settings = "studios news music\nlength 10s\n"
    input =
      settings + "at 0s loss 20%\nat 4s..7s crash news\nat 0s..1s ready news\nat 2s..6s ready music"
    var crashes = Set<Text>()
    for seed in 1..=5 {
      log = run_command("--seed {seed}", input: input).stdout
      cues = log.lines().filter(line => line.contains("> "))
      fixed = settings + cues.map(cue => "at " + cue.replace(">", "")).join("\n")
      expect run_command("--seed {seed}", input: fixed) == CommandResult { stdout: log }
      for cue in cues.filter(line => line.contains("crash")) { _ = crashes.add(cue) }
    }

    expect crashes.size == 5
  })
}

test "the runs may end at the last seed of 64 bits, and no later" with scenarios {
  with_tool(() => {
    top = Int.max_value()
    input = "studios news\nlength 1s\nseed {top}\nat 0s..1s heal"
    for first in [top, top - 1] {
      stdout = "Seeds {first} to {top}\nDead air: median 1.000s, worst 1.000s (seed {first})\n"
      expect run_command("--seed {first} --runs {top - first + 1}", input: input)
        == CommandResult { stdout }
    }

    for arguments in [
      "--runs 2",
      "--seed {top} --runs 2",
      "--seed {top - 999_998} --runs 1000000",
      "--seed 1 --runs 0",
      "--seed 1 --runs -1",
      "--seed 1 --runs 1000001",
      "--seed 1 --runs many",
    ] {
      refused = run_command(arguments, input: input)
      expect refused.exit_code == 2 and refused.stdout == "" and refused.stderr.contains("--runs")
    }
  })
}

fn as_code_block(text: Str) -> Text {
  text.lines().map(line => if line.is_empty() { "\n" } else { "    {line}\n" }).join("")
}

test "README.md's first scenario runs as shown" with scenarios {
  with_tool(() => {
    expect readme.contains(as_code_block(outage.utf8_lossy()))
    result = run_command("", input: outage)
    expect result.exit_code == 0 and result.stdout.contains("Who was on air")
    expect readme.contains(as_code_block(result.stdout))
  })
}

// This also notices if a seed comes to draw other times, which would spoil a seed that was kept.
test "README.md's example finds a failing seed, whose log shows the failure" with scenarios {
  with_tool(() => {
    expect run_command("--runs 100", input: takeover).stdout
      .contains("gap 4s: FAILED in 3, first with seed 33\n")
    log = run_command("--seed 33", input: takeover).stdout
    expect log.contains("10.752s  > crash news\n") and log.ends_with("gap 4s: FAILED at 10.719s\n")
  })
}

test "lost output is exit code 3, even if an expectation failed" with scenarios {
  with_tool(() => {
    process = scenarios.start_command(each("", "--runs 2"), has_piped_output: true)
    process.close_output()
    process.type_text("studios news\nlength 1s\nexpect 0s..1s on news\n")
    process.close_input()
    expect process.wait_for_exit(1s) == 3
  })
}

test "each kind of bad input has its message and exit code" with scenarios {
  with_tool(() => {
    expect run_command("", input: "studios news\nlength 1s\nat 0s crash jazz")
      == CommandResult { exit_code: 1, stderr: "onair: line 3: there's no machine named `jazz`\n" }
    expect run_command("", input: "studios news\nlength 10s\nexpect 0s..10.001s on news\n")
      == CommandResult { exit_code: 1, stderr: "onair: line 3: the run is over before 10.001s\n" }
    expect run_command("", input: "")
      == CommandResult { exit_code: 1, stderr: "onair: there's no `studios` line\n" }
    expect run_command(
      "",
      input: "length 10s #A comment may mention studio#1.\nstudios studio#1 studio#2\nat 0s ready studio#1\nexpect 1s..10s on studio#2\n",
    )
      == CommandResult {
        exit_code: 1,
        stderr: "onair: line 2: a `#` can't be joined to `studio`, since a comment begins after white space\n",
      }

    expect run_command("binary")
      == CommandResult { exit_code: 1, stderr: "onair: the scenario isn't UTF-8\n" }
    expect run_command("x")
      == CommandResult { exit_code: 2, stderr: "onair: \"x\": no such file or folder\n" }
    expect run_command("storm --seed many").exit_code == 2
  })
}
