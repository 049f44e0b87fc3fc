// These tests run the real main on a simulated machine.
import server/scenarios { CommandResult, run_command }

const voter_crash: [u8] = embed "../scenarios/voter-crash.txt"
const storm: [u8] = embed "../scenarios/storm.txt"
const takeover: [u8] = embed "../scenarios/takeover.txt"

pub fn with_tool(scene: fn()) {
  scenarios.run(main, autostart: false, () => {
    scenarios.write_file("voter-crash", voter_crash)
    scenarios.write_file("storm", storm)
    scenarios.write_file("binary", [u8(255)])
    scene()
  })
}

// Plays the scenario, and checks all that the command prints.
pub fn expect_output(input: Str, stdout: Str, exit_code: u8 = 0) {
  with_tool(() => {
    expect run_command("", input: input) == CommandResult { exit_code, stdout }
  })
}

// Plays the scenario on that many seeds, and checks that its expectations hold in each.
pub fn expect_held(runs: Int, input: Str) {
  with_tool(() => {
    result = run_command("--runs {runs}", input: input)
    expect result.stdout.lines().filter(line => line.contains("FAILED")) == []
    expect result.exit_code == 0
  })
}

test "the log of an election in which the deciding voter crashes" with scenarios {
  with_tool(() => {
    stdout = """
      0.000s  > delay 400ms 400ms
      0.000s  > cut news music
      0.000s  > cut music news
      0.000s  > ready news
      0.000s  > ready music
      1.700s    news stands for term 1
      2.100s    fallback votes for news in term 1
      2.200s  > crash fallback
      2.225s    music stands for term 1
      2.300s  > restart fallback
      2.500s    news wins term 1
      2.900s  ON AIR: news (term 1)

      Who was on air
      0.000s  to   2.900s  dead air
      2.900s  to  10.000s  news (term 1)

      Messages: 975 sent, 69 lost, 0 repeated (seed 1)

      """

    expect run_command("voter-crash") == CommandResult { stdout }
  })
}

test "a seed always gives the same log, and --seed replaces the scenario's" with scenarios {
  with_tool(() => {
    log = run_command("storm").stdout
    expect log.ends_with("(seed 3)\n")
    expect run_command("storm --seed 3").stdout == log
    expect run_command("storm --seed 4").stdout.lines()[..10] != log.lines()[..10]
  })
}

test "writing the drawn times in place of their ranges gives the same log" with scenarios {
  with_tool(() => {
    settings = "studios news music\nlength 10s\n"
    input =
      settings + "at 0s loss 20%\nat 4s..7s crash news\nat 0s..1s ready news\nat 2s..6s ready music"
    var crashes = Set<Text>()
    for seed in 1..=5 {
      log = run_command("--seed {seed}", input: input).stdout
      cues = log.lines().filter(line => line.contains("> "))
      fixed = settings + cues.map(cue => "at " + cue.replace(">", "")).join("\n")
      expect run_command("--seed {seed}", input: fixed) == CommandResult { stdout: log }
      for cue in cues.filter(line => line.contains("crash")) { _ = crashes.add(cue) }
    }

    expect crashes.size == 5
  })
}

test "a drawn time keeps its place in a tie, and an expectation follows the log" with scenarios {
  input = """
    studios news music
    length 10s
    at 0s ready news
    at 5s..5.001s crash news
    at 5s restart news
    expect 8s..10s on news
    """

  stdout = """
    0.000s  > ready news
    0.122s    news stands for term 1
    0.128s    fallback votes for news in term 1
    0.139s    music votes for news in term 1
    0.141s    news wins term 1
    0.149s  ON AIR: news (term 1)
    5.000s  > crash news
    5.000s    news stops feeding in term 1
    5.000s  > restart news
    5.975s  DEAD AIR since 4.917s
    6.127s    news stands for term 2
    6.135s    music votes for news in term 2
    6.142s    fallback votes for news in term 2
    6.144s    news wins term 2
    6.151s  ON AIR: news (term 2)

    Who was on air
    0.000s  to   0.149s  dead air
    0.149s  to   4.917s  news (term 1)
    4.917s  to   6.151s  dead air
    6.151s  to  10.000s  news (term 2)

    Messages: 796 sent, 0 lost, 0 repeated (seed 1)

    line 6: expect 8s..10s on news: held

    """

  expect_output(input, stdout)
}

test "an expectation that fails gives its time and exit code 4, and leaves the log alone"
    with scenarios {
  with_tool(() => {
    input = "studios news music\nlength 10s\nat 0s..1ms ready news\nat 5s..6s ready music\n"
    log = run_command("", input: input).stdout

    // The show's first command arrives a fraction of a millisecond after its printed time.
    expect log.contains("0.149s  to  10.000s  news (term 1)")
    verdicts = """
      line 1: expect 149ms..10s on news: held
      line 2: expect 0s..150ms off news: FAILED at 0.149s

      """
    expect run_command("", input: "expect 149ms..10s on news\nexpect 0s..150ms off news\n{input}")
      == CommandResult { exit_code: 4, stdout: "{log}\n{verdicts}" }
  })
}

test "expectations hold up to the millisecond that's printed" with scenarios {
  input = """
    studios news music
    length 20s
    at 0s delay 10ms 10ms
    at 0s ready news
    at 5s ready music
    at 10s crash news
    expect 1s..9.910s on news
    expect 1s..9.911s on news
    expect   0s..11.675s  off music   # up to its first command
    expect 5s..20s off news
    expect 1s..20s gap 1765ms
    expect 1s..20s gap 1764ms
    expect 11s..20s gap 1s
    expect 11s..20s gap 0s
    """

  stdout = """
     0.000s  > delay 10ms 10ms
     0.000s  > ready news
     0.120s    news stands for term 1
     0.130s    music votes for news in term 1
     0.130s    fallback votes for news in term 1
     0.140s    news wins term 1
     0.150s  ON AIR: news (term 1)
     5.000s  > ready music
    10.000s  > crash news
    10.000s    news stops feeding in term 1
    10.975s  DEAD AIR since 9.910s
    11.645s    music stands for term 2
    11.655s    fallback votes for music in term 2
    11.665s    music wins term 2
    11.675s  ON AIR: music (term 2)

    Who was on air
     0.000s  to   0.150s  dead air
     0.150s  to   9.910s  news (term 1)
     9.910s  to  11.675s  dead air
    11.675s  to  20.000s  music (term 2)

    Messages: 1401 sent, 0 lost, 0 repeated (seed 1)

    line 7: expect 1s..9.910s on news: held
    line 8: expect 1s..9.911s on news: FAILED at 9.910s
    line 9: expect 0s..11.675s off music: held
    line 10: expect 5s..20s off news: FAILED at 5.000s
    line 11: expect 1s..20s gap 1765ms: held
    line 12: expect 1s..20s gap 1764ms: FAILED at 9.910s
    line 13: expect 11s..20s gap 1s: held
    line 14: expect 11s..20s gap 0s: FAILED at 11.000s

    """

  expect_output(input, stdout, exit_code: 4)
}

test "a show of no length is in a range, and doesn't end a gap" with scenarios {
  input = """
    studios news music
    length 10s
    at 0s delay 10ms 10ms
    at 0s ready news
    at 141ms crash news
    expect 0s..150ms off news
    expect 150ms..10s off news
    expect 0s..10s gap 4399ms
    expect 0s..10s gap 4400ms
    """

  stdout = """
    0.000s  > delay 10ms 10ms
    0.000s  > ready news
    0.120s    news stands for term 1
    0.130s    music votes for news in term 1
    0.130s    fallback votes for news in term 1
    0.140s    news wins term 1
    0.141s  > crash news
    0.141s    news stops feeding in term 1
    0.150s  ON AIR: news (term 1)
    1.175s  DEAD AIR since 0.150s
    4.370s    fallback stands for term 2
    4.380s    music votes for fallback in term 2
    4.390s    fallback wins term 2
    4.400s  ON AIR: fallback (term 2)

    Who was on air
    0.000s  to   0.150s  dead air
    0.150s  to   0.150s  news (term 1)
    0.150s  to   4.400s  dead air
    4.400s  to  10.000s  fallback (term 2)

    Messages: 629 sent, 0 lost, 0 repeated (seed 1)

    line 6: expect 0s..150ms off news: held
    line 7: expect 150ms..10s off news: FAILED at 0.150s
    line 8: expect 0s..10s gap 4399ms: FAILED at 0.000s
    line 9: expect 0s..10s gap 4400ms: held

    """

  expect_output(input, stdout, exit_code: 4)
}

test "many runs say how often each expectation failed, and with which seed" with scenarios {
  with_tool(() => {
    input = """
      studios news music sport
      length 30s
      seed 7
      at 0s ready news
      at 5s ready music
      at 5s loss 40%
      at 10s crash news
      expect 20s..30s on music
      expect 0s..30s off fallback
      expect 5s..30s gap 3s
      """

    stdout = """
      Seeds 7 to 106
      line 8: expect 20s..30s on music: FAILED in 1, first with seed 63
      line 9: expect 0s..30s off fallback: held
      line 10: expect 5s..30s gap 3s: FAILED in 11, first with seed 16
        longest gap: median 2.328s, worst 4.417s (seed 16)
      Dead air: median 2.507s, worst 4.580s (seed 16)

      """

    expect run_command("--runs 100", input: input) == CommandResult { exit_code: 4, stdout }
  })
}

test "many runs start at --seed, and the worst of a tie is the lowest seed" with scenarios {
  with_tool(() => {
    input = """
      studios news
      length 5s
      at 0s crash transmitter
      """

    stdout = """
      Seeds -1 to 2
      Dead air: median 5.000s, worst 5.000s (seed -1)

      """

    expect run_command("--seed -1 --runs 4", input: input) == CommandResult { stdout }
  })
}

test "the runs may end at the last seed of 64 bits, and no later" with scenarios {
  with_tool(() => {
    top = Int.max_value()
    input = "studios news\nlength 1s\nseed {top}\nat 0s..1s heal"
    for first in [top, top - 1] {
      stdout = "Seeds {first} to {top}\nDead air: median 1.000s, worst 1.000s (seed {first})\n"
      expect run_command("--seed {first} --runs {top - first + 1}", input: input)
        == CommandResult { stdout }
    }

    for arguments in [
      "--runs 2",
      "--seed {top} --runs 2",
      "--seed {top - 999_998} --runs 1000000",
      "--seed 1 --runs 0",
      "--seed 1 --runs -1",
      "--seed 1 --runs 1000001",
      "--seed 1 --runs many",
    ] {
      refused = run_command(arguments, input: input)
      expect refused.exit_code == 2 and refused.stdout == "" and refused.stderr.contains("--runs")
    }
  })
}

// This also notices if a seed comes to draw other times, which would spoil a seed that was kept.
test "README.md's example finds a failing seed, whose log shows the failure" with scenarios {
  with_tool(() => {
    expect run_command("--runs 100", input: takeover).stdout
      .contains("gap 4s: FAILED in 3, first with seed 33\n")
    log = run_command("--seed 33", input: takeover).stdout
    expect log.contains("10.752s  > crash news\n") and log.ends_with("gap 4s: FAILED at 10.719s\n")
  })
}

test "lost output is exit code 3, even if an expectation failed" with scenarios {
  with_tool(() => {
    process = scenarios.start_command(each("", "--runs 2"), has_piped_output: true)
    process.close_output()
    process.type_text("studios news\nlength 1s\nexpect 0s..1s on news\n")
    process.close_input()
    expect process.wait_for_exit(1s) == 3
  })
}

test "each kind of bad input has its message and exit code" with scenarios {
  with_tool(() => {
    expect run_command("", input: "studios news\nlength 1s\nat 0s crash jazz")
      == CommandResult { exit_code: 1, stderr: "onair: line 3: there's no machine named `jazz`\n" }
    expect run_command("", input: "studios news\nlength 10s\nexpect 0s..10.001s on news\n")
      == CommandResult { exit_code: 1, stderr: "onair: line 3: the run is over before 10.001s\n" }
    expect run_command("", input: "")
      == CommandResult { exit_code: 1, stderr: "onair: there's no `studios` line\n" }
    expect run_command(
      "",
      input: "length 10s #A comment may mention studio#1.\nstudios studio#1 studio#2\nat 0s ready studio#1\nexpect 1s..10s on studio#2\n",
    )
      == CommandResult {
        exit_code: 1,
        stderr: "onair: line 2: a `#` can't be joined to `studio`, since a comment begins after white space\n",
      }

    expect run_command("binary")
      == CommandResult { exit_code: 1, stderr: "onair: the scenario isn't UTF-8\n" }
    expect run_command("x")
      == CommandResult { exit_code: 2, stderr: "onair: \"x\": no such file or folder\n" }
    expect run_command("storm --seed many").exit_code == 2
  })
}
