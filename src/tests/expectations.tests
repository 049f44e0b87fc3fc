// What the command prints about expectations, for one seed and for many.
import server/scenarios { CommandResult, run_command }
import /src/main { expect_output, with_tool }

test "a drawn time keeps its place in a tie, and an expectation follows the log" with scenarios {
  input = """
    studios news music
    length 10s
    at 0s ready news
    at 5s..5.001s crash news
    at 5s restart news
    expect 8s..10s on news
    """

  stdout = """
    0.000s  > ready news
    0.122s    news stands for term 1
    0.128s    fallback votes for news in term 1
    0.139s    music votes for news in term 1
    0.141s    news wins term 1
    0.149s  ON AIR: news (term 1)
    5.000s  > crash news
    5.000s    news stops feeding in term 1
    5.000s  > restart news
    5.975s  DEAD AIR since 4.917s
    6.127s    news stands for term 2
    6.135s    music votes for news in term 2
    6.142s    fallback votes for news in term 2
    6.144s    news wins term 2
    6.151s  ON AIR: news (term 2)

    Who was on air
    0.000s  to   0.149s  dead air
    0.149s  to   4.917s  news (term 1)
    4.917s  to   6.151s  dead air
    6.151s  to  10.000s  news (term 2)

    Messages: 796 sent, 0 lost, 0 repeated (seed 1)

    line 6: expect 8s..10s on news: held

    """

  expect_output(input, stdout)
}

test "an expectation that fails gives its time and exit code 4, and leaves the log alone"
    with scenarios {
  with_tool(() => {
    input = "studios news music\nlength 10s\nat 0s..1ms ready news\nat 5s..6s ready music\n"
    log = run_command("", input: input).stdout

    // The show's first command arrives a fraction of a millisecond after its printed time.
    expect log.contains("0.149s  to  10.000s  news (term 1)")
    verdicts = """
      line 1: expect 149ms..10s on news: held
      line 2: expect 0s..150ms off news: FAILED at 0.149s

      """
    expect run_command("", input: "expect 149ms..10s on news\nexpect 0s..150ms off news\n{input}")
      == CommandResult { exit_code: 4, stdout: "{log}\n{verdicts}" }
  })
}

test "expectations hold up to the millisecond that's printed" with scenarios {
  input = """
    studios news music
    length 20s
    at 0s delay 10ms 10ms
    at 0s ready news
    at 5s ready music
    at 10s crash news
    expect 1s..9.910s on news
    expect 1s..9.911s on news
    expect   0s..11.675s  off music   # up to its first command
    expect 5s..20s off news
    expect 1s..20s gap 1765ms
    expect 1s..20s gap 1764ms
    expect 11s..20s gap 1s
    expect 11s..20s gap 0s
    """

  stdout = """
     0.000s  > delay 10ms 10ms
     0.000s  > ready news
     0.120s    news stands for term 1
     0.130s    music votes for news in term 1
     0.130s    fallback votes for news in term 1
     0.140s    news wins term 1
     0.150s  ON AIR: news (term 1)
     5.000s  > ready music
    10.000s  > crash news
    10.000s    news stops feeding in term 1
    10.975s  DEAD AIR since 9.910s
    11.645s    music stands for term 2
    11.655s    fallback votes for music in term 2
    11.665s    music wins term 2
    11.675s  ON AIR: music (term 2)

    Who was on air
     0.000s  to   0.150s  dead air
     0.150s  to   9.910s  news (term 1)
     9.910s  to  11.675s  dead air
    11.675s  to  20.000s  music (term 2)

    Messages: 1401 sent, 0 lost, 0 repeated (seed 1)

    line 7: expect 1s..9.910s on news: held
    line 8: expect 1s..9.911s on news: FAILED at 9.910s
    line 9: expect 0s..11.675s off music: held
    line 10: expect 5s..20s off news: FAILED at 5.000s
    line 11: expect 1s..20s gap 1765ms: held
    line 12: expect 1s..20s gap 1764ms: FAILED at 9.910s
    line 13: expect 11s..20s gap 1s: held
    line 14: expect 11s..20s gap 0s: FAILED at 11.000s

    """

  expect_output(input, stdout, exit_code: 4)
}

test "a show of no length is in a range, and doesn't end a gap" with scenarios {
  input = """
    studios news music
    length 10s
    at 0s delay 10ms 10ms
    at 0s ready news
    at 141ms crash news
    expect 0s..150ms off news
    expect 150ms..10s off news
    expect 0s..10s gap 4399ms
    expect 0s..10s gap 4400ms
    """

  stdout = """
    0.000s  > delay 10ms 10ms
    0.000s  > ready news
    0.120s    news stands for term 1
    0.130s    music votes for news in term 1
    0.130s    fallback votes for news in term 1
    0.140s    news wins term 1
    0.141s  > crash news
    0.141s    news stops feeding in term 1
    0.150s  ON AIR: news (term 1)
    1.175s  DEAD AIR since 0.150s
    4.370s    fallback stands for term 2
    4.380s    music votes for fallback in term 2
    4.390s    fallback wins term 2
    4.400s  ON AIR: fallback (term 2)

    Who was on air
    0.000s  to   0.150s  dead air
    0.150s  to   0.150s  news (term 1)
    0.150s  to   4.400s  dead air
    4.400s  to  10.000s  fallback (term 2)

    Messages: 629 sent, 0 lost, 0 repeated (seed 1)

    line 6: expect 0s..150ms off news: held
    line 7: expect 150ms..10s off news: FAILED at 0.150s
    line 8: expect 0s..10s gap 4399ms: FAILED at 0.000s
    line 9: expect 0s..10s gap 4400ms: held

    """

  expect_output(input, stdout, exit_code: 4)
}

test "many runs say how often each expectation failed, and with which seed" with scenarios {
  with_tool(() => {
    input = """
      studios news music sport
      length 30s
      seed 7
      at 0s ready news
      at 5s ready music
      at 5s loss 40%
      at 10s crash news
      expect 20s..30s on music
      expect 0s..30s off fallback
      expect 5s..30s gap 3s
      """

    stdout = """
      Seeds 7 to 106
      line 8: expect 20s..30s on music: FAILED in 1, first with seed 63
      line 9: expect 0s..30s off fallback: held
      line 10: expect 5s..30s gap 3s: FAILED in 11, first with seed 16
        longest gap: median 2.328s, worst 4.417s (seed 16)
      Dead air: median 2.507s, worst 4.580s (seed 16)

      """

    expect run_command("--runs 100", input: input) == CommandResult { exit_code: 4, stdout }
  })
}

test "many runs start at --seed, and the worst of a tie is the lowest seed" with scenarios {
  with_tool(() => {
    input = """
      studios news
      length 5s
      at 0s crash transmitter
      """

    stdout = """
      Seeds -1 to 2
      Dead air: median 5.000s, worst 5.000s (seed -1)

      """

    expect run_command("--seed -1 --runs 4", input: input) == CommandResult { stdout }
  })
}
