// A majority elects a source when the air is open, and nobody cuts into a studio's show.
import server/scenarios
import ../main { expect_output }

test "a winner that finds the old show resumed gives up, and has nothing to hand over"
    with scenarios {
  input = """
    studios news music sport
    length 20s
    at 0s delay 10ms 10ms
    at 0s ready music
    at 5s ready news
    at 10s partition music
    at 11.135s heal
    at 11.135s partition news
    at 12s heal
    at 15s handover news sport
    expect 0s..20s off news
    """

  stdout = """
     0.000s  > delay 10ms 10ms
     0.000s  > ready music
     0.540s    music stands for term 1
     0.550s    news votes for music in term 1
     0.550s    sport votes for music in term 1
     0.550s    fallback votes for music in term 1
     0.560s    music wins term 1
     0.570s  ON AIR: music (term 1)
     5.000s  > ready news
    10.000s  > partition music
    10.980s  DEAD AIR since 9.930s
    11.120s    news stands for term 2
    11.130s    sport votes for news in term 2
    11.130s    fallback votes for news in term 2
    11.135s  > heal
    11.135s  > partition news
    11.140s    news wins term 2
    11.230s  ON AIR: music (term 1)
    12.000s  > heal
    12.010s    transmitter rejects news: term 2 would cut into a show
    12.200s    news stops feeding in term 2
    15.000s  > handover news sport
    15.000s    news isn't feeding, so it has nothing to hand over

    Who was on air
     0.000s  to   0.570s  dead air
     0.570s  to   9.930s  music (term 1)
     9.930s  to  11.230s  dead air
    11.230s  to  20.000s  music (term 1)

    Messages: 2031 sent, 45 lost, 0 repeated (seed 1)

    line 11: expect 0s..20s off news: held

    """

  expect_output(input, stdout)
}

test "with one studio, the fallback player alone is no majority" with scenarios {
  input = """
    studios news
    length 30s
    at 0s delay 10ms 10ms
    at 0s ready news
    at 5s crash news
    at 25s restart news
    expect 0s..30s off fallback
    expect 1s..30s gap 20s
    """

  stdout = """
     0.000s  > delay 10ms 10ms
     0.000s  > ready news
     0.120s    news stands for term 1
     0.130s    fallback votes for news in term 1
     0.140s    news wins term 1
     0.150s  ON AIR: news (term 1)
     5.000s  > crash news
     5.000s    news stops feeding in term 1
     5.966s  DEAD AIR since 4.910s
    25.000s  > restart news
    25.120s    news stands for term 2
    25.130s    fallback votes for news in term 2
    25.140s    news wins term 2
    25.150s  ON AIR: news (term 2)

    Who was on air
     0.000s  to   0.150s  dead air
     0.150s  to   4.910s  news (term 1)
     4.910s  to  25.150s  dead air
    25.150s  to  30.000s  news (term 2)

    Messages: 1358 sent, 0 lost, 0 repeated (seed 1)

    line 7: expect 0s..30s off fallback: held
    line 8: expect 1s..30s gap 20s: FAILED at 4.910s

    """

  expect_output(input, stdout, exit_code: 4)
}
