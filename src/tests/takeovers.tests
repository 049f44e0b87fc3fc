// A majority elects a source when the air is open, and nobody cuts into a studio's show.
import server/scenarios
import ../main { expect_output }

test "with one studio, the fallback player alone is no majority" with scenarios {
  input = """
    studios news
    length 30s
    at 0s delay 10ms 10ms
    at 0s ready news
    at 5s crash news
    at 25s restart news
    expect 0s..30s off fallback
    expect 1s..30s gap 20s
    """

  stdout = """
     0.000s  > delay 10ms 10ms
     0.000s  > ready news
     0.120s    news stands for term 1
     0.130s    fallback votes for news in term 1
     0.140s    news wins term 1
     0.150s  ON AIR: news (term 1)
     5.000s  > crash news
     5.000s    news stops feeding in term 1
     5.966s  DEAD AIR since 4.910s
    25.000s  > restart news
    25.120s    news stands for term 2
    25.130s    fallback votes for news in term 2
    25.140s    news wins term 2
    25.150s  ON AIR: news (term 2)

    Who was on air
     0.000s  to   0.150s  dead air
     0.150s  to   4.910s  news (term 1)
     4.910s  to  25.150s  dead air
    25.150s  to  30.000s  news (term 2)

    Messages: 1358 sent, 0 lost, 0 repeated (seed 1)

    line 7: expect 0s..30s off fallback: held
    line 8: expect 1s..30s gap 20s: FAILED at 4.910s

    """

  expect_output(input, stdout, exit_code: 4)
}
