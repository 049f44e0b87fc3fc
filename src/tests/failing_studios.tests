// A studio that keeps failing is passed over, while another source can take its place.
import server/scenarios
import ../main { expect_output }

test "two outages on air have a studio passed over, until sixteen timeouts without a fault"
    with scenarios {
  input = """
    studios news music
    length 40s
    at 0s delay 10ms 10ms
    at 0s ready news
    at 5s partition news
    at 7s heal
    at 9s partition news
    at 11s heal
    expect 11s..27s off news
    expect 28s..40s on news
    """

  stdout = """
     0.000s  > delay 10ms 10ms
     0.000s  > ready news
     0.120s    news stands for term 1
     0.130s    music votes for news in term 1
     0.130s    fallback votes for news in term 1
     0.140s    news wins term 1
     0.150s  ON AIR: news (term 1)
     5.000s  > partition news
     5.975s  DEAD AIR since 4.910s
     7.000s  > heal
     7.010s  ON AIR: news (term 1)
     9.000s  > partition news
     9.975s  DEAD AIR since 8.910s
    11.000s  > heal
    11.020s    news is passed over, since it keeps failing
    13.170s    fallback stands for term 2
    13.180s    news votes for fallback in term 2
    13.180s    music votes for fallback in term 2
    13.190s    fallback wins term 2
    13.200s  ON AIR: fallback (term 2)
    13.210s    transmitter rejects news: term 1 is older than 2
    13.220s    news stops feeding in term 1
    27.120s    news stands for term 3
    27.130s    music votes for news in term 3
    27.130s    fallback votes for news in term 3
    27.140s    news wins term 3
    27.150s  ON AIR: news (term 3)
    27.160s    transmitter rejects fallback: term 2 is older than 3
    27.170s    fallback stops feeding in term 2

    Who was on air
     0.000s  to   0.150s  dead air
     0.150s  to   4.910s  news (term 1)
     4.910s  to   7.010s  dead air
     7.010s  to   8.910s  news (term 1)
     8.910s  to  13.200s  dead air
    13.200s  to  27.150s  fallback (term 2)
    27.150s  to  40.000s  news (term 3)

    Messages: 3296 sent, 98 lost, 0 repeated (seed 1)

    line 9: expect 11s..27s off news: held
    line 10: expect 28s..40s on news: held

    """

  expect_output(input, stdout)
}

test "with no other source running, an unsteady studio only waits two timeouts" with scenarios {
  input = """
    studios news music
    length 20s
    at 0s delay 10ms 10ms
    at 0s ready news
    at 5s partition news
    at 7s heal
    at 9s partition news
    at 10.5s crash fallback
    at 11s heal
    expect 11s..13s off news
    expect 13.2s..20s on news
    """

  stdout = """
     0.000s  > delay 10ms 10ms
     0.000s  > ready news
     0.120s    news stands for term 1
     0.130s    music votes for news in term 1
     0.130s    fallback votes for news in term 1
     0.140s    news wins term 1
     0.150s  ON AIR: news (term 1)
     5.000s  > partition news
     5.975s  DEAD AIR since 4.910s
     7.000s  > heal
     7.010s  ON AIR: news (term 1)
     9.000s  > partition news
     9.975s  DEAD AIR since 8.910s
    10.500s  > crash fallback
    11.000s  > heal
    11.020s    news is passed over, since it keeps failing
    13.010s  ON AIR: news (term 1)

    Who was on air
     0.000s  to   0.150s  dead air
     0.150s  to   4.910s  news (term 1)
     4.910s  to   7.010s  dead air
     7.010s  to   8.910s  news (term 1)
     8.910s  to  13.010s  dead air
    13.010s  to  20.000s  news (term 1)

    Messages: 1381 sent, 93 lost, 0 repeated (seed 1)

    line 10: expect 11s..13s off news: held
    line 11: expect 13.2s..20s on news: held

    """

  expect_output(input, stdout)
}
