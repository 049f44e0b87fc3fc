// When a show ends with `unready`: who follows it, how soon, and where its row ends.
import server/scenarios
import ../main { expect_output }

test "a show that signs off is no fault, however short" with scenarios {
  input = """
    studios news music
    length 15s
    at 0s delay 10ms 10ms
    at 5s ready news
    at 5.3s unready news
    at 6s ready news
    at 6.3s unready news
    at 7s ready news
    at 7.3s unready news
    at 8s ready news
    at 8.3s unready news
    at 9s ready news
    at 9.3s unready news
    at 10s ready news
    expect 5.3s..15s off fallback
    expect 10.2s..15s on news
    """

  stdout = """
     0.000s  > delay 10ms 10ms
     3.170s    fallback stands for term 1
     3.180s    news votes for fallback in term 1
     3.180s    music votes for fallback in term 1
     3.190s    fallback wins term 1
     3.200s  ON AIR: fallback (term 1)
     5.000s  > ready news
     5.220s    news stands for term 2
     5.230s    music votes for news in term 2
     5.230s    fallback votes for news in term 2
     5.240s    news wins term 2
     5.250s  ON AIR: news (term 2)
     5.260s    transmitter rejects fallback: term 1 is older than 2
     5.270s    fallback stops feeding in term 1
     5.300s  > unready news
     5.300s    news stops feeding in term 2
     5.310s  DEAD AIR since 5.250s
     6.000s  > ready news
     6.020s    news stands for term 3
     6.030s    music votes for news in term 3
     6.030s    fallback votes for news in term 3
     6.040s    news wins term 3
     6.050s  ON AIR: news (term 3)
     6.300s  > unready news
     6.300s    news stops feeding in term 3
     6.310s  DEAD AIR since 6.210s
     7.000s  > ready news
     7.020s    news stands for term 4
     7.030s    music votes for news in term 4
     7.030s    fallback votes for news in term 4
     7.040s    news wins term 4
     7.050s  ON AIR: news (term 4)
     7.300s  > unready news
     7.300s    news stops feeding in term 4
     7.310s  DEAD AIR since 7.210s
     8.000s  > ready news
     8.020s    news stands for term 5
     8.030s    music votes for news in term 5
     8.030s    fallback votes for news in term 5
     8.040s    news wins term 5
     8.050s  ON AIR: news (term 5)
     8.300s  > unready news
     8.300s    news stops feeding in term 5
     8.310s  DEAD AIR since 8.210s
     9.000s  > ready news
     9.020s    news stands for term 6
     9.030s    music votes for news in term 6
     9.030s    fallback votes for news in term 6
     9.040s    news wins term 6
     9.050s  ON AIR: news (term 6)
     9.300s  > unready news
     9.300s    news stops feeding in term 6
     9.310s  DEAD AIR since 9.210s
    10.000s  > ready news
    10.020s    news stands for term 7
    10.030s    music votes for news in term 7
    10.030s    fallback votes for news in term 7
    10.040s    news wins term 7
    10.050s  ON AIR: news (term 7)

    Who was on air
     0.000s  to   3.200s  dead air
     3.200s  to   5.250s  fallback (term 1)
     5.250s  to   5.250s  news (term 2)
     5.250s  to   6.050s  dead air
     6.050s  to   6.210s  news (term 3)
     6.210s  to   7.050s  dead air
     7.050s  to   7.210s  news (term 4)
     7.210s  to   8.050s  dead air
     8.050s  to   8.210s  news (term 5)
     8.210s  to   9.050s  dead air
     9.050s  to   9.210s  news (term 6)
     9.210s  to  10.050s  dead air
    10.050s  to  15.000s  news (term 7)

    Messages: 1330 sent, 0 lost, 0 repeated (seed 1)

    line 15: expect 5.3s..15s off fallback: held
    line 16: expect 10.2s..15s on news: held

    """

  expect_output(input, stdout)
}
