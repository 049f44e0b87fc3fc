// Outages that keep coming don't keep the fallback player waiting for ever.
import server/scenarios
import ../main { expect_output }

test "the fallback player only waits to resume once, until twenty calm timeouts have passed"
    with scenarios {
  input = """
    studios news music
    length 55s
    at 0s delay 10ms 10ms
    at 4s cut transmitter music
    at 5s ready music
    at 10s crash transmitter
    at 10.05s restart transmitter
    at 20s crash transmitter
    at 20.05s restart transmitter
    at 45s crash transmitter
    at 45.05s restart transmitter
    expect 10s..15s off fallback
    expect 16s..45s gap 300ms
    expect 45s..50s off fallback
    """

  stdout = """
     0.000s  > delay 10ms 10ms
     3.170s    fallback stands for term 1
     3.180s    news votes for fallback in term 1
     3.180s    music votes for fallback in term 1
     3.190s    fallback wins term 1
     3.200s  ON AIR: fallback (term 1)
     4.000s  > cut transmitter music
     5.000s  > ready music
    10.000s  > crash transmitter
    10.000s  DEAD AIR since 10.000s
    10.050s  > restart transmitter
    15.060s  ON AIR: fallback (term 1)
    20.000s  > crash transmitter
    20.000s  DEAD AIR since 20.000s
    20.050s  > restart transmitter
    20.260s  ON AIR: fallback (term 1)
    45.000s  > crash transmitter
    45.000s  DEAD AIR since 45.000s
    45.050s  > restart transmitter
    50.060s  ON AIR: fallback (term 1)

    Who was on air
     0.000s  to   3.200s  dead air
     3.200s  to  10.000s  fallback (term 1)
    10.000s  to  15.060s  dead air
    15.060s  to  20.000s  fallback (term 1)
    20.000s  to  20.260s  dead air
    20.260s  to  45.000s  fallback (term 1)
    45.000s  to  50.060s  dead air
    50.060s  to  55.000s  fallback (term 1)

    Messages: 4776 sent, 507 lost, 0 repeated (seed 1)

    line 12: expect 10s..15s off fallback: held
    line 13: expect 16s..45s gap 300ms: held
    line 14: expect 45s..50s off fallback: held

    """

  expect_output(input, stdout)
}
