import ./tests/helpers/cycles { Cycle }
import ./tests/helpers/listening { heard_in, wins_in }
import ./tests/helpers/written { station_with }

test "long after outages have stopped recurring, a studio goes first after another" {
  cycle = Cycle { begins: 10s, ends: 30s, period: 5s, lasts: 50ms }
  restarts = cycle.lines("crash transmitter", "restart transmitter")
  cues = "4s cut transmitter music; 5s ready music; 46s partition transmitter; 50s heal"
  heard = heard_in(station_with(cues, restarts))
  expect heard.ends_with("fallback, dead, music")
}

test "an overdue fallback player with a flapping link doesn't keep a studio from being elected" {
  cycle = Cycle { begins: 1s, ends: 44s, period: 1s, lasts: 100ms }
  cues = "0s delay 10ms 10ms; 0s cut fallback transmitter; 40s ready news"
  scenario = station_with(cues, cycle.lines("heal", "cut fallback transmitter"))
  expect heard_in(Scenario { ..scenario, length: 44s }).ends_with("news")
}

test "an overdue fallback player doesn't keep standing while the transmitter is down" {
  for period_ms in 3000..3400 by 5 {
    cycle = Cycle { begins: 10.689s, ends: 35s, period: period_ms * 1ms, lasts: 1.545s }
    restarts = cycle.lines("crash transmitter", "restart transmitter")
    scenario = station_with("0s delay 0ms 1ms; 0s ready news; 10s crash news", restarts)
    expect wins_in(Scenario { ..scenario, length: 40s }) == [(0, 1), (3, 2)]
  }
}
