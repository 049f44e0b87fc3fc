import ./tests/helpers/cycles { Cycle }
import ./tests/helpers/listening { heard_in, wins_in }
import ./tests/helpers/written { read_scenario, station_with }

test "long after outages have stopped recurring, a studio goes first after another" {
  cycle = Cycle { begins: 10s, ends: 30s, period: 5s, lasts: 50ms }
  restarts = cycle.lines("crash transmitter", "restart transmitter")
  cues = "4s cut transmitter music; 5s ready music; 46s partition transmitter; 50s heal"
  heard = heard_in(station_with(cues, restarts))
  expect heard.ends_with("fallback, dead, music")
}

test "an overdue fallback player with a flapping link doesn't keep a studio from being elected" {
  cycle = Cycle { begins: 1s, ends: 44s, period: 1s, lasts: 100ms }
  cues = "0s delay 10ms 10ms; 0s cut fallback transmitter; 40s ready news"
  scenario = station_with(cues, cycle.lines("heal", "cut fallback transmitter"))
  expect heard_in(Scenario { ..scenario, length: 44s }).ends_with("news")
}

test "an overdue fallback player doesn't keep standing while the transmitter is down" {
  for period_ms in 3000..3400 by 5 {
    cycle = Cycle { begins: 10.689s, ends: 35s, period: period_ms * 1ms, lasts: 1.545s }
    restarts = cycle.lines("crash transmitter", "restart transmitter")
    scenario = station_with("0s delay 0ms 1ms; 0s ready news; 10s crash news", restarts)
    expect wins_in(Scenario { ..scenario, length: 40s }) == [(0, 1), (3, 2)]
  }
}

test "two studios that can't win don't take turns to keep the air dead" {
  voters = List.filled_by(8, id => "m{id}") + ["fallback"]
  cuts = voters.map(voter => "cut {voter} m0; cut {voter} m7").join(";")
  cycle = Cycle { begins: 10.98s, ends: 40s, period: 1.952s, lasts: 1.797s }
  input = """
    studios m0 m1 m2 m3 m4 m5 m6 m7
    length 1m
    at 0s delay 95ms 95ms
    at 0s ready m3
    at 11s crash m3
    at 11s ready m0
    at 11s ready m7

    """

  scenario = read_scenario(input + cycle.lines(cuts, "heal"))
  expect run(scenario).entries.any(entry => entry.event is :on_air(8, _) and entry.at < 31s)
}
