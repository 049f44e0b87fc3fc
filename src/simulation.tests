import ./tests/helpers/cycles { Cycle }
import ./tests/helpers/listening { heard_in, shows_in, wins_in }
import ./tests/helpers/written { expect_heard, read_scenario, station_with }

test "a ready studio that can't win or can't feed doesn't hold up the fallback player" {
  for links in [
    "cut news transmitter",
    "cut transmitter news",
    "cut music news; 0s cut sport news",
  ] {
    expect heard_in(station_with("0s ready news; 0s {links}")) == "fallback"
  }
}

test "lost roll calls don't let such a studio keep the fallback player off the air" {
  loss = each(1, 10, 33)
  links = each("cut transmitter news", "cut music news; 0s cut sport news")
  for seed in 0..5 {
    scenario = station_with("0s loss {loss}%; 0s ready news; 0s {links}")
    expect heard_in(Scenario { ..scenario, seed }).starts_with("fallback")
  }
}

test "under light loss, such a studio seldom costs the fallback player over one more wait" {
  set_time_limit(120s)

  // Only a bare majority hears the roll call, so every lost message misses a call.
  scenario = station_with(
    "0s ready news; 5s loss 1%; 5s ready music; 5s cut transmitter music; 10s crash news"
  )
  var late = 0
  for seed in 1..=200 {
    entries = run(Scenario { ..scenario, seed, length: 22s }).entries
    on_air = entries.first_where(entry => entry.event is :on_air(3, _))
    expect on_air is not none
    if on_air is some(entry) and entry.at > 18.5s { late += 1 }
  }

  expect late <= 2
}

test "a ready studio goes ahead of the fallback player when a majority comes back" {
  outage = each(
    "9s crash sport; 20.05s restart sport",
    "9s partition sport; 14.15s heal",  // This is just as the fallback player's turn comes.
  )
  expect shows_in(station_with("0s ready music; 5s ready news; 10s crash music; {outage}"))
    == "music 1, news 2"
}

test "an outage of one beat gives a studio that comes back with it the whole head start" {
  show = "0s ready music; 5s ready sport; 9s cut sport transmitter; 10.98s unready music"
  outage = each("partition fallback", "partition transmitter", "partition news music")
  for heal_ms in 13_000..=14_200 by 50 {
    expect shows_in(station_with("{show}; {heal_ms - 100}ms {outage}; {heal_ms}ms heal"))
      == "music 1, sport 2"
  }
}

test "a studio that comes back with a second short outage still goes first" {
  show = "0s ready music; 5s ready sport; 9s cut transmitter sport; 10.98s unready music"
  length_ms = each(100, 200, 500)
  for first_ms in [11_500, 13_500] {
    first = "{first_ms}ms partition news music; {first_ms + length_ms}ms heal"
    still_cut = "{first_ms + length_ms}ms cut transmitter sport"
    for second_ms in first_ms + 600..=first_ms + 2_900 by 230 {
      second = "{second_ms}ms partition news music; {second_ms + length_ms}ms heal"
      scenario = station_with("{show}; {first}; {still_cut}; {second}")
      expect shows_in(Scenario { ..scenario, length: 22s }) == "music 1, sport 2"
    }
  }
}

test "a handover that failed doesn't count as the fallback player's wait" {
  // It calls the roll from 4s to 6s, and then can't win the handover before news crashes.
  earlier = "0s ready news; 3s cut news transmitter; 6s heal; 7s ready sport"
  handover = "8s cut music fallback; 8s cut sport fallback; 9s handover news fallback"
  for heal_ms in 16_100..=16_300 by 50 {
    scenario = station_with("{earlier}; {handover}; 15s crash news; {heal_ms}ms heal")
    expect shows_in(scenario) == "news 1, news 1, sport 2"
  }
}

test "a studio that stands but can't win doesn't keep the air dead for over six timeouts" {
  // news is endorsed by everyone as the majority comes back, and then hears only the transmitter.
  outage = "0s delay 50ms 50ms; 0s partition music sport; 0s ready news; 10s heal"
  deaf = "10.06s cut music news; 10.06s cut sport news; 10.06s cut fallback news"
  expect shows_in(Scenario { ..station_with("{outage}; {deaf}"), length: 16s }) == "fallback 2"
}

test "with no studio that can take the air, the fallback player follows in good time" {
  (cues, deadline) = each(
    ("9s crash sport; 20s restart sport", 26s),
    ("5s ready news; 9s cut news transmitter; 9s crash sport; 20s restart sport", 26s),
    ("0s heal", 14.5s),
  )
  scenario = station_with("0s ready music; 10s crash music; {cues}")
  expect shows_in(scenario) == "music 1, fallback 2"
  expect shows_in(Scenario { ..scenario, length: deadline }) == "music 1, fallback 2"
}

test "the fallback player doesn't resume ahead of a studio that got ready during an outage" {
  outage = each(
    "9s crash sport; 10s partition fallback; 20s heal",
    "10s partition transmitter; 20s heal",
    "10s crash transmitter; 20s restart transmitter",
    "11.9s crash transmitter; 12.1s restart transmitter",
  )
  expect shows_in(station_with("12s ready music; {outage}")) == "fallback 1, music 2"
}

test "the fallback player isn't elected while a studio waits for a candidate that has failed" {
  // Only talk hears sport's request for votes.
  scenario = read_scenario("""
    studios news music sport talk
    length 30s
    at 0s delay 75ms 75ms
    at 0s ready news
    at 6s ready sport
    at 6s ready talk
    at 6.4s unready news
    at 7.25s cut sport news
    at 7.25s cut sport music
    at 7.25s cut sport fallback
    """)
  expect shows_in(scenario) == "news 1, talk 3"
}

test "the fallback player doesn't resume while a studio waits for a candidate that has failed" {
  // music stands, and then hears no votes.
  outage = "0s delay 10ms 10ms; 5s crash transmitter; 8s restart transmitter"
  deaf = "9.65s cut news music; 9.65s cut sport music; 9.65s cut fallback music"
  expect shows_in(station_with("{outage}; 6s ready music; 6s ready sport; {deaf}"))
    == "fallback 1, sport 3"
}

test "with no studio that can take the air, the fallback player resumes in its old term" {
  (cues, deadline) = each(
    ("10s crash transmitter; 20s restart transmitter", 20.3s),
    ("10s partition fallback; 15s crash news; 15s crash music; 20s heal", 20.3s),
    ("10s partition fallback; 11s crash news; 12s ready music; 20s heal; 20s cut sport music", 26s),
  )
  scenario = station_with(cues)
  expect shows_in(scenario) == "fallback 1, fallback 1"
  expect shows_in(Scenario { ..scenario, length: deadline }) == "fallback 1, fallback 1"
}

test "a studio that keeps looking electable but never wins costs twelve timeouts" {
  outage = each("0s heal", "0s ready news; 5s unready news")  // It resumes, or has to be elected.

  // Every two seconds, music reaches the other studios for one beat.
  cycle = Cycle { begins: 10s, ends: 30s, period: 2s, lasts: 100ms }
  flaps =
    cycle.lines("heal; cut music fallback", "cut music news; cut music sport; cut music fallback")
  cues = "0s delay 50ms 50ms; {outage}; 5s partition transmitter; 6s ready music"

  entries = run(station_with(cues, flaps)).entries
  shows = entries.filter(entry => entry.at > 5s and entry.event is :on_air(_, _))
  expect shows is [show] and show.event is :on_air(3, _) and 22s < show.at < 23s
}

test "answers that were lost in an earlier wait don't make a single outage look like many" {
  expect_heard("10s partition transmitter; 12s ready music; 20s heal", "fallback, dead, music")
}

test "long after outages have stopped recurring, a studio goes first after another" {
  cycle = Cycle { begins: 10s, ends: 30s, period: 5s, lasts: 50ms }
  restarts = cycle.lines("crash transmitter", "restart transmitter")
  cues = "4s cut transmitter music; 5s ready music; 46s partition transmitter; 50s heal"
  heard = heard_in(station_with(cues, restarts))
  expect heard.ends_with("fallback, dead, music")
}

test "an overdue fallback player with a flapping link doesn't keep a studio from being elected" {
  cycle = Cycle { begins: 1s, ends: 44s, period: 1s, lasts: 100ms }
  cues = "0s delay 10ms 10ms; 0s cut fallback transmitter; 40s ready news"
  scenario = station_with(cues, cycle.lines("heal", "cut fallback transmitter"))
  expect heard_in(Scenario { ..scenario, length: 44s }).ends_with("news")
}

test "an overdue fallback player doesn't keep standing while the transmitter is down" {
  for period_ms in 3000..3400 by 5 {
    cycle = Cycle { begins: 10.689s, ends: 35s, period: period_ms * 1ms, lasts: 1.545s }
    restarts = cycle.lines("crash transmitter", "restart transmitter")
    scenario = station_with("0s delay 0ms 1ms; 0s ready news; 10s crash news", restarts)
    expect wins_in(Scenario { ..scenario, length: 40s }) == [(0, 1), (3, 2)]
  }
}

test "two studios that can't win don't take turns to keep the air dead" {
  voters = List.filled_by(8, id => "m{id}") + ["fallback"]
  cuts = voters.map(voter => "cut {voter} m0; cut {voter} m7").join(";")
  cycle = Cycle { begins: 10.98s, ends: 40s, period: 1.952s, lasts: 1.797s }
  input = """
    studios m0 m1 m2 m3 m4 m5 m6 m7
    length 1m
    at 0s delay 95ms 95ms
    at 0s ready m3
    at 11s crash m3
    at 11s ready m0
    at 11s ready m7

    """

  scenario = read_scenario(input + cycle.lines(cuts, "heal"))
  expect run(scenario).entries.any(entry => entry.event is :on_air(8, _) and entry.at < 31s)
}
