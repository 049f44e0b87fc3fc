// When the air is open, a majority elects a source to take it.
import random
import server/scenarios
import /src/main { expect_output }
import /src/network { Delay }
import /src/scenario { Action }
import /src/simulation
import ./helpers/drawn { add_cue, any_delay, any_station }
import ./helpers/listening { heard_in, last_switch, switches_in, wins_in }
import ./helpers/written { expect_heard, station_with }

test "the fallback player fills in until a studio is ready, and after its show" {
  expect_heard("10s ready music; 20s unready music", "fallback, music, dead, fallback")
}

test "a ready studio replaces a source that disappears, ahead of the fallback player" {
  for outage in ["crash news", "partition news", "cut news transmitter", "unready news"] {
    expect heard_in(station_with("0s ready news; 5s ready sport; 10s {outage}"))
      == "news, dead, sport"
  }

  expect_heard("0s ready news; 5s ready sport; 10s crash news", "news, dead, sport")
}

test "a show resumes after the transmitter's own outage" {
  expect_heard(
    "0s ready sport; 5s ready news; 10s crash transmitter; 20s restart transmitter",
    "sport, dead, sport",
  )
}

test "a source that only loses the other nodes stays on air" {
  expect_heard("0s ready sport; 5s ready news; 10s partition sport transmitter", "sport")
}

test "nobody is elected without a majority" {
  outage = "0s ready news; 5s ready sport; 9s crash music; 10s crash news"
  expect_heard(outage, "news, dead")
  expect_heard("0s partition news music transmitter; 0s ready news", "")
}

test "with one studio, the fallback player alone is no majority" with scenarios {
  input = """
    studios news
    length 30s
    at 0s delay 10ms 10ms
    at 0s ready news
    at 5s crash news
    at 25s restart news
    expect 0s..30s off fallback
    expect 1s..30s gap 20s
    """

  stdout = """
     0.000s  > delay 10ms 10ms
     0.000s  > ready news
     0.120s    news stands for term 1
     0.130s    fallback votes for news in term 1
     0.140s    news wins term 1
     0.150s  ON AIR: news (term 1)
     5.000s  > crash news
     5.000s    news stops feeding in term 1
     5.966s  DEAD AIR since 4.910s
    25.000s  > restart news
    25.120s    news stands for term 2
    25.130s    fallback votes for news in term 2
    25.140s    news wins term 2
    25.150s  ON AIR: news (term 2)

    Who was on air
     0.000s  to   0.150s  dead air
     0.150s  to   4.910s  news (term 1)
     4.910s  to  25.150s  dead air
    25.150s  to  30.000s  news (term 2)

    Messages: 1358 sent, 0 lost, 0 repeated (seed 1)

    line 7: expect 0s..30s off fallback: held
    line 8: expect 1s..30s gap 20s: FAILED at 4.910s

    """

  expect_output(input, stdout, exit_code: 4)
}

const slow_network = "0s delay 450ms 450ms"

test "a winner stays on air when a round trip takes nearly a timeout" {
  expect wins_in(station_with("{slow_network}; 0s ready news")) == [(0, 1)]
}

test "a ready studio is elected when a round trip is within a beat of the timeout" {
  expect wins_in(station_with("0s delay 480ms 480ms; 0s ready news")) == [(0, 1)]
}

test "a split vote goes to the studio with precedence in the next term" {
  // Both stand before either hears from the other, and each needs all three of the votes left.
  scenario = station_with("{slow_network}; 0s crash fallback; 0s ready news; 0s ready music")
  expect wins_in(scenario) == [(0, 2)]
}

test "the log of elections among studios, with the fallback player down" with scenarios {
  input = """
    studios news music sport talk
    length 10s
    at 0s crash fallback
    at 0s delay 10ms 10ms
    at 0s ready music
    at 2s ready news
    at 5s crash music
    """

  stdout = """
    0.000s  > crash fallback
    0.000s  > delay 10ms 10ms
    0.000s  > ready music
    0.436s    music stands for term 1
    0.446s    news votes for music in term 1
    0.446s    sport votes for music in term 1
    0.446s    talk votes for music in term 1
    0.456s    music wins term 1
    0.466s  ON AIR: music (term 1)
    2.000s  > ready news
    5.000s  > crash music
    5.000s    music stops feeding in term 1
    5.983s  DEAD AIR since 4.926s
    6.120s    news stands for term 2
    6.130s    sport votes for news in term 2
    6.130s    talk votes for news in term 2
    6.140s    news wins term 2
    6.150s  ON AIR: news (term 2)

    Who was on air
    0.000s  to   0.466s  dead air
    0.466s  to   4.926s  music (term 1)
    4.926s  to   6.150s  dead air
    6.150s  to  10.000s  news (term 2)

    Messages: 896 sent, 0 lost, 0 repeated (seed 1)

    """

  expect_output(input, stdout)
}

test "the log of a rejected studio and of the transmitter's own outage" with scenarios {
  input = """
    studios news music
    length 10s
    at 0s delay 10ms 10ms
    at 0s ready news
    at 1s ready music
    at 2s partition news
    at 5s heal
    at 5s cut transmitter news
    at 6s crash transmitter
    at 7s restart transmitter
    at 8s handover news music
    at 8s unready news
    at 9s handover news music
    """

  stdout = """
    0.000s  > delay 10ms 10ms
    0.000s  > ready news
    0.120s    news stands for term 1
    0.130s    music votes for news in term 1
    0.130s    fallback votes for news in term 1
    0.140s    news wins term 1
    0.150s  ON AIR: news (term 1)
    1.000s  > ready music
    2.000s  > partition news
    2.975s  DEAD AIR since 1.910s
    3.645s    music stands for term 2
    3.655s    fallback votes for music in term 2
    3.665s    music wins term 2
    3.675s  ON AIR: music (term 2)
    5.000s  > heal
    5.000s  > cut transmitter news
    5.010s    transmitter rejects news: term 1 is older than 2
    6.000s  > crash transmitter
    6.000s  DEAD AIR since 6.000s
    7.000s  > restart transmitter
    7.035s  ON AIR: music (term 2)
    8.000s  > handover news music
    8.000s  > unready news
    8.000s    news stops feeding in term 1
    9.000s  > handover news music
    9.000s    news isn't feeding, so it has nothing to hand over

    Who was on air
    0.000s  to   0.150s  dead air
    0.150s  to   1.910s  news (term 1)
    1.910s  to   3.675s  dead air
    3.675s  to   6.000s  music (term 2)
    6.000s  to   7.035s  dead air
    7.035s  to  10.000s  music (term 2)

    Messages: 812 sent, 129 lost, 0 repeated (seed 1)

    """

  expect_output(input, stdout)
}

test "when a source crashes or ends, a ready studio follows it, and the fallback player doesn't" (
  seed: u64,
) {
  var rng = random.new(seed)
  var scenario = any_station(edit rng, 30s)
  scenario.station.studios += 1
  source = rng.below(scenario.station.studios)
  others = List.filled_by(scenario.station.studios, id => id).filter(id => id != source)
  ready = rng.sample(others, rng.between(1, others.size))
  gone_at = 10s + rng.below(1000) * 1ms

  add_cue(edit scenario, 0s, :ready(source, true))
  add_cue(edit scenario, 5s, :network(:loss(rng.below(11))))
  add_cue(edit scenario, 5s, :network(:repeat(rng.below(101))))
  add_cue(edit scenario, 5s, any_delay(edit rng, 300ms))
  for id in ready { add_cue(edit scenario, 5s, :ready(id, true)) }
  add_cue(edit scenario, gone_at, each(Action.crash(source), Action.ready(source, false)))

  switches = switches_in(simulation.run(scenario).entries)
  expect switches.size == 3
  expect switches[0].source() == source and switches[1].source() is none
  expect switches[2].source() is some(next) and ready.has(next)
  expect switches[2].at < gone_at + 10s
}

test "a ready studio gets the air to stay, if round trips take less than a timeout" (seed: u64) {
  var rng = random.new(seed)
  var scenario = any_station(edit rng, 30s)
  longest = rng.between(if rng.chance(0.5) { 0 } else { 400 }, 499)
  shortest = if rng.chance(0.5) { longest } else { rng.between(0, longest) }
  studios = List.filled_by(scenario.station.studios, id => id)
  ready = rng.sample(studios, rng.between(1, studios.size))

  add_cue(edit scenario, 0s, :network(:delay(Delay {
    shortest: shortest * 1ms,
    longest: longest * 1ms,
  })))

  for id in ready { add_cue(edit scenario, 0s, :ready(id, true)) }

  last = last_switch(simulation.run(scenario).entries)
  expect last.at < 20s and last.source() is some(studio) and ready.has(studio)
}
