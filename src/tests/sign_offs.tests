// Who follows a show that ends with `unready`, and how soon.
import random { Rng }
import server/scenarios
import /src/logbook
import /src/main { expect_held, expect_output }
import /src/network { Delay }
import /src/scenario { Scenario }
import /src/simulation
import /src/station { Id, Station }
import ./helpers/drawn { add_cue, any_station, any_storm, last_arrival, storm_length }
import ./helpers/faults { Faults, impose }
import ./helpers/listening { shows_in }
import ./helpers/written { expect_heard, read_scenario, station_with }

test "the fallback player follows a show's end within a timeout" with scenarios {
  input = """
    studios news music
    length 20s
    at 0s ready news
    at 10s unready news
    expect 1s..9.9s on news
    expect 10.02s..20s off news
    expect 11s..20s on fallback
    """

  expect_held(1, input)
}

test "with a studio down, the fallback player follows in time whenever a show ends" with scenarios {
  input = """
    studios news music sport talk
    length 20s
    at 0s ready sport
    at 5s crash music
    at 10s..12s unready sport
    expect 13s..20s on fallback
    expect 2s..20s gap 1.1s
    """

  expect_held(300, input)
}

test "the fallback player follows in time after a handover that nobody took up" with scenarios {
  input = """
    studios news music
    length 20s
    at 0s ready news
    at 8s handover news music
    at 12s unready news
    expect 1s..11.9s on news
    expect 13s..20s on fallback
    """

  expect_held(100, input)
}

test "at a longer timeout, the fallback player follows each show in time, and gives the air back"
    with scenarios {
  input = """
    studios news
    length 2m
    timeout 5s
    at 0s delay 20ms 100ms
    at 0s ready news
    at 30s unready news
    at 1m ready news
    at 90s unready news
    expect 35s..1m on fallback
    expect 70s..89s on news
    expect 95s..2m on fallback
    """

  expect_held(100, input)
}

test "under loss, the fallback player still follows a show's end" with scenarios {
  input = """
    studios news music sport
    length 30s
    at 0s ready news
    at 5s loss 20%
    at 5s repeat 20%
    at 10s unready news
    expect 25s..30s on fallback
    """

  expect_held(100, input)
}

test "a studio that's no longer ready or running doesn't hold up the fallback player" {
  gone = each("crash talk", "unready talk")
  for gone_ms in 9_000..=10_200 by 100 {
    scenario = read_scenario("""
      studios news music sport talk
      length 11s
      at 0s ready news
      at 5s ready talk
      at {gone_ms}ms {gone}
      at 10s unready news
      """)
    expect shows_in(scenario) == "news 1, fallback 2"
  }
}

test "a ready studio follows a show's end, if the transmitter or the fallback player hears it" {
  cues = each(
    "5s ready sport",
    "10.4s ready sport",
    "5s ready sport; 9s crash sport; 9.9s restart sport",
    "5s ready sport; 9s cut sport transmitter; 12s heal",
    "5s ready sport; 9s cut sport fallback",
  )
  expect_heard("0s ready news; 10s unready news; {cues}", "news, dead, sport")
}

test "a studio that gets ready again after its show takes the air as usual" {
  show = "0s ready news; 10s unready news"
  expect shows_in(station_with("{show}; 10.2s ready news")) == "news 1, news 2"
  expect shows_in(station_with("{show}; 11s ready news")) == "news 1, fallback 2, news 3"
}

test "a studio that was replaced without knowing it doesn't end the current show" {
  replaced = "0s ready news; 5s ready sport; 10s partition news"
  expect_heard("{replaced}; 20s heal; 20s unready news", "news, dead, sport")
}

test "a crash isn't a sign-off, and nor is unready in a studio that isn't feeding" with scenarios {
  input = """
    studios news music
    length 20s
    at 0s ready news
    at 2s ready music
    at 5s unready music
    at 10s crash news
    at 10.5s unready news
    """

  stdout = """
     0.000s  > ready news
     0.122s    news stands for term 1
     0.128s    fallback votes for news in term 1
     0.139s    music votes for news in term 1
     0.141s    news wins term 1
     0.149s  ON AIR: news (term 1)
     2.000s  > ready music
     5.000s  > unready music
    10.000s  > crash news
    10.000s    news stops feeding in term 1
    10.500s  > unready news
    10.975s  DEAD AIR since 9.906s
    14.279s    fallback stands for term 2
    14.288s    music votes for fallback in term 2
    14.293s    fallback wins term 2
    14.300s  ON AIR: fallback (term 2)

    Who was on air
     0.000s  to   0.149s  dead air
     0.149s  to   9.906s  news (term 1)
     9.906s  to  14.300s  dead air
    14.300s  to  20.000s  fallback (term 2)

    Messages: 1427 sent, 0 lost, 0 repeated (seed 1)

    """

  expect_output(input, stdout)
}

test "a show that signs off is no fault, however short" with scenarios {
  input = """
    studios news music
    length 15s
    at 0s delay 10ms 10ms
    at 5s ready news
    at 5.3s unready news
    at 6s ready news
    at 6.3s unready news
    at 7s ready news
    at 7.3s unready news
    at 8s ready news
    at 8.3s unready news
    at 9s ready news
    at 9.3s unready news
    at 10s ready news
    expect 5.3s..15s off fallback
    expect 10.2s..15s on news
    """

  stdout = """
     0.000s  > delay 10ms 10ms
     3.170s    fallback stands for term 1
     3.180s    news votes for fallback in term 1
     3.180s    music votes for fallback in term 1
     3.190s    fallback wins term 1
     3.200s  ON AIR: fallback (term 1)
     5.000s  > ready news
     5.220s    news stands for term 2
     5.230s    music votes for news in term 2
     5.230s    fallback votes for news in term 2
     5.240s    news wins term 2
     5.250s  ON AIR: news (term 2)
     5.260s    transmitter rejects fallback: term 1 is older than 2
     5.270s    fallback stops feeding in term 1
     5.300s  > unready news
     5.300s    news stops feeding in term 2
     5.310s  DEAD AIR since 5.250s
     6.000s  > ready news
     6.020s    news stands for term 3
     6.030s    music votes for news in term 3
     6.030s    fallback votes for news in term 3
     6.040s    news wins term 3
     6.050s  ON AIR: news (term 3)
     6.300s  > unready news
     6.300s    news stops feeding in term 3
     6.310s  DEAD AIR since 6.210s
     7.000s  > ready news
     7.020s    news stands for term 4
     7.030s    music votes for news in term 4
     7.030s    fallback votes for news in term 4
     7.040s    news wins term 4
     7.050s  ON AIR: news (term 4)
     7.300s  > unready news
     7.300s    news stops feeding in term 4
     7.310s  DEAD AIR since 7.210s
     8.000s  > ready news
     8.020s    news stands for term 5
     8.030s    music votes for news in term 5
     8.030s    fallback votes for news in term 5
     8.040s    news wins term 5
     8.050s  ON AIR: news (term 5)
     8.300s  > unready news
     8.300s    news stops feeding in term 5
     8.310s  DEAD AIR since 8.210s
     9.000s  > ready news
     9.020s    news stands for term 6
     9.030s    music votes for news in term 6
     9.030s    fallback votes for news in term 6
     9.040s    news wins term 6
     9.050s  ON AIR: news (term 6)
     9.300s  > unready news
     9.300s    news stops feeding in term 6
     9.310s  DEAD AIR since 9.210s
    10.000s  > ready news
    10.020s    news stands for term 7
    10.030s    music votes for news in term 7
    10.030s    fallback votes for news in term 7
    10.040s    news wins term 7
    10.050s  ON AIR: news (term 7)

    Who was on air
     0.000s  to   3.200s  dead air
     3.200s  to   5.250s  fallback (term 1)
     5.250s  to   5.250s  news (term 2)
     5.250s  to   6.050s  dead air
     6.050s  to   6.210s  news (term 3)
     6.210s  to   7.050s  dead air
     7.050s  to   7.210s  news (term 4)
     7.210s  to   8.050s  dead air
     8.050s  to   8.210s  news (term 5)
     8.210s  to   9.050s  dead air
     9.050s  to   9.210s  news (term 6)
     9.210s  to  10.050s  dead air
    10.050s  to  15.000s  news (term 7)

    Messages: 1330 sent, 0 lost, 0 repeated (seed 1)

    line 15: expect 5.3s..15s off fallback: held
    line 16: expect 10.2s..15s on news: held

    """

  expect_output(input, stdout)
}

// The rest play random endings.

// Makes the network sound at `at`, with a majority running and only `source` ready. Returns the
// studios that are left out of that majority, which are running too.
fn Scenario.calm(edit self, edit rng: Rng, at: Duration, source: Id) -> List<Id> {
  longest = @station.timeout / 50
  shortest = if rng.chance(0.5) { longest } else { 0s }
  add_cue(edit self, at, :network(:loss(0)))
  add_cue(edit self, at, :network(:delay(Delay { shortest, longest })))
  impose(edit self, at, Faults {})
  for studio in 0..@station.studios { add_cue(edit self, at, :ready(studio, studio == source)) }

  studios: List<Id> = List.filled_by(@station.studios, id => id)
  rng.sample(studios.filter(id => id != source), rng.between(0, @station.studios / 2))
}

// Ends the show at `at`, after a handover that nobody takes up, or as others that were ready leave.
// Then checks that there's dead air from its last command, and the fallback player in a timeout.
fn Scenario.expect_prompt_fill(edit self, edit rng: Rng, at: Duration, source: Id, spare: [Id]) {
  timeout = @station.timeout
  is_handover = rng.chance(0.3)
  if is_handover and spare.first() is some(successor) {
    add_cue(edit self, at - timeout * rng.below(100) / 100, :handover(source, successor))
  }

  for id in spare {
    if not is_handover { add_cue(edit self, at - timeout, :ready(id, true)) }
    leaves_at = if rng.chance(0.5) { at } else { at - timeout * rng.below(100) / 100 }
    add_cue(edit self, leaves_at, if rng.chance(0.7) { :crash(id) } else { :ready(id, false) })
  }

  add_cue(edit self, at, :ready(source, false))
  @cues.sort_by(cue => cue.at)
  @length = at + timeout * 3

  [.., show, silence, next] = logbook.summary(simulation.run(self))
    else panic("expected a show, dead air and the fallback player")
  (some((ended, old_term)), none, some((follower, new_term))) =
    (show.show, silence.show, next.show) else panic("expected dead air between two shows")
  expect ended == source and follower == @station.fallback() and new_term > old_term
  expect at - timeout / 8 <= silence.from <= at + timeout / 50
  expect silence.from < next.from <= at + timeout
}

test "at any timeout and size, the fallback player follows a show's end within a timeout" (
  seed: u64,
) {
  var rng = random.new(seed)
  var scenario = any_station(edit rng, 0s)
  timeout = rng.between(10_000, if rng.chance(0.5) { 11_000 } else { 60_000_000 }) * 1us
  scenario.station = Station { studios: rng.between(1, 20), timeout }
  source = rng.below(scenario.station.studios)
  spare = scenario.calm(edit rng, 0s, source)
  ends = timeout * rng.between(4000, 5000) / 1000
  scenario.expect_prompt_fill(edit rng, ends, source, spare)
}

test "two calm timeouts after any storm, the fallback player follows a show's end in a timeout" (
  seed: u64,
) {
  var rng = random.new(seed)
  var scenario = any_storm(edit rng, storm_length + 20s)
  source = rng.below(scenario.station.studios)
  spare = scenario.calm(edit rng, storm_length, source)

  // The storm's slowest messages have to arrive, too.
  last_stir = simulation.run(scenario).entries
      .last_where(entry => entry.event is :cue(_) | :voted(_, _))?.at
    else panic("expected a cue")
  calm_at = max(last_stir + 2s, last_arrival(scenario, storm_length) + 1s)
  ends = calm_at + rng.below(100) * 1ms
  scenario.expect_prompt_fill(edit rng, ends, source, spare)
}
