// A studio that keeps failing is passed over, while another source can take its place.
import random
import server/scenarios { run_command }
import /src/logbook { Row }
import /src/main { expect_held, expect_output, with_tool }
import /src/simulation
import /src/station { Id }
import ./helpers/cycles { Cycle }
import ./helpers/drawn { add_cue, any_delay, any_station, quick_delay }
import ./helpers/faults { Faults, any_fault, breakdowns }
import ./helpers/written { read_scenario, three_studios }

test "two outages on air have a studio passed over, until sixteen timeouts without a fault"
    with scenarios {
  input = """
    studios news music
    length 40s
    at 0s delay 10ms 10ms
    at 0s ready news
    at 5s partition news
    at 7s heal
    at 9s partition news
    at 11s heal
    expect 11s..27s off news
    expect 28s..40s on news
    """

  stdout = """
     0.000s  > delay 10ms 10ms
     0.000s  > ready news
     0.120s    news stands for term 1
     0.130s    music votes for news in term 1
     0.130s    fallback votes for news in term 1
     0.140s    news wins term 1
     0.150s  ON AIR: news (term 1)
     5.000s  > partition news
     5.975s  DEAD AIR since 4.910s
     7.000s  > heal
     7.010s  ON AIR: news (term 1)
     9.000s  > partition news
     9.975s  DEAD AIR since 8.910s
    11.000s  > heal
    11.020s    news is passed over, since it keeps failing
    13.170s    fallback stands for term 2
    13.180s    news votes for fallback in term 2
    13.180s    music votes for fallback in term 2
    13.190s    fallback wins term 2
    13.200s  ON AIR: fallback (term 2)
    13.210s    transmitter rejects news: term 1 is older than 2
    13.220s    news stops feeding in term 1
    27.120s    news stands for term 3
    27.130s    music votes for news in term 3
    27.130s    fallback votes for news in term 3
    27.140s    news wins term 3
    27.150s  ON AIR: news (term 3)
    27.160s    transmitter rejects fallback: term 2 is older than 3
    27.170s    fallback stops feeding in term 2

    Who was on air
     0.000s  to   0.150s  dead air
     0.150s  to   4.910s  news (term 1)
     4.910s  to   7.010s  dead air
     7.010s  to   8.910s  news (term 1)
     8.910s  to  13.200s  dead air
    13.200s  to  27.150s  fallback (term 2)
    27.150s  to  40.000s  news (term 3)

    Messages: 3296 sent, 98 lost, 0 repeated (seed 1)

    line 9: expect 11s..27s off news: held
    line 10: expect 28s..40s on news: held

    """

  expect_output(input, stdout)
}

test "the log says that a studio is passed over" with scenarios {
  cycle = Cycle { begins: 10s, ends: 30s, period: 4s, lasts: 2s }
  with_tool(() => {
    flaps = cycle.lines("partition news", "heal")
    log = run_command("", input: "{three_studios}length 30s\nat 0s ready news\n{flaps}").stdout
    expect log.lines().filter(line => line.contains("passed"))
      == ["16.016s    news is passed over, since it keeps failing"]
  })
}

// news crashes, and music, which is ready, can't reach the transmitter.
const music_cut_off = """
  at 0s ready news
  at 5s ready music
  at 5s cut music transmitter
  at 10s crash news

  """

test "the fallback player fills in for a studio with a flapping link, until that ends"
    with scenarios {
  cycle = Cycle { begins: 11s, ends: 59s, period: 2s, lasts: 100ms }
  flaps = cycle.lines("heal", "cut music transmitter") + "at 59s heal\n"
  expectations = """
    length 90s
    expect 10s..90s gap 20s
    expect 31s..59s on fallback
    expect 80s..90s on music
    """

  expect_held(20, three_studios + music_cut_off + flaps + expectations)
}

test "a studio with a flapping link doesn't keep a healthy one off the air" with scenarios {
  cycle = Cycle { begins: 11s, ends: 60s, period: 2s, lasts: 100ms }
  flaps = cycle.lines("heal", "cut music transmitter")
  expectations = """
    length 60s
    at 5s ready sport
    expect 10s..60s gap 20s
    expect 31s..60s on sport
    """

  expect_held(20, three_studios + music_cut_off + flaps + expectations)
}

test "a studio doesn't keep the air with one command now and then" with scenarios {
  cycle = Cycle { begins: 12s, ends: 60s, period: 4s, lasts: 100ms }
  flaps = cycle.lines("heal", "partition news")
  input = """
    length 60s
    at 0s ready news
    at 10s partition news
    expect 10s..60s gap 20s
    expect 31s..60s on fallback
    """

  expect_held(20, three_studios + flaps + input)
}

test "a studio whose link flaps quickly doesn't keep taking the air from the fallback player"
    with scenarios {
  cycle = Cycle { begins: 11s, ends: 59s, period: 1.5s, lasts: 100ms }
  flaps = cycle.lines("heal", "cut music transmitter")
  input = """
    length 60s
    at 5s ready music
    at 5s cut music transmitter
    expect 31s..60s on fallback
    """

  expect_held(20, three_studios + flaps + input)
}

test "a studio that keeps failing gives way even if the fallback player needs its vote"
    with scenarios {
  cycle = Cycle { begins: 10s, ends: 55s, period: 6s, lasts: 4s }
  input = """
    length 60s
    at 0s ready news
    at 5s crash music
    expect 31s..60s on fallback
    """

  expect_held(20, three_studios + cycle.lines("partition news", "heal") + input)
}

test "two studios that can't win don't take turns to keep the air dead" {
  voters = List.filled_by(8, id => "m{id}") + ["fallback"]
  cuts = voters.map(voter => "cut {voter} m0; cut {voter} m7").join(";")
  cycle = Cycle { begins: 10.98s, ends: 40s, period: 1.952s, lasts: 1.797s }
  input = """
    studios m0 m1 m2 m3 m4 m5 m6 m7
    length 1m
    at 0s delay 95ms 95ms
    at 0s ready m3
    at 11s crash m3
    at 11s ready m0
    at 11s ready m7

    """

  scenario = read_scenario(input + cycle.lines(cuts, "heal"))
  expect simulation.run(scenario).entries
    .any(entry => entry.event is :on_air(8, _) and entry.at < 31s)
}

// It still has the air if nobody else could take it, or if the fault isn't its own.

test "with no other source running, an unsteady studio only waits two timeouts" with scenarios {
  input = """
    studios news music
    length 20s
    at 0s delay 10ms 10ms
    at 0s ready news
    at 5s partition news
    at 7s heal
    at 9s partition news
    at 10.5s crash fallback
    at 11s heal
    expect 11s..13s off news
    expect 13.2s..20s on news
    """

  stdout = """
     0.000s  > delay 10ms 10ms
     0.000s  > ready news
     0.120s    news stands for term 1
     0.130s    music votes for news in term 1
     0.130s    fallback votes for news in term 1
     0.140s    news wins term 1
     0.150s  ON AIR: news (term 1)
     5.000s  > partition news
     5.975s  DEAD AIR since 4.910s
     7.000s  > heal
     7.010s  ON AIR: news (term 1)
     9.000s  > partition news
     9.975s  DEAD AIR since 8.910s
    10.500s  > crash fallback
    11.000s  > heal
    11.020s    news is passed over, since it keeps failing
    13.010s  ON AIR: news (term 1)

    Who was on air
     0.000s  to   0.150s  dead air
     0.150s  to   4.910s  news (term 1)
     4.910s  to   7.010s  dead air
     7.010s  to   8.910s  news (term 1)
     8.910s  to  13.010s  dead air
    13.010s  to  20.000s  news (term 1)

    Messages: 1381 sent, 93 lost, 0 repeated (seed 1)

    line 10: expect 11s..13s off news: held
    line 11: expect 13.2s..20s on news: held

    """

  expect_output(input, stdout)
}

// The longest gap is an outage, a trial of two timeouts, and a beat or two on each side.
test "a studio that keeps failing still has the air if nobody else could take it" with scenarios {
  cycle = Cycle { begins: 10s, ends: 55s, period: 6s, lasts: 2s }
  others = each("at 5s crash fallback\n", "at 5s crash music\nat 5s crash sport\n")
  input = """
    length 60s
    at 0s ready news
    expect 10s..60s gap 4.4s
    expect 56.4s..60s on news
    """

  expect_held(20, three_studios + others + cycle.lines("partition news", "heal") + input)
}

test "a studio isn't blamed for outages that the other sources have too" with scenarios {
  cycle = Cycle { begins: 10s, ends: 60s, period: 5s, lasts: 1.5s }
  (outage, end) = each(("loss 100%", "loss 0%"), ("crash transmitter", "restart transmitter"))
  input = """
    length 60s
    at 0s ready news
    at 5s ready music
    expect 1s..60s gap 1.7s
    expect 56.7s..60s on news
    """

  expect_held(20, three_studios + cycle.lines(outage, end) + input)
}

// The last test plays random faults, on a network that otherwise loses nothing.

fn has_dead_air(rows: [Row], from: Duration, to: Duration) -> Bool {
  rows.any(row => row.show is none and max(row.from, from) < min(row.to, to))
}

fn source_at(rows: [Row], time: Duration) -> Id? {
  rows.last_where(row => row.from <= time)?.show?.0
}

test "studios that keep failing leave the air to the best other source, until they recover" (
  seed: u64,
) {
  var rng = random.new(seed)
  var scenario = any_station(edit rng, 85s)
  scenario.station.studios = rng.between(8, 9)  // A majority is left whatever fails.
  station = scenario.station
  studios: List<Id> = List.filled_by(station.studios, id => id)
  [gone, healthy, ..] = rng.sample(studios, 2) else panic("expected two studios")
  failing = rng.sample(studios.filter(id => id != gone and id != healthy), rng.between(1, 2))

  var faults = Faults {}
  for studio in failing { faults.add(any_fault(edit rng, breakdowns), studio, station) }
  has_healthy = rng.chance(0.5)
  var lasting = Faults { down: [gone] }
  if has_healthy and rng.chance(0.3) { lasting.down.push(station.fallback()) }

  // At first the air has the fallback player, a studio that's about to crash, or a failing one.
  add_cue(edit scenario, 0s, any_delay(edit rng, quick_delay))
  add_cue(
    edit scenario,
    0s,
    :ready(if rng.chance(0.5) { gone } else { failing[0] }, rng.chance(0.7)),
  )
  begins = 10s + rng.below(1000) * 1ms
  for studio in failing { add_cue(edit scenario, begins, :ready(studio, true)) }
  add_cue(edit scenario, begins, :ready(healthy, has_healthy))

  // A link that's down for less than a timeout does no harm.
  down = rng.between(if faults.cuts.is_empty() { 0 } else { 1300 }, 4000) * 1ms
  up = rng.between(100, if rng.chance(0.5) { 500 } else { 4000 }) * 1ms
  cycle = Cycle { begins, ends: 60s, period: down + up, lasts: down }
  cycle.impose_on(edit scenario, faults, lasting)

  rows = logbook.summary(simulation.run(scenario))
  expect rows.all(row => row.show is not none or row.to - row.from <= 20s)

  // The time runs from the second outage if the first finds the studio off the air. One failing
  // studio may only show what it's like once the other is passed over.
  was_on_air = source_at(rows, begins - 1s) is some(source) and failing.has(source)
  harm_began = if was_on_air { begins } else { begins + down + up }
  settled = harm_began + 20s * failing.size
  expect not has_dead_air(rows, settled, scenario.length)
  expect source_at(rows, 80s) != station.fallback()
  if has_healthy { expect source_at(rows, settled) != station.fallback() }
}
