// Outages that keep coming don't keep the fallback player waiting for ever.
import random { Rng }
import server/scenarios
import /src/logbook
import /src/main { expect_held, expect_output }
import /src/scenario { Scenario }
import /src/simulation
import /src/station { Id, Station }
import ./helpers/cycles { Cycle }
import ./helpers/drawn { add_cue, any_delay, any_station }
import ./helpers/faults { Faults, any_fault, handicaps, impose }
import ./helpers/listening { heard_in, wins_in }
import ./helpers/written { station_with, three_studios }

test "short dropouts don't stop the fallback player from standing" with scenarios {
  cycle = Cycle { begins: 12s, ends: 60s, period: 3s, lasts: 200ms }
  input = """
    length 60s
    at 0s ready news
    at 5s ready music
    at 5s cut transmitter music
    at 10s crash news
    expect 10s..60s gap 20s
    expect 31s..60s on fallback
    """

  expect_held(20, three_studios + cycle.lines("loss 100%", "loss 0%") + input)
}

test "a transmitter that keeps restarting doesn't stop the fallback player from resuming"
    with scenarios {
  cycle = Cycle { begins: 10s, ends: 90s, period: 5s, lasts: 50ms }
  restarts = cycle.lines("crash transmitter", "restart transmitter")
  input = """
    length 90s
    at 4s cut transmitter music
    at 5s ready music
    expect 10s..90s gap 20s
    expect 31s..90s gap 1s
    expect 0s..90s off music
    """

  expect_held(20, three_studios + restarts + input)
}

test "the fallback player only waits to resume once, until twenty calm timeouts have passed"
    with scenarios {
  input = """
    studios news music
    length 55s
    at 0s delay 10ms 10ms
    at 4s cut transmitter music
    at 5s ready music
    at 10s crash transmitter
    at 10.05s restart transmitter
    at 20s crash transmitter
    at 20.05s restart transmitter
    at 45s crash transmitter
    at 45.05s restart transmitter
    expect 10s..15s off fallback
    expect 16s..45s gap 300ms
    expect 45s..50s off fallback
    """

  stdout = """
     0.000s  > delay 10ms 10ms
     3.170s    fallback stands for term 1
     3.180s    news votes for fallback in term 1
     3.180s    music votes for fallback in term 1
     3.190s    fallback wins term 1
     3.200s  ON AIR: fallback (term 1)
     4.000s  > cut transmitter music
     5.000s  > ready music
    10.000s  > crash transmitter
    10.000s  DEAD AIR since 10.000s
    10.050s  > restart transmitter
    15.060s  ON AIR: fallback (term 1)
    20.000s  > crash transmitter
    20.000s  DEAD AIR since 20.000s
    20.050s  > restart transmitter
    20.260s  ON AIR: fallback (term 1)
    45.000s  > crash transmitter
    45.000s  DEAD AIR since 45.000s
    45.050s  > restart transmitter
    50.060s  ON AIR: fallback (term 1)

    Who was on air
     0.000s  to   3.200s  dead air
     3.200s  to  10.000s  fallback (term 1)
    10.000s  to  15.060s  dead air
    15.060s  to  20.000s  fallback (term 1)
    20.000s  to  20.260s  dead air
    20.260s  to  45.000s  fallback (term 1)
    45.000s  to  50.060s  dead air
    50.060s  to  55.000s  fallback (term 1)

    Messages: 4776 sent, 507 lost, 0 repeated (seed 1)

    line 12: expect 10s..15s off fallback: held
    line 13: expect 16s..45s gap 300ms: held
    line 14: expect 45s..50s off fallback: held

    """

  expect_output(input, stdout)
}

test "long after outages have stopped recurring, a studio goes first after another" {
  cycle = Cycle { begins: 10s, ends: 30s, period: 5s, lasts: 50ms }
  restarts = cycle.lines("crash transmitter", "restart transmitter")
  cues = "4s cut transmitter music; 5s ready music; 46s partition transmitter; 50s heal"
  heard = heard_in(station_with(cues, restarts))
  expect heard.ends_with("fallback, dead, music")
}

test "an overdue fallback player with a flapping link doesn't keep a studio from being elected" {
  cycle = Cycle { begins: 1s, ends: 44s, period: 1s, lasts: 100ms }
  cues = "0s delay 10ms 10ms; 0s cut fallback transmitter; 40s ready news"
  scenario = station_with(cues, cycle.lines("heal", "cut fallback transmitter"))
  expect heard_in(Scenario { ..scenario, length: 44s }).ends_with("news")
}

test "an overdue fallback player doesn't keep standing while the transmitter is down" {
  for period_ms in 3000..3400 by 5 {
    cycle = Cycle { begins: 10.689s, ends: 35s, period: period_ms * 1ms, lasts: 1.545s }
    restarts = cycle.lines("crash transmitter", "restart transmitter")
    scenario = station_with("0s delay 0ms 1ms; 0s ready news; 10s crash news", restarts)
    expect wins_in(Scenario { ..scenario, length: 40s }) == [(0, 1), (3, 2)]
  }
}

// The rest play random outages, on a network that otherwise loses nothing.

// Returns faults that keep the fallback player from the transmitter, or from a majority.
fn any_dropout(edit rng: Rng, station: Station) -> Faults {
  machines: List<Id> = List.filled_by(station.machines(), id => id)
  links = machines.flat_map(from => machines.map(to => (from, to)))
  (fallback, transmitter) = (station.fallback(), station.transmitter())
  match rng.below(5) {
    0 => Faults { cuts: links }
    1 => Faults { cuts: [(fallback, transmitter)] }
    2 => Faults { cuts: [(transmitter, fallback)] }
    3 => Faults { cuts: links.filter(link => link.0 != transmitter and link.1 == fallback) }
    else => Faults { down: [transmitter] }
  }
}

// The `hobbled` studio is ready from 10s on but can't take the air. The `healthy` one is from 55s.
data RecurringOutage { scenario: Scenario, cycle: Cycle, hobbled: Id, healthy: Id }

fn draw_outages(seed: u64) -> RecurringOutage {
  var rng = random.new(seed)
  var scenario = any_station(edit rng, 80s)
  scenario.station.studios += 3
  station = scenario.station
  [gone, hobbled, healthy] =
    rng.sample(List.filled_by(station.studios, id => id), 3) else panic("expected three studios")

  // The fallback player has to be elected if a studio was on air, and otherwise only resumes.
  var lasting = Faults { down: [gone] }
  lasting.add(any_fault(edit rng, handicaps), hobbled, station)
  add_cue(edit scenario, 0s, any_delay(edit rng, 50ms))
  add_cue(edit scenario, 0s, :ready(gone, rng.chance(0.5)))
  impose(edit scenario, 10s, lasting)
  add_cue(edit scenario, 10s, :ready(hobbled, true))

  down = rng.between(50, if rng.chance(0.5) { 300 } else { 2500 }) * 1ms
  period = down + rng.between(1700, if rng.chance(0.7) { 5000 } else { 10_000 }) * 1ms
  cycle = Cycle { begins: 10s + rng.below(2000) * 1ms, ends: 80s, period, lasts: down }
  cycle.impose_on(edit scenario, any_dropout(edit rng, station), lasting)
  add_cue(edit scenario, 55s, :ready(healthy, true))
  scenario.cues = scenario.cues.filter(cue => cue.at < scenario.length).sorted_by(cue => cue.at)
  RecurringOutage { scenario, cycle, hobbled, healthy }
}

fn expect_no_lasting_wait(seed: u64) {
  RecurringOutage { scenario, cycle, hobbled, healthy } = draw_outages(seed)
  station = scenario.station
  down = cycle.lasts

  // The fallback player has twenty timeouts, apart from the first outage.
  rows = logbook.summary(simulation.run(scenario))
  gaps = rows.filter(row => row.show is none and row.from < 50s)
  expect gaps.all(gap => gap.to - gap.from <= 20s + down)
  expect rows.any(row => row.show?.0 == healthy)

  // The air is then only dead for an outage and a few beats. An outage of about a timeout only
  // sometimes takes it off the air, and the first that does is a single outage, however late.
  settled = rows.last_where(row => row.show?.0 == hobbled)?.to else 10s
  first_show = rows.first_where(row => row.show?.0 == station.fallback() and row.to > settled)
  later = gaps.filter(gap => gap.to > cycle.begins + 20s + down and gap.from != first_show?.to)
  expect later.all(gap => gap.to - gap.from <= down + 0.5s)
}

test "recurring outages don't bring back the wait for a studio that can't take the air" (
  seed: u64,
) {
  expect_no_lasting_wait(seed)
}

// With these seeds, outages take up half of the time, or keep cutting its elections short.
test "the fallback player gets on air when the outages are badly timed" {
  expect_no_lasting_wait(each(7812, 8002, 20676, 20932))
}

// A helper that drew its numbers in another order would leave those seeds testing nothing special.
test "the seeds of the badly timed outages still draw those outages" {
  drawn = [u64(7812), 8002, 20676, 20932].map(seed => draw_outages(seed))
  expect drawn.map(one => (one.cycle.period, one.cycle.lasts, one.scenario.cues.size))
    == [(3.265s, 1.545s, 444), (4.402s, 2.165s, 697), (6.488s, 2.341s, 303), (2.994s, 1s, 845)]
}
