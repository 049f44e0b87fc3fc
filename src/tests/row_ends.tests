// A show that signs off ends with its last command, so long as the sign-off is ever heard.
import random
import server/scenarios { run_command }
import /src/logbook { Row }
import /src/main { expect_held, expect_output, with_tool }
import /src/recording { Entry }
import /src/scenario { Scenario }
import /src/simulation
import ./helpers/drawn { add_cue, any_station, fixed_delay }
import ./helpers/listening { endings_in, heard_in }
import ./helpers/written { station_with }

test "the silence after a show's end is short, but it's dead air" with scenarios {
  input = """
    studios news music
    length 20s
    at 0s ready news
    at 10s unready news
    expect 9s..12s gap 0s
    """

  stdout = """
     0.000s  > ready news
     0.122s    news stands for term 1
     0.128s    fallback votes for news in term 1
     0.139s    music votes for news in term 1
     0.141s    news wins term 1
     0.149s  ON AIR: news (term 1)
    10.000s  > unready news
    10.000s    news stops feeding in term 1
    10.014s  DEAD AIR since 9.906s
    10.666s    fallback stands for term 2
    10.681s    news votes for fallback in term 2
    10.683s    music votes for fallback in term 2
    10.686s    fallback wins term 2
    10.703s  ON AIR: fallback (term 2)

    Who was on air
     0.000s  to   0.149s  dead air
     0.149s  to   9.906s  news (term 1)
     9.906s  to  10.703s  dead air
    10.703s  to  20.000s  fallback (term 2)

    Messages: 1631 sent, 0 lost, 0 repeated (seed 1)

    line 5: expect 9s..12s gap 0s: FAILED at 9.906s

    """

  expect_output(input, stdout, exit_code: 4)
}

test "the silence after a show is dead air from its last command, even if the run ends first" {
  scenario = station_with("0s delay 10ms 10ms; 0s ready news; 10s unready news")
  expect simulation.run(Scenario { ..scenario, length: 10.011s }).entries.last()
    == Entry { at: 10.01s, event: :dead_air(9.91s) }
}

test "a command that arrives after its show has ended doesn't put it back on air" {
  late_command = "9.85s delay 500ms 500ms; 9.95s delay 10ms 10ms"
  expect heard_in(station_with("0s ready news; {late_command}; 10s unready news"))
    == "news, dead, fallback"
}

test "a sign-off that's lost gets through on a later beat" {
  outage = "10s cut news transmitter; 10s unready news; 10.15s heal"
  scenario = station_with("0s delay 10ms 10ms; 0s ready news; {outage}")
  expect simulation.run(scenario).entries.has(Entry { at: 10.21s, event: :dead_air(9.91s) })
}

// Returns the ON AIR and DEAD AIR lines of the log, and the rows, singly spaced.
fn air_lines(input: Str) -> List<Text> {
  run_command("", input: input).stdout
    .lines()
    .filter(line => line.contains("AIR") or line.contains("  to  "))
    .map(line => line.words().list().join(" "))
}

test "a sign-off that arrives after the next show has begun still ends the row" with scenarios {
  with_tool(() => {
    input = """
      studios news music
      length 20s
      at 0s ready news
      at 8s handover news music
      at 10s delay 900ms 900ms
      at 10s unready news
      at 10s delay 5ms 20ms
      at 10s partition news
      at 10.5s ready music
      expect 1s..9.9s on news
      expect 10s..20s off news
      expect 9s..10.5s off music
      expect 11s..20s on music

      """

    expect air_lines(input) == [
      "0.149s ON AIR: news (term 1)",
      "10.606s DEAD AIR since 9.906s",
      "10.606s ON AIR: music (term 2)",
      "0.000s to 0.149s dead air",
      "0.149s to 9.906s news (term 1)",
      "9.906s to 10.606s dead air",
      "10.606s to 20.000s music (term 2)",
    ]

    expect run_command("", input: input).exit_code == 0
    expect run_command("", input: input + "expect 9s..12s gap 0s").exit_code == 4
  })
}

test "a sign-off that arrives after a restart ends the row, but one sent in the next show doesn't"
    with scenarios {
  input = """
    studios news music
    length 30s
    at 0s ready news
    at 5s ready music
    at 10s handover news music
    at 10.2s unready news
    at 20s delay 500ms 500ms
    at 20s unready music
    at 20s delay 5ms 20ms
    at 20s partition music
    at 20.4s crash transmitter
    at 20.45s restart transmitter
    expect 1s..19.8s gap 0s
    expect 11s..19.8s on music
    expect 20.1s..30s off music
    expect 27s..30s on fallback
    """

  expect_held(1, input)
}

test "a sign-off that's still on its way as the run ends corrects no row" with scenarios {
  input = """
    studios news music
    length 12s
    at 0s delay 10ms 10ms
    at 0s ready news
    at 8s handover news music
    at 10s delay 3s 3s
    at 10s unready news
    at 10s delay 10ms 10ms
    at 10s partition news
    at 10.5s ready music
    expect 1s..12s gap 0s
    """

  stdout = """
     0.000s  > delay 10ms 10ms
     0.000s  > ready news
     0.120s    news stands for term 1
     0.130s    music votes for news in term 1
     0.130s    fallback votes for news in term 1
     0.140s    news wins term 1
     0.150s  ON AIR: news (term 1)
     8.000s  > handover news music
    10.000s  > delay 3s 3s
    10.000s  > unready news
    10.000s    news stops feeding in term 1
    10.000s  > delay 10ms 10ms
    10.000s  > partition news
    10.500s  > ready music
    10.545s    music stands for term 2
    10.555s    fallback votes for music in term 2
    10.565s    music wins term 2
    10.575s  ON AIR: music (term 2)

    Who was on air
     0.000s  to   0.150s  dead air
     0.150s  to  10.575s  news (term 1)
    10.575s  to  12.000s  music (term 2)

    Messages: 955 sent, 32 lost, 0 repeated (seed 1)

    line 11: expect 1s..12s gap 0s: held

    """

  expect_output(input, stdout)
}

test "a row ends at its last command just if its studio had signed off, and that's ever heard" (
  seed: u64,
) {
  var rng = random.new(seed)
  var scenario = any_station(edit rng, 12s)
  scenario.station.studios += 2
  transmitter = scenario.station.transmitter()

  // Studio 0's commands arrive 10ms after each tenth of a second. Its row may end with a successor,
  // with the transmitter's crash, or with neither, and before or after it goes unready.
  add_cue(edit scenario, 0s, fixed_delay(10ms))
  add_cue(edit scenario, 0s, :ready(0, true))
  add_cue(edit scenario, 4s, :handover(0, 1))
  if rng.chance(0.6) {
    add_cue(edit scenario, 5s + rng.below(1500) * 1ms, :ready(1, true))
  }

  crashes_at = if rng.chance(0.6) { 5s + rng.below(1500) * 1ms + 300us } else { 11.999s }
  restarts_at = min(crashes_at + rng.between(1, 1000) * 1ms, 11.9995s)
  add_cue(edit scenario, crashes_at, :crash(transmitter))
  add_cue(edit scenario, restarts_at, :restart(transmitter))

  // The sign-off is the last that's heard of it, and may never arrive.
  ends = 5s + rng.below(1000) * 1ms + 100us
  delay = rng.below(if rng.chance(0.5) { 1500 } else { 8000 }) * 1ms
  for action in [
    fixed_delay(delay),
    :ready(0, false),
    fixed_delay(10ms),
    :network(:partition([0])),
  ] {
    add_cue(edit scenario, ends, action)
  }

  scenario.cues.sort_by(cue => cue.at)
  played = simulation.run(scenario)
  is_heard = endings_in(scenario, played.entries).has(1)
    and ends + delay < scenario.length
    and not (crashes_at < ends + delay < restarts_at)

  // Without the sign-off, the same run shows how the rows would end if it were never heard.
  var lost = Scenario { ..scenario, cues: [] }
  for cue in scenario.cues {
    if cue.action == :ready(0, false) { add_cue(edit lost, ends, :network(:partition([0]))) }
    lost.cues.push(cue)
  }

  last_command = ends.round_down(100ms) + 10ms
  expected = logbook.summary(simulation.run(lost)).filter(row => row.show?.0 == 0).map(row => {
    if not is_heard or row.to < ends { return row }
    was_accepted = last_command <= min(row.to, ends + delay)
    Row { ..row, to: if was_accepted { last_command } else { last_command - 100ms } }
  })

  expect logbook.summary(played).filter(row => row.show?.0 == 0) == expected
}
