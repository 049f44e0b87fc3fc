// A studio hands its show over to the successor that it names.
import server/scenarios
import /src/main { expect_output }
import /src/recording { Entry }
import /src/scenario { Scenario }
import /src/simulation
import ./helpers/listening { heard_in, shows_in }
import ./helpers/written { expect_heard, station_with }

test "a handover goes to the chosen successor, with no dead air" {
  show = "0s ready music; 5s ready news; 5s ready sport"
  expect_heard("{show}; 10s handover music sport", "music, sport")
}

test "a handover leaves no gap" with scenarios {
  input = """
    expect 1s..30s gap 0s
    studios news music
    length 30s
    at 0s ready news
    at 5s ready music
    at 10s handover news music
    expect 11s..30s on music
    expect 0s..30s off fallback
    """

  stdout = """
     0.000s  > ready news
     0.122s    news stands for term 1
     0.128s    fallback votes for news in term 1
     0.139s    music votes for news in term 1
     0.141s    news wins term 1
     0.149s  ON AIR: news (term 1)
     5.000s  > ready music
    10.000s  > handover news music
    10.148s    music stands for term 2
    10.155s    news votes for music in term 2
    10.159s    fallback votes for music in term 2
    10.167s    music wins term 2
    10.181s  ON AIR: music (term 2)
    10.219s    transmitter rejects news: term 1 is older than 2
    10.232s    news stops feeding in term 1

    Who was on air
     0.000s  to   0.149s  dead air
     0.149s  to  10.181s  news (term 1)
    10.181s  to  30.000s  music (term 2)

    Messages: 2420 sent, 0 lost, 0 repeated (seed 1)

    line 1: expect 1s..30s gap 0s: held
    line 7: expect 11s..30s on music: held
    line 8: expect 0s..30s off fallback: held

    """

  expect_output(input, stdout)
}

test "a studio that hands over to the fallback player doesn't take the air back" {
  expect_heard("0s ready news; 10s handover news fallback", "news, fallback")
}

test "a show goes on until its successor can take over" {
  expect_heard("0s ready news; 10s handover news sport", "news")
  expect_heard("0s ready news; 10s handover news sport; 30s ready sport", "news, sport")
}

test "a successor still goes first if the show ends while it's being elected" {
  (source, successor) = each(("music", "sport"), ("sport", "music"))
  show = "0s ready {source}; 5s ready news; 5s ready {successor}; 10s handover {source} {successor}"
  for end_ms in 10_070..10_300 by 10 {
    scenario = station_with("{show}; {end_ms}ms unready {source}")
    expect shows_in(Scenario { ..scenario, length: 12s }) == "{source} 1, {successor} 2"
  }
}

test "another ready studio follows a show whose successor never came" {
  show = "0s ready news; 5s ready sport; 8s handover news music"
  expect_heard("{show}; 10s unready news", "news, dead, sport")
}

test "a studio that isn't feeding has nothing to hand over, and stays ready" {
  scenario = station_with("0s ready news; 5s ready music; 10s handover music sport; 20s crash news")
  expect simulation.run(scenario).entries.has(Entry { at: 10s, event: :nothing_to_hand_over(1) })
  expect heard_in(scenario) == "news, dead, music"
}

test "getting ready again calls off a handover" {
  expect_heard("0s ready news; 10s handover news sport; 20s ready news; 30s ready sport", "news")
}

test "the transmitter's restart lets in a successor that won before its handover was called off"
    with scenarios {
  input = """
    studios news music
    length 20s
    at 0s ready news
    at 5s ready music
    at 10s handover news music
    at 10.1s cut music transmitter
    at 10.3s ready news
    at 10.6s heal
    at 10.82s crash transmitter
    at 10.825s restart transmitter
    expect 1s..20s off music
    """

  stdout = """
     0.000s  > ready news
     0.122s    news stands for term 1
     0.128s    fallback votes for news in term 1
     0.139s    music votes for news in term 1
     0.141s    news wins term 1
     0.149s  ON AIR: news (term 1)
     5.000s  > ready music
    10.000s  > handover news music
    10.100s  > cut music transmitter
    10.139s    music stands for term 2
    10.144s    news votes for music in term 2
    10.151s    music wins term 2
    10.153s    fallback votes for music in term 2
    10.300s  > ready news
    10.600s  > heal
    10.634s    transmitter rejects music: term 2 would cut into a show
    10.820s  > crash transmitter
    10.820s  DEAD AIR since 10.820s
    10.825s  > restart transmitter
    10.831s  ON AIR: music (term 2)
    10.911s    transmitter rejects news: term 1 is older than 2
    10.922s    news stops feeding in term 1

    Who was on air
     0.000s  to   0.149s  dead air
     0.149s  to  10.820s  news (term 1)
    10.820s  to  10.831s  dead air
    10.831s  to  20.000s  music (term 2)

    Messages: 1624 sent, 10 lost, 0 repeated (seed 1)

    line 11: expect 1s..20s off music: FAILED at 10.831s

    """

  expect_output(input, stdout, exit_code: 4)
}
