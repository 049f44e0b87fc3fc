// Nobody cuts into a studio's show, even as they return from an outage.
import random
import server/scenarios { run_command }
import /src/logbook { Row }
import /src/main { expect_output, with_tool }
import /src/recording { Entry }
import /src/scenario { Scenario }
import /src/simulation
import /src/station { Id, Term }
import ./helpers/drawn {
  add_cue, any_delay, any_station, any_storm, last_arrival, quick_delay, storm_length,
}
import ./helpers/listening { heard_in, shows_in, wins_in }
import ./helpers/written { expect_heard, read_scenario, station_with }

test "a studio that returns from an outage doesn't cut in, though it has precedence" {
  show = "0s ready news; 5s ready sport"
  expect_heard("{show}; 10s crash news; 20s restart news", "news, dead, sport")
  expect_heard("{show}; 10s partition news; 20s heal", "news, dead, sport")
}

test "a replaced studio's commands are rejected, even by a transmitter that has restarted" {
  scenario = station_with(
    "0s ready news; 5s ready sport; 10s partition news; 20s crash transmitter; 21s restart transmitter; 21s heal"
  )
  expect simulation.run(scenario).entries
    .any(entry => entry.event is :rejected(command, 2) and command.term == 1)
  expect heard_in(scenario) == "news, dead, sport, dead, sport"
}

test "a show that resumes after an outage isn't ended by the fallback player" {
  outage = "10s partition fallback transmitter; 20s heal"
  expect shows_in(station_with("0s ready music; {outage}")) == "music 1, music 1"

  two_studios = read_scenario("""
    studios news music
    length 30s
    seed 2
    at 0s ready news
    at 10s partition fallback transmitter
    at 20s heal
    """)
  expect shows_in(two_studios) == "news 1, news 1"
}

test "a winner that's back from an outage doesn't cut into a show that resumed meanwhile" {
  outage = "0s delay 10ms 10ms; 0s ready music; 10s partition music"
  rival = each(
    "5s ready news; 11.135s heal; 11.135s partition news; 12s heal",
    "14.195s heal; 14.195s partition fallback; 15s heal",
    // Its one command arrives twenty seconds after it crashed.
    "5s ready news; 11.135s delay 20s 20s; 11.145s delay 10ms 10ms; 11.145s crash news; 11.145s heal",
  )
  scenario = station_with("{outage}; {rival}")
  expect shows_in(scenario) == "music 1, music 1"
  expect wins_in(scenario).size == 2
}

test "the log says once why a winner didn't get on air" with scenarios {
  with_tool(() => {
    input = """
      studios news music sport
      length 20s
      at 0s delay 10ms 10ms
      at 0s ready music
      at 5s ready news
      at 10s partition music
      at 11.135s heal
      at 11.135s partition news
      at 12s heal
      """

    expect run_command("", input: input).stdout.lines().filter(line => line.contains("rejects"))
      == ["12.010s    transmitter rejects news: term 2 would cut into a show"]
  })
}

test "a winner that finds the old show resumed gives up, and has nothing to hand over"
    with scenarios {
  input = """
    studios news music sport
    length 20s
    at 0s delay 10ms 10ms
    at 0s ready music
    at 5s ready news
    at 10s partition music
    at 11.135s heal
    at 11.135s partition news
    at 12s heal
    at 15s handover news sport
    expect 0s..20s off news
    """

  stdout = """
     0.000s  > delay 10ms 10ms
     0.000s  > ready music
     0.540s    music stands for term 1
     0.550s    news votes for music in term 1
     0.550s    sport votes for music in term 1
     0.550s    fallback votes for music in term 1
     0.560s    music wins term 1
     0.570s  ON AIR: music (term 1)
     5.000s  > ready news
    10.000s  > partition music
    10.980s  DEAD AIR since 9.930s
    11.120s    news stands for term 2
    11.130s    sport votes for news in term 2
    11.130s    fallback votes for news in term 2
    11.135s  > heal
    11.135s  > partition news
    11.140s    news wins term 2
    11.230s  ON AIR: music (term 1)
    12.000s  > heal
    12.010s    transmitter rejects news: term 2 would cut into a show
    12.200s    news stops feeding in term 2
    15.000s  > handover news sport
    15.000s    news isn't feeding, so it has nothing to hand over

    Who was on air
     0.000s  to   0.570s  dead air
     0.570s  to   9.930s  music (term 1)
     9.930s  to  11.230s  dead air
    11.230s  to  20.000s  music (term 1)

    Messages: 2031 sent, 45 lost, 0 repeated (seed 1)

    line 11: expect 0s..20s off news: held

    """

  expect_output(input, stdout)
}

// The rest check random scenarios against a model of who was invited, and when.

// A handover that a feeding studio was given. It ends when it's called off or replaced, or the
// studio stops feeding.
data Offer { source: Id, term: Term, successor: Id, began: Duration, ended: Duration? = none }

fn offers_in(scenario: Scenario, entries: [Entry]) -> List<Offer> {
  var offers = List<Offer>(), feeding = Map<Id, Term>(), cues_done = 0
  for entry in entries {
    match entry.event {
      :won(id, term) => feeding[id] = term
      :stopped_feeding(id, _) => {
        _ = feeding.swap_remove(id)
        end_offers(edit offers, id, entry.at)
      }
      :cue(_) => {
        action = scenario.cues[cues_done].action
        cues_done += 1
        if action is :ready(id, _) | :handover(id, _) { end_offers(edit offers, id, entry.at) }
        if action is :handover(source, successor) and feeding.get(source) is some(term) {
          offers.push(Offer { source, term, successor, began: entry.at })
        }
      }
      else => {}
    }
  }

  offers
}

fn end_offers(edit offers: List<Offer>, source: Id, at: Duration) {
  for edit offer in offers {
    if offer.source == source { offer.ended = offer.ended else at }
  }
}

// Returns the last time that the transmitter can have shown the offer. It shows a command until
// the next, or for a timeout and a beat.
fn Offer.shown_until(self, scenario: Scenario) -> Duration {
  if @ended is some(ended) { last_arrival(scenario, ended) + 1.1s } else { scenario.length }
}

// Returns the studios' shows that another source ended, other than during a handover to it.
fn shows_cut_short(scenario: Scenario) -> List<Row> {
  played = simulation.run(scenario)
  offers = offers_in(scenario, played.entries)
  rows = logbook.summary(played)
  var cut_short = List<Row>()
  for index in 1..rows.size {
    show = rows[index - 1]
    (some((source, term)), some((next, _))) = (show.show, rows[index].show) else continue
    if source == scenario.station.fallback() or next == source { continue }

    was_invited = offers.any(offer => {
      (offer.source, offer.term, offer.successor) == (source, term, next)
        and offer.began < show.to <= offer.shown_until(scenario)
    })

    if not was_invited { cut_short.push(show) }
  }

  cut_short
}

test "in any storm, nobody cuts into a studio's show" (seed: u64) {
  var rng = random.new(seed)
  expect shows_cut_short(any_storm(edit rng, storm_length)) == []
}

// A storm seldom leaves an election half done as a show resumes, which is when a cut-in can happen.
test "a studio whose election an outage held up doesn't cut in later" (seed: u64) {
  var rng = random.new(seed)
  var scenario = any_station(edit rng, 15s)
  scenario.station.studios += 2
  transmitter = scenario.station.transmitter()
  [source, rival] = rng.sample(List.filled_by(scenario.station.studios, id => id), 2)
    else panic("expected two studios")

  add_cue(edit scenario, 0s, any_delay(edit rng, quick_delay))
  add_cue(edit scenario, 0s, :ready(source, true))
  add_cue(edit scenario, 4s, :ready(rival, true))
  add_cue(edit scenario, 5s, :network(:partition([source])))

  // The source gets the transmitter back, the rival gets the other voters, and then all is well.
  var at = 6s + rng.below(1200) * 1ms
  add_cue(edit scenario, at, :network(:heal))
  add_cue(edit scenario, at, :network(:partition([source, transmitter])))
  if rng.chance(0.5) {
    add_cue(edit scenario, at, :network(:partition([rival])))
    at += rng.below(2000) * 1ms
    add_cue(edit scenario, at, :network(:heal))
    add_cue(edit scenario, at, :network(:partition([source, transmitter])))
  }

  add_cue(edit scenario, at + rng.below(3000) * 1ms, :network(:heal))
  expect shows_cut_short(scenario) == []
}

// A storm seldom hands over from the studio that's on air, or calls that off.
test "nobody cuts in on a handover that was ignored, called off or replaced" (seed: u64) {
  var rng = random.new(seed)
  var scenario = any_station(edit rng, 20s)
  scenario.station.studios += 2
  [source, successor, other] = rng.sample(List.filled_by(scenario.station.studios, id => id), 3)
    else panic("expected three studios")

  add_cue(edit scenario, 0s, :network(:loss(rng.below(11))))
  add_cue(edit scenario, 0s, :network(:repeat(rng.below(101))))
  add_cue(edit scenario, 0s, any_delay(edit rng, 300ms))
  add_cue(edit scenario, rng.below(2) * 1s, :ready(source, true))
  offered_at = 1s + rng.below(4000) * 1ms
  add_cue(edit scenario, offered_at, :handover(source, successor))

  ended_at = offered_at + rng.below(2000) * 1ms
  add_cue(
    edit scenario,
    ended_at,
    if rng.chance(0.6) { :ready(source, true) } else { :handover(source, other) },
  )
  add_cue(edit scenario, ended_at + rng.below(8000) * 1ms, :ready(successor, true))
  expect shows_cut_short(scenario) == []
}
