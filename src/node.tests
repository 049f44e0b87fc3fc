import ./messages { Air }

// Four studios and the fallback player vote, so a majority is three.
const five_voters = Station { studios: 4 }
const fallback_id = 4
const transmitter_id = 5

// Delivers a message, and returns what the node says back to its sender.
fn Node.hear(edit self, from: Id, body: Body, now: Duration) -> List<Body> {
  sent = @step(:receive(Message { from, to: @id, body }), now)
  sent.filter(message => message.to == from).map(message => message.body)
}

fn Node.hear_air(edit self, air: Air, term: Term, now: Duration) {
  _ = @hear(transmitter_id, :report(Report { asked_at: now, term, air }), now)
}

fn show_by(source: Id, term: Term) -> Air { :playing(Command { term, source, sent_at: 0s }) }

test "a voter has one vote in a term, which it repeats if it's asked again" {
  var voter = Node(2, five_voters)
  expect voter.hear(0, :ask_vote(2), 0s) == [:vote(2)]
  expect voter.hear(1, :ask_vote(each(1, 2)), 1m).is_empty()
  expect voter.hear(0, :ask_vote(2), 1m) == [:vote(2)]
  expect voter.hear(1, :ask_vote(3), 1m) == [:vote(3)]
}

test "a voter that crashes says nothing, and comes back with its vote" {
  var voter = Node(2, five_voters)
  _ = voter.hear(0, :ask_vote(1), 0s)
  _ = voter.step(:crash, 1s)
  expect voter.step(:beat, 1s).is_empty()
  expect voter.hear(0, :ask_vote(1), 1s).is_empty()

  _ = voter.step(:restart, 2s)
  expect voter.hear(1, :ask_vote(2), 3.9s).is_empty()
  expect voter.hear(1, :ask_vote(1), 1m).is_empty()
  expect voter.hear(0, :ask_vote(1), 1m) == [:vote(1)]
}

test "a voter gives its candidate two timeouts to get on air" {
  var voter = Node(2, five_voters)
  _ = voter.hear(0, :ask_vote(1), 0s)
  expect voter.hear(1, each(Body.canvass(1s), Body.ask_vote(2)), 1.9s).is_empty()
  expect voter.hear(1, :canvass(1s), 2s) == [:endorse(1s, 1)]
  expect voter.ballot == Ballot { term: 1, candidate: 0 }
}

test "a voter backs nobody against a studio's show, while its report of that is fresh" {
  var voter = Node(2, five_voters)
  voter.hear_air(show_by(0, 1), 1, 5s)
  rival = each(1, fallback_id)
  expect voter.hear(rival, each(Body.canvass(5s), Body.ask_vote(2)), 6s).is_empty()
  expect voter.hear(rival, :ask_vote(2), 6.1s) == [:vote(2)]
}

test "a voter backs a studio against the fallback player" {
  var voter = Node(2, five_voters)
  voter.hear_air(show_by(fallback_id, 1), 1, 5s)
  expect voter.hear(1, :ask_vote(2), 5s) == [:vote(2)]
}

test "a late report of dead air doesn't replace a newer report" {
  var voter = Node(2, five_voters)
  voter.hear_air(show_by(0, 1), 1, 5s)
  _ = voter.hear(transmitter_id, :report(Report { asked_at: 4.9s, term: 0, air: :dead }), 5.1s)
  expect voter.hear(1, :ask_vote(2), 5.1s).is_empty()
}

// Reports the air to the node and gives it a beat. Returns what it sends to `to`, apart from a
// poll or a roll call.
fn Node.beat_during(edit self, air: Air, now: Duration, to: Id = 3) -> List<Body> {
  @hear_air(air, 0, now)
  sent = @step(:beat, now)
  sent
    .filter(message => message.to == to and message.body is not :poll(_) | :roll_call(_))
    .map(message => message.body)
}

fn ready_node(id: Id) -> Node {
  var node = Node(id, five_voters)
  _ = node.step(:set_ready(true), 0s)
  node
}

// Returns studio 0, standing for term 8 at 0s.
fn standing_studio() -> Node {
  var studio = ready_node(0)
  expect studio.beat_during(:dead, 0s) == [:canvass(0s)]
  expect studio.hear(1, :endorse(0s, 7), 0s).is_empty()
  expect studio.hear(2, :endorse(0s, 3), 0s) == [:ask_vote(8)]
  studio
}

fn winning_studio() -> Node {
  var studio = standing_studio()
  for voter in 1..=2 { _ = studio.hear(voter, :vote(8), 0s) }
  expect studio.winning_term() == 8
  studio
}

test "a node only stands if it's ready, and the transmitter says that the air is open" {
  var unready = Node(0, five_voters), studio = ready_node(0)
  expect unready.beat_during(:dead, 0s).is_empty()
  expect studio.step(:beat, 0s).map(message => message.body)
    == [:poll(Poll { asked_at: 0s, readiness: :ready, hears_transmitter: false })]
  expect studio.beat_during(each(show_by(1, 1), Air.resuming), 1s).is_empty()
  expect studio.beat_during(show_by(fallback_id, 1), 2s) == [:canvass(2s)]
}

test "studios stand in order of precedence, and the fallback player last" {
  (id, turn) = each((1, 250ms), (2, 500ms), (fallback_id, 3s))
  var node = ready_node(id)
  expect node.beat_during(:dead, 0s).is_empty()
  expect node.beat_during(:dead, turn - 1ms).is_empty()
  expect node.beat_during(:dead, turn) == [:canvass(turn)]
}

test "a node waits for its turn again after it hears from a candidate with precedence" {
  (id, turn) = each((2, 3.5s), (fallback_id, 5s))
  var node = ready_node(id)
  _ = node.beat_during(:dead, 0s)
  _ = node.hear(1, :ask_vote(1), 1s)
  expect node.beat_during(:dead, turn - 1ms).is_empty()
  expect node.beat_during(:dead, turn) == [:canvass(turn)]
}

test "a voter misses the roll call for a timeout after it votes or restarts" {
  var voter = Node(2, five_voters)
  expect voter.hear(fallback_id, :roll_call(0s), 0s) == [:present(0s, false)]
  _ = voter.hear(fallback_id, :ask_vote(1), 0s)
  expect voter.hear(fallback_id, :roll_call(0.9s), 0.9s).is_empty()
  expect voter.hear(fallback_id, :roll_call(1s), 1s) == [:present(1s, false)]

  for input in [Input.crash, :restart] { _ = voter.step(input, 5s) }
  expect voter.hear(fallback_id, :roll_call(5.9s), 5.9s).is_empty()
  expect voter.hear(fallback_id, :roll_call(6s), 6s) == [:present(6s, false)]
}

test "repeated and old endorsements don't start an election" {
  var studio = ready_node(0)
  _ = studio.beat_during(:dead, 5s)
  for _ in 0..3 { _ = studio.hear(1, :endorse(5s, 0), 5s) }
  _ = studio.hear(2, :endorse(4s, 0), 5s)
  expect studio.ballot.term == 0
}

test "repeated and old votes don't win an election" {
  var studio = standing_studio()
  for _ in 0..3 { _ = studio.hear(1, :vote(8), 0s) }
  _ = studio.hear(2, :vote(7), 0s)
  expect studio.winning_term() is none
  expect studio.beat_during(:dead, 100ms) == [:ask_vote(8)]
}

test "a candidate that crashes or runs out of time can't win with late votes" {
  var studio = standing_studio()
  inputs: List<Input> = if each(true, false) { [:crash, :restart] } else { [:beat] }
  for input in inputs { _ = studio.step(input, 1s) }
  for voter in 1..=3 { _ = studio.hear(voter, :vote(8), 1s) }
  expect studio.winning_term() is none
}

test "a winner gives up if it doesn't get on air within a timeout" {
  var studio = winning_studio()
  expect studio.beat_during(:dead, 900ms, to: transmitter_id)
    == [:feed(Command { term: 8, source: 0, sent_at: 900ms })]
  expect studio.beat_during(:dead, 1s, to: transmitter_id).is_empty()
}

test "a source that got on air feeds until the transmitter has a newer term" {
  var studio = winning_studio()
  studio.hear_air(show_by(0, 8), 8, 100ms)
  _ = studio.step(:beat, 1m)
  expect studio.hear(1, :ask_vote(9), 1m) == [:vote(9)]
  expect studio.winning_term() == 8

  studio.hear_air(show_by(1, 9), 9, 1m)
  expect studio.winning_term() is none
}

test "a source that's no longer ready stops feeding" {
  var studio = winning_studio()
  _ = studio.step(:set_ready(false), 100ms)
  expect studio.beat_during(:dead, 100ms, to: transmitter_id).is_empty()
}

// Makes the node unready, and returns what it sends.
fn Node.go_unready(edit self, now: Duration) -> List<Body> {
  @step(:set_ready(false), now).map(message => message.body)
}

test "a studio signs off as it goes unready, if it's feeding, even during a handover" {
  var studio = winning_studio(), candidate = standing_studio()
  if each(true, false) { _ = studio.step(:hand_over(1), 0s) }
  expect studio.go_unready(100ms) == [:sign_off(8)]
  expect studio.go_unready(100ms).is_empty()
  expect candidate.go_unready(100ms).is_empty()
}

test "a sign-off is repeated while its show is reported on air, but not after a crash" {
  var studio = winning_studio()
  _ = studio.go_unready(100ms)
  expect studio.beat_during(show_by(0, 8), 200ms, to: transmitter_id) == [:sign_off(8)]

  other_air = each(Air.ended(Command { term: 8, source: 0, sent_at: 0s }), show_by(1, 9))
  expect studio.beat_during(other_air, 300ms, to: transmitter_id).is_empty()

  for input in [Input.crash, :restart] { _ = studio.step(input, 300ms) }
  expect studio.beat_during(show_by(0, 8), 400ms, to: transmitter_id).is_empty()
}
