import ./messages { Air, Body, Command }

// Four studios and the fallback player vote, so a majority is three.
const five_voters = Station { studios: 4 }
const fallback_id = 4
const transmitter_id = 5

// Delivers a message, and returns what the node says back to its sender.
fn Node.hear(edit self, from: Id, body: Body, now: Duration) -> List<Body> {
  sent = @step(:receive(Message { from, to: @id, body }), now)
  sent.filter(message => message.to == from).map(message => message.body)
}

fn Node.hear_air(edit self, air: Air, term: Term, now: Duration) {
  _ = @hear(transmitter_id, :report(Report { asked_at: now, term, air }), now)
}

fn show_by(source: Id, term: Term) -> Air { :playing(Command { term, source, sent_at: 0s }) }

test "a voter has one vote in a term, which it repeats if it's asked again" {
  var voter = Node(2, five_voters)
  expect voter.hear(0, :ask_vote(2), 0s) == [:vote(2)]
  expect voter.hear(1, :ask_vote(each(1, 2)), 1m).is_empty()
  expect voter.hear(0, :ask_vote(2), 1m) == [:vote(2)]
  expect voter.hear(1, :ask_vote(3), 1m) == [:vote(3)]
}

test "a voter that crashes says nothing, and comes back with its vote" {
  var voter = Node(2, five_voters)
  _ = voter.hear(0, :ask_vote(1), 0s)
  _ = voter.step(:crash, 1s)
  expect voter.step(:beat, 1s).is_empty()
  expect voter.hear(0, :ask_vote(1), 1s).is_empty()

  _ = voter.step(:restart, 2s)
  expect voter.hear(1, :ask_vote(2), 3.9s).is_empty()
  expect voter.hear(1, :ask_vote(1), 1m).is_empty()
  expect voter.hear(0, :ask_vote(1), 1m) == [:vote(1)]
}

test "a voter gives its candidate two timeouts to get on air" {
  var voter = Node(2, five_voters)
  _ = voter.hear(0, :ask_vote(1), 0s)
  expect voter.hear(1, each(Body.canvass(1s), Body.ask_vote(2)), 1.9s).is_empty()
  expect voter.hear(1, :canvass(1s), 2s) == [:endorse(1s, 1)]
  expect voter.ballot == Ballot { term: 1, candidate: 0 }
}

test "a voter backs nobody against a studio's show, until it loses touch with the transmitter" {
  var voter = Node(2, five_voters)
  voter.hear_air(show_by(0, 1), 1, 5s)
  rival = each(1, fallback_id)
  expect voter.hear(rival, each(Body.canvass(5s), Body.ask_vote(2)), 6s).is_empty()
  expect voter.hear(rival, :ask_vote(2), 6.1s) == [:vote(2)]
}

test "a voter backs a studio against the fallback player" {
  var voter = Node(2, five_voters)
  voter.hear_air(show_by(fallback_id, 1), 1, 5s)
  expect voter.hear(1, :ask_vote(2), 5s) == [:vote(2)]
}

test "a late report of dead air doesn't replace a newer report" {
  var voter = Node(2, five_voters)
  voter.hear_air(show_by(0, 1), 1, 5s)
  _ = voter.hear(transmitter_id, :report(Report { asked_at: 4.9s, term: 0, air: :dead }), 5.1s)
  expect voter.hear(1, :ask_vote(2), 5.1s).is_empty()
}
