// Delivers those of the messages that are for `to`, and returns what it sends.
fn Cluster.deliver(edit self, messages: [Message], to: Id, now: Duration) -> List<Message> {
  var outbox = List<Message>()
  for message in messages.filter(each_message => each_message.to == to) {
    if to == @station.transmitter() {
      outbox += @step_transmitter(:receive(message), now).outbox
    } else {
      outbox += @step_node(to, :receive(message), now)
    }
  }

  outbox
}

// Has the node poll the transmitter and take a beat, and returns what it then sends.
fn Cluster.poll_and_beat(edit self, id: Id, now: Duration) -> List<Message> {
  reports = @deliver(@step_node(id, :beat, now), @station.transmitter(), now)
  _ = @deliver(reports, id, now)
  @step_node(id, :beat, now)
}

// Takes a ready studio as far as standing, with `voter`'s endorsement, and returns its requests.
fn Cluster.stand(edit self, studio: Id, voter: Id) -> List<Message> {
  _ = @step_node(studio, :set_ready(true), 0s)
  _ = @poll_and_beat(studio, 0s)
  endorsements = @deliver(@poll_and_beat(studio, 1s), voter, 1s)
  @deliver(endorsements, studio, 1s)
}

test "a voter that crashes between two rivals' requests doesn't make both of them winners" {
  voter = 2
  var cluster = Cluster(Station { studios: 2 })
  first_requests = cluster.stand(0, voter)
  second_requests = cluster.stand(1, voter)
  expect cluster.nodes.map(node => node.ballot.term) == [1, 1, 0]

  first_votes = cluster.deliver(first_requests, voter, 1s)
  _ = cluster.step_node(voter, :crash, 1s)
  _ = cluster.step_node(voter, :restart, 1s)

  // This is long after the voter's loyalty has run out, so only its saved ballot stands in the way.
  second_votes = cluster.deliver(second_requests, voter, 1m)
  _ = cluster.deliver(second_votes, 1, 1m)
  commands = cluster.deliver(first_votes, 0, 1m)
  expect cluster.nodes.map(node => node.winning_term()) == [1, none, none]

  _ = cluster.deliver(commands, cluster.station.transmitter(), 1m)
  expect cluster.transmitter.air is :playing(show) and show.source == 0 and show.term == 1
}
