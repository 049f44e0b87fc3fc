fn Network.drain(edit self) -> List<Packet> {
  var packets = List<Packet>()
  while @next_before(1h) is some(packet) { packets.push(packet) }
  packets
}

// Sends 1,000 different messages at 0s, and returns those that arrive.
fn Network.send_many(edit self) -> List<Packet> {
  for term in 0..1000 { @send(Message { from: 0, to: 1, body: :vote(term) }, 0s) }
  @drain()
}

fn Network.connects(edit self, from: Id, to: Id) -> Bool {
  @send(Message { from, to, body: :vote(1) }, 0s)
  not @drain().is_empty()
}

test "messages are lost and repeated at the rates that are set" {
  (change, fewest, most) = each(
    (Change.loss(0), 1000, 1000),
    (Change.loss(30), 650, 750),
    (Change.loss(100), 0, 0),
    (Change.repeat(30), 1250, 1350),
    (Change.repeat(100), 2000, 2000),
  )

  var network = Network(1)
  network.apply(change)
  arrived = network.send_many().size
  expect fewest <= arrived <= most
  expect arrived == network.traffic.sent - network.traffic.lost + network.traffic.repeated
}

test "messages arrive within the delay, earliest first, and overtake each other" {
  var network = Network(1)
  network.apply(:delay(Delay { shortest: 1s, longest: 2s }))
  packets = network.send_many()
  expect packets.all(packet => 1s <= packet.arrives <= 2s)
  expect packets.map(packet => packet.arrives).is_sorted()
  expect not packets.map(packet => packet.number).is_sorted()
}

test "a message doesn't arrive early" {
  var network = Network(1)
  network.apply(:delay(Delay { shortest: 1s, longest: 1s }))
  network.send(Message { from: 0, to: 1, body: :vote(1) }, 5s)
  expect network.next_before(6s) is none
  expect network.next_before(6.001s)?.arrives == 6s
}

test "a partition cuts both ways and a cut one way, until they're healed" {
  var network = Network(1)
  network.apply(:partition([0, 1]))
  network.apply(:cut(2, 3))
  for (from, to) in [(0, 1), (1, 0), (3, 2)] { expect network.connects(from, to) }
  for (from, to) in [(0, 2), (3, 1), (2, 3)] { expect not network.connects(from, to) }

  network.apply(:heal)
  for (from, to) in [(0, 2), (3, 1), (2, 3)] { expect network.connects(from, to) }
}
