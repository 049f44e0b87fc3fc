// A simulated network, which loses, delays and repeats messages, but never alters or invents one.
import random
import ./messages { Message }
import ./station { Id }

pub type Percent = Int where 0 <= it <= 100

// Each copy of a message takes its own time within this range, so one can overtake another.
pub data Delay { shortest: Duration, longest: Duration } where 0s <= shortest <= longest

// A change to the network. It doesn't affect messages that are already on their way.
pub type Change =
  | loss(Percent)
  | repeat(Percent)
  | delay(Delay)
  | partition(List<Id>)    // These machines are cut off from the rest, both ways.
  | cut(from: Id, to: Id)  // This is one way only.
  | heal                   // Every partition and cut ends.

// `repeated` counts the extra copies, and `lost` counts those that were cut off too.
pub data Traffic { sent: Int = 0, lost: Int = 0, repeated: Int = 0 }

// `number` orders the packets that arrive at the same time.
pub data Packet { arrives: Duration, number: Int, message: Message }

pub type Network {
  pub readonly in_flight: Heap<Packet> = Heap<Packet>(),
  pub readonly traffic: Traffic = Traffic {},
  rng: random.Rng,
  loss: Percent = 0,
  repeat: Percent = 0,
  delay: Delay = Delay { shortest: 5ms, longest: 20ms },
  partitions: List<Set<Id>> = [],
  cuts: Set<(Id, Id)> = Set(),
  packets_made: Int = 0,
}

pub fn Network.new(seed: Int) -> Network {
  claim result.in_flight.size == 0

  Network { rng: random.new(seed) }
}

// Whether every message on its way is one of these.
pub spec fn Network.only_carries(self, messages: [Message]) -> Bool {
  every packet in @in_flight.items() { messages.has(packet.message) }
}

pub fn Network.apply(edit self, change: Change) {
  claim identical(@in_flight, old @in_flight)

  match change {
    :loss(percent) => @loss = percent
    :repeat(percent) => @repeat = percent
    :delay(delay) => @delay = delay
    :partition(group) => @partitions.push(Set.of(group))
    :cut(from, to) => { _ = @cuts.add((from, to)) }
    :heal => {
      @partitions.clear()
      @cuts.clear()
    }
  }
}

fn Network.is_cut(self, from: Id, to: Id) -> Bool {
  @cuts.has((from, to)) or @partitions.any(group => group.has(from) != group.has(to))
}

pub fn Network.send(edit self, message: Message, now: Duration) {
  claim every packet in @in_flight.items() {
    packet.message == message or (old @in_flight).items().has(packet)
  }

  @traffic.sent += 1
  if @is_cut(message.from, message.to) or @rng.below(100) < @loss {
    @traffic.lost += 1
    return
  }

  @launch(message, now)
  if @rng.below(100) < @repeat {
    @traffic.repeated += 1
    @launch(message, now)
  }
}

fn Network.launch(edit self, message: Message, now: Duration) {
  delay = @rng.between(@delay.shortest.micros(), @delay.longest.micros()) * 1us
  @in_flight.push(Packet { arrives: now + delay, number: @packets_made, message }, arrives_before)
  @packets_made += 1
}

fn arrives_before(a: Packet, b: Packet) -> Bool { (a.arrives, a.number) < (b.arrives, b.number) }

// Removes and returns the next packet, if it arrives before `limit`.
pub fn Network.next_before(edit self, limit: Duration) -> Packet? {
  claim if result is some(packet) { (old @in_flight).items().has(packet) }
  claim every packet in @in_flight.items() { (old @in_flight).items().has(packet) }

  next = try @in_flight.peek()
  if next.arrives < limit { @in_flight.pop(arrives_before) } else { none }
}
