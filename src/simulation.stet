// Plays a scenario on a cluster and a network, in simulated time, and records what happens.
import ./cluster { Cluster }
import ./messages { Air, Command, Message }
import ./network { Network, Traffic }
import ./node { Ballot, Input }
import ./scenario { Cue, Scenario }
import ./station { Id, Term }
import ./transmitter { Response }

pub type Event =
  | cue(Text)
  | voted(voter: Id, Ballot)  // A node stands by voting for itself.
  | won(Id, Term)
  | stopped_feeding(Id, Term)
  | nothing_to_hand_over(Id)
  | on_air(Id, Term)
  | dead_air(since: Duration)  // The transmitter takes a timeout to notice that its source is gone.
  | rejected(Command, newer_term: Term)  // This is only recorded once for each old term.

pub data Entry { at: Duration, event: Event }

pub data Recording { entries: List<Entry>, traffic: Traffic }

type Simulation {
  cluster: Cluster,
  network: Network,
  now: Duration = 0s,
  entries: List<Entry> = [],
  last_fed: Duration = 0s,
  rejected_terms: Set<Term> = Set(),
}
  // This is all that the cluster's proof asks of a network.
  claim @network.only_carries(@cluster.sent)

pub fn run(scenario: Scenario) -> Recording {
  station = scenario.station
  var simulation = Simulation { cluster: Cluster(station), network: Network(scenario.seed) }
  var cues_done = 0, beats_done = 0
  loop {
    // The machines take their beats in turn, spread evenly over each beat's length.
    machine = beats_done % station.machines()
    beat_at = station.beat() * (beats_done / station.machines())
      + station.beat() / station.machines() * machine

    if scenario.cues.get(cues_done) is some(cue) and cue.at <= beat_at {
      simulation.advance_to(cue.at)
      simulation.perform(cue)
      cues_done += 1
    } else if beat_at < scenario.length {
      simulation.advance_to(beat_at)
      simulation.act(machine, :beat)
      beats_done += 1
    } else {
      simulation.advance_to(scenario.length)
      return Recording { entries: simulation.entries, traffic: simulation.network.traffic }
    }
  }
}

// Delivers the messages that arrive before `time`.
fn Simulation.advance_to(edit self, time: Duration) {
  while @network.next_before(time) is some(packet) {
    @now = packet.arrives
    @act(packet.message.to, :receive(packet.message))
  }

  @now = time
}

fn Simulation.perform(edit self, cue: Cue) {
  @record(:cue(cue.text))
  match cue.action {
    :ready(studio, is_ready) => @act(studio, :set_ready(is_ready))
    :handover(from, to) => {
      if @cluster.nodes[from].winning_term() is none { @record(:nothing_to_hand_over(from)) }
      @act(from, :hand_over(to))
    }
    :crash(machine) => @act(machine, :crash)
    :restart(machine) => @act(machine, :restart)
    :network(change) => @network.apply(change)
  }
}

// Gives a machine an input, records what that changes, and sends its messages.
fn Simulation.act(edit self, machine: Id, input: Input) {
  proved require if input is :receive(message) {
    message.to == machine and @cluster.sent.has(message)
  }

  if machine == @cluster.station.transmitter() {
    air = @cluster.transmitter.air
    response = @cluster.step_transmitter(input, @now)
    @send(response.outbox)
    @record_transmitter(air, input, response)
  } else {
    ballot = @cluster.nodes[machine].ballot
    term = @cluster.nodes[machine].winning_term()
    @send(@cluster.step_node(machine, input, @now))
    @record_node(machine, ballot, term)
  }
}

fn Simulation.send(edit self, outbox: [Message]) {
  proved require every message in outbox { @cluster.sent.has(message) }

  for message in outbox { @network.send(message, @now) }
}

fn Simulation.record_node(edit self, id: Id, ballot_before: Ballot, term_before: Term?) {
  ballot = @cluster.nodes[id].ballot
  if ballot != ballot_before { @record(:voted(id, ballot)) }

  term = @cluster.nodes[id].winning_term()
  if term == term_before { return }
  if term_before is some(ended) { @record(:stopped_feeding(id, ended)) }
  if term is some(begun) { @record(:won(id, begun)) }
}

fn Simulation.record_transmitter(edit self, air_before: Air, input: Input, response: Response) {
  if response.verdict is some(:accepted) { @last_fed = @now }
  if response.verdict is some(:older_term)
      and input is :receive(message)
      and message.body is :feed(command) {
    if @rejected_terms.add(command.term) {
      @record(:rejected(command, @cluster.transmitter.term()))
    }
  }

  match (air_before, @cluster.transmitter.air) {
    (:playing(before), :playing(show)) if before.term == show.term => {}
    (_, :playing(show)) => @record(:on_air(show.source, show.term))
    (:playing(_), :off) => @record(:dead_air(@now))
    (:playing(_), _) => @record(:dead_air(@last_fed))
    else => {}
  }
}

fn Simulation.record(edit self, event: Event) { @entries.push(Entry { at: @now, event }) }
