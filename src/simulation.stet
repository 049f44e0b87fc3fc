// Plays a scenario on a cluster and a network, in simulated time, and records what happens.
import ./cluster { Cluster, Sample }
import ./draft_log { DraftLog }
import ./messages { Command, Message }
import ./network { Network }
import ./node { Ballot, Input }
import ./recording { Entry, Event, Recording, last_show, last_time }
import ./scenario { Cue, Scenario }
import ./station { Id, Term }
import ./transmitter { Verdict }

type Simulation {
  cluster: Cluster,
  network: Network,
  now: Duration = 0s,
  log: DraftLog = DraftLog(),
  rejected_terms: Set<Term> = Set(),
}
  // This is all that the cluster's proof asks of a network.
  claim @network.only_carries(@cluster.sent)

  // After every step, the log has all that the transmitter has carried, so it's true to that.
  claim @log.carried == @cluster.carried
  claim last_show(@cluster.carried) == @cluster.transmitter.air.show()
  claim last_time(@cluster.carried) <= @now

pub fn run(scenario: Scenario) -> Recording {
  claim result.length == scenario.length

  station = scenario.station
  var simulation = Simulation { cluster: Cluster(station), network: Network(scenario.seed) }
  var cues_done = 0, beats_done = 0
  loop {
    // The machines take their beats in turn, spread evenly over each beat's length.
    machine = beats_done % station.machines()
    beat_at = station.beat() * (beats_done / station.machines())
      + station.beat() / station.machines() * machine

    if scenario.cues.get(cues_done) is some(cue) and cue.at <= beat_at {
      simulation.advance_to(cue.at)
      simulation.perform(cue)
      cues_done += 1
    } else if beat_at < scenario.length {
      simulation.advance_to(beat_at)
      simulation.act(machine, :beat)
      beats_done += 1
    } else {
      simulation.advance_to(scenario.length)
      traffic = simulation.network.traffic
      entries = simulation.log.settle(simulation.cluster.transmitter.heard_sign_offs)
      return Recording(entries, scenario.length, traffic, simulation.cluster.carried)
    }
  }
}

// Delivers the messages that arrive before `time`.
fn Simulation.advance_to(edit self, time: Duration) {
  claim @now == time

  while @network.next_before(time) is some(packet) {
    @set_time(packet.arrives)
    @act(packet.message.to, :receive(packet.message))
  }

  @set_time(time)
}

fn Simulation.set_time(edit self, time: Duration) {
  require time >= @now

  @now = time
}

fn Simulation.perform(edit self, cue: Cue) {
  @record(:cue(cue.text))
  match cue.action {
    :ready(studio, is_ready) => @act(studio, :set_ready(is_ready))
    :handover(from, to) => {
      if @cluster.nodes[from].winning_term() is none { @record(:nothing_to_hand_over(from)) }
      @act(from, :hand_over(to))
    }
    :crash(machine) => @act(machine, :crash)
    :restart(machine) => @act(machine, :restart)
    :network(change) => @network.apply(change)
  }
}

// Gives a machine an input, records what that changes, and sends its messages.
fn Simulation.act(edit self, machine: Id, input: Input) {
  proved require if input is :receive(message) {
    message.to == machine and @cluster.sent.has(message)
  }

  if machine == @cluster.station.transmitter() {
    @step_transmitter(input)
  } else {
    ballot = @cluster.nodes[machine].ballot
    term = @cluster.nodes[machine].winning_term()
    was_sitting_out = @cluster.nodes[machine].is_sitting_out()
    @send(@cluster.step_node(machine, input, @now))
    @record_node(machine, ballot, term)
    if @cluster.nodes[machine].is_sitting_out() and not was_sitting_out {
      @record(:passed_over(machine))
    }
  }
}

fn Simulation.send(edit self, outbox: [Message]) {
  proved require every message in outbox { @cluster.sent.has(message) }

  for message in outbox { @network.send(message, @now) }
}

fn Simulation.record_node(edit self, id: Id, ballot_before: Ballot, term_before: Term?) {
  ballot = @cluster.nodes[id].ballot
  if ballot != ballot_before { @record(:voted(id, ballot)) }

  term = @cluster.nodes[id].winning_term()
  if term == term_before { return }
  if @cluster.nodes[id].signed_off is some(ended) { @log.note_sent_sign_off(ended) }
  if term_before is some(ended) { @record(:stopped_feeding(id, ended)) }
  if term is some(begun) { @record(:won(id, begun)) }
}

fn Simulation.step_transmitter(edit self, input: Input) {
  proved require if input is :receive(message) { @cluster.sent.has(message) }

  response = @cluster.step_transmitter(input, @now)
  air = @cluster.transmitter.air
  if response.verdict is some(:accepted) or air is not :playing(_) { @log.note_air(air, @now) }

  @send(response.outbox)
  if response.verdict is some(verdict) and input is :receive(Message { body: :feed(command), .. }) {
    @record_rejection(command, verdict)
  }
}

fn Simulation.record_rejection(edit self, command: Command, verdict: Verdict) {
  event: Event = match verdict {
    :older_term => :rejected(command, @cluster.transmitter.term())
    :cuts_in => :kept_from_cutting_in(command)
    else => return
  }

  if @rejected_terms.add(command.term) { @record(event) }
}

fn Simulation.record(edit self, event: Event) {
  proved require event is not :on_air(_, _) | :dead_air(_)

  @log.add(Entry { at: @now, event })
}
