// The rules that each studio and the fallback player follow. A node reads no clock and sends
// nothing itself: its host passes in an input and the time, saves `ballot`, and only then sends the
// messages that are returned.
import ./messages { Message, Report }
import ./station { Id, Station, Term }

// A node's vote in a term.
pub data Ballot { term: Term, candidate: Id }

pub type Role = down | listening

pub type Input = beat | receive(Message) | crash | restart

pub type Node {
  pub readonly id: Id,
  pub readonly station: Station,
  // The node's last vote, which is all that it saves. Term 0 means that it has never voted.
  pub readonly ballot: Ballot,
  pub readonly role: Role = :listening,
  report: Report? = none,  // This answers the latest poll that the transmitter has answered.
  loyal_until: Duration = 0s,
}

pub fn Node.new(id: Id, station: Station) -> Node {
  Node { id, station, ballot: Ballot { term: 0, candidate: id } }
}

pub fn Node.step(edit self, input: Input, now: Duration) -> List<Message> {
  claim @id == old @id and @station == old @station

  // No input, not even a crash, changes a vote within its term, or goes back to an earlier term.
  claim @ballot == old @ballot or @ballot.term > old @ballot.term

  // A vote is only sent if it's the saved one.
  claim every message in result {
    message.from == @id
      and if message.body is :vote(term) { @ballot == Ballot { term, candidate: message.to } }
  }

  match input {
    :beat => if @role is not :down { return @beat(now) }
    :receive(message) => if @role is not :down { return @receive(message, now) }
    :crash => self = Node { id: @id, station: @station, ballot: @ballot, role: :down }
    :restart => @restart(now)
  }

  []
}

fn Node.restart(edit self, now: Duration) {
  if @role is not :down { return }
  @role = :listening

  // It has forgotten when it voted, so it assumes that it just did.
  if @ballot.term > 0 { @loyal_until = now + @station.loyalty() }
}

fn Node.beat(self, now: Duration) -> List<Message> {
  [Message { from: @id, to: @station.transmitter(), body: :poll(now) }]
}

fn Node.receive(edit self, message: Message, now: Duration) -> List<Message> {
  sender = message.from
  match message.body {
    :report(report) => @hear_report(report)
    :canvass(began) => if @would_back(sender, now) {
      return [Message { from: @id, to: sender, body: :endorse(began, @ballot.term) }]
    }
    :ask_vote(term) => return @consider_vote(Ballot { term, candidate: sender }, now)
    :poll(_) | :feed(_) | :endorse(_, _) | :vote(_) => {}
  }

  []
}

fn Node.hear_report(edit self, report: Report) {
  if @report is some(held) and held.asked_at > report.asked_at { return }
  @report = report
}

// Returns none if the node is out of touch with the transmitter.
fn Node.fresh_report(self, now: Duration) -> Report? {
  report = try @report
  if now - report.asked_at <= @station.timeout { report } else { none }
}

// A voter that can't hear the transmitter takes the candidate's word that the air is open.
fn Node.would_back(self, candidate: Id, now: Duration) -> Bool {
  if now < @loyal_until and candidate != @ballot.candidate { return false }
  report = @fresh_report(now) else return true
  report.air.is_open_to(candidate, @station)
}

// A request that it has already granted is granted again, since the first answer may have been
// lost.
fn Node.consider_vote(edit self, asked: Ballot, now: Duration) -> List<Message> {
  if asked.term > @ballot.term and @would_back(asked.candidate, now) { @cast(asked, now) }
  if @ballot != asked { return [] }
  [Message { from: @id, to: asked.candidate, body: :vote(asked.term) }]
}

fn Node.cast(edit self, ballot: Ballot, now: Duration) {
  @ballot = ballot
  @loyal_until = now + @station.loyalty()
}
