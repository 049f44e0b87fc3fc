// The rules that each studio and the fallback player follow. A node reads no clock and sends
// nothing itself: its host passes in an input and the time, saves `ballot`, and only then sends the
// messages that are returned.
//
// Every node polls the transmitter. One that finds the air open first canvasses the voters, and
// only stands for a new term if a majority endorses it. So a node that can't win doesn't use up
// anyone's vote. The winner feeds the transmitter until it hears that a newer term has replaced it,
// or until its show ends and it signs off.
//
// node_wait.stet says how long a node waits before it stands, and node_rules.stet has what's
// claimed of each step.
part node_rules, node_wait

import ./messages { Body, Command, Message, Poll, Readiness, Report }
import ./roll_call { RollCall }
import ./station { Id, Station, Term, is_majority }
import ./vigil { Situation, Vigil }

// A node's vote in a term.
pub data Ballot { term: Term, candidate: Id }

pub type Role = down | listening | canvassing(Canvass) | standing(Election) | feeding(Tenure)

// `newest_term` is the newest that any backer has voted in.
pub data Canvass { began: Duration, backers: List<Bool>, newest_term: Term }

pub data Election { term: Term, began: Duration, votes: List<Bool> }

// A winner gives up at `give_up_at` unless it has heard that it's on air. Otherwise one that was
// cut off as it won could come back much later, and cut into a show that has an older term.
pub data Tenure { won: Election, give_up_at: Duration?, successor: Id? = none }

pub type Input =
  | beat
  | receive(Message)
  | set_ready(Bool)
  | hand_over(successor: Id)
  | crash
  | restart

pub type Node {
  pub readonly id: Id,
  pub readonly station: Station,
  // The node's last vote, which is all that it saves. Term 0 means that it has never voted.
  pub readonly ballot: Ballot,
  // Whether it has something to play. This is a switch on the desk, which a crash doesn't move.
  pub readonly is_ready: Bool,
  pub readonly role: Role = :listening,
  pub readonly signed_off: Term? = none,  // The term of the last show that it ended.
  report: Report? = none,  // The transmitter's answer to the latest request that got one.
  restarted_at: Duration = 0s,
  answered_at: Duration? = none,  // When the transmitter last answered a request made since then.
  loyal_until: Duration = 0s,
  open_since: Duration? = none,  // When it began to want the air, if it does.
  yields_until: Duration = 0s,   // It has heard from a candidate that takes precedence.
  roll_call: RollCall,
  vigil: Vigil,  // Only the fallback player keeps one.
}
  claim if @role is :standing(election) { election.votes.size == @station.studios + 1 }

  // A node only feeds the transmitter if it has counted the votes of more than half of the nodes.
  claim if @role is :feeding(tenure) {
    tenure.won.votes.size == @station.studios + 1
      and tenure.won.votes.count(has_voted => has_voted) * 2 > @station.studios + 1
  }

// Whether the node believes that it has this voter's vote in this term.
pub spec fn Node.counts(self, voter: Int, term: Int) -> Bool {
  match @role {
    :standing(election) => election.term == term and election.votes.get(voter) == true
    :feeding(tenure) => tenure.won.term == term and tenure.won.votes.get(voter) == true
    :down | :listening | :canvassing(_) => false
  }
}

pub fn Node.new(id: Id, station: Station) -> Node {
  // It starts with nothing to stop it from voting or from standing in its turn, and only the
  // fallback player starts ready.
  claim result.role is :listening and result.ballot.term == 0 and result.report is none
  claim result.is_ready == (id == station.studios)
  claim result.loyal_until == 0s and result.yields_until == 0s and result.open_since is none

  Node {
    id,
    station,
    ballot: Ballot { term: 0, candidate: id },
    is_ready: id == station.fallback(),
    roll_call: RollCall(id, station),
    vigil: Vigil(station),
  }
}

// Returns the term that the node is feeding the transmitter in, if any.
pub fn Node.winning_term(self) -> Term? {
  if @role is :feeding(tenure) { tenure.won.term } else { none }
}

pub fn Node.step(edit self, input: Input, now: Duration) -> List<Message> {
  claim @id == old @id and @station == old @station

  // No input, not even a crash, changes a vote within its term, or goes back to an earlier term.
  claim @ballot == old @ballot or @ballot.term > old @ballot.term

  // A vote is only sent if it's the saved one.
  claim every message in result {
    message.from == @id
      and if message.body is :vote(term) { @ballot == Ballot { term, candidate: message.to } }
  }

  // A command is only sent in a term that the node has won.
  claim every message in result {
    if message.body is :feed(command) { command.source == @id and @winning_term() == command.term }
  }

  // It only signs off a term that it has fed in.
  claim @signed_off is none
    or @signed_off == old @signed_off
    or @signed_off == (old self).winning_term()
  claim every message in result {
    if message.body is :sign_off(term) { @signed_off == term }
  }

  // A vote is only counted if it's the node's own, or has been received.
  claim every voter: Id, term: Term {
    if @counts(voter, term) {
      (old self).counts(voter, term)
        or (voter == @id and @ballot == Ballot { term, candidate: @id })
        or (input is :receive(message) and message.from == voter and message.body == :vote(term))
    }
  }

  // It does vote, and what stops it doesn't last.
  claim Step { before: old self, input, now, after: self, sent: result }.does_a_voters_part()

  // It only stands for air that's open to it, and then it does stand, win and feed.
  claim Step { before: old self, input, now, after: self, sent: result }.does_a_candidates_part()

  match input {
    :beat => if @role is not :down { return @beat(now) }
    :receive(message) => if @role is not :down { return @receive(message, now) }
    :set_ready(is_ready) => return @set_ready(is_ready)
    :hand_over(successor) => @hand_over(successor)
    :crash => @crash()
    :restart => @restart(now)
  }

  []
}

// Getting ready again calls off a handover.
fn Node.set_ready(edit self, is_ready: Bool) -> List<Message> {
  @is_ready = is_ready
  if edit @role is :feeding(tenure) { tenure.successor = none }
  if is_ready or @role is :down { return [] }

  ended_term = @winning_term()
  @role = :listening
  term = ended_term else return []
  @signed_off = term
  [@sign_off(term)]
}

fn Node.sign_off(self, term: Term) -> Message {
  Message { from: @id, to: @station.transmitter(), body: :sign_off(term) }
}

// The sign-off may have been lost, so it's repeated while the show is reported to be on air.
fn Node.repeat_sign_off(self, now: Duration) -> List<Message> {
  report = @fresh_report(now) else return []
  if report.air is :playing(show) and @signed_off == show.term {
    [@sign_off(show.term)]
  } else {
    []
  }
}

// The studio feeds until its successor has won a term and replaced it, so there's no dead air. It's
// no longer ready, or it would take the air straight back from the fallback player.
fn Node.hand_over(edit self, successor: Id) {
  :feeding(tenure) = edit @role else return
  tenure.successor = successor
  @is_ready = false
}

fn Node.crash(edit self) {
  self = Node { ..Node(@id, @station), ballot: @ballot, is_ready: @is_ready, role: :down }
}

fn Node.restart(edit self, now: Duration) {
  if @role is not :down { return }
  @role = :listening
  @restarted_at = now

  // It has forgotten when it voted, so it assumes that it just did.
  if @ballot.term > 0 { @loyal_until = now + @station.loyalty() }
}

fn Node.beat(edit self, now: Duration) -> List<Message> {
  if @id == @station.fallback() { @vigil.beat(@situation(now), now) }
  @open_since = if @wants_air(now) { @open_since else now } else { none }
  if @is_role_over(now) { @role = :listening }
  if @role is :listening and @may_canvass(now) {
    @role = :canvassing(Canvass { began: now, backers: @only_self(), newest_term: 0 })
  }

  poll = Message { from: @id, to: @station.transmitter(), body: :poll(@poll(now)) }
  @requests(now) + @repeat_sign_off(now) + [poll] + @call_roll(now)
}

// The transmitter times the fallback player's wait to resume, and the roll call its wait to stand.
fn Node.situation(self, now: Duration) -> Situation {
  report = @fresh_report(now) else return :cut_off
  if report.air is :playing(show) {
    if show.source != @id { return :studio_on_air }
    return if @was_answered_since(now - @station.timeout / 2) { :on_air } else { :cut_off }
  }

  since: Duration? = if @role is not :feeding(_) {
    @roll_call.latest_run_began(now)
  } else if report.readiest_studio is not :unready {
    report.wait_began
  } else {
    none
  }

  if since is some(time) { :waiting(time) } else { :cut_off }
}

fn Node.poll(self, now: Duration) -> Poll {
  has_given_up =
    @ballot.term > 0 and @ballot.candidate == @id and @role is :listening | :canvassing(_)
  Poll {
    asked_at: now,
    readiness: @readiness(now),
    hears_transmitter: @was_answered_since(now - @station.timeout),
    lost_term: if has_given_up { @ballot.term } else { none },
  }
}

fn Node.was_answered_since(self, time: Duration) -> Bool { @answered_at is some(at) and at >= time }

fn Node.readiness(self, now: Duration) -> Readiness {
  if not @is_ready { return :unready }
  if @roll_call.was_met_since(now - @station.timeout / 2) { :electable } else { :ready }
}

// Whether a lesser source might go ahead of this studio. Every studio's turn comes within a
// timeout, so after that it lacks a majority, or is waiting for another candidate.
fn Node.is_kept_waiting(self, now: Duration) -> Bool {
  @station.is_studio(@id)
    and (@open_since is some(since) and now - since >= @station.timeout)
    and (@report is some(report) and report.is_anyone_waiting)
}

// The transmitter's part in the call is to answer the poll of the same beat.
fn Node.call_roll(edit self, now: Duration) -> List<Message> {
  if not (@wants_air(now) and (@needs_roll_call(now) or @is_kept_waiting(now))) { return [] }
  @roll_call.call(now)
  @ask_the_rest(@only_self(), :roll_call(now))
}

fn Node.is_role_over(self, now: Duration) -> Bool {
  match @role {
    :down | :listening => false
    :canvassing(canvass) => now - canvass.began >= @station.timeout or not @may_canvass(now)
    :standing(election) => now - election.began >= @station.timeout or not @wants_air(now)
    :feeding(tenure) => tenure.give_up_at is some(deadline) and now >= deadline
  }
}

// Returns what the node sends as it takes on its role, and again on each beat.
fn Node.requests(self, now: Duration) -> List<Message> {
  match @role {
    :down | :listening => []
    :canvassing(canvass) => @ask_the_rest(canvass.backers, :canvass(canvass.began))
    :standing(election) => @ask_the_rest(election.votes, :ask_vote(election.term))
    :feeding(tenure) => {
      command = Command {
        term: tenure.won.term,
        source: @id,
        sent_at: now,
        successor: tenure.successor,
        is_overdue: @vigil.is_overdue(),
      }

      [Message { from: @id, to: @station.transmitter(), body: :feed(command) }]
    }
  }
}

fn Node.ask_the_rest(self, backers: [Bool], body: Body) -> List<Message> {
  claim every message in result { message.from == @id and message.body == body }
  claim every voter, has_answered in backers {
    has_answered or any message in result { message.to == voter and message.body == body }
  }

  var requests = List<Message>()
  for voter, has_answered in backers {
    if not has_answered { requests.push(Message { from: @id, to: voter, body }) }
  }

  requests
}

fn Node.only_self(self) -> List<Bool> { List.filled_by(@station.voters(), voter => voter == @id) }

fn Node.receive(edit self, message: Message, now: Duration) -> List<Message> {
  sender = message.from
  match message.body {
    :report(report) => {
      if report.asked_at >= @restarted_at { @answered_at = now }
      @hear_report(report)
      @roll_call.hear(sender, report.asked_at)
      return @stand_if_due(report.asked_at, now)
    }
    :roll_call(called_at) => if @is_settled(now) {
      return [Message { from: @id, to: sender, body: :present(called_at, @is_in_the_running()) }]
    }
    :present(called_at, is_ready) => {
      @roll_call.hear(sender, called_at, is_ready)
      return @stand_if_due(called_at, now)
    }
    :canvass(began) => if @would_back(sender, now) {
      return [Message { from: @id, to: sender, body: :endorse(began, @ballot.term) }]
    }
    :endorse(began, last_voted) => return @count_backer(sender, began, last_voted, now)
    :ask_vote(term) => return @consider_vote(Ballot { term, candidate: sender }, now)
    :vote(term) => return @count_vote(sender, term, now)
    :poll(_) | :feed(_) | :sign_off(_) => {}
  }

  []
}

fn Node.hear_report(edit self, report: Report) {
  if @report is some(held) and (held.term, held.asked_at) > (report.term, report.asked_at) {
    return
  }

  @report = report
  :feeding(tenure) = edit @role else return
  if report.term == tenure.won.term { tenure.give_up_at = none }
  if report.term > tenure.won.term { @role = :listening }
}

// A report is fresh for a timeout after the request that it answers.
fn Node.fresh_report(self, now: Duration) -> Report? {
  report = try @report
  if now - report.asked_at <= @station.timeout { report } else { none }
}

// A node with no fresh report may be unable to feed the transmitter, so it doesn't try.
fn Node.wants_air(self, now: Duration) -> Bool {
  @is_in_the_running()
    and @fresh_report(now) is some(report)
    and report.air.is_open_to(@id, @station)
}

fn Node.is_in_the_running(self) -> Bool { @is_ready and @report?.is_passed_over != true }

// Whether it would want the air, if it weren't passed over.
pub fn Node.is_sitting_out(self) -> Bool {
  @is_ready
    and @report is some(report)
    and report.is_passed_over
    and report.air.is_open_to(@id, @station)
}

// A voter misses the roll call for a timeout after it votes or restarts. So however quickly it
// restarts, most of the studios' head start is still to come when its loyalty ends.
fn Node.is_settled(self, now: Duration) -> Bool { @loyal_until - now <= @station.timeout }

// A voter that can't hear the transmitter takes the candidate's word that the air is open.
fn Node.would_back(self, candidate: Id, now: Duration) -> Bool {
  if now < @loyal_until and candidate != @ballot.candidate { return false }
  report = @fresh_report(now) else return true
  report.air.is_open_to(candidate, @station)
}

// A request that it has already granted is granted again, since the first answer may have been
// lost.
fn Node.consider_vote(edit self, asked: Ballot, now: Duration) -> List<Message> {
  // After a split vote, this leaves the next term to the candidate with precedence.
  if asked.candidate < @id { @yields_until = now + @station.wait_to_yield(@id) }

  if asked.term > @ballot.term and @would_back(asked.candidate, now) {
    @cast(asked, now)
    if @role is :canvassing(_) | :standing(_) { @role = :listening }
  }

  if @ballot != asked { return [] }
  [Message { from: @id, to: asked.candidate, body: :vote(asked.term) }]
}

fn Node.cast(edit self, ballot: Ballot, now: Duration) {
  @ballot = ballot
  @loyal_until = now + @station.loyalty()
}

fn Node.count_backer(
  edit self,
  voter: Id,
  began: Duration,
  last_voted: Term,
  now: Duration,
) -> List<Message> {
  :canvassing(canvass) = edit @role else return []
  if began != canvass.began { return [] }
  canvass.backers[voter] = true
  canvass.newest_term = max(canvass.newest_term, last_voted)
  @stand_if_due(none, now)
}

// This is tried on each endorsement, and on each answer to the poll or roll call of `called_at`,
// since a node may have its backers already and only be waiting for that.
fn Node.stand_if_due(edit self, called_at: Duration?, now: Duration) -> List<Message> {
  :canvassing(canvass) = @role else return []
  if not (is_majority(canvass.backers) and @may_stand(called_at, now)) { return [] }

  // Any majority has a voter from each term that was won, so this is newer than the transmitter's.
  @stand(max(canvass.newest_term, @ballot.term) + 1, now)
}

fn Node.stand(edit self, term: Term, now: Duration) -> List<Message> {
  @cast(Ballot { term, candidate: @id }, now)
  @role = :standing(Election { term, began: now, votes: @only_self() })
  @requests(now)
}

fn Node.count_vote(edit self, voter: Id, term: Term, now: Duration) -> List<Message> {
  :standing(election) = edit @role else return []
  if term != election.term { return [] }
  election.votes[voter] = true
  if not is_majority(election.votes) { return [] }

  @role = :feeding(Tenure { won: election, give_up_at: now + @station.timeout })
  @requests(now)
}
