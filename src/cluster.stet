// All of a station's machines, with the proof that their rules hold together. The network isn't
// here: a caller may deliver any message that was ever sent, at any time, as often as it likes.
import ./messages { Air, Message }
import ./node { Ballot, Input, Node }
import ./station { Id, Station, Term }
import ./transmitter { Response, Transmitter }

data Vote { voter: Id, ballot: Ballot }

// What the transmitter was carrying just after one of its steps.
pub data Sample { at: Duration, air: Air }

pub type Cluster {
  pub readonly station: Station,
  pub readonly nodes: List<Node>,
  pub readonly transmitter: Transmitter,
  // These record all that has ever happened, for the proof. They take no memory.
  pub readonly sent: ProofOnly<List<Message>> = proof_only([]),
  votes: ProofOnly<List<Vote>> = proof_only([]),
  wins: ProofOnly<List<Ballot>> = proof_only([]),
  // This has a sample for each command that's accepted, and each step that leaves nothing playing.
  pub readonly carried: ProofOnly<List<Sample>> = proof_only([Sample { at: 0s, air: :dead }]),
}
  claim @nodes.size == @station.studios + 1
  claim every id, node in @nodes { node.id == id and node.station == @station }

  // No term ever has two winners.
  claim every a in @wins {
    every b in @wins {
      if a.term == b.term { a == b }
    }
  }

  // Every node that feeds or has signed off is a winner, and so is whatever the transmitter
  // carries.
  claim every id, node in @nodes {
    if node.winning_term() is some(term) { @wins.has(Ballot { term, candidate: id }) }
  }

  claim every id, node in @nodes {
    if node.signed_off is some(term) { @wins.has(Ballot { term, candidate: id }) }
  }

  claim if @transmitter.latest is some(command) {
    @wins.has(Ballot { term: command.term, candidate: command.source })
  }

  // A majority voted for each winner, and nobody voted twice in a term.
  claim every win in @wins { has_majority(@votes, @nodes.size, win) }
  claim is_one_vote_each(@votes)

  // A voter's saved ballot keeps it from contradicting any vote that it has cast.
  claim every vote in @votes {
    vote.voter < @nodes.size
      and (vote.ballot == @nodes[vote.voter].ballot
        or vote.ballot.term < @nodes[vote.voter].ballot.term)
  }

  // No vote is counted or sent unless it was cast, and no command or sign-off is sent unless its
  // term was won.
  claim every id in 0..@nodes.size { counts_only_cast_votes(@nodes[id], @votes) }
  claim every message in @sent { is_backed(message, @votes, @wins) }

spec fn has_majority(votes: [Vote], voters: Size, ballot: Ballot) -> Bool {
  range_list(0, voters).count(voter => has_voted(votes, voter, ballot)) * 2 > voters
}

spec fn has_voted(votes: [Vote], voter: Int, ballot: Ballot) -> Bool {
  any vote in votes { vote.voter == voter and vote.ballot == ballot }
}

spec fn is_one_vote_each(votes: [Vote]) -> Bool {
  every a in votes {
    every b in votes {
      if a.voter == b.voter and a.ballot.term == b.ballot.term { a == b }
    }
  }
}

spec fn counts_only_cast_votes(node: Node, votes: [Vote]) -> Bool {
  every voter: Id, term: Term {
    if node.counts(voter, term) { has_voted(votes, voter, Ballot { term, candidate: node.id }) }
  }
}

spec fn is_backed(message: Message, votes: [Vote], wins: [Ballot]) -> Bool {
  match message.body {
    :vote(term) => has_voted(votes, message.from, Ballot { term, candidate: message.to })
    :feed(command) => wins.has(Ballot { term: command.term, candidate: command.source })
    :sign_off(term) => wins.has(Ballot { term, candidate: message.from })
    else => true
  }
}

spec fn win_of(node: Node) -> [Ballot] {
  if node.winning_term() is some(term) { [Ballot { term, candidate: node.id }] } else { [] }
}

spec fn nodes_after(before: [Node], id: Id, input: Input, now: Duration) -> ([Node], [Message]) {
  var node = before[id]
  outbox = node.step(input, now)
  (before.with_item_at(id, node), outbox)
}

spec fn transmitter_after(
  before: Transmitter,
  input: Input,
  now: Duration,
) -> (Transmitter, Response) {
  var transmitter = before
  response = transmitter.step(input, now)
  (transmitter, response)
}

pub fn Cluster.new(station: Station) -> Cluster {
  claim result.station == station
  claim every id, node in result.nodes { identical(node, Node(id, station)) }
  claim identical(result.transmitter, Transmitter(station))
  claim result.transmitter.air == :dead and result.carried == [Sample { at: 0s, air: :dead }]

  nodes = List.filled_by(station.voters(), id => Node(id, station))
  Cluster { station, nodes, transmitter: Transmitter(station) }
}

// Gives a node an input, and returns the messages that it sends.
pub fn Cluster.step_node(edit self, id: Id, input: Input, now: Duration) -> List<Message> {
  require id < @nodes.size
  proved require if input is :receive(message) { message.to == id and @sent.has(message) }
  claim @sent == old @sent + result and @station == old @station
  claim (old @wins).is_prefix_of(@wins)
  claim identical(@transmitter, old @transmitter) and @carried == old @carried

  // The node does take the step, so all that's claimed of its steps holds here.
  claim identical((@nodes, result), nodes_after(old @nodes, id, input, now))

  outbox = @nodes[id].step(input, now)
  @sent = proof_only(@sent + outbox)
  @votes = proof_only(@votes + [Vote { voter: id, ballot: @nodes[id].ballot }])
  @wins = proof_only(@wins + win_of(@nodes[id]))

  prove counts_only_cast_votes(@nodes[id], @votes)
  prove is_one_vote_each(@votes)
  prove every win in old @wins { has_majority(@votes, @nodes.size, win) } by {
    majority_lasts(old @votes, @votes, @nodes.size, win)
  }

  proof winner_has_majority(@nodes[id], @votes)
  prove every win in @wins { has_majority(@votes, @nodes.size, win) }
  prove every a in @wins {
    every b in @wins {
      if a.term == b.term { a == b }
    }
  } by {
    one_majority_per_term(@votes, @nodes.size, a, b)
  }

  outbox
}

pub fn Cluster.step_transmitter(edit self, input: Input, now: Duration) -> Response {
  proved require if input is :receive(message) { @sent.has(message) }
  claim @sent == old @sent + result.outbox and @station == old @station
  claim @wins == old @wins and identical(@nodes, old @nodes)

  // The transmitter does take the step, so all that's claimed of its steps holds here.
  claim identical((@transmitter, result), transmitter_after(old @transmitter, input, now))

  // No input, not even a crash, lets an older term back on air.
  claim @transmitter.term() >= (old @transmitter).term()
  claim if @transmitter.air is :playing(show) { show.term == @transmitter.term() }

  // Only the source on air can sign its show off.
  claim if (old @transmitter).air is :playing(show) and @transmitter.air is :ended(_) {
    input is :receive(message) and message.from == show.source
  }

  // The samples miss nothing, since a step that isn't sampled leaves the air as it was.
  claim if result.verdict == :accepted or @transmitter.air is not :playing(_) {
    @carried == old @carried + [Sample { at: now, air: @transmitter.air }]
  } else {
    @carried == old @carried and @transmitter.air == old @transmitter.air
  }

  response = @transmitter.step(input, now)
  @sent = proof_only(@sent + response.outbox)
  if response.verdict is some(:accepted) or @transmitter.air is not :playing(_) {
    @carried = proof_only(@carried + [Sample { at: now, air: @transmitter.air }])
  }

  response
}

// Two majorities share a voter, and that voter has only one vote in the term.
proof fn one_majority_per_term(votes: [Vote], voters: Size, a: Ballot, b: Ballot) {
  require is_one_vote_each(votes), has_majority(votes, voters, a), has_majority(votes, voters, b)
  claim if a.term == b.term { a == b }

  counts_overlap(
    range_list(0, voters),
    voter => has_voted(votes, voter, a),
    voter => has_voted(votes, voter, b),
  )
}

proof fn majority_lasts(before: [Vote], after: [Vote], voters: Size, ballot: Ballot) {
  require before.is_prefix_of(after), has_majority(before, voters, ballot)
  claim has_majority(after, voters, ballot)

  prove every voter in 0..voters {
    if has_voted(before, voter, ballot) { has_voted(after, voter, ballot) }
  }
}

proof fn winner_has_majority(node: Node, votes: [Vote]) {
  require counts_only_cast_votes(node, votes)
  claim every win in win_of(node) { has_majority(votes, node.station.studios + 1, win) }

  if node.role is :feeding(tenure) {
    ballot = Ballot { term: tenure.won.term, candidate: node.id }
    tally_is_at_most_the_votes(tenure.won.votes, votes, ballot)
  }
}

proof fn tally_is_at_most_the_votes(tally: [Bool], votes: [Vote], ballot: Ballot) {
  require every voter, is_counted in tally {
    if is_counted { has_voted(votes, voter, ballot) }
  }

  claim tally.count(is_counted => is_counted)
    <= range_list(0, tally.size).count(voter => has_voted(votes, voter, ballot))
}
