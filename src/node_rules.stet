// What a node has to do with each input, which Node.step claims. Its other claims say what it never
// does, and a node that did nothing would meet those.
//
// These call none of the helpers by which a node decides, so that a slip in one can't change both.
part of node

// One call of Node.step.
spec data Step { before: Node, input: Input, now: Duration, after: Node, sent: List<Message> }

spec fn Step.does_a_voters_part(self) -> Bool {
  @votes_unless_it_objects()
    and @endorses_unless_it_objects()
    and @lets_loyalty_run_out()
    and @keeps_the_newest_report()
    and @is_only_down_after_a_crash()
}

// Returns the message that the node was given, unless it was down.
spec fn Step.heard(self) -> Message? {
  if @before.role is not :down and @input is :receive(message) { message } else { none }
}

spec fn Step.only_answers(self, request: Message, body: Body) -> Bool {
  @sent == [Message { from: @before.id, to: request.from, body }]
}

spec fn Node.is_in_touch(self, now: Duration) -> Bool {
  @report is some(report) and now - report.asked_at <= @station.timeout
}

// Whether its last report has dead air, a handover to the candidate, or for a studio, recordings.
spec fn Node.saw_room_for(self, candidate: Id) -> Bool {
  report = @report else return false
  :playing(show) = report.air else return report.air is :dead
  show.successor == candidate or (show.source == @station.studios and candidate < @station.studios)
}

// There are two reasons to refuse: loyalty to another candidate, and seeing that the air is taken.
spec fn Node.objects_to(self, candidate: Id, now: Duration) -> Bool {
  (now < @loyal_until and candidate != @ballot.candidate)
    or (@is_in_touch(now) and not @saw_room_for(candidate))
}

// A voter grants a newer term unless it objects, and repeats the vote that it last cast.
spec fn Step.votes_unless_it_objects(self) -> Bool {
  request = @heard() else return true
  :ask_vote(term) = request.body else return true
  is_granted = @before.ballot == Ballot { term, candidate: request.from }
    or (term > @before.ballot.term and not @before.objects_to(request.from, @now))
  if is_granted { @only_answers(request, :vote(term)) } else { @sent.is_empty() }
}

spec fn Step.endorses_unless_it_objects(self) -> Bool {
  request = @heard() else return true
  :canvass(began) = request.body else return true
  if @before.objects_to(request.from, @now) { return @sent.is_empty() }
  @only_answers(request, :endorse(began, @before.ballot.term))
}

// Loyalty ends two timeouts after a new vote or a restart, and nothing else renews it.
spec fn Step.lets_loyalty_run_out(self) -> Bool {
  if @input is :crash { return @after.loyal_until == 0s }
  is_renewed = @after.ballot != @before.ballot
    or (@input is :restart and @before.role is :down and @before.ballot.term > 0)
  @after.loyal_until
    == if is_renewed { @now + @before.station.timeout * 2 } else { @before.loyal_until }
}

// A node goes by the newest report that it has had, until it crashes.
spec fn Step.keeps_the_newest_report(self) -> Bool {
  if @input is :crash { return @after.report is none }
  if @heard() is some(message) and message.body is :report(report) {
    is_older = @before.report is some(held)
      and (report.term < held.term
        or (report.term == held.term and report.asked_at < held.asked_at))
    if not is_older { return @after.report == report }
  }

  @after.report == @before.report
}

spec fn Step.is_only_down_after_a_crash(self) -> Bool {
  (@after.role is :down) == (@input is :crash or (@before.role is :down and @input is not :restart))
}
