// What a node has to do with each input, which Node.step claims. Its other claims say what it never
// does, and a node that did nothing would meet those.
//
// These call none of the helpers by which a node decides, so that a slip in one can't change both.
part of node

// One call of Node.step.
spec data Step { before: Node, input: Input, now: Duration, after: Node, sent: List<Message> }

spec fn Step.does_a_voters_part(self) -> Bool {
  @votes_unless_it_objects()
    and @endorses_unless_it_objects()
    and @only_votes_when_asked_or_standing()
    and @lets_loyalty_run_out()
    and @keeps_the_newest_report()
    and @is_only_down_after_a_crash()
}

spec fn Step.does_a_candidates_part(self) -> Bool {
  @stays_ready_until_it_is_told()
    and @polls_on_every_beat()
    and @keeps_its_turn()
    and @canvasses_in_its_turn()
    and @stands_with_a_majority()
    and @only_stands_for_open_air()
    and @tries_for_one_timeout()
    and @wins_with_a_majority()
    and @feeds_until_it_has_cause_to_stop()
    and @only_names_the_chosen_successor()
    and @signs_off_just_when_its_show_ends()
    and @leaves_a_show_to_a_ready_studio()
}

// Returns the message that the node was given, unless it was down.
spec fn Step.heard(self) -> Message? {
  if @before.role is not :down and @input is :receive(message) { message } else { none }
}

spec fn Step.only_answers(self, request: Message, body: Body) -> Bool {
  @sent == [Message { from: @before.id, to: request.from, body }]
}

spec fn Node.has_fresh_report(self, now: Duration) -> Bool {
  @report is some(report) and now - report.asked_at <= @station.timeout
}

// Whether its last report has dead air, a handover to the candidate, or for a studio, recordings.
spec fn Node.saw_room_for(self, candidate: Id) -> Bool {
  report = @report else return false
  :playing(show) = report.air else return report.air is :ended(_) | :dead
  show.successor == candidate or (show.source == @station.studios and candidate < @station.studios)
}

// There are two reasons to refuse: loyalty to another candidate, and seeing that the air is taken.
spec fn Node.objects_to(self, candidate: Id, now: Duration) -> Bool {
  (now < @loyal_until and candidate != @ballot.candidate)
    or (@has_fresh_report(now) and not @saw_room_for(candidate))
}

// A voter grants a newer term unless it objects, and repeats the vote that it last cast.
spec fn Step.votes_unless_it_objects(self) -> Bool {
  request = @heard() else return true
  :ask_vote(term) = request.body else return true
  is_granted = @before.ballot == Ballot { term, candidate: request.from }
    or (term > @before.ballot.term and not @before.objects_to(request.from, @now))
  if is_granted { @only_answers(request, :vote(term)) } else { @sent.is_empty() }
}

spec fn Step.endorses_unless_it_objects(self) -> Bool {
  request = @heard() else return true
  :canvass(began) = request.body else return true
  if @before.objects_to(request.from, @now) { return @sent.is_empty() }
  @only_answers(request, :endorse(began, @before.ballot.term))
}

spec fn Step.only_votes_when_asked_or_standing(self) -> Bool {
  ballot = @after.ballot
  ballot == @before.ballot
    or (@heard() is some(request)
      and request.from == ballot.candidate
      and request.body == :ask_vote(ballot.term))
    or (@after.role is :standing(election)
      and ballot == Ballot { term: election.term, candidate: @after.id })
}

// Loyalty ends two timeouts after a new vote or a restart, and nothing else renews it.
spec fn Step.lets_loyalty_run_out(self) -> Bool {
  if @input is :crash { return @after.loyal_until == 0s }
  is_renewed = @after.ballot != @before.ballot
    or (@input is :restart and @before.role is :down and @before.ballot.term > 0)
  @after.loyal_until
    == if is_renewed { @now + @before.station.timeout * 2 } else { @before.loyal_until }
}

// A node goes by the newest report that it has had, until it crashes.
spec fn Step.keeps_the_newest_report(self) -> Bool {
  if @input is :crash { return @after.report is none }
  if @heard() is some(message) and message.body is :report(report) {
    is_older = @before.report is some(held)
      and (report.term < held.term
        or (report.term == held.term and report.asked_at < held.asked_at))
    if not is_older { return @after.report == report }
  }

  @after.report == @before.report
}

spec fn Step.is_only_down_after_a_crash(self) -> Bool {
  (@after.role is :down) == (@input is :crash or (@before.role is :down and @input is not :restart))
}

spec fn Step.is_beat(self) -> Bool { @input is :beat and @before.role is not :down }

spec fn Step.sends(self, to: Int, body: Body) -> Bool {
  any message in @sent { message.to == to and message.body == body }
}

spec fn Step.asks_every_other_voter(self, body: Body) -> Bool {
  every voter in 0..@before.station.studios + 1 { voter == @before.id or @sends(voter, body) }
}

spec fn Step.stays_ready_until_it_is_told(self) -> Bool {
  @after.is_ready == match @input {
    :set_ready(is_ready) => is_ready
    :hand_over(_) if @before.role is :feeding(_) => false
    else => @before.is_ready
  }
}

spec fn Step.polls_on_every_beat(self) -> Bool {
  not @is_beat() or any message in @sent {
    message.to == @before.station.studios + 1
      and message.body is :poll(poll)
      and poll.asked_at == @now
      and (poll.readiness != :unready) == @before.is_ready
  }
}

spec fn Node.could_go_on(self, now: Duration) -> Bool {
  @is_ready and @has_fresh_report(now) and @saw_room_for(@id) and @report?.is_passed_over == false
}

// Its wait runs from the first beat on which it could go on. Only an earlier candidate's request
// for votes puts it off, and by two timeouts at most.
spec fn Step.keeps_its_turn(self) -> Bool {
  if @input is :crash {
    return @after.open_since is none and @after.yields_until == 0s
  }

  open_since: Duration? = if not @is_beat() {
    @before.open_since
  } else if @before.could_go_on(@now) {
    @before.open_since else @now
  } else {
    none
  }

  may_yield =
    @heard() is some(request) and request.body is :ask_vote(_) and request.from < @before.id
  @after.open_since == open_since
    and (@after.yields_until == @before.yields_until
      or (may_yield and @after.yields_until <= @now + @before.station.timeout * 2))
}

// Every studio's turn comes within a timeout. The fallback player's also depends on its roll call.
spec fn Node.is_studio_past_its_turn(self, now: Duration) -> Bool {
  @id < @station.studios
    and @open_since is some(since)
    and now >= max(since, @yields_until) + @station.timeout
    and @could_go_on(now)
    and not @objects_to(@id, now)
}

spec fn Step.canvasses_in_its_turn(self) -> Bool {
  if not (@is_beat() and @before.role is :listening and @before.is_studio_past_its_turn(@now)) {
    return true
  }

  @after.role is :canvassing(canvass)
    and canvass.began == @now
    and @asks_every_other_voter(:canvass(@now))
}

// A studio counts each endorsement, and with over half, stands for a term that none has voted in.
spec fn Step.stands_with_a_majority(self) -> Bool {
  :canvassing(canvass) = @before.role else return true
  message = @heard() else return true
  :endorse(began, last_voted) = message.body else return true
  if began != canvass.began or message.from >= canvass.backers.size { return true }
  if not @before.is_studio_past_its_turn(@now) { return true }

  backers = canvass.backers.with_item_at(message.from, true)
  newest_term = max(canvass.newest_term, last_voted)
  if backers.count(backs => backs) * 2 > backers.size {
    @after.role is :standing(election)
      and election.term > newest_term
      and @asks_every_other_voter(:ask_vote(election.term))
  } else {
    @after.role is :canvassing(counted)
      and counted.began == began
      and counted.backers == backers
      and counted.newest_term == newest_term
  }
}

// So a studio that's back from an outage has to hear from the transmitter before it can stand.
spec fn Step.only_stands_for_open_air(self) -> Bool {
  :standing(election) = @after.role else return true
  if @before.role is :standing(earlier) and earlier.term == election.term { return true }
  @after.could_go_on(@now)
}

// While the air is open to it, a beat doesn't end a candidate's election, or a studio's canvass,
// until a timeout is up. Then it does, so that old answers don't count for ever.
spec fn Step.tries_for_one_timeout(self) -> Bool {
  if not @is_beat() { return true }
  timeout = @before.station.timeout
  match @before.role {
    :canvassing(canvass) => if @now - canvass.began < timeout {
      @after.role == @before.role or not @before.is_studio_past_its_turn(@now)
    } else {
      @after.role is :listening or (@after.role is :canvassing(next) and next.began == @now)
    }
    :standing(election) => if @now - election.began < timeout and @before.could_go_on(@now) {
      @after.role == @before.role
    } else {
      @after.role is :listening | :canvassing(_)
    }
    else => true
  }
}

// A candidate counts each vote for its term, and feeds as soon as it has over half of them.
spec fn Step.wins_with_a_majority(self) -> Bool {
  :standing(election) = @before.role else return true
  message = @heard() else return true
  if message.body != :vote(election.term) or message.from >= election.votes.size { return true }

  votes = election.votes.with_item_at(message.from, true)
  if votes.count(has_voted => has_voted) * 2 > votes.size {
    @after.role is :feeding(tenure)
      and tenure.give_up_at == @now + @before.station.timeout
      and @sends_command(election.term)
  } else {
    @after.role is :standing(counted) and counted.term == election.term and counted.votes == votes
  }
}

spec fn Step.sends_command(self, term: Term) -> Bool {
  any message in @sent {
    message.to == @before.station.studios + 1
      and message.body is :feed(command)
      and (command.term, command.sent_at) == (term, @now)
  }
}

// A winner sends a command on every beat. It only stops for a crash, the end of its show, news of a
// newer term, or a timeout without hearing that it's on air.
spec fn Step.feeds_until_it_has_cause_to_stop(self) -> Bool {
  :feeding(tenure) = @before.role else return true
  term = tenure.won.term
  news: Term? = match @input {
    :receive(Message { body: :report(report), .. }) if @after.report == report => report.term
    else => none
  }

  has_cause = @input is :crash | :set_ready(false)
    or (news is some(newest) and newest > term)
    or (@input is :beat and tenure.give_up_at is some(deadline) and @now >= deadline)
  :feeding(kept) = @after.role else return has_cause
  not has_cause
    and kept.won.term == term
    and kept.give_up_at == (if news == term { none } else { tenure.give_up_at })
    and (@input is not :beat or @sends_command(term))
}

// The transmitter lets a successor into a show. So a command names one only from a handover in its
// own term, and until that's called off or replaced.
spec fn Step.only_names_the_chosen_successor(self) -> Bool {
  chosen: Id? = match (@before.role, @input) {
    (_, :set_ready(_)) => none
    (:feeding(_), :hand_over(successor)) => successor
    (:feeding(tenure), _) => tenure.successor
    else => none
  }

  if @after.role is :feeding(kept) and kept.successor != chosen { return false }
  every message in @sent {
    if message.body is :feed(command) { command.successor == chosen }
  }
}

// A studio signs off at once if it goes unready while it feeds. Until it crashes, it repeats that
// on each beat on which it sees the show on air. It sends no other sign-off.
spec fn Step.signs_off_just_when_its_show_ends(self) -> Bool {
  ended: Term? = if @input is :set_ready(false) { @before.winning_term() } else { none }
  remembered: Term? = if @input is :crash { none } else { ended else @before.signed_off }
  is_repeated = @is_beat()
    and @before.has_fresh_report(@now)
    and (@before.report is some(report)
      and report.air is :playing(show)
      and remembered == show.term)
  due: Term? = if is_repeated { remembered } else { ended }

  @after.signed_off == remembered
    and (due is none
      or (due is some(term) and @sends(@before.station.studios + 1, :sign_off(term))))
    and every message in @sent {
      if message.body is :sign_off(term) { due == term }
    }
}

// Unless it's the successor, the fallback player doesn't stand on a report of a sign-off that also
// tells of a ready studio.
spec fn Step.leaves_a_show_to_a_ready_studio(self) -> Bool {
  if @before.id != @before.station.studios { return true }
  if @before.role is :standing(_) or @after.role is not :standing(_) { return true }
  report = @after.report else return true
  :ended(show) = report.air else return true
  show.successor == @before.id or report.readiest_studio is :unready
}
