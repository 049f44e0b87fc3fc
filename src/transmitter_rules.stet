// What the transmitter has to do with each input, and what it never does, which Transmitter.step
// claims.
part of transmitter

// One call of Transmitter.step.
spec data TransmitterStep {
  before: Transmitter,
  input: Input,
  now: Duration,
  after: Transmitter,
  response: Response,
}

spec fn step_of(
  before: Transmitter,
  input: Input,
  now: Duration,
  after: Transmitter,
  response: Response,
) -> TransmitterStep {
  TransmitterStep { before, input, now, after, response }
}

spec fn TransmitterStep.guards_the_air(self) -> Bool {
  @protects_a_studios_show()
    and @remembers_each_sign_off()
    and @accepts_unless_it_objects()
    and @keeps_an_unsteady_studio_off()
    and @waits_for_its_last_source()
    and @only_airs_what_it_accepts()
    and @only_changes_the_air_with_cause()
}

spec fn TransmitterStep.times_the_wait_to_resume(self) -> Bool {
  @lets_a_studio_go_first()
    and @keeps_the_fallback_players_wait()
    and @notes_a_ready_studio()
    and @notes_an_electable_studio()
}

spec fn TransmitterStep.reports_truly(self) -> Bool {
  @answers_with_what_is_on_air() and @reports_who_spoke_up()
}

spec fn TransmitterStep.accepts(self) -> Bool { @response.verdict == :accepted }

// Nobody cuts into a studio's show. Only the successor that it names can take the air from it.
spec fn TransmitterStep.protects_a_studios_show(self) -> Bool {
  (:playing(show), :playing(next)) = (@before.air, @after.air) else return true
  show.source == @before.station.studios
    or next.source == show.source
    or show.successor == next.source
}

// A running transmitter remembers each sign-off, and not even a crash makes it forget one.
spec fn TransmitterStep.remembers_each_sign_off(self) -> Bool {
  every term: Term {
    @after.heard_sign_offs.has(term)
      == (@before.heard_sign_offs.has(term) or (@before.air != :off and is_sign_off(@input, term)))
  }
}

spec fn is_sign_off(input: Input, term: Term) -> Bool {
  input is :receive(message) and message.body == :sign_off(term)
}

// A running transmitter accepts any newer term that doesn't cut in, and each later command of its
// current source, unless that's the fallback player and its wait isn't over, or it has signed off,
// or it's an unsteady studio that isn't on air.
spec fn TransmitterStep.accepts_unless_it_objects(self) -> Bool {
  :receive(Message { body: :feed(command), .. }) = @input else return true
  if @before.air == :off or @before.heard_sign_offs.has(command.term) { return true }
  if @before.may_pass_over(command.source, @now) { return true }

  is_due = (command.term > @before.term() and @before.has_room_for(command.source))
    or (@before.is_next_command(command) and @before.has_no_wait(command, @now))
  not is_due or (@accepts() and @after.air == :playing(command))
}

spec fn Transmitter.has_room_for(self, source: Id) -> Bool {
  :playing(show) = @air else return true
  show.source == source
    or show.successor == source
    or (show.source == @station.studios and source < @station.studios)
}

spec fn Transmitter.may_pass_over(self, source: Id, now: Duration) -> Bool {
  source < @station.studios and @probation.is_unsteady(source, now) and @air.show()?.0 != source
}

spec fn Transmitter.is_next_command(self, command: Command) -> Bool {
  @latest is some(latest)
    and (command.term, command.source) == (latest.term, latest.source)
    and command.sent_at > latest.sent_at
}

// Only the fallback player waits, and only to resume. That's for five timeouts at most, or twelve
// while a studio is electable, but only a fifth of one if it's overdue.
spec fn Transmitter.has_no_wait(self, command: Command, now: Duration) -> Bool {
  if command.source != @station.studios or @air is :playing(_) { return true }
  longest = if command.is_overdue {
    @station.timeout / 5
  } else if @knows_of_electable_studio(now) {
    @station.timeout * 12
  } else {
    @station.timeout * 5
  }

  @resume_wait.comeback is some(comeback)
    and command.sent_at - comeback.began >= longest
    and now - @resume_wait.restarted_at >= longest
}

// An unsteady studio doesn't get on air while a steady source can take its place, or in a trial.
spec fn TransmitterStep.keeps_an_unsteady_studio_off(self) -> Bool {
  :playing(show) = @after.air else return true
  if not @accepts() { return true }
  not (@before.may_pass_over(show.source, @now) and @before.probation.reserves_the_air(@now))
}

// Returns what a running transmitter was told, if the input was a steady studio's poll.
spec fn TransmitterStep.readiness_heard(self) -> Readiness? {
  :receive(Message { from, body: :poll(poll), .. }) = @input else return none
  if @after.air == :off or from >= @before.station.studios { return none }
  if @after.probation.is_unsteady(from, @now) { none } else { poll.readiness }
}

// A restart waits a timeout for the last source. Nothing but a crash changes when it was.
spec fn TransmitterStep.waits_for_its_last_source(self) -> Bool {
  if @input is :restart and @before.air == :off {
    return @after.air == :resuming
      and @after.resume_wait.restarted_at == @now
      and @after.dead_at == @now + @before.station.timeout
  }

  @input is :crash or @after.resume_wait.restarted_at == @before.resume_wait.restarted_at
}

// Only a command that's accepted is saved or put on air.
spec fn TransmitterStep.only_airs_what_it_accepts(self) -> Bool {
  if not @accepts() { return @after.latest == @before.latest }
  @input is :receive(Message { body: :feed(command), .. })
    and (@after.latest == command and @after.air == :playing(command))
    and @after.dead_at == @now + @before.station.timeout
}

// Otherwise the air only changes with a crash, a restart, its show's sign-off, or the first beat
// that finds it dead.
spec fn TransmitterStep.only_changes_the_air_with_cause(self) -> Bool {
  match @input {
    :crash => @after.air == :off
    :restart if @before.air == :off => true
    :beat if @before.air != :off and @now >= @before.dead_at => @after.air == :dead
    :receive(_) if @before.air is :playing(show) and is_sign_off(@input, show.term) =>
      @after.air == :ended(show) and @after.dead_at == @before.dead_at
    else => @accepts() or (@after.air == @before.air and @after.dead_at == @before.dead_at)
  }
}

// The fallback player doesn't resume ahead of a studio that's known to be ready or electable,
// unless it's overdue.
spec fn TransmitterStep.lets_a_studio_go_first(self) -> Bool {
  :playing(show) = @after.air else return true
  has_resumed = @accepts()
    and (show.source, show.term) == (@before.station.studios, @before.term())
    and @before.latest is not none
    and @before.air is not :playing(_)
  not has_resumed
    or show.is_overdue
    or @before.has_no_wait(show, @now)
    or not (@after.knows_of_ready_studio(@now) or @after.knows_of_electable_studio(@now))
}

// A steady studio counts as ready for a timeout after its poll says so.
spec fn Transmitter.ready_until(self) -> Duration? {
  (try @ready_studios.ready_at) + @station.timeout
}

spec fn Transmitter.knows_of_ready_studio(self, now: Duration) -> Bool {
  @ready_until() is some(until) and now < until
}

// It only counts as electable for two timeouts after its poll says so.
spec fn Transmitter.knows_of_electable_studio(self, now: Duration) -> Bool {
  @ready_studios.electable_at is some(at) and now < at + @station.timeout * 2
}

// The fallback player's wait begins with its first poll, and later ones keep it going. Only a
// crash, a command that's accepted or a timeout with no poll makes it begin again.
spec fn TransmitterStep.keeps_the_fallback_players_wait(self) -> Bool {
  earlier = @before.resume_wait.comeback
  kept = @after.resume_wait.comeback
  if @input is :receive(Message { from, body: :poll(poll), .. })
      and from >= @before.station.studios
      and @before.air is :resuming | :ended(_) | :dead {
    return kept is some(comeback)
      and comeback.began == (earlier?.began else poll.asked_at)
      and comeback.lapses_at == @now + @before.station.timeout
  }

  kept == earlier
    or (kept is none
      and earlier is some(dropped)
      and (@input is :crash or @accepts() or @now >= dropped.lapses_at))
}

// It notes when a steady studio last said that it's ready, and only forgets that in a crash.
spec fn TransmitterStep.notes_a_ready_studio(self) -> Bool {
  noted = @after.ready_studios.ready_at
  if @readiness_heard() is some(:ready | :electable) { return noted == @now }
  if @input is :crash { noted is none } else { noted == @before.ready_studios.ready_at }
}

spec fn TransmitterStep.notes_an_electable_studio(self) -> Bool {
  noted = @after.ready_studios.electable_at
  if @readiness_heard() is some(:electable) { return noted == @now }
  if @input is :crash { noted is none } else { noted == @before.ready_studios.electable_at }
}

// A running transmitter answers each poll and command with what's on air, and sends nothing else.
spec fn TransmitterStep.answers_with_what_is_on_air(self) -> Bool {
  if @after.air != :off and @input is :receive(message) and time_asked(message) is some(time) {
    return @response.outbox is [answer]
      and answer.to == message.from
      and answer.body is :report(report)
      and (report.asked_at, report.term, report.air) == (time, @after.term(), @after.air)
      and (not report.is_passed_over or @after.may_pass_over(message.from, @now))
  }

  @response.outbox.is_empty()
}

// Returns when a poll or a command was sent, or none for any other message.
spec fn time_asked(message: Message) -> Duration? {
  match message.body {
    :poll(poll) => poll.asked_at
    :feed(command) => command.sent_at
    else => none
  }
}

// After a sign-off, it reports a ready studio just if one has polled within half a timeout.
spec fn TransmitterStep.reports_who_spoke_up(self) -> Bool {
  if @after.air is not :ended(_) { return true }
  [Message { body: :report(report), .. }] = @response.outbox else return true
  timeout = @before.station.timeout
  (report.readiest_studio != :unready)
    == (@after.ready_until() is some(until) and until - @now > timeout - timeout / 2)
}
