// What the transmitter learns from a node's poll, and what it reports back.
part of transmitter

fn Transmitter.hear_poll(edit self, from: Id, poll: Poll, now: Duration) {
  if @air is :off { return }

  // This comes first, since the poll may be the one that makes its studio unsteady.
  @probation.hear_poll(from, poll, @term(), now)
  if @is_steady_studio(from, now) {
    @ready_studios.hear(poll.readiness, now)
  } else if @air is not :playing(_) {
    @time_wait_for_air(from, poll, now)
  }
}

fn Transmitter.is_steady_studio(self, id: Id, now: Duration) -> Bool {
  @station.is_studio(id) and not @probation.is_unsteady(id, now)
}

// An unsteady studio and the fallback player each have to wait before they fill dead air.
fn Transmitter.time_wait_for_air(edit self, from: Id, poll: Poll, now: Duration) {
  if @station.is_studio(from) {
    @probation.begin_trial_if_due(from, now)
  } else {
    @resume_wait.hear_poll(poll, @ready_studios, now)
  }
}

// This runs for every poll and command, and is measurably faster inline.
inline fn Transmitter.answer(self, to: Id, asked_at: Duration, now: Duration) -> List<Message> {
  report = @report(to, asked_at, now) else return []
  [Message { from: @station.transmitter(), to, body: :report(report) }]
}

// Returns the answer to a poll or a command, or none if the transmitter is down.
fn Transmitter.report(self, to: Id, asked_at: Duration, now: Duration) -> Report? {
  if @air is :off { return none }
  Report {
    asked_at,
    term: @term(),
    air: @air,
    readiest_studio: @readiest_studio(now),
    is_anyone_waiting: @resume_wait.comeback is not none or @is_keeping_a_studio_waiting(now),
    wait_began: @resume_wait.comeback?.began,
    is_passed_over: @passes_over(to, now),
  }
}

fn Transmitter.is_keeping_a_studio_waiting(self, now: Duration) -> Bool {
  @air is not :playing(_) and @probation.is_passing_anyone_over(now)
}

// After a sign-off, only the latest polls count, since the studio that ended its show was ready a
// moment ago, and another may have just crashed.
fn Transmitter.readiest_studio(self, now: Duration) -> Readiness {
  if @air is :ended(_) {
    return if @ready_studios.has_just_spoken_up(now) { :ready } else { :unready }
  }

  if @ready_studios.has_electable(now) { return :electable }
  if @ready_studios.has_ready(now) { :ready } else { :unready }
}
