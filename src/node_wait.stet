// When a node that finds the air open may stand. It canvasses once its turn has come, and the
// fallback player then also needs its roll call to show that the studios have had their chance.
part of node

data Wait {
  turn: Duration = 0s,  // It has to want the air for this long.
  yields: Bool = true,  // A request for votes from a candidate with precedence puts its turn off.
  roll_call: RollCallNeed = :nothing,
}

// What the roll call has to show, over a span that ends with the call that was just answered.
type RollCallNeed = nothing | held_for(Duration) | nobody_ready_for(Duration)

fn Node.wait(self, report: Report, now: Duration) -> Wait {
  if @id == @station.fallback() { @fallback_wait(report, now) } else { @studio_wait(report) }
}

fn Node.studio_wait(self, report: Report) -> Wait {
  if report.air.invites(@id) { return Wait {} }
  usual = @station.turn_of(@id)

  // If the show ended during a handover, its successor has the first half of the studios' turns.
  has_successor = report.air is :ended(show) and show.successor is not none
  Wait { turn: if has_successor { (@station.timeout + usual) / 2 } else { usual } }
}

fn Node.fallback_wait(self, report: Report, now: Duration) -> Wait {
  is_overdue = @vigil.is_overdue() and not @leaves_the_voters_free(now)
  yields = not is_overdue
  if report.air.invites(@id) { return Wait { yields } }

  // After a sign-off, it only has to find that no studio is ready.
  if report.air is :ended(_) {
    return Wait { yields, roll_call: :nobody_ready_for(@station.time_to_speak_up()) }
  }

  // It still needs one met call, or it might be elected time after time as the transmitter is down.
  if is_overdue { return Wait { yields, roll_call: :held_for(0s) } }

  span = match report.readiest_studio {
    :unready => @station.time_to_speak_up()  // A studio that's just back only needs time to poll.
    :ready => @station.head_start()
    :electable => @station.patience()
  }

  Wait { turn: @station.head_start(), roll_call: :held_for(span) }
}

// For a timeout after a vote's loyalty, an overdue fallback player waits as if it weren't overdue.
// Otherwise it could keep the voters to itself, if the fault is its own and it never gets on air.
// But it follows every other try of its own at once, so that they can't keep time with the outages.
fn Node.leaves_the_voters_free(self, now: Duration) -> Bool {
  may_retry_at_once = @ballot.candidate == @id and is_every_other_try(@ballot.term)
  now < @loyal_until + @station.timeout and not may_retry_at_once
}

// Each try in a row is for the next term, so the even terms pick out every other one.
fn is_every_other_try(term: Term) -> Bool { term % 2 == 0 }

fn Node.needs_roll_call(self, now: Duration) -> Bool {
  @report is some(report) and @wait(report, now).roll_call is not :nothing
}

fn Node.may_canvass(self, now: Duration) -> Bool {
  open_since = @open_since else return false
  report = @report else return false
  wait = @wait(report, now)
  began = if wait.yields { max(open_since, @yields_until) } else { open_since }
  now >= began + wait.turn and @wants_air(now) and @would_back(@id, now)
}

// `called_at` is the time of the call that was just answered, if any. A node that needs its roll
// call only stands then, since an endorsement doesn't show whether an outage came just before it.
fn Node.may_stand(self, called_at: Duration?, now: Duration) -> Bool {
  report = @report else return false
  @may_canvass(now) and match @wait(report, now).roll_call {
    :nothing => true
    :held_for(span) => called_at is some(at) and @roll_call.has_held(span, at)
    // A ready studio may be heard by only one of the transmitter and the fallback player.
    :nobody_ready_for(span) => called_at is some(at)
      and report.readiest_studio is :unready
      and @roll_call.found_nobody_ready(span, at)
  }
}
