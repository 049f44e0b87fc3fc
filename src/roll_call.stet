// How the fallback player knows that the studios have had their chance. While it waits for the air,
// it calls the roll on each beat. A call is met if the transmitter and a majority answer it, so a
// run of met calls is a time in which a studio that's as well connected could have been elected.
//
// One missed call may be a short outage, so it ends the run. On a network that loses messages, no
// run might ever be long enough, so there it only takes being in touch.
import ./station { Id, Station }

// Loss makes answers come and go from one call to the next, which an outage does once at most.
const flickers_that_mean_loss = 2
const remembered_timeouts = 20

data Call { at: Duration, answered: Set<Id> }

pub type RollCall {
  station: Station,
  calls: List<Call> = [],  // The oldest is first.
  // It's in touch if the last timeout's answers, taken together, would meet a call.
  in_touch_since: Duration = 0s,
}

pub fn RollCall.new(station: Station) -> RollCall { RollCall { station } }

pub fn RollCall.call(edit self, now: Duration) {
  @calls.retain(call => now - call.at <= @station.timeout * remembered_timeouts)

  var answered = Set<Id>()
  for call in @calls[@first_open(now)..] { answered.add_all(call.answered) }
  if not @is_enough(answered) { @in_touch_since = now }

  @calls.push(Call { at: now, answered: Set.of([@station.fallback()]) })
}

pub fn RollCall.hear(edit self, from: Id, called_at: Duration) {
  edit call = @calls.last_where(each_call => each_call.at == called_at) else return
  _ = call.answered.add(from)
}

// Whether the transmitter and a majority were there for all of the `span` that ends with the call
// at `until`.
pub fn RollCall.has_held(self, span: Duration, until: Duration) -> Bool {
  for call in reverse @calls {
    if call.at > until { continue }
    if not @is_enough(call.answered) { break }
    if until - call.at >= span { return true }
  }

  until - @in_touch_since >= span and @is_lossy(until)
}

// The transmitter has to answer, but has no vote.
fn RollCall.is_enough(self, answered: Set<Id>) -> Bool {
  answered.has(@station.transmitter()) and (answered.size - 1) * 2 > @station.voters()
}

// A flicker is a call that the transmitter answered between two that it missed, or the reverse. The
// last timeout's calls are left out, since they may still be answered.
fn RollCall.is_lossy(self, now: Duration) -> Bool {
  closed = @calls[..@first_open(now)]
  answers = closed.map(call => call.answered.has(@station.transmitter()))
  var flickers = 0
  for last in 2..answers.size {
    if answers[last - 2] == answers[last] and answers[last - 1] != answers[last] { flickers += 1 }
  }

  flickers >= flickers_that_mean_loss
}

fn RollCall.first_open(self, now: Duration) -> Size {
  @calls.partition_point(call => now - call.at > @station.timeout)
}
