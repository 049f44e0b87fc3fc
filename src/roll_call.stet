// How the fallback player knows that the studios have had their chance. While it waits for the air,
// it calls the roll on each beat. A call is met if the transmitter and a majority answer it, so a
// run of met calls is a time in which a studio that's as well connected could have been elected.
//
// One missed call may be a short outage, so it ends the run. On a network that loses messages, no
// run might ever be long enough, so there the roll only has to be loosely met. That means that the
// last timeout's answers, taken together, would meet a call.
//
// A studio that's kept waiting calls the roll too, to show that it's worth waiting for.
import ./station { Id, Station }

const remembered_timeouts = 20

data Call { at: Duration, answered: Set<Id>, found_ready: Bool = false }

pub type RollCall {
  caller: Id,
  station: Station,
  calls: List<Call> = [],  // The oldest is first.
  loosely_met_since: Duration = 0s,
  is_lossy: Bool = false,  // This is only looked for while the roll is loosely met.
}

pub fn RollCall.new(caller: Id, station: Station) -> RollCall { RollCall { caller, station } }

pub fn RollCall.call(edit self, now: Duration) {
  @calls.retain(call => now - call.at <= @station.timeout * remembered_timeouts)

  var answered = Set<Id>()
  for call in @calls[@first_open(now)..] { answered.add_all(call.answered) }
  is_loosely_met = @is_enough(answered)
  if not is_loosely_met { @loosely_met_since = now }
  @is_lossy = is_loosely_met and @shows_loss(now)

  @calls.push(Call { at: now, answered: Set.of([@caller]) })
}

pub fn RollCall.hear(edit self, from: Id, called_at: Duration, is_ready: Bool = false) {
  edit call = @calls.last_where(each_call => each_call.at == called_at) else return
  _ = call.answered.add(from)
  if is_ready { call.found_ready = true }
}

// Whether the transmitter and a majority were there for all of the `span` that ends with the call
// at `until`.
pub fn RollCall.has_held(self, span: Duration, until: Duration) -> Bool {
  @was_always_met(span, until)
    or (@is_lossy and until - @loosely_met_since >= span and @calls.any(call => call.at == until))
}

// Whether every call of that span was met, and nobody that answered was ready. Loss could hide a
// ready studio from a short span, so there's no allowance for it.
pub fn RollCall.found_nobody_ready(self, span: Duration, until: Duration) -> Bool {
  @was_always_met(span, until)
    and not @calls.any(call => call.found_ready and until - call.at < span)
}

// A beat on which the roll wasn't called counts as a missed call.
fn RollCall.was_always_met(self, span: Duration, until: Duration) -> Bool {
  @run_began(until) is some(since) and until - since >= span
}

// Returns when the run of met calls began that ends with the call at `until`, if that was met.
fn RollCall.run_began(self, until: Duration) -> Duration? {
  last = try @calls.find_last_where(call => call.at == until)
  var since: Duration? = none
  for call in reverse @calls[..last + 1] {
    if (since else until) - call.at >= @station.beat() * 2 or not @is_enough(call.answered) {
      break
    }

    since = call.at
  }

  since
}

// Returns when the latest run of met calls began, unless it ended over a timeout ago.
pub fn RollCall.latest_run_began(self, now: Duration) -> Duration? {
  latest = try @calls[@first_open(now)..].last_where(call => @is_enough(call.answered))
  @run_began(latest.at)
}

pub fn RollCall.was_met_since(self, time: Duration) -> Bool {
  @calls.any(call => call.at >= time and @is_enough(call.answered))
}

// The transmitter has to answer, but has no vote.
fn RollCall.is_enough(self, answered: Set<Id>) -> Bool {
  answered.has(@station.transmitter()) and (answered.size - 1) * 2 > @station.voters()
}

// Loss makes answers flicker again and again. One outage does that once at most, though it may
// catch one machine in one call and another in the next. The last timeout's calls are left out,
// since they may still be answered.
fn RollCall.shows_loss(self, now: Duration) -> Bool {
  closed = @calls[..@first_open(now)]
  var first_flicker: Int? = none
  for middle in 1..closed.size - 1 {
    if not @is_flicker(closed[middle - 1], closed[middle], closed[middle + 1]) { continue }
    first = first_flicker else middle
    if middle - first >= 2 { return true }
    first_flicker = first
  }

  false
}

// A flicker is a call that a machine missed between two that it answered, or for the transmitter,
// the reverse too. Every machine counts, since a loss that can end a run has to count as loss.
fn RollCall.is_flicker(self, before: Call, call: Call, after: Call) -> Bool {
  // The roll isn't called during a show, and voters miss the last calls before one.
  if after.at - before.at >= @station.beat() * 3 { return false }

  transmitter = @station.transmitter()
  is_lone_answer = call.answered.has(transmitter)
    and not (before.answered.has(transmitter) or after.answered.has(transmitter))
  is_lone_answer or before.answered.any(id => after.answered.has(id) and not call.answered.has(id))
}

fn RollCall.first_open(self, now: Duration) -> Size {
  @calls.partition_point(call => now - call.at > @station.timeout)
}
