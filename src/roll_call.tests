// Four studios and the fallback player vote, so two studios complete its majority.
const five_voters = Station { studios: 4 }
const fallback_id = 4
const enough: List<Id> = [0, 1, 5]

// Calls the roll on each of these beats, with the same answers each time.
fn RollCall.call_on(edit self, first_beat: Int, last_beat: Int, answers: [Id]) {
  for beat in first_beat..=last_beat {
    @call(beat * 100ms)
    for id in answers { @hear(id, beat * 100ms) }
  }
}

test "a call is met by the transmitter and a majority, whichever voters are in it" {
  var roll_call = RollCall(fallback_id, five_voters)
  roll_call.call_on(0, 14, enough)
  roll_call.call_on(15, 30, [2, 3, 5])
  expect not roll_call.has_held(3s, 2.9s)
  expect roll_call.has_held(3s, 3s)
}

test "one missed call starts a roll call's span again, unless its answers were only late" {
  too_few: List<Id> = if each(true, false) { [0, 0, 5] } else { [0, 1, 2, 3] }
  var roll_call = RollCall(fallback_id, five_voters)
  roll_call.call_on(0, 28, enough)
  roll_call.call_on(29, 29, too_few)
  roll_call.call_on(30, 59, enough)
  expect not roll_call.has_held(3s, 5.9s)

  for id in enough { roll_call.hear(id, 2.9s) }
  expect roll_call.has_held(3s, 5.9s)
}

test "missed calls are put down to loss once the transmitter's answers have flickered twice" {
  (missed, is_loss) = each(
    ([2, 26, 28, 29], false),  // The last three might only be late.
    ([2, 3, 6, 7], false),
    ([2, 6, 7, 12], true),
    ([2, 3, 5, 12], true),
  )

  var roll_call = RollCall(fallback_id, five_voters)
  for beat in 0..=30 {
    roll_call.call_on(beat, beat, if missed.has(beat) { [] } else { enough })
  }

  expect roll_call.has_held(3s, 3s) == is_loss
}

test "a studio's lost answers show loss, but one outage or two longer ones don't" {
  (missed_by_first, missed_by_second, is_loss) = each(
    ([3, 9], [28, 29], true),
    ([3, 28], [5, 29], true),
    ([3, 28], [3, 29], false),
    ([3, 28], [4, 29], false),  // One outage can catch them in different calls.
    ([3, 4], [9, 10], false),
  )

  var roll_call = RollCall(fallback_id, five_voters)
  for beat in 0..=30 {
    answers = enough.filter(
      id => not (id == 0 and missed_by_first.has(beat) or id == 1 and missed_by_second.has(beat))
    )
    roll_call.call_on(beat, beat, answers)
  }

  expect roll_call.has_held(3s, 3s) == is_loss
}

test "a call that's missed as one wait ends isn't a flicker in the next" {
  var roll_call = RollCall(fallback_id, five_voters)
  roll_call.call_on(0, 4, enough)
  roll_call.call_on(5, 5, [5])
  for beat in 100..=140 {
    roll_call.call_on(beat, beat, if beat == 120 { [5] } else { enough })
  }

  expect not roll_call.has_held(3s, 14s)
}

// No call is met, since the machines answer in turn.
fn RollCall.call_with_loss(edit self, first_beat: Int, last_beat: Int) {
  for beat in first_beat..=last_beat { @call_on(beat, beat, [enough[beat % 3]]) }
}

test "on a network that loses messages, an outage of a timeout still starts the span again" {
  var roll_call = RollCall(fallback_id, five_voters)
  roll_call.call_with_loss(0, 50)
  expect roll_call.has_held(3s, 5s)

  roll_call.call_on(51, 59, [])
  roll_call.call_with_loss(60, 92)
  expect not roll_call.has_held(3s, 9.1s)
  expect roll_call.has_held(3s, 9.2s)
}

test "loss in an earlier wait doesn't stand in for calls that were never made" {
  var roll_call = RollCall(fallback_id, five_voters)
  roll_call.call_with_loss(0, 50)
  expect not roll_call.has_held(3s, each(5.1s, 1m))
}

test "a roll call has only held for a span if it was called on each of its beats" (
  was_called: List<Bool>,
  span_beats: u8,
) {
  var roll_call = RollCall(fallback_id, five_voters)
  for beat, is_called in was_called + [true] {
    if is_called { roll_call.call_on(beat, beat, enough) }
  }

  span = Int(span_beats) % 8
  last_beats = was_called.last_items(span)
  expect roll_call.has_held(span * 100ms, was_called.size * 100ms)
    == (last_beats.size == span and not last_beats.has(false))
}

test "a roll call only finds nobody ready if no ready answer came, and no call was missed" {
  var roll_call = RollCall(fallback_id, five_voters)
  roll_call.call_on(0, 7, enough)
  roll_call.hear(2, 200ms, is_ready: true)
  expect not roll_call.found_nobody_ready(500ms, 600ms)
  expect roll_call.found_nobody_ready(500ms, 700ms)

  roll_call.call_with_loss(8, 50)
  expect roll_call.has_held(500ms, 5s) and not roll_call.found_nobody_ready(500ms, 5s)
}
