const two_studios = Station { studios: 2 }
const fallback_id = 2

fn ready_poll(now: Duration) -> Poll { Poll { asked_at: now, readiness: :ready } }

// Plays the beats from `first` up to `end`. On each, these ready nodes poll over a sound link.
fn Probation.play(edit self, first: Int, end: Int, heard: [Id]) {
  for beat in first..end {
    now = beat * 100ms
    for id in heard { @hear_poll(id, ready_poll(now), 0, now) }
    @beat(now)
  }
}

// Plays ten seconds, in which studio 0 is silent for the last 1.5s of every 2.5s.
fn after_four_silences(others: [Id]) -> Probation {
  var probation = Probation(two_studios, 0s)
  for start in 0..100 by 25 {
    expect not probation.is_unsteady(0, start * 100ms)
    probation.play(start, start + 10, others + [0])
    probation.play(start + 10, start + 25, others)
  }

  probation
}

test "four silences make a studio unsteady, if another source was heard meanwhile" {
  expect after_four_silences([each(1, fallback_id)]).is_unsteady(0, 10s)
  expect not after_four_silences([]).is_unsteady(0, 10s)
}

test "a studio is steady sixteen timeouts after its last fault, even if the transmitter restarts" {
  var probation = after_four_silences([fallback_id])
  if each(true, false) { probation.restart(10s) }
  probation.play(100, 259, [0, fallback_id])
  expect probation.is_unsteady(0, 25.8s) and not probation.is_unsteady(0, 25.9s)

  // Its old strikes are gone.
  probation.play(259, 280, [fallback_id])
  expect not probation.is_unsteady(0, 28s)
}

test "a studio that stays away neither gains strikes nor loses them" {
  var once = Probation(two_studios, 0s), often = after_four_silences([fallback_id])
  for start in 100..1000 by 50 {
    once.restart(start * 100ms)
    once.play(start, start + 50, [fallback_id])
    often.play(start, start + 50, [fallback_id])
  }

  expect not once.is_unsteady(0, 100s) and often.is_unsteady(0, 100s)
}

test "each lost term is one strike, unless it or a newer one got on air" {
  (terms, newest_term, is_unsteady) =
    each(([1, 2, 3, 4], 0, true), ([1, 2, 3, 3], 0, false), ([1, 2, 3, 4], 1, false))
  var probation = Probation(two_studios, 0s)
  probation.play(0, 10, [0, fallback_id])
  for index, lost_term in terms {
    now = 1s + index * 1ms
    probation.hear_poll(0, Poll { ..ready_poll(now), lost_term }, newest_term, now)
  }

  expect probation.is_unsteady(0, 1.1s) == is_unsteady
}

test "with no stand-in, an unsteady studio is passed over for two timeouts in twelve" {
  var probation = after_four_silences([fallback_id])
  probation.begin_trial_if_due(0, 10s)
  expect [11.9s, 12s, 21.9s, 22s].map(now => probation.passes_over(0, now))
    == [true, false, false, true]

  probation.hear_stand_in(0, 15s)
  expect not probation.passes_over(0, 15s)
  probation.hear_stand_in(fallback_id, 15s)
  expect probation.passes_over(0, 16.9s) and not probation.passes_over(1, 16.9s)
}

test "a studio's own clear polls don't make it to blame" {
  var probation = Probation(two_studios, 0s)
  probation.play(0, 10, if each(true, false) { [0, fallback_id] } else { [fallback_id, 0] })
  expect probation.is_to_blame(0, 1s)
  probation.play(10, 20, [0])
  expect not probation.is_to_blame(0, 2s) and probation.is_to_blame(1, 2s)
}
