const show = Command { term: 2, source: 1, sent_at: 5s }

fn carrying_show() -> Transmitter {
  var transmitter = Transmitter(Station { studios: 2 })
  expect transmitter.obey(show, 5s) == :accepted
  transmitter
}

test "only a newer term, or a later command from the same source, is accepted" {
  (command, verdict) = each(
    (Command { term: 3, source: 1, sent_at: 1s }, Verdict.accepted),
    (Command { term: 3, source: 0, sent_at: 1s }, Verdict.cuts_in),
    (Command { ..show, sent_at: 6s }, Verdict.accepted),
    (Command { term: 1, source: 0, sent_at: 6s }, Verdict.older_term),
    (Command { term: 1, source: 1, sent_at: 6s }, Verdict.older_term),
    (Command { term: 2, source: 0, sent_at: 6s }, Verdict.rival_source),
    (show, Verdict.out_of_date),
    (Command { ..show, sent_at: 4s }, Verdict.out_of_date),
  )

  var transmitter = carrying_show()
  expect transmitter.obey(command, 6s) == verdict
  expect transmitter.air == :playing(if verdict is :accepted { command } else { show })
}

test "another source's newer term is accepted once the show is handed over to it, or gone" {
  var transmitter = carrying_show()
  if each(true, false) {
    _ = transmitter.obey(Command { ..show, sent_at: 6s, successor: 0 }, 6s)
    expect transmitter.obey(Command { term: 3, source: fallback_id, sent_at: 6s }, 6s) == :cuts_in
  } else {
    transmitter.beat(6s)
  }

  expect transmitter.obey(Command { term: 3, source: 0, sent_at: 1s }, 6s) == :accepted
}

test "the air is dead after a timeout, which a repeated command doesn't put off" {
  var transmitter = carrying_show()
  _ = transmitter.obey(show, 5.9s)
  transmitter.beat(5.999s)
  expect transmitter.air == :playing(show)
  transmitter.beat(6s)
  expect transmitter.report(0, 5.5s, 6s) == Report { asked_at: 5.5s, term: 2, air: :dead }
  expect transmitter.obey(Command { term: 1, source: 0, sent_at: 7s }, 7s) == :older_term
}

test "a restarted transmitter still rejects older terms, and waits for its last source" {
  var transmitter = carrying_show()
  transmitter.crash()
  transmitter.beat(7s)
  expect transmitter.report(0, 7s, 7s) is none
  expect transmitter.obey(Command { ..show, term: 3 }, 7s) == :unheard

  transmitter.restart(8s)
  expect transmitter.obey(Command { term: 1, source: 0, sent_at: 8s }, 8s) == :older_term
  transmitter.beat(8.9s)
  expect transmitter.air == :resuming
  transmitter.beat(9s)
  expect transmitter.air == :dead
}

const fallback_id = 2

// Returns a transmitter that carried the fallback player until it fell silent.
fn after_fallback() -> Transmitter {
  var transmitter = Transmitter(Station { studios: 2 })
  expect transmitter.obey(Command { term: 1, source: fallback_id, sent_at: 0s }, 0s) == :accepted
  transmitter.beat(1s)
  transmitter
}

// From `back_at` on, a studio polls and the fallback player feeds. Returns when it's accepted.
fn Transmitter.resume(edit self, back_at: Duration, readiness: Readiness) -> Duration? {
  for beat in 0..150 {
    now = back_at + beat * 100ms
    @beat(now)
    command = Command { term: 1, source: fallback_id, sent_at: now }
    if @obey(command, now) is :accepted { return now }
    @hear_poll(fallback_id, Poll { asked_at: now, readiness: :ready }, now)
    @hear_poll(0, Poll { asked_at: now, readiness }, now)
  }

  none
}

test "the fallback player resumes after two beats, or later the readier a studio is" {
  (readiness, on_air_at) =
    each((Readiness.unready, 10.2s), (Readiness.ready, 15s), (Readiness.electable, 22s))
  var transmitter = after_fallback()

  // An earlier comeback, which another outage cut short, doesn't count.
  if each(true, false) {
    transmitter.hear_poll(fallback_id, Poll { asked_at: 9s, readiness: :ready }, 9s)
  }

  expect transmitter.resume(10s, readiness) == on_air_at
}

test "a poll that was sent before a restart doesn't shorten the fallback player's wait" {
  var transmitter = after_fallback()
  transmitter.crash()
  transmitter.restart(10s)
  transmitter.hear_poll(fallback_id, Poll { asked_at: 9.8s, readiness: :ready }, 10s)
  expect transmitter.resume(10s, :unready) == 10.2s
}

test "a second outage doesn't hide a ready studio that polled before it" {
  var transmitter = after_fallback()
  transmitter.hear_poll(0, Poll { asked_at: 9s, readiness: :ready }, 9s)
  transmitter.hear_poll(fallback_id, Poll { asked_at: 9.1s, readiness: :ready }, 9.1s)
  expect transmitter.resume(10s, :unready) == 14.1s
}

test "a sign-off silences its own show at once, and no other" {
  var transmitter = carrying_show()
  transmitter.hear_sign_off(each(1, 3))
  expect transmitter.obey(Command { ..show, sent_at: 5.1s }, 5.1s) == :accepted

  transmitter.hear_sign_off(2)
  transmitter.beat(6s)
  expect transmitter.air == :ended(Command { ..show, sent_at: 5.1s })
  transmitter.beat(6.1s)
  expect transmitter.air == :dead
}

test "a command that its sign-off overtook is rejected, even after a restart" {
  var transmitter = carrying_show()
  for term in [2, 3] { transmitter.hear_sign_off(term) }
  if each(true, false) {
    transmitter.crash()
    transmitter.restart(5.1s)
  }

  // Term 3 never got on air.
  expect transmitter.obey(Command { ..show, term: each(2, 3), sent_at: 5.1s }, 5.2s) == :signed_off
  expect transmitter.obey(Command { term: 4, source: 0, sent_at: 5.2s }, 5.2s) == :accepted
}
