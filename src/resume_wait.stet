// The fallback player's wait to resume, which the transmitter times. It needs no election to go
// back on air in its old term, so its roll call can't stop it from going ahead of a ready studio.
import ./messages { Command, Poll }
import ./ready_studios { ReadyStudios }
import ./station { Station }

// The fallback player has polled at least once a timeout since `began`, which is by its own clock.
// A ready studio is remembered for all of that time, so that a second outage doesn't hide it.
pub data Comeback { began: Duration, lapses_at: Duration, had_ready_studio: Bool }

pub type ResumeWait {
  pub readonly station: Station,
  // No time counts from before the transmitter's restart.
  pub readonly restarted_at: Duration = 0s,
  pub readonly comeback: Comeback? = none,  // This is only kept while nothing is playing.
}

pub fn ResumeWait.new(station: Station) -> ResumeWait { ResumeWait { station } }

// Whether it's too soon for this command of the fallback player's.
pub fn ResumeWait.holds_back(self, command: Command, studios: ReadyStudios, now: Duration) -> Bool {
  comeback = @comeback else return true

  // Even if it's overdue it waits a little, or it couldn't tell that there was an outage.
  wait = if command.is_overdue {
    @station.time_to_poll()
  } else if studios.has_electable(now) {
    @station.patience()
  } else if @may_have_ready_studio(studios, now) {
    @station.time_to_elect()
  } else {
    @station.time_to_poll()
  }

  min(command.sent_at - comeback.began, now - @restarted_at) < wait
}

fn ResumeWait.may_have_ready_studio(self, studios: ReadyStudios, now: Duration) -> Bool {
  studios.has_ready(now) or (@comeback is some(comeback) and comeback.had_ready_studio)
}

// The fallback player's first poll begins its wait, and later ones keep it going.
pub fn ResumeWait.hear_poll(edit self, poll: Poll, studios: ReadyStudios, now: Duration) {
  @comeback = Comeback {
    began: @comeback?.began else poll.asked_at,
    lapses_at: now + @station.timeout,
    had_ready_studio: @may_have_ready_studio(studios, now),
  }
}

pub fn ResumeWait.beat(edit self, now: Duration) {
  if @comeback is some(comeback) and now >= comeback.lapses_at { @comeback = none }
}

pub fn ResumeWait.end(edit self) { @comeback = none }

pub fn ResumeWait.restart(edit self, now: Duration) { @restarted_at = now }
