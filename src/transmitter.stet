// The transmitter's rules for accepting commands.
import ./messages { Air, Command, Report }
import ./station { Id, Station, Term }

pub type Verdict =
  | accepted
  | older_term  // A newer term has been accepted.
  // The term belongs to another source. Nodes that follow the rules never cause this.
  | rival_source
  | out_of_date  // It repeats the last command, or was overtaken by it.
  | held_back    // The fallback player is back from an outage, and a ready studio may be too.
  | unheard      // The transmitter is down.

// The fallback player has polled at least once a timeout since `began`, which is by its own clock.
// A ready studio is remembered for all of that time, so that a second outage doesn't hide it.
data Comeback { began: Duration, lapses_at: Duration, had_ready_studio: Bool }

pub type Transmitter {
  station: Station,
  // The last command that was accepted. It's saved before it takes effect, and is all that survives
  // a crash.
  pub readonly latest: Command? = none,
  pub readonly air: Air = :dead,
  dead_at: Duration = 0s,
  ready_until: Duration = 0s,  // A ready studio polled it a timeout before this.
  restarted_at: Duration = 0s,
  comeback: Comeback? = none,  // This is only kept while nothing is playing.
}
  // The term never goes back, even in a crash.
  claim every method { @term() >= (old self).term() }

  // What's on air is the last command that was accepted.
  claim if @air is :playing(show) { @latest == show }

pub fn Transmitter.new(station: Station) -> Transmitter { Transmitter { station } }

pub fn Transmitter.term(self) -> Term { @latest?.term else 0 }

fn Transmitter.judge(self, command: Command, now: Duration) -> Verdict {
  if @air is :off { return :unheard }
  latest = @latest else return :accepted
  if command.term > latest.term { return :accepted }
  if command.term < latest.term { return :older_term }
  if command.source != latest.source { return :rival_source }
  if command.sent_at <= latest.sent_at { return :out_of_date }
  if @holds_back(command, now) { :held_back } else { :accepted }
}

// The fallback player needs no election to resume, so its roll call doesn't stop it. It waits here
// for long enough that any ready studio would have polled. If one has, it waits for long enough to
// elect one, even after a split vote.
fn Transmitter.holds_back(self, command: Command, now: Duration) -> Bool {
  if @air is :playing(_) or command.source != @station.fallback() { return false }
  comeback = @comeback else return true
  waited = min(command.sent_at - comeback.began, now - @restarted_at)
  time_to_poll = @station.beat() * 2
  time_to_elect = @station.loyalty() + @station.head_start()
  waited < if @may_have_ready_studio(now) { time_to_elect } else { time_to_poll }
}

fn Transmitter.may_have_ready_studio(self, now: Duration) -> Bool {
  now < @ready_until or (@comeback is some(comeback) and comeback.had_ready_studio)
}

pub fn Transmitter.obey(edit self, command: Command, now: Duration) -> Verdict {
  // An older term is always rejected, and a running transmitter always accepts a newer one.
  claim if command.term < (old self).term() { result != :accepted }
  claim if command.term > (old self).term() and old @air != :off { result == :accepted }

  // A command is only held back if it would put the fallback player back on air.
  claim if result == :held_back {
    command.source == @station.studios and (old @air) is not :playing(_)
  }

  // The source can't change within a term.
  claim if result == :accepted and old @latest is some(before) and before.term == command.term {
    before.source == command.source
  }

  // An accepted command goes on air, and a rejected one changes nothing.
  claim if result == :accepted {
    @air == :playing(command) and @term() == command.term
  } else {
    identical(self, old self)
  }

  verdict = @judge(command, now)
  if verdict is :accepted {
    @latest = command
    @air = :playing(command)
    @dead_at = now + @station.timeout
    @comeback = none
  }

  verdict
}

pub fn Transmitter.hear_poll(
  edit self,
  from: Id,
  asked_at: Duration,
  is_ready: Bool,
  now: Duration,
) {
  if @air is :off { return }
  lapses_at = now + @station.timeout
  if @station.is_studio(from) {
    if is_ready { @ready_until = lapses_at }
  } else if @air is not :playing(_) {
    @comeback = Comeback {
      began: @comeback?.began else asked_at,
      lapses_at,
      had_ready_studio: @may_have_ready_studio(now),
    }
  }
}

// Returns the answer to a poll or a command, or none if the transmitter is down.
pub fn Transmitter.report(self, asked_at: Duration, now: Duration) -> Report? {
  if @air is :off { return none }
  Report { asked_at, term: @term(), air: @air, has_ready_studio: now < @ready_until }
}

pub fn Transmitter.beat(edit self, now: Duration) {
  if @air is not :off and now >= @dead_at { @air = :dead }
  if @comeback is some(comeback) and now >= comeback.lapses_at { @comeback = none }
}

pub fn Transmitter.crash(edit self) {
  self = Transmitter { station: @station, latest: @latest, air: :off }
}

// The last source gets a timeout to resume, so that the transmitter's own outage doesn't end a
// show.
pub fn Transmitter.restart(edit self, now: Duration) {
  if @air is not :off { return }
  @air = :resuming
  @restarted_at = now
  @dead_at = now + @station.timeout
}
