// The transmitter's rules for accepting commands.
import ./messages { Air, Command, Report }
import ./station { Id, Station, Term }

pub type Verdict =
  | accepted
  | older_term  // A newer term has been accepted.
  // The term belongs to another source. Nodes that follow the rules never cause this.
  | rival_source
  | out_of_date  // It repeats the last command, or was overtaken by it.
  | unheard      // The transmitter is down.

pub type Transmitter {
  station: Station,
  // The last command that was accepted. It's saved before it takes effect, and is all that survives
  // a crash.
  pub readonly latest: Command? = none,
  pub readonly air: Air = :dead,
  dead_at: Duration = 0s,
  ready_until: Duration = 0s,  // A ready studio polled it a timeout before this.
}
  // The term never goes back, even in a crash.
  claim every method { @term() >= (old self).term() }

  // What's on air is the last command that was accepted.
  claim if @air is :playing(show) { @latest == show }

pub fn Transmitter.new(station: Station) -> Transmitter { Transmitter { station } }

pub fn Transmitter.term(self) -> Term { @latest?.term else 0 }

fn Transmitter.judge(self, command: Command) -> Verdict {
  if @air is :off { return :unheard }
  latest = @latest else return :accepted
  if command.term > latest.term { return :accepted }
  if command.term < latest.term { return :older_term }
  if command.source != latest.source { return :rival_source }
  if command.sent_at > latest.sent_at { :accepted } else { :out_of_date }
}

pub fn Transmitter.obey(edit self, command: Command, now: Duration) -> Verdict {
  // An older term is always rejected, and a running transmitter always accepts a newer one.
  claim if command.term < (old self).term() { result != :accepted }
  claim if command.term > (old self).term() and old @air != :off { result == :accepted }

  // The source can't change within a term.
  claim if result == :accepted and old @latest is some(before) and before.term == command.term {
    before.source == command.source
  }

  // An accepted command goes on air, and a rejected one changes nothing.
  claim if result == :accepted {
    @air == :playing(command) and @term() == command.term
  } else {
    identical(self, old self)
  }

  verdict = @judge(command)
  if verdict is :accepted {
    @latest = command
    @air = :playing(command)
    @dead_at = now + @station.timeout
  }

  verdict
}

pub fn Transmitter.hear_poll(edit self, from: Id, is_ready: Bool, now: Duration) {
  if @air is :off { return }
  if is_ready and @station.is_studio(from) { @ready_until = now + @station.timeout }
}

// Returns the answer to a poll or a command, or none if the transmitter is down.
pub fn Transmitter.report(self, asked_at: Duration, now: Duration) -> Report? {
  if @air is :off { return none }
  Report { asked_at, term: @term(), air: @air, has_ready_studio: now < @ready_until }
}

pub fn Transmitter.beat(edit self, now: Duration) {
  if @air is not :off and now >= @dead_at { @air = :dead }
}

pub fn Transmitter.crash(edit self) {
  self = Transmitter { station: @station, latest: @latest, air: :off }
}

// The last source gets a timeout to resume, so that the transmitter's own outage doesn't end a
// show.
pub fn Transmitter.restart(edit self, now: Duration) {
  if @air is not :off { return }
  @air = :resuming
  @dead_at = now + @station.timeout
}
