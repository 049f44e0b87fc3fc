// The transmitter's rules for accepting commands. transmitter_polls.stet hears and answers the
// nodes' polls, and transmitter_rules.stet has what's claimed of each step.
part transmitter_polls, transmitter_rules

import ./messages { Air, Command, Message, Poll, Readiness, Report }
import ./node { Input }
import ./probation { Probation }
import ./ready_studios { ReadyStudios }
import ./resume_wait { ResumeWait }
import ./station { Id, Station, Term }

pub type Verdict =
  | accepted
  | older_term  // A newer term has been accepted.
  | signed_off  // The term's show is over, and its sign-off overtook this command.
  | cuts_in     // The term is newer, but another studio is on air and isn't handing over to it.
  // The term belongs to another source. Nodes that follow the rules never cause this.
  | rival_source
  | out_of_date  // It repeats the last command, or was overtaken by it.
  | held_back    // The fallback player is back from an outage, and a ready studio may be too.
  | passed_over  // The studio keeps failing, and another source may take its place.
  | unheard      // The transmitter is down.

pub type Transmitter {
  station: Station,
  // The last command that was accepted. It's saved before it takes effect.
  pub readonly latest: Command? = none,
  // Only these, `latest` and the strikes survive a crash.
  pub readonly heard_sign_offs: Set<Term> = Set(),
  pub readonly air: Air = :dead,
  dead_at: Duration = 0s,
  ready_studios: ReadyStudios,
  resume_wait: ResumeWait,
  probation: Probation,
}
  // The term never goes back, even in a crash.
  claim every method { @term() >= (old self).term() }

  claim every method { @station == old @station }
  claim @ready_studios.station == @station and @resume_wait.station == @station

  // What's on air is the last command that was accepted.
  claim if @air is :playing(show) | :ended(show) { @latest == show }

  // A show that has signed off is never on air.
  claim if @air is :playing(show) { not @heard_sign_offs.has(show.term) }

pub fn Transmitter.new(station: Station) -> Transmitter {
  claim result.latest is none and result.heard_sign_offs.is_empty()
  claim result.resume_wait.comeback is none and result.resume_wait.restarted_at == 0s
  claim result.ready_studios.electable_at is none

  Transmitter {
    station,
    ready_studios: ReadyStudios(station),
    resume_wait: ResumeWait(station),
    probation: Probation(station, 0s),
  }
}

pub fn Transmitter.term(self) -> Term { @latest?.term else 0 }

// `verdict` is there if the input was a command.
pub data Response { outbox: List<Message> = [], verdict: Verdict? = none }

pub fn Transmitter.step(edit self, input: Input, now: Duration) -> Response {
  // It accepts the commands that it should, and nothing changes the air without cause.
  claim step_of(old self, input, now, self, result).guards_the_air()

  // The fallback player doesn't resume ahead of a ready studio, but its wait does run out.
  claim step_of(old self, input, now, self, result).times_the_wait_to_resume()

  // It tells each node that asks what's on air.
  claim step_of(old self, input, now, self, result).reports_truly()

  match input {
    :beat => @beat(now)
    :crash => @crash()
    :restart => @restart(now)
    :set_ready(_) | :hand_over(_) => panic("only a node can have a show")
    :receive(message) => match message.body {
      :poll(poll) => {
        @hear_poll(message.from, poll, now)
        return Response { outbox: @answer(message.from, poll.asked_at, now) }
      }
      :feed(command) => {
        verdict = @obey(command, now)
        if verdict is :accepted | :held_back { @probation.hear_stand_in(command.source, now) }
        return Response { outbox: @answer(message.from, command.sent_at, now), verdict }
      }
      :sign_off(term) => @hear_sign_off(term)
      else => {}
    }
  }

  Response {}
}

fn Transmitter.judge(self, command: Command, now: Duration) -> Verdict {
  if @air is :off { return :unheard }
  if command.term < @term() { return :older_term }
  if @heard_sign_offs.has(command.term) { return :signed_off }
  if @passes_over(command.source, now) { return :passed_over }
  latest = @latest else return :accepted
  if command.term > latest.term {
    return if @would_cut_in(command) { :cuts_in } else { :accepted }
  }

  if command.source != latest.source { return :rival_source }
  if command.sent_at <= latest.sent_at { return :out_of_date }
  if @holds_back(command, now) { :held_back } else { :accepted }
}

// A studio that's on air stays on, however unsteady it is.
fn Transmitter.passes_over(self, id: Id, now: Duration) -> Bool {
  @station.is_studio(id)
    and @probation.passes_over(id, now)
    and not (@air is :playing(show) and show.source == id)
}

// The air was open when the winner stood, but a show may have resumed since, or a handover been
// called off. Only the transmitter knows that in time.
fn Transmitter.would_cut_in(self, command: Command) -> Bool {
  @air is :playing(show)
    and show.source != command.source
    and not @air.is_open_to(command.source, @station)
}

// Only the fallback player waits, and only to resume.
fn Transmitter.holds_back(self, command: Command, now: Duration) -> Bool {
  command.source == @station.fallback()
    and @air is not :playing(_)
    and @resume_wait.holds_back(command, @ready_studios, now)
}

fn Transmitter.obey(edit self, command: Command, now: Duration) -> Verdict {
  // An older term is always rejected. A running transmitter accepts a newer one if there's room,
  // unless it has signed off or is passed over.
  claim if command.term < (old self).term() { result != :accepted }
  claim if command.term > (old self).term() and old @air != :off {
    (result == :accepted)
      == ((old self).has_room_for(command.source)
        and not (old @heard_sign_offs).has(command.term)
        and not (old self).passes_over(command.source, now))
  }

  // A command is only held back if it would put the fallback player back on air.
  claim if result == :held_back {
    command.source == @station.studios and (old @air) is not :playing(_)
  }

  // The source can't change within a term.
  claim if result == :accepted and old @latest is some(before) and before.term == command.term {
    before.source == command.source
  }

  // An accepted command goes on air, and a rejected one changes nothing.
  claim if result == :accepted {
    @air == :playing(command) and @term() == command.term
  } else {
    identical(self, old self)
  }

  verdict = @judge(command, now)
  if verdict is :accepted {
    @latest = command
    @air = :playing(command)
    @dead_at = now + @station.timeout
    @resume_wait.end()
  }

  verdict
}

// The term is kept even if it isn't on air, since its first command may still be on its way.
fn Transmitter.hear_sign_off(edit self, term: Term) {
  if @air is :off { return }
  _ = @heard_sign_offs.add(term)
  if @air is :playing(show) and show.term == term { @air = :ended(show) }
}

fn Transmitter.beat(edit self, now: Duration) {
  if @air is not :off {
    @probation.beat(now)
    if now >= @dead_at {
      if @air is :playing(show) { @probation.note_dead_show(show.source, now) }
      @air = :dead
    }
  }

  @resume_wait.beat(now)
}

fn Transmitter.crash(edit self) {
  self = Transmitter {
    station: @station,
    latest: @latest,
    heard_sign_offs: @heard_sign_offs,
    air: :off,
    ready_studios: ReadyStudios(@station),
    resume_wait: ResumeWait(@station),
    probation: @probation,
  }
}

// The last source gets a timeout to resume, so that the transmitter's own outage doesn't end a
// show.
fn Transmitter.restart(edit self, now: Duration) {
  if @air is not :off { return }
  @air = :resuming
  @resume_wait.restart(now)
  @probation.restart(now)
  @dead_at = now + @station.timeout
}
