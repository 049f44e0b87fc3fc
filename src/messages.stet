// What the machines say to each other. Any message may be lost, late or repeated.
//
// A time in a message is from its first sender's clock, and is only compared with other times from
// that clock.
import ./station { Id, Station, Term }

pub data Message { from: Id, to: Id, body: Body }

pub type Body =
  | poll(Poll)  // A node asks the transmitter what's on air.
  | report(Report)  // The transmitter answers a poll or a command.
  | roll_call(Duration)  // A node asks who can hear it, and says when it asked.
  | present(called_at: Duration, is_ready: Bool)  // A voter answers that call.
  | canvass(Duration)  // A node asks if it would get a vote, and says when its canvass began.
  | endorse(began: Duration, last_voted: Term)  // A voter answers yes. A no is never sent.
  | ask_vote(Term)  // A candidate asks for a vote.
  | vote(Term)  // A voter has saved its vote for the recipient.
  | feed(Command)  // The winner of a term tells the transmitter to carry it.
  | sign_off(Term)  // That winner tells the transmitter that its show is over.

// A ready node is `electable` if the transmitter and a majority have just answered its roll call.
pub type Readiness = unready | ready | electable

pub data Poll {
  asked_at: Duration,
  readiness: Readiness,
  hears_transmitter: Bool = true,  // It was answered in the last timeout, and since it restarted.
  lost_term: Term? = none,         // Its last vote was for itself, and it has given up that term.
}

pub data Command {
  term: Term,
  source: Id,
  sent_at: Duration,
  successor: Id? = none,     // A source names one to invite it to take over.
  is_overdue: Bool = false,  // The fallback player has waited for the studios long enough.
}

pub data Report {
  asked_at: Duration,
  term: Term,  // The newest that the transmitter has accepted.
  air: Air,
  readiest_studio: Readiness = :unready,  // This goes by recent polls.
  // Nothing is playing, and the fallback player or an unsteady studio is waiting to fill the air.
  is_anyone_waiting: Bool = false,
  // The fallback player has been waiting since its poll of that time.
  wait_began: Duration? = none,
  is_passed_over: Bool = false,  // The recipient keeps failing, so the air isn't open to it.
}

pub type Air =
  | off               // The transmitter is down.
  | resuming          // It has just restarted, and is waiting for its last source.
  | playing(Command)  // This is the last command that it accepted.
  // The show has signed off, and this was its last command. The air is silent, and becomes `dead`
  // when it would have anyway.
  | ended(Command)
  | dead  // It has had no command for a timeout.

// Whether `candidate` may be elected to take the air. A studio's show is only open to its
// successor.
pub fn Air.is_open_to(self, candidate: Id, station: Station) -> Bool {
  match self {
    :off | :resuming => false
    :playing(show) =>
      @invites(candidate) or (show.source == station.fallback() and station.is_studio(candidate))
    :ended(_) | :dead => true
  }
}

// An invitation outlasts a sign-off, which may come while the successor is being elected.
pub fn Air.invites(self, candidate: Id) -> Bool {
  self is :playing(show) | :ended(show) and show.successor == candidate
}

// The source and term that are on air, if any.
pub spec fn Air.show(self) -> (Id, Term)? {
  if self is :playing(command) { (command.source, command.term) } else { none }
}
