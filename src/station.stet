// The machines of one station and their timeouts, which all of them are configured with.

// The studios are numbered from 0, in order of precedence. The fallback player follows them, and
// the transmitter is last. The studios and the fallback player are the nodes, and each has a vote.
pub type Id = Size

// Elections are numbered from 1, so 0 means that there hasn't been one.
pub type Term = Int where it >= 0

pub const min_timeout = 10ms

pub data Station { studios: Size, timeout: Duration = 1s }
  where studios >= 1, timeout >= min_timeout

pub fn Station.fallback(self) -> Id { @studios }
pub fn Station.transmitter(self) -> Id { @studios + 1 }
pub fn Station.voters(self) -> Size { @studios + 1 }
pub fn Station.machines(self) -> Size { @studios + 2 }
pub fn Station.is_studio(self, id: Id) -> Bool { id < @studios }

// How often a machine acts by itself. Whatever it's waiting for, it asks for again on each beat, so
// it has ten tries before a timeout.
pub fn Station.beat(self) -> Duration { @timeout / 10 }

// How long a voter refuses other candidates after it votes. Its candidate has a timeout to win and
// another to get on air, and a rival that won the next term meanwhile would cut into the new show.
pub fn Station.loyalty(self) -> Duration { @timeout * 2 }

// How long a studio sees the air open before it stands. The studios take turns within one timeout,
// so that they seldom split the vote.
pub fn Station.turn_of(self, studio: Id) -> Duration { @timeout / @studios * studio }

// How long the studios have before the fallback player. It covers a voter's loyalty, or a restarted
// transmitter's wait and then the last studio's turn, with a timeout to spare.
pub fn Station.head_start(self) -> Duration { @timeout * 3 }

// How long the fallback player listens for a ready studio, which would poll five times in it. After
// a sign-off, that leaves time to hear of it and be elected, all within a timeout.
pub fn Station.time_to_speak_up(self) -> Duration { @timeout / 2 }

// How long the fallback player waits to resume, so that any ready studio would have polled.
pub fn Station.time_to_poll(self) -> Duration { @beat() * 2 }

// How long it waits to resume if one has. That's enough to elect it, even after a split vote.
pub fn Station.time_to_elect(self) -> Duration { @loyalty() + @head_start() }

// How long the fallback player waits for a studio that could be elected. It covers two other
// studios that stand first and fail. It has to end, since the studio may still never win.
pub fn Station.patience(self) -> Duration { @timeout * 12 }

// How long the fallback player waits in all, through outages that recur, before it's overdue.
pub fn Station.longest_vigil(self) -> Duration { @timeout * 12 }

// How much of an outage counts towards that, so that a studio that's back from a long one still has
// time.
pub fn Station.counted_outage(self) -> Duration { @timeout * 3 }

// How long the fallback player has to be on air without a break, for the outages to be over.
pub fn Station.calm_spell(self) -> Duration { @timeout * 20 }

// How long a studio counts as electable after its poll says so. If another studio stands, its
// voters miss this one's roll call for a timeout.
pub fn Station.electable_lasts(self) -> Duration { @timeout * 2 }

// How long a studio that keeps failing has to go without a fault. That leaves time for its turn and
// an election within twenty timeouts.
pub fn Station.time_to_recover(self) -> Duration { @timeout * 16 }

// How long a lost term is held against a studio. That's less than for its other faults, since it
// may be only a split vote just after the studio has recovered.
pub fn Station.lost_term_lasts(self) -> Duration { @timeout * 12 }

// How long the transmitter counts on a steady source to stand in for an unsteady studio, after it
// last fed or said that it's electable.
pub fn Station.stand_in_lasts(self) -> Duration { @timeout * 2 }

// How long an unsteady studio is passed over as a trial. A stand-in may need the votes that it had,
// so this has to be at least their loyalty.
pub fn Station.trial_length(self) -> Duration { @timeout * 2 }

// How long after one trial began the next is due.
pub fn Station.trial_interval(self) -> Duration { @timeout * 12 }

// How long a node puts off its turn after a request for votes from a candidate with precedence. The
// fallback player's turn is long already, and the candidate may be one that can't win or can't
// feed.
pub fn Station.wait_to_yield(self, id: Id) -> Duration {
  if @is_studio(id) { @loyalty() } else { @timeout }
}

// `backers` has an item for each voter, so that a repeated message can't count twice.
pub fn is_majority(backers: [Bool]) -> Bool { backers.count(backs => backs) * 2 > backers.size }

expect is_majority([true, false, true])
expect not is_majority([true, false, true, false])
