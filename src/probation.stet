// How the transmitter keeps a studio that fails again and again from blocking the other sources.
//
// A studio gets a strike when its link to the transmitter fails, when its show goes dead, and
// when it stands for a term and gives up. With enough strikes it's unsteady, until it has gone a
// long time without a fault. An unsteady studio is passed over while a steady source can take its
// place. It's still better than dead air, so with no such stand-in it's only passed over now and
// then, as a trial of whether one comes forward.
import ./messages { Poll }
import ./station { Id, Station, Term }

// One outage can cost a studio its link, its show and an election, so it takes one more than that.
const strike_limit = 4

// A node polls ten times in a timeout, and is heard clearly if this many arrive.
const clear_polls = 7

// A studio that's `deaf` is heard, but doesn't hear the answers. One that's `silent` isn't heard.
table Link | severity: Int {
  sound    | 0
  deaf     | 1
  silent   | 2
}

// A link is one strike as it gets worse, however long it stays so, and a lost term is one too.
data Record {
  strikes: Size = 0,
  cleared_at: Duration = 0s,
  link: Link = :sound,
  lost_term: Term = 0,
}

// A node's latest poll was sent at `asked_at` by its own clock. `recent` has the arrival times of
// its last few that said that it's ready and hears the transmitter.
data Contact { heard_at: Duration, asked_at: Duration? = none, recent: Deque<Duration> = Deque() }

// The node that counts as heard clearly for the longest, and for how long any other does. Each beat
// asks, for every silent studio, whether some other node is heard clearly. These two times answer
// that at once, where a search of the contacts would take quadratic time in a large station.
data Clearest { id: Id = 0, until: Duration = 0s, others_until: Duration = 0s }

fn Clearest.note(edit self, id: Id, until: Duration) {
  if id != @id { @others_until = max(@others_until, min(until, @until)) }
  if until >= @until { self = Clearest { id, until, others_until: @others_until } }
}

fn Clearest.has_other_than(self, id: Id, now: Duration) -> Bool {
  now < if id == @id { @others_until } else { @until }
}

pub type Probation {
  station: Station,
  records: Map<Id, Record> = Map(),  // Only these survive a crash.
  contacts: List<Contact>,           // There's one for each node.
  stand_in_until: Duration = 0s,     // A steady source is feeding, or could be elected.
  trial_until: Duration = 0s,
  next_trial: Duration = 0s,
  clearest: Clearest = Clearest {},
}

pub fn Probation.new(station: Station, now: Duration) -> Probation {
  Probation { station, contacts: List.filled(station.voters(), Contact { heard_at: now }) }
}

pub fn Probation.restart(edit self, now: Duration) {
  self = Probation { ..Probation(@station, now), records: @records }
}

pub fn Probation.is_unsteady(self, id: Id, now: Duration) -> Bool {
  @records.get(id) is some(record) and record.strikes >= strike_limit and now < record.cleared_at
}

// A trial only begins with the studio's poll, so one that's due keeps it off the air too.
pub fn Probation.passes_over(self, id: Id, now: Duration) -> Bool {
  @is_unsteady(id, now) and (@reserves_the_air(now) or now >= @next_trial)
}

pub fn Probation.is_passing_anyone_over(self, now: Duration) -> Bool {
  @reserves_the_air(now) and @has_unsteady_studio(now)
}

fn Probation.has_unsteady_studio(self, now: Duration) -> Bool {
  @records.any((id, _) => @is_unsteady(id, now))
}

// Whether the air is kept for a stand-in, or for one that a trial may bring forward.
pub fn Probation.reserves_the_air(self, now: Duration) -> Bool {
  now < @stand_in_until or now < @trial_until
}

// A trial begins as the studio is back, since a stand-in may need its vote.
pub fn Probation.begin_trial_if_due(edit self, id: Id, now: Duration) {
  if not @is_unsteady(id, now) or now < @next_trial { return }
  @trial_until = now + @station.trial_length()
  @next_trial = now + @station.trial_interval()
}

// Notes that the node is feeding, or could be elected.
pub fn Probation.hear_stand_in(edit self, id: Id, now: Duration) {
  if not @is_unsteady(id, now) { @stand_in_until = now + @station.stand_in_lasts() }
}

// `newest_term` is the newest that has been on air.
pub fn Probation.hear_poll(edit self, from: Id, poll: Poll, newest_term: Term, now: Duration) {
  edit contact = @contacts[from]
  contact.heard_at = now
  if contact.asked_at is some(latest) and poll.asked_at <= latest { return }
  contact.asked_at = poll.asked_at
  if poll.hears_transmitter and poll.readiness is not :unready {
    contact.recent.push_back(now)
    if contact.recent.size == clear_polls and contact.recent.pop_front() is some(earliest) {
      @clearest.note(from, earliest + @station.timeout)
    }
  }

  if poll.readiness is :electable { @hear_stand_in(from, now) }
  if not @station.is_studio(from) { return }
  if poll.lost_term is some(term) and term > newest_term { @note_lost_term(from, term, now) }
  if not poll.hears_transmitter {
    @note_bad_link(from, :deaf, now)
  } else if edit @records.get(from) is some(record) {
    record.link = :sound
  }
}

pub fn Probation.beat(edit self, now: Duration) {
  for studio in 0..@station.studios {
    if now - @contacts[studio].heard_at >= @station.timeout { @note_bad_link(studio, :silent, now) }
  }
}

pub fn Probation.note_dead_show(edit self, source: Id, now: Duration) {
  if @is_to_blame(source, now) { @note_fault(source, 1, @station.time_to_recover(), now) }
}

// An unsteady studio may have given up only because it was passed over, so that's no new fault.
fn Probation.note_lost_term(edit self, studio: Id, term: Term, now: Duration) {
  before = replace(edit @records.get_or_insert(studio, Record {}).lost_term, term)
  if term == before or @is_unsteady(studio, now) { return }

  // Studios that can't win only fail one at a time, so each after the first gets fewer tries.
  strikes = if @has_unsteady_studio(now) { 2 } else { 1 }
  if @is_to_blame(studio, now) {
    @note_fault(studio, strikes, @station.lost_term_lasts(), now)
  }
}

fn Probation.note_bad_link(edit self, studio: Id, link: Link, now: Duration) {
  if not @is_to_blame(studio, now) { return }
  before = replace(edit @records.get_or_insert(studio, Record {}).link, link)
  strikes = if link.severity > before.severity { 1 } else { 0 }
  @note_fault(studio, strikes, @station.time_to_recover(), now)
}

fn Probation.note_fault(edit self, studio: Id, strikes: Size, lasts: Duration, now: Duration) {
  edit record = @records.get_or_insert(studio, Record {})
  if now >= record.cleared_at { record.strikes = 0 }
  record.strikes = min(record.strikes + strikes, strike_limit)
  record.cleared_at = max(record.cleared_at, now + lasts)
}

// A fault is only the studio's own if another source was heard clearly in the last timeout. That
// leaves out heavy loss, and an outage of the transmitter or of the whole network.
fn Probation.is_to_blame(self, id: Id, now: Duration) -> Bool {
  @station.is_studio(id) and @clearest.has_other_than(id, now)
}
