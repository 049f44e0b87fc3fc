// What happened in a run, and what it means for that to be true to the transmitter.
import ./cluster { Sample }
import ./messages { Command }
import ./network { Traffic }
import ./node { Ballot }
import ./station { Id, Term }

pub type Event =
  | cue(Text)
  | voted(voter: Id, Ballot)  // A node stands by voting for itself.
  | won(Id, Term)
  | stopped_feeding(Id, Term)
  | nothing_to_hand_over(Id)
  | passed_over(Id)
  | on_air(Id, Term)
  | dead_air(since: Duration)  // Without a sign-off, the transmitter takes a timeout to notice.
  // These two are only recorded for the first command that's turned away in a term.
  | rejected(Command, newer_term: Term)
  | kept_from_cutting_in(Command)

pub data Entry { at: Duration, event: Event }

// Where a show's row ends can depend on a sign-off that's still on its way. So until the run is
// over, an entry may be on condition that the transmitter hears a term's sign-off, or that it never
// does.
pub data Draft { entry: Entry, condition: Condition = :always }

pub type Condition = always | heard(Term) | unheard(Term)

fn Condition.holds(self, heard: Set<Term>) -> Bool {
  match self {
    :always => true
    :heard(term) => heard.has(term)
    :unheard(term) => not heard.has(term)
  }
}

// Returns the log, given the terms whose sign-offs were heard.
pub fn settle(drafts: [Draft], heard: Set<Term>) -> List<Entry> {
  claim changes_in(result) == changes_given(drafts, heard)

  var entries = List<Entry>()
  for draft in drafts {
    if draft.condition.holds(heard) { entries.push(draft.entry) }
  }

  entries
}

pub type Recording {
  pub readonly entries: List<Entry>,
  pub readonly length: Duration,
  pub readonly traffic: Traffic,
  pub readonly carried: ProofOnly<List<Sample>>,
}
  claim is_true_to(changes_in(@entries), @carried) and last_time(@carried) <= @length

pub fn Recording.new(
  take entries: List<Entry>,
  length: Duration,
  traffic: Traffic,
  carried: ProofOnly<List<Sample>>,
) -> Recording {
  proved require is_true_to(changes_in(entries), carried) and last_time(carried) <= length

  Recording { entries, length, traffic, carried }
}

// By the log, this is on air from `from` until the next change.
pub data AirChange { from: Duration, show: (Id, Term)? }

pub spec fn changes_in(entries: [Entry]) -> [AirChange] {
  claim result.size >= 1 and result[0] == AirChange { from: 0s, show: none }

  entry = entries.last() else return [AirChange { from: 0s, show: none }]
  changes_in(entries[..entries.size - 1]) + change_of(entry)
}

pub spec fn changes_given(drafts: [Draft], heard: Set<Term>) -> [AirChange] {
  draft = drafts.last() else return [AirChange { from: 0s, show: none }]
  earlier = changes_given(drafts[..drafts.size - 1], heard)
  if draft.condition.holds(heard) { earlier + change_of(draft.entry) } else { earlier }
}

spec fn change_of(entry: Entry) -> [AirChange] {
  match entry.event {
    :on_air(source, term) => [AirChange { from: entry.at, show: (source, term) }]
    :dead_air(since) => [AirChange { from: since, show: none }]
    else => []
  }
}

pub spec fn last_time(carried: [Sample]) -> Duration { carried.last()?.at else 0s }

pub spec fn last_show(carried: [Sample]) -> (Id, Term)? {
  if carried.last() is some(sample) { sample.air.show() } else { none }
}

// The changes are in order and up to date, they leave out nothing, and they invent nothing.
pub spec fn is_true_to(changes: [AirChange], carried: [Sample]) -> Bool {
  changes.size >= 1
    and carried.size >= 1
    and changes[changes.size - 1].from <= last_time(carried)
    and changes[changes.size - 1].show == last_show(carried)
    and (every sample in carried {
      sample.at <= last_time(carried) and is_shown(sample, changes)
    })
    and every next in 1..changes.size { did_happen(changes[next - 1], changes[next], carried) }
}

spec fn is_shown(sample: Sample, changes: [AirChange]) -> Bool {
  any at in 0..changes.size { shows_at(changes, at, sample) }
}

spec fn shows_at(changes: [AirChange], at: Int, sample: Sample) -> Bool {
  0 <= at < changes.size
    and changes[at].show == sample.air.show()
    and changes[at].from <= sample.at
    and (at + 1 == changes.size or sample.at <= changes[at + 1].from)
}

spec fn did_happen(before: AirChange, change: AirChange, carried: [Sample]) -> Bool {
  before.from <= change.from and before.show != change.show and any sample in carried {
    sample.at == change.from and marks(sample, before.show, change.show)
  }
}

// A show begins with a command of its own. Dead air begins with the show's last, or with a crash.
pub spec fn marks(sample: Sample, before: (Id, Term)?, after: (Id, Term)?) -> Bool {
  if after is none {
    sample.air.show() == before or sample.air is :off
  } else {
    sample.air.show() == after
  }
}

// The changes that a log has to gain with a new sample. `has_ended` says that the last show was
// over, so that it ends with its last command whatever follows.
pub spec fn changes_for(sample: Sample, carried: [Sample], has_ended: Bool) -> [AirChange] {
  show = sample.air.show()
  if show == last_show(carried) { return [] }
  silence = AirChange { from: last_time(carried), show: none }
  next = AirChange { from: sample.at, show }
  if has_ended and last_show(carried) is not none {
    if show is none { [silence] } else { [silence, next] }
  } else {
    if sample.air is :playing(_) | :off { [next] } else { [silence] }
  }
}

// Dead air may be dated back to the last sample, since no earlier sample is then left outside its
// show.
pub proof fn stays_true(changes: [AirChange], carried: [Sample], sample: Sample, has_ended: Bool) {
  require is_true_to(changes, carried), last_time(carried) <= sample.at
  claim is_true_to(changes + changes_for(sample, carried, has_ended), carried + [sample])
}
