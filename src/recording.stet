// What happened in a run, and what it means for that to be true to the transmitter.
import ./cluster { Sample }
import ./messages { Command }
import ./network { Traffic }
import ./node { Ballot }
import ./station { Id, Term }

pub type Event =
  | cue(Text)
  | voted(voter: Id, Ballot)  // A node stands by voting for itself.
  | won(Id, Term)
  | stopped_feeding(Id, Term)
  | nothing_to_hand_over(Id)
  | passed_over(Id)
  | on_air(Id, Term)
  | dead_air(since: Duration)  // Without a sign-off, the transmitter takes a timeout to notice.
  // These two are only recorded for the first command that's turned away in a term.
  | rejected(Command, newer_term: Term)
  | kept_from_cutting_in(Command)

pub data Entry { at: Duration, event: Event }

pub type Recording {
  pub readonly entries: List<Entry>,
  pub readonly length: Duration,
  pub readonly traffic: Traffic,
  pub readonly carried: ProofOnly<List<Sample>>,
}
  claim is_true_to(changes_in(@entries), @carried) and last_time(@carried) <= @length

pub fn Recording.new(
  take entries: List<Entry>,
  length: Duration,
  traffic: Traffic,
  carried: ProofOnly<List<Sample>>,
) -> Recording {
  proved require is_true_to(changes_in(entries), carried) and last_time(carried) <= length

  Recording { entries, length, traffic, carried }
}

// By the log, this is on air from `from` until the next change.
pub data AirChange { from: Duration, show: (Id, Term)? }

pub spec fn changes_in(entries: [Entry]) -> [AirChange] {
  claim result.size >= 1 and result[0] == AirChange { from: 0s, show: none }

  entry = entries.last() else return [AirChange { from: 0s, show: none }]
  changes_in(entries[..entries.size - 1]) + change_of(entry)
}

pub spec fn change_of(entry: Entry) -> [AirChange] {
  match entry.event {
    :on_air(source, term) => [AirChange { from: entry.at, show: (source, term) }]
    :dead_air(since) => [AirChange { from: since, show: none }]
    else => []
  }
}

pub spec fn last_time(carried: [Sample]) -> Duration { carried.last()?.at else 0s }

pub spec fn last_show(carried: [Sample]) -> (Id, Term)? {
  if carried.last() is some(sample) { sample.air.show() } else { none }
}

// The changes are in order and up to date, they leave out nothing, and they invent nothing.
pub spec fn is_true_to(changes: [AirChange], carried: [Sample]) -> Bool {
  changes.size >= 1
    and carried.size >= 1
    and changes[changes.size - 1].from <= last_time(carried)
    and changes[changes.size - 1].show == last_show(carried)
    and (every sample in carried {
      sample.at <= last_time(carried) and is_shown(sample, changes)
    })
    and every next in 1..changes.size { did_happen(changes[next - 1], changes[next], carried) }
}

spec fn is_shown(sample: Sample, changes: [AirChange]) -> Bool {
  any at in 0..changes.size { shows_at(changes, at, sample) }
}

spec fn shows_at(changes: [AirChange], at: Int, sample: Sample) -> Bool {
  0 <= at < changes.size
    and changes[at].show == sample.air.show()
    and changes[at].from <= sample.at
    and (at + 1 == changes.size or sample.at <= changes[at + 1].from)
}

spec fn did_happen(before: AirChange, change: AirChange, carried: [Sample]) -> Bool {
  before.from <= change.from and before.show != change.show and any sample in carried {
    sample.at == change.from and marks(sample, before.show, change.show)
  }
}

// A show begins with a command of its own. Dead air begins with the show's last, or with a crash.
pub spec fn marks(sample: Sample, before: (Id, Term)?, after: (Id, Term)?) -> Bool {
  if after is none {
    sample.air.show() == before or sample.air is :off
  } else {
    sample.air.show() == after
  }
}
