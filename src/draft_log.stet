// The log while a run is under way. Where a show's row ends can depend on a sign-off that's still
// on its way, so each show's end is only noted as it happens, and is dated once the run is over.
import ./cluster { Sample }
import ./messages { Air }
import ./recording { AirChange, Entry, change_of, changes_in, is_true_to, last_show, last_time }
import ./station { Id, Term }

data Show { source: Id, term: Term, last_fed: Duration }

// The show left the air `at` that time. Its studio may have sent its sign-off by then.
data ShowEnd { show: Show, at: Duration, cause: Cause, had_signed_off: Bool }

type Cause = next_show | transmitter_crash | silence

// Returns when dead air began, or none if the next show followed at once. `heard` has the terms
// whose sign-offs reached the transmitter at any time in the run.
fn ShowEnd.dead_air_since(self, heard: Set<Term>) -> Duration? {
  if @had_signed_off and heard.has(@show.term) { return @show.last_fed }
  match @cause {
    :next_show => none
    :transmitter_crash => @at
    :silence => @show.last_fed
  }
}

type Draft = certain(Entry) | show_end(ShowEnd)

fn Draft.entry(self, heard: Set<Term>) -> Entry? {
  match self {
    :certain(entry) => entry
    :show_end(end) => Entry { at: end.at, event: :dead_air(try end.dead_air_since(heard)) }
  }
}

pub type DraftLog {
  drafts: List<Draft> = [],
  on_air: Show? = none,
  sent_sign_offs: Set<Term> = Set(),
  // This has all that `note_air` was told, for the proof.
  pub readonly carried: ProofOnly<List<Sample>> = proof_only([Sample { at: 0s, air: :dead }]),
}
  // The log is true to all that was carried, whichever sign-offs the transmitter goes on to hear.
  claim every heard: Set<Term> { is_true_to(changes_given(@drafts, heard), @carried) }
  claim if @on_air is some(show) {
    last_show(@carried) == (show.source, show.term) and last_time(@carried) == show.last_fed
  } else {
    last_show(@carried) is none
  }

pub fn DraftLog.new() -> DraftLog { DraftLog {} }

pub fn DraftLog.add(edit self, take entry: Entry) {
  proved require entry.event is not :on_air(_, _) | :dead_air(_)

  @drafts.push(:certain(entry))
}

pub fn DraftLog.note_sent_sign_off(edit self, term: Term) { _ = @sent_sign_offs.add(term) }

// Notes that the transmitter has just accepted a command, or has nothing playing.
pub fn DraftLog.note_air(edit self, air: Air, now: Duration) {
  proved require last_time(@carried) <= now
  claim @carried == old @carried + [Sample { at: now, air }]

  if @on_air is some(show) and not show.is_on(air) {
    had_signed_off = @sent_sign_offs.has(show.term)
    @drafts.push(:show_end(ShowEnd { show, at: now, cause: cause_of(air), had_signed_off }))
    @on_air = none
  }

  if air is :playing(command) {
    if @on_air is none {
      @drafts.push(:certain(Entry { at: now, event: :on_air(command.source, command.term) }))
    }

    @on_air = Show { source: command.source, term: command.term, last_fed: now }
  }

  @carried = proof_only(@carried + [Sample { at: now, air }])
  proof stays_true(old self, @drafts, Sample { at: now, air })
}

fn Show.is_on(self, air: Air) -> Bool {
  air is :playing(command) and (command.source, command.term) == (@source, @term)
}

fn cause_of(next: Air) -> Cause {
  match next {
    :playing(_) => :next_show
    :off => :transmitter_crash
    :resuming | :ended(_) | :dead => :silence
  }
}

// Returns the log, given the terms whose sign-offs were heard.
pub fn DraftLog.settle(self, heard: Set<Term>) -> List<Entry> {
  claim changes_in(result) == changes_given(@drafts, heard)

  var entries = List<Entry>()
  for draft in @drafts {
    if draft.entry(heard) is some(entry) { entries.push(entry) }
  }

  entries
}

// The rest of this file is the proof that the log stays true.

spec fn changes_given(drafts: [Draft], heard: Set<Term>) -> [AirChange] {
  draft = drafts.last() else return [AirChange { from: 0s, show: none }]
  earlier = changes_given(drafts[..drafts.size - 1], heard)
  if draft.entry(heard) is some(entry) { earlier + change_of(entry) } else { earlier }
}

// The changes that a log has to gain with a new sample. `has_ended` says that the last show was
// over, so that it ends with its last command whatever follows.
spec fn changes_for(sample: Sample, carried: [Sample], has_ended: Bool) -> [AirChange] {
  show = sample.air.show()
  if show == last_show(carried) { return [] }
  silence = AirChange { from: last_time(carried), show: none }
  next = AirChange { from: sample.at, show }
  if has_ended and last_show(carried) is not none {
    if show is none { [silence] } else { [silence, next] }
  } else {
    if sample.air is :playing(_) | :off { [next] } else { [silence] }
  }
}

// Whether the drafts are the log's, with just the changes that the sample calls for.
spec fn DraftLog.grows_into(self, drafts: [Draft], sample: Sample, heard: Set<Term>) -> Bool {
  changes_given(drafts, heard)
    == changes_given(@drafts, heard) + changes_for(sample, @carried, @has_ended(heard))
}

spec fn DraftLog.has_ended(self, heard: Set<Term>) -> Bool {
  @on_air is some(show) and @sent_sign_offs.has(show.term) and heard.has(show.term)
}

// Dead air may be dated back to the last sample, since no earlier sample is then left outside its
// show.
proof fn stays_true(log: DraftLog, drafts: [Draft], sample: Sample) {
  require last_time(log.carried) <= sample.at
  require every heard: Set<Term> { log.grows_into(drafts, sample, heard) }
  claim every heard: Set<Term> {
    is_true_to(changes_given(drafts, heard), log.carried + [sample])
  }
}
