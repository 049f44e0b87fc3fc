// Turns a recording into the text that the engineer reads.
import unicode
import ./recording { AirChange, Entry, Event, Recording, changes_in, marks }
import ./scenario { Scenario }
import ./station { Id, Term }

// A stretch of time with one source and term on air, or with dead air if `show` is none.
pub data Row { from: Duration, to: Duration, show: (Id, Term)? }

// Returns the rows of "Who was on air".
pub fn summary(recording: Recording) -> List<Row> {
  // They cover the whole run, in order, with no gap or overlap.
  claim result.size >= 1 and result[0].from == 0s and result[result.size - 1].to == recording.length
  claim every row in result { row.from <= row.to }
  claim every next in 1..result.size {
    result[next - 1].to == result[next].from and result[next - 1].show != result[next].show
  }

  // Every command that was accepted is in a row of its source and term. Whenever the transmitter
  // found nothing playing, that's in a row of dead air.
  claim every sample in recording.carried {
    any row in result {
      row.from <= sample.at <= row.to and row.show == sample.air.show()
    }
  }

  // It begins with dead air, and each later row begins with something that did happen.
  claim result[0].show is none
  claim every next in 1..result.size {
    any sample in recording.carried {
      sample.at == result[next].from and marks(sample, result[next - 1].show, result[next].show)
    }
  }

  timeline(recording.entries, recording.length)
}

// Returns the same rows with their times as printed, which is cut to whole milliseconds.
pub fn printed_summary(recording: Recording) -> List<Row> {
  claim is_in_order(result)
  claim result.size == summary(recording).size
  claim every at, exact in summary(recording) {
    row = result[at]
    (row.show, row.from, row.to) == (exact.show, exact.from.ms() * 1ms, exact.to.ms() * 1ms)
  }

  summary(recording)
    .map(row => Row { ..row, from: row.from.round_down(1ms), to: row.to.round_down(1ms) })
}

// Each row begins where the one before it ends.
pub spec fn is_in_order(rows: [Row]) -> Bool {
  (every row in rows { row.from <= row.to })
    and every next in 1..rows.size { rows[next - 1].to == rows[next].from }
}

spec fn is_laid_out(rows: [Row], changes: [AirChange], length: Duration) -> Bool {
  rows.size == changes.size and every at, row in rows {
    (row.from, row.show) == (changes[at].from, changes[at].show)
      and row.to == if at + 1 < changes.size { changes[at + 1].from } else { length }
  }
}

fn timeline(entries: [Entry], length: Duration) -> List<Row> {
  claim is_laid_out(result, changes_in(entries), length)

  var rows = List<Row>(), current = Row { from: 0s, to: length, show: none }
  for done, entry in entries {
    invariant is_laid_out(rows + [current], changes_in(entries[..done]), length)

    next = match entry.event {
      :on_air(source, term) => Row { from: entry.at, to: length, show: (source, term) }
      :dead_air(since) => Row { from: since, to: length, show: none }
      else => continue
    }

    rows.push(Row { ..current, to: next.from })
    current = next
  }

  rows + [current]
}

pub fn write(scenario: Scenario, recording: Recording) -> Text {
  names = scenario.names
  events = recording.entries.map(entry => entry_cells(entry, names))
  rows = printed_summary(recording).map(row => row_cells(row, names))
  traffic = recording.traffic

  var text = unicode.format_table(events, [:right])
  text += "\nWho was on air\n"
  text += unicode.format_table(rows, [:right, :left, :right])
  text += "\nMessages: {traffic.sent} sent, {traffic.lost} lost, {traffic.repeated} repeated "
  text + "(seed {scenario.seed})\n"
}

fn entry_cells(entry: Entry, names: [Text]) -> List<Text> {
  [clock(entry.at), describe(entry.event, names)]
}

fn describe(event: Event, names: [Text]) -> Text {
  match event {
    :cue(text) => "> {text}"
    :voted(voter, ballot) if voter == ballot.candidate =>
      "  {names[voter]} stands for term {ballot.term}"
    :voted(voter, ballot) =>
      "  {names[voter]} votes for {names[ballot.candidate]} in term {ballot.term}"
    :won(id, term) => "  {names[id]} wins term {term}"
    :stopped_feeding(id, term) => "  {names[id]} stops feeding in term {term}"
    :nothing_to_hand_over(id) => "  {names[id]} isn't feeding, so it has nothing to hand over"
    :passed_over(id) => "  {names[id]} is passed over, since it keeps failing"
    :on_air(source, term) => "ON AIR: {names[source]} (term {term})"
    :dead_air(since) => "DEAD AIR since {clock(since)}"
    :rejected(command, newer_term) => "  transmitter rejects {names[command.source]}: term {command.term} is older than {newer_term}"
    :kept_from_cutting_in(command) =>
      "  transmitter rejects {names[command.source]}: term {command.term} would cut into a show"
  }
}

fn row_cells(row: Row, names: [Text]) -> List<Text> {
  who = if row.show is some((source, term)) { "{names[source]} (term {term})" } else { "dead air" }
  [clock(row.from), "to", clock(row.to), who]
}

pub fn clock(time: Duration) -> Text { "{time.seconds()}.{(time.ms() % 1000).zero_pad(3)}s" }

expect clock(61.0059s) == "61.005s"

test "dead air is counted from the last command, and not from when it was noticed" {
  entries = [
    Entry { at: 1s, event: :on_air(0, 1) },
    Entry { at: 2s, event: :won(1, 2) },
    Entry { at: 3s, event: :on_air(1, 2) },
    Entry { at: 6s, event: :dead_air(5s) },
  ]

  expect timeline(entries, 9s) == [
    Row { from: 0s, to: 1s, show: none },
    Row { from: 1s, to: 3s, show: (0, 1) },
    Row { from: 3s, to: 5s, show: (1, 2) },
    Row { from: 5s, to: 9s, show: none },
  ]
}
