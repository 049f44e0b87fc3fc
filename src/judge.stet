// Judges a scenario's expectations on the rows of "Who was on air".
import ./logbook { Span }
import ./scenario { Expectation }
import ./station { Id }
import ./time_range { TimeRange }

// Returns the time at which the expectation is first broken, or none if it held.
pub fn failure_time(expectation: Expectation, rows: [Span]) -> Duration? {
  range = expectation.range
  match expectation.rule {
    :on(source) => first_start(rows, range, row => not is_from(row, source))
    :off(source) => first_start(rows, range, row => is_from(row, source))
    :gap(limit) => gaps_in(rows, range).first_where(gap => gap.length() > limit)?.from
  }
}

// Returns the start, cut to the range, of the first row that's in it and is `wanted`.
fn first_start(rows: [Span], range: TimeRange, wanted: fn(Span) -> Bool) -> Duration? {
  first = try rows.first_where(row => is_in(row, range) and wanted(row))
  max(first.from, range.from)
}

fn is_in(row: Span, range: TimeRange) -> Bool {
  row.from < range.to and (row.to > range.from or row.from >= range.from)
}

fn is_from(row: Span, source: Id) -> Bool { row.show is some((id, _)) and id == source }

pub fn dead_air(rows: [Span]) -> Duration {
  var total = 0s
  for row in rows {
    if row.show is none { total += row.to - row.from }
  }

  total
}

pub fn longest_gap(rows: [Span], range: TimeRange) -> Duration {
  gaps_in(rows, range).map(gap => gap.length()).max() else 0s
}

// Returns the stretches of dead air, cut to the range. Two rows that only a show of no length comes
// between make one gap.
fn gaps_in(rows: [Span], range: TimeRange) -> List<TimeRange> {
  var gaps = List<TimeRange>()
  for row in rows {
    from = max(row.from, range.from)
    to = min(row.to, range.to)
    if row.show is not none or from >= to { continue }

    if gaps.last() is some(last) and last.to == from {
      gaps[gaps.size - 1] = TimeRange { from: last.from, to }
    } else {
      gaps.push(TimeRange { from, to })
    }
  }

  gaps
}
