// Judges a scenario's expectations on the rows of "Who was on air".
import ./logbook { Row, is_in_order }
import ./scenario { Expectation }
import ./station { Id }
import ./time_range { TimeRange }

// What it means for an expectation to hold, in README.md's terms.
pub spec fn is_borne_out(expectation: Expectation, rows: [Row]) -> Bool {
  range = expectation.range
  match expectation.rule {
    :on(source) => every row in rows {
      if lies_in(row, range) { row.show?.0 == source }
    }
    :off(source) => every row in rows {
      if lies_in(row, range) { row.show?.0 != source }
    }
    :gap(limit) => every stretch: TimeRange {
      if is_all_dead(stretch, rows, range) { stretch.to - stretch.from <= limit }
    }
  }
}

spec fn lies_in(row: Row, range: TimeRange) -> Bool {
  max(row.from, range.from) < min(row.to, range.to)
    or (row.from == row.to and range.from <= row.from < range.to)
}

spec fn is_all_dead(stretch: TimeRange, rows: [Row], range: TimeRange) -> Bool {
  every time: Duration {
    if stretch.from <= time < stretch.to { is_dead_at(time, rows, range) }
  }
}

// Whether the time is in the range, and in a row of dead air.
spec fn is_dead_at(time: Duration, rows: [Row], range: TimeRange) -> Bool {
  range.from <= time < range.to
    and any row in rows { row.show is none and row.from <= time < row.to }
}

// The gaps are in order and apart, and together they are all of the dead air in the range.
spec fn are_the_gaps(gaps: [TimeRange], rows: [Row], range: TimeRange) -> Bool {
  (every later in 0..gaps.size {
    every earlier in 0..later { gaps[earlier].to < gaps[later].from }
  }) and every time: Duration { is_dead_at(time, rows, range) == is_in_a_gap(time, gaps) }
}

spec fn is_in_a_gap(time: Duration, gaps: [TimeRange]) -> Bool {
  any gap in gaps { gap.from <= time < gap.to }
}

// Returns the time at which the expectation is first broken, or none if it held.
pub fn failure_time(expectation: Expectation, rows: [Row]) -> Duration? {
  proved require is_in_order(rows)
  claim (result is none) == is_borne_out(expectation, rows)

  range = expectation.range
  match expectation.rule {
    :on(source) => first_start(rows, range, row => not is_from(row, source))
    :off(source) => first_start(rows, range, row => is_from(row, source))
    :gap(limit) => gaps_in(rows, range).first_where(gap => gap.length() > limit)?.from
  }
}

// Returns the start, cut to the range, of the first row that's in it and is `wanted`.
fn first_start(rows: [Row], range: TimeRange, wanted: fn(Row) -> Bool) -> Duration? {
  first = try rows.first_where(row => is_in(row, range) and wanted(row))
  max(first.from, range.from)
}

fn is_in(row: Row, range: TimeRange) -> Bool {
  row.from < range.to and (row.to > range.from or row.from >= range.from)
}

fn is_from(row: Row, source: Id) -> Bool { row.show is some((id, _)) and id == source }

pub fn dead_air(rows: [Row]) -> Duration {
  var total = 0s
  for row in rows {
    if row.show is none { total += row.to - row.from }
  }

  total
}

pub fn longest_gap(rows: [Row], range: TimeRange) -> Duration {
  proved require is_in_order(rows)

  gaps_in(rows, range).map(gap => gap.length()).max() else 0s
}

// Returns the stretches of dead air, cut to the range. Two rows that only a show of no length comes
// between make one gap.
fn gaps_in(rows: [Row], range: TimeRange) -> List<TimeRange> {
  proved require is_in_order(rows)
  claim are_the_gaps(result, rows, range)

  var gaps = List<TimeRange>()
  for done, row in rows {
    // These are the gaps of the rows so far, so the next row can only extend the last or follow it.
    invariant are_the_gaps(gaps, rows[..done], range)
    invariant every gap in gaps { done > 0 and gap.to <= rows[done - 1].to }

    from = max(row.from, range.from)
    to = min(row.to, range.to)
    if row.show is not none or from >= to { continue }

    if gaps.last() is some(last) and last.to == from {
      gaps[gaps.size - 1] = TimeRange { from: last.from, to }
    } else {
      gaps.push(TimeRange { from, to })
    }
  }

  gaps
}
