import ./scenario { Rule }

const news: Id = 0
const music: Id = 1

// Lays rows end to end from 0s. Each is given by its end in milliseconds, and its show.
fn rows_until(ends: [(Int, (Id, Int)?)]) -> List<Row> {
  var rows = List<Row>()
  for (end, show) in ends {
    rows.push(Row { from: rows.last()?.to else 0s, to: end * 1ms, show })
  }

  rows
}

fn failure_in(rows: [Row], range: TimeRange, rule: Rule) -> Duration? {
  failure_time(Expectation { line_number: 1, range, rule, text: "" }, rows)
}

fn ms(from: Int, to: Int) -> TimeRange { TimeRange { from: from * 1ms, to: to * 1ms } }

test "a source is on in any term, and a row that only touches the range isn't in it" {
  rows = rows_until([(10, none), (20, (news, 1)), (30, (news, 2)), (40, (music, 3))])
  expect failure_in(rows, ms(10, 30), :on(news)) is none
  expect failure_in(rows, ms(9, 31), :on(news)) == 9ms
  expect failure_in(rows, ms(10, 31), :on(news)) == 30ms
  expect failure_in(rows, ms(0, 10), :off(news)) is none
  expect failure_in(rows, ms(30, 40), :off(news)) is none
  expect failure_in(rows, ms(0, 40), :off(news)) == 10ms
  expect failure_in(rows, ms(29, 40), :off(news)) == 29ms
}

test "a row of no length is in a range that has its time" {
  rows = rows_until([(10, none), (10, (music, 1)), (20, (news, 2)), (20, none), (30, (news, 2))])
  expect failure_in(rows, ms(0, 10), :off(music)) is none
  expect failure_in(rows, ms(10, 11), :off(music)) == 10ms
  expect failure_in(rows, ms(11, 20), :on(news)) is none
  expect failure_in(rows, ms(11, 21), :on(news)) == 20ms
  expect failure_in(rows, ms(20, 30), :on(news)) == 20ms
}

test "a gap is cut to the range, and only a show that has a length ends it" {
  rows = rows_until([(10, none), (11, (news, 1)), (20, none), (20, (music, 2)), (30, none)])
  expect failure_in(rows, ms(0, 30), :gap(19ms)) is none
  expect failure_in(rows, ms(0, 30), :gap(18.999ms)) == 11ms
  expect failure_in(rows, ms(0, 30), :gap(9ms)) == 0ms
  expect failure_in(rows, ms(15, 25), :gap(10ms)) is none
  expect failure_in(rows, ms(15, 25), :gap(9ms)) == 15ms
  expect failure_in(rows, ms(10, 11), :gap(0ms)) is none

  expect longest_gap(rows, ms(0, 30)) == 19ms and longest_gap(rows, ms(0, 15)) == 10ms
  expect longest_gap(rows, ms(10, 11)) == 0ms
  expect dead_air(rows) == 29ms
}

// Goes through the range a millisecond at a time, and returns the one at which the rule is broken.
fn model_failure(rows: [Row], range: TimeRange, rule: Rule) -> Duration? {
  var dead_ms = 0
  for now_ms in range.from.ms()..range.to.ms() {
    now = now_ms * 1ms
    here = rows.filter(row => row.from <= now < row.to or row.from == now == row.to)
    sources = here.map(row => row.show?.0)
    dead_ms = if here.any(row => row.show is none and row.from < row.to) { dead_ms + 1 } else { 0 }
    match rule {
      :on(source) => if sources.any(other => other != source) { return now }
      :off(source) => if sources.has(source) { return now }
      :gap(limit) => if dead_ms * 1ms > limit { return now - (dead_ms - 1) * 1ms }
    }
  }

  none
}

test "every short summary is judged as a model judges it, in every range" {
  kinds: List<(Id, Int)?> = [none, (news, 1), (music, 2)]
  rules: List<Rule> = [:on(news), :off(news), :gap(0ms), :gap(1ms), :gap(2.5ms)]

  // Each of four rows is one of those kinds, and lasts up to 2ms.
  for choices in 0..9.pow(4) {
    var ends = List<(Int, (Id, Int)?)>(), length = 0
    for place in 0..4 {
      choice = choices / 9.pow(place) % 9
      length += choice / 3
      ends.push((length, kinds[choice % 3]))
    }

    rows = rows_until(ends)
    for to in 1..=length {
      for from in 0..to {
        for rule in rules {
          expect failure_in(rows, ms(from, to), rule) == model_failure(rows, ms(from, to), rule)
        }
      }
    }
  }
}
