import ./scenario { Rule }

const news: Id = 0
const music: Id = 1

// Lays rows end to end from 0s. Each is given by its end in milliseconds, and its show.
fn rows_until(ends: [(Int, (Id, Int)?)]) -> List<Span> {
  var rows = List<Span>()
  for (end, show) in ends {
    rows.push(Span { from: rows.last()?.to else 0s, to: end * 1ms, show })
  }

  rows
}

fn failure_in(rows: [Span], range: TimeRange, rule: Rule) -> Duration? {
  failure_time(Expectation { line_number: 1, range, rule, text: "" }, rows)
}

fn ms(from: Int, to: Int) -> TimeRange { TimeRange { from: from * 1ms, to: to * 1ms } }

test "a source is on in any term, and a row that only touches the range isn't in it" {
  rows = rows_until([(10, none), (20, (news, 1)), (30, (news, 2)), (40, (music, 3))])
  expect failure_in(rows, ms(10, 30), :on(news)) is none
  expect failure_in(rows, ms(9, 31), :on(news)) == 9ms
  expect failure_in(rows, ms(10, 31), :on(news)) == 30ms
  expect failure_in(rows, ms(0, 10), :off(news)) is none
  expect failure_in(rows, ms(30, 40), :off(news)) is none
  expect failure_in(rows, ms(0, 40), :off(news)) == 10ms
  expect failure_in(rows, ms(29, 40), :off(news)) == 29ms
}

test "a row of no length is in a range that has its time" {
  rows = rows_until([(10, none), (10, (music, 1)), (20, (news, 2)), (20, none), (30, (news, 2))])
  expect failure_in(rows, ms(0, 10), :off(music)) is none
  expect failure_in(rows, ms(10, 11), :off(music)) == 10ms
  expect failure_in(rows, ms(11, 20), :on(news)) is none
  expect failure_in(rows, ms(11, 21), :on(news)) == 20ms
  expect failure_in(rows, ms(20, 30), :on(news)) == 20ms
}
