// Checks the printouts against a model that reads nothing but the printed logs.
import random { Rng }
import time
import ./scenario

const length_ms = 3000
const sources: List<Text> = ["news", "music", "fallback"]

// An expectation, with its times in milliseconds. `limit` is only for a gap, and `source` only for
// the others.
data Wish { from: Int, to: Int, kind: Text, source: Text, limit: Int }

fn any_wish(edit rng: Rng) -> Wish {
  from = rng.below(length_ms)
  Wish {
    from,
    to: rng.between(from + 1, min(from + rng.between(1, length_ms), length_ms)),
    kind: ["on", "off", "gap"][rng.below(3)],
    source: sources[rng.below(sources.size)],
    limit: rng.below(500),
  }
}

fn Wish.line(self) -> Text {
  operand = if @kind == "gap" { "{@limit}ms" } else { @source }
  "expect {@from}ms..{@to}ms {@kind} {operand}"
}

// A short timeout and heavy loss make for many rows, some of no length.
fn any_night(edit rng: Rng) -> Text {
  """
    studios news music
    length {length_ms}ms
    timeout 50ms
    at 0s delay 0ms 10ms
    at 0s..500ms ready news
    at 0s..1s loss {rng.below(80)}%
    at 0s..2s ready music
    at 500ms..2s crash news
    at 1s..2s crash transmitter
    at 1.5s..3s restart transmitter
    """
}

// `who` is a source's name, or "dead".
data PrintedRow { from: Int, to: Int, who: Text }

fn rows_in(log: Str) -> List<PrintedRow> {
  log.lines().filter_map(line => {
    [from, "to", to, who, ..] = line.words().list() else return none
    PrintedRow {
      from: try time.parse_duration(from)?.ms(),
      to: try time.parse_duration(to)?.ms(),
      who,
    }
  })
}

// Returns the start and the length of each gap, found a millisecond at a time.
fn Wish.gaps(self, rows: [PrintedRow]) -> List<(Int, Int)> {
  var gaps = List<(Int, Int)>(), start = @from
  for now in @from..=@to {
    if now < @to and rows.any(row => row.who == "dead" and row.from <= now < row.to) { continue }
    if start < now { gaps.push((start, now - start)) }
    start = now + 1
  }

  gaps
}

fn Wish.broken_at(self, rows: [PrintedRow]) -> Int? {
  if @kind == "gap" { return @gaps(rows).first_where(gap => gap.1 > @limit)?.0 }
  for row in rows {
    start = max(row.from, @from)
    is_in_range = start < min(row.to, @to) or (row.from == row.to and @from <= row.from < @to)
    if is_in_range and (row.who == @source) != (@kind == "on") { return start }
  }

  none
}

fn seconds(ms: Int) -> Text { "{ms / 1000}.{(ms % 1000).zero_pad(3)}s" }

fn median_and_worst(times: [Int], first_seed: Int) -> Text {
  worst = times.max() else panic("expected a run")
  worst_at = times.find(worst) else panic("expected the worst")
  median = times.filter(ms => times.count(other => other <= ms) * 2 >= times.size).min()
    else panic("expected a median")
  "median {seconds(median)}, worst {seconds(worst)} (seed {first_seed + worst_at})"
}

// The expectations come first, so that they move the other lines.
fn script_with(wishes: [Wish], night: Str) -> Script {
  scenario.parse(wishes.map(wish => wish.line() + "\n").join("") + night)
}

test "one run prints the log that it has with no expectations, and what its rows bear out" (
  seed: Int,
) {
  var rng = random.new(seed)
  night = any_night(edit rng)
  wishes = List.filled_by(rng.between(1, 8), _ => any_wish(edit rng))
  log = of_one_run(scenario.parse(night), seed).text

  var text = log + "\n"
  for index, wish in wishes {
    broken_at = wish.broken_at(rows_in(log))
    verdict = if broken_at is some(at) { "FAILED at {seconds(at)}" } else { "held" }
    text += "line {index + 1}: {wish.line()}: {verdict}\n"
  }

  expect of_one_run(script_with(wishes, night), seed)
    == Printout { text, has_failure: text.contains("FAILED") }
}

test "many runs total the logs that their seeds give alone" (first: i32) {
  var rng = random.new(first)
  night = any_night(edit rng)
  wishes = List.filled_by(rng.below(6), _ => any_wish(edit rng))
  count = rng.between(1, 6)
  runs = List.filled_by(count, at => rows_in(of_one_run(scenario.parse(night), first + at).text))

  var text = "Seeds {first} to {first + count - 1}\n"
  for index, wish in wishes {
    broken = runs.map(rows => wish.broken_at(rows) is not none)
    verdict = if broken.find(true) is some(at) {
      "FAILED in {broken.count(is_broken => is_broken)}, first with seed {first + at}"
    } else {
      "held"
    }

    text += "line {index + 1}: {wish.line()}: {verdict}\n"
    if wish.kind == "gap" {
      longest = runs.map(rows => wish.gaps(rows).map(gap => gap.1).max() else 0)
      text += "  longest gap: {median_and_worst(longest, first)}\n"
    }
  }

  dead_air = runs.map(rows => rows.filter(row => row.who == "dead").sum(row => row.to - row.from))
  text += "Dead air: {median_and_worst(dead_air, first)}\n"
  expect of_many_runs(script_with(wishes, night), Seeds { first, last: first + count - 1 })
    == Printout { text, has_failure: text.contains("FAILED") }
}
