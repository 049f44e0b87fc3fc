// Plays a script on many seeds, and keeps only a few numbers from each run.
import ./judge
import ./logbook { Span, is_in_order }
import ./scenario { Expectation, Script }
import ./simulation

pub type RunCount = Int where 1 <= it <= 1_000_000

// Consecutive seeds, including both of these.
pub data Seeds { first: Int, last: Int } where first <= last

// Returns none if the last seed would be past 64 bits.
pub fn Seeds.starting_at(first: Int, count: RunCount) -> Seeds? {
  Seeds { first, last: try first.checked_add(count - 1) }
}

// `tallies` has an item for each expectation, and `dead_air` for each seed.
pub data Survey { tallies: List<Tally>, dead_air: List<Duration> }

// How one expectation fared. If it's about gaps, `longest_gaps` has an item for each seed.
pub data Tally {
  failures: Int = 0,
  first_failed_seed: Int? = none,
  longest_gaps: List<Duration> = [],
}

pub fn run(script: Script, seeds: Seeds) -> Survey {
  var tallies = List.filled(script.expectations.size, Tally {}), dead_air = List<Duration>()
  for seed in seeds.first..=seeds.last {
    rows = logbook.printed_summary(simulation.run(script.with_seed(seed)))
    dead_air.push(judge.dead_air(rows))
    for index, expectation in script.expectations { tallies[index].add(expectation, rows, seed) }
  }

  Survey { tallies, dead_air }
}

fn Tally.add(edit self, expectation: Expectation, rows: [Span], seed: Int) {
  proved require is_in_order(rows)

  if judge.failure_time(expectation, rows) is not none {
    @failures += 1
    @first_failed_seed = @first_failed_seed else seed
  }

  if expectation.rule is :gap(_) {
    @longest_gaps.push(judge.longest_gap(rows, expectation.range))
  }
}

pub data Spread { median: Duration, worst: Duration, worst_seed: Int }

// `times` has an item for each seed, from `first_seed` on. The median of an even count is the lower
// middle value, and the worst names the lowest seed that has it.
pub fn spread(times: [Duration], first_seed: Int) -> Spread {
  require times.size >= 1

  var worst_at = 0
  for at, time in times {
    if time > times[worst_at] { worst_at = at }
  }

  median = times.sorted()[(times.size - 1) / 2]
  Spread { median, worst: times[worst_at], worst_seed: first_seed + worst_at }
}

expect spread([4s], 7) == Spread { median: 4s, worst: 4s, worst_seed: 7 }
expect spread([3s, 9s, 1s], 7) == Spread { median: 3s, worst: 9s, worst_seed: 8 }
expect spread([2s, 9s, 1s, 9s], -1) == Spread { median: 2s, worst: 9s, worst_seed: 0 }
