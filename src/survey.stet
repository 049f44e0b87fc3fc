// Plays a script on many seeds, and keeps only a few numbers from each run.
import ./judge { is_borne_out }
import ./logbook { Row, is_in_order }
import ./scenario { Expectation, Script }
import ./simulation

pub type RunCount = Int where 1 <= it <= 1_000_000

// Consecutive seeds, including both of these.
pub data Seeds { first: Int, last: Int } where first <= last

// Returns none if the last seed would be past 64 bits.
pub fn Seeds.starting_at(first: Int, count: RunCount) -> Seeds? {
  Seeds { first, last: try first.checked_add(count - 1) }
}

// `tallies` has an item for each expectation, and `dead_air` for each seed.
pub data Survey { tallies: List<Tally>, dead_air: List<Duration> }

// How one expectation fared. If it's about gaps, `longest_gaps` has an item for each seed.
pub data Tally {
  failures: Int = 0,
  first_failed_seed: Int? = none,
  longest_gaps: List<Duration> = [],
}

pub fn run(script: Script, seeds: Seeds) -> Survey {
  claim result.tallies.size == script.expectations.size

  // A tally names no seed if its expectation held in every run, and otherwise the first that
  // failed.
  claim every index, expectation in script.expectations {
    every seed in seeds.first..=seeds.last {
      if not is_borne_out(expectation, rows_of(script, seed)) {
        result.tallies[index].first_failed_seed is some(first) and first <= seed
      }
    }
  }

  claim every index, expectation in script.expectations {
    if result.tallies[index].first_failed_seed is some(seed) {
      seeds.first <= seed <= seeds.last and not is_borne_out(expectation, rows_of(script, seed))
    }
  }

  var survey = Survey { tallies: List.filled(script.expectations.size, Tally {}), dead_air: [] }
  for seed in seeds.first..=seeds.last {
    survey.add(script.expectations, rows_of(script, seed), seed)
  }

  survey
}

// Plays one seed, and returns its rows of "Who was on air".
pub fn rows_of(script: Script, seed: Int) -> List<Row> {
  claim is_in_order(result)

  logbook.printed_summary(simulation.run(script.with_seed(seed)))
}

fn Survey.add(edit self, expectations: [Expectation], rows: [Row], seed: Int) {
  proved require is_in_order(rows), @tallies.size == expectations.size
  claim @tallies.size == expectations.size
  claim every index, expectation in expectations {
    failed_seed = if is_borne_out(expectation, rows) { none } else { some(seed) }
    @tallies[index].first_failed_seed == ((old @tallies)[index].first_failed_seed else failed_seed)
  }

  @dead_air.push(judge.dead_air(rows))
  for index, expectation in expectations {
    edit tally = @tallies[index]
    if judge.failure_time(expectation, rows) is not none {
      tally.failures += 1
      tally.first_failed_seed = tally.first_failed_seed else seed
    }

    if expectation.rule is :gap(_) {
      tally.longest_gaps.push(judge.longest_gap(rows, expectation.range))
    }
  }
}

pub data Spread { median: Duration, worst: Duration, worst_seed: Int }

// `times` has an item for each seed, from `first_seed` on. The median of an even count is the lower
// middle value, and the worst names the lowest seed that has it.
pub fn spread(times: [Duration], first_seed: Int) -> Spread {
  require times.size >= 1
  claim times.has(result.median)
  claim times.count(time => time < result.median) * 2 < times.size
  claim times.count(time => time <= result.median) * 2 >= times.size
  claim times.get(result.worst_seed - first_seed) == result.worst
  claim every at, time in times {
    time < result.worst or (time == result.worst and result.worst_seed <= first_seed + at)
  }

  var worst_at = 0
  for at, time in times {
    if time > times[worst_at] { worst_at = at }
  }

  median = times.sorted()[(times.size - 1) / 2]
  Spread { median, worst: times[worst_at], worst_seed: first_seed + worst_at }
}

expect spread([4s], 7) == Spread { median: 4s, worst: 4s, worst_seed: 7 }
expect spread([3s, 9s, 1s], 7) == Spread { median: 3s, worst: 9s, worst_seed: 8 }
expect spread([2s, 9s, 1s, 9s], -1) == Spread { median: 2s, worst: 9s, worst_seed: 0 }
