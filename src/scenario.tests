const header = "studios news music\nlength 1m\n"

test "settings can be anywhere, and cues are sorted by time with ties left in order" {
  script = parse("""
    # A comment
    at 2s   restart   news  # and another
    at 1.5s crash news

    at 2s heal
    studios news music
    length 1m30s
    timeout 200ms
    seed -7
    """)

  scenario = script.with_seed(script.seed)
  expect scenario.station == Station { studios: 2, timeout: 200ms }
  expect scenario.names == ["news", "music", "fallback", "transmitter"]
  expect scenario.seed == -7 and scenario.length == 90s
  expect scenario.cues.map(cue => "{cue.at} {cue.text}")
    == ["1.5s crash news", "2s restart news", "2s heal"]
}

test "each action is read" {
  (text, action) = each(
    ("ready music", Action.ready(1, true)),
    ("unready news", Action.ready(0, false)),
    ("handover music fallback", Action.handover(1, 2)),
    ("crash fallback", Action.crash(2)),
    ("restart transmitter", Action.restart(3)),
    ("loss 100%", Action.network(:loss(100))),
    ("repeat 0%", Action.network(:repeat(0))),
    ("delay 0s 2s", Action.network(:delay(Delay { shortest: 0s, longest: 2s }))),
    ("partition music transmitter", Action.network(:partition([1, 3]))),
    ("cut music news", Action.network(:cut(1, 0))),
    ("heal", Action.network(:heal)),
  )

  expect parse("{header}at 0s {text}").with_seed(1).cues == [Cue { at: 0s, action, text }]
}

// Returns the times that the seed gives to these lines, in the order that they happen.
fn times_of(lines: Str, seed: Int) -> List<Duration> {
  parse(header + lines).with_seed(seed).cues.map(cue => cue.at)
}

test "a range gives each of its milliseconds equally often, separately for each line" {
  script = parse("{header}at 1s..1.003s heal\nat 1s..1.003s crash news")
  var counts = Map<(Duration, Duration), Int>()
  for seed in 0..9000 {
    cues = script.with_seed(seed).cues.sorted_by(cue => cue.text[..])
    counts.increment((cues[0].at, cues[1].at))
  }

  times = [1s, 1.001s, 1.002s]
  expect counts.size == 9
  expect counts.all((pair, count) => times.has(pair.0) and times.has(pair.1) and 900 < count < 1100)
}

test "a range may begin and end with the run, in any way of writing a time" {
  expect times_of("at 0..1000us heal\nat +59.999s..PT1M heal", 1) == [0s, 59.999s]
}

test "drawn cues happen in order of time, with ties in the order written" {
  script = parse("{header}at 5s..5.002s crash news\nat 5s restart news\nat 5s..5.001s heal")
  orders = List.filled_by(20, seed => {
    script.with_seed(seed).cues.map(cue => "{cue.at} {cue.text}").join(", ")
  })

  expect Set.of(orders) == Set.of([
    "5s crash news, 5s restart news, 5s heal",
    "5s restart news, 5s heal, 5.001s crash news",
  ])
}

test "writing one drawn time in place of its range leaves the others as they were" (seed: Int) {
  later = "at 20s..40s crash news\nat 40s..1m restart news"
  times = times_of("at 0s..20s ready news\n{later}", seed)
  expect times_of("# A comment\nat {times[0]} ready news\n{later}", seed) == times
}

test "expectations can be anywhere, and keep their lines and their words" {
  script = parse("expect  0s..1m\toff fallback # Not once\n{header}\nexpect 1s..1500ms on music")
  expect script.expectations == [
    Expectation {
      line_number: 1,
      range: TimeRange { from: 0s, to: 1m },
      rule: :off(2),
      text: "expect 0s..1m off fallback",
    },
    Expectation {
      line_number: 5,
      range: TimeRange { from: 1s, to: 1.5s },
      rule: :on(1),
      text: "expect 1s..1500ms on music",
    },
  ]
}

fn mistake_in(text: Str) -> Mistake? {
  _ = parse(text) catch mistake { return mistake }
  none
}

const expectation_usage = "expected `expect FROM..TO`, then `on SOURCE`, `off SOURCE` or `gap TIME`"

test "a mistake is explained, with its line" {
  (line, message) = each(
    ("length 2m", "`length` is set twice"),
    ("studios jazz jazz", "the name `jazz` is taken"),
    ("studios fallback", "the name `fallback` is taken"),
    ("studios a\u{1b}", "a studio's name can't have control characters"),
    ("timeout 0s", "the timeout has to be at least 10ms"),
    ("seed x", "`x` isn't a whole number of 64 bits"),
    ("at 1s", "expected `at TIME ACTION`"),
    ("at -1s heal", "`-1s` isn't a time, such as 250ms, 1.5s or 2m"),
    ("at 1m heal", "the run is over by 1m"),
    ("at 1s.. heal", "`1s..` isn't a range, such as 10s..12.5s"),
    ("at ..1s heal", "`..1s` isn't a range, such as 10s..12.5s"),
    ("at 1s..2s..3s heal", "`2s..3s` isn't a time, such as 250ms, 1.5s or 2m"),
    ("at -1s..1s heal", "`-1s` isn't a time, such as 250ms, 1.5s or 2m"),
    ("at 1s..1s heal", "`1s..1s` has to start before it ends"),
    ("at 2s..1s heal", "`2s..1s` has to start before it ends"),
    ("at 1s..60.001s heal", "the run is over before 60.001s"),
    ("at 0.5ms..1s heal", "`0.5ms` isn't a whole number of milliseconds"),
    ("at 0s..1.0005s heal", "`1.0005s` isn't a whole number of milliseconds"),
    ("at 0s..1.0000001s heal", "`1.0000001s` isn't a whole number of milliseconds"),
    ("at 1s crash", "expected `crash MACHINE`"),
    ("at 1s crash jazz", "there's no machine named `jazz`"),
    ("at 1s ready transmitter", "`transmitter` isn't a studio"),
    ("at 1s handover news news", "a handover has to be to another studio or to `fallback`"),
    ("at 1s handover news transmitter", "a handover has to be to another studio or to `fallback`"),
    ("at 1s loss 101%", "`101%` isn't a whole percentage from 0% to 100%"),
    ("at 1s loss 5", "`5` isn't a whole percentage from 0% to 100%"),
    ("at 1s delay 2s 1s", "the shortest delay has to come first"),
    ("expect", expectation_usage),
    ("expect 1s..2s on", expectation_usage),
    ("expect 1s..2s on news music", expectation_usage),
    ("expect 1s..2s near news", expectation_usage),
    ("expect 1s..2s gap", expectation_usage),
    ("expect 1s..2s gap -1s", "`-1s` isn't a time, such as 250ms, 1.5s or 2m"),
    ("expect 1s on news", "`1s` isn't a range, such as 10s..12.5s"),
    ("expect 0s..60.001s on news", "the run is over before 60.001s"),
    ("expect 1s..2s on jazz", "there's no machine named `jazz`"),
    ("expect 1s..2s off transmitter", "a source has to be a studio or `fallback`"),
  )

  expect mistake_in(header + line) == Mistake { line_number: 3, message }
}

expect mistake_in("") == Mistake { line_number: none, message: "there's no `studios` line" }
expect mistake_in("studios a") == Mistake { line_number: none, message: "there's no `length` line" }
expect mistake_in("studios")?.line_number == 1
expect mistake_in("{header}at 1s explode")?.line_number == 3

test "a damaged scenario is read or refused, without a panic" (position: u8, replacement: Text) {
  text = "{header}timeout 1s\nseed 3\nat 1s delay 1ms 2s\nat 2s loss 5%\nat 3s..4s cut news music"
  at = Int(position) % text.size
  _ = mistake_in("{text[..at]}{replacement}{text[at + 1..]}")
}

test "wherever a # is put, it's a mistake, or it only hides whole words from there on" {
  lines: List<Text> = [
    "studios news music",
    "length\t1m # A comment",
    "seed 31",
    "at 1s partition news music ",
    "expect 1s..2s on news",
  ]

  index = each(0..lines.size)
  line = lines[index]
  for at in 0..=line.size {
    var marked = copy lines, cut = copy lines
    marked[index] = "{line[..at]}#{line[at..]}"
    cut[index] = line[..at]
    if at == 0 or line.bytes[at - 1].is_space() or line[..at].contains("#") {
      expect reading_of(marked) == reading_of(cut)
    } else {
      expect mistake_in(marked.join("\n")) is some(mistake)
        and mistake.line_number == index + 1
        and mistake.message.contains("`#`")
    }
  }
}

fn reading_of(lines: [Text]) -> Script? {
  parse(lines.join("\n")) catch _ { return none }
}
