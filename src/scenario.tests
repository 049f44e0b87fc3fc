const header = "studios news music\nlength 1m\n"

test "settings can be anywhere, and cues are sorted by time with ties left in order" {
  scenario = parse("""
    # A comment
    at 2s   restart   news  # and another
    at 1.5s crash news

    at 2s heal
    studios news music
    length 1m30s
    timeout 200ms
    seed -7
    """)

  expect scenario.station == Station { studios: 2, timeout: 200ms }
  expect scenario.names == ["news", "music", "fallback", "transmitter"]
  expect scenario.seed == -7 and scenario.length == 90s
  expect scenario.cues.map(cue => "{cue.at} {cue.text}")
    == ["1.5s crash news", "2s restart news", "2s heal"]
}

test "each action is read" {
  (text, action) = each(
    ("ready music", Action.ready(1, true)),
    ("unready news", Action.ready(0, false)),
    ("handover music fallback", Action.handover(1, 2)),
    ("crash fallback", Action.crash(2)),
    ("restart transmitter", Action.restart(3)),
    ("loss 100%", Action.network(:loss(100))),
    ("repeat 0%", Action.network(:repeat(0))),
    ("delay 0s 2s", Action.network(:delay(Delay { shortest: 0s, longest: 2s }))),
    ("partition music transmitter", Action.network(:partition([1, 3]))),
    ("cut music news", Action.network(:cut(1, 0))),
    ("heal", Action.network(:heal)),
  )

  expect parse("{header}at 0s {text}").cues == [Cue { at: 0s, action, text }]
}

fn mistake_in(text: Str) -> Mistake? {
  _ = parse(text) catch mistake { return mistake }
  none
}

test "a mistake is explained, with its line" {
  (line, message) = each(
    ("length 2m", "`length` is set twice"),
    ("studios jazz jazz", "the name `jazz` is taken"),
    ("studios fallback", "the name `fallback` is taken"),
    ("studios a\u{1b}", "a studio's name can't have control characters"),
    ("timeout 0s", "the timeout has to be at least 10ms"),
    ("seed x", "`x` isn't a whole number of 64 bits"),
    ("at 1s", "expected `at TIME ACTION`"),
    ("at -1s heal", "`-1s` isn't a time, such as 250ms, 1.5s or 2m"),
    ("at 1m heal", "the run is over by 1m"),
    ("at 1s crash", "expected `crash MACHINE`"),
    ("at 1s crash jazz", "there's no machine named `jazz`"),
    ("at 1s ready transmitter", "`transmitter` isn't a studio"),
    ("at 1s handover news news", "a handover has to be to another studio or to `fallback`"),
    ("at 1s handover news transmitter", "a handover has to be to another studio or to `fallback`"),
    ("at 1s loss 101%", "`101%` isn't a whole percentage from 0% to 100%"),
    ("at 1s loss 5", "`5` isn't a whole percentage from 0% to 100%"),
    ("at 1s delay 2s 1s", "the shortest delay has to come first"),
  )

  expect mistake_in(header + line) == Mistake { line_number: 3, message }
}

expect mistake_in("") == Mistake { line_number: none, message: "there's no `studios` line" }
expect mistake_in("studios a") == Mistake { line_number: none, message: "there's no `length` line" }
expect mistake_in("studios")?.line_number == 1
expect mistake_in("{header}at 1s explode")?.line_number == 3

test "a damaged scenario is read or refused, without a panic" (position: u8, replacement: Text) {
  text = "{header}timeout 1s\nseed 3\nat 1s delay 1ms 2s\nat 2s loss 5%\nat 3s cut news music"
  at = Int(position) % text.size
  _ = mistake_in("{text[..at]}{replacement}{text[at + 1..]}")
}
