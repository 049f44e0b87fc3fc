// Scenarios that a test writes out.
import /src/scenario { Scenario }
import ./listening { heard_in }

pub const three_studios = "studios news music sport\n"

pub fn read_scenario(text: Str) -> Scenario {
  script = scenario.parse(text)
  script.with_seed(script.seed)
}

// Three studios and the fallback player vote, so a majority is three. The cues are separated by
// semicolons, and any whole `lines` follow them.
pub fn station_with(cues: Str, lines: Str = "") -> Scenario {
  first_lines = cues.split(';').map(cue => "at {cue}\n").join("")
  read_scenario("{three_studios}length 1m\n{first_lines}{lines}")
}

// Checks the cues on a quiet network, and then on a slow one that loses and repeats messages.
pub fn expect_heard(cues: Str, expected: Str) {
  weather = each("0s heal", "0s loss 10%; 0s repeat 20%; 0s delay 0ms 100ms")
  for seed in 0..10 {
    expect heard_in(Scenario { ..station_with("{weather}; {cues}"), seed }) == expected
  }
}
