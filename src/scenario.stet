// Reads a scenario, which says what the station has and what happens to it. README.md has the
// format.
import random
import time
import ./network { Change, Delay, Percent }
import ./station { Id, Station, min_timeout }
import ./time_range { TimeRange }

// A scenario as it was written, before a seed has drawn its times. Its lists are in the order
// written.
pub data Script {
  station: Station,
  names: List<Text>,
  seed: Int,
  length: Duration,
  cues: List<WrittenCue>,
  expectations: List<Expectation> = [],
}

pub data WrittenCue { timing: Timing, action: Action, text: Text }

// `read_range` only gives ranges of whole milliseconds, so there's always one to draw.
pub type Timing = fixed(Duration) | drawn(TimeRange)

// `text` is the whole line, singly spaced and without its comment.
pub data Expectation { line_number: Int, range: TimeRange, rule: Rule, text: Text }

pub type Rule = on(Id) | off(Id) | gap(limit: Duration)

// What one run plays. `names` is indexed by Id, and `cues` is in order of time.
pub data Scenario {
  station: Station,
  names: List<Text>,
  seed: Int,
  length: Duration,
  cues: List<Cue>,
}

// `text` is the action as it was written, for the log.
pub data Cue { at: Duration, action: Action, text: Text }

pub type Action =
  | ready(Id, Bool)
  | handover(from: Id, to: Id)
  | crash(Id)
  | restart(Id)
  | network(Change)

// There's no line number if the mistake is that a line is missing.
pub data Mistake { line_number: Int?, message: Text }

type BadLine { message: Text }

// The settings that have been read so far.
type Settings {
  studios: List<Text>? = none,
  length: Duration? = none,
  timeout: Duration? = none,
  seed: Int? = none,
}

pub fn parse(text: Str) -> Script {
  lines = text.lines().map(line => words_before_comment(line))

  // The settings are read first, so that they can be anywhere in the file.
  var settings = Settings {}
  for index, words in lines {
    if words.first_where(word => word.contains("#")) is some(word) {
      message =
        "a `#` can't be joined to `{word.cut('#').0}`, since a comment begins after white space"
      fail Mistake { line_number: index + 1, message }
    }

    if words is [] | ["at" | "expect", ..] { continue }
    settings.read_setting(words) catch e {
      fail Mistake { line_number: index + 1, message: e.message }
    }
  }

  var script = settings.finish()
  for index, words in lines {
    script.read_line(words, index + 1) catch e {
      fail Mistake { line_number: index + 1, message: e.message }
    }
  }

  script
}

fn words_before_comment(line: Str) -> List<Str> {
  var words = line.words().list()
  if words.find_where(word => word.starts_with("#")) is some(comment) { words.truncate(comment) }
  words
}

pub fn Script.with_seed(self, seed: Int) -> Scenario {
  claim result.cues.size == @cues.size
  claim every next in 1..result.cues.size { result.cues[next - 1].at <= result.cues[next].at }
  claim every written in @cues {
    any cue in result.cues {
      cue.action == written.action and written.timing.allows(cue.at)
    }
  }

  var cues = List<Cue>()
  for index, cue in @cues {
    cues.push(Cue { at: cue.timing.time(seed, index), action: cue.action, text: cue.text })
  }

  cues.sort_by(cue => cue.at)
  Scenario { station: @station, names: @names, seed, length: @length, cues }
}

spec fn Timing.allows(self, time: Duration) -> Bool {
  match self {
    :fixed(at) => time == at
    :drawn(range) => time == time.round_down(1ms) and range.from.ms() <= time.ms() < range.to.ms()
  }
}

pub proof fn expectations_never_change_a_run(script: Script, others: List<Expectation>, seed: Int) {
  claim Script { ..script, expectations: others }.with_seed(seed) == script.with_seed(seed)
}

// Each cue has a stream of its own, and the network has stream 0. So writing a drawn time in place
// of its range changes nothing else.
fn Timing.time(self, seed: Int, cue_index: Int) -> Duration {
  claim @allows(result)

  match self {
    :fixed(at) => at
    :drawn(range) => {
      var rng = random.stream(seed, cue_index + 1)
      rng.between(range.from.ms(), range.to.ms() - 1) * 1ms
    }
  }
}

fn Settings.read_setting(edit self, words: [Str]) {
  was_set = match words {
    ["studios", _, ..] => replace(edit @studios, read_studios(words[1..])) is not none
    ["length", word] => replace(edit @length, read_duration(word)) is not none
    ["timeout", word] => replace(edit @timeout, read_timeout(word)) is not none
    ["seed", word] => replace(edit @seed, read_seed(word)) is not none
    else => fail BadLine {
      message: "expected `studios NAME...`, `length TIME`, `timeout TIME`, `seed NUMBER`, `at TIME ACTION` or `expect FROM..TO ...`",
    }
  }

  if was_set { fail BadLine { message: "`{words[0]}` is set twice" } }
}

fn Settings.finish(self) -> Script {
  studios = @studios else fail Mistake { line_number: none, message: "there's no `studios` line" }
  length = @length else fail Mistake { line_number: none, message: "there's no `length` line" }
  var station = Station { studios: studios.size }
  if @timeout is some(timeout) { station.timeout = timeout }
  Script { station, names: studios + fixed_names, seed: @seed else 1, length, cues: [] }
}

// The machines that every station has, in the order of their ids.
const fixed_names: List<Text> = ["fallback", "transmitter"]

fn read_studios(names: [Str]) -> List<Text> {
  var taken = Set.of(fixed_names), studios = List<Text>()
  for name in names {
    if name.chars.any(char => char.is_unsafe_to_print()) {
      fail BadLine { message: "a studio's name can't have control characters" }
    }

    if not taken.add(name) { fail BadLine { message: "the name `{name}` is taken" } }
    studios.push(name)
  }

  studios
}

// Skips the settings, which have been read already.
fn Script.read_line(edit self, words: [Str], line_number: Int) {
  match words {
    ["at", ..] => @cues.push(@read_cue(words))
    ["expect", ..] => @expectations.push(@read_expectation(words, line_number))
    else => {}
  }
}

fn Script.read_expectation(self, words: [Str], line_number: Int) -> Expectation {
  rule: Rule = match words {
    [_, _, "on", name] => :on(@source(name))
    [_, _, "off", name] => :off(@source(name))
    [_, _, "gap", limit] => :gap(read_duration(limit))
    else => fail BadLine {
      message: "expected `expect FROM..TO`, then `on SOURCE`, `off SOURCE` or `gap TIME`",
    }
  }

  Expectation { line_number, range: @read_range(words[1]), rule, text: words.join(" ") }
}

fn Script.read_cue(self, words: [Str]) -> WrittenCue {
  ["at", when, _, ..] = words else fail BadLine { message: "expected `at TIME ACTION`" }
  timing = @read_timing(when)
  WrittenCue { timing, action: @read_action(words[2..]), text: words[2..].join(" ") }
}

fn Script.read_timing(self, word: Str) -> Timing {
  if word.contains("..") { return :drawn(@read_range(word)) }
  at = read_duration(word)
  if at >= @length { fail BadLine { message: "the run is over by {word}" } }
  :fixed(at)
}

fn Script.read_range(self, word: Str) -> TimeRange {
  (from_word, rest) = word.cut_text("..")
  to_word = rest else ""
  if from_word.is_empty() or to_word.is_empty() {
    fail BadLine { message: "`{word}` isn't a range, such as 10s..12.5s" }
  }

  from = read_whole_ms(from_word)
  to = read_whole_ms(to_word)
  if from >= to {
    fail BadLine { message: "`{word}` has to start before it ends" }
  }

  if to > @length { fail BadLine { message: "the run is over before {to_word}" } }
  TimeRange { from, to }
}

fn Script.read_action(self, words: [Str]) -> Action {
  match words {
    ["ready", name] => :ready(@studio(name), true)
    ["unready", name] => :ready(@studio(name), false)
    ["handover", from, to] => @read_handover(from, to)
    ["crash", name] => :crash(@machine(name))
    ["restart", name] => :restart(@machine(name))
    ["loss", rate] => :network(:loss(read_percent(rate)))
    ["repeat", rate] => :network(:repeat(read_percent(rate)))
    ["delay", shortest, longest] => :network(:delay(read_delay(shortest, longest)))
    ["partition", _, ..] => :network(:partition(words[1..].map(name => @machine(name))))
    ["cut", from, to] => :network(:cut(@machine(from), @machine(to)))
    ["heal"] => :network(:heal)
    else => fail BadLine { message: usage_of(words[0]) }
  }
}

fn Script.read_handover(self, from_name: Str, to_name: Str) -> Action {
  from = @studio(from_name)
  to = @machine(to_name)
  if to == from or to == @station.transmitter() {
    fail BadLine { message: "a handover has to be to another studio or to `fallback`" }
  }

  :handover(from, to)
}

table ActionWord | operands: Str {
  ready          | " STUDIO"
  unready        | " STUDIO"
  handover       | " STUDIO SUCCESSOR"
  crash          | " MACHINE"
  restart        | " MACHINE"
  loss           | " PERCENT"
  repeat         | " PERCENT"
  delay          | " SHORTEST LONGEST"
  partition      | " MACHINE..."
  cut            | " FROM TO"
  heal           | ""
}

fn usage_of(word: Str) -> Text {
  if ActionWord.from_name(word) is some(known) { return "expected `{word}{known.operands}`" }
  choices = ActionWord.all.map(known => known.name).join(", ")
  "`{word}` isn't one of the actions: {choices}"
}

fn Script.machine(self, name: Str) -> Id {
  @names.find_where(known => known == name)
    else fail BadLine { message: "there's no machine named `{name}`" }
}

fn Script.studio(self, name: Str) -> Id {
  id = @machine(name)
  if not @station.is_studio(id) { fail BadLine { message: "`{name}` isn't a studio" } }
  id
}

fn Script.source(self, name: Str) -> Id {
  id = @machine(name)
  if id == @station.transmitter() {
    fail BadLine { message: "a source has to be a studio or `fallback`" }
  }

  id
}

fn read_duration(word: Str) -> Duration {
  if time.parse_duration(word) is some(duration) and duration >= 0s { return duration }
  fail BadLine { message: "`{word}` isn't a time, such as 250ms, 1.5s or 2m" }
}

fn read_whole_ms(word: Str) -> Duration {
  duration = read_duration(word)

  // Reading rounds down to a microsecond, so a finer fraction only shows in the negative.
  negative = time.parse_duration("-" + word.trim_prefix("+").trim_prefix("-"))
  if negative != -duration.round_down(1ms) {
    fail BadLine { message: "`{word}` isn't a whole number of milliseconds" }
  }

  duration
}

fn read_timeout(word: Str) -> Duration {
  timeout = read_duration(word)
  if timeout < min_timeout {
    fail BadLine { message: "the timeout has to be at least {min_timeout}" }
  }

  timeout
}

fn read_delay(shortest_word: Str, longest_word: Str) -> Delay {
  shortest = read_duration(shortest_word)
  longest = read_duration(longest_word)
  if shortest > longest {
    fail BadLine { message: "the shortest delay has to come first" }
  }

  Delay { shortest, longest }
}

fn read_seed(word: Str) -> Int {
  word.to_int() else fail BadLine { message: "`{word}` isn't a whole number of 64 bits" }
}

fn read_percent(word: Str) -> Percent {
  if word.strip_suffix("%")?.to_int() is some(number) and Percent.of(number) is some(percent) {
    return percent
  }

  fail BadLine { message: "`{word}` isn't a whole percentage from 0% to 100%" }
}
