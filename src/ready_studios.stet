// What the transmitter knows of the steady studios' readiness, from their polls.
import ./messages { Readiness }
import ./station { Station }

// No time is later than this, which is the longest Duration.
const end_of_time = (1 << 60) * 1us

// The times are when the latest such poll arrived. An electable studio is ready too.
pub type ReadyStudios {
  pub readonly station: Station,
  pub readonly ready_at: Duration? = none,
  pub readonly electable_at: Duration? = none,
}

pub fn ReadyStudios.new(station: Station) -> ReadyStudios { ReadyStudios { station } }

pub fn ReadyStudios.hear(edit self, readiness: Readiness, now: Duration) {
  if readiness is not :unready { @ready_at = now }
  if readiness is :electable { @electable_at = now }
}

pub fn ReadyStudios.has_ready(self, now: Duration) -> Bool {
  @ready_at is some(at) and now < at + @station.timeout
}

pub fn ReadyStudios.has_electable(self, now: Duration) -> Bool {
  @electable_at is some(at) and now < at + @station.electable_lasts()
}

// Whether a ready studio has polled within the time to speak up. A poll has to lapse by the end of
// time, so it never counts as later than a timeout before that.
pub fn ReadyStudios.has_just_spoken_up(self, now: Duration) -> Bool {
  at = @ready_at else return false
  now - min(at, end_of_time - @station.timeout) < @station.time_to_speak_up()
}

test "a poll is just heard for half a timeout, ready for one and electable for two" {
  var studios = ReadyStudios(Station { studios: 2 })
  expect not (studios.has_ready(0s) or studios.has_just_spoken_up(0s))

  studios.hear(:electable, 10s)
  studios.hear(:unready, 10.1s)
  expect [10.499s, 10.5s].map(now => studios.has_just_spoken_up(now)) == [true, false]
  expect [10.999s, 11s].map(now => studios.has_ready(now)) == [true, false]
  expect [11.999s, 12s].map(now => studios.has_electable(now)) == [true, false]
}
