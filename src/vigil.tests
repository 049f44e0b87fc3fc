// Finds the same situation on each beat from `first` up to `end`.
fn Vigil.find(edit self, situation: Situation, first: Int, end: Int) {
  for beat in first..end { @beat(situation, beat * 100ms) }
}

fn new_vigil() -> Vigil { Vigil(Station { studios: 2 }) }

test "one outage never makes the fallback player overdue, however long it is and the waits are" (
  before: u8,
  during: u8,
  after: u8,
  was_on_air: Bool,
) {
  back = Int(before) + during
  var vigil = new_vigil()
  vigil.find(if was_on_air { :on_air } else { :waiting(0s) }, 0, before)
  vigil.find(:cut_off, before, back)
  vigil.find(:waiting(back * 100ms), back, back + after)
  expect not vigil.is_overdue()
}

test "after two outages, the fallback player is overdue once it has waited twelve timeouts in all" {
  var vigil = new_vigil()
  vigil.find(:waiting(0s), 0, 20)
  vigil.find(:cut_off, 20, 600)
  vigil.find(:waiting(60s), 600, 620)

  // Three timeouts of the second outage count.
  vigil.find(:cut_off, 620, 1000)
  vigil.find(:waiting(100s), 1000, 1049)
  expect not vigil.is_overdue()
  vigil.find(:waiting(100s), 1049, 1050)
  expect vigil.is_overdue()

  vigil.find(:studio_on_air, 1050, 1051)
  expect not vigil.is_overdue()
}

test "the fallback player doesn't wait to resume again until it has had twenty timeouts on air" {
  (beats_on_air, is_overdue) = each((1, true), (199, true), (200, false))
  var vigil = new_vigil()
  vigil.find(:on_air, 0, 10)
  vigil.find(:waiting(1s), 10, 60)
  next = 60 + beats_on_air
  vigil.find(:on_air, 60, next)
  vigil.find(:waiting(next * 100ms), next, next + 1)
  expect vigil.is_overdue() == is_overdue
}
