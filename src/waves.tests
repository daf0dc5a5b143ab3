// Helpers for tests that draw a signal as text, with a `#` for each cycle in which it's true.
import ./cycles { CycleSet }

pub fn wave(picture: Text) -> CycleSet {
  var set = CycleSet()
  for cycle, mark in picture.bytes {
    if mark == '#' { set.add(cycle, cycle + 1) }
  }

  set
}
