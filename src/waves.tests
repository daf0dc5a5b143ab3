// Helpers for tests that draw a signal as text, with a `#` for each cycle in which it's true.
import ./cycles { CycleSet }

pub fn wave(picture: Text) -> CycleSet {
  var set = CycleSet()
  for cycle, mark in picture.bytes {
    if mark == '#' { set.add(cycle, cycle + 1) }
  }

  set
}

// The lowest bit is cycle 0, and there are six cycles.
pub fn wave_of_bits(bits: Int) -> CycleSet {
  wave(List.filled_by(6, cycle => if ((bits >> cycle) & 1) == 1 { "#" } else { "." }).join(""))
}
