// Helpers for tests that build sets of cycles, and unions and windows of them.
import ./combined { Part, Union }
import ./conditions { Finder }
import ./cycles { Cycle, CycleSet }
import ./plain { Window }
import ./properties
import ./traces

// The picture has a `#` for each cycle that's in the set.
pub fn wave(picture: Text) -> CycleSet {
  var set = CycleSet()
  for cycle, mark in picture.bytes {
    if mark == '#' { set.add(cycle, cycle + 1) }
  }

  set
}

// The lowest bit is cycle 0, and there are six cycles.
pub fn wave_of_bits(bits: Int) -> CycleSet {
  wave(List.filled_by(6, cycle => if ((bits >> cycle) & 1) == 1 { "#" } else { "." }).join(""))
}

// For a set that's too long to draw.
pub fn wave_between(start: Cycle, end: Cycle) -> CycleSet {
  var set = CycleSet()
  set.add(start, end)
  set
}

// Returns the cycles in which the term is true, if the signal `s` has these runs.
pub fn found(term: Str, runs: Str) -> CycleSet {
  recorded = traces.parse("s {runs}")
  var finder = Finder(recorded)
  finder.cycles(properties.Condition { alternatives: [[properties.parse_term(term)]] })
    .merged().value
}

// Each set is one part.
pub fn union_of(sets: [CycleSet]) -> Union {
  Union { parts: sets.map(set => Part.of(Frozen.of(set))) }
}

pub fn window_of(responses: [CycleSet], cancels: [CycleSet], bound: Cycle) -> Window {
  Window { responses: union_of(responses), cancels: union_of(cancels), bound }
}
