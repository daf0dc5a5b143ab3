// Works out which of a trace's cycles --from and --to leave to be checked.
import ./cycles { Cycle, Span }
import ./syntax { Mistake }

// The cycles that can be triggers, and whether the user asked for them.
pub data Range { cycles: Span, is_given: Bool }

// Returns the trace's cycles from `first` through `last`. Either may be left open.
pub fn Range.new(first: Cycle?, last: Cycle?, cycle_count: Cycle) -> Range {
  claim if succeeds {
    every cycle: Int {
      result.cycles.has(cycle)
        == ((first else 0) <= cycle < cycle_count and cycle <= (last else cycle))
    }
  }

  claim if succeeds { result.is_given == (first is not none or last is not none) }
  claim fails == (first is some(start) and (start >= cycle_count or start > (last else start)))

  // No choice of options can make a trace pass by checking none of it.
  claim if succeeds and cycle_count > 0 { result.cycles.has(result.cycles.start) }

  if first is some(start) {
    if last is some(to) and start > to {
      fail Mistake { message: "cycle {start} is after --to, which is cycle {to}" }
    }

    if start >= cycle_count {
      fail Mistake { message: "cycle {start} is after the trace ends, at cycle {cycle_count - 1}" }
    }
  }

  end = if last is some(to) and to < cycle_count { to + 1 } else { cycle_count }
  Range {
    cycles: Span { start: first else 0, end },
    is_given: first is not none or last is not none,
  }
}
