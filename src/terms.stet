// Says when a term is true, and finds those cycles in a trace.
import ./cycles { CycleSet }
import ./properties { Term, Test }
import ./signals { Signal }
import ./syntax { Mistake }
import ./traces { Trace }

spec fn passes(recorded: Trace, tested: Test, cycle: Int) -> Bool {
  has_value = recorded.has_value(tested.signal, tested.value, cycle)
  match tested.comparison {
    :bit | :equal => has_value
    :unequal => recorded.is_known(tested.signal, cycle) and not has_value
  }
}

// No test passes before cycle 0, so there a term can rise and can't fall.
pub spec fn is_true(recorded: Trace, term: Term, cycle: Int) -> Bool {
  claim if result { 0 <= cycle < recorded.cycle_count }

  now = passes(recorded, term.test, cycle)
  earlier = passes(recorded, term.test, cycle - 1)
  match term.edge {
    none => now
    some(:rose) => now and not earlier
    some(:fell) => earlier and not now and recorded.is_known(term.test.signal, cycle)
  }
}

// A value that's all x and z, however wide, never makes `!=` or `fell` true.
pub proof fn unknown_is_never_true(recorded: Trace, term: Term, value: Text, cycle: Int) {
  require term.test.comparison is :unequal or term.edge == :fell
  require recorded.has_value(term.test.signal, value, cycle)
  require every c in value.bytes { c is 'x' | 'X' | 'z' | 'Z' }
  claim not is_true(recorded, term, cycle)
}

spec fn is_always_bit(recorded: Trace, name: Str) -> Bool {
  every value: Text, cycle: Int {
    if recorded.has_value(name, value, cycle) { value is "0" | "1" | "x" | "z" | "X" | "Z" }
  }
}

// The signal is in the trace, and if it's tested as a bit, it's one in every cycle.
pub spec fn makes_sense(recorded: Trace, term: Term) -> Bool {
  opaque
  recorded.has_signal(term.test.signal)
    and (term.test.comparison is not :bit or is_always_bit(recorded, term.test.signal))
}

fn is_bit_value(value: Str) -> Bool { value is "0" | "1" | "x" | "X" | "z" | "Z" }

// Returns the first cycle of each span.
pub fn rises(passing: CycleSet) -> CycleSet {
  claim every cycle: Int {
    result.has(cycle) == (passing.has(cycle) and not passing.has(cycle - 1))
  }

  var edges = CycleSet()
  for span in passing.spans { edges.add(span.start, span.start + 1) }
  edges
}

// Returns the cycle after each span, where the signal is known in it.
fn falls(passing: CycleSet, signal: Signal) -> CycleSet {
  claim every cycle: Int {
    result.has(cycle)
      == (passing.has(cycle - 1) and not passing.has(cycle) and signal.is_known(cycle))
  }

  var edges = CycleSet()
  for span in passing.spans {
    if span.end < signal.cycle_count() and not signals.is_unknown(signal.value_at(span.end)) {
      edges.add(span.end, span.end + 1)
    }
  }

  edges
}

pub fn cycles_where(recorded: Trace, term: Term) -> CycleSet {
  claim succeeds == makes_sense(recorded, term)
  claim if succeeds {
    every cycle: Int { result.has(cycle) == is_true(recorded, term, cycle) }
  }

  name = term.test.signal
  signal = recorded.signal(name)

  // A bus that's tested as a bit would miss its triggers, and the property would seem to pass.
  if term.test.comparison is :bit
      and signal.runs.first_where(run => not is_bit_value(run.value)) is some(run) {
    prove recorded.has_value(name, run.value, run.start)
    fail Mistake {
      message: "{name} is {run.value} at cycle {run.start}, so it isn't a bit: write {name}=VALUE",
    }
  }

  passing = match term.test.comparison {
    :bit | :equal => signal.cycles_with(term.test.value)
    :unequal => signal.cycles_with_other(term.test.value)
  }

  match term.edge {
    none => passing
    some(:rose) => rises(passing)
    some(:fell) => falls(passing, signal)
  }
}
