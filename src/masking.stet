// Lets the `!=` terms of one signal share their cycles.
//
// A term usually takes memory only by the runs of its own value. But `s!=VALUE` also has a gap
// wherever s is unknown, so on a bus that's x between transfers, each such term would keep a span
// for every transfer. Those terms are kept as two sets instead:
//
// - The base has the cycles in which the signal is known. A `Finder` keeps it once for all of them.
// - The term's mask leaves out the runs of its value.
//
// The term is true in the cycles that both have, which a `Part` (combined.stet) searches without
// listing them. An `&&` or a range only narrows the mask, so the base stays shared.
import ./combined { Part, Union, max_copied_ratio }
import ./cycles { CycleSet }
import ./properties { Term }
import ./signals { Signal, is_unknown }
import ./terms { is_true, makes_sense, rises }
import ./traces { Trace }

// Masking saves nothing on a signal with up to this many unknown runs, and costs an extra pass.
const max_unmasked_unknown_runs = 4

// The cycles in which the signal is known, or for terms inside `rose`, those in which it becomes
// so.
pub data Base { signal: Text, is_rising: Bool }

pub spec fn Base.has(self, recorded: Trace, cycle: Int) -> Bool {
  recorded.is_known(@signal, cycle) and not (@is_rising and recorded.is_known(@signal, cycle - 1))
}

// Returns the base that the term shares, or none if the term is better kept by itself.
pub fn base_of(recorded: Trace, term: Term) -> Base? {
  if term.test.comparison is not :unequal or term.edge == :fell { return none }

  // A missing signal is refused when the term is looked for by itself.
  signal = recorded.signal(term.test.signal) catch _ { return none }
  if signal.unknown_run_count <= max_unmasked_unknown_runs { return none }

  Base { signal: term.test.signal, is_rising: term.edge == :rose }
}

pub fn base_cycles(recorded: Trace, base: Base) -> CycleSet {
  claim succeeds == recorded.has_signal(base.signal)
  claim if succeeds {
    every cycle: Int { result.has(cycle) == base.has(recorded, cycle) }
  }

  known = recorded.signal(base.signal).known_cycles()
  if base.is_rising { rises(known) } else { known }
}

// Returns a set that has a known cycle exactly if the signal has another value than this one there.
// Each span goes on through any unknown cycles that follow it, since the base leaves those out. So
// there are at most as many gaps as runs of this value, and one more.
fn mask_without(signal: Signal, value: Str) -> CycleSet {
  claim every cycle: Int {
    if signal.is_known(cycle) { result.has(cycle) == not signal.has_value(value, cycle) }
  }

  claim every cycle: Int {
    if result.has(cycle) and not result.has(cycle - 1) { signal.is_known(cycle) }
  }

  var mask = CycleSet()
  for run in signal.runs {
    is_kept = if is_unknown(run.value) {
      run.start > 0 and mask.end() == run.start
    } else {
      run.value != value
    }

    if is_kept { mask.add(run.start, run.end) }
  }

  mask
}

// Returns the term's cycles, given those of its base, in memory that goes by the runs of its value.
pub fn masked_cycles(recorded: Trace, term: Term, base: Frozen<CycleSet>) -> Union {
  proved require base_of(recorded, term) is some(shared)
    and every cycle: Int { base.value.has(cycle) == shared.has(recorded, cycle) }

  claim succeeds == makes_sense(recorded, term)
  claim if succeeds {
    every cycle: Int { result.has(cycle) == is_true(recorded, term, cycle) }
  }

  // `s!=x` is the usual way to ask whether s is known, and would only be slowed by a mask.
  if term.test.value == "x" { return Union { parts: [Part.of(base)] } }

  mask = mask_without(recorded.signal(term.test.signal), term.test.value)
  masked = Part.masked(base, mask)
  if term.edge is none { return Union { parts: [masked] } }

  // The test rises where the signal becomes known, and also where it leaves the value.
  leaving = Part.of(Frozen.of(rises(mask)))
  Union { parts: [masked, leaving] }.merged_up_to(max_copied_ratio * mask.spans.size)
}
