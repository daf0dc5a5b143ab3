// The checker that the command runs. Its work depends on how often the signals change, and not on
// the number of cycles or on the bound.
import ./combined { Union }
import ./cycles { Cycle, CycleSet, with_span }
import ./plain { is_violated }

// The cycles from some start up to `end`, which all have the same verdict.
data Stretch { end: Cycle, is_failing: Bool }

// Returns the verdict at cycle `start`, and how far it's sure to stay the same.
fn stretch_from(triggers: CycleSet, responses: Union, bound: Cycle, start: Cycle) -> Stretch {
  require start < triggers.end()
  claim start < result.end <= triggers.end()
  claim every t in start..result.end {
    is_violated(triggers, responses, bound, t) == result.is_failing
  }

  firing = triggers.span_from(start) else panic("there's a trigger before the set's end")
  if start < firing.start { return Stretch { end: firing.start, is_failing: false } }

  response = responses.span_from(start) else return Stretch { end: firing.end, is_failing: true }

  // This response answers the triggers from `bound` cycles before it starts until it ends.
  first_answered = response.start - bound
  if start < first_answered {
    Stretch { end: min(firing.end, first_answered), is_failing: true }
  } else {
    prove every t in start..response.end { responses.has(max(t, response.start)) }
    Stretch { end: min(firing.end, response.end), is_failing: false }
  }
}

// Returns the cycles of the triggers that have no response within `bound` cycles.
pub fn failed_triggers(triggers: CycleSet, responses: Union, bound: Cycle) -> CycleSet {
  claim same as plain.failed_triggers
  claim every t: Int { result.has(t) == is_violated(triggers, responses, bound, t) }

  var failed = CycleSet(), t: Cycle = 0
  while t < triggers.end() {
    invariant t <= triggers.end() and failed.end() <= t
    invariant failed == plain.failed_triggers.after(t).failed

    stretch = stretch_from(triggers, responses, bound, t)

    // The plain checker adds a failing stretch one cycle at a time, and passes over any other.
    prove every i in t..stretch.end + 1 {
      plain.failed_triggers.after(i).failed.spans
        == if stretch.is_failing { with_span(failed.spans, t, i) } else { failed.spans }
    }

    if stretch.is_failing { failed.add(t, stretch.end) }
    t = stretch.end
  }

  failed
}
