// The rule from SPEC.md, and a checker that applies it one cycle at a time. The command never runs
// this checker. It's the standard that the run-skipping one is held to.
import ./combined { Union }
import ./cycles { Cycle, CycleSet }

// A trigger at cycle t is violated exactly when no response occurs in cycles t through t + bound.
pub spec fn is_violated(triggers: CycleSet, responses: Union, bound: Int, t: Int) -> Bool {
  triggers.has(t) and every cycle in t..t + bound + 1 { not responses.has(cycle) }
}

fn occurs(events: CycleSet, cycle: Int) -> Bool {
  claim result == events.has(cycle)

  events.spans.any(span => span.start <= cycle < span.end)
}

fn occurs_in_any(events: Union, cycle: Int) -> Bool {
  claim result == events.has(cycle)

  events.parts.any(part => occurs(part.value, cycle))
}

pub fn is_answered(responses: Union, t: Cycle, bound: Cycle) -> Bool {
  claim result == any cycle in t..t + bound + 1 { responses.has(cycle) }

  for cycle in t..t + bound + 1 {
    if occurs_in_any(responses, cycle) { return true }
  }

  false
}

// Returns the cycles of the triggers that are violated.
pub fn failed_triggers(triggers: CycleSet, responses: Union, bound: Cycle) -> CycleSet {
  claim every t: Int { result.has(t) == is_violated(triggers, responses, bound, t) }
  claim never panics
  claim terminates

  var failed = CycleSet()
  for t in 0..triggers.end() {
    // Every cycle before t has been judged by the rule, and no other.
    invariant failed.end() <= t
    invariant every earlier: Int {
      failed.has(earlier) == (earlier < t and is_violated(triggers, responses, bound, earlier))
    }

    if occurs(triggers, t) and not is_answered(responses, t, bound) { failed.add(t, t + 1) }
  }

  failed
}
