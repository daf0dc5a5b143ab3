// Judges a property against a trace.
import ./checker
import ./cycles { CycleSet }
import ./properties { Property, Term }
import ./terms { makes_sense }
import ./traces { Trace }

pub data Verdict {
  property: Property,
  trigger_count: Int,
  responses: Frozen<CycleSet>,  // Properties with the same response share this.
  failed: CycleSet,
}

pub spec fn holds(recorded: Trace, term: Term, cycle: Int) -> Bool {
  terms.is_true(recorded, term, cycle)
}

// The rule from SPEC.md, in terms of the trace itself.
pub spec fn fails_at(recorded: Trace, property: Property, t: Int) -> Bool {
  holds(recorded, property.trigger, t)
    and every cycle in t..t + property.bound + 1 { not holds(recorded, property.response, cycle) }
}

pub spec fn is_triggered(recorded: Trace, property: Property) -> Bool {
  any t: Int { holds(recorded, property.trigger, t) }
}

pub spec fn triggers_in(recorded: Trace, property: Property) -> Int {
  range_list(0, recorded.cycle_count).count(t => holds(recorded, property.trigger, t))
}

pub spec fn failures_in(recorded: Trace, property: Property) -> Int {
  range_list(0, recorded.cycle_count).count(t => fails_at(recorded, property, t))
}

// All that the verdict says about its property is what the trace shows.
pub spec fn Verdict.is_true_of(self, recorded: Trace) -> Bool {
  @trigger_count == triggers_in(recorded, @property)
    and (every t: Int { @failed.has(t) == fails_at(recorded, @property, t) })
    and (every t: Int {
      @responses.value.has(t) == holds(recorded, @property.response, t)
    })
}

// Judges properties against one trace. It looks for each term once, however many use it.
pub type Judge { pub readonly recorded: read Trace, found: Map<Term, Frozen<CycleSet>> }
  claim every term, cycles in @found {
    makes_sense(@recorded, term)
      and every cycle: Int { cycles.value.has(cycle) == holds(@recorded, term, cycle) }
  }

pub fn Judge.new(recorded: Trace) -> Judge {
  claim identical(result.recorded, recorded)

  Judge { recorded, found: Map() }
}

fn Judge.cycles(edit self, term: Term) -> Frozen<CycleSet> {
  claim identical(@recorded, old @recorded)
  claim succeeds == makes_sense(@recorded, term)
  claim if succeeds {
    every cycle: Int { result.value.has(cycle) == holds(@recorded, term, cycle) }
  }

  if @found.get(term) is some(known) { return known }
  cycles = Frozen.of(terms.cycles_where(@recorded, term))
  @found[term] = cycles
  cycles
}

pub fn Judge.verdict(edit self, property: Property) -> Verdict {
  claim identical(@recorded, old @recorded)

  // A property is refused for a missing signal, or a bus that's tested as a bit, and nothing else.
  claim succeeds
    == (makes_sense(@recorded, property.trigger) and makes_sense(@recorded, property.response))

  claim if succeeds { result.property == property }
  claim if succeeds { result.is_true_of(@recorded) }

  // A trigger at cycle t fails exactly when no response occurs in cycles t through t + bound.
  claim if succeeds {
    every t: Int {
      result.failed.has(t)
        == (holds(@recorded, property.trigger, t) and every cycle in t..t + property.bound + 1 {
          not holds(@recorded, property.response, cycle)
        })
    }
  }

  // A trigger that passes has a response of its own, which is neither too early nor too late.
  claim if succeeds {
    every t: Int {
      if holds(@recorded, property.trigger, t) and not result.failed.has(t) {
        any cycle: Int {
          holds(@recorded, property.response, cycle) and 0 <= cycle - t <= property.bound
        }
      }
    }
  }

  // Nothing is reported at a cycle that isn't in the trace.
  claim if succeeds {
    every t: Int {
      if result.failed.has(t) { 0 <= t < @recorded.cycle_count }
    }
  }

  triggers = @cycles(property.trigger)
  responses = @cycles(property.response)
  failed = checker.failed_triggers(triggers.value, responses.value, property.bound)

  // Every trigger is inside the trace, so counting up to its end counts them all.
  prove triggers.value.end() <= @recorded.cycle_count

  Verdict { property, trigger_count: triggers.value.count(), responses, failed }
}

pub fn Verdict.is_violated(self) -> Bool {
  claim result == any t: Int { @failed.has(t) }

  @failed.first_from(0) is not none
}

// Decides both the property's PASS or FAIL and its part in the exit code.
pub fn Verdict.is_failure(self, must_trigger: Bool) -> Bool {
  claim every recorded: Trace {
    if @is_true_of(recorded) {
      result == (@is_violated() or (must_trigger and not is_triggered(recorded, @property)))
    }
  }

  @is_violated() or (must_trigger and @trigger_count == 0)
}

pub fn Verdict.failure_count(self) -> Int {
  claim (result > 0) == @is_violated()
  claim every recorded: Trace {
    if @is_true_of(recorded) { result == failures_in(recorded, @property) }
  }

  @failed.count()
}
