// Judges a property against a trace.
import ./checker
import ./cycles { CycleSet }
import ./properties { Condition, Property }
import ./syntax { Mistake }
import ./traces { Trace }

pub data Verdict { property: Property, trigger_count: Int, responses: CycleSet, failed: CycleSet }

spec fn holds(recorded: Trace, condition: Condition, cycle: Int) -> Bool {
  recorded.has_value(condition.signal, condition.value, cycle)
}

fn is_bit_value(value: Str) -> Bool { value is "0" | "1" | "x" | "X" | "z" | "Z" }

fn cycles_where(recorded: Trace, condition: Condition) -> CycleSet {
  claim if succeeds {
    every cycle: Int { result.has(cycle) == holds(recorded, condition, cycle) }
  }

  signal = recorded.signal(condition.signal)

  // A bus that's tested as a bit would miss its triggers, and the property would seem to pass.
  if condition.is_bit and signal.runs.first_where(run => not is_bit_value(run.value)) is some(run) {
    name = condition.signal
    fail Mistake {
      message: "{name} is {run.value} at cycle {run.start}, so it isn't a bit: write {name}=VALUE",
    }
  }

  signal.cycles_with(condition.value)
}

pub fn judge(recorded: Trace, property: Property) -> Verdict {
  claim if succeeds { result.property == property }

  // A trigger at cycle t fails exactly when no response occurs in cycles t through t + bound.
  claim if succeeds {
    every t: Int {
      result.failed.has(t)
        == (holds(recorded, property.trigger, t) and every cycle in t..t + property.bound + 1 {
          not holds(recorded, property.response, cycle)
        })
    }
  }

  // A trigger that passes has a response of its own, which is neither too early nor too late.
  claim if succeeds {
    every t: Int {
      if holds(recorded, property.trigger, t) and not result.failed.has(t) {
        any cycle: Int {
          holds(recorded, property.response, cycle) and 0 <= cycle - t <= property.bound
        }
      }
    }
  }

  // Nothing is reported at a cycle that isn't in the trace.
  claim if succeeds {
    every t: Int {
      if result.failed.has(t) { 0 <= t < recorded.cycle_count }
    }
  }

  triggers = cycles_where(recorded, property.trigger)
  responses = cycles_where(recorded, property.response)
  failed = checker.failed_triggers(triggers, responses, property.bound)
  Verdict { property, trigger_count: triggers.count(), responses, failed }
}

pub fn Verdict.is_violated(self) -> Bool {
  claim result == any t: Int { @failed.has(t) }

  @failed.first_from(0) is not none
}
