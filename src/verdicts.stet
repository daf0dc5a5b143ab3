// What a verdict on a property says, and what makes it true of a trace. judging.stet reaches one.
import ./combined { Union }
import ./conditions { holds }
import ./cycles { CycleSet, Span }
import ./properties { Condition, Property }
import ./traces { Trace }

pub data Verdict {
  property: read Property,
  checked: Span,  // The triggers are those in these cycles.
  trigger_count: Int,
  cancelled_count: Int,
  responses: Union,
  failed: CycleSet,
}

// Every term has a signal that's in the trace, and none tests a bus as a bit.
pub spec fn makes_sense(recorded: Trace, property: Property) -> Bool {
  conditions.makes_sense(recorded, property.trigger)
    and conditions.makes_sense(recorded, property.response)
    and conditions.makes_sense(recorded, property.unless)
}

// The condition is true in no cycle from `start` up to, but not including, `end`.
pub spec fn is_absent(recorded: Trace, condition: Condition, start: Int, end: Int) -> Bool {
  every cycle in start..end { not holds(recorded, condition, cycle) }
}

// The three fates of a trigger at cycle t, in terms of the trace itself. No range affects them.
pub spec fn fails_at(recorded: Trace, property: Property, t: Int) -> Bool {
  holds(recorded, property.trigger, t)
    and is_absent(recorded, property.response, t, t + property.bound + 1)
    and is_absent(recorded, property.unless, t, t + property.bound + 1)
}

pub spec fn is_cancelled_at(recorded: Trace, property: Property, t: Int) -> Bool {
  holds(recorded, property.trigger, t) and any cycle in t..t + property.bound + 1 {
    holds(recorded, property.unless, cycle) and is_absent(recorded, property.response, t, cycle)
  }
}

pub spec fn is_answered_at(recorded: Trace, property: Property, t: Int) -> Bool {
  holds(recorded, property.trigger, t) and any cycle in t..t + property.bound + 1 {
    holds(recorded, property.response, cycle) and is_absent(recorded, property.unless, t, cycle + 1)
  }
}

// Every trigger is exactly one of answered, cancelled and failed.
pub proof fn has_one_fate(recorded: Trace, property: Property, t: Int) {
  claim Int(is_answered_at(recorded, property, t))
      + Int(is_cancelled_at(recorded, property, t))
      + Int(fails_at(recorded, property, t))
    == Int(holds(recorded, property.trigger, t))
}

pub spec fn is_ever_answered(recorded: Trace, property: Property, checked: Span) -> Bool {
  any t: Int { checked.has(t) and is_answered_at(recorded, property, t) }
}

pub spec fn triggers_in(recorded: Trace, property: Property, checked: Span) -> Int {
  range_list(0, recorded.cycle_count)
    .count(t => checked.has(t) and holds(recorded, property.trigger, t))
}

pub spec fn failures_in(recorded: Trace, property: Property, checked: Span) -> Int {
  range_list(0, recorded.cycle_count).count(t => checked.has(t) and fails_at(recorded, property, t))
}

pub spec fn cancellations_in(recorded: Trace, property: Property, checked: Span) -> Int {
  range_list(0, recorded.cycle_count)
    .count(t => checked.has(t) and is_cancelled_at(recorded, property, t))
}

// Before any cycle, the triggers outnumber the cancelled ones exactly if one had another fate.
proof fn fates_add_up(recorded: Trace, property: Property, checked: Span, end: Int) {
  require 0 <= end
  decreases end

  spec triggers =
    range_list(0, end).count(t => checked.has(t) and holds(recorded, property.trigger, t))
  spec cancelled =
    range_list(0, end).count(t => checked.has(t) and is_cancelled_at(recorded, property, t))
  claim triggers >= cancelled
  claim (triggers > cancelled) == any t in 0..end {
    checked.has(t) and (is_answered_at(recorded, property, t) or fails_at(recorded, property, t))
  }

  if end > 0 {
    fates_add_up(recorded, property, checked, end - 1)
    has_one_fate(recorded, property, end - 1)
  }
}

// All that the verdict says about its property is what the trace shows.
pub spec fn Verdict.is_true_of(self, recorded: Trace) -> Bool {
  @trigger_count == triggers_in(recorded, @property, @checked)
    and @cancelled_count == cancellations_in(recorded, @property, @checked)
    and (every t: Int {
      @failed.has(t) == (@checked.has(t) and fails_at(recorded, @property, t))
    })
    and (every t: Int { @responses.has(t) == holds(recorded, @property.response, t) })
}

pub fn Verdict.has_failed_trigger(self) -> Bool {
  claim result == any t: Int { @failed.has(t) }

  @failed.first_from(0) is not none
}

// The trigger is true in no checked cycle, or is always cancelled.
fn Verdict.breaks_must_trigger(self) -> Bool { @trigger_count == @cancelled_count }

// Decides both the property's PASS or FAIL and its part in the exit code.
pub fn Verdict.is_pass(self, must_trigger: Bool) -> Bool {
  claim every recorded: Trace {
    if @is_true_of(recorded) {
      result
        == (not @has_failed_trigger()
          and (not must_trigger or is_ever_answered(recorded, @property, @checked)))
    }
  } by {
    fates_add_up(recorded, @property, @checked, recorded.cycle_count)
  }

  not @has_failed_trigger() and not (must_trigger and @breaks_must_trigger())
}

pub fn Verdict.failure_count(self) -> Int {
  claim (result > 0) == @has_failed_trigger()
  claim every recorded: Trace {
    if @is_true_of(recorded) { result == failures_in(recorded, @property, @checked) }
  }

  @failed.count()
}
