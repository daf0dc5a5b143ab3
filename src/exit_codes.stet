// The exit code that the verdicts give, and what a script that reads only that code can rely on.
import ./command_line { Options }
import ./conditions { holds }
import ./properties { Property }
import ./traces { Trace }
import ./verdicts { Verdict, fails_at, is_answered_at }

const all_passed = 0
const some_failed = 1

pub fn of_verdicts(results: [Verdict], must_trigger: Bool) -> u8 {
  if results.all(verdict => verdict.is_pass(must_trigger)) { all_passed } else { some_failed }
}

spec fn has_any_failed_trigger(recorded: Trace, wanted: [Property], options: Options) -> Bool {
  any property in wanted {
    any t: Int { options.covers(t) and fails_at(recorded, property, t) }
  }
}

spec fn is_any_never_answered(recorded: Trace, wanted: [Property], options: Options) -> Bool {
  any property in wanted {
    every t: Int {
      not (options.covers(t) and is_answered_at(recorded, property, t))
    }
  }
}

// The exit code is 1 if any trigger of any property failed in the range, or if a property that must
// trigger had no trigger answered there. Otherwise it's 0.
pub spec fn by_the_rules(recorded: Trace, wanted: [Property], options: Options) -> Int {
  is_failure = has_any_failed_trigger(recorded, wanted, options)
    or (options.must_trigger and is_any_never_answered(recorded, wanted, options))
  if is_failure { 1 } else { 0 }
}

// In the range, the property had a trigger answered, and each trigger is answered or cancelled.
spec fn is_shown_to_hold(recorded: Trace, property: Property, options: Options) -> Bool {
  (any t in 0..recorded.cycle_count { options.covers(t) and is_answered_at(recorded, property, t) })
    and every t: Int {
      if options.covers(t) and holds(recorded, property.trigger, t) {
        is_answered_at(recorded, property, t) or verdicts.is_cancelled_at(recorded, property, t)
      }
    }
}

proof fn passing_shows_it_holds(recorded: Trace, property: Property, options: Options) {
  require any t: Int { options.covers(t) and is_answered_at(recorded, property, t) }
  require every t: Int { not (options.covers(t) and fails_at(recorded, property, t)) }
  claim is_shown_to_hold(recorded, property, options)

  prove every t: Int {
    if options.covers(t) and holds(recorded, property.trigger, t) {
      is_answered_at(recorded, property, t) or verdicts.is_cancelled_at(recorded, property, t)
    }
  } by {
    verdicts.has_one_fate(recorded, property, t)
  }
}

// With --must-trigger, a regression that reads only the exit code can trust a 0.
pub proof fn zero_can_be_trusted(recorded: Trace, wanted: [Property], options: Options) {
  require options.must_trigger and by_the_rules(recorded, wanted, options) == 0
  claim every property in wanted { is_shown_to_hold(recorded, property, options) } by {
    passing_shows_it_holds(recorded, property, options)
  }
}
