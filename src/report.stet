// Words the report.
import ./conditions { holds }
import ./cycles { Cycle, Span }
import ./excerpts { Layout }
import ./properties { Property }
import ./ranges { Range }
import ./traces { Trace }
import ./verdicts { Verdict, fails_at, is_absent }
import ./violations { Queue, Violation }

// There's one layout for each verdict.
pub type Report {
  pub readonly recorded: read Trace,
  pub readonly range: Range,
  pub readonly results: [Verdict],
  pub readonly must_trigger: Bool,
  layouts: List<Layout>,
}
  claim every verdict in @results {
    verdict.is_true_of(@recorded) and verdict.checked == @range.cycles
  }
  claim @layouts.size == @results.size
  claim every index, layout in @layouts {
    property = @results[index].property
    identical(layout.recorded, @recorded) and every name: Text {
      if property.mentions(name) { layout.shows(name) }
    }
  }

// Every property's tables have these signals, and this many cycles of context.
pub spec fn Report.shows(self, names: [Text], context: Int) -> Bool {
  every layout in @layouts {
    layout.context == context and every name in names { layout.shows(name) }
  }
}

// Each entry shows its property's own signals, and then those in `also_shown`.
pub fn Report.new(
  recorded: Trace,
  range: Range,
  results: [Verdict],
  also_shown: [Text],
  context: Cycle,
  must_trigger: Bool,
) -> Report {
  proved require every verdict in results {
    verdict.is_true_of(recorded) and verdict.checked == range.cycles
  }

  claim if succeeds {
    identical(result.recorded, recorded) and result.range == range and result.results == results
  }

  claim if succeeds {
    result.shows(also_shown, context) and result.must_trigger == must_trigger
  }

  // It only fails if a signal that it has to show is missing.
  claim if fails {
    (any name in also_shown { not recorded.has_signal(name) }) or any verdict in results {
      any name: Text {
        verdict.property.mentions(name) and not recorded.has_signal(name)
      }
    }
  }

  var layouts = List<Layout>()
  for verdict in results {
    var names = verdict.property.signals()
    names.extend(also_shown)
    layouts.push(Layout(recorded, names, context))
  }

  Report { recorded, range, results, must_trigger, layouts }
}

spec fn counted(count: Int, noun: [u8]) -> [u8] {
  decimal_with_commas(count) + " " + if count == 1 { noun } else { noun + "s" }
}

// The report's first line.
fn coverage(range: Range, cycle_count: Cycle) -> Text {
  // It gives the range exactly if one was asked for, by the trace's own cycle numbers.
  spec first = range.cycles.start
  spec last = range.cycles.end - 1
  claim if range.is_given {
    result
      == "Checked "
        + decimal_with_commas(last - first + 1)
        + " of "
        + counted(cycle_count, "cycle")
        + ", from cycle {first} to cycle {last}."
  } else {
    result == "Checked " + counted(cycle_count, "cycle") + "."
  }

  whole = cycle_count.with_noun("cycle")
  if not range.is_given { return "Checked {whole}." }

  Span { start, end } = range.cycles
  "Checked {(end - start).with_commas()} of {whole}, from cycle {start} to cycle {end - 1}."
}

// What the summary has to say of a property with this many triggers, of which this many failed and
// this many were cancelled.
spec fn summary_line(
  property: [u8],
  triggers: Int,
  failures: Int,
  cancelled: Int,
  must_trigger: Bool,
) -> [u8] {
  of_all = counted(triggers, "trigger")
  ending = if cancelled > 0 { ", " + decimal_with_commas(cancelled) + " cancelled)" } else { ")" }
  if failures > 0 {
    "FAIL  "
      + property
      + "  ("
      + decimal_with_commas(failures)
      + " of "
      + of_all
      + " failed"
      + ending
  } else if triggers > 0 {
    label = if must_trigger and cancelled == triggers { "FAIL  " } else { "PASS  " }
    label + property + "  (" + of_all + ending
  } else if must_trigger {
    "FAIL  " + property + "  (never triggered)"
  } else {
    "PASS  " + property + "  (never triggered)"
  }
}

fn outcome(verdict: Verdict, must_trigger: Bool) -> Text {
  // PASS or FAIL, and the counts, are what going through the trace a cycle at a time would give.
  claim every recorded: Trace {
    if verdict.is_true_of(recorded) {
      triggers = verdicts.triggers_in(recorded, verdict.property, verdict.checked)
      failures = verdicts.failures_in(recorded, verdict.property, verdict.checked)
      cancelled = verdicts.cancellations_in(recorded, verdict.property, verdict.checked)
      result == summary_line("{verdict.property}", triggers, failures, cancelled, must_trigger)
    }
  }

  triggers = verdict.trigger_count.with_noun("trigger")
  label = if verdict.is_pass(must_trigger) { "PASS" } else { "FAIL" }
  cancelled = verdict.cancelled_count
  ending = if cancelled > 0 { ", {cancelled.with_commas()} cancelled)" } else { ")" }
  if verdict.has_failed_trigger() {
    failures = verdict.failure_count().with_commas()
    "{label}  {verdict.property}  ({failures} of {triggers} failed{ending}"
  } else if verdict.trigger_count == 0 {
    "{label}  {verdict.property}  (never triggered)"
  } else {
    "{label}  {verdict.property}  ({triggers}{ending}"
  }
}

// The trace shows that this trigger failed, and its deadline is t + N.
spec fn is_real(recorded: Trace, property: Property, violation: Violation) -> Bool {
  fails_at(recorded, property, violation.trigger)
    and violation.deadline == violation.trigger + property.bound
}

// Says whether the response was late or never came, or whether it may have come after the trace.
fn explanation(recorded: Trace, verdict: Verdict, violation: Violation) -> Text {
  proved require verdict.is_true_of(recorded) and is_real(recorded, verdict.property, violation)

  // If there's a response after the trigger, it names the first, which really is late.
  claim every late in violation.trigger..recorded.cycle_count {
    if holds(recorded, verdict.property.response, late)
        and is_absent(recorded, verdict.property.response, violation.trigger, late) {
      delay = counted(late - violation.deadline, "cycle")
      late > violation.deadline
        and result == "The next response is at cycle {late}, " + delay + " after the deadline."
    }
  }

  // If there's none, it says so, and whether the trace reached the deadline.
  claim if is_absent(recorded, verdict.property.response, violation.trigger, recorded.cycle_count) {
    if violation.deadline < recorded.cycle_count {
      result == "There's no response in the rest of the trace."
    } else {
      last = recorded.cycle_count - 1
      result == "There's no response, but the trace ends at cycle {last}, before the deadline."
    }
  }

  last_cycle = recorded.cycle_count - 1
  if verdict.responses.span_from(violation.trigger) is some(Span { start: late, .. }) {
    delay = (late - violation.deadline).with_noun("cycle")
    "The next response is at cycle {late}, {delay} after the deadline."
  } else if last_cycle < violation.deadline {
    "There's no response, but the trace ends at cycle {last_cycle}, before the deadline."
  } else {
    "There's no response in the rest of the trace."
  }
}

fn heading(recorded: Trace, verdict: Verdict, violation: Violation) -> Text {
  proved require verdict.is_true_of(recorded) and is_real(recorded, verdict.property, violation)

  // It gives t + N as the failure cycle.
  spec t = violation.trigger
  claim result
    == "\nTrigger at cycle {t} failed at cycle {t + verdict.property.bound}: {verdict.property}\n"
      + "  {explanation(recorded, verdict, violation)}\n"

  cycles = "Trigger at cycle {violation.trigger} failed at cycle {violation.deadline}"
  "\n{cycles}: {verdict.property}\n  {explanation(recorded, verdict, violation)}\n"
}

spec fn has_entry(index: Int, t: Int) -> Bool {
  any Report.write_entry(_, done, _) returned _ { done.index == index and done.trigger == t }
}

fn Report.write_entry<E>(self, violation: Violation, add: fn([u8]) fails E) {
  proved require 0 <= violation.index < @results.size
  proved require is_real(@recorded, @results[violation.index].property, violation)
  proved require @range.cycles.has(violation.trigger)

  add(heading(@recorded, @results[violation.index], violation))
  @layouts[violation.index].write(violation, add)
}

// Passes the report to `add`, a piece at a time.
pub fn Report.write<E>(self, add: fn([u8]) fails E) {
  claim if succeeds { coverage(@range, @recorded.cycle_count) called }

  // Every property has one line in the summary.
  claim if succeeds {
    outcome.calls.size == @results.size
      and every verdict in @results { outcome(verdict, @must_trigger) called }
  }

  // The entries are in order of trigger cycle and then of property, so none is repeated.
  claim before Report.write_entry(_, next, _) {
    every Report.write_entry(_, done, _) returned _ {
      (done.trigger, done.index) < (next.trigger, next.index)
    }
  }

  // Every trigger that failed in the range gets an entry, unless the output stops.
  claim if succeeds {
    every index: Int, t: Int {
      if 0 <= index < @results.size
          and @range.cycles.has(t)
          and fails_at(@recorded, @results[index].property, t) {
        has_entry(index, t)
      }
    }
  }

  add("{coverage(@range, @recorded.cycle_count)}\n")
  for verdict in @results { add("{outcome(verdict, @must_trigger)}\n") }

  var queue = Queue(@results)
  while queue.pop() is some(violation) {
    invariant every index: Int, t: Int {
      if 0 <= index < @results.size and @results[index].failed.has(t) {
        queue.has(index, t) or has_entry(index, t)
      }
    }

    invariant every Report.write_entry(_, done, _) returned _ {
      every index: Int, t: Int {
        if queue.has(index, t) { (done.trigger, done.index) < (t, index) }
      }
    }

    @write_entry(violation, add)
  }
}
