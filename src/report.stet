// Words the report.
import ./cycles { Cycle }
import ./excerpts { Layout }
import ./traces { Trace }
import ./verdicts { Verdict }
import ./violations { Queue, Violation }

// There's one layout for each verdict.
pub type Report { recorded: read Trace, results: [Verdict], layouts: List<Layout> }

// Each entry shows its property's own signals, and then those in `also_shown`.
pub fn Report.new(
  recorded: Trace,
  results: [Verdict],
  also_shown: [Text],
  context: Cycle,
) -> Report {
  var layouts = List<Layout>()
  for verdict in results {
    var names: List<Text> = [verdict.property.trigger.signal, verdict.property.response.signal]
    names.extend(also_shown)
    layouts.push(Layout(recorded, names, context))
  }

  Report { recorded, results, layouts }
}

fn outcome(verdict: Verdict) -> Text {
  triggers = verdict.trigger_count.with_noun("trigger")
  if verdict.is_violated() {
    "FAIL  {verdict.property}  ({verdict.failed.count().with_commas()} of {triggers} failed)"
  } else if verdict.trigger_count == 0 {
    "PASS  {verdict.property}  (never triggered)"
  } else {
    "PASS  {verdict.property}  ({triggers})"
  }
}

// Says whether the response was late or never came, or whether it may have come after the trace.
fn explanation(recorded: Trace, verdict: Verdict, violation: Violation) -> Text {
  last_cycle = recorded.cycle_count - 1
  if verdict.responses.first_from(violation.trigger) is some(late) {
    delay = (late - violation.deadline).with_noun("cycle")
    "The next response is at cycle {late}, {delay} after the deadline."
  } else if last_cycle < violation.deadline {
    "There's no response, but the trace ends at cycle {last_cycle}, before the deadline."
  } else {
    "There's no response in the rest of the trace."
  }
}

fn heading(recorded: Trace, verdict: Verdict, violation: Violation) -> Text {
  cycles = "Trigger at cycle {violation.trigger} failed at cycle {violation.deadline}"
  "\n{cycles}: {verdict.property}\n  {explanation(recorded, verdict, violation)}\n"
}

// Passes the report to `add`, a piece at a time.
pub fn Report.write<E>(self, add: fn([u8]) fails E) {
  add("Checked {@recorded.cycle_count.with_noun("cycle")}.\n")
  for verdict in @results { add("{outcome(verdict)}\n") }

  var queue = Queue(@results)
  while queue.pop() is some(violation) {
    add(heading(@recorded, @results[violation.index], violation))
    @layouts[violation.index].write(violation, add)
  }
}
