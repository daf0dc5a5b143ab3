// Words the report.
import ./traces { Trace }
import ./verdicts { Verdict }

fn outcome(verdict: Verdict) -> Text {
  triggers = verdict.trigger_count.with_noun("trigger")
  if verdict.is_violated() {
    "FAIL  {verdict.property}  ({verdict.failed.count().with_commas()} of {triggers} failed)"
  } else if verdict.trigger_count == 0 {
    "PASS  {verdict.property}  (never triggered)"
  } else {
    "PASS  {verdict.property}  ({triggers})"
  }
}

// Passes the report to `add`, a piece at a time.
pub fn write<E>(recorded: Trace, results: [Verdict], add: fn([u8]) fails E) {
  add("Checked {recorded.cycle_count.with_noun("cycle")}.\n")
  for verdict in results { add("{outcome(verdict)}\n") }
}
