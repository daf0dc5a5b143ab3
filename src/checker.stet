// The checker that the command runs. Its work depends on how often the signals change, and not on
// the number of cycles or on the bound.
import ./cycles { Cycle, CycleSet, with_span }
import ./plain { Tally, Window, cancelled_before }
import ./settling { stretch_from }
import ./shortcuts { Shortcut }

// Counts the triggers that are cancelled, and finds those that fail.
pub fn tally(triggers: CycleSet, window: Window, shortcut: Shortcut? = none) -> Tally {
  proved require if shortcut is some(given) { given.is_for(window) }
  claim same as plain.tally
  claim result.cancelled_count == cancelled_before(triggers, window, triggers.end())
  claim every t: Int {
    result.failed.has(t) == (triggers.has(t) and window.gives(:failed, t))
  }

  var cancelled_count = 0, failed = CycleSet(), t: Cycle = 0, at = 0
  while triggers.spans.get(at) is some(firing) {
    invariant 0 <= at and t <= triggers.end() and failed.end() <= t
    invariant every position, span in triggers.spans { (position < at) == (span.end <= t) }
    invariant cancelled_count == cancelled_before(triggers, window, t)
    invariant every earlier: Int {
      failed.has(earlier)
        == (earlier < t and triggers.has(earlier) and window.gives(:failed, earlier))
    }

    invariant failed == plain.tally.after(t).failed

    start = max(t, firing.start)
    stretch = if shortcut is some(given) {
      given.stretch_from(window, start, firing.end)
    } else {
      stretch_from(window, start, firing.end)
    }

    proof plain.count_on(triggers, window, t, start, stretch.end)
    prove every i in t..stretch.end {
      (triggers.has(i) and window.gives(:failed, i)) == (stretch.is_failed and start <= i)
    }

    // The plain checker adds a failed stretch one cycle at a time, and passes over any other.
    prove every i in t..stretch.end + 1 {
      plain.tally.after(i).failed.spans
        == if stretch.is_failed { with_span(failed.spans, start, i) } else { failed.spans }
    }

    if stretch.is_failed { failed.add(start, stretch.end) }
    cancelled_count += stretch.cancelled_count
    t = stretch.end
    if t == firing.end { at += 1 }
  }

  Tally { cancelled_count, failed }
}
