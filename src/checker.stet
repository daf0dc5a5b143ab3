// The checker that the command runs. Its work depends on how often the signals change, and not on
// the number of cycles or on the bound.
import ./combined { Union }
import ./cycles { Cycle, CycleSet, max_cycles, with_span }
import ./digests { Digest }
import ./plain { Unanswered, Window, cancelled_before }
import ./settling

// The triggers from some start up to `end`, of which either all fail or none does.
data Stretch { end: Cycle, is_failed: Bool = false, cancelled_count: Int = 0 }

// It's what the rules give, if there's a trigger in each of its cycles.
spec fn Stretch.is_right(self, window: Window, start: Int) -> Bool {
  (every t in start..@end { window.gives(:failed, t) == @is_failed })
    and @cancelled_count == window.cancellations(start, @end)
}

// Returns the verdict at cycle `start`, and how far toward `limit` it's sure to stay the same.
fn stretch_from(window: Window, start: Cycle, limit: Cycle) -> Stretch {
  require start < limit
  claim start < result.end <= limit and result.is_right(window, start)

  (span, fate) = settling.next(window, start) else return Stretch { end: limit, is_failed: true }

  // Those cycles settle the triggers from `bound` cycles before they start until they end.
  first_settled = span.start - window.bound
  if start < first_settled {
    return Stretch { end: min(limit, first_settled), is_failed: true }
  }

  end = min(limit, span.end)
  Stretch { end, cancelled_count: if fate is :cancelled { end - start } else { 0 } }
}

// A window in two halves: a digest of what it shares with other properties' windows, and the rest.
pub data Shortcut { digest: Frozen<Digest>, own: Window }

pub spec fn Shortcut.is_for(self, window: Window) -> Bool {
  shared = @digest.value.window
  every cycle: Int {
    window.responses.has(cycle) == (shared.responses.has(cycle) or @own.responses.has(cycle))
      and window.cancels.has(cycle) == (shared.cancels.has(cycle) or @own.cancels.has(cycle))
  }
}

// Puts the halves together. Any other parts would give the same verdicts, but could take many steps
// to cross one summary.
pub fn Shortcut.window(self) -> Window {
  claim @is_for(result) and result.bound == @own.bound

  shared = @digest.value.window
  Window {
    responses: Union { parts: shared.responses.parts + @own.responses.parts },
    cancels: Union { parts: shared.cancels.parts + @own.cancels.parts },
    bound: @own.bound,
  }
}

// A trigger that's settled in time has the same fate in any window that's the same until then.
proof fn keeps_its_fate(shared: Window, window: Window, t: Int, last: Int) {
  require digests.is_settled(shared, t, last) and last <= t + min(shared.bound, window.bound)
  require every cycle in t..last + 1 {
    window.responses.has(cycle) == shared.responses.has(cycle)
      and window.cancels.has(cycle) == shared.cancels.has(cycle)
  }

  claim not window.gives(:failed, t)
  claim window.gives(:cancelled, t) == shared.gives(:cancelled, t)
}

// Leaps over shared changes, while the window's own half stays the same and no trigger fails.
fn Shortcut.leap(self, window: Window, start: Cycle, limit: Cycle) -> Stretch? {
  require start < limit
  proved require @is_for(window)
  claim if result is some(stretch) {
    start < stretch.end <= limit and stretch.is_right(window, start)
  }

  own = settling.next(@own, start)
  if own is some((span, fate)) and span.start == start {
    end = min(limit, span.end)
    if fate is :cancelled { return Stretch { end, cancelled_count: end - start } }

    // Each trigger has a response in its own cycle, so only a tie can cancel it.
    summary = try @digest.value.longest(start, end, max_cycles)
    return Stretch { end: summary.end, cancelled_count: summary.at_once_count }
  }

  quiet_end = if own is some((span, _)) { min(limit, span.start) } else { limit }
  summary = try @digest.value.longest(start, quiet_end, window.bound)
  spec shared = @digest.value.window
  prove every t in start..summary.end {
    not window.gives(:failed, t) and window.gives(:cancelled, t) == shared.gives(:cancelled, t)
  } by {
    keeps_its_fate(shared, window, t, min(t + summary.longest_wait, summary.end - 1))
  }

  Stretch { end: summary.end, cancelled_count: summary.cancelled_count }
}

// Leaps if it can, and otherwise goes no further than the next cycle from which it might.
fn Shortcut.stretch_from(self, window: Window, start: Cycle, limit: Cycle) -> Stretch {
  require start < limit
  proved require @is_for(window)
  claim start < result.end <= limit and result.is_right(window, start)

  next = @digest.value.start_from(start) else limit
  if start < next { return stretch_from(window, start, min(limit, next)) }
  @leap(window, start, limit) else stretch_from(window, start, limit)
}

// Counts the triggers that are cancelled, and finds those that fail.
pub fn unanswered(triggers: CycleSet, window: Window, shortcut: Shortcut? = none) -> Unanswered {
  proved require if shortcut is some(given) { given.is_for(window) }
  claim same as plain.unanswered
  claim result.cancelled_count == cancelled_before(triggers, window, triggers.end())
  claim every t: Int {
    result.failed.has(t) == (triggers.has(t) and window.gives(:failed, t))
  }

  var cancelled_count = 0, failed = CycleSet(), t: Cycle = 0, at = 0
  while triggers.spans.get(at) is some(firing) {
    invariant 0 <= at and t <= triggers.end() and failed.end() <= t
    invariant every position, span in triggers.spans { (position < at) == (span.end <= t) }
    invariant cancelled_count == cancelled_before(triggers, window, t)
    invariant every earlier: Int {
      failed.has(earlier)
        == (earlier < t and triggers.has(earlier) and window.gives(:failed, earlier))
    }

    invariant failed == plain.unanswered.after(t).failed

    start = max(t, firing.start)
    stretch = if shortcut is some(given) {
      given.stretch_from(window, start, firing.end)
    } else {
      stretch_from(window, start, firing.end)
    }

    proof plain.count_on(triggers, window, t, start, stretch.end)
    prove every i in t..stretch.end {
      (triggers.has(i) and window.gives(:failed, i)) == (stretch.is_failed and start <= i)
    }

    // The plain checker adds a failed stretch one cycle at a time, and passes over any other.
    prove every i in t..stretch.end + 1 {
      plain.unanswered.after(i).failed.spans
        == if stretch.is_failed { with_span(failed.spans, start, i) } else { failed.spans }
    }

    if stretch.is_failed { failed.add(start, stretch.end) }
    cancelled_count += stretch.cancelled_count
    t = stretch.end
    if t == firing.end { at += 1 }
  }

  Unanswered { cancelled_count, failed }
}
