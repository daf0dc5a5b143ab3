// Lets the checker leap over the changes of busy signals that several properties share.
import ./combined { Union }
import ./cycles { Cycle, max_cycles }
import ./digests { Digest }
import ./plain { Window }
import ./settling { Stretch, stretch_from }

// A window in two halves: a digest of what it shares with other properties' windows, and the rest.
pub data Shortcut { digest: Frozen<Digest>, own: Window }

pub spec fn Shortcut.is_for(self, window: Window) -> Bool {
  shared = @digest.value.window
  every cycle: Int {
    window.responses.has(cycle) == (shared.responses.has(cycle) or @own.responses.has(cycle))
      and window.cancels.has(cycle) == (shared.cancels.has(cycle) or @own.cancels.has(cycle))
  }
}

// Puts the halves together. Any other parts would give the same verdicts, but could take many steps
// to cross one block.
pub fn Shortcut.window(self) -> Window {
  claim @is_for(result) and result.bound == @own.bound

  shared = @digest.value.window
  Window {
    responses: Union { parts: shared.responses.parts + @own.responses.parts },
    cancels: Union { parts: shared.cancels.parts + @own.cancels.parts },
    bound: @own.bound,
  }
}

// A trigger that's settled in time has the same fate in any window that's the same until then.
proof fn keeps_its_fate(shared: Window, window: Window, t: Int, last: Int) {
  require digests.is_settled(shared, t, last) and last <= t + min(shared.bound, window.bound)
  require every cycle in t..last + 1 {
    window.responses.has(cycle) == shared.responses.has(cycle)
      and window.cancels.has(cycle) == shared.cancels.has(cycle)
  }

  claim not window.gives(:failed, t)
  claim window.gives(:cancelled, t) == shared.gives(:cancelled, t)
}

// Leaps over shared changes, while the window's own half stays the same and no trigger fails.
fn Shortcut.leap(self, window: Window, start: Cycle, limit: Cycle) -> Stretch? {
  require start < limit
  proved require @is_for(window)
  claim if result is some(stretch) {
    start < stretch.end <= limit and stretch.is_right(window, start)
  }

  own = settling.next(@own, start)
  if own is some((span, fate)) and span.start == start {
    end = min(limit, span.end)
    if fate is :cancelled { return Stretch { end, cancelled_count: end - start } }

    // Each trigger has a response in its own cycle, so only a tie can cancel it.
    block = try @digest.value.longest(start, end, max_cycles)
    return Stretch { end: block.end, cancelled_count: block.at_once_count }
  }

  own_start = if own is some((span, _)) { min(limit, span.start) } else { limit }
  block = try @digest.value.longest(start, own_start, window.bound)
  spec shared = @digest.value.window
  prove every t in start..block.end {
    not window.gives(:failed, t) and window.gives(:cancelled, t) == shared.gives(:cancelled, t)
  } by {
    keeps_its_fate(shared, window, t, min(t + block.longest_wait, block.end - 1))
  }

  Stretch { end: block.end, cancelled_count: block.cancelled_count }
}

// Leaps if it can, and otherwise goes no further than the next cycle from which it might.
pub fn Shortcut.stretch_from(self, window: Window, start: Cycle, limit: Cycle) -> Stretch {
  require start < limit
  proved require @is_for(window)
  claim start < result.end <= limit and result.is_right(window, start)

  next = @digest.value.start_from(start) else limit
  if start < next { return stretch_from(window, start, min(limit, next)) }
  @leap(window, start, limit) else stretch_from(window, start, limit)
}
