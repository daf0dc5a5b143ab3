// The rules for a trigger, and a checker that applies them one cycle at a time. The command never
// runs this checker. It's the standard that the run-skipping one is held to.
import ./combined { Union }
import ./cycles { Cycle, CycleSet }

// What can settle a trigger at cycle t, in cycles t through t + bound.
pub data Window { responses: Union, cancels: Union, bound: Cycle }

pub type Fate = answered | cancelled | failed

// What a checker finds. The triggers that it leaves out were answered.
pub data Tally { cancelled_count: Int, failed: CycleSet }

// Whichever comes first decides, and a tie cancels.
pub spec fn Window.gives(self, fate: Fate, t: Int) -> Bool {
  match fate {
    :answered => any at in t..t + @bound + 1 {
      @responses.has(at) and every cycle in t..at + 1 { not @cancels.has(cycle) }
    }
    :cancelled => any at in t..t + @bound + 1 {
      @cancels.has(at) and every cycle in t..at { not @responses.has(cycle) }
    }
    :failed => every cycle in t..t + @bound + 1 {
      not @responses.has(cycle) and not @cancels.has(cycle)
    }
  }
}

// The two have their responses and their cancels in the same cycles.
pub spec fn Window.agrees_with(self, other: Window) -> Bool {
  every cycle: Int {
    @responses.has(cycle) == other.responses.has(cycle)
      and @cancels.has(cycle) == other.cancels.has(cycle)
  }
}

// The number of cycles from `start` up to `end` in which a trigger would be cancelled.
pub spec fn Window.cancellations(self, start: Int, end: Int) -> Int {
  range_list(start, end).count(t => @gives(:cancelled, t))
}

// The number of triggers before cycle `end` that are cancelled.
pub spec fn cancelled_before(triggers: CycleSet, window: Window, end: Int) -> Int {
  range_list(0, end).count(t => triggers.has(t) and window.gives(:cancelled, t))
}

// Counting on through a gap in the triggers, and then through a stretch of them.
pub proof fn count_on(triggers: CycleSet, window: Window, from: Int, start: Int, end: Int) {
  require 0 <= from <= start <= end
  require every t in from..end { triggers.has(t) == (start <= t) }
  decreases end - from
  claim cancelled_before(triggers, window, end)
    == cancelled_before(triggers, window, from) + window.cancellations(start, end)

  if from < end {
    count_on(triggers, window, from, min(start, end - 1), end - 1)
  }
}

fn occurs(events: CycleSet, cycle: Int) -> Bool {
  claim result == events.has(cycle)

  events.spans.any(span => span.start <= cycle < span.end)
}

fn occurs_in_any(events: Union, cycle: Int) -> Bool {
  claim result == events.has(cycle)

  events.parts.any(part => {
    occurs(part.base.value, cycle)
      and (if part.mask is some(mask) { occurs(mask.value, cycle) } else { true })
  })
}

pub fn fate_of(window: Window, t: Cycle) -> Fate {
  // A trigger has this fate, and no other.
  claim every fate: Fate { window.gives(fate, t) == (fate == result) }

  for cycle in t..t + window.bound + 1 {
    if occurs_in_any(window.cancels, cycle) { return :cancelled }
    if occurs_in_any(window.responses, cycle) { return :answered }
  }

  :failed
}

pub fn tally(triggers: CycleSet, window: Window) -> Tally {
  claim result.cancelled_count == cancelled_before(triggers, window, triggers.end())
  claim every t: Int {
    result.failed.has(t) == (triggers.has(t) and window.gives(:failed, t))
  }

  claim never panics
  claim terminates

  var cancelled_count = 0, failed = CycleSet()
  for t in 0..triggers.end() {
    // Every cycle before t has been judged by the rules, and no other.
    invariant cancelled_count == cancelled_before(triggers, window, t)
    invariant every earlier: Int {
      failed.has(earlier)
        == (earlier < t and triggers.has(earlier) and window.gives(:failed, earlier))
    }

    if not occurs(triggers, t) { continue }
    match fate_of(window, t) {
      :answered => {}
      :cancelled => cancelled_count += 1
      :failed => failed.add(t, t + 1)
    }
  }

  Tally { cancelled_count, failed }
}
