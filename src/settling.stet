// Finds the responses and cancels that can settle a property's triggers, and searches them
// together.
import ./conditions { Finder, holds, makes_sense }
import ./cycles { Cycle, CycleSet, Span }
import ./plain { Fate, Window }
import ./properties { Condition }
import ./traces { Trace }

// The window's responses and cancels are the cycles in which these conditions are true.
pub spec fn is_window_of(
  window: Window,
  recorded: Trace,
  response: Condition,
  unless: Condition,
) -> Bool {
  every cycle: Int {
    window.responses.has(cycle) == holds(recorded, response, cycle)
      and window.cancels.has(cycle) == holds(recorded, unless, cycle)
  }
}

pub fn find_window(
  edit finder: Finder,
  response: Condition,
  unless: Condition,
  bound: Cycle,
) -> Window {
  claim identical(finder.recorded, old finder.recorded)
  claim succeeds
    == (makes_sense(finder.recorded, response) and makes_sense(finder.recorded, unless))
  claim if succeeds {
    is_window_of(result, finder.recorded, response, unless) and result.bound == bound
  }

  Window { responses: finder.cycles(response), cancels: finder.cycles(unless), bound }
}

// Returns the first cycles from `start` on that would settle a trigger, and how.
pub fn next(window: Window, start: Cycle) -> (Span, Fate)? {
  // Nothing comes before them.
  claim every cycle: Int {
    if start <= cycle and (window.responses.has(cycle) or window.cancels.has(cycle)) {
      result is some((span, _)) and span.start <= cycle
    }
  }

  claim if result is some((span, fate)) {
    start <= span.start < span.end and fate is not :failed and every cycle in span.start..span.end {
      window.cancels.has(cycle) == (fate is :cancelled)
        and (window.responses.has(cycle) or fate is :cancelled)
    }
  }

  match (window.responses.span_from(start), window.cancels.span_from(start)) {
    (none, none) => none
    (some(response), none) => (response, :answered)
    (some(response), some(cancel)) if response.start < cancel.start =>
      (Span { start: response.start, end: min(response.end, cancel.start) }, :answered)
    (_, some(cancel)) => (cancel, :cancelled)
  }
}

// The triggers from some start up to `end`, of which either all fail or none does.
pub data Stretch { end: Cycle, is_failed: Bool = false, cancelled_count: Int = 0 }

// It's what the rules give, if there's a trigger in each of its cycles.
pub spec fn Stretch.is_right(self, window: Window, start: Int) -> Bool {
  (every t in start..@end { window.gives(:failed, t) == @is_failed })
    and @cancelled_count == window.cancellations(start, @end)
}

// Returns the verdict at cycle `start`, and how far toward `limit` it's sure to stay the same.
pub fn stretch_from(window: Window, start: Cycle, limit: Cycle) -> Stretch {
  require start < limit
  claim start < result.end <= limit and result.is_right(window, start)

  (span, fate) = next(window, start) else return Stretch { end: limit, is_failed: true }

  // Those cycles settle the triggers from `bound` cycles before they start until they end.
  first_settled = span.start - window.bound
  if start < first_settled {
    return Stretch { end: min(limit, first_settled), is_failed: true }
  }

  end = min(limit, span.end)
  Stretch { end, cancelled_count: if fate is :cancelled { end - start } else { 0 } }
}

// Estimates how many steps the checker takes, which is one for each stretch that the triggers fall
// into. Only a change that comes while a trigger is held can start another.
pub fn steps(triggers: CycleSet, window: Window) -> Int {
  changes = window.responses.spans_among(triggers) + window.cancels.spans_among(triggers)
  min(triggers.spans.size + changes, triggers.count())
}

// Returns the same window, in the parts that suit about this many searches. A part that has fewer
// spans than that is quicker to merge with the others than to search each time.
pub fn prepared_for(take window: Window, searches: Int) -> Window {
  claim result.agrees_with(old window) and result.bound == (old window).bound

  Window {
    responses: window.responses.merged_up_to(searches),
    cancels: window.cancels.merged_up_to(searches),
    bound: window.bound,
  }
}

// Returns the same window, with at most one part each for its responses and its cancels.
pub fn merged(take window: Window) -> Window {
  claim result.agrees_with(old window)

  Window {
    responses: window.responses.in_one_part(),
    cancels: window.cancels.in_one_part(),
    bound: window.bound,
  }
}
