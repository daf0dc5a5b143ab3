// Finds the responses and cancels that can settle a property's triggers, and searches them
// together.
import ./conditions { Finder, holds, makes_sense }
import ./cycles { Cycle, CycleSet, Span }
import ./plain { Fate, Window }
import ./properties { Condition }
import ./traces { Trace }

// The window's responses and cancels are the cycles in which these conditions are true.
pub spec fn is_window_of(
  window: Window,
  recorded: Trace,
  response: Condition,
  unless: Condition,
) -> Bool {
  every cycle: Int {
    window.responses.has(cycle) == holds(recorded, response, cycle)
      and window.cancels.has(cycle) == holds(recorded, unless, cycle)
  }
}

pub fn find_window(
  edit finder: Finder,
  response: Condition,
  unless: Condition,
  bound: Cycle,
) -> Window {
  claim identical(finder.recorded, old finder.recorded)
  claim succeeds
    == (makes_sense(finder.recorded, response) and makes_sense(finder.recorded, unless))
  claim if succeeds {
    is_window_of(result, finder.recorded, response, unless) and result.bound == bound
  }

  Window { responses: finder.cycles(response), cancels: finder.cycles(unless), bound }
}

// Returns the first cycles from `start` on that would settle a trigger, and how.
pub fn next(window: Window, start: Cycle) -> (Span, Fate)? {
  // Nothing comes before them.
  claim every cycle: Int {
    if start <= cycle and (window.responses.has(cycle) or window.cancels.has(cycle)) {
      result is some((span, _)) and span.start <= cycle
    }
  }

  claim if result is some((span, fate)) {
    start <= span.start < span.end and fate is not :failed and every cycle in span.start..span.end {
      window.cancels.has(cycle) == (fate is :cancelled)
        and (window.responses.has(cycle) or fate is :cancelled)
    }
  }

  match (window.responses.span_from(start), window.cancels.span_from(start)) {
    (none, none) => none
    (some(response), none) => (response, :answered)
    (some(response), some(cancel)) if response.start < cancel.start =>
      (Span { start: response.start, end: min(response.end, cancel.start) }, :answered)
    (_, some(cancel)) => (cancel, :cancelled)
  }
}

// Estimates how many stretches the triggers fall into. Only a change that comes while a trigger is
// held can start another.
pub fn steps(triggers: CycleSet, window: Window) -> Int {
  changes = window.responses.spans_among(triggers) + window.cancels.spans_among(triggers)
  min(triggers.spans.size + changes, triggers.count())
}

// Returns the same window, in the parts that suit about this many searches.
pub fn prepared_for(take window: Window, searches: Int) -> Window {
  claim result.agrees_with(old window) and result.bound == (old window).bound

  Window {
    responses: window.responses.prepared_for(searches),
    cancels: window.cancels.prepared_for(searches),
    bound: window.bound,
  }
}
