// Searches a window's responses and cancels together.
import ./cycles { Cycle, CycleSet, Span }
import ./plain { Fate, Window }

// Returns the first cycles from `start` on that would settle a trigger, and how.
pub fn next(window: Window, start: Cycle) -> (Span, Fate)? {
  match (window.responses.span_from(start), window.cancels.span_from(start)) {
    (none, none) => none
    (some(response), none) => (response, :answered)
    (some(response), some(cancel)) if response.start < cancel.start =>
      (Span { start: response.start, end: min(response.end, cancel.start) }, :answered)
    (_, some(cancel)) => (cancel, :cancelled)
  }
}

// Estimates how many stretches the triggers fall into. Only a change that comes while a trigger is
// held can start another.
pub fn steps(triggers: CycleSet, window: Window) -> Int {
  changes = window.responses.spans_among(triggers) + window.cancels.spans_among(triggers)
  min(triggers.spans.size + changes, triggers.count())
}

// Returns the same window, in the parts that suit about this many searches.
pub fn prepared_for(take window: Window, searches: Int) -> Window {
  Window {
    responses: window.responses.prepared_for(searches),
    cancels: window.cancels.prepared_for(searches),
    bound: window.bound,
  }
}
