// The checker that the command runs. Its work depends on how often the signals change, and not on
// the number of cycles or on the bound.
import ./cycles { Cycle, CycleSet, Span, with_span }
import ./plain { Fate, Unanswered, Window }

// The cycles from some start up to `end`, which all have triggers with this fate, or have none.
data Stretch { end: Cycle, fate: Fate? }

// Returns the first cycles from `start` on that would settle a trigger, and how.
fn next_settling(window: Window, start: Cycle) -> (Span, Fate)? {
  match (window.responses.span_from(start), window.cancels.span_from(start)) {
    (none, none) => none
    (some(response), none) => (response, :answered)
    (some(response), some(cancel)) if response.start < cancel.start =>
      (Span { start: response.start, end: min(response.end, cancel.start) }, :answered)
    (_, some(cancel)) => (cancel, :cancelled)
  }
}

// Returns the verdict at cycle `start`, and how far it's sure to stay the same.
fn stretch_from(triggers: CycleSet, window: Window, start: Cycle) -> Stretch {
  require start < triggers.end()
  claim start < result.end <= triggers.end()
  claim every t in start..result.end {
    every fate: Fate {
      (triggers.has(t) and window.gives(fate, t)) == (result.fate == fate)
    }
  }

  firing = triggers.span_from(start) else panic("there's a trigger before the set's end")
  if start < firing.start { return Stretch { end: firing.start, fate: none } }

  (settling, fate) = next_settling(window, start)
    else return Stretch { end: firing.end, fate: :failed }

  // Those cycles settle the triggers from `bound` cycles before they start until they end.
  first_settled = settling.start - window.bound
  if start < first_settled {
    Stretch { end: min(firing.end, first_settled), fate: :failed }
  } else {
    Stretch { end: min(firing.end, settling.end), fate }
  }
}

// Estimates how many stretches the triggers fall into. Only a change that comes while a trigger is
// held can start another.
pub fn steps(triggers: CycleSet, window: Window) -> Int {
  changes = window.responses.spans_among(triggers) + window.cancels.spans_among(triggers)
  min(triggers.spans.size + changes, triggers.count())
}

// Returns the cycles of the triggers that are cancelled, and of those that fail.
pub fn unanswered(triggers: CycleSet, window: Window) -> Unanswered {
  claim same as plain.unanswered
  claim every t: Int {
    result.cancelled.has(t) == (triggers.has(t) and window.gives(:cancelled, t))
      and result.failed.has(t) == (triggers.has(t) and window.gives(:failed, t))
  }

  var cancelled = CycleSet(), failed = CycleSet(), t: Cycle = 0
  while t < triggers.end() {
    invariant t <= triggers.end() and cancelled.end() <= t and failed.end() <= t
    invariant cancelled == plain.unanswered.after(t).cancelled
    invariant failed == plain.unanswered.after(t).failed

    stretch = stretch_from(triggers, window, t)

    // The plain checker adds a cancelled or failed stretch one cycle at a time, and passes over any
    // other.
    prove every i in t..stretch.end + 1 {
      plain.unanswered.after(i).cancelled.spans
          == (if stretch.fate == :cancelled {
            with_span(cancelled.spans, t, i)
          } else {
            cancelled.spans
          })
        and plain.unanswered.after(i).failed.spans
          == (if stretch.fate == :failed { with_span(failed.spans, t, i) } else { failed.spans })
    }

    match stretch.fate {
      none | some(:answered) => {}
      some(:cancelled) => cancelled.add(t, stretch.end)
      some(:failed) => failed.add(t, stretch.end)
    }

    t = stretch.end
  }

  Unanswered { cancelled, failed }
}
