// Takes a property to its verdict. `Judge.verdict` goes the whole way:
//
// 1. The finder (conditions.stet) looks up the cycles in which each condition is true. The
//    trigger's are clipped to the range. Those of the response and the `unless` condition make up a
//    window (settling.stet), which is all that can settle a trigger.
// 2. The checker (checker.stet) goes through the triggers in steps. Each step covers a stretch of
//    cycles whose triggers all have the same fate, so there's about one for each run of the
//    trigger, and one for each change in the window while the trigger is held.
// 3. What it counts and finds becomes a verdict (verdicts.stet).
//
// That's enough for any verdict, but every property with a held trigger would step through the same
// busy grant or reset again. So between 1 and 2, `Judge.shortcut` may split the window in two:
//
// - The shared half has the alternatives that earlier properties found costly (ledger.stet). It's
//   summed up once, in a digest (digests.stet), which is kept for later properties.
// - The property's own half has the rest.
//
// The two together are a shortcut (shortcuts.stet), by which one step can leap over many shared
// changes. With or without one, the checker is proved to match the plain checker (plain.stet),
// which goes one cycle at a time.
import ./checker
import ./conditions { Finder, holds, makes_sense }
import ./cycles { CycleSet, Span, max_cycles }
import ./digests { Digest, spans_per_block }
import ./ledger { Ledger, Settlers }
import ./plain { Window }
import ./properties { Property }
import ./settling { find_window, is_window_of }
import ./shortcuts { Shortcut }
import ./traces { Trace }
import ./verdicts { Verdict, fails_at, is_cancelled_at }

// A digest's blocks take about as much memory as one span in this many.
const compression = 6

// A digest searches up to this many parts where they are. More than that are merged, into a copy.
const max_unmerged_parts = 4

// Judges properties against one trace, and keeps the work that later properties can use again.
pub type Judge {
  pub readonly finder: Finder,
  ledger: Ledger,
  digests: Map<Settlers, Frozen<Digest>> = Map(),
}
  claim every settlers, digest in @digests {
    is_window_of(digest.value.window, @finder.recorded, settlers.response, settlers.unless)
  }

pub fn Judge.new(recorded: Trace) -> Judge {
  claim identical(result.finder.recorded, recorded)

  Judge { finder: Finder(recorded), ledger: Ledger(max_size: recorded.run_count()) }
}

// Judges the triggers in the checked cycles. Their windows may run past those, and see the whole
// trace.
pub fn Judge.verdict(edit self, property: Property, checked: Span) -> Verdict {
  from property
  claim identical(@finder.recorded, old @finder.recorded)

  // A property is refused for a missing signal, or a bus that's tested as a bit, and nothing else.
  claim succeeds == verdicts.makes_sense(@finder.recorded, property)

  claim if succeeds { result.property == property and result.checked == checked }
  claim if succeeds { result.is_true_of(@finder.recorded) }

  // A trigger at cycle t of the range fails exactly when neither the response nor the `unless`
  // condition is true in cycles t through t + bound.
  claim if succeeds {
    every t: Int {
      result.failed.has(t)
        == (checked.has(t)
          and holds(@finder.recorded, property.trigger, t)
          and every cycle in t..t + property.bound + 1 {
            not holds(@finder.recorded, property.response, cycle)
              and not holds(@finder.recorded, property.unless, cycle)
          })
    }
  }

  // A trigger that passes has a response or a reset of its own, neither too early nor too late.
  claim if succeeds {
    every t: Int {
      if checked.has(t)
          and holds(@finder.recorded, property.trigger, t)
          and not result.failed.has(t) {
        any cycle: Int {
          (holds(@finder.recorded, property.response, cycle)
              or holds(@finder.recorded, property.unless, cycle))
            and 0 <= cycle - t <= property.bound
        }
      }
    }
  }

  // Without `unless`, no trigger is withdrawn.
  claim if succeeds and property.unless.alternatives.is_empty() { result.cancelled_count == 0 }

  // Nothing is reported at a cycle that isn't in the trace, or isn't in the range.
  claim if succeeds {
    every t: Int {
      if result.failed.has(t) {
        0 <= t < @finder.recorded.cycle_count and checked.start <= t < checked.end
      }
    }
  }

  triggers = @finder.cycles(property.trigger).clipped(checked).merged()
  found = find_window(edit @finder, property.response, property.unless, property.bound)
  steps = settling.steps(triggers.value, found)
  shortcut = @shortcut(property, triggers.value, steps)
  window = shortcut?.window() else settling.prepared_for(found, steps)

  // Either way, it's still the property's window.
  prove is_window_of(window, @finder.recorded, property.response, property.unless)

  prove every t: Int {
    triggers.value.has(t) == (checked.has(t) and holds(@finder.recorded, property.trigger, t))
  }

  tally = checker.tally(triggers.value, window, shortcut)
  prove every t: Int {
    tally.failed.has(t) == (checked.has(t) and fails_at(@finder.recorded, property, t))
  }

  prove every t: Int {
    (triggers.value.has(t) and window.gives(:cancelled, t))
      == (checked.has(t) and is_cancelled_at(@finder.recorded, property, t))
  }

  // Every trigger is inside the trace, so counting up to its end counts them all.
  spec cycle_count = @finder.recorded.cycle_count
  proof plain.count_on(triggers.value, window, triggers.value.end(), cycle_count, cycle_count)

  Verdict {
    property,
    checked,
    trigger_count: triggers.value.count(),
    cancelled_count: tally.cancelled_count,
    responses: take found.responses,
    failed: take tally.failed,
  }
}

// Returns a shortcut for triggers that would otherwise take this many steps, if it's worth having.
fn Judge.shortcut(edit self, property: Property, triggers: CycleSet, steps: Int) -> Shortcut? {
  proved require makes_sense(@finder.recorded, property.response)
    and makes_sense(@finder.recorded, property.unless)
  claim identical(@finder.recorded, old @finder.recorded)
  claim succeeds

  // Its two halves have the property's responses and cancels between them, and no others.
  claim if succeeds and result is some(shortcut) {
    is_window_of(shortcut.window(), @finder.recorded, property.response, property.unless)
      and shortcut.own.bound == property.bound
  }

  if steps <= spans_per_block * triggers.spans.size { return none }

  // The split comes first, so that only what earlier properties found costly is shared.
  (shared_response, own_response) = @ledger.split(property.response, steps)
  (shared_unless, own_unless) = @ledger.split(property.unless, steps)
  @charge(property, triggers)

  // There's a walk of about one block's length around each change that the digest lacks.
  own = find_window(edit @finder, own_response, own_unless, property.bound)
  steps_left = spans_per_block * settling.steps(triggers, own)
  if steps <= steps_left { return none }

  digest = try @digest(Settlers { response: shared_response, unless: shared_unless }, steps)
  Shortcut { digest, own: settling.prepared_for(own, steps_left) }
}

// Charges each alternative of the response and the `unless` condition for the steps that it causes.
fn Judge.charge(edit self, property: Property, triggers: CycleSet) {
  proved require makes_sense(@finder.recorded, property.response)
    and makes_sense(@finder.recorded, property.unless)
  claim identical(@finder.recorded, old @finder.recorded)
  claim succeeds

  for alternative in property.response.alternatives + property.unless.alternatives {
    @ledger.charge(alternative, @finder.alternative_cycles(alternative).spans_among(triggers))
  }
}

// Returns the digest, or none if going this many steps without it still wouldn't have paid for it.
fn Judge.digest(edit self, settlers: Settlers, steps: Int) -> Frozen<Digest>? {
  proved require makes_sense(@finder.recorded, settlers.response)
    and makes_sense(@finder.recorded, settlers.unless)
  claim identical(@finder.recorded, old @finder.recorded)
  claim succeeds
  claim if succeeds and result is some(digest) {
    is_window_of(digest.value.window, @finder.recorded, settlers.response, settlers.unless)
  }

  if @digests.get(settlers) is some(known) { return known }

  window = find_window(edit @finder, settlers.response, settlers.unless, max_cycles)
  span_count = window.responses.span_count() + window.cancels.span_count()
  if not @ledger.pay(settlers, steps, price: span_count) { return none }

  is_merged = window.responses.parts.size + window.cancels.parts.size > max_unmerged_parts
  size = span_count / compression + if is_merged { span_count } else { 0 }
  if @ledger.make_room(size) { @digests.clear() }

  digest = Frozen.of(Digest(if is_merged { settling.merged(window) } else { window }))
  @digests[settlers] = digest
  digest
}
