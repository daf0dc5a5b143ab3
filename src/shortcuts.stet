// Decides when a busy response or reset is worth a digest, and keeps the digests. Each is only made
// once as much has been spent without it as it costs, so one that's never used again loses little.
import ./checker { Shortcut }
import ./conditions { Finder, holds, makes_sense }
import ./cycles { CycleSet, few }
import ./digests { Digest, spans_per_summary }
import ./plain { Window }
import ./properties { Alternative, Condition, Property }
import ./settling { find_window, is_window_of }
import ./traces { Trace }

// A digest's summaries take about as much memory as one span in this many.
const compression = 6

// A response and an `unless` condition, or some of the alternatives of each.
data Settlers { response: Condition, unless: Condition }

pub type Shortcuts {
  pub readonly recorded: read Trace,
  digests: Map<Settlers, Frozen<Digest>> = Map(),
  // The memory that the digests take, and the most that they may, counted in spans.
  size: Int = 0,
  max_size: Int,
  // The steps that each alternative has cost so far, and each combination that has no digest.
  alternative_steps: Map<Alternative, Int> = Map(),
  undigested_steps: Map<Settlers, Int> = Map(),
}
  claim every settlers, digest in @digests {
    is_window_of(digest.value.window, @recorded, settlers.response, settlers.unless)
  }

pub fn Shortcuts.new(recorded: Trace) -> Shortcuts {
  claim identical(result.recorded, recorded)

  Shortcuts { recorded, max_size: recorded.run_count() }
}

// Splits off the alternatives whose changes so far, at a summary's length of walking for each, come
// to more than this many steps. The rest are left out of a digest, so that properties that differ
// only in quiet ones can share it.
fn Shortcuts.split(self, condition: Condition, steps: Int) -> (Condition, Condition) {
  claim if makes_sense(@recorded, condition) {
    makes_sense(@recorded, result.0) and makes_sense(@recorded, result.1)
  }

  claim every cycle: Int {
    holds(@recorded, condition, cycle)
      == (holds(@recorded, result.0, cycle) or holds(@recorded, result.1, cycle))
  }

  var costly = List<Alternative>(), rest = List<Alternative>()
  for alternative in condition.alternatives {
    if (@alternative_steps.get(alternative) else 0) > steps / spans_per_summary {
      costly.push(alternative)
    } else {
      rest.push(alternative)
    }
  }

  (Condition { alternatives: costly }, Condition { alternatives: rest })
}

// Returns the digest, or none if going this many steps without it still wouldn't have paid for it.
fn Shortcuts.digest(edit self, settlers: Settlers, window: Window, steps: Int) -> Frozen<Digest>? {
  proved require is_window_of(window, @recorded, settlers.response, settlers.unless)
  claim identical(@recorded, old @recorded)
  claim if result is some(digest) {
    is_window_of(digest.value.window, @recorded, settlers.response, settlers.unless)
  }

  if @digests.get(settlers) is some(known) { return known }

  span_count = window.responses.span_count() + window.cancels.span_count()
  edit spent = @undigested_steps.get_or_insert(settlers, 0)
  spent += steps
  if spent < span_count { return none }

  spent = 0

  // A few parts are searched where they are. More than that are merged, into a copy.
  is_merged = window.responses.parts.size + window.cancels.parts.size > few
  copied = if is_merged { span_count } else { 0 }
  size = copied + span_count / compression
  if @size + size > @max_size {
    @digests.clear()
    @size = 0
  }

  digest = Frozen.of(Digest(settling.prepared_for(window, copied)))
  @digests[settlers] = digest
  @size += size
  digest
}

// Returns a shortcut for triggers that would otherwise take this many steps, if it's worth having.
pub fn Shortcuts.find(
  edit self,
  edit finder: Finder,
  property: Property,
  triggers: CycleSet,
  steps: Int,
) -> Shortcut? {
  proved require identical(finder.recorded, @recorded)
  proved require makes_sense(@recorded, property.response)
    and makes_sense(@recorded, property.unless)
  claim identical(@recorded, old @recorded) and identical(finder.recorded, old finder.recorded)
  claim succeeds

  // Its two halves have the property's responses and cancels between them, and no others.
  claim if succeeds and result is some(shortcut) {
    shared = shortcut.digest.value.window
    shortcut.own.bound == property.bound and every cycle: Int {
      holds(@recorded, property.response, cycle)
          == (shared.responses.has(cycle) or shortcut.own.responses.has(cycle))
        and holds(@recorded, property.unless, cycle)
          == (shared.cancels.has(cycle) or shortcut.own.cancels.has(cycle))
    }
  }

  if steps <= spans_per_summary * triggers.spans.size { return none }

  (shared_response, own_response) = @split(property.response, steps)
  (shared_unless, own_unless) = @split(property.unless, steps)
  for alternative in property.response.alternatives + property.unless.alternatives {
    cost = finder.alternative_cycles(alternative).spans_among(triggers)
    @alternative_steps.get_or_insert(alternative, 0) += cost
  }

  // There's a walk of about one summary's length around each change that the digest lacks.
  own = find_window(edit finder, own_response, own_unless, property.bound)
  steps_left = spans_per_summary * settling.steps(triggers, own)
  if steps <= steps_left { return none }

  shared = Settlers { response: shared_response, unless: shared_unless }
  window = find_window(edit finder, shared_response, shared_unless, property.bound)
  digest = try @digest(shared, window, steps)
  Shortcut { digest, own: settling.prepared_for(own, steps_left) }
}
