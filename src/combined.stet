// Combines sets of cycles, as `&&` and `||` do.
import ./cycles { Cycle, CycleSet, Span }

// Returns the cycles that are in both sets. It jumps over any stretch that one of them lacks, so a
// busy set costs little beside a quiet one.
fn overlap(first: CycleSet, second: CycleSet) -> CycleSet {
  claim every cycle: Int {
    result.has(cycle) == (first.has(cycle) and second.has(cycle))
  }

  var common = CycleSet(), i = 0, j = 0
  spec var from = 0
  while first.spans.get(i) is some(one) and second.spans.get(j) is some(other) {
    invariant 0 <= i and 0 <= j and common.end() <= from
    invariant every cycle: Int {
      common.has(cycle) == (cycle < from and first.has(cycle) and second.has(cycle))
    }

    invariant every span in first.spans[..i] { span.end <= from }
    invariant every span in second.spans[..j] { span.end <= from }
    invariant if i < first.spans.size and j < second.spans.size {
      from <= max(first.spans[i].start, second.spans[j].start)
    }

    start = max(one.start, other.start)
    end = min(one.end, other.end)
    if start < end {
      common.add(start, end)
      if one.end == end { i += 1 } else { j += 1 }
    } else if one.end == end {
      i = first.position_from(start)
    } else {
      j = second.position_from(start)
    }

    spec from = max(start, end)
  }

  common
}

// Returns the set's cycles that are in the span. A span that covers the set from cycle 0 costs
// nothing.
pub fn clipped(set: Frozen<CycleSet>, span: Span) -> Frozen<CycleSet> {
  claim every cycle: Int {
    result.value.has(cycle) == (set.value.has(cycle) and span.has(cycle))
  }

  if span.start == 0 and set.value.end() <= span.end { return set }

  var kept = CycleSet()
  if span.start < span.end { kept.add(span.start, span.end) }
  Frozen.of(overlap(set.value, kept))
}

spec fn all_have(sets: [Frozen<CycleSet>], cycle: Int) -> Bool {
  every set in sets { set.value.has(cycle) }
}

fn is_quieter(first: Frozen<CycleSet>, second: Frozen<CycleSet>) -> Bool {
  first.value.spans.size < second.value.spans.size
}

// Returns the cycles that are in every set. It always combines the two quietest, so that the number
// of sets doesn't multiply the time that their spans take.
pub fn intersection(take sets: List<Frozen<CycleSet>>) -> Frozen<CycleSet> {
  require not sets.is_empty()
  claim every cycle: Int {
    result.value.has(cycle) == every set in old sets { set.value.has(cycle) }
  }

  var pending = Heap.of(sets, is_quieter)
  loop {
    invariant every cycle: Int {
      all_have(pending.items(), cycle) == all_have(old sets, cycle)
    }

    first = pending.pop(is_quieter) else panic("there's always a set left")
    second = pending.pop(is_quieter) else return first
    pending.push(Frozen.of(overlap(first.value, second.value)), is_quieter)
  }
}

// The cycles that are in any of the parts. Those are kept apart, so that a busy one can be shared
// by many unions, and isn't copied into each.
pub data Union { parts: List<Frozen<CycleSet>> }

pub spec fn Union.has(self, cycle: Int) -> Bool {
  any part in @parts { part.value.has(cycle) }
}

// Returns some cycles that the union has, beginning with the earliest that isn't before `from`.
pub fn Union.span_from(self, from: Cycle) -> Span? {
  claim if result is some(span) {
    from <= span.start < span.end
      and @has(span.start)
      and every cycle in span.start..span.end { @has(cycle) }
  }

  claim every cycle: Int {
    if from <= cycle and @has(cycle) { result is some(span) and span.start <= cycle }
  }

  var earliest: Span? = none
  for part in @parts {
    span = part.value.span_from(from) else continue
    start = max(span.start, from)
    if earliest is some(other) and other.start <= start { continue }
    earliest = Span { start, end: span.end }
  }

  earliest
}

spec fn covers(spans: [Span], cycle: Int) -> Bool {
  any span in spans { span.start <= cycle < span.end }
}

// Returns the same cycles as one set.
pub fn Union.merged(self) -> Frozen<CycleSet> {
  claim every cycle: Int { result.value.has(cycle) == @has(cycle) }

  if @parts is [only] { return only }

  var spans = List<Span>()
  for at, part in @parts {
    invariant every cycle: Int {
      covers(spans, cycle) == any done in @parts[..at] { done.value.has(cycle) }
    }

    spans.extend(part.value.spans)
  }

  spans.sort_by_int(span => span.start)

  var all = CycleSet()
  for at, span in spans {
    // The set has the spans that are done, and no gap after the start of any that's left.
    invariant every cycle: Int { all.has(cycle) == covers(spans[..at], cycle) }
    invariant every cycle: Int {
      if at < spans.size and spans[at].start <= cycle < all.end() { all.has(cycle) }
    }

    start = max(span.start, all.end())
    if start < span.end { all.add(start, span.end) }
  }

  Frozen.of(all)
}

// Returns the same cycles, in the parts that suit about this many searches. A part that has fewer
// spans than that is quicker to merge with the others than to search each time.
pub fn Union.prepared_for(take self, searches: Int) -> Union {
  claim every cycle: Int { result.has(cycle) == (old self).has(cycle) }

  if @parts.size < 2 { return self }

  quiet = Union { parts: @parts.filter(part => part.value.spans.size <= searches) }
  busy = @parts.filter(part => part.value.spans.size > searches)
  Union { parts: busy + [quiet.merged()] }
}
