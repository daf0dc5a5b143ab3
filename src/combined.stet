// Combines sets of cycles, as `&&` and `||` do.
import ./cycles { Cycle, CycleSet, Span, max_cycles }

// Returns the cycles that are in both sets. It jumps over any stretch that one of them lacks, so a
// busy set costs little beside a quiet one.
fn overlap(first: CycleSet, second: CycleSet) -> CycleSet {
  claim every cycle: Int {
    result.has(cycle) == (first.has(cycle) and second.has(cycle))
  }

  var common = CycleSet(), i = 0, j = 0
  spec var from = 0
  while first.spans.get(i) is some(one) and second.spans.get(j) is some(other) {
    invariant every cycle: Int {
      common.has(cycle) == (cycle < from and first.has(cycle) and second.has(cycle))
    }

    invariant every span in first.spans[..i] { span.end <= from }
    invariant every span in second.spans[..j] { span.end <= from }
    invariant if i < first.spans.size and j < second.spans.size {
      from <= max(first.spans[i].start, second.spans[j].start)
    }

    start = max(one.start, other.start)
    end = min(one.end, other.end)
    if start < end {
      common.add(start, end)
      if one.end == end { i += 1 }
      if other.end == end { j += 1 }
    } else if one.end == end {
      i = first.position_from(start)
    } else {
      j = second.position_from(start)
    }

    spec from = max(start, end)
  }

  common
}

// The cycles of a base, or just those that a mask has too. With masks, many parts can share a busy
// base and each leave out a little of it, as `!=` terms do (masking.stet). `span_count` is an
// estimate.
pub type Part {
  pub readonly base: Frozen<CycleSet>,
  pub readonly mask: Frozen<CycleSet>?,
  span_count: Int,
}

pub spec fn Part.has(self, cycle: Int) -> Bool {
  @base.value.has(cycle) and (if @mask is some(mask) { mask.value.has(cycle) } else { true })
}

pub fn Part.of(take base: Frozen<CycleSet>) -> Part {
  claim every cycle: Int { result.has(cycle) == base.value.has(cycle) }

  Part { span_count: base.value.spans.size, base, mask: none }
}

// With up to this many spans for each of its mask's, a base takes little more memory to copy than
// to share, and the copy is quicker to search.
pub const max_copied_ratio = 4

// Returns the cycles that are in both sets, in time and memory that go by the mask's spans alone.
pub fn Part.masked(base: Frozen<CycleSet>, mask: CycleSet) -> Part {
  claim every cycle: Int {
    result.has(cycle) == (base.value.has(cycle) and mask.has(cycle))
  }

  span_count = base.value.spans_among(mask)
  if span_count <= max_copied_ratio * mask.spans.size {
    return Part.of(Frozen.of(overlap(base.value, mask)))
  }

  // Each span that's kept starts in the base, so that a search never has to try more than two.
  var trimmed = CycleSet()
  for span in mask.spans {
    if base.value.first_from(span.start) is some(first) and first < span.end {
      trimmed.add(first, span.end)
    }
  }

  Part { base, mask: Frozen.of(trimmed), span_count }
}

fn Part.as_set(self) -> Frozen<CycleSet> {
  claim every cycle: Int { result.value.has(cycle) == @has(cycle) }

  if @mask is some(mask) { Frozen.of(overlap(@base.value, mask.value)) } else { @base }
}

fn Part.within(self, other: CycleSet) -> Part {
  claim every cycle: Int { result.has(cycle) == (@has(cycle) and other.has(cycle)) }

  mask = @mask else return Part.of(Frozen.of(overlap(@base.value, other)))
  Part.masked(@base, overlap(mask.value, other))
}

// Returns some cycles that the part has, beginning with the earliest that isn't before `from`.
fn Part.span_from(self, from: Cycle) -> Span? {
  claim if result is some(span) {
    from <= span.start < span.end and every cycle in span.start..span.end { @has(cycle) }
  }

  claim every cycle: Int {
    if from <= cycle and @has(cycle) { result is some(span) and span.start <= cycle }
  }

  claim terminates

  var start = from
  loop {
    invariant from <= start and every cycle in from..start { not @has(cycle) }
    decreases max_cycles - start

    span = try @base.value.span_from(start)
    start = max(start, span.start)
    mask = @mask else return Span { start, end: span.end }
    allowed = try mask.value.span_from(start)
    start = max(start, allowed.start)
    if start < span.end { return Span { start, end: min(span.end, allowed.end) } }
  }
}

// The cycles that are in any of the parts. Those are kept apart, so that a busy one can be shared
// by many unions, and isn't copied into each.
pub data Union { parts: List<Part> }

pub spec fn Union.has(self, cycle: Int) -> Bool {
  any part in @parts { part.has(cycle) }
}

pub fn Union.of(take set: CycleSet) -> Union {
  claim every cycle: Int { result.has(cycle) == (old set).has(cycle) }

  Union { parts: [Part.of(Frozen.of(set))] }
}

pub fn Union.span_count(self) -> Int { @parts.sum(part => part.span_count) }

// Estimates how many of the parts' spans meet the set.
pub fn Union.spans_among(self, other: CycleSet) -> Int {
  @parts.sum(part => min(part.span_count, part.base.value.spans_among(other)))
}

// Returns some cycles that the union has, beginning with the earliest that isn't before `from`.
pub fn Union.span_from(self, from: Cycle) -> Span? {
  claim if result is some(span) {
    from <= span.start < span.end
      and @has(span.start)
      and every cycle in span.start..span.end { @has(cycle) }
  }

  claim every cycle: Int {
    if from <= cycle and @has(cycle) { result is some(span) and span.start <= cycle }
  }

  var earliest: Span? = none
  for part in @parts {
    span = part.span_from(from) else continue
    if earliest is some(other) and other.start <= span.start { continue }
    earliest = span
  }

  earliest
}

fn Union.within(self, other: CycleSet) -> Union {
  claim every cycle: Int { result.has(cycle) == (@has(cycle) and other.has(cycle)) }

  Union { parts: @parts.map(part => part.within(other)) }
}

// Returns the union's cycles that are in the span. A span that covers it from cycle 0 costs
// nothing.
pub fn Union.clipped(take self, span: Span) -> Union {
  claim every cycle: Int {
    result.has(cycle) == ((old self).has(cycle) and span.has(cycle))
  }

  if span.start == 0 and @span_from(span.end) is none { return self }

  var kept = CycleSet()
  if span.start < span.end { kept.add(span.start, span.end) }
  @within(kept)
}

// Returns a set that stands for this union wherever the other is true. If both are of the same
// base, that's just the mask, which saves copying the base.
fn Union.as_mask_for(self, other: Union) -> Frozen<CycleSet> {
  claim every cycle: Int {
    if other.has(cycle) { result.value.has(cycle) == @has(cycle) }
  }

  if @parts is [own]
      and own.mask is some(mask)
      and other.parts is [only]
      and only.base == own.base {
    return mask
  }

  @merged()
}

// Returns the cycles that are in both unions.
fn common_to(quieter: Union, busier: Union) -> Union {
  claim every cycle: Int {
    result.has(cycle) == (quieter.has(cycle) and busier.has(cycle))
  }

  busier.within(quieter.as_mask_for(busier).value)
}

spec fn all_have(unions: [Union], cycle: Int) -> Bool {
  every union in unions { union.has(cycle) }
}

fn is_quieter(first: Union, second: Union) -> Bool { first.span_count() < second.span_count() }

// Returns the cycles that are in every union. It always combines the two quietest, so that their
// number doesn't multiply the time that their spans take.
pub fn intersection(take unions: List<Union>) -> Union {
  require not unions.is_empty()
  claim every cycle: Int {
    result.has(cycle) == every union in old unions { union.has(cycle) }
  }

  var pending = Heap.of(unions, is_quieter)
  loop {
    invariant every cycle: Int {
      all_have(pending.items(), cycle) == all_have(old unions, cycle)
    }

    first = pending.pop(is_quieter) else panic("there's always a union left")
    second = pending.pop(is_quieter) else return first
    pending.push(common_to(first, second), is_quieter)
  }
}

spec fn covers(spans: [Span], cycle: Int) -> Bool {
  any span in spans { span.start <= cycle < span.end }
}

// Returns the same cycles as one set.
pub fn Union.merged(self) -> Frozen<CycleSet> {
  claim every cycle: Int { result.value.has(cycle) == @has(cycle) }

  if @parts is [only] { return only.as_set() }

  var spans = List<Span>()
  for at, part in @parts {
    invariant every cycle: Int {
      covers(spans, cycle) == any done in @parts[..at] { done.has(cycle) }
    }

    spans.extend(part.as_set().value.spans)
  }

  spans.sort_by_int(span => span.start)

  var all = CycleSet()
  for at, span in spans {
    // The set has the spans that are done, and no gap after the start of any that's left.
    invariant every cycle: Int { all.has(cycle) == covers(spans[..at], cycle) }
    invariant every cycle: Int {
      if at < spans.size and spans[at].start <= cycle < all.end() { all.has(cycle) }
    }

    start = max(span.start, all.end())
    if start < span.end { all.add(start, span.end) }
  }

  Frozen.of(all)
}

// Returns the same cycles, with the parts that have up to this many spans merged into one.
pub fn Union.merged_up_to(take self, max_spans: Int) -> Union {
  claim every cycle: Int { result.has(cycle) == (old self).has(cycle) }

  if @parts.size < 2 { return self }

  quiet = Union { parts: @parts.filter(part => part.span_count <= max_spans) }
  busy = @parts.filter(part => part.span_count > max_spans)
  Union { parts: busy + [Part.of(quiet.merged())] }
}

// Returns the same cycles in at most one part. A lone part stays shared, and keeps any mask.
pub fn Union.in_one_part(take self) -> Union {
  claim every cycle: Int { result.has(cycle) == (old self).has(cycle) }

  if @parts.size < 2 { self } else { Union { parts: [Part.of(@merged())] } }
}
