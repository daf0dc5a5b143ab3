// Sets of clock cycles, kept as spans so that a long stretch costs no more than a short one.

// Cycle numbers and bounds stop here, so that a cycle plus a bound always fits in an Int.
pub const max_cycles = 1_000_000_000_000_000_000

pub type Cycle = Int where 0 <= it <= max_cycles

// The cycles from `start` up to, but not including, `end`.
pub data Span { start: Cycle, end: Cycle }

pub spec fn Span.has(self, cycle: Int) -> Bool { @start <= cycle < @end }

pub type CycleSet { pub readonly spans: List<Span> }
  // No span is empty, and the spans are in order with gaps between them.
  claim every span in @spans { span.start < span.end }
  claim every j in 0..@spans.size {
    every i in 0..j { @spans[i].end < @spans[j].start }
  }

pub fn CycleSet.new() -> CycleSet { CycleSet { spans: [] } }

pub spec fn CycleSet.has(self, cycle: Int) -> Bool {
  any span in @spans { span.start <= cycle < span.end }
}

// Returns the cycle after the last one in the set, or 0 if the set is empty.
pub fn CycleSet.end(self) -> Cycle {
  claim every cycle: Int {
    if @has(cycle) { 0 <= cycle < result }
  }

  claim result == 0 or @has(result - 1)

  if @spans.last() is some(last) { last.end } else { 0 }
}

// The spans that a set has once the cycles from `start` up to `end`, if any, are added to it.
pub spec fn with_span(spans: [Span], start: Cycle, end: Cycle) -> [Span] {
  if end <= start { return spans }
  if spans.last() is some(last) and last.end == start {
    spans[..spans.size - 1] + [Span { start: last.start, end }]
  } else {
    spans + [Span { start, end }]
  }
}

// Adds the cycles from `start` up to `end`, which come after all that the set has.
pub fn CycleSet.add(edit self, start: Cycle, end: Cycle) {
  require @end() <= start < end
  claim @end() == end
  claim @spans == with_span(old @spans, start, end)
  claim every cycle: Int {
    @has(cycle) == ((old self).has(cycle) or start <= cycle < end)
  }

  if edit @spans.last() is some(last) and last.end == start {
    last.end = end
  } else {
    @spans.push(Span { start, end })
  }
}

// Returns the position of the span that has the cycle `from`, or else of the next span after it.
pub fn CycleSet.position_from(self, from: Int) -> Size {
  claim result <= @spans.size
  claim every at, span in @spans { (at < result) == (span.end <= from) }

  @spans.partition_point(span => span.end <= from)
}

// Returns the span that has the cycle `from`, or else the next span after it.
pub fn CycleSet.span_from(self, from: Int) -> Span? {
  claim if result is some(span) { from < span.end and @spans.has(span) }
  claim every cycle: Int {
    if from <= cycle and @has(cycle) { result is some(span) and span.start <= cycle }
  }

  try @spans.get(@position_from(from))
}

// Returns the earliest cycle in the set that isn't before `from`.
pub fn CycleSet.first_from(self, from: Int) -> Cycle? {
  claim if result is some(first) { from <= first and @has(first) }
  claim every cycle: Int {
    if from <= cycle and @has(cycle) { result is some(first) and first <= cycle }
  }

  span = try @span_from(from)
  max(span.start, from)
}

// A set with up to this many spans for each of another's is counted whole, to save the searches.
const max_unsearched_ratio = 4

// A span of up to this many cycles has room for too few changes to be worth a search.
const max_unsearched_length = 4

// Estimates how many of the set's spans meet the other set, to within a few for each of the other's
// spans. It takes time by the quieter of the two.
pub fn CycleSet.spans_among(self, other: CycleSet) -> Int {
  if @spans.size <= max_unsearched_ratio * other.spans.size { return @spans.size }

  other.spans.sum(span => {
    // Callers want the changes inside the span, and one can only come between two of its cycles. So
    // a trigger that lasts one cycle meets none, however busy the set is.
    length = span.end - span.start
    if length <= max_unsearched_length { return length - 1 }
    @position_from(span.end) - @position_from(span.start)
  })
}

// The number of the set's cycles that are before `limit`, counted one cycle at a time.
pub spec fn CycleSet.count_before(self, limit: Int) -> Int {
  range_list(0, limit).count(cycle => @has(cycle))
}

// Within a stretch that's all in the set, or all outside it, each cycle adds the same to the count.
proof fn count_across(set: CycleSet, start: Int, end: Int, is_inside: Bool) {
  require 0 <= start <= end
  require every cycle in start..end { set.has(cycle) == is_inside }
  decreases end - start
  claim set.count_before(end) == set.count_before(start) + if is_inside { end - start } else { 0 }

  if start < end { count_across(set, start, end - 1, is_inside) }
}

// The lengths of the first n spans add up to the count, anywhere in the gap that follows them.
proof fn count_by_spans(set: CycleSet, n: Int, limit: Int) {
  require 0 <= n <= set.spans.size and 0 <= limit
  require n == 0 or set.spans[n - 1].end <= limit
  require n == set.spans.size or limit <= set.spans[n].start
  decreases n
  claim set.count_before(limit) == set.spans[..n].sum(span => span.end - span.start)

  // Count up to the last of those spans, then across it, and then across the gap after it.
  if n == 0 {
    count_across(set, 0, limit, false)
  } else {
    span = set.spans[n - 1]
    count_by_spans(set, n - 1, span.start)
    count_across(set, span.start, span.end, true)
    count_across(set, span.end, limit, false)
  }
}

// Returns the number of cycles in the set.
pub fn CycleSet.count(self) -> Int {
  claim every limit: Cycle {
    if @end() <= limit { result == @count_before(limit) }
  } by {
    if @end() <= limit { count_by_spans(self, @spans.size, limit) }
  }

  claim result >= 0 and (result > 0) == any cycle: Int { @has(cycle) }

  @spans.sum(span => span.end - span.start)
}
