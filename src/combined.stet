// Combines sets of cycles, as `&&` and `||` do.
import ./cycles { Cycle, CycleSet, Span, max_cycles }

// Returns the cycles that are in every set. It jumps over any stretch that one of them lacks, so a
// busy set costs little beside a quiet one.
pub fn intersection(sets: [Frozen<CycleSet>]) -> CycleSet {
  proved require not sets.is_empty()
  claim every cycle: Int {
    result.has(cycle) == every set in sets { set.value.has(cycle) }
  }

  var common = CycleSet(), from: Cycle = 0
  loop {
    var start = from, end: Cycle = max_cycles
    for set in sets {
      span = set.value.span_from(from) else return common
      start = max(start, span.start)
      end = min(end, span.end)
    }

    if start < end { common.add(start, end) }
    from = max(start, end)
  }
}

// The cycles that are in any of the parts. Those are kept apart, so that a busy one can be shared
// by many unions, and isn't copied into each.
pub data Union { parts: List<Frozen<CycleSet>> }

pub spec fn Union.has(self, cycle: Int) -> Bool {
  any part in @parts { part.value.has(cycle) }
}

// Returns some cycles that the union has, beginning with the earliest that isn't before `from`.
pub fn Union.span_from(self, from: Cycle) -> Span? {
  claim if result is some(span) {
    from <= span.start < span.end and every cycle in span.start..span.end { @has(cycle) }
  }

  claim every cycle: Int {
    if from <= cycle and @has(cycle) { result is some(span) and span.start <= cycle }
  }

  var earliest: Span? = none
  for part in @parts {
    span = part.value.span_from(from) else continue
    start = max(span.start, from)
    if earliest is some(other) and other.start <= start { continue }
    earliest = Span { start, end: span.end }
  }

  earliest
}

// Returns the same cycles as one set.
pub fn Union.merged(self) -> Frozen<CycleSet> {
  claim every cycle: Int { result.value.has(cycle) == @has(cycle) }

  if @parts is [only] { return only }

  var spans = List<Span>()
  for part in @parts { spans.extend(part.value.spans) }
  spans.sort_by_int(span => span.start)

  var all = CycleSet()
  for span in spans {
    start = max(span.start, all.end())
    if start < span.end { all.add(start, span.end) }
  }

  Frozen.of(all)
}
