import ./cycles { max_cycles }
import ./waves { union_of, wave, wave_between, wave_of_bits }

fn intersection_of(sets: [CycleSet]) -> CycleSet {
  intersection(sets.map(set => Union.of(set))).merged().value
}

test "every three sets of five cycles combine as their bits do" {
  waves = List.filled_by(32, bits => wave_of_bits(bits))
  for a in 0..32 {
    for b in 0..32 {
      for c in 0..32 {
        sets: List<CycleSet> = [waves[a], waves[b], waves[c]]
        expect intersection_of(sets) == waves[a & b & c]
        expect union_of(sets).merged().value == waves[a | b | c]
        expect union_of(sets).merged_up_to(1).merged().value == waves[a | b | c]
        expect union_of(sets).in_one_part() == union_of([waves[a | b | c]])
      }
    }
  }
}

test "a union's next span is the earliest of any part's, and doesn't begin too soon" {
  either = union_of([wave("....##..#"), wave(".##...#")])
  expect either.span_from(0) == Span { start: 1, end: 3 }
  expect either.span_from(2) == Span { start: 2, end: 3 }
  expect either.span_from(3) == Span { start: 4, end: 6 }
  expect either.span_from(9) is none
}

test "only the parts that are quiet enough are merged" {
  expect union_of([wave("#...."), wave("#.#.#"), wave("...#.")]).merged_up_to(2)
    == union_of([wave("#.#.#"), wave("#..#.")])
}

test "a union of no parts has no cycles" {
  expect Union { parts: [] }.span_from(0) is none
  expect Union { parts: [] }.merged().value == CycleSet()
}

test "the longest sets are combined at once" {
  early = wave_between(0, max_cycles - 1)
  late = wave_between(1, max_cycles)
  expect intersection_of([late, early]).spans == [Span { start: 1, end: max_cycles - 1 }]
  expect union_of([late, early]).merged().value.spans == [Span { start: 0, end: max_cycles }]
}

test "every set of six cycles is clipped to every span as its bits are" {
  for bits in 0..64 {
    for start in 0..=7 {
      for end in start..=7 {
        expect Union.of(wave_of_bits(bits)).clipped(Span { start, end }).merged().value
          == wave_of_bits(bits & ((1 << end) - (1 << start)))
      }
    }
  }
}

test "the longest set is clipped at once" {
  always = wave_between(0, max_cycles)
  inner = Span { start: 1, end: max_cycles - 1 }
  expect Union.of(always).clipped(inner).merged().value.spans == [inner]
}

// The set is in every third cycle, or in two of every three. Each bit of the mask is 20 cycles.
test "a busy set with a quiet mask is shared, and has just the cycles that are in both" {
  busy = wave(each("#..", ".##").repeat(40))
  for bits in 1..64 {
    var mask = CycleSet()
    for span in wave_of_bits(bits).spans { mask.add(span.start * 20, span.end * 20) }

    masked = Union { parts: [Part.masked(Frozen.of(busy), mask)] }
    both = overlap(busy, mask)
    expect masked.parts[0].base.value == busy
    expect masked.merged().value == both
    for from in 0..=120 {
      expect masked.span_from(from) == Union.of(both).span_from(from)
      span = Span { start: from, end: from + 30 }
      expect masked.clipped(span).merged() == Union.of(both).clipped(span).merged()
    }
  }
}
