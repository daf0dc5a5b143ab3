import ./cycles { max_cycles }
import ./waves { wave, wave_of_bits }

test "every three sets of five cycles combine as their bits do" {
  waves = List.filled_by(32, bits => Frozen.of(wave_of_bits(bits)))
  for a in 0..32 {
    for b in 0..32 {
      for c in 0..32 {
        parts: List<Frozen<CycleSet>> = [waves[a], waves[b], waves[c]]
        expect intersection(parts) == waves[a & b & c]
        expect Union { parts }.merged() == waves[a | b | c]
        expect Union { parts }.prepared_for(1).merged() == waves[a | b | c]
      }
    }
  }
}

test "a union's next span is the earliest of any part's, and doesn't begin too soon" {
  either = Union { parts: [Frozen.of(wave("....##..#")), Frozen.of(wave(".##...#"))] }
  expect either.span_from(0) == Span { start: 1, end: 3 }
  expect either.span_from(2) == Span { start: 2, end: 3 }
  expect either.span_from(3) == Span { start: 4, end: 6 }
  expect either.span_from(9) is none
}

test "only the parts that are quieter than the searches are merged" {
  parts = ["#....", "#.#.#", "...#."].map(picture => Frozen.of(wave(picture)))
  expect Union { parts }.prepared_for(2).parts == [parts[1], Frozen.of(wave("#..#."))]
}

test "a union of no parts has no cycles" {
  expect Union { parts: [] }.span_from(0) is none
  expect Union { parts: [] }.merged().value == CycleSet()
}

test "the longest sets are combined at once" {
  var early = CycleSet(), late = CycleSet()
  early.add(0, max_cycles - 1)
  late.add(1, max_cycles)
  parts: List<Frozen<CycleSet>> = [Frozen.of(late), Frozen.of(early)]
  expect intersection(parts).value.spans == [Span { start: 1, end: max_cycles - 1 }]
  expect Union { parts }.merged().value.spans == [Span { start: 0, end: max_cycles }]
}

test "every set of six cycles is clipped to every span as its bits are" {
  for bits in 0..64 {
    for start in 0..=7 {
      for end in start..=7 {
        expect clipped(Frozen.of(wave_of_bits(bits)), Span { start, end }).value
          == wave_of_bits(bits & ((1 << end) - (1 << start)))
      }
    }
  }
}

test "the longest set is clipped at once" {
  var always = CycleSet()
  always.add(0, max_cycles)
  inner = Span { start: 1, end: max_cycles - 1 }
  expect clipped(Frozen.of(always), inner).value.spans == [inner]
}
