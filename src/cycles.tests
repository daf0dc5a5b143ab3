fn set_of(spans: [(Cycle, Cycle)]) -> CycleSet {
  var set = CycleSet()
  for (start, end) in spans { set.add(start, end) }
  set
}

test "spans that touch are joined" {
  set = set_of([(2, 4), (4, 5), (7, 8)])
  expect set.spans == [Span { start: 2, end: 5 }, Span { start: 7, end: 8 }]
  expect set.count() == 4
  expect set.end() == 8
}

test "the next cycle is found from inside a span or from a gap" {
  set = set_of([(2, 5), (7, 8)])
  expect set.first_from(0) == 2
  expect set.first_from(4) == 4
  expect set.first_from(5) == 7
  expect set.first_from(8) is none
}

test "a set can be empty, or hold every cycle" {
  expect CycleSet().count() == 0
  expect CycleSet().first_from(0) is none
  expect set_of([(0, max_cycles)]).count() == max_cycles
}

test "only the spans that are near another set's are counted among them" {
  busy = set_of(List.filled_by(1000, i => (Cycle(2 * i + 1000), Cycle(2 * i + 1001))))
  expect busy.spans_among(set_of([(0, 1000), (3000, max_cycles)])) == 0
  expect busy.spans_among(set_of([(1200, 1400)])) == 100
}
