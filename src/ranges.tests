import ./cycles { max_cycles }

fn given(start: Cycle, end: Cycle) -> Range {
  Range { cycles: Span { start, end }, is_given: true }
}

test "a range includes both its ends, and an open end is the trace's" {
  expect Range(3, 5, 16) == given(3, 6)
  expect Range(3, 3, 16) == given(3, 4)
  expect Range(15, none, 16) == given(15, 16)
  expect Range(none, 0, 16) == given(0, 1)
  expect Range(0, none, 16) == given(0, 16)
  expect Range(none, none, 16) == Range { cycles: Span { start: 0, end: 16 }, is_given: false }
}

test "a last cycle that's beyond the trace means the trace's" {
  expect Range(3, each(15, 16, max_cycles), 16) == given(3, 16)
  expect Range(max_cycles - 1, max_cycles, max_cycles) == given(max_cycles - 1, max_cycles)
}

test "a range with no cycles is refused" {
  expect Range(16, each(none, 16, 99), 16) fails Mistake {
    message: "cycle 16 is after the trace ends, at cycle 15",
    ..,
  }

  expect Range(9, 8, each(5, 16)) fails Mistake {
    message: "cycle 9 is after --to, which is cycle 8",
    ..,
  }

  expect Range(max_cycles, none, max_cycles) fails Mistake { .. }
}
