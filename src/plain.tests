import ./waves { wave, window_of }

fn failed_triggers(triggers: CycleSet, responses: CycleSet, bound: Cycle) -> CycleSet {
  tally(triggers, window_of([responses], [CycleSet()], bound)).failed
}

test "the window includes both the trigger's cycle and the deadline" {
  expect failed_triggers(wave(".#...."), wave(".#...."), 3) == wave("......")
  expect failed_triggers(wave(".#...."), wave("....#."), 3) == wave("......")
  expect failed_triggers(wave(".#...."), wave("#....#"), 3) == wave(".#....")
}

test "a bound of 0 needs a response in the same cycle" {
  expect failed_triggers(wave("###."), wave(".#.#"), 0) == wave("#.#.")
}

test "one response answers every trigger whose window contains it" {
  expect failed_triggers(wave("##.##."), wave("....#."), 3) == wave("#.....")
}

test "a late response for one trigger doesn't hide a missing one for the next" {
  expect failed_triggers(wave("#....#...."), wave("....#....."), 3) == wave("#....#....")
}

test "a trigger that's still waiting when the trace ends has had no response" {
  expect failed_triggers(wave("..#"), wave("..."), 8) == wave("..#")
}

// The fate of a trigger at cycle 1, with a bound of 2.
fn fate(responses: Text, cancels: Text) -> Fate {
  fate_of(window_of([wave(responses)], [wave(cancels)], 2), 1)
}

test "whichever comes first decides, and a tie cancels" {
  expect fate("..#..", "...#.") == :answered
  expect fate("...#.", "..#..") == :cancelled
  expect fate("..#..", "..#..") == :cancelled
}

test "a trigger is cancelled from its own cycle through its deadline, and not outside them" {
  expect fate("#...#", each(".#...", "...#.")) == :cancelled
  expect fate(".....", "#...#") == :failed
  expect fate("...#.", "#...#") == :answered
}
