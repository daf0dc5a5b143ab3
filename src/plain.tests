import ./waves { alone, wave }

test "the window includes both the trigger's cycle and the deadline" {
  expect failed_triggers(wave(".#...."), alone(wave(".#....")), 3) == wave("......")
  expect failed_triggers(wave(".#...."), alone(wave("....#.")), 3) == wave("......")
  expect failed_triggers(wave(".#...."), alone(wave("#....#")), 3) == wave(".#....")
}

test "a bound of 0 needs a response in the same cycle" {
  expect failed_triggers(wave("###."), alone(wave(".#.#")), 0) == wave("#.#.")
}

test "one response answers every trigger whose window contains it" {
  expect failed_triggers(wave("##.##."), alone(wave("....#.")), 3) == wave("#.....")
}

test "a late response for one trigger doesn't hide a missing one for the next" {
  expect failed_triggers(wave("#....#...."), alone(wave("....#.....")), 3) == wave("#....#....")
}

test "a trigger that's still waiting when the trace ends has had no response" {
  expect failed_triggers(wave("..#"), alone(wave("...")), 8) == wave("..#")
}
