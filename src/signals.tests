import ./waves { wave }

type Level = low | high | unknown
type Count = Int where 1 <= it <= 4

test "runs give the same values as a list with one for each cycle" (runs: List<(Level, Count)>) {
  var signal = Signal(), levels = List<Level>()
  for (level, count) in runs {
    signal.hold(level.name, count)
    levels.grow_by(count, level)
  }

  expect signal.cycle_count() == levels.size
  expect signal.width == (levels.map(level => level.name.size).max() else 0)
  for cycle, level in levels { expect signal.value_at(cycle) == level.name }
  expect signal.cycles_with("high")
    == wave(levels.map(level => if level is :high { "#" } else { "." }).join(""))
}

test "a value that's held again lengthens its run" {
  var signal = Signal()
  signal.hold("1", 2)
  signal.hold("1", max_cycles - 2)
  expect signal.runs == [Run { start: 0, end: max_cycles, value: "1" }]
}
