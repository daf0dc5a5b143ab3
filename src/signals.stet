// One signal's values over time, kept as runs.
import ./cycles { Cycle, CycleSet, max_cycles }

// The signal has this value from `start` up to, but not including, `end`.
pub data Run { start: Cycle, end: Cycle, value: Text }

pub type Signal {
  pub readonly runs: List<Run>,
  pub readonly width: Size,  // the size of its longest value
  pub readonly unknown_run_count: Int,
}
  // The runs follow each other from cycle 0, with no gaps and no overlaps.
  claim every run in @runs { run.start < run.end }
  claim every i, run in @runs {
    run.start == if i == 0 { 0 } else { @runs[i - 1].end }
  }
  claim every j in 0..@runs.size {
    every i in 0..j { @runs[i].end <= @runs[j].start }
  }

pub fn Signal.new() -> Signal { Signal { runs: [], width: 0, unknown_run_count: 0 } }

pub spec fn Signal.has_value(self, value: Str, cycle: Int) -> Bool {
  any run in @runs { run.start <= cycle < run.end and run.value == value }
}

// The signal has a value in this cycle, and some character of it isn't x or z in either case.
pub spec fn Signal.is_known(self, cycle: Int) -> Bool {
  any run in @runs {
    run.start <= cycle < run.end and any c in run.value.bytes { c is not 'x' | 'X' | 'z' | 'Z' }
  }
}

pub fn is_unknown(value: Str) -> Bool { value.bytes.all(c => c is 'x' | 'X' | 'z' | 'Z') }

pub fn Signal.cycle_count(self) -> Cycle {
  if @runs.last() is some(last) { last.end } else { 0 }
}

// Makes the signal longer, by holding `value` for `count` more cycles.
pub fn Signal.hold(edit self, take value: Text, count: Int) {
  require 1 <= count <= max_cycles - @cycle_count()
  claim @cycle_count() == old @cycle_count() + count

  // The new cycles have this value and no other, and the earlier ones keep theirs.
  claim every other: Text, cycle: Int {
    @has_value(other, cycle)
      == ((old self).has_value(other, cycle)
        or (other == old value and old @cycle_count() <= cycle < @cycle_count()))
  }

  start = @cycle_count()
  @width = max(@width, value.size)
  if edit @runs.last() is some(last) and last.value == value {
    last.end = start + count
  } else {
    if is_unknown(value) { @unknown_run_count += 1 }
    @runs.push(Run { start, end: start + count, value })
  }
}

pub fn Signal.value_at(self, cycle: Int) -> Str {
  require 0 <= cycle < @cycle_count()
  claim @has_value(result, cycle)
  claim every other: Text {
    if @has_value(other, cycle) { other == result }
  }

  @runs[@runs.partition_point(run => run.end <= cycle)].value
}

// Returns the cycles in which the signal has this value.
pub fn Signal.cycles_with(self, value: Str) -> CycleSet {
  claim every cycle: Int { result.has(cycle) == @has_value(value, cycle) }

  var matching = CycleSet()
  for run in @runs {
    if run.value == value { matching.add(run.start, run.end) }
  }

  matching
}

// Returns the cycles in which the signal has another value than this one, and isn't unknown.
pub fn Signal.cycles_with_other(self, value: Str) -> CycleSet {
  claim every cycle: Int {
    result.has(cycle) == (@is_known(cycle) and not @has_value(value, cycle))
  }

  var matching = CycleSet()
  for run in @runs {
    if run.value != value and not is_unknown(run.value) { matching.add(run.start, run.end) }
  }

  matching
}

// Returns the cycles in which the signal isn't unknown.
pub fn Signal.known_cycles(self) -> CycleSet {
  claim every cycle: Int { result.has(cycle) == @is_known(cycle) }

  var known = CycleSet()
  for run in @runs {
    if not is_unknown(run.value) { known.add(run.start, run.end) }
  }

  known
}
