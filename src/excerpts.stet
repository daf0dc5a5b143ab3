// Draws the table of signal values around a failed trigger and its deadline.
import ./cycles { Cycle }
import ./signals { Signal }
import ./traces { Trace }
import ./violations { Violation }

type Column { name: Text, signal: read Signal, width: Int }

// What one property's entries show: these signals, for `context` cycles each side of the trigger
// and of the deadline.
pub type Layout {
  pub readonly recorded: read Trace,
  columns: List<Column>,
  pub readonly context: Cycle,
}
  // Each column reads the signal that its heading names.
  claim every column in @columns { @recorded.is_signal(column.name, column.signal) }

pub spec fn Layout.shows(self, name: Str) -> Bool {
  any column in @columns { column.name == name }
}

// A name that's given twice has one column.
pub fn Layout.new(recorded: Trace, names: [Text], context: Cycle) -> Layout {
  claim succeeds == every name in names { recorded.has_signal(name) }
  claim if succeeds {
    identical(result.recorded, recorded) and result.context == context
  }

  claim if succeeds {
    every name: Text { result.shows(name) == names.has(name) }
  }

  var columns = List<Column>(), seen = Set<Str>()
  for name in names {
    if seen.has(name) { continue }
    seen.add(name)
    signal = recorded.signal(name)
    columns.push(Column { name, signal, width: max(name.size, signal.width) })
  }

  Layout { recorded, columns, context }
}

fn Layout.row(self, label: Str, cells: [Str], marker: Str) -> Text {
  var line = "  {label}"
  for i, column in @columns { line.add("  {cells[i].pad_end(column.width)}") }
  line.add(marker)
  "{line.trim_end()}\n"
}

table marker(is_trigger: Bool, is_deadline: Bool) -> Str {
  true  | true  => "  <- trigger and deadline"
  true  | false => "  <- trigger"
  false | true  => "  <- deadline"
  false | false => ""
}

fn Layout.cycle_row(self, violation: Violation, cycle: Int, width: Int) -> Text {
  proved require 0 <= cycle < @recorded.cycle_count

  // It's labeled with its cycle, and each cell has its signal's value in the trace at that cycle.
  claim any Layout.row(_, label, cells, mark) returned line {
    line == result
      and label == "{cycle}".pad_start(width)
      and mark == marker(cycle == violation.trigger, cycle == violation.deadline)
      and cells.size == @columns.size
      and every i, column in @columns { @recorded.has_value(column.name, cells[i], cycle) }
  }

  mark = marker(cycle == violation.trigger, cycle == violation.deadline)
  @row("{cycle}".pad_start(width), @columns.map(column => column.signal.value_at(cycle)), mark)
}

spec fn Layout.is_near(self, violation: Violation, cycle: Int) -> Bool {
  0 <= cycle < @recorded.cycle_count
    and ((cycle - violation.trigger).abs() <= @context
      or (cycle - violation.deadline).abs() <= @context)
}

// Passes the table to `add` a row at a time. A row of dots stands for the middle of a long wait.
pub fn Layout.write<E>(self, violation: Violation, add: fn([u8]) fails E) {
  proved require violation.trigger <= violation.deadline

  // There's a row for each cycle near the trigger or the deadline, in order, and for no other.
  claim before Layout.cycle_row(_, _, next, _) {
    @is_near(violation, next) and every Layout.cycle_row(_, _, done, _) returned _ { done < next }
  }

  claim if succeeds {
    every near: Int {
      if @is_near(violation, near) { Layout.cycle_row(cycle: near) called }
    }
  }

  start = max(violation.trigger - @context, 0)
  end = min(violation.deadline + @context + 1, @recorded.cycle_count)
  gap_start = violation.trigger + @context + 1
  gap_end = min(violation.deadline - @context, end)
  width = max("cycle".size, "{end - 1}".size)

  add(@row("cycle".pad_start(width), @columns.map(column => column.name[..]), ""))
  var cycle = start
  while cycle < end {
    invariant start <= cycle

    if gap_start <= cycle < gap_end {
      add("  {"...".pad_start(width)}\n")
      cycle = gap_end
    } else {
      add(@cycle_row(violation, cycle, width))
      cycle += 1
    }
  }
}
