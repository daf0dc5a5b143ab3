// Draws the table of signal values around a failed trigger and its deadline.
import ./cycles { Cycle }
import ./signals { Signal }
import ./traces { Trace }
import ./violations { Violation }

type Column { name: Text, signal: read Signal, width: Int }

// What one property's entries show: these signals, for `context` cycles each side of the trigger
// and of the deadline.
pub type Layout { columns: List<Column>, context: Cycle, cycle_count: Cycle }

// A name that's given twice has one column.
pub fn Layout.new(recorded: Trace, names: [Text], context: Cycle) -> Layout {
  var columns = List<Column>()
  for name in names {
    if columns.any(column => column.name == name) { continue }
    signal = recorded.signal(name)
    var width = name.size
    for run in signal.runs { width = max(width, run.value.size) }
    columns.push(Column { name, signal, width })
  }

  Layout { columns, context, cycle_count: recorded.cycle_count }
}

fn Layout.row(self, label: Str, cell: fn(Column) -> Text, marker: Str) -> Text {
  var line = "  {label}"
  for column in @columns { line.add("  {cell(column).pad_end(column.width)}") }
  line.add(marker)
  "{line.trim_end()}\n"
}

table marker(is_trigger: Bool, is_deadline: Bool) -> Str {
  true  | true  => "  <- trigger and deadline"
  true  | false => "  <- trigger"
  false | true  => "  <- deadline"
  false | false => ""
}

// Passes the table to `add` a row at a time. A row of dots stands for the middle of a long wait.
pub fn Layout.write<E>(self, violation: Violation, add: fn([u8]) fails E) {
  start = max(violation.trigger - @context, 0)
  end = min(violation.deadline + @context + 1, @cycle_count)
  gap_start = violation.trigger + @context + 1
  gap_end = min(violation.deadline - @context, end)
  width = max("cycle".size, "{end - 1}".size)

  add(@row("cycle".pad_start(width), column => column.name, ""))
  var cycle = start
  while cycle < end {
    if gap_start <= cycle < gap_end {
      add("  {"...".pad_start(width)}\n")
      cycle = gap_end
    } else {
      mark = marker(cycle == violation.trigger, cycle == violation.deadline)
      add(@row("{cycle}".pad_start(width), column => column.signal.value_at(cycle), mark))
      cycle += 1
    }
  }
}
