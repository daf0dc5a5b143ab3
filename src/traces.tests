fn values(parsed: Trace, name: Str) -> Text {
  signal = parsed.signal(name)
  List.filled_by(parsed.cycle_count, cycle => "{signal.value_at(cycle)}").join(" ")
}

fn mistake_in(text: Str) -> Text {
  _ = parse(text) catch e {
    return if e.line_number is some(number) { "{number}: {e.message}" } else { e.message }
  }

  "nothing is wrong"
}

test "runs, comments and continued signals are read" {
  parsed = parse("""
    # A comment.
    top.req[0]  0*2 1   # Another.
    state       IDLE*3 8'hff

    top.req[0]\tx
    """)
  expect parsed.cycle_count == 4
  expect values(parsed, "top.req[0]") == "0 0 1 x"
  expect values(parsed, "state") == "IDLE IDLE IDLE 8'hff"
  expect parsed.signal("gnt") fails Mistake { message: "the trace has no signal named \"gnt\"", .. }
}

test "a file from Windows is read" {
  expect values(parse("\u{feff}a 0 1\r\nb 1*2\r\n"), "a") == "0 1"
  expect values(parse("a 0 # Converted twice.\r\r\na 1\r"), "a") == "0 1"
}

test "a malformed run is refused" {
  run = each("*3", "1*", "1*-2", "1*+2", "1*2*3", "1*x", "0,1", "é")
  expect mistake_in("\na 0 {run}") == "2: expected a run such as 1 or 0*20, but found \"{run}\""
}

test "a malformed trace is refused" {
  expect mistake_in("# Nothing.") == "the trace has no signals"
  expect mistake_in("a 1*0") == "1: the run \"1*0\" has no cycles"
  expect mistake_in("a 1\na") == "2: a has no runs"
  expect mistake_in("a 1\n0 1") == "2: expected a signal's name, but found \"0\""
  expect mistake_in("a: 1") == "1: expected a signal's name, but found \"a:\""
  expect mistake_in("a 1*3\nb 0") == "b has 1 cycle, but a has 3"
  expect mistake_in("a 1*3\nb 0*4") == "b has 4 cycles, but a has 3"
}

test "a signal can have the most cycles, and no more" {
  too_long = "1: a signal can't be longer than 1000000000000000000 cycles"
  expect parse("a 1*999999999999999999 0").cycle_count == max_cycles
  expect mistake_in("a 1*1000000000000000000 0") == too_long
  expect mistake_in("a 1*99999999999999999999999") == too_long
}

test "a signal of another length is refused, wherever it comes" {
  expect mistake_in("a 1*3\nb 0\nc 0*3") == "b has 1 cycle, but a has 3"
  expect mistake_in("a 1*3\nb 0*3\nc 0*3\nd 0*2") == "d has 2 cycles, but a has 3"
  expect mistake_in("a 1*3\nb 0*3\na 1") == "b has 3 cycles, but a has 4"
}

test "a signal's length is limited across its lines" {
  expect mistake_in("a 1*1000000000000000000\na 1")
    == "2: a signal can't be longer than 1000000000000000000 cycles"
}

table Value | text: Str {
  low       | "0"
  high      | "1"
  small     | "x"
  large     | "X"
  bus       | "-8'h1.f_f"
}

// What comes between two runs of a signal.
table Separator | text: Str {
  space         | " "
  blanks        | " \t "
  line          | "\nNAME "
  windows       | "\r\n\r\n  NAME\t"
  comment       | "# NAME 1*3\n # 0\nNAME "
}

type Count = Int where 1 <= it <= 12
type Runs = List<(Value, Count, Separator)> where 1 <= it.size <= 30

test "a trace reads back, however its runs are laid out" (runs: Runs) {
  var lines = "NAME", expected = List<Text>()
  for index, (value, count, separator) in runs {
    lines += if index == 0 { " " } else { separator.text }
    lines += if count == 1 { "{value.text}" } else { "{value.text}*{count}" }
    expected.grow_by(count, value.text)
  }

  names = ["a", "A", "top/u$1.a[0]"]
  parsed = parse(names.map(name => lines.replace("NAME", name)).join("\n"))
  expect parsed.cycle_count == expected.size
  for name in names { expect values(parsed, name) == expected.join(" ") }
}
