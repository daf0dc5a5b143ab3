fn values(parsed: Trace, name: Str) -> Text {
  signal = parsed.signal(name)
  List.filled_by(parsed.cycle_count, cycle => "{signal.value_at(cycle)}").join(" ")
}

fn mistake_in(text: Str) -> Text {
  _ = parse(text) catch e {
    return if e.line_number is some(number) { "{number}: {e.message}" } else { e.message }
  }

  "nothing is wrong"
}

test "runs, comments and continued signals are read" {
  parsed = parse("""
    # A comment.
    top.req[0]  0*2 1   # Another.
    state       IDLE*3 8'hff

    top.req[0]\tx
    """)
  expect parsed.cycle_count == 4
  expect values(parsed, "top.req[0]") == "0 0 1 x"
  expect values(parsed, "state") == "IDLE IDLE IDLE 8'hff"
  expect parsed.signal("gnt") fails Mistake { message: "the trace has no signal named \"gnt\"", .. }
}

test "a file from Windows is read" {
  expect values(parse("\u{feff}a 0 1\r\nb 1*2\r\n"), "a") == "0 1"
  expect values(parse("a 0 # Converted twice.\r\r\na 1\r"), "a") == "0 1"
}

test "a malformed run is refused" {
  run = each("*3", "1*", "1*-2", "1*+2", "1*2*3", "1*x", "0,1", "é")
  expect mistake_in("\na 0 {run}") == "2: expected a run such as 1 or 0*20, but found \"{run}\""
}

test "a malformed trace is refused" {
  expect mistake_in("# Nothing.") == "the trace has no signals"
  expect mistake_in("a 1*0") == "1: the run \"1*0\" has no cycles"
  expect mistake_in("a 1\na") == "2: a has no runs"
  expect mistake_in("a 1\n0 1") == "2: expected a signal's name, but found \"0\""
  expect mistake_in("a: 1") == "1: expected a signal's name, but found \"a:\""
  expect mistake_in("a 1*3\nb 0") == "b has 1 cycle, but a has 3"
  expect mistake_in("a 1*3\nb 0*4") == "b has 4 cycles, but a has 3"
}

test "a signal can have the most cycles, and no more" {
  too_long = "1: a signal can't be longer than 1000000000000000000 cycles"
  expect parse("a 1*999999999999999999 0").cycle_count == max_cycles
  expect mistake_in("a 1*1000000000000000000 0") == too_long
  expect mistake_in("a 1*99999999999999999999999") == too_long
}
