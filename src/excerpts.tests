fn excerpt(trigger: Cycle, deadline: Int, context: Cycle) -> Text {
  recorded = traces.parse("a 0 1 0*999998 x\nbus 0*2 0xbeef*999999")
  var drawn = ""
  layout = Layout(recorded, ["a", "bus", "a"], context)
  layout.write(Violation { index: 0, trigger, deadline }, row => drawn.add(row.utf8_lossy()))
  drawn.trim_end()
}

test "a short wait is shown whole, from no earlier than cycle 0" {
  expect excerpt(1, 3, context: 2) == """
      cycle  a  bus
          0  0  0
          1  1  0       <- trigger
          2  0  0xbeef
          3  0  0xbeef  <- deadline
          4  0  0xbeef
          5  0  0xbeef
    """
}

test "the middle of a long wait is left out, and the table ends with the trace" {
  expect excerpt(1, 1_000_000, context: 1) == """
        cycle  a  bus
            0  0  0
            1  1  0       <- trigger
            2  0  0xbeef
          ...
       999999  0  0xbeef
      1000000  x  0xbeef  <- deadline
    """
}

test "a deadline after the trace's end has no row" {
  expect excerpt(1, 2_000_000, context: 0) == """
        cycle  a  bus
            1  1  0       <- trigger
          ...
    """
}

test "with a bound of 0, the trigger and the deadline share a row" {
  expect excerpt(1, 1, context: 0) == """
      cycle  a  bus
          1  1  0       <- trigger and deadline
    """
}

test "a long name and a wide bus's value are shown whole" {
  name = "{"top/u0/".repeat(40)}data"
  value = "2048'h{"0123456789abcdef".repeat(32)}"
  recorded = traces.parse("{name} {value}\nb 1")
  var drawn = ""
  layout = Layout(recorded, [name, "b"], 0)
  layout.write(Violation { index: 0, trigger: 0, deadline: 1 }, row => drawn.add(row.utf8_lossy()))
  expect drawn.lines()
    == ["  cycle  {name.pad_end(value.size)}  b", "      0  {value}  1  <- trigger"]
}
