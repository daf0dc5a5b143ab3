import ./cycles { Span, max_cycles }
import ./waves { found, wave }

test "rose is true where a test becomes true, even at cycle 0 or from an unknown" {
  expect found("rose(s)", "1*2 0 1*2 x 1") == wave("#..#..#")
  expect found("rose(!s)", "1*2 0 1*2 z 0") == wave("..#...#")
}

test "fell is true where a test stops being true, but not at cycle 0 or after the trace" {
  expect found("fell(s)", "0 1*2 0*2 1") == wave("...#..")
  expect found("fell(!s)", "1 0 1 0") == wave("..#.")
}

test "a test doesn't fall into an unknown, or on the way out of it" {
  unknown = each("x", "X", "z", "Z")
  expect found(each("fell(s)", "fell(s=1)", "fell(s!=0)"), "1 {unknown} 0") == wave("...")
  expect found("fell(s=1)", "1 {unknown}0 0") == wave(".#.")
  expect found("fell(s=x)", "x z x 0") == wave("...#")
}

test "a wide unknown makes neither != nor fell true" {
  unknown = each("xx", "ZZ", "xXzZ", "z".repeat(999))
  expect found(each("s!=1", "rose(s!=1)", "fell(s=1)"), "1 {unknown} 1") == wave("...")
  expect found("fell(s!=0)", "1 {unknown} 0") == wave("...")
}

test "an edge is the test's, and not the value's" {
  expect found("rose(s!=IDLE)", "IDLE A B x B IDLE") == wave(".#..#.")
  expect found("fell(s!=IDLE)", "IDLE A B x B IDLE") == wave(".....#")
}

test "an edge can be in the longest trace's last cycle" {
  last = [Span { start: max_cycles - 1, end: max_cycles }]
  expect found(each("rose(s)", "fell(!s)"), "0*{max_cycles - 1} 1").spans == last
  expect found("fell(s)", "1*{max_cycles}") == CycleSet()
}

test "an edge of a missing signal, or of a bus as a bit, is refused" {
  expect found(each("rose(t)", "fell(t!=1)", "rose(s)", "fell(!s)"), "0 1 2") fails Mistake { .. }
}
