import ./cycles { Span }
import ./judging { Judge }
import ./properties
import ./traces

test "the properties' failed triggers are merged by trigger cycle, and not by deadline" {
  recorded = traces.parse("a 1*2 0 1\nb 0 1*2 0\nstuck 0*4")
  var judge = Judge(recorded)
  wanted = properties.parse_file("a -> stuck within 9\na -> a within 0\nb -> stuck within 1")
  checked = Span { start: 0, end: recorded.cycle_count }
  results = wanted.map(property => judge.verdict(property, checked))

  var queue = Queue(results), listed = List<(Int, Int, Int)>()
  while queue.pop() is some(next) { listed.push((next.trigger, next.index, next.deadline)) }

  expect listed == [(0, 0, 9), (1, 0, 10), (1, 2, 2), (2, 2, 3), (3, 0, 12)]
  expect queue.pop() is none
}
