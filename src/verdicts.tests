import ./cycles { max_cycles }
import ./syntax { Mistake }
import ./waves { wave }

const everywhere = Span { start: 0, end: max_cycles }

fn judged(recorded: Trace, property: Property) -> Verdict {
  from property

  var fresh = Finder(recorded)
  judge(edit fresh, property, everywhere)
}

fn verdict(property: Property) -> Verdict {
  recorded = traces.parse("""
    req    1 0 x 1 0 0
    gnt    0 1 0 z x 0
    state  IDLE*2 RUN*2 IDLE 1
    """)
  judged(recorded, property)
}

test "an unknown bit is neither a trigger nor a response" {
  expect verdict(properties.parse("req -> gnt within 2")).trigger_count == 2
  expect verdict(properties.parse("req -> gnt within 2")).failed == wave("...#..")
  expect verdict(properties.parse("!req -> !gnt within 0")).failed == wave(".#..#.")
}

test "any value can be a trigger or a response" {
  expect verdict(properties.parse("state=RUN -> state=IDLE within 1")).failed == wave("..#...")
  expect not verdict(properties.parse("req=x -> req within 1")).is_violated()
}

test "a signal that's missing, or isn't a bit, is refused" {
  expect verdict(properties.parse("req -> grant within 1")) fails Mistake {
    message: "the trace has no signal named \"grant\"",
    ..,
  }

  expect verdict(properties.parse("state -> gnt within 1")) fails Mistake {
    message: "state is IDLE at cycle 0, so it isn't a bit: write state=VALUE",
    ..,
  }
}

test "a bus is refused as a bit, however late it shows that it's a bus" {
  value = each("2", "00", "01", "xx", "u", "-1")
  recorded = traces.parse("bus 0 1*8 x {value} 0\nbit 0*12")
  bus = each("bus", "!bus")
  property = properties.parse(each("{bus} -> bit within 1", "bit -> {bus} within 1"))
  expect judged(recorded, property) fails Mistake {
    message: "bus is {value} at cycle 10, so it isn't a bit: write bus=VALUE",
    ..,
  }
}

test "a bit can be x or z in either case, and is then neither 1 nor 0" {
  recorded = traces.parse("bit 1 x X z Z 0\nstuck 0*6")
  expect judged(recorded, properties.parse("bit -> stuck within 0")).failed == wave("#.....")
  expect judged(recorded, properties.parse("!bit -> stuck within 0")).failed == wave(".....#")
}

test "names and values are compared as they're spelled" {
  recorded = traces.parse("bus 16 0x10 016 a A\nBUS 0*5")
  expect judged(recorded, properties.parse("bus=16 -> BUS within 0")).failed == wave("#....")
  expect judged(recorded, properties.parse("bus=A -> BUS within 0")).failed == wave("....#")
}

test "a verdict doesn't depend on the properties that were judged before it" {
  recorded = traces.parse("bus 1 2 1 0\nbit 0 1 0 0")
  var reused = Finder(recorded)
  expect judge(edit reused, properties.parse("bus=1 -> bit within 1"), everywhere).failed
    == wave("..#.")
  expect judge(edit reused, properties.parse("bus=1 -> !bit within 0"), everywhere).failed
    == wave("....")
  expect judge(edit reused, properties.parse("bit -> bus=1 within 0"), everywhere).failed
    == wave(".#..")
  expect judge(edit reused, properties.parse("bus -> bit within 1"), everywhere) fails Mistake {
    ..,
  }
}

test "!= is true of any other value, unless every character of it is x or z" {
  recorded = traces.parse("bus A B x X z Z xx 1x a\nstuck 0*9")
  expect judged(recorded, properties.parse("bus!=A -> stuck within 0")).failed == wave(".#.....##")
  expect judged(recorded, properties.parse("bus!=x -> stuck within 0")).failed == wave("##.....##")
}

test "a term that makes no sense is refused, even if it can't affect the verdict" {
  wrong = each("flush", "flush!=1", "rose(state)", "fell(!state)")
  condition = each("req && !req && {wrong}", "{wrong} && req=2", "state!=OFF || {wrong}")
  shape = each("@ -> gnt within 1", "req=2 -> @ within 1", "req=2 -> gnt within 1 unless @")
  expect verdict(properties.parse(shape.replace("@", condition))) fails Mistake { .. }
}

test "the same terms mean something else when they're joined another way" {
  recorded = traces.parse("a 0 0 1 1\nb 0 1 0 1\nstuck 0*4")
  var reused = Finder(recorded)
  for (trigger, cycles) in [
    ("a && b", "...#"),
    ("a || b", ".###"),
    ("a && !b", "..#."),
    ("a", "..##"),
  ] {
    expect judge(edit reused, properties.parse("{trigger} -> stuck within 0"), everywhere).failed
      == wave(cycles)
  }
}
