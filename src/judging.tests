import ./syntax { Mistake }
import ./waves { wave }

const everywhere = Span { start: 0, end: max_cycles }

fn judged(recorded: Trace, property: Property) -> Verdict {
  from property

  var fresh = Judge(recorded)
  fresh.verdict(property, everywhere)
}

fn verdict(property: Property) -> Verdict {
  recorded = traces.parse("""
    req    1 0 x 1 0 0
    gnt    0 1 0 z x 0
    state  IDLE*2 RUN*2 IDLE 1
    """)
  judged(recorded, property)
}

test "an unknown bit is neither a trigger nor a response" {
  expect verdict(properties.parse("req -> gnt within 2")).trigger_count == 2
  expect verdict(properties.parse("req -> gnt within 2")).failed == wave("...#..")
  expect verdict(properties.parse("!req -> !gnt within 0")).failed == wave(".#..#.")
}

test "any value can be a trigger or a response" {
  expect verdict(properties.parse("state=RUN -> state=IDLE within 1")).failed == wave("..#...")
  expect not verdict(properties.parse("req=x -> req within 1")).has_failed_trigger()
}

test "a signal that's missing, or isn't a bit, is refused" {
  expect verdict(properties.parse("req -> grant within 1")) fails Mistake {
    message: "the trace has no signal named \"grant\"",
    ..,
  }

  expect verdict(properties.parse("state -> gnt within 1")) fails Mistake {
    message: "state is IDLE at cycle 0, so it isn't a bit: write state=VALUE",
    ..,
  }
}

test "a bus is refused as a bit, however late it shows that it's a bus" {
  value = each("2", "00", "01", "xx", "u", "-1")
  recorded = traces.parse("bus 0 1*8 x {value} 0\nbit 0*12")
  bus = each("bus", "!bus")
  property = properties.parse(each("{bus} -> bit within 1", "bit -> {bus} within 1"))
  expect judged(recorded, property) fails Mistake {
    message: "bus is {value} at cycle 10, so it isn't a bit: write bus=VALUE",
    ..,
  }
}

test "a bit can be x or z in either case, and is then neither 1 nor 0" {
  recorded = traces.parse("bit 1 x X z Z 0\nstuck 0*6")
  expect judged(recorded, properties.parse("bit -> stuck within 0")).failed == wave("#.....")
  expect judged(recorded, properties.parse("!bit -> stuck within 0")).failed == wave(".....#")
}

test "names and values are compared as they're spelled" {
  recorded = traces.parse("bus 16 0x10 016 a A\nBUS 0*5")
  expect judged(recorded, properties.parse("bus=16 -> BUS within 0")).failed == wave("#....")
  expect judged(recorded, properties.parse("bus=A -> BUS within 0")).failed == wave("....#")
}

test "a verdict doesn't depend on the properties that were judged before it" {
  recorded = traces.parse("bus 1 2 1 0\nbit 0 1 0 0")
  var reused = Judge(recorded)
  expect reused.verdict(properties.parse("bus=1 -> bit within 1"), everywhere).failed
    == wave("..#.")
  expect reused.verdict(properties.parse("bus=1 -> !bit within 0"), everywhere).failed
    == wave("....")
  expect reused.verdict(properties.parse("bit -> bus=1 within 0"), everywhere).failed
    == wave(".#..")
  expect reused.verdict(properties.parse("bus -> bit within 1"), everywhere) fails Mistake { .. }
}

test "!= is true of any other value, unless every character of it is x or z" {
  recorded = traces.parse("bus A B x X z Z xx 1x a\nstuck 0*9")
  expect judged(recorded, properties.parse("bus!=A -> stuck within 0")).failed == wave(".#.....##")
  expect judged(recorded, properties.parse("bus!=x -> stuck within 0")).failed == wave("##.....##")
}

test "a term that makes no sense is refused, even if it can't affect the verdict" {
  wrong = each("flush", "flush!=1", "rose(state)", "fell(!state)")
  condition = each("req && !req && {wrong}", "{wrong} && req=2", "state!=OFF || {wrong}")
  shape = each("@ -> gnt within 1", "req=2 -> @ within 1", "req=2 -> gnt within 1 unless @")
  expect verdict(properties.parse(shape.replace("@", condition))) fails Mistake { .. }
}

test "the same terms mean something else when they're joined another way" {
  recorded = traces.parse("a 0 0 1 1\nb 0 1 0 1\nstuck 0*4")
  var reused = Judge(recorded)
  for (trigger, cycles) in [
    ("a && b", "...#"),
    ("a || b", ".###"),
    ("a && !b", "..#."),
    ("a", "..##"),
  ] {
    expect reused.verdict(properties.parse("{trigger} -> stuck within 0"), everywhere).failed
      == wave(cycles)
  }
}

const busy_signals = """
  gnt {"0 1 ".repeat(150)} 0*5 {"0 0 1 ".repeat(98)} 1
  rst {"0 0 1 ".repeat(100)} {"0*6 1 ".repeat(40)} 0*20
  bus {"A x B x ".repeat(70)} IDLE*4 {"B x*2 C ".repeat(79)}
  all 1*600
  some 0*7 1*400 0*10 1*183
  err 0*150 1*2 0*448
  ack 0*100 1*300 0*200
  """

table Settler | written: Str {
  gnt         | "gnt"
  rst         | "rst"
  bus         | "bus!=IDLE"
  err         | "err"
  ack         | "ack"
  both        | "gnt && !rst"
}

type Response = List<Settler> where 1 <= it.size <= 2
type Unless = List<Settler> where it.size <= 2
type Bound = Int where 0 <= it <= 8
type Promises = List<(Bool, Response, Bound, Unless)> where it.size <= 8

test "properties that share busy signals get the verdicts that they get alone" (
  promises: Promises,
) {
  recorded = traces.parse(busy_signals)
  var reused = Judge(recorded)
  for (is_always, response, bound, unless) in promises + promises + promises {
    var text = if is_always { "all" } else { "some" }
    text += " -> {response.map(term => term.written).join(" || ")} within {bound}"
    if not unless.is_empty() {
      text += " unless {unless.map(term => term.written).join(" || ")}"
    }

    property = properties.parse(text)
    expect reused.verdict(property, everywhere) == judged(recorded, property)
  }
}

const one_busy_grant = """
  gnt {"0 1 ".repeat(500)}
  held 1*1000
  part 1*400 0*600
  brief 1 0*999
  a 0*500 1 0*499
  b 0*700 1 0*299
  """

// Returns whether each property gets a shortcut, and how many digests are kept in the end.
fn decisions(texts: [Str], max_size: Int = 9999) -> (List<Bool>, Int) {
  recorded = traces.parse(one_busy_grant)
  var judge = Judge { finder: Finder(recorded), ledger: Ledger(max_size) }, given = List<Bool>()
  for text in texts {
    property = properties.parse(text + " within 1")
    triggers = judge.finder.cycles(property.trigger).merged().value
    window = find_window(edit judge.finder, property.response, property.unless, 1)
    given.push(judge.shortcut(property, triggers, settling.steps(triggers, window)) is not none)
  }

  (given, judge.digests.size)
}

test "a digest is made once it has been paid for, and never for brief triggers" {
  expect decisions(["held -> gnt", "held -> gnt", "part -> gnt"]) == ([false, true, true], 1)
  expect decisions(["part -> gnt"; 4]) == ([false, false, false, true], 1)
  expect decisions(["brief -> gnt"; 4]) == ([false, false, false, false], 0)
}

test "properties that differ in their quiet alternatives share a digest" {
  expect decisions(["held -> gnt || a", "held -> gnt || b", "held -> a || gnt"])
    == ([false, true, true], 1)
}

test "digests are dropped when they'd take too much memory" {
  texts = ["held -> gnt", "held -> gnt", "held -> !gnt", "held -> !gnt", "held -> gnt"]
  expect decisions(texts, max_size: 166) == ([false, true, false, true, true], 2)
  expect decisions(texts, max_size: 165) == ([false, true, false, true, true], 1)
}
