const forms = "SIGNAL, !SIGNAL, SIGNAL=VALUE or SIGNAL!=VALUE, alone or in rose() or fell()"

fn mistake_in(text: Str) -> Text {
  _ = parse(text) catch e { return e.message }
  "nothing is wrong"
}

fn level(signal: Text, comparison: Comparison, value: Text) -> Condition {
  Condition { alternatives: [[Term { edge: none, test: Test { signal, comparison, value } }]] }
}

test "a property has a trigger, a response, a bound and perhaps a name" {
  expect parse(" wake : !sleep_n->state=RUN  within 8") == Property {
    name: "wake",
    trigger: level("sleep_n", :bit, "0"),
    response: level("state", :equal, "RUN"),
    bound: 8,
  }

  expect parse("req -> gnt within 0").trigger == level("req", :bit, "1")
}

test "a property is shown as it's written" {
  text = each(
    "a -> !b within 0",
    "a!=1 -> b!=x within 2",
    "p: a=1 -> b[2]=-1 within 1000000000000000000",
  )
  expect "{parse(text)}" == text
}

test "a property of another shape is refused" {
  text =
    each("", "a -> b", "a b within 3", "a -> b within 3 4", "a -> b -> c within 3", "a -> b in 3")
  expect mistake_in(text) == "expected TRIGGER -> RESPONSE within N"
}

test "a malformed condition is refused" {
  word = each("a==1", "a!==1", "!a!=1", "a=!1", "!a=1", "!!a", "a=", "a!=", "!=1", "a&b", "1")
  expect mistake_in("{word} -> b within 3") == "expected {forms}, but found \"{word}\""
}

test "any test can have an edge, and is shown as it's written" {
  inside = each("a", "!a", "a[3:0]=5", "a!=-1", "rose", "fell=fell")
  edge = each(Edge.all)
  term = parse_term("{edge.name}({inside})")
  expect term == Term { edge, test: parse_term(inside).test }
  expect "{term}" == "{edge.name}({inside})"
}

test "a malformed edge is refused" {
  word = each(
    "!rose(a)",
    "rose()",
    "rose(a",
    "rose(a))",
    "rose(a)=1",
    "rose(fell(a))",
    "Rose(a)",
    "(a)",
    "a)",
  )
  expect mistake_in("{word} -> b within 3") == "expected {forms}, but found \"{word}\""
}

test "&& binds tighter than ||, with or without spaces" {
  (both, either) = each(("&&", "||"), (" && ", " || "), ("\t&&", "||  "))
  property = parse("a{either}b=-{both}!c{both}rose(d){either}e->f{both}g within 1")
  expect property.trigger.alternatives.map(terms => terms.map(term => "{term}"))
    == [["a"], ["b=-", "!c", "rose(d)"], ["e"]]
  expect "{property}" == "a || b=- && !c && rose(d) || e -> f && g within 1"
}

test "terms that are joined any other way are refused" {
  condition = each(
    "(a || b) && c",
    "(a&&b)",
    "rose(a&&b)",
    "rose( a )",
    "rose (a)",
    "! a",
    "a != 1",
    "a b",
    "a & b",
    "a | b",
    "a&&&b",
    "a|||b",
    "a&&||b",
    "a && && && b",
    "a &&",
    "|| a",
    "&&",
    "a and b",
  )
  shape = each("@ -> c within 1", "c -> @ within 1", "c -> c within 1 unless @")
  expect parse(shape.replace("@", condition)) fails Mistake { .. }
}

test "a property can end with unless and a condition" {
  property = parse("p:a->b within 02   unless\t!c||d&&fell(e)")
  expect property.unless == parse("!c || d && fell(e) -> b within 2").trigger
  expect "{property}" == "p: a -> b within 2 unless !c || d && fell(e)"
}

test "unless needs one condition, and comes last" {
  expect mistake_in("a -> b within 2 unless {each("", "c d", "c ||", "c unless d", "c within 2")}")
    == "expected TRIGGER -> RESPONSE within N unless CONDITION"

  text = each("a -> b unless c within 2", "a -> b within 2 until c", "a -> b within 2 unless!c")
  expect mistake_in(text) == "expected TRIGGER -> RESPONSE within N"
}

test "any word can be a signal, wherever a term is" {
  word = each("within", "unless", "rose", "fell")
  text = "{word}: {word} && {word} -> {word} || {word} within 1 unless {word} && fell({word})"
  expect "{parse(text)}" == text
}

test "a bound that's out of range is refused" {
  word = each("-1", "x", "1.5", "1000000000000000001", "99999999999999999999")
  expect mistake_in("a -> b within {word}")
    == "expected a bound from 0 to 1000000000000000000, but found \"{word}\""
}

expect mistake_in(": a -> b within 3") == "expected a property's name, but found \"\""

test "a name or a response that's malformed is refused" {
  expect mistake_in("1st: a -> b within 3") == "expected a property's name, but found \"1st\""
  expect mistake_in("p q: a -> b within 3") == "expected a property's name, but found \"p q\""
  expect mistake_in("a -> b= within 3") == "expected {forms}, but found \"b=\""
}

test "a property's name ends at the first colon that's outside a bit range" {
  name: Text? = each(none, "p", "lane[1:0]", "[15:8].a[7:0]x")
  prefix = if name is some(written) { written + each(":", " : ") } else { "" }
  expect parse("{prefix}addr[3:0]=5->!en[0:0] within 2") == Property {
    name,
    trigger: level("addr[3:0]", :equal, "5"),
    response: level("en[0:0]", :bit, "0"),
    bound: 2,
  }
}

test "a colon in brackets that aren't a bit range still ends the name" {
  expect parse("p[3:a] -> b within 1").name == "p[3"
  expect parse("p[3:]a -> b within 1").trigger == level("]a", :bit, "1")
  expect mistake_in("a[1:0] -> top:b within 1")
    == "expected a property's name, but found \"a[1:0] -> top\""
}

test "a condition has no other colon, and a value has no bit range" {
  word = each("addr[3:]=5", "top:addr", "addr=[3:0]")
  expect mistake_in("p: {word} -> b within 3") == "expected {forms}, but found \"{word}\""
}

test "a long file gives every property, in order, even one that's repeated" {
  written = List.filled_by(500, line => "a -> b within {line / 2}")
  expect parse_file(written.join("  # a -> c within 1\r\n\n")).map(property => "{property}")
    == written
}

test "a malformed line is refused wherever it is, and blank lines and comments are numbered" {
  good = "a -> b within 1\n\n# A comment.\n"
  count = each(0, 1, 100)
  expect parse_file("{good.repeat(count)}a -> b\n{good}") fails Mistake {
    line_number: 3 * count + 1,
    ..,
  }
}
