// Reads a property, such as `grant: req -> gnt within 8`.
import ./cycles { Cycle, max_cycles }
import ./syntax { Mistake }

pub type Comparison =
  | bit      // `req` or `!req`, which is `req=1` or `req=0`, but only makes sense for a single bit
  | equal    // `state=RUN`
  | unequal  // `state!=RUN`

// Compares a signal with a value.
pub data Test { signal: Text, comparison: Comparison, value: Text }

pub type Edge = rose | fell

// A test, or else `rose(TEST)` or `fell(TEST)`.
pub data Term { edge: Edge?, test: Test }

pub data Property { name: Text?, trigger: Term, response: Term, bound: Cycle }

Test is Shown {
  fn text(self) -> Text {
    match @comparison {
      :bit => if @value == "1" { @signal } else { "!{@signal}" }
      :equal => "{@signal}={@value}"
      :unequal => "{@signal}!={@value}"
    }
  }
}

Term is Shown {
  fn text(self) -> Text {
    if @edge is some(edge) { "{edge.name}({@test})" } else { "{@test}" }
  }
}

pub Property is Shown {
  fn text(self) -> Text {
    promise = "{@trigger} -> {@response} within {@bound}"
    if @name is some(name) { "{name}: {promise}" } else { promise }
  }
}

fn parse_test(word: Str) -> Test? {
  written = if word.cut_text("!=") is (signal, some(value)) {
    Test { signal, comparison: :unequal, value }
  } else if word.cut('=') is (signal, some(value)) {
    Test { signal, comparison: :equal, value }
  } else if word.strip_prefix("!") is some(signal) {
    Test { signal, comparison: :bit, value: "0" }
  } else {
    Test { signal: word, comparison: :bit, value: "1" }
  }

  if syntax.is_name(written.signal) and syntax.is_value(written.value) { written } else { none }
}

const term_forms = "SIGNAL, !SIGNAL, SIGNAL=VALUE or SIGNAL!=VALUE, alone or in rose() or fell()"

pub fn parse_term(word: Str) -> Term {
  if word.strip_suffix(")")?.cut('(') is some((name, some(inside)))
      and Edge.from_name(name) is some(edge)
      and parse_test(inside) is some(test) {
    return Term { edge, test }
  }

  Term { edge: none, test: parse_test(word) else fail syntax.unexpected(term_forms, word) }
}

fn parse_bound(word: Str) -> Cycle {
  if word.parse_digits(10) is some(bound) and bound <= max_cycles { return bound }
  fail syntax.unexpected("a bound from 0 to {max_cycles}", word)
}

// Splits off the name before the first colon that's outside a bit range, if there is one.
fn cut_name(text: Str) -> (Text?, Str) {
  colon = syntax.find_bare_colon(text) else return (none, text)
  name = text[..colon].trim()
  if not syntax.is_name(name) { fail syntax.unexpected("a property's name", name) }

  (name, text[colon + 1..])
}

pub fn parse(text: Str) -> Property {
  (name, promise) = cut_name(text)
  spaced = promise.replace("->", " -> ")
  [trigger, "->", response, "within", bound] = spaced.words().list()
    else fail Mistake { message: "expected TRIGGER -> RESPONSE within N" }

  Property {
    name,
    trigger: parse_term(trigger),
    response: parse_term(response),
    bound: parse_bound(bound),
  }
}

// Reads a file that has a property on each line.
pub fn parse_file(text: Str) -> List<Property> {
  var all = List<Property>()
  syntax.each_line(text, line => all.push(parse(line)))
  if all.is_empty() { fail Mistake { message: "the file has no properties" } }

  all
}
