// Reads a property, such as `grant: req -> gnt within 8`.
import ./cycles { Cycle, max_cycles }
import ./syntax { Mistake }

pub type Comparison =
  | bit      // `req` or `!req`, which is `req=1` or `req=0`, but only makes sense for a single bit
  | equal    // `state=RUN`
  | unequal  // `state!=RUN`

// Compares a signal with a value.
pub data Test { signal: Text, comparison: Comparison, value: Text }

pub type Edge = rose | fell

// A test, or else `rose(TEST)` or `fell(TEST)`.
pub data Term { edge: Edge?, test: Test }

// Terms that are joined by `&&`.
pub type Alternative = List<Term> where it.size > 0

// Alternatives that are joined by `||`.
pub data Condition { alternatives: List<Alternative> }

pub data Property {
  name: Text?,
  trigger: Condition,
  response: Condition,
  bound: Cycle,
  unless: Condition = Condition { alternatives: [] },  // With no alternatives, it's never true.
}

spec fn Condition.mentions(self, signal: Str) -> Bool {
  any alternative in @alternatives {
    any term in alternative { term.test.signal == signal }
  }
}

pub spec fn Property.mentions(self, signal: Str) -> Bool {
  @trigger.mentions(signal) or @response.mentions(signal) or @unless.mentions(signal)
}

fn Condition.add_signals(self, edit names: List<Text>) {
  claim every name: Text {
    names.has(name) == ((old names).has(name) or @mentions(name))
  }

  for alternative in @alternatives {
    for term in alternative { names.push(term.test.signal) }
  }
}

// Returns each term's signal, in the order that they're written.
pub fn Property.signals(self) -> List<Text> {
  claim every name: Text { result.has(name) == @mentions(name) }

  var names = List<Text>()
  @trigger.add_signals(edit names)
  @response.add_signals(edit names)
  @unless.add_signals(edit names)
  names
}

Test is Shown {
  fn text(self) -> Text {
    match @comparison {
      :bit => if @value == "1" { @signal } else { "!{@signal}" }
      :equal => "{@signal}={@value}"
      :unequal => "{@signal}!={@value}"
    }
  }
}

Term is Shown {
  fn text(self) -> Text {
    if @edge is some(edge) { "{edge.name}({@test})" } else { "{@test}" }
  }
}

Condition is Shown {
  fn text(self) -> Text {
    var written = ""
    for alternative in @alternatives {
      if not written.is_empty() { written.add(" || ") }
      for at, term in alternative {
        written.add(if at == 0 { "{term}" } else { " && {term}" })
      }
    }

    written
  }
}

pub Property is Shown {
  fn text(self) -> Text {
    var promise = "{@trigger} -> {@response} within {@bound}"
    if not @unless.alternatives.is_empty() { promise.add(" unless {@unless}") }
    if @name is some(name) { "{name}: {promise}" } else { promise }
  }
}

fn parse_test(word: Str) -> Test? {
  written = if word.cut_text("!=") is (signal, some(value)) {
    Test { signal, comparison: :unequal, value }
  } else if word.cut('=') is (signal, some(value)) {
    Test { signal, comparison: :equal, value }
  } else if word.strip_prefix("!") is some(signal) {
    Test { signal, comparison: :bit, value: "0" }
  } else {
    Test { signal: word, comparison: :bit, value: "1" }
  }

  if syntax.is_name(written.signal) and syntax.is_value(written.value) { written } else { none }
}

const term_forms = "SIGNAL, !SIGNAL, SIGNAL=VALUE or SIGNAL!=VALUE, alone or in rose() or fell()"

pub fn parse_term(word: Str) -> Term {
  if word.strip_suffix(")")?.cut('(') is some((name, some(inside)))
      and Edge.from_name(name) is some(edge)
      and parse_test(inside) is some(test) {
    return Term { edge, test }
  }

  Term { edge: none, test: parse_test(word) else fail syntax.unexpected(term_forms, word) }
}

// Splits off the words of a condition, which are one word and then another after each operator.
// Only its position makes a word a term, so no word is reserved.
fn cut_condition(words: [Str]) -> ([Str], [Str]) {
  var end = min(1, words.size)
  while end + 1 < words.size and words[end] is "&&" | "||" { end += 2 }
  (words[..end], words[end..])
}

fn parse_condition(words: [Str]) -> Condition {
  var alternatives = List<Alternative>()
  for at in 0..words.size by 2 {
    term = parse_term(words[at])
    if edit alternatives.last() is some(last) and words[at - 1] == "&&" {
      last.push(term)
    } else {
      alternatives.push([term])
    }
  }

  Condition { alternatives }
}

fn parse_bound(word: Str) -> Cycle {
  if word.parse_digits(10) is some(bound) and bound <= max_cycles { return bound }
  fail syntax.unexpected("a bound from 0 to {max_cycles}", word)
}

// Splits off the name before the first colon that's outside a bit range, if there is one.
fn cut_name(text: Str) -> (Text?, Str) {
  colon = syntax.find_bare_colon(text) else return (none, text)
  name = text[..colon].trim()
  if not syntax.is_name(name) { fail syntax.unexpected("a property's name", name) }

  (name, text[colon + 1..])
}

fn misshapen() -> Mistake { Mistake { message: "expected TRIGGER -> RESPONSE within N" } }

// Given the words after the bound, returns those of the `unless` condition, if there are any.
fn cut_unless(words: [Str]) -> [Str] {
  if words.is_empty() { return words }
  if words[0] != "unless" { fail misshapen() }

  (condition, rest) = cut_condition(words[1..])
  if condition.is_empty() or not rest.is_empty() {
    fail Mistake { message: "expected TRIGGER -> RESPONSE within N unless CONDITION" }
  }

  condition
}

pub fn parse(text: Str) -> Property {
  (name, promise) = cut_name(text)
  var spaced = promise.replace("->", " -> ")
  if spaced.has('&') { spaced = spaced.replace("&&", " && ") }
  if spaced.has('|') { spaced = spaced.replace("||", " || ") }
  words = spaced.words().list()
  (trigger, after_trigger) = cut_condition(words)
  ["->", ..] = after_trigger else fail misshapen()
  (response, after_response) = cut_condition(after_trigger[1..])
  ["within", bound, ..] = after_response else fail misshapen()
  unless = cut_unless(after_response[2..])

  Property {
    name,
    trigger: parse_condition(trigger),
    response: parse_condition(response),
    bound: parse_bound(bound),
    unless: parse_condition(unless),
  }
}

// Reads a file that has a property on each line.
pub fn parse_file(text: Str) -> List<Property> {
  var all = List<Property>()
  syntax.each_line(text, line => all.push(parse(line)))
  if all.is_empty() { fail Mistake { message: "the file has no properties" } }

  all
}
