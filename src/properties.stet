// Reads a property, such as `grant: req -> gnt within 8`.
import ./cycles { Cycle, max_cycles }
import ./syntax { Mistake }

pub type Comparison =
  | bit      // `req` or `!req`, which is `req=1` or `req=0`, but only makes sense for a single bit
  | equal    // `state=RUN`
  | unequal  // `state!=RUN`

// Compares a signal with a value.
pub data Condition { signal: Text, comparison: Comparison, value: Text }

pub data Property { name: Text?, trigger: Condition, response: Condition, bound: Cycle }

Condition is Shown {
  fn text(self) -> Text {
    match @comparison {
      :bit => if @value == "1" { @signal } else { "!{@signal}" }
      :equal => "{@signal}={@value}"
      :unequal => "{@signal}!={@value}"
    }
  }
}

pub Property is Shown {
  fn text(self) -> Text {
    promise = "{@trigger} -> {@response} within {@bound}"
    if @name is some(name) { "{name}: {promise}" } else { promise }
  }
}

fn parse_condition(word: Str) -> Condition {
  condition = if word.cut_text("!=") is (signal, some(value)) {
    Condition { signal, comparison: :unequal, value }
  } else if word.cut('=') is (signal, some(value)) {
    Condition { signal, comparison: :equal, value }
  } else if word.strip_prefix("!") is some(signal) {
    Condition { signal, comparison: :bit, value: "0" }
  } else {
    Condition { signal: word, comparison: :bit, value: "1" }
  }

  if not syntax.is_name(condition.signal) or not syntax.is_value(condition.value) {
    fail syntax.unexpected("SIGNAL, !SIGNAL, SIGNAL=VALUE or SIGNAL!=VALUE", word)
  }

  condition
}

fn parse_bound(word: Str) -> Cycle {
  if word.parse_digits(10) is some(bound) and bound <= max_cycles { return bound }
  fail syntax.unexpected("a bound from 0 to {max_cycles}", word)
}

// Splits off the name before the first colon that's outside a bit range, if there is one.
fn cut_name(text: Str) -> (Text?, Str) {
  colon = syntax.find_bare_colon(text) else return (none, text)
  name = text[..colon].trim()
  if not syntax.is_name(name) { fail syntax.unexpected("a property's name", name) }

  (name, text[colon + 1..])
}

pub fn parse(text: Str) -> Property {
  (name, promise) = cut_name(text)
  spaced = promise.replace("->", " -> ")
  [trigger, "->", response, "within", bound] = spaced.words().list()
    else fail Mistake { message: "expected TRIGGER -> RESPONSE within N" }

  Property {
    name,
    trigger: parse_condition(trigger),
    response: parse_condition(response),
    bound: parse_bound(bound),
  }
}

// Reads a file that has a property on each line.
pub fn parse_file(text: Str) -> List<Property> {
  var all = List<Property>()
  syntax.each_line(text, line => all.push(parse(line)))
  if all.is_empty() { fail Mistake { message: "the file has no properties" } }

  all
}
