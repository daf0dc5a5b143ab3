import ./conditions { Finder }
import ./terms { cycles_where }
import ./waves { found }

table Phrase | runs: Str {
  alone      | "A"
  other      | "B*2"
  unknown    | "xz"
  transfers  | "B x C*2 Z B xx*2 C B x B x C z B x B x C x B x"
}

type Phrases = List<Phrase> where 1 <= it.size <= 12

test "two != terms of one signal are true together where both are" (phrases: Phrases) {
  recorded = traces.parse("s {phrases.map(phrase => phrase.runs).join(" ")}")
  var finder = Finder(recorded)
  both = finder.cycles(properties.parse("s!=A && s!=C -> s within 0").trigger)
  expect both.merged().value == cycles_where(recorded, properties.parse_term("s=B"))
}

test "a term that shares its base's cycles has the same ones as it has alone" (phrases: Phrases) {
  runs = phrases.map(phrase => phrase.runs).join(" ")
  value = each("A", "B", "xz", "x")
  term = each("s!={value}", "rose(s!={value})")
  expect found(term, runs) == cycles_where(traces.parse("s {runs}"), properties.parse_term(term))
}
