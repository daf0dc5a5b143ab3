const signals = """
  gnt {"0 1 ".repeat(500)}
  held 1*1000
  part 1*400 0*600
  brief 1 0*999
  a 0*500 1 0*499
  b 0*700 1 0*299
  """

// Returns whether each property gets a shortcut, and how many digests are kept in the end.
fn decisions(texts: [Str], max_size: Int = 9999) -> (List<Bool>, Int) {
  recorded = traces.parse(signals)
  var finder = Finder(recorded), kept = Shortcuts { recorded, max_size }, given = List<Bool>()
  for text in texts {
    property = properties.parse(text + " within 1")
    triggers = finder.cycles(property.trigger).merged().value
    window = find_window(edit finder, property.response, property.unless, 1)
    given.push(
      kept.find(edit finder, property, triggers, settling.steps(triggers, window)) is not none
    )
  }

  (given, kept.digests.size)
}

test "a digest is made once it has been paid for, and never for brief triggers" {
  expect decisions(["held -> gnt", "held -> gnt", "part -> gnt"]) == ([false, true, true], 1)
  expect decisions(["part -> gnt"; 4]) == ([false, false, false, true], 1)
  expect decisions(["brief -> gnt"; 4]) == ([false, false, false, false], 0)
}

test "properties that differ in their quiet alternatives share a digest" {
  expect decisions(["held -> gnt || a", "held -> gnt || b", "held -> a || gnt"])
    == ([false, true, true], 1)
}

test "digests are dropped when they'd take too much memory" {
  texts = ["held -> gnt", "held -> gnt", "held -> !gnt", "held -> !gnt", "held -> gnt"]
  expect decisions(texts, max_size: 166) == ([false, true, false, true, true], 2)
  expect decisions(texts, max_size: 165) == ([false, true, false, true, true], 1)
}
