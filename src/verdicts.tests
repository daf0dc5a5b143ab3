import ./waves { wave }

fn verdict(property: Str) -> Verdict {
  recorded = traces.parse("""
    req    1 0 x 1 0 0
    gnt    0 1 0 z x 0
    state  IDLE*2 RUN*2 IDLE 1
    """)
  judge(recorded, properties.parse(property))
}

test "an unknown bit is neither a trigger nor a response" {
  expect verdict("req -> gnt within 2").trigger_count == 2
  expect verdict("req -> gnt within 2").failed == wave("...#..")
  expect verdict("!req -> !gnt within 0").failed == wave(".#..#.")
}

test "any value can be a trigger or a response" {
  expect verdict("state=RUN -> state=IDLE within 1").failed == wave("..#...")
  expect not verdict("req=x -> req within 1").is_violated()
}

test "a signal that's missing, or isn't a bit, is refused" {
  expect verdict("req -> grant within 1") fails Mistake {
    message: "the trace has no signal named \"grant\"",
    ..,
  }

  expect verdict("state -> gnt within 1") fails Mistake {
    message: "state is IDLE at cycle 0, so it isn't a bit: write state=VALUE",
    ..,
  }
}
