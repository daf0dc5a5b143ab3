import ./cycles { Span, max_cycles }
import ./waves { alone, wave_of_bits }

test "every trace of six cycles gets the same verdicts as it does one cycle at a time" {
  waves = List.filled_by(64, bits => wave_of_bits(bits))
  for triggers in waves {
    for responses in waves.map(set => alone(set)) {
      for bound in 0..=6 {
        expect failed_triggers(triggers, responses, bound)
          == plain.failed_triggers(triggers, responses, bound)
      }
    }
  }
}

test "the longest trace is judged at once, whatever the bound" {
  var always = CycleSet(), last = CycleSet()
  always.add(0, max_cycles)
  last.add(max_cycles - 1, max_cycles)

  expect failed_triggers(always, alone(last), 8).spans == [Span { start: 0, end: max_cycles - 9 }]
  expect failed_triggers(always, alone(last), max_cycles).count() == 0
  expect failed_triggers(always, alone(CycleSet()), max_cycles) == always
}
