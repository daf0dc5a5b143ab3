import ./combined { Union }
import ./cycles { Span, max_cycles }
import ./waves { wave_of_bits }

test "every trace of six cycles gets the same verdicts as it does one cycle at a time" {
  waves = List.filled_by(64, bits => wave_of_bits(bits))
  for triggers in waves {
    for responses in waves {
      for bound in 0..=6 {
        window = Window { responses: Union.of(responses), cancels: Union { parts: [] }, bound }
        expect unanswered(triggers, window) == plain.unanswered(triggers, window)
      }
    }
  }
}

test "so does every trace of five cycles with a condition that cancels" {
  waves = List.filled_by(32, bits => wave_of_bits(bits))
  for responses in waves {
    for cancels in waves {
      for bound in 0..=4 {
        window = Window { responses: Union.of(responses), cancels: Union.of(cancels), bound }
        for triggers in waves {
          expect unanswered(triggers, window) == plain.unanswered(triggers, window)
        }
      }
    }
  }
}

fn judged(triggers: CycleSet, responses: CycleSet, cancels: CycleSet, bound: Cycle) -> Unanswered {
  unanswered(triggers, Window { responses: Union.of(responses), cancels: Union.of(cancels), bound })
}

test "the longest trace is judged at once, whatever the bound" {
  var always = CycleSet(), last = CycleSet()
  always.add(0, max_cycles)
  last.add(max_cycles - 1, max_cycles)
  empty = CycleSet()

  expect judged(always, last, empty, 8).failed.spans == [Span { start: 0, end: max_cycles - 9 }]
  expect judged(always, last, empty, max_cycles).failed.count() == 0
  expect judged(always, empty, empty, max_cycles).failed == always
  expect judged(always, empty, last, 8).cancelled_count == 9
  expect judged(always, last, last, max_cycles)
    == Unanswered { cancelled_count: max_cycles, failed: empty }
}
