import ./combined { Union }
import ./cycles { Span, max_cycles }
import ./waves { wave, wave_of_bits }

test "every trace of six cycles gets the same verdicts as it does one cycle at a time" {
  waves = List.filled_by(64, bits => wave_of_bits(bits))
  for triggers in waves {
    for responses in waves {
      for bound in 0..=6 {
        window = Window { responses: Union.of(responses), cancels: Union { parts: [] }, bound }
        expect unanswered(triggers, window) == plain.unanswered(triggers, window)
      }
    }
  }
}

test "so does every trace of five cycles with a condition that cancels" {
  waves = List.filled_by(32, bits => wave_of_bits(bits))
  for responses in waves {
    for cancels in waves {
      for bound in 0..=4 {
        window = Window { responses: Union.of(responses), cancels: Union.of(cancels), bound }
        for triggers in waves {
          expect unanswered(triggers, window) == plain.unanswered(triggers, window)
        }
      }
    }
  }
}

fn judged(triggers: CycleSet, responses: CycleSet, cancels: CycleSet, bound: Cycle) -> Unanswered {
  unanswered(triggers, Window { responses: Union.of(responses), cancels: Union.of(cancels), bound })
}

test "the longest trace is judged at once, whatever the bound" {
  var always = CycleSet(), last = CycleSet()
  always.add(0, max_cycles)
  last.add(max_cycles - 1, max_cycles)
  empty = CycleSet()

  expect judged(always, last, empty, 8).failed.spans == [Span { start: 0, end: max_cycles - 9 }]
  expect judged(always, last, empty, max_cycles).failed.count() == 0
  expect judged(always, empty, empty, max_cycles).failed == always
  expect judged(always, empty, last, 8).cancelled_count == 9
  expect judged(always, last, last, max_cycles)
    == Unanswered { cancelled_count: max_cycles, failed: empty }
}

// All but the last of these are long enough for a leap.
table Texture | picture: Str | times: Int {
  off         | "."          | 150
  on          | "#"          | 150
  busy        | ".#"         | 75
  sparse      | "#.."        | 50
  uneven      | "##..#....#" | 15
  pause       | "#........"  | 1
}

type Textures = List<Texture> where it.size <= 6
type Bound = Int where 0 <= it <= 9

fn drawn(textures: [Texture]) -> CycleSet {
  wave(textures.map(texture => texture.picture.repeat(texture.times)).join(""))
}

fn either(first: Textures, second: Textures) -> Union {
  Union { parts: Union.of(drawn(first)).parts + Union.of(drawn(second)).parts }
}

test "a shortcut changes no verdict" (
  triggers: Textures,
  responses: (Textures, Textures),
  cancels: (Textures, Textures),
  bound: Bound,
) {
  set_time_limit(120s)

  shared = Window {
    responses: either([:busy, :uneven, :sparse], responses.0),
    cancels: either([], cancels.0),
    bound,
  }

  own = Window { responses: either([], responses.1), cancels: either([], cancels.1), bound }
  shortcut = Shortcut { digest: Frozen.of(Digest(shared)), own }
  window = shortcut.window()
  for held in [drawn(triggers), wave("#".repeat(999))] {
    expect unanswered(held, window, shortcut) == plain.unanswered(held, window)
  }
}
