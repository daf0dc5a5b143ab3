import ./cycles { Span, max_cycles }
import ./digests { Digest }
import ./waves { wave, wave_between, wave_of_bits, window_of }

test "every trace of six cycles gets the same verdicts as it does one cycle at a time" {
  waves = List.filled_by(64, bits => wave_of_bits(bits))
  for triggers in waves {
    for responses in waves {
      for bound in 0..=6 {
        window = window_of([responses], [], bound)
        expect tally(triggers, window) == plain.tally(triggers, window)
      }
    }
  }
}

test "so does every trace of five cycles with a condition that cancels" {
  waves = List.filled_by(32, bits => wave_of_bits(bits))
  for responses in waves {
    for cancels in waves {
      for bound in 0..=4 {
        window = window_of([responses], [cancels], bound)
        for triggers in waves {
          expect tally(triggers, window) == plain.tally(triggers, window)
        }
      }
    }
  }
}

test "the longest trace is judged at once, whatever the bound" {
  always = wave_between(0, max_cycles)
  last = wave_between(max_cycles - 1, max_cycles)
  empty = CycleSet()

  expect tally(always, window_of([last], [empty], 8)).failed.spans
    == [Span { start: 0, end: max_cycles - 9 }]
  expect tally(always, window_of([last], [empty], max_cycles)).failed.count() == 0
  expect tally(always, window_of([empty], [empty], max_cycles)).failed == always
  expect tally(always, window_of([empty], [last], 8)).cancelled_count == 9
  expect tally(always, window_of([last], [last], max_cycles))
    == Tally { cancelled_count: max_cycles, failed: empty }
}

// All but the last of these are long enough for a leap.
table Texture | picture: Str | times: Int {
  off         | "."          | 150
  on          | "#"          | 150
  busy        | ".#"         | 75
  sparse      | "#.."        | 50
  uneven      | "##..#....#" | 15
  pause       | "#........"  | 1
}

type Textures = List<Texture> where it.size <= 6
type Bound = Int where 0 <= it <= 9

fn drawn(textures: [Texture]) -> CycleSet {
  wave(textures.map(texture => texture.picture.repeat(texture.times)).join(""))
}

test "a shortcut changes no verdict" (
  triggers: Textures,
  responses: (Textures, Textures),
  cancels: (Textures, Textures),
  bound: Bound,
) {
  set_time_limit(120s)

  empty = CycleSet()
  busy = drawn([:busy, :uneven, :sparse])
  shared = window_of([busy, drawn(responses.0)], [empty, drawn(cancels.0)], bound)
  own = window_of([empty, drawn(responses.1)], [empty, drawn(cancels.1)], bound)
  shortcut = Shortcut { digest: Frozen.of(Digest(shared)), own }
  window = shortcut.window()
  for held in [drawn(triggers), wave("#".repeat(999))] {
    expect tally(held, window, shortcut) == plain.tally(held, window)
  }
}
