import ./checker { tally }
import ./cycles { CycleSet }
import ./waves { wave, window_of }

// All but the last of these are long enough for a leap.
table Texture | picture: Str | times: Int {
  off         | "."          | 150
  on          | "#"          | 150
  busy        | ".#"         | 75
  sparse      | "#.."        | 50
  uneven      | "##..#....#" | 15
  pause       | "#........"  | 1
}

type Textures = List<Texture> where it.size <= 6
type Bound = Int where 0 <= it <= 9

fn drawn(textures: [Texture]) -> CycleSet {
  wave(textures.map(texture => texture.picture.repeat(texture.times)).join(""))
}

test "a shortcut changes no verdict" (
  triggers: Textures,
  responses: (Textures, Textures),
  cancels: (Textures, Textures),
  bound: Bound,
) {
  set_time_limit(120s)

  empty = CycleSet()
  busy = drawn([:busy, :uneven, :sparse])
  shared = window_of([busy, drawn(responses.0)], [empty, drawn(cancels.0)], bound)
  own = window_of([empty, drawn(responses.1)], [empty, drawn(cancels.1)], bound)
  shortcut = Shortcut { digest: Frozen.of(Digest(shared)), own }
  window = shortcut.window()
  for held in [drawn(triggers), wave("#".repeat(999))] {
    expect tally(held, window, shortcut) == plain.tally(held, window)
  }
}
