import ./waves { wave, wave_between, window_of }

fn digest_of(responses: Text, cancels: Text) -> Digest {
  Digest(window_of([wave(responses)], [wave(cancels)], 0))
}

test "a block gives the longest wait, and counts what's cancelled" {
  expect digest_of("..##....#", "...#.##..").longest(0, 9, 2)
    == Block { start: 0, end: 9, longest_wait: 2, cancelled_count: 4, at_once_count: 3 }
}

test "a block stops short of the limit, and of a wait that's too long" {
  digest = digest_of(".#".repeat(100) + "....#" + ".#".repeat(155), "")
  expect digest.longest(0, 515, 4)?.end == 515
  expect digest.longest(0, 514, 4)?.end == 259
  expect digest.longest(0, 515, 3)?.end == 128
  expect digest.longest(128, 515, 3)?.end == 192
  expect digest.longest(192, 515, 3) is none
  expect digest.longest(0, 63, 4) is none
}

test "blocks start only every so many spans" {
  digest = digest_of(".#".repeat(100), "")
  expect [0, 1, 64, 192, 193].map(from => digest.start_from(from)) == [0, 64, 64, 192, none]
  expect digest.longest(2, 200, 1) is none
}

test "a digest can be of nothing, or of the longest trace" {
  expect digest_of("", "").longest(0, max_cycles, max_cycles) is none

  digest = Digest(window_of([], [wave_between(max_cycles - 1, max_cycles)], 0))
  expect digest.longest(0, max_cycles, max_cycles)?.cancelled_count == max_cycles
}
