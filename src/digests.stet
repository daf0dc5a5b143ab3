// Sums up what some responses and cancels would do to a trigger in each cycle, so that a checker
// can leap over many of their changes at once. One digest serves any triggers and any bound.
import ./cycles { Cycle, max_cycles }
import ./plain { Window }
import ./settling

// The shortest blocks have this many spans. Fewer would take more memory, and more would leave
// the checker further to walk at each end of a leap.
pub const spans_per_block = 32

// What's true of triggers in all the cycles from `start` up to, but not including, `end`.
pub data Block {
  start: Cycle,
  end: Cycle,
  longest_wait: Int = 0,
  cancelled_count: Int = 0,  // This many are cancelled, given a bound that's long enough.
  at_once_count: Int = 0,    // This many are cancelled in their own cycle.
}

// There's a response or a cancel from cycle t through `last`.
pub spec fn is_settled(window: Window, t: Int, last: Int) -> Bool {
  any cycle in t..last + 1 { window.responses.has(cycle) or window.cancels.has(cycle) }
}

// No trigger waits beyond the block's end, so nothing that happens after that can affect it.
pub spec fn Block.is_true_of(self, window: Window) -> Bool {
  opaque
  @start <= @end
    and (every t in @start..@end { is_settled(window, t, min(t + @longest_wait, @end - 1)) })
    and @cancelled_count == window.cancellations(@start, @end)
    and @at_once_count == range_list(@start, @end).count(t => window.cancels.has(t))
}

fn joined(first: Block, second: Block) -> Block {
  claim result.start == first.start and result.end == second.end
  claim every window: Window {
    if first.is_true_of(window) and second.is_true_of(window) and first.end == second.start {
      result.is_true_of(window)
    }
  }

  Block {
    start: first.start,
    end: second.end,
    longest_wait: max(first.longest_wait, second.longest_wait),
    cancelled_count: first.cancelled_count + second.cancelled_count,
    at_once_count: first.at_once_count + second.at_once_count,
  }
}

// Returns a block of the cycles from `start` through the next span that settles them.
fn next_block(window: Window, start: Cycle) -> Block? {
  proved require window.bound == max_cycles
  claim if result is some(block) { block.start == start and block.is_true_of(window) }

  (span, fate) = try settling.next(window, start)
  prove every t in start..span.end { window.gives(:cancelled, t) == (fate is :cancelled) }

  proof range_list_join(start, span.start, span.end)
  block = Block { start, end: span.end, longest_wait: span.start - start }
  if fate is not :cancelled { return block }

  Block { ..block, cancelled_count: span.end - start, at_once_count: span.end - span.start }
}

// The blocks are true, and each starts where the one before it ends.
spec fn is_level(blocks: [Block], window: Window) -> Bool {
  (every block in blocks { block.is_true_of(window) })
    and every at in 1..blocks.size { blocks[at - 1].end == blocks[at].start }
}

fn shortest_blocks(window: Window) -> List<Block> {
  proved require window.bound == max_cycles
  claim is_level(result, window)

  var blocks = List<Block>(), current = Block { start: 0, end: 0 }, span_count = 0
  while next_block(window, current.end) is some(next) {
    if span_count == spans_per_block {
      blocks.push(current)
      current = next
      span_count = 1
    } else {
      current = joined(current, next)
      span_count += 1
    }
  }

  blocks + [current]
}

fn paired(level: [Block]) -> List<Block> {
  claim every window: Window {
    if is_level(level, window) { is_level(result, window) }
  }

  List.filled_by(level.size / 2, at => joined(level[2 * at], level[2 * at + 1]))
}

// The first level's blocks follow each other from cycle 0, and each later level joins pairs of
// those in the level before.
pub type Digest { pub readonly window: Window, levels: List<List<Block>> }
  claim @window.bound == max_cycles and not @levels.is_empty()
  claim every level in @levels {
    every block in level { block.is_true_of(@window) }
  }

// The window's bound is ignored.
pub fn Digest.new(window: Window) -> Digest {
  claim result.window.agrees_with(window)

  endless = Window { ..window, bound: max_cycles }
  var levels = List<List<Block>>(), level = shortest_blocks(endless)
  while level.size > 1 {
    invariant is_level(level, endless)

    above = paired(level)
    levels.push(level)
    level = above
  }

  Digest { window: endless, levels: levels + [level] }
}

// Returns the position in the first level of the first block that starts at or after this cycle.
fn Digest.position_from(self, from: Int) -> Size {
  @levels[0].partition_point(block => block.start < from)
}

// Returns the first cycle from this one on at which a block starts.
pub fn Digest.start_from(self, from: Int) -> Cycle? { @levels[0].get(@position_from(from))?.start }

// Returns the longest block from `start` that ends by `limit`, and has no wait beyond `bound`.
pub fn Digest.longest(self, start: Cycle, limit: Cycle, bound: Cycle) -> Block? {
  claim if result is some(block) {
    block.is_true_of(@window)
      and block.start == start
      and start < block.end <= limit
      and block.longest_wait <= bound
  }

  var longest: Block? = none, at = @position_from(start)
  for level in @levels {
    block = level.get(at) else break
    if not (block.start == start and start < block.end <= limit and block.longest_wait <= bound) {
      break
    }

    longest = block
    at /= 2
  }

  longest
}
