// Keeps account of the steps that properties have taken and the memory that digests take, to say
// when a digest is worth making. Each is only made once as much has been spent without it as it
// costs, so one that's never used again loses little. No verdict depends on these figures.
import ./conditions { holds, makes_sense }
import ./digests { spans_per_block }
import ./properties { Alternative, Condition }
import ./traces { Trace }

// A response and an `unless` condition, or some of the alternatives of each.
pub data Settlers { response: Condition, unless: Condition }

pub type Ledger {
  // The steps that each alternative has cost so far, and each combination that has no digest.
  alternative_steps: Map<Alternative, Int> = Map(),
  undigested_steps: Map<Settlers, Int> = Map(),
  // The memory that the digests take, and the most that they may, counted in spans.
  size: Int = 0,
  max_size: Int,
}

pub fn Ledger.new(max_size: Int) -> Ledger { Ledger { max_size } }

pub fn Ledger.charge(edit self, alternative: Alternative, steps: Int) {
  @alternative_steps.get_or_insert(alternative, 0) += steps
}

// Splits off the alternatives whose changes so far, at a block's length of walking for each, come
// to more than this many steps. The rest are left out of a digest, so that properties that differ
// only in quiet ones can share it.
pub fn Ledger.split(self, condition: Condition, steps: Int) -> (Condition, Condition) {
  claim every recorded: Trace {
    if makes_sense(recorded, condition) {
      makes_sense(recorded, result.0) and makes_sense(recorded, result.1)
    }
  }

  claim every recorded: Trace, cycle: Int {
    holds(recorded, condition, cycle)
      == (holds(recorded, result.0, cycle) or holds(recorded, result.1, cycle))
  }

  var costly = List<Alternative>(), rest = List<Alternative>()
  for at, alternative in condition.alternatives {
    invariant every other: Alternative {
      condition.alternatives[..at].has(other) == (costly.has(other) or rest.has(other))
    }

    if (@alternative_steps.get(alternative) else 0) > steps / spans_per_block {
      costly.push(alternative)
    } else {
      rest.push(alternative)
    }
  }

  (Condition { alternatives: costly }, Condition { alternatives: rest })
}

// Puts these steps toward a digest that takes `price` steps to make. Returns true if it's now paid
// for, and then starts its account again, in case it's dropped.
pub fn Ledger.pay(edit self, settlers: Settlers, steps: Int, price: Int) -> Bool {
  edit spent = @undigested_steps.get_or_insert(settlers, 0)
  spent += steps
  if spent < price { return false }

  spent = 0
  true
}

// Counts a new digest's memory. Returns true if the earlier digests have to go to make room for it.
pub fn Ledger.make_room(edit self, size: Int) -> Bool {
  is_full = @size + size > @max_size
  @size = if is_full { size } else { @size + size }
  is_full
}
