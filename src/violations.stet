// Lists the failed triggers of all the properties in order. They're made one at a time, since a
// single run of a trace can hold more of them than would fit in memory.
import ./cycles { Cycle }
import ./verdicts { Verdict }

// One failed trigger. `index` is its property's position among the verdicts.
pub data Violation { index: Int, trigger: Cycle, deadline: Int }

// For each verdict, `upcoming` has the earliest failed trigger that hasn't been listed yet.
pub type Queue { pub readonly verdicts: [Verdict], upcoming: List<Cycle?> }
  claim @upcoming.size == @verdicts.size
  claim every index in 0..@verdicts.size {
    if @upcoming[index] is some(t) { @verdicts[index].failed.has(t) }
  }

pub spec fn Queue.has(self, index: Int, t: Int) -> Bool {
  0 <= index < @verdicts.size
    and @verdicts[index].failed.has(t)
    and @upcoming[index] is some(earliest)
    and earliest <= t
}

pub fn Queue.new(verdicts: [Verdict]) -> Queue {
  // It starts with every failed trigger, and nothing else.
  claim result.verdicts == verdicts
  claim every index: Int, t: Int {
    result.has(index, t) == (0 <= index < verdicts.size and verdicts[index].failed.has(t))
  }

  Queue { verdicts, upcoming: verdicts.map(verdict => verdict.failed.first_from(0)) }
}

// Returns the position of the first of the earliest cycles, if there are any.
fn find_earliest(upcoming: [Cycle?]) -> Int? {
  claim if result is some(best) { 0 <= best < upcoming.size and upcoming[best] is not none }
  claim every index in 0..upcoming.size {
    if upcoming[index] is some(t) {
      result is some(best) and upcoming[best] is some(earliest) and (earliest, best) <= (t, index)
    }
  }

  var best: (Cycle, Int)? = none
  for index, next in upcoming {
    invariant if best is some((earliest, at)) { 0 <= at < index and upcoming[at] == earliest }

    if next is some(t) and (best is not some((earliest, _)) or t < earliest) { best = (t, index) }
  }

  best?.1
}

// Removes the earliest failed trigger. Those in one cycle come in the order of their properties.
pub fn Queue.pop(edit self) -> Violation? {
  claim @verdicts == old @verdicts

  // The one that's returned was waiting, and no other is removed.
  claim if result is some(first) { (old self).has(first.index, first.trigger) }
  claim every index: Int, t: Int {
    @has(index, t)
      == ((old self).has(index, t)
        and not (result is some(first) and first.index == index and first.trigger == t))
  }

  // None that's left comes before it, and the queue doesn't end while any is left.
  claim every index: Int, t: Int {
    if @has(index, t) {
      result is some(first) and (first.trigger, first.index) < (t, index)
    }
  }

  // Its failure cycle is t + N.
  claim if result is some(first) {
    first.deadline == first.trigger + @verdicts[first.index].property.bound
  }

  index = try find_earliest(@upcoming)
  trigger = @upcoming[index] else panic("the earliest has a cycle")
  verdict = @verdicts[index]
  @upcoming[index] = verdict.failed.first_from(trigger + 1)
  Violation { index, trigger, deadline: trigger + verdict.property.bound }
}
