// Lists the failed triggers of all the properties in order. They're made one at a time, since a
// single run of a trace can hold more of them than would fit in memory.
import sorted { SortedMap }
import ./cycles { Cycle }
import ./verdicts { Verdict }

// One failed trigger. `index` is its property's position among the verdicts.
pub data Violation { index: Int, trigger: Cycle, deadline: Int }

// A failed trigger's cycle and its property's position, which is the order that they're listed in.
type Place = (Cycle, Int)

// For each verdict, `upcoming` has the earliest failed trigger that hasn't been listed yet.
pub type Queue { pub readonly verdicts: [Verdict], upcoming: SortedMap<Place, ()> }
  claim @upcoming.is_valid()
  claim every t: Cycle, index: Int {
    if @upcoming.has((t, index)) {
      0 <= index < @verdicts.size and @verdicts[index].failed.has(t)
    }
  }
  claim every t: Cycle, other: Cycle, index: Int {
    if @upcoming.has((t, index)) and @upcoming.has((other, index)) { t == other }
  }

pub spec fn Queue.has(self, index: Int, t: Int) -> Bool {
  0 <= index < @verdicts.size
    and @verdicts[index].failed.has(t)
    and any earliest: Cycle { @upcoming.has((earliest, index)) and earliest <= t }
}

pub fn Queue.new(verdicts: [Verdict]) -> Queue {
  // It starts with every failed trigger, and nothing else.
  claim result.verdicts == verdicts
  claim every index: Int, t: Int {
    result.has(index, t) == (0 <= index < verdicts.size and verdicts[index].failed.has(t))
  }

  var upcoming = SortedMap<Place, ()>()
  for index, verdict in verdicts {
    invariant upcoming.is_valid()
    invariant every t: Cycle, at: Int {
      upcoming.has((t, at)) == (0 <= at < index and verdicts[at].failed.first_from(0) == t)
    }

    if verdict.failed.first_from(0) is some(first) { _ = upcoming.put((first, index), ()) }
  }

  Queue { verdicts, upcoming }
}

// Removes the earliest failed trigger. Those in one cycle come in the order of their properties.
pub fn Queue.pop(edit self) -> Violation? {
  claim @verdicts == old @verdicts

  // The one that's returned was waiting, and no other is removed.
  claim if result is some(first) { (old self).has(first.index, first.trigger) }
  claim every index: Int, t: Int {
    @has(index, t)
      == ((old self).has(index, t)
        and not (result is some(first) and first.index == index and first.trigger == t))
  }

  // None that's left comes before it, and the queue doesn't end while any is left.
  claim every index: Int, t: Int {
    if @has(index, t) {
      result is some(first) and (first.trigger, first.index) < (t, index)
    }
  }

  // Its failure cycle is t + N.
  claim if result is some(first) {
    first.deadline == first.trigger + @verdicts[first.index].property.bound
  }

  (trigger, index) = (try @upcoming.pop_first()).key

  // Only that place was removed, and it was the only one that its property had.
  prove not @upcoming.has((trigger, index))
  prove every t: Cycle, at: Int {
    @upcoming.has((t, at)) == ((old self).upcoming.has((t, at)) and (t, at) != (trigger, index))
  }

  prove every t: Cycle { not @upcoming.has((t, index)) }
  verdict = @verdicts[index]
  if verdict.failed.first_from(trigger + 1) is some(next) { _ = @upcoming.put((next, index), ()) }
  Violation { index, trigger, deadline: trigger + verdict.property.bound }
}
