// Compares the command's whole report with that of a model, which is written from SPEC.md and
// README.md. It expands the runs, and keeps a list of open obligations from cycle to cycle.
import server/scenarios { CommandResult, run_command }
import ./main

table Level | text: Str {
  low       | "0"
  high      | "1"
  unknown   | "x"
}

type Length = Int where 1 <= it <= 4
type Bound = Int where 0 <= it <= 7
type Context = Int where 0 <= it <= 2

data Sample { a: Level, b: Level }

// If `is_reversed`, b is the trigger and a is the response.
data Promise { is_reversed: Bool, bound: Bound }

fn Promise.names(self) -> (Str, Str) {
  if @is_reversed { ("b", "a") } else { ("a", "b") }
}

fn Promise.levels(self, sample: Sample) -> (Level, Level) {
  if @is_reversed { (sample.b, sample.a) } else { (sample.a, sample.b) }
}

fn Promise.written(self) -> Text { "{@names().0} -> {@names().1} within {@bound}" }

fn Promise.failed_triggers(self, samples: [Sample]) -> List<Int> {
  var open = List<Int>(), failed = List<Int>()
  for cycle, sample in samples {
    if @levels(sample).0 is :high { open.push(cycle) }
    if @levels(sample).1 is :high { open.clear() }
    if open.first() == cycle - @bound { failed.push(open.remove(0)) }
  }

  failed + open
}

fn Promise.summary(self, samples: [Sample]) -> Text {
  count = samples.count(sample => @levels(sample).0 is :high)
  failed = @failed_triggers(samples).size
  triggers = count.with_noun("trigger")
  if failed > 0 {
    return "FAIL  {@written()}  ({failed} of {triggers} failed)\n"
  }

  "PASS  {@written()}  ({if count == 0 { "never triggered" } else { triggers }})\n"
}

fn Promise.entry(self, samples: [Sample], t: Int, context: Int) -> Text {
  deadline = t + @bound
  var entry = "\nTrigger at cycle {t} failed at cycle {deadline}: {@written()}\n  "
  if samples[t..].find_where(sample => @levels(sample).1 is :high) is some(wait) {
    delay = (wait - @bound).with_noun("cycle")
    entry += "The next response is at cycle {t + wait}, {delay} after the deadline.\n"
  } else if deadline < samples.size {
    entry += "There's no response in the rest of the trace.\n"
  } else {
    entry += "There's no response, but the trace ends at cycle {samples.size - 1}, "
    entry += "before the deadline.\n"
  }

  entry += "  cycle  {@names().0}  {@names().1}\n"
  for cycle, sample in samples {
    if (cycle - t).abs() <= context or (cycle - deadline).abs() <= context {
      (trigger, response) = @levels(sample)
      entry += "  {"{cycle}".pad_start(5)}  {trigger.text}  {response.text}"
      if cycle == t { entry += "  <- trigger" }
      if cycle == deadline {
        entry += if cycle == t { " and deadline" } else { "  <- deadline" }
      }

      entry += "\n"
    } else if t < cycle < deadline and not entry.ends_with("...\n") {
      entry += "    ...\n"
    }
  }

  entry
}

fn expected(samples: [Sample], promises: [Promise], context: Int) -> CommandResult {
  var stdout = "Checked {samples.size.with_noun("cycle")}.\n"
  for promise in promises { stdout += promise.summary(samples) }

  failed = promises.map(promise => promise.failed_triggers(samples))
  for t in 0..samples.size {
    for index, promise in promises {
      if failed[index].has(t) { stdout += promise.entry(samples, t, context) }
    }
  }

  CommandResult { exit_code: if failed.all(cycles => cycles.is_empty()) { 0 } else { 1 }, stdout }
}

type Runs = List<(Sample, Length)> where 1 <= it.size <= 20

test "the whole report matches a cycle-by-cycle model" (
  runs: Runs,
  first: Promise,
  second: Promise,
  context: Context,
) with scenarios {
  var input = "", samples = List<Sample>()
  for (sample, length) in runs {
    input += "a {sample.a.text}*{length}\nb {sample.b.text}*{length}\n"
    samples.grow_by(length, sample)
  }

  scenarios.run(main.main, autostart: false, () => {
    expect run_command("- -C {context} '{first.written()}' '{second.written()}'", input: input)
      == expected(samples, [first, second], context)
  })
}
