// Compares the command's whole report with that of a model, which is written from SPEC.md,
// README.md and NOTES.md. It expands the runs, and keeps a list of open obligations from cycle to
// cycle.
import server/scenarios { CommandResult, run_command, write_file }
import ./main

table Level | text: Str {
  low       | "0"
  high      | "1"
  unknown   | "x"
  floating  | "Z"
}

table State | text: Str {
  zero      | "0"
  one       | "1"
  idle      | "IDLE"
  wide      | "16'hbeef"
  unknown   | "X"
  undriven  | "zZxX"
  partial   | "x0z"
}

table Wire | text: Str {
  a        | "a"
  b        | "top/b[0]"
  bus      | "bus[15:0]"
}

// A test is true of these values, of all that its wire can have.
table Test  | written: Str         | wire: Wire | values: Str {
  a_high    | "a"                  | :a         | "1"
  a_low     | "!a"                 | :a         | "0"
  a_unknown | "a=x"                | :a         | "x"
  a_known   | "a!=x"               | :a         | "0 1"
  b_high    | "top/b[0]"           | :b         | "1"
  b_low     | "!top/b[0]"          | :b         | "0"
  bus_one   | "bus[15:0]=1"        | :bus       | "1"
  bus_wide  | "bus[15:0]=16'hbeef" | :bus       | "16'hbeef"
  bus_busy  | "bus[15:0]!=IDLE"    | :bus       | "0 1 16'hbeef x0z"
  bus_off   | "bus[15:0]=zZxX"     | :bus       | "zZxX"
}

type Length = Int where 1 <= it <= 4
type Bound = Int where 0 <= it <= 9
type Context = Int where 0 <= it <= 4

data Sample { a: Level, b: Level, bus: State }

fn Sample.value(self, wire: Wire) -> Text {
  match wire {
    :a => @a.text
    :b => @b.text
    :bus => @bus.text
  }
}

fn Sample.passes(self, tested: Test) -> Bool { tested.values.words().has(@value(tested.wire)) }

type Term = level(Test) | rose(Test) | fell(Test)

fn Term.written(self) -> Text {
  match self {
    :level(tested) => tested.written
    :rose(tested) => "rose({tested.written})"
    :fell(tested) => "fell({tested.written})"
  }
}

fn Term.wire(self) -> Wire {
  match self {
    :level(tested) | :rose(tested) | :fell(tested) => tested.wire
  }
}

fn Term.is_true(self, samples: [Sample], cycle: Int) -> Bool {
  now = samples[cycle]
  match self {
    :level(tested) => now.passes(tested)
    :rose(tested) => now.passes(tested) and (cycle == 0 or not samples[cycle - 1].passes(tested))
    :fell(tested) => cycle > 0
      and samples[cycle - 1].passes(tested)
      and not now.passes(tested)
      and now.value(tested.wire).lower_ascii().replace("x", "").replace("z", "") != ""
  }
}

type Joint = both | either
type Rest = List<(Joint, Term)> where it.size <= 3

data Condition { first: Term, rest: Rest }

fn Condition.written(self) -> Text {
  var written = @first.written()
  for (joint, term) in @rest {
    written += " {if joint is :both { "&&" } else { "||" }} {term.written()}"
  }

  written
}

fn Condition.wires(self) -> List<Wire> { [@first.wire()] + @rest.map(((_, term)) => term.wire()) }

// Reads from the left. It's true as soon as an || follows terms that were all true.
fn Condition.is_true(self, samples: [Sample], cycle: Int) -> Bool {
  var so_far = @first.is_true(samples, cycle)
  for (joint, term) in @rest {
    if joint is :either and so_far { return true }
    so_far = (joint is :either or so_far) and term.is_true(samples, cycle)
  }

  so_far
}

fn Condition.cycles(self, samples: [Sample]) -> List<Int> {
  List.filled_by(samples.size, cycle => cycle).filter(cycle => @is_true(samples, cycle))
}

// Where a property is given. They're listed in this order.
type Source = first_file | second_file | command_line

data Promise {
  is_named: Bool,
  trigger: Condition,
  response: Condition,
  bound: Bound,
  unless: Condition?,
  from: Source,
}

fn Promise.written(self) -> Text {
  name = if @is_named { "rule[{@bound}:0]: " } else { "" }
  unless = if @unless is some(condition) { " unless {condition.written()}" } else { "" }
  "{name}{@trigger.written()} -> {@response.written()} within {@bound}{unless}"
}

type Limit = Int where 0 <= it <= 40

// The values of --from and --to.
data Limits { from: Limit? = none, to: Limit? = none }

fn Limits.allow(self, cycle: Int) -> Bool {
  not (@from is some(from) and cycle < from) and not (@to is some(to) and cycle > to)
}

fn Limits.first_line(self, samples: [Sample]) -> Text {
  length = samples.size.with_noun("cycle")
  if self == Limits {} { return "Checked {length}.\n" }

  checked = List.filled_by(samples.size, cycle => cycle).filter(cycle => @allow(cycle))
  ends = "from cycle {checked[0]} to cycle {checked[checked.size - 1]}"
  "Checked {checked.size} of {length}, {ends}.\n"
}

fn Limits.refusal(self, samples: [Sample]) -> Text? {
  from = try @from
  if @to is some(to) and from > to { return "cycle {from} is after --to, which is cycle {to}" }
  if from < samples.size { return none }
  "cycle {from} is after the trace ends, at cycle {samples.size - 1}"
}

// The cycles of the triggers that came to each end.
data Fates { answered: List<Int> = [], cancelled: List<Int> = [], failed: List<Int> = [] }

fn Promise.fates(self, samples: [Sample], limits: Limits) -> Fates {
  var open = List<Int>(), fates = Fates {}
  for cycle in 0..samples.size {
    if limits.allow(cycle) and @trigger.is_true(samples, cycle) { open.push(cycle) }
    if @unless?.is_true(samples, cycle) == true { fates.cancelled += open.split_off(0) }
    if @response.is_true(samples, cycle) { fates.answered += open.split_off(0) }
    if open.first() == cycle - @bound { fates.failed.push(open.remove(0)) }
  }

  fates.failed += open
  fates
}

fn Promise.summary(self, samples: [Sample], limits: Limits, must_trigger: Bool) -> Text {
  Fates { answered, cancelled, failed } = @fates(samples, limits)
  count = answered.size + cancelled.size + failed.size
  var counts = if count == 0 { "never triggered" } else { count.with_noun("trigger") }
  if failed.size > 0 { counts = "{failed.size} of {counts} failed" }
  if cancelled.size > 0 { counts += ", {cancelled.size} cancelled" }

  is_pass = failed.is_empty() and (answered.size > 0 or not must_trigger)
  "{if is_pass { "PASS" } else { "FAIL" }}  {@written()}  ({counts})\n"
}

fn Promise.heading(self, samples: [Sample], t: Int) -> Text {
  deadline = t + @bound
  var heading = "\nTrigger at cycle {t} failed at cycle {deadline}: {@written()}\n  "
  if @response.cycles(samples).first_where(cycle => cycle >= t) is some(late) {
    delay = (late - deadline).with_noun("cycle")
    heading += "The next response is at cycle {late}, {delay} after the deadline.\n"
  } else if deadline < samples.size {
    heading += "There's no response in the rest of the trace.\n"
  } else {
    heading += "There's no response, but the trace ends at cycle {samples.size - 1}, "
    heading += "before the deadline.\n"
  }

  heading
}

// A column is as wide as its name, and as any value that its signal ever has.
fn cell(samples: [Sample], wire: Wire, text: Str) -> Text {
  var width = wire.text.size
  for sample in samples { width = max(width, sample.value(wire).size) }
  "  {text.pad_end(width)}"
}

fn Promise.excerpt(self, samples: [Sample], t: Int, shown: [Wire], context: Int) -> Text {
  deadline = t + @bound
  var wires = List<Wire>()
  for wire in @trigger.wires() + @response.wires() + (@unless?.wires() else []) + shown {
    wires.push_unique(wire)
  }

  names = wires.map(wire => cell(samples, wire, wire.text)).join("")
  var excerpt = "  cycle{names.trim_end()}\n"
  for cycle, sample in samples {
    if (cycle - t).abs() <= context or (cycle - deadline).abs() <= context {
      var row = "{cycle}".pad_start(7)
      for wire in wires { row += cell(samples, wire, sample.value(wire)) }
      if cycle == t { row += "  <- trigger" }
      if cycle == deadline {
        row += if cycle == t { " and deadline" } else { "  <- deadline" }
      }

      excerpt += "{row.trim_end()}\n"
    } else if t < cycle < deadline and not excerpt.ends_with("...\n") {
      excerpt += "    ...\n"
    }
  }

  excerpt
}

fn expected(
  samples: [Sample],
  given: [Promise],
  shown: [Wire],
  context: Int,
  must_trigger: Bool,
  limits: Limits,
) -> CommandResult {
  if limits.refusal(samples) is some(reason) {
    return CommandResult { exit_code: 2, stderr: "monitor: --from: {reason}\n" }
  }

  promises = given.sorted_by(promise => Int(promise.from))
  var stdout = limits.first_line(samples)
  for promise in promises { stdout += promise.summary(samples, limits, must_trigger) }

  failed = promises.map(promise => promise.fates(samples, limits).failed)
  for t in 0..samples.size {
    for index, promise in promises {
      if failed[index].has(t) {
        stdout += promise.heading(samples, t) + promise.excerpt(samples, t, shown, context)
      }
    }
  }

  none_failed = failed.all(cycles => cycles.is_empty())
  all_checked = promises.all(promise => not promise.fates(samples, limits).answered.is_empty())
  is_pass = none_failed and (all_checked or not must_trigger)
  CommandResult { exit_code: if is_pass { 0 } else { 1 }, stdout }
}

// Writes the files of properties, and returns the arguments that give all the properties.
fn property_arguments(promises: [Promise]) -> Text {
  var arguments = ""
  for source in Source.all.reversed() {
    written = promises.filter(promise => promise.from == source).map(promise => promise.written())
    if source is :command_line {
      for text in written { arguments += " \"{text}\"" }
    } else if not written.is_empty() {
      write_file("./{source.name}", written.join("\n"))
      arguments = " -f {source.name}{arguments}"
    }
  }

  arguments
}

type Runs = List<(Sample, Length)> where 1 <= it.size <= 20
type Promises = List<Promise> where 1 <= it.size <= 6
type Wires = List<Wire> where it.size <= 4

test "the whole report matches a cycle-by-cycle model" (
  runs: Runs,
  promises: Promises,
  shown: Wires,
  context: Context?,
  must_trigger: Bool,
  limits: Limits,
) with scenarios {
  var input = "", samples = List<Sample>()
  for (sample, length) in runs {
    for wire in Wire.all { input += "{wire.text} {sample.value(wire)}*{length}\n" }
    samples.grow_by(length, sample)
  }

  var options = shown.map(wire => " -s '{wire.text}'").join("")
  if context is some(cycles) { options += " -C {cycles}" }
  if must_trigger { options += " --must-trigger" }

  var range = ""
  if limits.from is some(cycle) { range += " --from {cycle}" }
  if limits.to is some(cycle) { range += " --to {cycle}" }

  // Every input is checked whole too, since its range may be refused.
  scenarios.run(main.main, autostart: false, () => {
    command = "-{options}{property_arguments(promises)}"
    expect run_command(command, input: input)
      == expected(samples, promises, shown, context else 2, must_trigger, Limits {})
    expect run_command(command + range, input: input)
      == expected(samples, promises, shown, context else 2, must_trigger, limits)
  })
}
