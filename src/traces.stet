// Reads a trace file. Each line has a signal's name and then its runs, as in `req 0*10 1 0*5`.
import ./cycles { Cycle, max_cycles }
import ./signals { Signal }
import ./syntax { Mistake }

pub type Trace { signals: Map<Text, Signal>, pub readonly cycle_count: Cycle }
  claim every _, signal in @signals { signal.cycle_count() == @cycle_count }

pub spec fn Trace.has_value(self, name: Str, value: Str, cycle: Int) -> Bool {
  @signals.get(name) is some(signal) and signal.has_value(value, cycle)
}

pub spec fn Trace.is_known(self, name: Str, cycle: Int) -> Bool {
  @signals.get(name) is some(signal) and signal.is_known(cycle)
}

pub spec fn Trace.has_signal(self, name: Str) -> Bool { @signals.has(name) }

pub spec fn Trace.is_signal(self, name: Str, signal: Signal) -> Bool {
  @signals.get(name) == signal
}

pub fn Trace.signal(self, name: Str) -> read Signal {
  claim succeeds == @has_signal(name)
  claim if succeeds { @is_signal(name, result) }

  @signals.get(name) else fail Mistake { message: "the trace has no signal named \"{name}\"" }
}

pub fn Trace.run_count(self) -> Int {
  var count = 0
  for _, signal in @signals { count += signal.runs.size }
  count
}

// A run is VALUE*CYCLES, or just VALUE for one cycle.
fn add_run(edit signal: Signal, run: Str) {
  // A run that's accepted holds just the value that's written, for just that many cycles.
  claim if succeeds {
    (written, repeats) = run.cut('*')
    Signal.hold.calls.size == 1
      and any Signal.hold(_, held, cycles) returned _ {
        held == written
          and cycles == if repeats is some(number) { value_of_digits(number, 10) } else { 1 }
      }
  }

  (value, count_text) = run.cut('*')
  digits = count_text else "1"
  if not syntax.is_value(value) or digits.is_empty() or not digits.bytes.all(c => c.is_digit()) {
    fail syntax.unexpected("a run such as 1 or 0*20", run)
  }

  match digits.parse_digits(10) {
    some(0) => fail Mistake { message: "the run \"{run}\" has no cycles" }
    some(count) if count <= max_cycles - signal.cycle_count() => signal.hold(value, count)
    else => fail Mistake { message: "a signal can't be longer than {max_cycles} cycles" }
  }
}

// A name that has been seen before continues its signal.
fn add_line(edit signals: Map<Text, Signal>, line: Str) {
  var words = line.words()
  name = words.next() else panic("blank lines are left out")
  if not syntax.is_name(name) { fail syntax.unexpected("a signal's name", name) }

  edit signal = signals.get_or_insert(name, Signal())
  count_before = signal.cycle_count()
  while words.next() is some(run) { add_run(edit signal, run) }
  if signal.cycle_count() == count_before { fail Mistake { message: "{name} has no runs" } }
}

pub fn parse(text: Str) -> Trace {
  var signals = Map<Text, Signal>()
  syntax.each_line(text, line => add_line(edit signals, line))

  // A file that was cut short usually shows up here, as signals of different lengths.
  first_name = signals.keys().first() else fail Mistake { message: "the trace has no signals" }
  cycle_count = signals[first_name].cycle_count()
  for name, signal in signals {
    if signal.cycle_count() != cycle_count {
      length = signal.cycle_count().with_noun("cycle")
      fail Mistake {
        message: "{name} has {length}, but {first_name} has {cycle_count.with_commas()}",
      }
    }
  }

  Trace { signals, cycle_count }
}
