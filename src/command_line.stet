// The command's options and their help. The comments on `Options` are that help.
import cli
import ./cycles { Cycle }
import ./ranges { Range }

// Checks a signal trace for properties such as 'req -> gnt within 8', and reports each trigger that
// got no response in time.
//
// TRIGGER, RESPONSE and CONDITION are each one or more terms joined by && or ||. && binds tighter,
// and there's no grouping. A term has no spaces, and is a test or an edge:
// SIGNAL, !SIGNAL  the bit is 1, or is 0
// SIGNAL=VALUE     the signal has that value
// SIGNAL!=VALUE    it has another value, and isn't unknown
// rose(TEST)       the test is true, and wasn't in the cycle before (or this is cycle 0)
// fell(TEST)       the test was true in the cycle before, isn't now, and the signal isn't unknown
// A value is unknown when every character of it is x, X, z or Z.
// Beware that rose(req) sees back-to-back requests as one if req never drops.
//
// `unless` cancels a trigger if CONDITION is true in its window, no later than its response:
// 'rose(req) && mode!=OFF -> gnt || err within 8 unless rst'
//
// --from and --to only choose the triggers. Each is still judged against the whole trace, so a
// response after --to counts, and cycles keep their numbers. Each can only be given once.
pub data Options {
  trace_file: cli.FileOrDash,  // lines such as `req 0*10 1 0*5`, or - for standard input
  properties: List<Text>,      // [NAME:] TRIGGER -> RESPONSE within N [unless CONDITION]
  files: List<cli.File>,       // check the properties in this file too, one on each line
  show: List<Text>,            // show this signal's values in every entry too
  context: Cycle = 2,          // cycles to show each side of a trigger and of its deadline
  // fail any property whose trigger is true in no cycle, or is always cancelled
  must_trigger: Bool,
  from: CycleGivenOnce,  // check only the triggers at cycle A or later
  to: CycleGivenOnce,    // check only the triggers at cycle B or earlier
}

// It's a list so that a second value is refused. An optional would just keep the last.
type CycleGivenOnce = List<Cycle> where it.size <= 1, "it can only be given once"

Options is cli.Cli {
  trace_file as "TRACE",
  properties as "PROPERTY",
  files as "-f --file FILE",
  show as "-s --show SIGNAL",
  context as "-C --context N",
  from as "--from A",
  to as "--to B"
}

// Fails with `:help` if that's what was asked for, and leaves it to `report` to print.
pub fn read() -> Options { cli.read<Options>("monitor", prints_help: false) }

// Prints the help, or else why the command line was refused, and returns the exit code.
pub fn report(error: cli.Error) -> u8 {
  if error.reason is not :help { return cli.report(error) }

  // The library says that any list can be repeated, which isn't so of a CycleGivenOnce.
  for line in error.help {
    text = line.unquoted()
    is_given_once = text.starts_with("  --from ") or text.starts_with("  --to ")
    Console.print(if is_given_once { text.trim_suffix(" (can be repeated)") } else { text[..] })
  }

  0
}

// The cycle is before no --from and after no --to. With neither option, that's every cycle.
pub spec fn Options.covers(self, cycle: Int) -> Bool {
  (every first in @from { first <= cycle }) and (every last in @to { cycle <= last })
}

// The range is the cycles of the trace that the options cover, and knows if it was asked for. A
// --from that would check nothing has no such range, and nor is any --to overruled.
pub spec fn Options.asks_for(self, range: Range, cycle_count: Int) -> Bool {
  (every t: Int { range.cycles.has(t) == (0 <= t < cycle_count and @covers(t)) })
    and range.is_given == (@from.size + @to.size > 0)
    and (every first in @from { range.cycles.has(first) })
    and every last in @to { range.cycles.end == min(last + 1, cycle_count) }
}

pub fn Options.range(self, cycle_count: Cycle) -> Range {
  claim if succeeds { @asks_for(result, cycle_count) }
  claim fails == any first in @from { first >= cycle_count or not @covers(first) }

  Range(@from.first(), @to.first(), cycle_count)
}
