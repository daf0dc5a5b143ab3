// The command: reads a trace, judges each property against it, and shows the report.
import cli
import io
import system
import ./command_line { Options }
import ./cycles { Span }
import ./exit_codes
import ./judging { Judge }
import ./loading { read_properties, read_trace }
import ./paging { page }
import ./properties { Property }
import ./report { Report }
import ./stops { refusal }
import ./traces { Trace }
import ./verdicts { Verdict, makes_sense }

fn judge_all(recorded: Trace, wanted: [Property], checked: Span) -> List<Verdict> {
  claim succeeds == every property in wanted { makes_sense(recorded, property) }

  claim if succeeds {
    result.map(verdict => verdict.property) == wanted
      and every verdict in result { verdict.is_true_of(recorded) and verdict.checked == checked }
  }

  var judge = Judge(recorded)
  wanted.map(property => judge.verdict(property, checked) catch e {
    fail refusal("'{property}'", e)
  })
}

fn run(options: Options) -> u8 {
  // The options and the trace are passed on whole.
  claim before read_properties(given) { identical(given, options) }
  claim before read_trace(file) { identical(file, options.trace_file) }
  claim before Options.range(given, cycle_count) {
    identical(given, options)
      and (last read_trace returned recorded and cycle_count == recorded.cycle_count)
  }

  // The report is about that trace, has a verdict for each property in order, and obeys the
  // options.
  claim before page(findings) {
    (last read_trace returned recorded and identical(findings.recorded, recorded))
      and (last read_properties returned wanted
        and findings.results.map(verdict => verdict.property) == wanted)
      and options.asks_for(findings.range, findings.recorded.cycle_count)
      and findings.shows(options.show, options.context)
      and findings.must_trigger == options.must_trigger
  }

  // Once that's shown, the exit code is the one that the rules give.
  claim if succeeds {
    page returned _ and any read_properties(_) returned wanted {
      any read_trace(_) returned recorded {
        result == exit_codes.by_the_rules(recorded, wanted, options)
      }
    }
  }

  // It has no reason of its own to stop without a verdict.
  claim if fails {
    read_properties failed _
      or read_trace failed _
      or Options.range failed _
      or judge_all failed _
      or Report.new failed _
      or page failed _
  }

  wanted = read_properties(options)
  recorded = read_trace(options.trace_file)
  range = options.range(recorded.cycle_count) catch e { fail refusal("--from", e) }
  results = judge_all(recorded, wanted, range.cycles)
  findings = Report(
    recorded, range, results, options.show, options.context, options.must_trigger,
  ) catch e {
    fail refusal("--show", e)
  }

  page(findings)
  exit_codes.of_verdicts(results, options.must_trigger)
}

fn main() -> u8 {
  // Once the options are understood, 0 and 1 can only be the verdict.
  claim result >= 2 or cli.read<Options> failed _ or any run(_) returned code { code == result }

  options = command_line.read() catch e { return command_line.report(e) }
  run(options) catch stop {
    io.report(stop.exit_code, "monitor: {system.unquoted_line(stop.message)}")
  }
}
