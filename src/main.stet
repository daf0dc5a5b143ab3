// The command: reads a trace, judges each property against it, and shows the report.
import cli
import io
import system
import ./command_line { Options }
import ./conditions { holds }
import ./cycles { Span }
import ./judging { Judge }
import ./loading { read_properties, read_trace }
import ./paging { page }
import ./properties { Property }
import ./ranges { Range }
import ./report { Report }
import ./stops { refusal }
import ./traces { Trace }
import ./verdicts { Verdict, fails_at, is_answered_at, makes_sense }

const all_passed = 0
const some_failed = 1

fn judge_all(recorded: Trace, wanted: [Property], checked: Span) -> List<Verdict> {
  claim succeeds == every property in wanted { makes_sense(recorded, property) }

  claim if succeeds {
    result.map(verdict => verdict.property) == wanted
      and every verdict in result { verdict.is_true_of(recorded) and verdict.checked == checked }
  }

  var judge = Judge(recorded)
  wanted.map(property => judge.verdict(property, checked) catch e {
    fail refusal("'{property}'", e)
  })
}

spec fn has_any_failed_trigger(recorded: Trace, wanted: [Property], options: Options) -> Bool {
  any property in wanted {
    any t: Int { options.covers(t) and fails_at(recorded, property, t) }
  }
}

spec fn is_any_never_answered(recorded: Trace, wanted: [Property], options: Options) -> Bool {
  any property in wanted {
    every t: Int {
      not (options.covers(t) and is_answered_at(recorded, property, t))
    }
  }
}

// In the range, the property had a trigger answered, and each trigger is answered or cancelled.
spec fn is_shown_to_hold(recorded: Trace, property: Property, options: Options) -> Bool {
  (any t in 0..recorded.cycle_count { options.covers(t) and is_answered_at(recorded, property, t) })
    and every t: Int {
      if options.covers(t) and holds(recorded, property.trigger, t) {
        is_answered_at(recorded, property, t) or verdicts.is_cancelled_at(recorded, property, t)
      }
    }
}

proof fn passing_shows_it_holds(recorded: Trace, property: Property, options: Options) {
  require any t: Int { options.covers(t) and is_answered_at(recorded, property, t) }
  require every t: Int { not (options.covers(t) and fails_at(recorded, property, t)) }
  claim is_shown_to_hold(recorded, property, options)

  prove every t: Int {
    if options.covers(t) and holds(recorded, property.trigger, t) {
      is_answered_at(recorded, property, t) or verdicts.is_cancelled_at(recorded, property, t)
    }
  } by {
    verdicts.has_one_fate(recorded, property, t)
  }
}

fn run(options: Options) -> u8 {
  // The exit code is 1 if any trigger of any property failed in the range, or if a property that
  // must trigger had no trigger answered there. Otherwise it's 0.
  claim if succeeds {
    any read_properties(_) returned wanted {
      any read_trace(_) returned recorded {
        is_failure = has_any_failed_trigger(recorded, wanted, options)
          or (options.must_trigger and is_any_never_answered(recorded, wanted, options))
        result == if is_failure { 1 } else { 0 }
      }
    }
  }

  // With --must-trigger, a regression that reads only the exit code can trust a 0.
  claim if succeeds and options.must_trigger and result == 0 {
    any read_properties(_) returned wanted {
      any read_trace(_) returned recorded {
        every property in wanted { is_shown_to_hold(recorded, property, options) }
      }
    }
  }

  // The report is about that trace, and has a verdict for each property, in order.
  claim before page(findings) {
    (last read_trace returned recorded and identical(findings.recorded, recorded))
      and (last read_properties returned wanted
        and findings.results.map(verdict => verdict.property) == wanted)
  }

  claim if succeeds { page returned _ }

  // The report's range is the cycles of that trace that the options cover, and it says so if asked.
  claim before page(findings) {
    every t: Int {
      findings.range.cycles.has(t) == (0 <= t < findings.recorded.cycle_count and options.covers(t))
    }
  }

  claim before page(findings) {
    findings.range.is_given == (options.from.size + options.to.size > 0)
  }

  // A --from that would check nothing never gets a report, and so can't be taken for a pass.
  claim before page(findings) {
    every first in options.from { findings.range.cycles.has(first) }
  }

  // Nor is any --to overruled: the range reaches it, or else the end of the trace.
  claim before page(findings) {
    every to in options.to {
      findings.range.cycles.end == min(to + 1, findings.recorded.cycle_count)
    }
  }

  // It has no reason of its own to stop without a verdict.
  claim if fails {
    read_properties failed _
      or read_trace failed _
      or Range.new failed _
      or judge_all failed _
      or Report.new failed _
      or page failed _
  }

  // The options are passed on whole.
  claim before read_properties(given) { identical(given, options) }
  claim before read_trace(file) { identical(file, options.trace_file) }
  claim before Range.new(first, last_cycle, cycle_count) {
    (first, last_cycle) == (options.from.first(), options.to.first())
      and (last read_trace returned recorded and cycle_count == recorded.cycle_count)
  }

  claim before page(findings) { findings.shows(options.show, options.context) }
  claim before page(findings) { findings.must_trigger == options.must_trigger }

  wanted = read_properties(options)
  recorded = read_trace(options.trace_file)
  range = Range(options.from.first(), options.to.first(), recorded.cycle_count) catch e {
    fail refusal("--from", e)
  }

  results = judge_all(recorded, wanted, range.cycles)
  findings = Report(
    recorded, range, results, options.show, options.context, options.must_trigger,
  ) catch e {
    fail refusal("--show", e)
  }

  page(findings)
  if results.any(verdict => not verdict.is_pass(options.must_trigger)) {
    some_failed
  } else {
    prove every property in wanted {
      if options.must_trigger { is_shown_to_hold(recorded, property, options) }
    } by {
      passing_shows_it_holds(recorded, property, options)
    }

    all_passed
  }
}

fn main() -> u8 {
  // Once the options are understood, 0 and 1 can only be the verdict.
  claim result >= 2 or cli.read<Options> failed _ or any run(_) returned code { code == result }

  options = command_line.read() catch e { return command_line.report(e) }
  run(options) catch stop {
    io.report(stop.exit_code, "monitor: {system.unquoted_line(stop.message)}")
  }
}
