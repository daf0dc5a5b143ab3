// The input that the command refuses, and how it words that. The refusals of --from and --to are in
// range.tests.
import server/scenarios { CommandResult, run_command, write_file }
import ./machine { refused, with_tool }

test "bad input is refused, with no report" with scenarios {
  with_tool(() => {
    expect run_command("bus") == refused("there's no property to check")
    expect run_command("gone 'a -> b within 1'") == refused("gone: no such file or folder")
    expect run_command("bad 'a -> b within 1'")
      == refused("bad:2: expected a run such as 1 or 0*20, but found \"1*\"")
    expect run_command("bus 'req -> gnt'")
      == refused("'req -> gnt': expected TRIGGER -> RESPONSE within N")
    expect run_command("bus 'req -> gnt within 1' 'req -> ack within 1'")
      == refused("'req -> ack within 1': the trace has no signal named \"ack\"")
    expect run_command("bus 'gnt -> req within 1' --show ack")
      == refused("--show: the trace has no signal named \"ack\"")
  })
}

test "a command line that can't be understood is refused, with no report" with scenarios {
  options = each("-C -1", "-C two", "-C 1000000000000000001", "--shows state", "-s", "-f -")
  with_tool(() => {
    checked = run_command("bus 'gnt -> req within 1' {options}")
    expect (checked.exit_code, checked.stdout) == (2, "")
    expect checked.stderr.starts_with("monitor: ")
  })
}

test "bad input is still refused with --must-trigger, which takes no value" with scenarios {
  with_tool(() => {
    expect run_command("bus --must-trigger 'state=OFF -> gnt within 1' 'ack -> gnt within 1'")
      == refused("'ack -> gnt within 1': the trace has no signal named \"ack\"")
    expect run_command("bus --must-trigger=no 'state=OFF -> gnt within 1'")
      == refused("--must-trigger doesn't take a value (see --help)")
  })
}

test "one missing file or signal among good ones is refused" with scenarios {
  with_tool(() => {
    write_file("good", "gnt -> req within 1\n")
    expect run_command("bus -f good -f gone -f good") == refused("gone: no such file or folder")
    expect run_command("bus -f good -s req -s state -s ack")
      == refused("--show: the trace has no signal named \"ack\"")
  })
}

test "a missing --show signal is refused, even if there's no entry to show it in" with scenarios {
  with_tool(() => {
    write_file("t", "req 1 0\ngnt 0 1\n")
    expect run_command("-s state t 'req -> gnt within 1'")
      == refused("--show: the trace has no signal named \"state\"")
  })
}

test "a file of properties that's malformed or empty is refused" with scenarios {
  with_tool(() => {
    write_file("promises", "gnt -> req within 1\nreq -> gnt\n")
    expect run_command("bus -f promises")
      == refused("promises:2: expected TRIGGER -> RESPONSE within N")

    write_file("promises", "# Nothing yet.\n")
    expect run_command("bus 'req -> req within 0' -f promises")
      == refused("promises: the file has no properties")
  })
}

test "a trace whose signals have different lengths is refused" with scenarios {
  with_tool(() => {
    write_file("t", "req 0 1 0*4\ngnt 0*2 1\n")
    expect run_command("t 'req -> gnt within 1'") == refused("t: gnt has 3 cycles, but req has 6")
  })
}

test "a line that ends with CR alone is refused, so its comment hides nothing" with scenarios {
  with_tool(() => {
    write_file("promises", "gnt -> req within 1 # This holds.\rreq -> gnt within 1\r")
    expect run_command("bus -f promises")
      == refused("promises:1: a line must end with LF or CR LF, not CR")

    write_file("late", "req 0\ngnt 0 # Reset.\rreq 1\rgnt 0\r")
    expect run_command("late 'req -> gnt within 0'")
      == refused("late:2: a line must end with LF or CR LF, not CR")
  })
}

test "bytes that aren't UTF-8 pass in a comment, and are refused in a run" with scenarios {
  with_tool(() => {
    write_file("latin", concat(["a 1 # caf", [0xe9], "\n"]))
    expect run_command("latin 'a -> a within 0'")
      == CommandResult { stdout: "Checked 1 cycle.\nPASS  a -> a within 0  (1 trigger)\n" }

    write_file("latin", concat(["a 1", [0xe9], "\n"]))
    expect run_command("latin 'a -> a within 0'")
      == refused("latin:1: expected a run such as 1 or 0*20, but found \"1\u{fffd}\"")
  })
}

test "a trace is refused for a colon that's outside a bit range" with scenarios {
  name = each("addr[3:]", "top:addr")
  with_tool(() => {
    write_file("t", "{name} 0 5\ngnt 0 1\n")
    expect run_command("t 'gnt -> gnt within 1'")
      == refused("t:1: expected a signal's name, but found \"{name}\"")
  })
}

test "a signal that's missing from an unless condition is refused" with scenarios {
  with_tool(() => {
    write_file(
      "t",
      """
        req 0*3
        gnt 1*3
        rst 0*3
        """,
    )
    expect run_command("t 'req -> gnt within 2 unless rst && fell(flush)'") == refused(
      "'req -> gnt within 2 unless rst && fell(flush)': the trace has no signal named \"flush\""
    )
  })
}

const forms = "SIGNAL, !SIGNAL, SIGNAL=VALUE or SIGNAL!=VALUE, alone or in rose() or fell()"

// Each message that quotes what it found, and a file that gives it for a WORD that's malformed.
table Misplaced | is_trace: Bool | line: Str                         | expected: Str {
  signal        | true           | "WORD 0 1"                        | "a signal's name"
  run           | true           | "req 0 WORD"                      | "a run such as 1 or 0*20"
  name          | false          | "WORD: req -> gnt within 1"       | "a property's name"
  trigger       | false          | "WORD -> gnt within 1"            | forms
  response      | false          | "req -> WORD within 1"            | forms
  unless        | false          | "req -> gnt within 1 unless WORD" | forms
  bound         | false          | "req -> gnt within WORD"          | "a bound from 0 to 1000000000000000000"
}

test "every message cuts the word that it found after 200 characters" with scenarios {
  place = each(Misplaced.all)
  filler = each(",", "é", "\u{1f600}")
  (length, kept, dots) = each((199, 199, ""), (200, 200, ""), (201, 200, "..."), (999, 200, "..."))
  arguments = if place.is_trace { "wrong 'req -> req within 1'" } else { "bus -f wrong" }
  with_tool(() => {
    write_file("wrong", place.line.replace("WORD", "a" + filler.repeat(length - 1)))
    quoted = "a{filler.repeat(kept - 1)}{dots}"
    expect run_command(arguments)
      == refused("wrong:1: expected {place.expected}, but found \"{quoted}\"")
  })
}

test "a trace that was exported with commas gets a short message" with scenarios {
  with_tool(() => {
    write_file("t", "req{",0,1".repeat(100)}\n")
    expect run_command("t 'req -> gnt within 1'")
      == refused("t:1: expected a signal's name, but found \"req{",0,1".repeat(49)},...\"")
  })
}

test "the rest of a message isn't cut, and nor is a report" with scenarios {
  long = "9".repeat(201)
  with_tool(() => {
    found = "a bound from 0 to 1000000000000000000, but found \"{long[..200]}...\""
    expect run_command("bus 'req -> gnt within {long}'")
      == refused("'req -> gnt within {long}': expected {found}")
    expect run_command("bus 'req -> gnt within 1' -s s{long}")
      == refused("--show: the trace has no signal named \"s{long}\"")

    property = "p{long}: req -> state={long} within 1"
    expect run_command("bus '{property}'").stdout.count(property) == 3
  })
}
