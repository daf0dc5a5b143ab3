// The triggers that --from and --to choose, and the ranges that are refused.
import server/scenarios { CommandResult, run_command, write_file }
import ./machine { refused, with_tool }

// Requests at cycles 1, 10, 15 and 26, and grants at cycles 12 and 20.
const phases = "req 0 1 0*8 1 0*4 1 0*10 1 0*3\ngnt 0*12 1 0*7 1 0*9\n"

test "only a trigger in the range is counted or has an entry, by the trace's own cycle numbers"
    with scenarios {
  with_tool(() => {
    expect run_command("--from 8 --to 22 -C 1 - 'grant: req -> gnt within 3'", input: phases)
      == CommandResult {
        exit_code: 1,
        stdout: """
          Checked 15 of 30 cycles, from cycle 8 to cycle 22.
          FAIL  grant: req -> gnt within 3  (1 of 2 triggers failed)

          Trigger at cycle 15 failed at cycle 18: grant: req -> gnt within 3
            The next response is at cycle 20, 2 cycles after the deadline.
            cycle  req  gnt
               14  0    0
               15  1    0    <- trigger
               16  0    0
               17  0    0
               18  0    0    <- deadline
               19  0    0

          """,
      }
  })
}

test "a failure outside the range doesn't change the exit code" with scenarios {
  with_tool(() => {
    expect run_command("--from 10 --to 24 - 'req -> gnt within 5'", input: phases)
      == CommandResult {
        stdout: """
          Checked 15 of 30 cycles, from cycle 10 to cycle 24.
          PASS  req -> gnt within 5  (2 triggers)

          """,
      }
  })
}

test "a --to that's beyond the trace, or left out, means its last cycle" with scenarios {
  to = each("--to 1000", "--to 1000000000000000000", "--to 29", "")
  with_tool(() => {
    expect run_command("--from 20 {to} -C 1 - 'req -> gnt within 5'", input: phases)
      == CommandResult {
        exit_code: 1,
        stdout: """
          Checked 10 of 30 cycles, from cycle 20 to cycle 29.
          FAIL  req -> gnt within 5  (1 of 1 trigger failed)

          Trigger at cycle 26 failed at cycle 31: req -> gnt within 5
            There's no response, but the trace ends at cycle 29, before the deadline.
            cycle  req  gnt
               25  0    0
               26  1    0    <- trigger
               27  0    0
              ...

          """,
      }
  })
}

test "every property's counts go by the range" with scenarios {
  with_tool(() => {
    write_file("t", "req 1*3 0*7 1*3 0*4 1*2 0*5 1*2 0*4\ngnt 0*12 1 0*17\nrst 0*18 1*2 0*10\n")
    wanted = "'rose(req) -> gnt within 4 unless rst' 'rst -> !req within 1'"
    expect run_command("--must-trigger --from 8 --to 22 t {wanted}") == CommandResult {
      stdout: """
        Checked 15 of 30 cycles, from cycle 8 to cycle 22.
        PASS  rose(req) -> gnt within 4 unless rst  (2 triggers, 1 cancelled)
        PASS  rst -> !req within 1  (2 triggers)

        """,
    }
  })
}

test "a property with no trigger in the range fails only with --must-trigger" with scenarios {
  (option, label, exit_code) = each(("--must-trigger", "FAIL", u8(1)), ("", "PASS", u8(0)))
  with_tool(() => {
    write_file("t", "req 0*2 1 0*5\ngnt 0*3 1 0*4\nerr 0*7 1\n")
    expect run_command("{option} --to 5 t 'req -> gnt within 2' 'err -> gnt within 0'")
      == CommandResult {
        exit_code,
        stdout: """
          Checked 6 of 8 cycles, from cycle 0 to cycle 5.
          PASS  req -> gnt within 2  (1 trigger)
          {label}  err -> gnt within 0  (never triggered)

          """,
      }
  })
}

test "a range of the longest trace is checked at once" with scenarios {
  with_tool(() => {
    write_file(
      "t",
      "req 1*1000000000000000000\ngnt 0*2000 1*500000000000000000 0*499999999999998000\n",
    )
    expect run_command("--from 2000 --to 500000000000001999 t 'req -> gnt within 0'")
      == CommandResult {
        stdout: """
          Checked 500,000,000,000,000,000 of 1,000,000,000,000,000,000 cycles, from cycle 2000 to cycle 500000000000001999.
          PASS  req -> gnt within 0  (500,000,000,000,000,000 triggers)

          """,
      }
  })
}

test "the first line gives the range, even if that's one cycle or the whole trace" with scenarios {
  (length, options, line) = each(
    (
      1_000_000,
      "--from 2000 --to 5999",
      "4,000 of 1,000,000 cycles, from cycle 2000 to cycle 5999",
    ),
    (16, "--from 3 --to 3", "1 of 16 cycles, from cycle 3 to cycle 3"),
    (16, "--from 0", "16 of 16 cycles, from cycle 0 to cycle 15"),
    (1, "--to 0", "1 of 1 cycle, from cycle 0 to cycle 0"),
  )
  with_tool(() => {
    expect run_command("{options} - 'a -> a within 0'", input: "a 0*{length}")
      == CommandResult { stdout: "Checked {line}.\nPASS  a -> a within 0  (never triggered)\n" }
  })
}

test "a response or a reset after --to still settles a trigger in the range" with scenarios {
  with_tool(() => {
    write_file("t", "req 0 1 0*3\ngnt 0*3 1 0\nrst 0*2 1 0*2\n")
    expect run_command("--to 1 t 'req -> gnt within 2' 'req -> gnt within 1 unless rst'")
      == CommandResult {
        stdout: """
          Checked 2 of 5 cycles, from cycle 0 to cycle 1.
          PASS  req -> gnt within 2  (1 trigger)
          PASS  req -> gnt within 1 unless rst  (1 trigger, 1 cancelled)

          """,
      }
  })
}

test "an edge at --from goes by the cycle before it" with scenarios {
  with_tool(() => {
    write_file("t", "held 1*4\ndropped 1*2 0*2\n")
    wanted = "'rose(held) -> !held within 0' 'fell(dropped) -> held within 0'"
    expect run_command("--from 2 t {wanted}") == CommandResult {
      stdout: """
        Checked 2 of 4 cycles, from cycle 2 to cycle 3.
        PASS  rose(held) -> !held within 0  (never triggered)
        PASS  fell(dropped) -> held within 0  (1 trigger)

        """,
    }
  })
}

test "an edge in the range is a trigger, and is judged by the cycles after the range"
    with scenarios {
  with_tool(() => {
    write_file("t", "req 0 1*2 0 1*3 0*3\ngnt 0*7 1 0*2\nrst 0*5 1 0*4\n")
    wanted = [
      "'rose(req) -> gnt within 3'",
      "'rose(req) -> gnt within 1 unless rst'",
      "'fell(req) -> gnt within 3'",
    ]

    expect run_command("--from 2 --to 4 -C 1 t {wanted.join(" ")}") == CommandResult {
      exit_code: 1,
      stdout: """
        Checked 3 of 10 cycles, from cycle 2 to cycle 4.
        PASS  rose(req) -> gnt within 3  (1 trigger)
        PASS  rose(req) -> gnt within 1 unless rst  (1 trigger, 1 cancelled)
        FAIL  fell(req) -> gnt within 3  (1 of 1 trigger failed)

        Trigger at cycle 3 failed at cycle 6: fell(req) -> gnt within 3
          The next response is at cycle 7, 1 cycle after the deadline.
          cycle  req  gnt
              2  1    0
              3  0    0    <- trigger
              4  1    0
              5  1    0
              6  1    0    <- deadline
              7  0    1

        """,
    }
  })
}

test "an entry is the same with a range, though it shows cycles outside it" with scenarios {
  with_tool(() => {
    whole = run_command("bus 'req -> gnt within 4'").stdout.split_text("\nTrigger").list()
    ranged = run_command("--from 2 --to 2 bus 'req -> gnt within 4'").stdout
    expect ranged.split_text("\nTrigger").list()[1..] == [whole[1]]
  })
}

test "a bus is refused as a bit, even if it only shows that outside the range" with scenarios {
  property = "a -> a within 0"
  with_tool(() => {
    expect run_command("{each("--to 1", "--from 3")} - '{property}'", input: "a 0 1 2 1 0")
      == refused("'{property}': a is 2 at cycle 2, so it isn't a bit: write a=VALUE")
  })
}

test "a wide unknown outside the range shows that a signal isn't a bit" with scenarios {
  with_tool(() => {
    write_file("t", "req 1 0*3\ngnt 1 0 xx 0\n")
    expect run_command("--to 1 t 'req -> gnt within 1'")
      == refused("'req -> gnt within 1': gnt is xx at cycle 2, so it isn't a bit: write gnt=VALUE")
  })
}

test "a --from that would check nothing is refused, with no report" with scenarios {
  with_tool(() => {
    expect run_command("--from 30 - 'req -> gnt within 5'", input: phases)
      == refused("--from: cycle 30 is after the trace ends, at cycle 29")
    expect run_command("--from 9 --to 8 - 'req -> gnt within 5'", input: phases)
      == refused("--from: cycle 9 is after --to, which is cycle 8")
  })
}

test "--from and --to take a whole number from 0 to 10^18" with scenarios {
  option = each("--from", "--to")
  (value, problem) = each(
    ("-1", "must be 0 to 1000000000000000000"),
    ("1000000000000000001", "must be 0 to 1000000000000000000"),
    ("1.5", "has to be an integer"),
    ("1,000", "has to be an integer"),
  )
  with_tool(() => {
    expect run_command("bus 'gnt -> req within 1' {option} {value}")
      == refused("{option} {problem} (see --help)")
  })
}

// The request at cycle 0 is never granted in time, and the one at cycle 3 is.
const two_requests = "req 1 0 0 1 0 0\ngnt 0 0 0 0 1 0\n"

test "a repeated --from or --to is refused, even with the same number" with scenarios {
  (options, named) = each(
    ("--from 0 --to 2 --from 3 --to 5", "--from"),
    ("--to 2 --to 5 --from 0 --from 3", "--from"),
    ("--from=3 --from 3", "--from"),
    ("--to 5 --to 5", "--to"),
    ("--to 2 --from 0 --to=5", "--to"),
  )
  with_tool(() => {
    expect run_command("{options} - 'req -> gnt within 1'", input: two_requests)
      == refused("{named}: it can only be given once (see --help)")
  })
}

type End = from | to
type Place = Int where 0 <= it <= 7
type Ends = List<(End, Place, Bool)> where it.size <= 4

test "no command gets a verdict while a --from or --to that it gave is ignored" (ends: Ends)
    with scenarios {
  options = ends.map(((end, cycle, is_joined)) => {
    "--{end.name}{if is_joined { "=" } else { " " }}{cycle}"
  })

  with_tool(() => {
    checked = run_command("{options.join(" ")} - 'req -> gnt within 1'", input: two_requests)
    if checked.exit_code == 2 {
      expect checked.stdout == ""
    } else {
      for (end, cycle, _) in ends {
        expect checked.stdout.lines()[0].contains("{end.name} cycle {min(cycle, 5)}")
      }
    }
  })
}
