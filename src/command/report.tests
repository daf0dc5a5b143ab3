// The report's order, its tables and its numbers.
import server/scenarios { CommandResult, run_command, write_file }
import ./machine { with_tool }

test "each failed trigger has an entry, in order of trigger cycle" with scenarios {
  with_tool(() => {
    expect run_command("bus -C 0 -s state 'grant: req -> gnt within 4' 'gnt -> state=OFF within 9'")
      == CommandResult {
        exit_code: 1,
        stdout: """
          Checked 16 cycles.
          FAIL  grant: req -> gnt within 4  (2 of 2 triggers failed)
          FAIL  gnt -> state=OFF within 9  (1 of 1 trigger failed)

          Trigger at cycle 2 failed at cycle 6: grant: req -> gnt within 4
            The next response is at cycle 7, 1 cycle after the deadline.
            cycle  req  gnt  state
                2  1    0    IDLE   <- trigger
              ...
                6  0    0    WAIT   <- deadline

          Trigger at cycle 7 failed at cycle 16: gnt -> state=OFF within 9
            There's no response, but the trace ends at cycle 15, before the deadline.
            cycle  gnt  state
                7  1    RUN    <- trigger
              ...

          Trigger at cycle 8 failed at cycle 12: grant: req -> gnt within 4
            There's no response in the rest of the trace.
            cycle  req  gnt  state
                8  1    0    IDLE   <- trigger
              ...
               12  0    0    WAIT   <- deadline

          """,
      }
  })
}

test "properties can come from files, and those are listed first" with scenarios {
  with_tool(() => {
    write_file("promises", "# Arbiter.\nbusy: req -> state=WAIT within 1\n\ngnt -> req within 1\n")
    expect run_command("bus 'req -> req within 0' -f promises") == CommandResult {
      stdout: """
        Checked 16 cycles.
        PASS  busy: req -> state=WAIT within 1  (2 triggers)
        PASS  gnt -> req within 1  (1 trigger)
        PASS  req -> req within 0  (2 triggers)

        """,
    }
  })
}

test "every file's properties are checked, in the order of the files" with scenarios {
  with_tool(() => {
    write_file("c", "first: req -> gnt within 5\n")
    write_file("b", "second: gnt -> req within 1\n")
    write_file("a", "third: gnt -> req within 2\n")
    checked = run_command("bus -f c --file b -f a")
    expect checked.exit_code == 1
    expect checked.stdout.lines()[1..5] == [
      "FAIL  first: req -> gnt within 5  (1 of 2 triggers failed)",
      "PASS  second: gnt -> req within 1  (1 trigger)",
      "PASS  third: gnt -> req within 2  (1 trigger)",
      "",
    ]
  })
}

test "entries in one cycle are in the order of the files, and then of the command line"
    with scenarios {
  with_tool(() => {
    write_file("b.props", "first: req -> ack within 1\r\n")
    write_file("a.props", "# Arbiter.\n\nsecond: req -> gnt within 0 # at once")
    blocks = "# Block one.\r\nreq 0 1\r\ngnt 0*2\r\nack 0*2\r\n\r\n"
      + "req 0*2 # Block two.\r\ngnt 1 0\r\nack 0 1\r\n"
    arguments = "-C 5 -f b.props --file a.props -C 0 - 'third: req -> !req within 0'"
    expect run_command(arguments, input: blocks) == CommandResult {
      exit_code: 1,
      stdout: """
        Checked 4 cycles.
        FAIL  first: req -> ack within 1  (1 of 1 trigger failed)
        FAIL  second: req -> gnt within 0  (1 of 1 trigger failed)
        FAIL  third: req -> !req within 0  (1 of 1 trigger failed)

        Trigger at cycle 1 failed at cycle 2: first: req -> ack within 1
          The next response is at cycle 3, 1 cycle after the deadline.
          cycle  req  ack
              1  1    0    <- trigger
              2  0    0    <- deadline

        Trigger at cycle 1 failed at cycle 1: second: req -> gnt within 0
          The next response is at cycle 2, 1 cycle after the deadline.
          cycle  req  gnt
              1  1    0    <- trigger and deadline

        Trigger at cycle 1 failed at cycle 1: third: req -> !req within 0
          The next response is at cycle 2, 1 cycle after the deadline.
          cycle  req
              1  1    <- trigger and deadline

        """,
    }
  })
}

test "by default, an entry has two cycles of context, for every signal shown" with scenarios {
  with_tool(() => {
    expect run_command("bus 'state=RUN -> state=OFF within 6' --show req -s gnt") == CommandResult {
      exit_code: 1,
      stdout: """
        Checked 16 cycles.
        FAIL  state=RUN -> state=OFF within 6  (1 of 1 trigger failed)

        Trigger at cycle 7 failed at cycle 13: state=RUN -> state=OFF within 6
          There's no response in the rest of the trace.
          cycle  state  req  gnt
              5  WAIT   0    0
              6  WAIT   0    0
              7  RUN    0    1    <- trigger
              8  IDLE   1    0
              9  WAIT   0    0
            ...
             11  WAIT   0    0
             12  WAIT   0    0
             13  WAIT   0    0    <- deadline
             14  WAIT   0    0
             15  WAIT   0    0

        """,
    }
  })
}

test "a large count has commas, and a cycle number has none" with scenarios {
  with_tool(() => {
    write_file("long", "req 1*1999999 0\ngnt 1*1998998 0*1001 1\n")
    checked = run_command("long 'req -> gnt within 0' 'gnt -> req within 0' -C 0")
    expect checked.stdout.lines()[..6] == [
      "Checked 2,000,000 cycles.",
      "FAIL  req -> gnt within 0  (1,001 of 1,999,999 triggers failed)",
      "FAIL  gnt -> req within 0  (1 of 1,998,999 triggers failed)",
      "",
      "Trigger at cycle 1998998 failed at cycle 1998998: req -> gnt within 0",
      "  The next response is at cycle 1999999, 1,001 cycles after the deadline.",
    ]
  })
}

test "the other options can still be repeated" with scenarios {
  with_tool(() => {
    expect run_command("bus 'req -> gnt within 4' -C 3 --must-trigger -C 0 --must-trigger")
      == run_command("bus 'req -> gnt within 4' -C 0")
  })
}
