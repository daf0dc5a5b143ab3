// The properties that --must-trigger fails.
import server/scenarios { CommandResult, run_command, write_file }
import ./machine { with_tool }

test "a property that never triggers fails with --must-trigger, and only then" with scenarios {
  (option, label, exit_code) = each(("--must-trigger", "FAIL", u8(1)), ("", "PASS", u8(0)))
  with_tool(() => {
    write_file("t", "req 0 1 0*4\ngnt 0*3 1 0*2\nstate IDLE RUN*5\n")
    expect run_command("{option} t 'state=RUNN -> gnt within 2' 'req -> gnt within 2'")
      == CommandResult {
        exit_code,
        stdout: """
          Checked 6 cycles.
          {label}  state=RUNN -> gnt within 2  (never triggered)
          PASS  req -> gnt within 2  (1 trigger)

          """,
      }
  })
}

test "one trigger satisfies --must-trigger, even in the last cycle" with scenarios {
  with_tool(() => {
    write_file("t", "req 0*5 1\ngnt 0*5 1")
    expect run_command("--must-trigger t 'req -> gnt within 0'")
      == CommandResult { stdout: "Checked 6 cycles.\nPASS  req -> gnt within 0  (1 trigger)\n" }
  })
}

test "--must-trigger covers a file's properties, and leaves the entries alone" with scenarios {
  with_tool(() => {
    write_file("t", "irq x*4\nreq 0*2 1*2\ngnt 0*4\n")
    write_file("props", "wake: irq -> gnt within 1\n")
    checked = run_command("--must-trigger -f props -C 0 t 'req -> gnt within 3'")
    expect checked == CommandResult {
      exit_code: 1,
      stdout: """
        Checked 4 cycles.
        FAIL  wake: irq -> gnt within 1  (never triggered)
        FAIL  req -> gnt within 3  (2 of 2 triggers failed)

        Trigger at cycle 2 failed at cycle 5: req -> gnt within 3
          There's no response, but the trace ends at cycle 3, before the deadline.
          cycle  req  gnt
              2  1    0    <- trigger
            ...

        Trigger at cycle 3 failed at cycle 6: req -> gnt within 3
          There's no response, but the trace ends at cycle 3, before the deadline.
          cycle  req  gnt
              3  1    0    <- trigger

        """,
    }

    expect run_command("-f props -C 0 t 'req -> gnt within 3'").stdout
      == checked.stdout.replace("FAIL  wake", "PASS  wake")
  })
}

test "--must-trigger fails a property whose triggers were all cancelled" with scenarios {
  with_tool(() => {
    write_file(
      "t",
      """
        req 0 1 0*2 1 0
        gnt 0*2 1 0*3
        rst_n 1*5 0
        """,
    )
    wanted = [
      "'right: req -> gnt within 4 unless !rst_n'",
      "'wrong: req -> gnt within 4 unless rst_n'",
      "'idle: req && gnt -> gnt within 4 unless !rst_n'",
    ]

    expect run_command("--must-trigger t {wanted.join(" ")}") == CommandResult {
      exit_code: 1,
      stdout: """
        Checked 6 cycles.
        PASS  right: req -> gnt within 4 unless !rst_n  (2 triggers, 1 cancelled)
        FAIL  wrong: req -> gnt within 4 unless rst_n  (2 triggers, 2 cancelled)
        FAIL  idle: req && gnt -> gnt within 4 unless !rst_n  (never triggered)

        """,
    }
  })
}

test "a reset of the wrong polarity is enough to exit with 1, but only with --must-trigger"
    with scenarios {
  (option, label, exit_code) = each(("--must-trigger", "FAIL", u8(1)), ("", "PASS", u8(0)))
  property = "req -> gnt within 1 unless rst_n"
  with_tool(() => {
    write_file("t", "req 1*1000\ngnt 1*1000\nrst_n 1*1000\n")
    expect run_command("{option} t '{property}'") == CommandResult {
      exit_code,
      stdout: "Checked 1,000 cycles.\n{label}  {property}  (1,000 triggers, 1,000 cancelled)\n",
    }
  })
}

test "--must-trigger doesn't notice an unknown in a trigger, or a misspelling after !="
    with scenarios {
  with_tool(() => {
    write_file("t", "req 1 0 1 0\ngnt 1 0*3\nmode ON*2 x*2\nstate IDLE*4\n")
    wanted = ["'req && mode!=OFF -> gnt within 1'", "'req -> state!=IDEL within 1'"]

    expect run_command("--must-trigger t {wanted.join(" ")}") == CommandResult {
      stdout: """
        Checked 4 cycles.
        PASS  req && mode!=OFF -> gnt within 1  (1 trigger)
        PASS  req -> state!=IDEL within 1  (2 triggers)

        """,
    }
  })
}
