// Conditions with `&&` and `||`, and `unless`.
import server/scenarios { CommandResult, run_command, write_file }
import ./machine { with_tool }

test "a cycle is one trigger however many terms are true, and a signal has one column"
    with scenarios {
  with_tool(() => {
    write_file(
      "t",
      """
        a   1 0 0 1 0 0
        b   0 1 1 1 0 0
        c   0 0 1 1 1 0
        ack 0 1 0 1 0 0
        err 1 0 0 0 0 0
        id  7*6
        """,
    )
    expect run_command("-C 0 -s id -s b t 'a||b&&c->err||ack&&!a within 0'") == CommandResult {
      exit_code: 1,
      stdout: """
        Checked 6 cycles.
        FAIL  a || b && c -> err || ack && !a within 0  (2 of 3 triggers failed)

        Trigger at cycle 2 failed at cycle 2: a || b && c -> err || ack && !a within 0
          There's no response in the rest of the trace.
          cycle  a  b  c  err  ack  id
              2  0  1  1  0    0    7   <- trigger and deadline

        Trigger at cycle 3 failed at cycle 3: a || b && c -> err || ack && !a within 0
          There's no response in the rest of the trace.
          cycle  a  b  c  err  ack  id
              3  1  1  1  0    1    7   <- trigger and deadline

        """,
    }
  })
}

test "a response with || is judged whether its alternatives are steady or busy" with scenarios {
  with_tool(() => {
    write_file(
      "t",
      "req0 1*6 0*8\nreq1 1*9 0*5\nerr0 0*14\nerr1 0*6 1 0*7\ngnt 1*6 0 1 0 1 0 1 0 1\n",
    )
    wanted = ["'req0 -> gnt || err0 within 0'", "'req1 -> gnt || err1 within 0'"]

    expect run_command("-C 0 t {wanted.join(" ")}") == CommandResult {
      exit_code: 1,
      stdout: """
        Checked 14 cycles.
        PASS  req0 -> gnt || err0 within 0  (6 triggers)
        FAIL  req1 -> gnt || err1 within 0  (1 of 9 triggers failed)

        Trigger at cycle 8 failed at cycle 8: req1 -> gnt || err1 within 0
          The next response is at cycle 9, 1 cycle after the deadline.
          cycle  req1  gnt  err1
              8  1     0    0     <- trigger and deadline

        """,
    }
  })
}

test "a request that a reset drops is cancelled, and has no entry" with scenarios {
  with_tool(() => {
    write_file(
      "t",
      """
        req 0 1*2 0 1*5 0 1*2 0*4
        gnt 0*2 1 0*5 1 0*7
        rst 0*12 1*2 0*2
        """,
    )
    expect run_command("-C 1 t 'grant: rose(req) -> gnt within 2 unless rst'") == CommandResult {
      exit_code: 1,
      stdout: """
        Checked 16 cycles.
        FAIL  grant: rose(req) -> gnt within 2 unless rst  (1 of 3 triggers failed, 1 cancelled)

        Trigger at cycle 4 failed at cycle 6: grant: rose(req) -> gnt within 2 unless rst
          The next response is at cycle 8, 2 cycles after the deadline.
          cycle  req  gnt  rst
              3  0    0    0
              4  1    0    0    <- trigger
              5  1    0    0
              6  1    0    0    <- deadline
              7  1    0    0

        """,
    }
  })
}

test "a reset cancels only inside the window, and wins a tie" with scenarios {
  with_tool(() => {
    write_file(
      "t",
      """
        req 0 1 0*4 1 0*3 1 0*3 1 0*3 1 0*3
        gnt 0*7 1 0*3 1 0*10
        rst 1 0*3 1 0*3 1 0*2 1 0*4 1 0 1 0*3
        """,
    )
    expect run_command("-C 0 t 'req -> gnt within 2 unless rst'") == CommandResult {
      exit_code: 1,
      stdout: """
        Checked 22 cycles.
        FAIL  req -> gnt within 2 unless rst  (1 of 5 triggers failed, 3 cancelled)

        Trigger at cycle 1 failed at cycle 3: req -> gnt within 2 unless rst
          The next response is at cycle 7, 4 cycles after the deadline.
          cycle  req  gnt  rst
              1  1    0    0    <- trigger
            ...
              3  0    0    0    <- deadline

        """,
    }
  })
}

test "triggers are cancelled at once in the longest trace" with scenarios {
  with_tool(() => {
    write_file(
      "t",
      """
        req 1*1000000000000000000
        gnt 0*399999999999999999 1 0*600000000000000000
        rst 0*999999999999999999 1
        """,
    )
    wanted = [
      "'req && !rst -> gnt within 1000000000000000000 unless rst'",
      "'rose(req) -> rst within 1000000000000000000 unless gnt'",
    ]

    expect run_command("t {wanted.join(" ")}") == CommandResult {
      stdout: """
        Checked 1,000,000,000,000,000,000 cycles.
        PASS  req && !rst -> gnt within 1000000000000000000 unless rst  (999,999,999,999,999,999 triggers, 599,999,999,999,999,999 cancelled)
        PASS  rose(req) -> rst within 1000000000000000000 unless gnt  (1 trigger, 1 cancelled)

        """,
    }
  })
}

test "held requests are judged against a busy grant and a busy reset" with scenarios {
  with_tool(() => {
    write_file(
      "t",
      "req0 1*16\nreq1 0*3 1*9 0*4\ngnt 0 1 0 1 0*4 1 0 1 0 1 0 1 1\nrst 0 0 1 0 0 1 0*4 1 0*5\n",
    )
    wanted = [
      "'req0 -> gnt within 3'",
      "'req1 -> gnt within 3'",
      "'req0 -> gnt within 4'",
      "'req0 -> gnt within 3 unless rst'",
      "'req1 -> gnt within 3 unless rst'",
    ]

    expect run_command("-C 0 t {wanted.join(" ")}") == CommandResult {
      exit_code: 1,
      stdout: """
        Checked 16 cycles.
        FAIL  req0 -> gnt within 3  (1 of 16 triggers failed)
        FAIL  req1 -> gnt within 3  (1 of 9 triggers failed)
        PASS  req0 -> gnt within 4  (16 triggers)
        PASS  req0 -> gnt within 3 unless rst  (16 triggers, 5 cancelled)
        PASS  req1 -> gnt within 3 unless rst  (9 triggers, 4 cancelled)

        Trigger at cycle 4 failed at cycle 7: req0 -> gnt within 3
          The next response is at cycle 8, 1 cycle after the deadline.
          cycle  req0  gnt
              4  1     0    <- trigger
            ...
              7  1     0    <- deadline

        Trigger at cycle 4 failed at cycle 7: req1 -> gnt within 3
          The next response is at cycle 8, 1 cycle after the deadline.
          cycle  req1  gnt
              4  1     0    <- trigger
            ...
              7  1     0    <- deadline

        """,
    }
  })
}

test "held requests that share a busy grant all see the one gap in it" with scenarios {
  with_tool(() => {
    write_file(
      "t",
      """
        req0 1*1205
        req1 0*50 1*1100 0*55
        err 0*602 1 0*602
        gnt {"0 1 ".repeat(300)}0*4 1{" 0 1".repeat(300)}
        rst {"0*9 1 ".repeat(120)}0*5
        """,
    )
    wanted = [
      "'req0 -> gnt within 4'",
      "'req1 -> gnt within 4'",
      "'req0 -> gnt within 3'",
      "'req1 -> gnt || err within 2'",
      "'req0 -> gnt within 4 unless rst'",
      "'req1 -> gnt within 8 unless rst'",
      "'req1 -> gnt within 3 unless rst'",
    ]

    expect run_command("-C 0 t {wanted.join(" ")}") == CommandResult {
      exit_code: 1,
      stdout: """
        Checked 1,205 cycles.
        PASS  req0 -> gnt within 4  (1,205 triggers)
        PASS  req1 -> gnt within 4  (1,100 triggers)
        FAIL  req0 -> gnt within 3  (1 of 1,205 triggers failed)
        PASS  req1 -> gnt || err within 2  (1,100 triggers)
        PASS  req0 -> gnt within 4 unless rst  (1,205 triggers, 180 cancelled)
        PASS  req1 -> gnt within 8 unless rst  (1,100 triggers, 165 cancelled)
        FAIL  req1 -> gnt within 3 unless rst  (1 of 1,100 triggers failed, 165 cancelled)

        Trigger at cycle 600 failed at cycle 603: req0 -> gnt within 3
          The next response is at cycle 604, 1 cycle after the deadline.
          cycle  req0  gnt
            600  1     0    <- trigger
            ...
            603  1     0    <- deadline

        Trigger at cycle 600 failed at cycle 603: req1 -> gnt within 3 unless rst
          The next response is at cycle 604, 1 cycle after the deadline.
          cycle  req1  gnt  rst
            600  1     0    0    <- trigger
            ...
            603  1     0    0    <- deadline

        """,
    }
  })
}
