// Values that are all x or z, with `!=` and with edges.
import server/scenarios { CommandResult, run_command, write_file }
import ./machine { with_tool }

test "edges and != pass over unknown values" with scenarios {
  with_tool(() => {
    write_file("t", "req 1*2 x 0 z 1 0*2\nstate x*2 IDLE RUN*2 Z RUN IDLE\n")
    write_file(
      "rules",
      """
        up: rose(req) -> state!=IDLE within 1
        down: fell(req) -> state=RUN within 0
        low: rose(!req) -> state=RUN within 0
        left: fell(state=RUN) -> state=IDLE within 0
        busy: state!=IDLE -> fell(!req) within 2
        """,
    )
    expect run_command("-C 0 -f rules t") == CommandResult {
      exit_code: 1,
      stdout: """
        Checked 8 cycles.
        FAIL  up: rose(req) -> state!=IDLE within 1  (1 of 2 triggers failed)
        PASS  down: fell(req) -> state=RUN within 0  (1 trigger)
        PASS  low: rose(!req) -> state=RUN within 0  (2 triggers)
        PASS  left: fell(state=RUN) -> state=IDLE within 0  (1 trigger)
        FAIL  busy: state!=IDLE -> fell(!req) within 2  (3 of 3 triggers failed)

        Trigger at cycle 0 failed at cycle 1: up: rose(req) -> state!=IDLE within 1
          The next response is at cycle 3, 2 cycles after the deadline.
          cycle  req  state
              0  1    x      <- trigger
              1  1    x      <- deadline

        Trigger at cycle 3 failed at cycle 5: busy: state!=IDLE -> fell(!req) within 2
          There's no response in the rest of the trace.
          cycle  state  req
              3  RUN    0    <- trigger
            ...
              5  Z      1    <- deadline

        Trigger at cycle 4 failed at cycle 6: busy: state!=IDLE -> fell(!req) within 2
          There's no response in the rest of the trace.
          cycle  state  req
              4  RUN    z    <- trigger
            ...
              6  RUN    0    <- deadline

        Trigger at cycle 6 failed at cycle 8: busy: state!=IDLE -> fell(!req) within 2
          There's no response, but the trace ends at cycle 7, before the deadline.
          cycle  state  req
              6  RUN    0    <- trigger
            ...

        """,
    }
  })
}

test "a bus of unknown bits isn't a response" with scenarios {
  with_tool(() => {
    write_file("t", "req 1 0 0\ndata 0000 xxxx 0000\n")
    expect run_command("t 'req -> data!=0000 within 2'") == CommandResult {
      exit_code: 1,
      stdout: """
        Checked 3 cycles.
        FAIL  req -> data!=0000 within 2  (1 of 1 trigger failed)

        Trigger at cycle 0 failed at cycle 2: req -> data!=0000 within 2
          There's no response in the rest of the trace.
          cycle  req  data
              0  1    0000  <- trigger
              1  0    xxxx
              2  0    0000  <- deadline

        """,
    }
  })
}

test "a wide unknown doesn't cancel or fall, and still matches as it's spelled" with scenarios {
  with_tool(() => {
    write_file("t", "req 1 0*5\ngnt 0*6\nerr 00 zz XZ 00 01 00\nbus 11 ZZZZ 11 xX 11 10\n")
    wanted = [
      "'req -> gnt within 3 unless err!=00'",
      "'req -> fell(bus=11) within 4'",
      "'rose(err!=00) -> bus=11 within 0'",
      "'bus=ZZZZ -> err=XZ within 1'",
    ]

    expect run_command("-C 0 t {wanted.join(" ")}") == CommandResult {
      exit_code: 1,
      stdout: """
        Checked 6 cycles.
        FAIL  req -> gnt within 3 unless err!=00  (1 of 1 trigger failed)
        FAIL  req -> fell(bus=11) within 4  (1 of 1 trigger failed)
        PASS  rose(err!=00) -> bus=11 within 0  (1 trigger)
        PASS  bus=ZZZZ -> err=XZ within 1  (1 trigger)

        Trigger at cycle 0 failed at cycle 3: req -> gnt within 3 unless err!=00
          There's no response in the rest of the trace.
          cycle  req  gnt  err
              0  1    0    00   <- trigger
            ...
              3  0    0    00   <- deadline

        Trigger at cycle 0 failed at cycle 4: req -> fell(bus=11) within 4
          The next response is at cycle 5, 1 cycle after the deadline.
          cycle  req  bus
              0  1    11    <- trigger
            ...
              4  0    11    <- deadline

        """,
    }
  })
}

test "a value with any character but x or z is known" with scenarios {
  with_tool(() => {
    write_file("t", "req 1*7\ndata 00x0 0x10 8'hxx U TX xxxx z\n")
    wanted = ["'req -> data!=0000 within 0'", "'data=xxxx -> data=z within 1'"]

    expect run_command("-C 0 t {wanted.join(" ")}") == CommandResult {
      exit_code: 1,
      stdout: """
        Checked 7 cycles.
        FAIL  req -> data!=0000 within 0  (2 of 7 triggers failed)
        PASS  data=xxxx -> data=z within 1  (1 trigger)

        Trigger at cycle 5 failed at cycle 5: req -> data!=0000 within 0
          There's no response in the rest of the trace.
          cycle  req  data
              5  1    xxxx   <- trigger and deadline

        Trigger at cycle 6 failed at cycle 6: req -> data!=0000 within 0
          There's no response in the rest of the trace.
          cycle  req  data
              6  1    z      <- trigger and deadline

        """,
    }
  })
}

test "a bus that's unknown between transfers only moves on to a known value" with scenarios {
  with_tool(() => {
    write_file("t", "addr a0 x a1 x a0 xx a0 x x a2 x\n")
    wanted = [
      "'addr=a0 -> addr!=a0 within 4'",
      "'addr=a1 -> addr!=a1 within 4'",
      "'addr=a2 -> addr!=a2 within 4'",
    ]

    expect run_command("-C 0 t {wanted.join(" ")}") == CommandResult {
      exit_code: 1,
      stdout: """
        Checked 11 cycles.
        FAIL  addr=a0 -> addr!=a0 within 4  (1 of 3 triggers failed)
        PASS  addr=a1 -> addr!=a1 within 4  (1 trigger)
        FAIL  addr=a2 -> addr!=a2 within 4  (1 of 1 trigger failed)

        Trigger at cycle 4 failed at cycle 8: addr=a0 -> addr!=a0 within 4
          The next response is at cycle 9, 1 cycle after the deadline.
          cycle  addr
              4  a0    <- trigger
            ...
              8  x     <- deadline

        Trigger at cycle 9 failed at cycle 13: addr=a2 -> addr!=a2 within 4
          There's no response, but the trace ends at cycle 10, before the deadline.
          cycle  addr
              9  a2    <- trigger
            ...

        """,
    }
  })
}

test "a bus that's often unknown is judged by !=, alone, in && and in rose" with scenarios {
  with_tool(() => {
    write_file("t", "addr {"B x C zz ".repeat(20)}{"A x ".repeat(3)}{"B x C x ".repeat(20)}")
    wanted = [
      "'addr=A -> addr!=A within 4'",
      "'addr!=A && addr!=B -> addr=B within 7'",
      "'rose(addr!=A) -> fell(addr=x) || addr=zz within 2 unless addr=A'",
    ]

    expect run_command("-C 0 --from 10 t {wanted.join(" ")}") == CommandResult {
      exit_code: 1,
      stdout: """
        Checked 156 of 166 cycles, from cycle 10 to cycle 165.
        FAIL  addr=A -> addr!=A within 4  (1 of 3 triggers failed)
        FAIL  addr!=A && addr!=B -> addr=B within 7  (2 of 38 triggers failed)
        PASS  rose(addr!=A) -> fell(addr=x) || addr=zz within 2 unless addr=A  (75 triggers)

        Trigger at cycle 78 failed at cycle 85: addr!=A && addr!=B -> addr=B within 7
          The next response is at cycle 86, 1 cycle after the deadline.
          cycle  addr
             78  C     <- trigger
            ...
             85  x     <- deadline

        Trigger at cycle 80 failed at cycle 84: addr=A -> addr!=A within 4
          The next response is at cycle 86, 2 cycles after the deadline.
          cycle  addr
             80  A     <- trigger
            ...
             84  A     <- deadline

        Trigger at cycle 164 failed at cycle 171: addr!=A && addr!=B -> addr=B within 7
          There's no response, but the trace ends at cycle 165, before the deadline.
          cycle  addr
            164  C     <- trigger
            ...

        """,
    }
  })
}
