// What a signal can be called.
import server/scenarios { CommandResult, run_command, write_file }
import ./machine { refused, with_tool }

test "bit ranges are accepted in a trace, a condition, --show and a property's name"
    with scenarios {
  with_tool(() => {
    write_file("t", "addr[3:0] 0 5 0*2\naddr 5*4\ngnt 0*3 1\nmem[2][15:0] 00*2 ff*2\n")
    unnamed = "'addr[3:0]=5 -> gnt within 1'"
    named = "'lane[1:0]:addr[3:0]=5 -> mem[2][15:0]=ff within 1'"
    expect run_command("--show 'mem[2][15:0]' -C 1 t {unnamed} {named}") == CommandResult {
      exit_code: 1,
      stdout: """
        Checked 4 cycles.
        FAIL  addr[3:0]=5 -> gnt within 1  (1 of 1 trigger failed)
        PASS  lane[1:0]: addr[3:0]=5 -> mem[2][15:0]=ff within 1  (1 trigger)

        Trigger at cycle 1 failed at cycle 2: addr[3:0]=5 -> gnt within 1
          The next response is at cycle 3, 1 cycle after the deadline.
          cycle  addr[3:0]  gnt  mem[2][15:0]
              0  0          0    00
              1  5          0    00            <- trigger
              2  0          0    ff            <- deadline
              3  0          1    ff

        """,
    }
  })
}

test "a bit range is part of the spelling, and selects no bits" with scenarios {
  name = each("addr[1:0]", "addr", "addr[03:0]")
  with_tool(() => {
    write_file("t", "addr[3:0] 0 5\ngnt 0 1\n")
    expect run_command("--must-trigger t '{name}=1 -> gnt within 1'")
      == refused("'{name}=1 -> gnt within 1': the trace has no signal named \"{name}\"")
  })
}

test "no word is reserved" with scenarios {
  with_tool(() => {
    write_file(
      "t",
      """
        rose 0 1*2 0
        within 0*3 1
        unless 0*4
        addr[3:0] 0 5*2 0
        """,
    )
    wanted = [
      "'rose -> within within 2 unless unless'",
      "'rose(rose) && rose(addr[3:0]=5) -> fell(addr[3:0]!=0) within 2'",
    ]

    expect run_command("t {wanted.join(" ")}") == CommandResult {
      stdout: """
        Checked 4 cycles.
        PASS  rose -> within within 2 unless unless  (2 triggers)
        PASS  rose(rose) && rose(addr[3:0]=5) -> fell(addr[3:0]!=0) within 2  (1 trigger)

        """,
    }
  })
}
