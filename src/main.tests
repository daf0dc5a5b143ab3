// The exit code. The other tests of the whole command are in command/, by topic.
import server/scenarios { CommandResult, run_command }
import ./command/machine { bus, with_tool }

test "the exit code is 0 if every property holds" with scenarios {
  with_tool(() => {
    expect run_command("bus 'gnt -> req within 1' 'idle: state=OFF -> gnt within 0'")
      == CommandResult {
        stdout: """
          Checked 16 cycles.
          PASS  gnt -> req within 1  (1 trigger)
          PASS  idle: state=OFF -> gnt within 0  (never triggered)

          """,
      }
  })
}

test "the exit code is 1 if any property is violated" with scenarios {
  with_tool(() => {
    checked = run_command("- 'req -> gnt within 5' 'gnt -> req within 1'", input: bus)
    expect checked.exit_code == 1
    expect checked.stdout.contains("FAIL  req -> gnt within 5  (1 of 2 triggers failed)\n")
  })
}

test "one violated property makes the exit code 1, wherever it comes" with scenarios {
  var promises = List.filled_by(20, _ => "'gnt -> req within 1'")
  promises[each(0, 1, 2, 10, 19)] = "'req -> gnt within 5'"
  with_tool(() => {
    expect run_command("bus {promises.join(" ")}").exit_code == 1
  })
}
