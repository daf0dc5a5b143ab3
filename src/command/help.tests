// What --help says.
import server/scenarios { run_command }
import ./machine { with_tool }

test "the help describes every form of a property, and warns about rose" with scenarios {
  part = each(
    "within N [unless CONDITION]",
    "&& binds tighter",
    "SIGNAL!=VALUE",
    "rose(TEST)",
    "fell(TEST)",
    "A value is unknown when every character of it is x, X, z or Z",
    "rose(req) sees back-to-back requests as one if req never drops",
  )
  with_tool(() => {
    expect run_command("--help").stdout.words().list().join(" ").contains(part)
  })
}

test "the help describes --must-trigger" with scenarios {
  with_tool(() => {
    help = run_command("--help").stdout.words().list().join(" ")
    expect help.contains(
      "--must-trigger fail any property whose trigger is true in no cycle, or is always cancelled"
    )
  })
}

test "the help describes --from and --to" with scenarios {
  part = each(
    "--from A check only the triggers at cycle A or later",
    "--to B check only the triggers at cycle B or earlier",
    "a response after --to counts",
  )
  with_tool(() => {
    expect run_command("--help").stdout.words().list().join(" ").contains(part)
  })
}

test "the help says that only --file and --show can be repeated" with scenarios {
  with_tool(() => {
    help = run_command("--help")
    expect (help.exit_code, help.stderr) == (0, "")
    repeatable = help.stdout.lines().filter(line => line.contains("can be repeated"))
    expect repeatable.map(line => line.trim()[..2]) == ["-f", "-s"]
  })
}
