// Helpers for the tests in this folder, which run the real main on a simulated machine.
import server/scenarios { CommandResult }
import ../main

pub const bus = """
  # The request at cycle 2 is granted late, and the one at cycle 8 never is.
  req    0*2 1 0*5 1 0*7
  gnt    0*7 1 0*8
  state  IDLE*3 WAIT*4 RUN IDLE WAIT*7
  """

pub fn with_tool(scene: fn()) {
  scenarios.run(main.main, autostart: false, files: [("bus", bus), ("bad", "a 1\nb 1*\n")], scene)
}

pub fn refused(message: Str) -> CommandResult {
  CommandResult { exit_code: 2, stderr: "monitor: {message}\n" }
}
