// The ways that the command can end without a verdict.
import ./syntax { Mistake }

const bad_input = 2
const report_lost = 3

// Stops the command with this exit code and message, which can't be mistaken for a verdict.
pub type Stop { pub readonly exit_code: u8, pub readonly message: Text }
  claim @exit_code == 2 or @exit_code == 3

pub fn Stop.for_bad_input(take message: Text) -> Stop { Stop { exit_code: bad_input, message } }

pub fn Stop.for_lost_report(take message: Text) -> Stop { Stop { exit_code: report_lost, message } }

// The source is the file, the property or the option that has the mistake.
pub fn refusal(source: Str, mistake: Mistake) -> Stop {
  line = if mistake.line_number is some(number) { ":{number}" } else { "" }
  Stop.for_bad_input("{source}{line}: {mistake.message}")
}
