// What the tests of the commands expect a run to come to.
import server/scenarios { CommandResult }

// The limits that a test asks for, unless it's about other ones.
pub const limits = "--false-alarm 5% --miss 10% --noticers 30%"

pub fn printed(text: Str) -> CommandResult { CommandResult { stdout: "{text}\n" } }

pub fn sheet_refused(message: Str) -> CommandResult { stopped(1, message) }

// The command line is wrong.
pub fn refused(message: Str) -> CommandResult { stopped(2, "{message} (see --help)") }

// The command line is sound, but a search gave up or a file couldn't be read.
pub fn no_answer(message: Str) -> CommandResult { stopped(2, message) }

fn stopped(exit_code: u8, message: Str) -> CommandResult {
  CommandResult { exit_code, stderr: "tasters: {message}\n" }
}
