// Runs the real command on a simulated machine, for the tests in this folder and in main.tests.
import server/scenarios { CommandResult, run_command }
import ../main
import ./workshop { Drawing }

// An everyday box.
pub const tray = "120x80x40 -t 3 -k 0.15"

// Plays a scene on a new machine, whose only file is old.svg.
pub fn with_tool(scene: fn()) {
  scenarios.run(main.main, autostart: false, files: [("old.svg", "an earlier drawing")], scene)
}

// Runs a command that has to succeed, on a machine of its own.
pub fn run(command: Str) -> CommandResult {
  var result = CommandResult {}
  with_tool(() => result = run_command(command))
  expect result.exit_code == 0
  result
}

pub fn draw(command: Str) -> Drawing { workshop.read_drawing(run(command).stdout) }

pub fn refusal(exit_code: u8, message: Str) -> CommandResult {
  CommandResult { exit_code, stderr: "fingerbox: {message}\n" }
}

// Each part's name by its letter, from the list on standard error.
pub fn listed_parts(stderr: Str) -> Map<Text, Text> {
  var parts = Map<Text, Text>()
  for line in stderr.lines() {
    if line.cut_text("  ") is (letter, some(name)) { parts[letter] = name }
  }

  parts
}
