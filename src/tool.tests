// Helpers for tests that run the real main on a simulated machine.
import server/scenarios { CommandResult, write_file }
import ./main
import ./samples { flawed, trees, willows }

pub fn with_tool(scene: fn()) {
  scenarios.run(main.main, autostart: false, () => {
    write_file("trees.key", trees)
    write_file("flawed.key", flawed)
    write_file("willows.key", willows)
    scene()
  })
}

pub const look_next = "Look next at (with the candidates that each state would leave):"

pub fn printed(lines: [Str]) -> CommandResult {
  CommandResult { stdout: lines.map(line => "{line}\n").join("") }
}

pub fn failure(exit_code: u8, messages: [Str]) -> CommandResult {
  CommandResult { exit_code, stderr: messages.map(message => "keynav: {message}\n").join("") }
}

// How the key in the file k is refused, if this lead should be in quotes.
pub fn needs_quotes(line: Int, lead: Str) -> CommandResult {
  failure(1, [
    "k: line {line}: '{lead}' isn't a couplet number; if it's a taxon, put it in double quotes",
  ])
}
