// The keynav command. It reads the files and prints, and leaves the rest to the library.
import cli
import io
import printf
import system
import ./key { Key }
import ./key_file

// Checks identification keys.
type Command =
  | check(key: cli.File)  // look for mistakes, loops and stranded couplets

Command is cli.Cli

table Exit    | code: u8 {
  refused_key | 1
  bad_request | 2
}

// Ends the run, with a line on standard error for each message.
type Failure { exit: Exit, messages: List<Text> }

fn refusal(file: cli.File, reasons: [Text]) -> Failure {
  Failure { exit: :refused_key, messages: reasons.map(reason => "{file}: {reason}") }
}

fn load(file: cli.File) -> Key {
  bytes = io.read(file.path()) catch e {
    fail Failure { exit: :bad_request, messages: [e.unquoted()] }
  }

  text = bytes.utf8() else fail refusal(file, ["the key isn't UTF-8 text"])
  draft = key_file.parse(text) catch e { fail refusal(file, ["{e}"]) }
  Key.check(draft) catch flaws { fail refusal(file, flaws.describe(draft)) }
}

// Names come from the key's author, so they mustn't be able to control the terminal.
fn print(line: Str) { Console.print(printf.replace_control_chars(line)) }

fn check(file: cli.File) {
  key = load(file)
  couplets = key.draft.couplets.size.with_noun("couplet", "couplets")
  taxa = key.draft.taxa.size.with_noun("taxon", "taxa")
  print("{couplets} and {taxa}. Every couplet can be reached, and no path loops.")
}

fn run(command: Command) {
  match command {
    :check(file) => check(file)
  }
}

fn main() -> u8 {
  command = cli.read<Command>("keynav") catch e { return cli.report(e) }
  run(command) catch failure {
    for message in failure.messages { Log.line("keynav: {system.unquoted_line(message)}") }
    return failure.exit.code
  }

  0
}
