// The keynav command. It reads the files and prints, and leaves the rest to the library.
import cli
import io
import keynav { Key, Specimen }
import printf
import system
import ./names

// Checks identification keys, and identifies specimens with them.
type Command =
  | check(key: cli.File)  // look for mistakes, loops and stranded couplets
  // list the taxa that fit, as in leaf=oval, leaf=oval,round or length=3-8cm
  | identify(key: cli.File, observations: List<Text>, Identify)

data Identify {
  suggest: Size = 3,  // how many observations to suggest
}

Command is cli.Cli
Identify is cli.Cli { suggest as "-s --suggest N" }

table Exit    | code: u8 {
  refused_key | 1
  bad_request | 2
  no_taxon    | 3
}

// Ends the run, with a line on standard error for each message.
type Failure { exit: Exit, messages: List<Text> }

fn refusal(file: cli.File, reasons: [Text]) -> Failure {
  Failure { exit: :refused_key, messages: reasons.map(reason => "{file}: {reason}") }
}

fn bad_request(take message: Text) -> Failure {
  Failure { exit: :bad_request, messages: [message] }
}

fn load(file: cli.File) -> Key {
  bytes = io.read(file.path()) catch e { fail bad_request(e.unquoted()) }
  text = bytes.utf8() else fail refusal(file, ["the key isn't UTF-8 text"])
  draft = keynav.parse(text) catch e { fail refusal(file, ["{e}"]) }
  Key.check(draft) catch flaws { fail refusal(file, flaws.describe(draft)) }
}

// Names come from the key's author, so they mustn't be able to control the terminal.
fn print(line: Str) { Console.print(printf.replace_control_chars(line)) }

fn check(file: cli.File) {
  key = load(file)
  couplets = key.draft.couplets.size.with_noun("couplet", "couplets")
  taxa = key.draft.taxa.size.with_noun("taxon", "taxa")
  print("{couplets} and {taxa}. Every couplet can be reached, and no path loops.")
}

fn observe_all(edit found: Specimen, observations: [Text]) {
  var observed = Set<Text>()
  for observation in observations {
    (before, some(list)) = observation.cut('=')
      else fail bad_request("expected CHARACTER=STATE, but got '{observation}'")
    character = names.tidy(before)
    (if names.tidy(list) == "?" {
      found.forget(character)
    } else {
      found.observe_list(character, list)
    }) catch e {
      fail bad_request("{e}")
    }

    // To keep only the last would drop the taxa that fit the first, when either may be meant.
    if not observed.add(names.identity(character)) {
      fail bad_request("'{character}' is observed twice; put commas between its possible states")
    }
  }
}

fn print_advice(found: Specimen, candidate_count: Size, limit: Size) {
  open = keynav.suggestions(found)
  useful = open.filter(suggestion => suggestion.can_narrow)
  if not useful.is_empty() {
    print("Look next at (with the candidates that each state would leave):")
    for suggestion in useful.first_items(limit) {
      outcomes = suggestion.outcomes.map(outcome => "{outcome.state} ({outcome.candidates_left})")
      unit = if suggestion.unit is some(own) { " in {own}" } else { "" }
      print("  {suggestion.character}{unit}: {outcomes.join(", ")}")
    }
  } else if candidate_count > 1 and open.size < 2 {
    // A character that can't narrow them by itself needs another to work with.
    print("No further observation can tell these apart.")
  } else if candidate_count > 1 {
    print("No one observation would narrow these, but several together may:")
    for suggestion in open.first_items(limit) { print("  {suggestion.character}") }
  }
}

fn identify(file: cli.File, observations: [Text], options: Identify) {
  key = load(file)
  var found = Specimen.new(key)
  observe_all(edit found, observations)

  taxa = found.candidates()
  dead_ends = found.dead_ends().map(number => "no choice fits at couplet {number}")
  if taxa.is_empty() {
    fail Failure { exit: :no_taxon, messages: ["no taxon fits"] + dead_ends }
  }

  print("Candidates ({taxa.size} of {key.draft.taxa.size}):")
  for taxon in taxa { print("  {taxon}") }
  for dead_end in dead_ends { print("Note: {dead_end}.") }
  if options.suggest > 0 { print_advice(found, taxa.size, options.suggest) }
}

fn run(command: Command) {
  match command {
    :check(file) => check(file)
    :identify(file, observations, options) => identify(file, observations, options)
  }
}

fn main() -> u8 {
  command = cli.read<Command>("keynav") catch e { return cli.report(e) }
  run(command) catch failure {
    for message in failure.messages { Log.line("keynav: {system.unquoted_line(message)}") }
    return failure.exit.code
  }

  0
}
