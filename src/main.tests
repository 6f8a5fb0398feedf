// These tests run the real main on a simulated machine.
import random
import server/scenarios { CommandResult, run_command, start_command, write_file }
import ./model { ModelKey, States, number_of }
import ./tool { failure, look_next, needs_quotes, printed, with_tool }

test "check passes a sound key" with scenarios {
  with_tool(() => {
    expect run_command("check trees.key") == CommandResult {
      stdout: "8 couplets and 11 taxa. Every couplet can be reached, and no path loops.\n",
    }
  })
}

test "check shows the stranded couplets and the loop" with scenarios {
  with_tool(() => {
    expect run_command("check flawed.key") == failure(1, [
      "flawed.key: couplet 4 can't be reached from couplet 1",
      "flawed.key: a path loops: 2 -> 3 -> 2",
    ])
  })
}

// A key may have several loops, so this takes any that's real and goes round just once.
fn expect_a_real_loop(key: ModelKey, shown: Str) {
  positions = List.filled_by(key.size, at => "{number_of(at)}")
  stops =
    shown.split_text(" -> ").map(number => positions.find(number) else panic("no such couplet"))
  expect stops.size >= 2 and stops.first() == stops.last() and Set.of(stops).size == stops.size - 1
  for at in 1..stops.size { expect model.leads_to(key, stops[at - 1], stops[at]) }
}

test "check shows a generated key's flaws, by the numbers in its text" (seed: u64) with scenarios {
  var rng = random.new(seed)
  with_tool(() => {
    for _ in 0..10 {
      key = model.tangled_key(edit rng)
      write_file("k", model.text_of(key))
      checked = run_command("check k")

      var messages = List<Text>()
      for at in 1..key.size {
        if model.beyond(key, 0).has(at) { continue }
        messages.push("k: couplet {number_of(at)} can't be reached from couplet {number_of(0)}")
      }

      if List.filled_by(key.size, at => model.beyond(key, at).has(at)).has(true) {
        shown =
          checked.stderr.trim_end().cut_text("a path loops: ").1 else panic("no loop is shown")
        expect_a_real_loop(key, shown)
        messages.push("k: a path loops: {shown}")
      }

      if messages.is_empty() {
        expect checked.exit_code == 0 and checked.stdout.ends_with("and no path loops.\n")
      } else {
        expect checked == failure(1, messages.map(message => message[..]))
        expect run_command("identify k") == checked
      }
    }
  })
}

test "a file that isn't a key is refused, and one that's missing is a bad request" with scenarios {
  with_tool(() => {
    write_file("short.key", "\n1. a = x -> Jay\n")
    write_file("latin.key", [u8(0xe9)])
    expect run_command("check short.key")
      == failure(1, ["short.key: line 2: couplet 1 needs two or more choices"])
    expect run_command("check latin.key") == failure(1, ["latin.key: the key isn't UTF-8 text"])
    expect run_command("check x") == failure(2, ["x: no such file or folder"])
  })
}

test "each choice is judged by itself, even if a path asks about color twice" with scenarios {
  with_tool(() => {
    write_file(
      "k",
      """
        character color: red, blue
        1. color = red -> 2
           color = blue -> Jay
        2. color = red -> Robin
           color = blue -> Bluebird
        """,
    )
    expect run_command("identify k --suggest 0")
      == printed(["Candidates (3 of 3):", "  Jay", "  Robin", "  Bluebird"])
  })
}

test "identify lists the taxa that fit known, narrowed and unknown characters" with scenarios {
  with_tool(() => {
    expect run_command("identify trees.key foliage=needles needles=paired").stdout
      == "Candidates (1 of 11):\n  Scots pine\n"
    expect run_command("identify trees.key -s 0 foliage=needles needles=tufted,single").stdout
      == "Candidates (2 of 11):\n  Yew\n  Larch\n"
    expect run_command("identify trees.key -s 0 foliage=needles needles=?").stdout
      == "Candidates (3 of 11):\n  Yew\n  Scots pine\n  Larch\n"
  })
}

test "identify says where the specimen fits no choice" with scenarios {
  with_tool(() => {
    odd_tree = "identify trees.key foliage=broad arrangement=opposite margin=smooth"
    expect run_command("{odd_tree} leaf=simple")
      == failure(3, ["no taxon fits", "no choice fits at couplet 6"])
    expect run_command("{odd_tree} 'leaflets=in rows'") == printed([
      "Candidates (1 of 11):",
      "  Ash",
      "Note: no choice fits at couplet 6.",
      look_next,
      "  leaf: simple (0), compound (1)",
    ])
  })
}

test "identify suggests the best observations, up to the limit" with scenarios {
  with_tool(() => {
    expect run_command(
      "identify trees.key --suggest 2 foliage=broad leaf=simple margin=lobed,smooth"
    )
      == printed([
        "Candidates (4 of 11):",
        "  Sycamore",
        "  Oak",
        "  Holly",
        "  Beech",
        look_next,
        "  margin: smooth (2), lobed (2)",
        "  arrangement: opposite (1), alternate (3)",
      ])
  })
}

test "identify says when no one observation would help" with scenarios {
  with_tool(() => {
    write_file(
      "k",
      """
        character sex: male, female
        character color: dark, pale
        1. sex = male; color = dark -> Ruff
           sex = female; color = pale -> Ruff
           sex = male; color = pale -> Phalarope
           sex = female -> Phalarope
        """,
    )
    both = ["Candidates (2 of 2):", "  Ruff", "  Phalarope"]
    expect run_command("identify k sex=female color=pale")
      == printed(both + ["No further observation can tell these apart."])
    write_file(
      "k",
      """
        character sex: male, female
        character color: dark, pale
        1. sex = male; color = dark -> Ruff
           sex = female; color = pale -> Ruff
           sex = male; color = pale -> Phalarope
           sex = female; color = dark -> Phalarope
        """,
    )
    expect run_command("identify k") == printed(
      both
        + ["No one observation would narrow these, but several together may:", "  sex", "  color"]
    )
  })
}

test "identify doesn't suggest a last open character that can't help" with scenarios {
  with_tool(() => {
    write_file(
      "k",
      """
        character sex: male, female
        1. sex = male, female -> Marsh tit
           sex = male, female -> Willow tit
        """,
    )
    expect run_command("identify k") == printed([
      "Candidates (2 of 2):",
      "  Marsh tit",
      "  Willow tit",
      "No further observation can tell these apart.",
    ])
  })
}

fn model_advice_lines(key: ModelKey, seen: States, limit: Size) -> List<Text> {
  open = model.model_advice(key, seen)
  useful = open.filter(suggestion => suggestion.can_narrow).map(suggestion => {
    counts = suggestion.outcomes.map(outcome => "{outcome.state} ({outcome.candidates_left})")
    "  {suggestion.character}: {counts.join(", ")}"
  })

  if limit == 0 { return [] }
  if not useful.is_empty() { return ["{look_next}"] + useful.first_items(limit) }
  if model.model_candidates(key, seen).size == 1 { return [] }
  if open.size < 2 { return ["No further observation can tell these apart."] }
  ["No one observation would narrow these, but several together may:"]
    + open.first_items(limit).map(suggestion => "  {suggestion.character}")
}

fn model_identify(key: ModelKey, seen: States, limit: Size) -> CommandResult {
  taxa = model.model_candidates(key, seen)
  dead_ends = model.model_dead_ends(key, seen).map(number => "no choice fits at couplet {number}")
  if taxa.is_empty() {
    return failure(3, ["no taxon fits"] + dead_ends.map(line => line[..]))
  }

  lines = ["Candidates ({taxa.size} of {model.model_candidates(key, States()).size}):"]
    + taxa.map(taxon => "  {taxon}")
    + dead_ends.map(line => "Note: {line}.")
    + model_advice_lines(key, seen, limit)
  printed(lines.map(line => line[..]))
}

fn typed_carelessly(edit rng: random.Rng, name: Str) -> Text {
  if rng.below(2) == 0 { name } else { " {name.upper_ascii().replace(" ", "  ")} " }
}

// Returns some observations as arguments, each after a space, and the states that they leave open.
fn random_observations(edit rng: random.Rng) -> (Text, States) {
  var arguments = "", seen = States()
  for character in model.some_of(edit rng, model.characters) {
    var states: List<Text> = ["?"]
    if rng.below(4) > 0 {
      states = model.some_of(edit rng, model.states)
      seen[character] = states
    }

    list = states.map(state => typed_carelessly(edit rng, state)).join(",")
    arguments.add(" '{typed_carelessly(edit rng, character)}={list}'")
  }

  (arguments, seen)
}

test "identify prints just what the model does, for a generated key" (seed: u64) with scenarios {
  var rng = random.new(seed)
  with_tool(() => {
    for _ in 0..10 {
      key = model.random_key(edit rng)
      write_file("k", model.text_of(key))
      limit = rng.below(4)
      (arguments, seen) = random_observations(edit rng)
      expect run_command("identify k --suggest {limit}{arguments}")
        == model_identify(key, seen, limit)
    }
  })
}

// Whether knowing everything about the specimen could leave other candidates than there are now.
fn can_be_narrowed(key: ModelKey, seen: States) -> Bool {
  var specimens: List<States> = [States()]
  for character in model.characters {
    possible = model.states.filter(state => not seen.has(character) or seen[character].has(state))
    specimens = specimens.flat_map(partial => possible.map(state => {
      var fuller = copy partial
      fuller[character] = [state]
      fuller
    }))
  }

  now = model.model_candidates(key, seen)
  specimens.any(specimen => model.model_candidates(key, specimen) != now)
}

test "what identify says of looking further is true" (seed: u64) with scenarios {
  var rng = random.new(seed)
  with_tool(() => {
    for _ in 0..20 {
      key = model.random_key(edit rng)
      write_file("k", model.text_of(key))
      (arguments, seen) = random_observations(edit rng)
      said = run_command("identify k{arguments}").stdout
      if said.contains("No further observation") { expect not can_be_narrowed(key, seen) }
      if said.contains(look_next) { expect can_be_narrowed(key, seen) }
      if said.cut_text("several together may:\n").1 is some(several) {
        expect several.lines().size >= 2
      }
    }
  })
}

test "identify won't use a flawed key, even if the specimen would miss the flaws" with scenarios {
  with_tool(() => {
    expect run_command("identify flawed.key legs=eight") == run_command("check flawed.key")
  })
}

table Mistake     | observations: Str    | message: Str {
  no_state        | "leaf"               | "expected CHARACTER=STATE, but got 'leaf'"
  blank_state     | "leaf="              | "'' isn't a state of 'leaf', which may be simple, compound"
  wrong_state     | "leaf=simple,?"      | "'?' isn't a state of 'leaf', which may be simple, compound"
  wrong_character | "laef=simple"        | "the key has no character 'laef'"
  wrong_unknown   | "laef=?"             | "the key has no character 'laef'"
  repeated        | "leaf=simple Leaf=?" | "'Leaf' is observed twice; put commas between its possible states"
}

test "a mistaken observation is refused" with scenarios {
  mistake = each(Mistake.all)
  with_tool(() => {
    expect run_command("identify trees.key {mistake.observations}") == failure(2, [mistake.message])
  })
}

test "a key can't send escapes to the terminal" with scenarios {
  with_tool(() => {
    write_file("k", "character a: x, y\n1. a = x -> \u{1b}[2J\na = y -> Jay")
    expect run_command("check k") == needs_quotes(2, "\\x1b[2J")
    write_file("k", "character a: x, y\n1. a = x -> \"\u{1b}[2J\"\na = y -> Jay")
    expect run_command("identify k a=x").stdout == "Candidates (1 of 2):\n  \u{fffd}[2J\n"

    // Nor can it by a suggestion, or by a message about an observation or about the key.
    write_file(
      "k",
      "character a\u{1b}: x\u{1b}, y\n1. a\u{1b} = x\u{1b} -> Tit\na\u{1b} = y -> Jay",
    )
    expect run_command("identify k").stdout.ends_with("  a\u{fffd}: x\u{fffd} (1), y (1)\n")
    write_file("k", "character a: x\u{1b}, y\n1. a = y -> Tit\na = y -> Jay")
    expect run_command("identify k a=z")
      == failure(2, ["'z' isn't a state of 'a', which may be x\\x1b, y"])
    write_file("k", "character a: x\u{1b}, x\u{1b}")
    expect run_command("check k") == failure(1, ["k: line 1: the state 'x\\x1b' is declared twice"])
  })
}

test "a reader that goes away ends the tool with 141" with scenarios {
  with_tool(() => {
    process = start_command("check trees.key")
    process.close_output()
    expect process.wait_for_exit(1m) == 141
  })
}
