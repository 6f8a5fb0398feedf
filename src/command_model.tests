// Compares all that the command prints with the model, on generated keys.
import random
import server/scenarios { CommandResult, run_command, write_file }
import ./model { ModelKey, States, number_of }
import ./tool { failure, look_next, printed, with_tool }

// A key may have several loops, so this takes any that's real and goes round just once.
fn expect_a_real_loop(key: ModelKey, shown: Str) {
  positions = List.filled_by(key.size, at => "{number_of(at)}")
  stops =
    shown.split_text(" -> ").map(number => positions.find(number) else panic("no such couplet"))
  expect stops.size >= 2 and stops.first() == stops.last() and Set.of(stops).size == stops.size - 1
  for at in 1..stops.size { expect model.leads_to(key, stops[at - 1], stops[at]) }
}

test "check shows a generated key's flaws, by the numbers in its text" (seed: u64) with scenarios {
  var rng = random.new(seed)
  with_tool(() => {
    for _ in 0..10 {
      key = model.tangled_key(edit rng)
      write_file("k", model.text_of(key))
      checked = run_command("check k")

      var messages = List<Text>()
      for at in 1..key.size {
        if model.beyond(key, 0).has(at) { continue }
        messages.push("k: couplet {number_of(at)} can't be reached from couplet {number_of(0)}")
      }

      if List.filled_by(key.size, at => model.beyond(key, at).has(at)).has(true) {
        shown =
          checked.stderr.trim_end().cut_text("a path loops: ").1 else panic("no loop is shown")
        expect_a_real_loop(key, shown)
        messages.push("k: a path loops: {shown}")
      }

      if messages.is_empty() {
        expect checked.exit_code == 0 and checked.stdout.ends_with("and no path loops.\n")
      } else {
        expect checked == failure(1, messages.map(message => message[..]))
        expect run_command("identify k") == checked
      }
    }
  })
}

fn model_advice_lines(key: ModelKey, seen: States, limit: Size) -> List<Text> {
  open = model.model_advice(key, seen)
  useful = open.filter(suggestion => suggestion.can_narrow).map(suggestion => {
    counts = suggestion.outcomes.map(outcome => "{outcome.state} ({outcome.candidates_left})")
    "  {suggestion.character}: {counts.join(", ")}"
  })

  if limit == 0 { return [] }
  if not useful.is_empty() { return ["{look_next}"] + useful.first_items(limit) }
  if model.model_candidates(key, seen).size == 1 { return [] }
  if open.size < 2 { return ["No further observation can tell these apart."] }
  ["No one observation would narrow these, but several together may:"]
    + open.first_items(limit).map(suggestion => "  {suggestion.character}")
}

fn model_identify(key: ModelKey, seen: States, limit: Size) -> CommandResult {
  taxa = model.model_candidates(key, seen)
  dead_ends = model.model_dead_ends(key, seen).map(number => "no choice fits at couplet {number}")
  if taxa.is_empty() {
    return failure(3, ["no taxon fits"] + dead_ends.map(line => line[..]))
  }

  lines = ["Candidates ({taxa.size} of {model.model_candidates(key, States()).size}):"]
    + taxa.map(taxon => "  {taxon}")
    + dead_ends.map(line => "Note: {line}.")
    + model_advice_lines(key, seen, limit)
  printed(lines.map(line => line[..]))
}

fn typed_carelessly(edit rng: random.Rng, name: Str) -> Text {
  if rng.below(2) == 0 { name } else { " {name.upper_ascii().replace(" ", "  ")} " }
}

// Returns some observations as arguments, each after a space, and the states that they leave open.
fn random_observations(edit rng: random.Rng) -> (Text, States) {
  var arguments = "", seen = States()
  for character in model.some_of(edit rng, model.characters) {
    var states: List<Text> = ["?"]
    if rng.below(4) > 0 {
      states = model.some_of(edit rng, model.states)
      seen[character] = states
    }

    list = states.map(state => typed_carelessly(edit rng, state)).join(",")
    arguments.add(" '{typed_carelessly(edit rng, character)}={list}'")
  }

  (arguments, seen)
}

test "identify prints just what the model does, for a generated key" (seed: u64) with scenarios {
  var rng = random.new(seed)
  with_tool(() => {
    for _ in 0..10 {
      key = model.random_key(edit rng)
      write_file("k", model.text_of(key))
      limit = rng.below(4)
      (arguments, seen) = random_observations(edit rng)
      expect run_command("identify k --suggest {limit}{arguments}")
        == model_identify(key, seen, limit)
    }
  })
}

// Whether knowing everything about the specimen could leave other candidates than there are now.
fn can_be_narrowed(key: ModelKey, seen: States) -> Bool {
  var specimens: List<States> = [States()]
  for character in model.characters {
    possible = model.states.filter(state => not seen.has(character) or seen[character].has(state))
    specimens = specimens.flat_map(partial => possible.map(state => {
      var fuller = copy partial
      fuller[character] = [state]
      fuller
    }))
  }

  now = model.model_candidates(key, seen)
  specimens.any(specimen => model.model_candidates(key, specimen) != now)
}

test "what identify says of looking further is true" (seed: u64) with scenarios {
  var rng = random.new(seed)
  with_tool(() => {
    for _ in 0..20 {
      key = model.random_key(edit rng)
      write_file("k", model.text_of(key))
      (arguments, seen) = random_observations(edit rng)
      said = run_command("identify k{arguments}").stdout
      if said.contains("No further observation") { expect not can_be_narrowed(key, seen) }
      if said.contains(look_next) { expect can_be_narrowed(key, seen) }
      if said.cut_text("several together may:\n").1 is some(several) {
        expect several.lines().size >= 2
      }
    }
  })
}
