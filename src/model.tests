// Compares the library with a model that's written from the spec, and calls none of its code. Keys
// are generated as plain values, and reach the library as text, so the parser and the lookup of
// names are covered too. It's imported by name, so these tests only see what its users can.
import keynav { Key, Outcome, Specimen, Suggestion }
import random
import ./samples { key_of }

// With so few of each, routes often meet, and ask about a character again.
pub const characters: List<Text> = ["color", "leaf shape", "size"]
pub const states: List<Text> = ["one", "two", "three"]
const taxa: List<Text> = ["Ash", "Beech", "Elm", "Holly", "Oak"]

// The states that each character may have, or that a choice accepts.
pub type States = Map<Text, List<Text>>
pub type ModelLead = couplet(Int) | taxon(Text)
pub data ModelChoice { accepts: States, lead: ModelLead }

// The choices of each couplet. Couplet 0 is the start.
pub type ModelKey = List<List<ModelChoice>>

// Picks one item or more, in any order.
pub fn some_of(edit rng: random.Rng, items: [Text]) -> List<Text> {
  var picked = copy items
  rng.shuffle(edit picked)
  picked.truncate(1 + rng.below(picked.size))
  picked
}

fn random_states(edit rng: random.Rng) -> States {
  var chosen = States()
  for character in some_of(edit rng, characters) { chosen[character] = some_of(edit rng, states) }
  chosen
}

// Each couplet leads to the next, so none is stranded, and only leads forward, so none loops.
pub fn random_key(edit rng: random.Rng) -> ModelKey {
  count = 1 + rng.below(6)
  var key = ModelKey()
  for at in 0..count {
    var choices = List<ModelChoice>()
    later = count - at - 1
    for nth in 0..2 + rng.below(3) {
      lead: ModelLead = if later > 0 and nth == 0 {
        :couplet(at + 1)
      } else if later > 0 and rng.below(3) == 0 {
        :couplet(at + 1 + rng.below(later))
      } else {
        :taxon(taxa[rng.below(taxa.size)])
      }

      choices.push(ModelChoice { accepts: random_states(edit rng), lead })
    }

    rng.shuffle(edit choices)
    key.push(choices)
  }

  key
}

// Redirects some of a sound key's leads, which may strand couplets, make loops, or do neither.
pub fn tangled_key(edit rng: random.Rng) -> ModelKey {
  var key = random_key(edit rng)
  for _ in 0..1 + rng.below(2 * key.size) {
    at = rng.below(key.size)
    nth = rng.below(key[at].size)
    key[at][nth].lead = if rng.below(3) == 0 {
      :couplet(rng.below(key.size))
    } else {
      :taxon("Oak")
    }
  }

  key
}

pub fn leads_to(key: ModelKey, from: Int, to: Int) -> Bool {
  key[from].any(choice => choice.lead == :couplet(to))
}

// The couplets that one or more leads get to from this one.
pub fn beyond(key: ModelKey, from: Int) -> Set<Int> {
  var found = Set<Int>()
  for _ in 0..key.size {
    for via in 0..key.size {
      for to in 0..key.size {
        if (via == from or found.has(via)) and leads_to(key, via, to) { _ = found.add(to) }
      }
    }
  }

  found
}

// The couplets are numbered downward, so that a number can't pass for a position.
pub fn number_of(couplet: Int) -> Int { 50 - couplet }

pub fn text_of(key: ModelKey) -> Text {
  var text = characters.map(name => "character {name}: {states.join(", ")}\n").join("")
  for at, choices in key {
    text.add("{number_of(at)}. ")
    for choice in choices {
      conditions = choice.accepts.map((name, accepted) => "{name} = {accepted.join(", ")}")
      lead = match choice.lead {
        :couplet(next) => "{number_of(next)}"
        :taxon(name) => name
      }

      text.add("{conditions.join("; ")} -> {lead}\n")
    }
  }

  text
}

// The lines of a generated key, with some blank lines and comments among them.
pub fn key_lines(edit rng: random.Rng) -> List<Text> {
  var lines = List<Text>()
  for line in text_of(tangled_key(edit rng)).lines() {
    if rng.below(5) == 0 {
      lines.push(["", " \t", "  # 7. size = ten -> 8"][rng.below(3)])
    }

    lines.push(line)
  }

  lines
}

pub data Answer {
  taxa: Set<Text> = Set(),
  dead_ends: Set<Int> = Set(),
  asked: Set<Text> = Set(),
  taken: List<ModelChoice> = [],
}

// Follows every allowed choice, one path at a time.
fn follow(key: ModelKey, seen: States, at: Int, edit answer: Answer) {
  allowed = key[at].filter(choice => choice.accepts.all((name, accepted) => {
    not seen.has(name) or accepted.any(state => seen[name].has(state))
  }))

  if allowed.is_empty() { _ = answer.dead_ends.add(number_of(at)) }
  for choice in allowed {
    answer.asked.extend(choice.accepts.keys())
    answer.taken.push(choice)
    match choice.lead {
      :couplet(next) => follow(key, seen, next, edit answer)
      :taxon(name) => { _ = answer.taxa.add(name) }
    }
  }
}

pub fn model_answer(key: ModelKey, seen: States) -> Answer {
  var answer = Answer {}
  follow(key, seen, 0, edit answer)
  answer
}

// They're in the order that the key's text first names them.
pub fn model_candidates(key: ModelKey, seen: States) -> List<Text> {
  fitting = model_answer(key, seen).taxa
  var listed = List<Text>()
  for choices in key {
    for choice in choices {
      if choice.lead is :taxon(name) and fitting.has(name) { _ = listed.push_unique(name) }
    }
  }

  listed
}

// They're in the order of the key's text, where the numbers go downward.
pub fn model_dead_ends(key: ModelKey, seen: States) -> List<Int> {
  model_answer(key, seen).dead_ends.keys().sorted().reversed()
}

// Compares the worst cases, and then the averages as exact fractions.
fn is_better(one: Suggestion, other: Suggestion) -> Bool {
  a = one.outcomes.map(outcome => Int(outcome.candidates_left)).filter(count => count > 0)
  b = other.outcomes.map(outcome => Int(outcome.candidates_left)).filter(count => count > 0)
  (a.max() else 0, a.sum() * b.size) < (b.max() else 0, b.sum() * a.size)
}

// What each of a character's open states or bands would leave.
pub data Tried { character: Text, outcomes: List<Outcome>, unit: Text? = none }

// Picks the characters to suggest, and ranks them. They're given in the order that they're
// declared.
pub fn ranked_advice(now: Answer, all: [Tried]) -> List<Suggestion> {
  var ranked = List<Suggestion>()
  for tried in all {
    Tried { character, outcomes, unit } = tried
    can_narrow = outcomes.any(outcome => outcome.candidates_left < now.taxa.size)
    if not now.asked.has(character) or outcomes.size < 2 {
      expect not can_narrow
      continue
    }

    // It goes after those that it ties with, which were declared before it.
    suggestion = Suggestion { character, outcomes, can_narrow, unit }
    place = ranked.find_where(other => is_better(suggestion, other)) else ranked.size
    ranked.insert(place, suggestion)
  }

  ranked
}

pub fn with_values(seen: States, name: Str, values: [Text]) -> States {
  var changed = copy seen
  changed[name] = copy values
  changed
}

pub fn model_advice(key: ModelKey, seen: States) -> List<Suggestion> {
  all = characters.map(character => {
    possible = states.filter(state => not seen.has(character) or seen[character].has(state))
    outcomes = possible.map(state => {
      surer = with_values(seen, character, [state])
      Outcome { state, candidates_left: model_answer(key, surer).taxa.size }
    })

    Tried { character, outcomes }
  })

  ranked_advice(model_answer(key, seen), all)
}

// The values that an observation leaves open in the model, and how they're typed for the library.
pub data Observed { values: List<Text>, typed: List<Text> }

// Observes and forgets these characters at random, in both the library and the model, and compares
// the two before each step.
pub fn observe_and_forget(
  edit rng: random.Rng,
  key: Key,
  names: [Text],
  pick: fn(edit random.Rng, Str) -> Observed,
  compare: fn(Specimen, States),
) {
  var found = Specimen.new(key), seen = States()
  for _ in 0..8 {
    compare(found, seen)

    name = names[rng.below(names.size)]
    if rng.below(4) == 0 {
      found.forget(name)
      _ = seen.swap_remove(name)
    } else {
      observed = pick(edit rng, name)
      found.observe(name, observed.typed)
      seen[name] = observed.values
    }
  }
}

fn pick_states(edit rng: random.Rng, _character: Str) -> Observed {
  values = some_of(edit rng, states)
  Observed { values, typed: values }
}

test "candidates, dead ends and advice match the model, as observations come and go" (seed: u64) {
  var rng = random.new(seed)
  plain = random_key(edit rng)
  observe_and_forget(edit rng, key_of(text_of(plain)), characters, pick_states, (found, seen) => {
    expect found.candidates() == model_candidates(plain, seen)
    expect found.dead_ends() == model_dead_ends(plain, seen)
    expect keynav.suggestions(found) == model_advice(plain, seen)
  })
}
