// Works out which observation would narrow the candidates most, by trying each one.

import ./candidates
import ./draft { Choice, Draft }
import ./routes { Observations, is_allowed, is_reachable, may_have }
import ./spans { Span }
import ./specimen { Specimen }

// How many candidates would be left, if a character were found to have this state.
pub data Outcome { state: Text, candidates_left: Size }

pub data Suggestion {
  character: Text,
  outcomes: List<Outcome>,  // One for each state that's still possible.
  can_narrow: Bool,         // If not, the character may still help together with others.
}

// Whether `after` says that the character has this state, and otherwise just what `before` does.
pub spec fn is_narrowed(
  after: Observations,
  before: Observations,
  character: Size,
  state: Size,
) -> Bool {
  every other: Int {
    every its_state: Int {
      may_have(after, other, its_state)
        == if other == character { its_state == state } else { may_have(before, other, its_state) }
    }
  }
}

// Whether finding that the character has this state would leave this many candidates.
pub spec fn would_leave(
  draft: Draft,
  seen: Observations,
  character: Size,
  state: Size,
  count: Int,
) -> Bool {
  opaque
  every after: Observations {
    if is_narrowed(after, seen, character, state) {
      candidates.positions(draft, after).size == count
    }
  }
}

// Whether the suggestion is about this character, and gives the right count for each open state.
pub spec fn is_right(
  draft: Draft,
  seen: Observations,
  character: Size,
  suggestion: Suggestion,
) -> Bool {
  character < draft.characters.size
    and suggestion.character == draft.characters[character].name
    and (every outcome in suggestion.outcomes {
      any state in 0..draft.characters[character].states.size {
        draft.characters[character].states[state] == outcome.state
          and may_have(seen, character, state)
          and would_leave(draft, seen, character, state, outcome.candidates_left)
      }
    })
    and (every state, name in draft.characters[character].states {
      if may_have(seen, character, state) {
        any outcome in suggestion.outcomes { outcome.state == name }
      }
    })
    and suggestion.can_narrow == any outcome in suggestion.outcomes {
      outcome.candidates_left < candidates.positions(draft, seen).size
    }
}

pub spec fn asks_about(choice: Choice, character: Int) -> Bool {
  any condition in choice.conditions { condition.character == character }
}

pub spec fn may_ask(seen: Observations, choices: [Choice], character: Int) -> Bool {
  any choice in choices { is_allowed(seen, choice) and asks_about(choice, character) }
}

// Whether an allowed choice on an open route names the character.
pub spec fn is_asked(draft: Draft, seen: Observations, character: Int) -> Bool {
  opaque
  any at in 0..draft.couplets.size {
    is_reachable(draft, seen, at) and may_ask(seen, draft.couplets[at].choices, character)
  }
}

// Whether two or more of the character's states are still open.
pub spec fn is_uncertain(draft: Draft, seen: Observations, character: Size) -> Bool {
  character < draft.characters.size and any one in 0..draft.characters[character].states.size {
    any other in 0..one {
      may_have(seen, character, one) and may_have(seen, character, other)
    }
  }
}

// Whether no state of `one` leaves more candidates than the worst state of `other` does.
pub spec fn is_no_worse(one: Suggestion, other: Suggestion) -> Bool {
  every outcome in one.outcomes {
    outcome.candidates_left == 0
      or any rival in other.outcomes { outcome.candidates_left <= rival.candidates_left }
  }
}

// Returns the uncertain characters that the specimen's open routes ask about. No other character
// can change the answer. The best comes first: it leaves the fewest candidates at worst, and then
// on average. Ties are in the order that the key declares them.
//
// This runs the key once for each possible state of each of those characters.
pub fn suggestions(found: Specimen) -> List<Suggestion> {
  claim every suggestion in result {
    any character in 0..found.key.draft.characters.size {
      is_right(found.key.draft, found.seen, character, suggestion)
    }
  }

  claim every character, declared in found.key.draft.characters {
    if is_asked(found.key.draft, found.seen, character)
        and is_uncertain(found.key.draft, found.seen, character) {
      any suggestion in result { suggestion.character == declared.name }
    }
  }

  claim every later, suggestion in result {
    every earlier in 0..later { is_no_worse(result[earlier], suggestion) }
  }

  draft = found.key.draft
  candidates_now = count_candidates(draft, found.seen)
  var all = List<Suggestion>()
  for position, is_open in asked_characters(draft, found.seen) {
    invariant every done in 0..position {
      if is_asked(draft, found.seen, done) and is_uncertain(draft, found.seen, done) {
        any suggestion in all { suggestion.character == draft.characters[done].name }
      }
    }

    states = possible_states(draft, found.seen, position)
    if not is_open or states.size < 2 { continue }

    outcomes = try_states(draft, found.seen, position, states)
    can_narrow = outcomes.any(outcome => outcome.candidates_left < candidates_now)
    suggestion = Suggestion { character: draft.characters[position].name, outcomes, can_narrow }
    prove is_right(draft, found.seen, position, suggestion)
    all.push(suggestion)
  }

  rank(edit all)
  all
}

fn rank(edit all: List<Suggestion>) {
  claim is_permutation(all, old all)
  claim every later, suggestion in all {
    every earlier in 0..later { is_no_worse(all[earlier], suggestion) }
  }

  // The sorts are stable, so the first one settles the ties of the second.
  all.sort_by(suggestion => suggestion.average())
  all.sort_by_int(suggestion => suggestion.worst())
}

fn try_states(draft: Draft, seen: Observations, character: Size, states: [Size]) -> List<Outcome> {
  proved require character < draft.characters.size
  proved require every state in states { state < draft.characters[character].states.size }
  claim result.size == states.size and every at, outcome in result {
    outcome.state == draft.characters[character].states[states[at]]
      and would_leave(draft, seen, character, states[at], outcome.candidates_left)
  }

  var trial = copy seen, outcomes = List<Outcome>()
  for done, state in states {
    invariant every other: Int { other == character or trial.get(other) == seen.get(other) }
    invariant outcomes.size == done and every at, outcome in outcomes {
      outcome.state == draft.characters[character].states[states[at]]
        and would_leave(draft, seen, character, states[at], outcome.candidates_left)
    }

    trial[character] = [Span.of_state(state)]
    candidates_left = count_candidates(draft, trial)
    proof one_trial_is_enough(draft, seen, trial, character, state)
    outcomes.push(Outcome { state: draft.characters[character].states[state], candidates_left })
  }

  outcomes
}

proof fn one_trial_is_enough(
  draft: Draft,
  seen: Observations,
  trial: Observations,
  character: Size,
  state: Size,
) {
  require is_narrowed(trial, seen, character, state)
  claim would_leave(draft, seen, character, state, candidates.positions(draft, trial).size)

  prove every after: Observations {
    if is_narrowed(after, seen, character, state) {
      candidates.positions(draft, after) == candidates.positions(draft, trial)
    }
  } by {
    candidates.same_doubt_same_candidates(draft, after, trial)
  }
}

fn Suggestion.worst(self) -> Size {
  claim every outcome in @outcomes { outcome.candidates_left <= result }
  claim result == 0 or any outcome in @outcomes { outcome.candidates_left == result }

  var worst: Size = 0
  for outcome in @outcomes { worst = max(worst, outcome.candidates_left) }
  worst
}

// A state that leaves nothing isn't counted. A specimen that the key covers won't have it, so it
// would only flatter a character that can't tell the candidates apart.
fn Suggestion.average(self) -> F64 {
  counts = @outcomes.map(outcome => Int(outcome.candidates_left)).filter(count => count > 0)
  if counts.is_empty() { 0.0 } else { F64(counts.sum()) / F64(counts.size) }
}

fn count_candidates(draft: Draft, seen: Observations) -> Size {
  claim result == candidates.positions(draft, seen).size

  candidates.flags(draft, seen).count(fits => fits)
}

// Returns a flag for each character, which is set if an allowed choice on an open route names it.
fn asked_characters(draft: Draft, seen: Observations) -> List<Bool> {
  claim result.size == draft.characters.size
  claim every character in 0..result.size { result[character] == is_asked(draft, seen, character) }

  is_reached = routes.reached(draft, seen)
  var flags = List.filled(draft.characters.size, false)
  for at, couplet in draft.couplets {
    invariant every character in 0..flags.size {
      flags[character] == any done in 0..at {
        is_reached[done] and may_ask(seen, draft.couplets[done].choices, character)
      }
    }

    if not is_reached[at] { continue }
    spec before = flags
    for done, choice in couplet.choices {
      invariant every character in 0..flags.size {
        flags[character] == (before[character] or may_ask(seen, couplet.choices[..done], character))
      }

      if routes.allows(seen, choice) { flag_characters(edit flags, choice) }
    }
  }

  flags
}

fn flag_characters(edit flags: [Bool], choice: Choice) {
  proved require every condition in choice.conditions { 0 <= condition.character < flags.size }
  claim every character in 0..flags.size {
    flags[character] == ((old flags)[character] or asks_about(choice, character))
  }

  for condition in choice.conditions { flags[condition.character] = true }
}

fn possible_states(draft: Draft, seen: Observations, character: Size) -> List<Size> {
  proved require character < draft.characters.size
  claim every state: Size {
    result.has(state)
      == (state < draft.characters[character].states.size and may_have(seen, character, state))
  }

  claim if is_uncertain(draft, seen, character) { result.size >= 2 }

  all = List.filled_by(draft.characters[character].states.size, state => Size(state))
  observed = seen.get(character) else return all
  all.filter(state => observed.any(span => span.has(state)))
}
