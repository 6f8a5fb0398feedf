// What the key may still ask of a specimen, by the choices that it may get to and take.

import ../candidates
import ../draft { Choice, Condition, Draft }
import ../routes { Observations, accepts, is_allowed, is_reachable }

pub spec fn asks_about(choice: Choice, character: Int) -> Bool {
  any condition in choice.conditions { condition.character == character }
}

pub spec fn may_ask(draft: Draft, seen: Observations, choices: [Choice], character: Int) -> Bool {
  any choice in choices {
    is_allowed(draft, seen, choice) and asks_about(choice, character)
  }
}

// Whether an allowed choice on an open route names the character.
pub spec fn is_asked(draft: Draft, seen: Observations, character: Int) -> Bool {
  opaque
  any at in 0..draft.couplets.size {
    is_reachable(draft, seen, at) and may_ask(draft, seen, draft.couplets[at].choices, character)
  }
}

// Whether the condition is part of a choice that the specimen may still get to and take.
pub spec fn is_pending(draft: Draft, seen: Observations, condition: Condition) -> Bool {
  opaque
  any at in 0..draft.couplets.size {
    is_reachable(draft, seen, at) and any choice in draft.couplets[at].choices {
      is_allowed(draft, seen, choice) and choice.conditions.has(condition)
    }
  }
}

// Whether two values of the character fit the same choices, of those that are still open.
pub spec fn are_alike(
  draft: Draft,
  seen: Observations,
  character: Size,
  one: Int,
  other: Int,
) -> Bool {
  every condition: Condition {
    if is_pending(draft, seen, condition) and condition.character == character {
      accepts(draft, condition, one) == accepts(draft, condition, other)
    }
  }
}

// Returns a flag for each character, which is set if an allowed choice on an open route names it.
pub fn asked_characters(draft: Draft, seen: Observations) -> List<Bool> {
  claim result.size == draft.characters.size
  claim every character in 0..result.size { result[character] == is_asked(draft, seen, character) }

  is_reached = routes.reached(draft, seen)
  var flags = List.filled(draft.characters.size, false)
  for at, couplet in draft.couplets {
    // The flags are right for the couplets that are done.
    invariant every character in 0..flags.size {
      flags[character] == any done in 0..at {
        is_reached[done] and may_ask(draft, seen, draft.couplets[done].choices, character)
      }
    }

    if not is_reached[at] { continue }
    spec before = flags
    for done, choice in couplet.choices {
      invariant every character in 0..flags.size {
        flags[character]
          == (before[character] or may_ask(draft, seen, couplet.choices[..done], character))
      }

      if routes.allows(draft, seen, choice) { flag_characters(edit flags, choice) }
    }
  }

  flags
}

fn flag_characters(edit flags: [Bool], choice: Choice) {
  proved require every condition in choice.conditions { 0 <= condition.character < flags.size }
  claim every character in 0..flags.size {
    flags[character] == ((old flags)[character] or asks_about(choice, character))
  }

  for condition in choice.conditions { flags[condition.character] = true }
}

// Returns what the allowed choices on open routes ask of the character.
pub fn pending_conditions(draft: Draft, seen: Observations, character: Size) -> List<Condition> {
  claim every condition in result {
    condition.character == character and is_pending(draft, seen, condition)
  }

  claim every condition: Condition {
    if condition.character == character and is_pending(draft, seen, condition) {
      result.has(condition)
    }
  }

  is_reached = routes.reached(draft, seen)
  var pending = List<Condition>()
  for at, couplet in draft.couplets {
    if not is_reached[at] { continue }
    spec before = pending
    for choice in couplet.choices {
      invariant every condition in before { pending.has(condition) }

      if routes.allows(draft, seen, choice) {
        pending.append(choice.conditions.filter(condition => condition.character == character))
      }
    }
  }

  pending
}

pub proof fn open_choices_are_pending(draft: Draft, seen: Observations) {
  claim every at, couplet in draft.couplets {
    every choice in couplet.choices {
      if is_reachable(draft, seen, at) and is_allowed(draft, seen, choice) {
        every condition in choice.conditions { is_pending(draft, seen, condition) }
      }
    }
  }
}

pub proof fn pending_conditions_keep_candidates(
  draft: Draft,
  one: Observations,
  other: Observations,
) {
  require every condition: Condition {
    if is_pending(draft, Map(), condition) and routes.is_open(draft, one, condition) {
      routes.is_open(draft, other, condition)
    }
  }

  claim every taxon in 0..draft.taxa.size {
    if candidates.is_candidate(draft, one, taxon) { candidates.is_candidate(draft, other, taxon) }
  }

  candidates.doubt_keeps_routes(draft, one, Map())
  open_choices_are_pending(draft, Map())
  candidates.open_choices_keep_candidates(draft, one, other)
}
