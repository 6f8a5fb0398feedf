// What the key may still ask of a specimen, by the choices that it may get to and take.

import ../candidates
import ../draft { Choice, Condition, Draft }
import ../routes { Observations, accepts, is_allowed, is_reachable }

pub spec fn asks_about(choice: Choice, character: Int) -> Bool {
  any condition in choice.conditions { condition.character == character }
}

pub spec fn may_ask(draft: Draft, seen: Observations, choices: [Choice], character: Int) -> Bool {
  any choice in choices {
    is_allowed(draft, seen, choice) and asks_about(choice, character)
  }
}

// Whether an allowed choice on an open route names the character.
pub spec fn is_asked(draft: Draft, seen: Observations, character: Int) -> Bool {
  opaque
  any at in 0..draft.couplets.size {
    is_reachable(draft, seen, at) and may_ask(draft, seen, draft.couplets[at].choices, character)
  }
}

// Whether the condition is part of a choice that the specimen may still get to and take.
pub spec fn is_pending(draft: Draft, seen: Observations, condition: Condition) -> Bool {
  opaque
  any at in 0..draft.couplets.size {
    is_reachable(draft, seen, at) and any choice in draft.couplets[at].choices {
      is_allowed(draft, seen, choice) and choice.conditions.has(condition)
    }
  }
}

// Whether these are just the pending conditions that are about the character.
pub spec fn are_pending(
  draft: Draft,
  seen: Observations,
  character: Int,
  conditions: [read Condition],
) -> Bool {
  every condition: Condition {
    conditions.has(condition)
      == (condition.character == character and is_pending(draft, seen, condition))
  }
}

// Whether two values of the character fit the same choices, of those that are still open.
pub spec fn are_alike(
  draft: Draft,
  seen: Observations,
  character: Size,
  one: Int,
  other: Int,
) -> Bool {
  every condition: Condition {
    if is_pending(draft, seen, condition) and condition.character == character {
      accepts(draft, condition, one) == accepts(draft, condition, other)
    }
  }
}

// Lists each character's pending conditions. The draft has been pruned, so all of its choices are
// allowed.
pub fn by_character(pruned: Draft) -> List<List<read Condition>> {
  claim result.size == pruned.characters.size
  claim every character, conditions in result { are_pending(pruned, Map(), character, conditions) }

  is_reached = routes.reached(pruned, Map())
  var lists = List.filled(pruned.characters.size, List<read Condition>())
  for at, couplet in pruned.couplets {
    invariant every character, list in lists {
      every one: Condition {
        list.has(one)
          == (one.character == character and any done in 0..at {
            is_reached[done]
              and any choice in pruned.couplets[done].choices { choice.conditions.has(one) }
          })
      }
    }

    if is_reached[at] { add_conditions(edit lists, couplet.choices) }
  }

  proof routes.unknown_allows_all(pruned)
  lists
}

// Whether each character's list has gained just those of the conditions that are about it.
spec fn have_gained(
  lists: [List<read Condition>],
  before: [List<read Condition>],
  conditions: [Condition],
) -> Bool {
  lists.size == before.size and every character, list in lists {
    every one: Condition {
      list.has(one)
        == (before[character].has(one) or (one.character == character and conditions.has(one)))
    }
  }
}

fn add_conditions(edit lists: [List<read Condition>], choices: [Choice]) {
  from choices

  proved require every choice in choices {
    every condition in choice.conditions { 0 <= condition.character < lists.size }
  }

  claim have_gained(lists, old lists, choices.flat_map(one => one.conditions))

  for choice in choices {
    spec before = lists
    for done, condition in choice.conditions {
      invariant have_gained(lists, before, choice.conditions[..done])

      lists[condition.character].push(condition)
    }
  }
}

// A character that's asked about has a pending condition.
pub proof fn asked_is_pending(draft: Draft, seen: Observations, character: Int) {
  claim if is_asked(draft, seen, character) {
    any condition: Condition {
      condition.character == character and is_pending(draft, seen, condition)
    }
  }

  open_choices_are_pending(draft, seen)
}

pub proof fn open_choices_are_pending(draft: Draft, seen: Observations) {
  claim every at, couplet in draft.couplets {
    every choice in couplet.choices {
      if is_reachable(draft, seen, at) and is_allowed(draft, seen, choice) {
        every condition in choice.conditions { is_pending(draft, seen, condition) }
      }
    }
  }
}

pub proof fn pending_conditions_keep_candidates(
  draft: Draft,
  one: Observations,
  other: Observations,
) {
  require every condition: Condition {
    if is_pending(draft, Map(), condition) and routes.is_open(draft, one, condition) {
      routes.is_open(draft, other, condition)
    }
  }

  claim every taxon in 0..draft.taxa.size {
    if candidates.is_candidate(draft, one, taxon) { candidates.is_candidate(draft, other, taxon) }
  }

  candidates.doubt_keeps_routes(draft, one, Map())
  open_choices_are_pending(draft, Map())
  candidates.open_choices_keep_candidates(draft, one, other)
}
