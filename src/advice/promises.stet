// What a suggestion is, and what it promises.

import ../amounts { Amount }
import ../candidates
import ../draft { Character, Draft }
import ../routes { Observations, may_have }
import ../spans { Span, endless, is_in }
import ./pending { are_alike }

// How many candidates would be left, if a character were found to have this state. For a measure or
// a count, the state is a band such as "3 to 8", which can be observed just as it's written.
pub data Outcome { state: Text, candidates_left: Size }

pub data Suggestion {
  character: Text,
  outcomes: List<Outcome>,  // One for each state or band that's still possible.
  can_narrow: Bool,         // If not, the character may still help together with others.
  unit: Text? = none,       // The unit of a measure's bands.
}

// Whether `after` says that the character has one or more of these values and no other, and
// otherwise just what `before` does.
pub spec fn is_narrowed(
  after: Observations,
  before: Observations,
  character: Size,
  values: Span,
) -> Bool {
  (any value: Int { may_have(after, character, value) }) and every other: Int {
    every value: Int {
      if other == character {
        if may_have(after, other, value) { is_in(value, values) }
      } else {
        may_have(after, other, value) == may_have(before, other, value)
      }
    }
  }
}

// Whether finding that the character has these values, or any of them, would leave this many
// candidates.
pub spec fn would_leave(
  draft: Draft,
  seen: Observations,
  character: Size,
  values: Span,
  count: Int,
) -> Bool {
  opaque
  every after: Observations {
    if is_narrowed(after, seen, character, values) {
      candidates.positions(draft, after).size == count
    }
  }
}

// Whether the name is that of a state or an amount of the character, with just these values.
pub spec fn stands_for(declared: Character, name: Text, values: Span) -> Bool {
  opaque
  if declared.scale is some(scale) {
    Amount.read(name, scale) returns amount and amount.span == values
  } else {
    values.first == values.last
      and values.first < declared.states.size
      and declared.states[values.first] == name
  }
}

// Whether the character has such a value, and the observations haven't ruled it out.
pub spec fn is_possible(draft: Draft, seen: Observations, character: Size, value: Int) -> Bool {
  draft.characters.get(character) is some(declared)
    and 0 <= value <= endless
    and (declared.scale is not none or value < declared.states.size)
    and may_have(seen, character, value)
}

pub spec fn are_possible(draft: Draft, seen: Observations, character: Size, values: Span) -> Bool {
  every value: Int {
    if is_in(value, values) { is_possible(draft, seen, character, value) }
  }
}

// Whether the suggestion is about this character, and gives the right count for each open value.
pub spec fn is_right(
  draft: Draft,
  seen: Observations,
  character: Size,
  suggestion: Suggestion,
) -> Bool {
  character < draft.characters.size
    and suggestion.character == draft.characters[character].name
    and (every outcome in suggestion.outcomes {
      any values: Span {
        stands_for(draft.characters[character], outcome.state, values)
          and are_possible(draft, seen, character, values)
          and would_leave(draft, seen, character, values, outcome.candidates_left)
      }
    })
    and (every value: Int {
      if is_possible(draft, seen, character, value) {
        any outcome in suggestion.outcomes {
          any values: Span {
            stands_for(draft.characters[character], outcome.state, values) and is_in(value, values)
          }
        }
      }
    })
    and suggestion.can_narrow == any outcome in suggestion.outcomes {
      outcome.candidates_left < candidates.positions(draft, seen).size
    }
}

// Whether two of the character's states are still open, or two values that aren't alike.
pub spec fn is_uncertain(draft: Draft, seen: Observations, character: Size) -> Bool {
  any one: Int {
    any other: Int {
      is_possible(draft, seen, character, one)
        and is_possible(draft, seen, character, other)
        and one != other
        and (draft.characters[character].scale is none
          or not are_alike(draft, seen, character, one, other))
    }
  }
}

// Whether no state of `one` leaves more candidates than the worst state of `other` does.
pub spec fn is_no_worse(one: Suggestion, other: Suggestion) -> Bool {
  every outcome in one.outcomes {
    outcome.candidates_left == 0
      or any rival in other.outcomes { outcome.candidates_left <= rival.candidates_left }
  }
}
