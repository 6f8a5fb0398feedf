// What a character may still turn out to have, given what has been seen.

import ../amounts
import ../draft { Condition, Draft }
import ../routes { Observations, accepts, may_have }
import ../spans { Rising, Span, endless, is_in, is_in_any }
import ./bands
import ./pending { are_alike, are_pending }
import ./promises { are_possible, is_possible, is_uncertain, stands_for }

// One of a character's states, or one of its bands.
pub data Finding { name: Text, values: Span }

// Whether all of these values are possible, and no open choice tells any two of them apart.
pub spec fn are_possible_and_alike(
  draft: Draft,
  seen: Observations,
  character: Size,
  values: Span,
) -> Bool {
  are_possible(draft, seen, character, values) and every value: Int {
    if is_in(value, values) { are_alike(draft, seen, character, values.first, value) }
  }
}

pub fn possible_findings(
  draft: Draft,
  seen: Observations,
  character: Size,
  conditions: [read Condition],
) -> List<Finding> {
  proved require are_pending(draft, seen, character, conditions), character < draft.characters.size
  claim every finding in result {
    stands_for(draft.characters[character], finding.name, finding.values)
      and are_possible_and_alike(draft, seen, character, finding.values)
  }

  claim every value: Int {
    if is_possible(draft, seen, character, value) {
      any finding in result { is_in(value, finding.values) }
    }
  }

  claim if is_uncertain(draft, seen, character) { result.size >= 2 }

  declared = draft.characters[character]
  if declared.scale is some(scale) {
    return possible_bands(draft, seen, character, conditions)
      .map(band => Finding { name: amounts.write(band, scale), values: band })
  }

  possible = possible_values(seen, character)
  var findings = List<Finding>()
  for state, name in declared.states {
    if spans.next_value(possible, state) == state {
      findings.push(Finding { name, values: Span.of_state(state) })
    }
  }

  findings
}

fn possible_values(seen: Observations, character: Size) -> Rising {
  claim every value: Int {
    is_in_any(value, result) == (0 <= value <= endless and may_have(seen, character, value))
  }

  seen.get(character) else [Span { first: 0, last: endless }]
}

fn possible_bands(
  draft: Draft,
  seen: Observations,
  character: Size,
  conditions: [read Condition],
) -> List<Span> {
  proved require are_pending(draft, seen, character, conditions)
  proved require character < draft.characters.size and draft.characters[character].scale is not none
  claim every band in result { are_possible_and_alike(draft, seen, character, band) }
  claim every value: Int {
    if is_possible(draft, seen, character, value) { is_in_any(value, result) }
  }

  asked = conditions.map(condition => spans_of(draft, condition))
  prove every one: Int {
    every other: Int {
      if bands.fit_alike(asked, one, other) { are_alike(draft, seen, character, one, other) }
    }
  }

  bands.cut(possible_values(seen, character), asked)
}

// The readings that meet the condition. Bands are cut from these and not from its own amounts,
// since a band has to leave what it said once it's observed, and the allowance is made.
fn spans_of(draft: Draft, condition: Condition) -> List<Span> {
  proved require 0 <= condition.character < draft.characters.size
  claim every value: Int {
    accepts(draft, condition, value) == (condition.states.has(value) or is_in_any(value, result))
  }

  allowance = draft.characters[condition.character].allowance_distance()
  condition.amounts.map(amount => amount.span.widened(allowance))
}
