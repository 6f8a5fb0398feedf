// Works out which observation would narrow the candidates most, by trying each one.

import ./advice/bands
import ./advice/pending { are_alike, are_pending, is_asked, is_pending }
import ./advice/promises {
  Outcome, Suggestion, are_possible, is_narrowed, is_no_worse, is_possible,
}
import ./advice/promises { is_right, is_uncertain, stands_for, would_leave }
import ./advice/pruning { is_pruned }
import ./advice/ranking
import ./amounts
import ./candidates
import ./draft { Condition, Draft }
import ./routes { Observations, accepts, may_have }
import ./spans { Rising, Span, endless, is_in, is_in_any }
import ./specimen { Specimen }

// What a character may turn out to have: one of its states, or one of its bands.
type Finding { name: Text, values: Span }

// Whether all of these values are possible, and no open choice tells any two of them apart.
spec fn is_uniform(draft: Draft, seen: Observations, character: Size, values: Span) -> Bool {
  are_possible(draft, seen, character, values) and every value: Int {
    if is_in(value, values) { are_alike(draft, seen, character, values.first, value) }
  }
}

// Returns the uncertain characters that the specimen's open routes ask about. No other character
// can change the answer. The best comes first: it leaves the fewest candidates at worst, and then
// on average. Ties are in the order that the key declares them.
//
// This runs the key once for each possible state or band of each of those characters. It's pruned
// first, so that those runs take no longer for all that has been observed.
pub fn suggestions(found: Specimen) -> List<Suggestion> {
  claim every suggestion in result {
    any character in 0..found.key.draft.characters.size {
      is_right(found.key.draft, found.seen, character, suggestion)
    }
  }

  claim every character, declared in found.key.draft.characters {
    if is_asked(found.key.draft, found.seen, character)
        and is_uncertain(found.key.draft, found.seen, character) {
      any suggestion in result { suggestion.character == declared.name }
    }
  }

  claim every later, suggestion in result {
    every earlier in 0..later { is_no_worse(result[earlier], suggestion) }
  }

  draft = found.key.draft
  pruned = pruning.prune(draft, found.seen)
  proof pruning.pruning_keeps_pending(pruned, draft, found.seen)
  candidates_now = count_candidates(draft, found.seen)
  var all = List<Suggestion>()
  for position, conditions in pending.by_character(pruned) {
    invariant every done in 0..position {
      if is_asked(draft, found.seen, done) and is_uncertain(draft, found.seen, done) {
        any suggestion in all { suggestion.character == draft.characters[done].name }
      }
    }

    proof pending.asked_is_pending(draft, found.seen, position)
    if conditions.is_empty() { continue }
    findings = possible_findings(draft, found.seen, position, conditions)
    if findings.size < 2 { continue }

    declared = draft.characters[position]
    outcomes = try_findings(draft, found.seen, pruned, position, findings)
    can_narrow = outcomes.any(outcome => outcome.candidates_left < candidates_now)
    unit: Text? = if declared.scale is some(:measure(own)) { own } else { none }
    suggestion = Suggestion { character: declared.name, outcomes, can_narrow, unit }
    prove is_right(draft, found.seen, position, suggestion)
    all.push(suggestion)
  }

  ranking.rank(edit all)
  all
}

fn try_findings(
  draft: Draft,
  seen: Observations,
  pruned: Draft,
  character: Size,
  findings: [Finding],
) -> List<Outcome> {
  proved require is_pruned(pruned, draft, seen)
  proved require every finding in findings { is_uniform(draft, seen, character, finding.values) }
  claim result.size == findings.size and every at, outcome in result {
    outcome.state == findings[at].name
      and would_leave(draft, seen, character, findings[at].values, outcome.candidates_left)
  }

  // A trial observes just this character, since the pruned draft already allows for the others.
  var trial = Observations(), outcomes = List<Outcome>()
  for done, finding in findings {
    invariant every other: Int { other == character or not trial.has(other) }
    invariant outcomes.size == done and every at, outcome in outcomes {
      outcome.state == findings[at].name
        and would_leave(draft, seen, character, findings[at].values, outcome.candidates_left)
    }

    trial[character] = [finding.values]
    candidates_left = count_candidates(pruned, trial)
    prove may_have(trial, character, finding.values.first)
    proof one_trial_is_enough(draft, seen, pruned, trial, character, finding.values)
    outcomes.push(Outcome { state: finding.name, candidates_left })
  }

  outcomes
}

proof fn one_trial_is_enough(
  draft: Draft,
  seen: Observations,
  pruned: Draft,
  trial: Observations,
  character: Size,
  values: Span,
) {
  require is_pruned(pruned, draft, seen), is_uniform(draft, seen, character, values)
  require is_narrowed(trial, Map(), character, values)
  claim would_leave(draft, seen, character, values, candidates.positions(pruned, trial).size)

  prove every after: Observations {
    if is_narrowed(after, seen, character, values) {
      candidates.positions(draft, after) == candidates.positions(pruned, trial)
    }
  } by {
    narrowing_matches_trial(draft, seen, pruned, trial, after, character, values)
  }
}

// Any two parts of a band allow the same open choices, so they have the same candidates.
proof fn narrowing_matches_trial(
  draft: Draft,
  seen: Observations,
  pruned: Draft,
  trial: Observations,
  after: Observations,
  character: Size,
  values: Span,
) {
  require is_pruned(pruned, draft, seen), is_uniform(draft, seen, character, values)
  require is_narrowed(trial, Map(), character, values), is_narrowed(after, seen, character, values)
  claim candidates.positions(draft, after) == candidates.positions(pruned, trial)

  pruning.pruning_keeps_answers(pruned, draft, seen, after, after)
  pruning.pruning_keeps_pending(pruned, draft, seen)

  // A pending condition about another character is open already, and stays so in both.
  prove every condition: Condition {
    if is_pending(draft, seen, condition) { routes.is_open(draft, seen, condition) }
  }

  // One about this character that takes any of the band's values takes them all.
  prove every condition: Condition {
    if is_pending(draft, seen, condition) {
      routes.is_open(draft, after, condition) == routes.is_open(draft, trial, condition)
    }
  }

  pending.pending_conditions_keep_candidates(pruned, after, trial)
  pending.pending_conditions_keep_candidates(pruned, trial, after)
  candidates.same_positions(pruned, after, trial)
}

fn count_candidates(draft: Draft, seen: Observations) -> Size {
  claim result == candidates.positions(draft, seen).size

  candidates.flags(draft, seen).count(fits => fits)
}

fn possible_findings(
  draft: Draft,
  seen: Observations,
  character: Size,
  conditions: [read Condition],
) -> List<Finding> {
  proved require are_pending(draft, seen, character, conditions), character < draft.characters.size
  claim every finding in result {
    stands_for(draft.characters[character], finding.name, finding.values)
      and is_uniform(draft, seen, character, finding.values)
  }

  claim every value: Int {
    if is_possible(draft, seen, character, value) {
      any finding in result { is_in(value, finding.values) }
    }
  }

  claim if is_uncertain(draft, seen, character) { result.size >= 2 }

  declared = draft.characters[character]
  if declared.scale is some(scale) {
    return possible_bands(draft, seen, character, conditions)
      .map(band => Finding { name: amounts.write(band, scale), values: band })
  }

  possible = possible_values(seen, character)
  var findings = List<Finding>()
  for state, name in declared.states {
    if spans.next_value(possible, state) == state {
      findings.push(Finding { name, values: Span.of_state(state) })
    }
  }

  findings
}

fn possible_values(seen: Observations, character: Size) -> Rising {
  claim every value: Int {
    is_in_any(value, result) == (0 <= value <= endless and may_have(seen, character, value))
  }

  seen.get(character) else [Span { first: 0, last: endless }]
}

fn possible_bands(
  draft: Draft,
  seen: Observations,
  character: Size,
  conditions: [read Condition],
) -> List<Span> {
  proved require are_pending(draft, seen, character, conditions)
  proved require character < draft.characters.size and draft.characters[character].scale is not none
  claim every band in result { is_uniform(draft, seen, character, band) }
  claim every value: Int {
    if is_possible(draft, seen, character, value) { is_in_any(value, result) }
  }

  asked = conditions.map(condition => spans_of(draft, condition))
  prove every one: Int {
    every other: Int {
      if bands.fit_alike(asked, one, other) { are_alike(draft, seen, character, one, other) }
    }
  }

  bands.cut(possible_values(seen, character), asked)
}

// The readings that meet the condition. Bands are cut from these and not from its own amounts,
// since a band has to leave what it said once it's observed, and the allowance is made.
fn spans_of(draft: Draft, condition: Condition) -> List<Span> {
  proved require 0 <= condition.character < draft.characters.size
  claim every value: Int {
    accepts(draft, condition, value) == (condition.states.has(value) or is_in_any(value, result))
  }

  margin = draft.characters[condition.character].margin()
  condition.amounts.map(amount => amount.span.widened(margin))
}
