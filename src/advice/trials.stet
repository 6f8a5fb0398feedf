// Counts the candidates that each finding would leave. A trial runs the pruned draft with just the
// finding observed, since pruning has already allowed for the other observations.

import ../candidates
import ../draft { Condition, Draft }
import ../routes { Observations, may_have }
import ../spans { Span }
import ./findings { Finding, are_possible_and_alike }
import ./pending { is_pending }
import ./promises { Outcome, is_narrowed, would_leave }
import ./pruning { is_pruned }

// Whether some trial of these values leaves this many candidates.
pub spec fn trial_leaves(pruned: Draft, character: Size, values: Span, count: Int) -> Bool {
  opaque
  any trial: Observations {
    is_narrowed(trial, Map(), character, values)
      and candidates.positions(pruned, trial).size == count
  }
}

pub fn try_findings(pruned: Draft, character: Size, findings: [Finding]) -> List<Outcome> {
  claim result.size == findings.size and every at, outcome in result {
    outcome.state == findings[at].name
      and trial_leaves(pruned, character, findings[at].values, outcome.candidates_left)
  }

  var trial = Observations(), outcomes = List<Outcome>()
  for done, finding in findings {
    invariant every other: Int { other == character or not trial.has(other) }
    invariant outcomes.size == done and every at, outcome in outcomes {
      outcome.state == findings[at].name
        and trial_leaves(pruned, character, findings[at].values, outcome.candidates_left)
    }

    trial[character] = [finding.values]
    candidates_left = candidates.count(pruned, trial)
    prove may_have(trial, character, finding.values.first)
    outcomes.push(Outcome { state: finding.name, candidates_left })
  }

  outcomes
}

// What a trial leaves is what the user is left with, after observing any of the finding's values.
pub proof fn one_trial_is_enough(
  draft: Draft,
  seen: Observations,
  pruned: Draft,
  character: Size,
  values: Span,
  count: Int,
) {
  require is_pruned(pruned, draft, seen), are_possible_and_alike(draft, seen, character, values)
  require trial_leaves(pruned, character, values, count)
  claim would_leave(draft, seen, character, values, count)

  prove every trial: Observations {
    every after: Observations {
      if is_narrowed(trial, Map(), character, values)
          and is_narrowed(after, seen, character, values) {
        candidates.positions(draft, after) == candidates.positions(pruned, trial)
      }
    }
  } by {
    narrowing_matches_trial(draft, seen, pruned, trial, after, character, values)
  }
}

// Any two parts of a band allow the same open choices, so they have the same candidates.
proof fn narrowing_matches_trial(
  draft: Draft,
  seen: Observations,
  pruned: Draft,
  trial: Observations,
  after: Observations,
  character: Size,
  values: Span,
) {
  require is_pruned(pruned, draft, seen), are_possible_and_alike(draft, seen, character, values)
  require is_narrowed(trial, Map(), character, values), is_narrowed(after, seen, character, values)
  claim candidates.positions(draft, after) == candidates.positions(pruned, trial)

  pruning.pruning_keeps_answers(pruned, draft, seen, after, after)
  pruning.pruning_keeps_pending(pruned, draft, seen)

  // A pending condition about another character is open already, and stays so in both.
  prove every condition: Condition {
    if is_pending(draft, seen, condition) { routes.is_open(draft, seen, condition) }
  }

  // One about this character that takes any of the band's values takes them all.
  prove every condition: Condition {
    if is_pending(draft, seen, condition) {
      routes.is_open(draft, after, condition) == routes.is_open(draft, trial, condition)
    }
  }

  pending.pending_conditions_keep_candidates(pruned, after, trial)
  pending.pending_conditions_keep_candidates(pruned, trial, after)
  candidates.same_positions(pruned, after, trial)
}
