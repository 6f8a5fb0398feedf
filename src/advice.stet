// Works out which observation would narrow the candidates most, by trying each one.

import ./advice/findings { possible_findings }
import ./advice/pending { is_asked }
import ./advice/promises { Suggestion, is_no_worse, is_right, is_uncertain, would_leave }
import ./advice/pruning
import ./advice/ranking
import ./advice/trials
import ./candidates
import ./specimen { Specimen }

// Returns the uncertain characters that the specimen's open routes ask about. No other character
// can change the answer. The best comes first: it leaves the fewest candidates at worst, and then
// on average. Ties are in the order that the key declares them.
//
// This runs the key once for each possible state or band of each of those characters. It's pruned
// first, so that those runs take no longer for all that has been observed.
pub fn suggestions(found: Specimen) -> List<Suggestion> {
  claim every suggestion in result {
    any character in 0..found.key.draft.characters.size {
      is_right(found.key.draft, found.seen, character, suggestion)
    }
  }

  claim every character, declared in found.key.draft.characters {
    if is_asked(found.key.draft, found.seen, character)
        and is_uncertain(found.key.draft, found.seen, character) {
      any suggestion in result { suggestion.character == declared.name }
    }
  }

  claim every later, suggestion in result {
    every earlier in 0..later { is_no_worse(result[earlier], suggestion) }
  }

  draft = found.key.draft
  seen = found.seen
  pruned = pruning.prune(draft, seen)
  proof pruning.pruning_keeps_pending(pruned, draft, seen)
  candidates_now = candidates.count(draft, seen)
  var all = List<Suggestion>()
  for position, conditions in pending.by_character(pruned) {
    invariant every done in 0..position {
      if is_asked(draft, seen, done) and is_uncertain(draft, seen, done) {
        any suggestion in all { suggestion.character == draft.characters[done].name }
      }
    }

    proof pending.asked_is_pending(draft, seen, position)
    if conditions.is_empty() { continue }
    findings = possible_findings(draft, seen, position, conditions)
    if findings.size < 2 { continue }

    declared = draft.characters[position]
    outcomes = trials.try_findings(pruned, position, findings)
    prove every at, outcome in outcomes {
      would_leave(draft, seen, position, findings[at].values, outcome.candidates_left)
    } by {
      trials.one_trial_is_enough(
        draft,
        seen,
        pruned,
        position,
        findings[at].values,
        outcome.candidates_left,
      )
    }

    can_narrow = outcomes.any(outcome => outcome.candidates_left < candidates_now)
    unit: Text? = if declared.scale is some(:measure(own)) { own } else { none }
    suggestion = Suggestion { character: declared.name, outcomes, can_narrow, unit }
    prove is_right(draft, seen, position, suggestion)
    all.push(suggestion)
  }

  ranking.rank(edit all)
  all
}
