// Puts suggestions in order, with the best to look at first.

import ./promises { Suggestion, is_no_worse }

pub fn rank(edit all: List<Suggestion>) {
  claim is_permutation(all, old all)
  claim every later, suggestion in all {
    every earlier in 0..later { is_no_worse(all[earlier], suggestion) }
  }

  // The sorts are stable, so the first one settles the ties of the second.
  all.sort_by(suggestion => average(suggestion))
  all.sort_by_int(suggestion => worst_case(suggestion))
}

fn worst_case(suggestion: Suggestion) -> Size {
  claim every outcome in suggestion.outcomes { outcome.candidates_left <= result }
  claim result == 0 or any outcome in suggestion.outcomes { outcome.candidates_left == result }

  var worst: Size = 0
  for outcome in suggestion.outcomes { worst = max(worst, outcome.candidates_left) }
  worst
}

// A state that leaves nothing isn't counted. A specimen that the key covers won't have it, so it
// would only flatter a character that can't tell the candidates apart.
fn average(suggestion: Suggestion) -> F64 {
  counts =
    suggestion.outcomes.map(outcome => Int(outcome.candidates_left)).filter(count => count > 0)
  if counts.is_empty() { 0.0 } else { F64(counts.sum()) / F64(counts.size) }
}
