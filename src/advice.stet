// Works out which observation would narrow the candidates most, by trying each one.

import ./candidates
import ./draft { Draft }
import ./routes { Observations }
import ./specimen { Specimen }

// How many candidates would be left, if a character were found to have this state.
pub data Outcome { state: Text, candidates_left: Size }

pub data Suggestion {
  character: Text,
  outcomes: List<Outcome>,  // One for each state that's still possible.
  can_narrow: Bool,         // If not, the character may still help together with others.
}

// Returns the uncertain characters that the specimen's open routes ask about. No other character
// can change the answer. The best comes first: it leaves the fewest candidates at worst, and then
// on average. Ties are in the order that the key declares them.
//
// This runs the key once for each possible state of each of those characters.
pub fn suggestions(found: Specimen) -> List<Suggestion> {
  draft = found.key.draft
  candidates_now = count_candidates(draft, found.seen)
  var all = List<Suggestion>()
  for position, is_asked in asked_characters(draft, found.seen) {
    states = possible_states(draft, found.seen, position)
    if not is_asked or states.size < 2 { continue }

    character = draft.characters[position]
    var trial = copy found.seen
    outcomes = states.map(state => {
      trial[position] = [state]
      Outcome { state: character.states[state], candidates_left: count_candidates(draft, trial) }
    })

    can_narrow = outcomes.any(outcome => outcome.candidates_left < candidates_now)
    all.push(Suggestion { character: character.name, outcomes, can_narrow })
  }

  all.sort_by(suggestion => suggestion.worst_and_average())
  all
}

// A state that leaves nothing isn't counted. A specimen that the key covers won't have it, so it
// would only flatter a character that can't tell the candidates apart.
fn Suggestion.worst_and_average(self) -> (Int, F64) {
  counts = @outcomes.map(outcome => Int(outcome.candidates_left)).filter(count => count > 0)
  worst = counts.max() else return (0, 0.0)
  (worst, F64(counts.sum()) / F64(counts.size))
}

fn count_candidates(draft: Draft, seen: Observations) -> Size {
  candidates.flags(draft, seen).count(fits => fits)
}

// Returns a flag for each character, which is set if an allowed choice on an open route names it.
fn asked_characters(draft: Draft, seen: Observations) -> List<Bool> {
  var is_asked = List.filled(draft.characters.size, false)
  for couplet, is_reached in routes.reached(draft, seen) {
    if not is_reached { continue }
    for choice in draft.couplets[couplet].choices {
      if not routes.allows(seen, choice) { continue }
      for condition in choice.conditions { is_asked[condition.character] = true }
    }
  }

  is_asked
}

fn possible_states(draft: Draft, seen: Observations, character: Size) -> List<Size> {
  all = List.filled_by(draft.characters[character].states.size, state => Size(state))
  observed = seen.get(character) else return all
  all.filter(state => observed.has(state))
}
