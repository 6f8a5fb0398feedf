// Rules about several calls of the library, in the names that a user types. Each function makes
// the calls and says whether the rule held, and it's proved that it always does. They aren't part
// of the program.

import ./advice
import ./advice/pending
import ./advice/promises
import ./amounts { Amount }
import ./candidates { is_no_surer, is_truthful, keys_out }
import ./draft { Character, Condition, Couplet, Draft }
import ./key { Key }
import ./names { is_among }
import ./routes
import ./spans { Span }
import ./specimen { Specimen, includes }

// Whatever parts a key is built from, the caller gets it or an error, and never a crash.
pub fn any_parts_are_safe(characters: [Character], couplets: [Couplet], taxa: [Text]) {
  claim never panics

  draft = Draft.new(characters, couplets, taxa) catch _ { return }
  _ = Key.check(draft) catch _ { return }
}

// Whatever else was observed, giving more of a character's states keeps every candidate. Amounts
// aren't names, so they have the next law.
pub fn more_states_keep_candidates(
  start: Specimen,
  character: Str,
  fewer: [Text],
  more: [Text],
) -> Bool {
  proved require every state in fewer { is_among(state, more) }
  proved require every declared in start.key.draft.characters {
    if names.same(declared.name, character) { declared.scale is none }
  }

  claim if succeeds { result }

  var sure = copy start, unsure = copy start
  sure.observe(character, fewer)
  unsure.observe(character, more)
  keeps_candidates(sure, unsure)
}

// Widening an amount keeps every candidate, however the two are written.
pub fn wider_amounts_keep_candidates(
  start: Specimen,
  character: Str,
  narrow: [Text],
  wide: [Text],
) -> Bool {
  proved require every declared in start.key.draft.characters {
    every value: Int {
      if names.same(declared.name, character) and includes(declared, narrow, value) {
        includes(declared, wide, value)
      }
    }
  }

  claim if succeeds { result }

  var sure = copy start, unsure = copy start
  sure.observe(character, narrow)
  unsure.observe(character, wide)
  keeps_candidates(sure, unsure)
}

pub fn forgetting_keeps_candidates(sure: Specimen, character: Str) -> Bool {
  claim if succeeds { result }

  var unsure = copy sure
  unsure.forget(character)
  keeps_candidates(sure, unsure)
}

fn keeps_candidates(sure: Specimen, unsure: Specimen) -> Bool {
  proved require identical(sure.key, unsure.key), is_no_surer(unsure.seen, sure.seen)
  claim result

  proof candidates.doubt_keeps_candidates(sure.key.draft, sure.seen, unsure.seen)
  kept = unsure.candidates()
  sure.candidates().all(taxon => kept.has(taxon))
}

pub data Observation { character: Text, states: List<Text> }

// Whether the states or amounts that were typed include the value that the specimen really has, or
// a reading that's within the character's allowance of it.
pub spec fn is_true_of(draft: Draft, actual: [Int], typed: Observation) -> Bool {
  every position, declared in draft.characters {
    if names.same(declared.name, typed.character) {
      allowance = if declared.allowance is some(given) { given.distance } else { 0 }
      position < actual.size and any reading: Int {
        includes(declared, typed.states, reading)
          and actual[position] - allowance <= reading <= actual[position] + allowance
      }
    }
  }
}

// If all that was typed is true, the taxon that the specimen would key out to by hand is listed.
pub fn true_taxon_is_listed(
  key: Key,
  observations: [Observation],
  actual: [Int],
  taxon: Size,
  steps: Int,
) -> Bool {
  proved require every typed in observations { is_true_of(key.draft, actual, typed) }
  proved require keys_out(key.draft, actual, 0, taxon, steps)
  claim if succeeds { result }

  var found = Specimen.new(key)
  for typed in observations {
    // What has been recorded is still true of the specimen, which is all that the lemma needs.
    invariant identical(found.key, key) and is_truthful(key.draft, found.seen, actual)

    found.observe(typed.character, typed.states)
  }

  proof candidates.true_taxon_is_kept(key.draft, found.seen, actual, taxon, steps)
  found.candidates().has(key.draft.taxa[taxon])
}

// Raising any of a key's allowances keeps every candidate, and the same observations are accepted.
pub fn higher_allowances_keep_candidates(
  strict: Key,
  lenient: Key,
  observations: [Observation],
) -> Bool {
  proved require candidates.is_no_stricter(lenient.draft, strict.draft)
  claim result

  var sure = Specimen.new(strict), unsure = Specimen.new(lenient)
  for typed in observations {
    invariant is_no_surer(unsure.seen, sure.seen)

    if is_accepted(edit sure, typed) != is_accepted(edit unsure, typed) { return false }
  }

  proof candidates.leniency_keeps_candidates(strict.draft, lenient.draft, sure.seen)
  proof candidates.doubt_keeps_candidates(lenient.draft, sure.seen, unsure.seen)
  kept = unsure.candidates()
  sure.candidates().all(taxon => kept.has(taxon))
}

fn is_accepted(edit found: Specimen, typed: Observation) -> Bool {
  found.observe(typed.character, typed.states) catch _ { return false }
  true
}

// Any observation that's suggested can be made, and then leaves as many candidates as was promised.
pub fn advice_comes_true(start: Specimen, rank: Size, nth_state: Size) -> Bool {
  claim succeeds and result

  suggestions = advice.suggestions(start)
  suggestion = suggestions.get(rank) else return true
  outcome = suggestion.outcomes.get(nth_state) else return true
  var found = copy start
  found.observe(suggestion.character, [outcome.state])
  spec draft = start.key.draft
  prove every position, declared in draft.characters {
    every values: Span {
      if declared.name == suggestion.character
          and promises.stands_for(declared, outcome.state, values) {
        routes.may_have(found.seen, position, values.first)
          and promises.is_narrowed(found.seen, start.seen, position, values)
      }
    }
  }

  prove candidates.positions(draft, found.seen).size == outcome.candidates_left
  found.candidates().size == outcome.candidates_left
}

// So does any value or range within a suggested band, however it's written.
pub fn advice_holds_within_a_band(
  start: Specimen,
  rank: Size,
  nth_band: Size,
  typed: Text,
) -> Bool {
  claim succeeds and result

  draft = start.key.draft
  suggestions = advice.suggestions(start)
  suggestion = suggestions.get(rank) else return true
  outcome = suggestion.outcomes.get(nth_band) else return true
  position =
    draft.characters.find_where(declared => declared.name == suggestion.character) else return false
  scale = draft.characters[position].scale else return true
  band = Amount.read(outcome.state, scale).span
  part = Amount.read(typed, scale) catch _ { return true }
  if part.span.first < band.first or part.span.last > band.last { return true }

  prove promises.would_leave(draft, start.seen, position, band, outcome.candidates_left)
  var found = copy start
  found.observe(suggestion.character, [typed])
  prove routes.may_have(found.seen, position, part.span.first)
  prove promises.is_narrowed(found.seen, start.seen, position, band)
  prove candidates.positions(draft, found.seen).size == outcome.candidates_left
  found.candidates().size == outcome.candidates_left
}

// Becoming surer of characters that aren't suggested changes nothing, however many of them there
// are. So if there are no suggestions, no further observation can tell the candidates apart.
pub fn only_suggested_characters_help(start: Specimen, later: Specimen) -> Bool {
  proved require identical(start.key, later.key), is_no_surer(start.seen, later.seen)
  claim result

  draft = start.key.draft
  suggestions = advice.suggestions(start)
  for position, declared in draft.characters {
    invariant every done in 0..position {
      if pending.is_asked(draft, start.seen, done)
          and promises.is_uncertain(draft, start.seen, done) {
        later.seen.get(done) == start.seen.get(done)
      }
    }

    is_suggested = suggestions.any(suggestion => suggestion.character == declared.name)
    if is_suggested and later.seen.get(position) != start.seen.get(position) { return true }
  }

  // Each character still has some possible value, and those of one that isn't uncertain are alike.
  prove every position, possible in later.seen {
    routes.may_have(later.seen, position, possible[0].first)
      and promises.is_possible(draft, start.seen, position, possible[0].first)
  }

  prove every condition: Condition {
    if pending.is_pending(draft, start.seen, condition) {
      0 <= condition.character < draft.characters.size
        and pending.is_asked(draft, start.seen, condition.character)
        and every value: Int {
          if routes.accepts(draft, condition, value)
              and routes.may_have(start.seen, condition.character, value) {
            promises.is_possible(draft, start.seen, condition.character, value)
          }
        }
    }
  }

  prove every condition: Condition {
    if pending.is_pending(draft, start.seen, condition)
        and routes.is_open(draft, start.seen, condition) {
      routes.is_open(draft, later.seen, condition)
    }
  }

  proof pending.open_choices_are_pending(draft, start.seen)
  proof candidates.open_choices_keep_candidates(draft, start.seen, later.seen)
  proof candidates.doubt_keeps_candidates(draft, later.seen, start.seen)
  proof candidates.same_positions(draft, later.seen, start.seen)
  later.candidates() == start.candidates()
}
