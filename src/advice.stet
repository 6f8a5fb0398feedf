// Works out which observation would narrow the candidates most, by trying each one.

import ./amounts { Amount }
import ./bands
import ./candidates
import ./draft { Character, Choice, Condition, Draft }
import ./pruning { is_pruned }
import ./routes { Observations, accepts, is_allowed, is_reachable, may_have }
import ./spans { Rising, Span, endless, is_in, is_in_any }
import ./specimen { Specimen }

// How many candidates would be left, if a character were found to have this state. For a measure or
// a count, the state is a band such as "3 to 8", which can be observed just as it's written.
pub data Outcome { state: Text, candidates_left: Size }

pub data Suggestion {
  character: Text,
  outcomes: List<Outcome>,  // One for each state or band that's still possible.
  can_narrow: Bool,         // If not, the character may still help together with others.
  unit: Text? = none,       // The unit of a measure's bands.
}

// What a character may turn out to have: one of its states, or one of its bands.
type Finding { name: Text, values: Span }

// Whether `after` says that the character has one or more of these values and no other, and
// otherwise just what `before` does.
pub spec fn is_narrowed(
  after: Observations,
  before: Observations,
  character: Size,
  values: Span,
) -> Bool {
  (any value: Int { may_have(after, character, value) }) and every other: Int {
    every value: Int {
      if other == character {
        if may_have(after, other, value) { is_in(value, values) }
      } else {
        may_have(after, other, value) == may_have(before, other, value)
      }
    }
  }
}

// Whether finding that the character has these values, or any of them, would leave this many
// candidates.
pub spec fn would_leave(
  draft: Draft,
  seen: Observations,
  character: Size,
  values: Span,
  count: Int,
) -> Bool {
  opaque
  every after: Observations {
    if is_narrowed(after, seen, character, values) {
      candidates.positions(draft, after).size == count
    }
  }
}

// Whether the name is that of a state or an amount of the character, with just these values.
pub spec fn stands_for(declared: Character, name: Text, values: Span) -> Bool {
  opaque
  if declared.scale is some(scale) {
    Amount.read(name, scale) returns amount and amount.span == values
  } else {
    values.first == values.last
      and values.first < declared.states.size
      and declared.states[values.first] == name
  }
}

// Whether the character has such a value, and the observations haven't ruled it out.
pub spec fn is_possible(draft: Draft, seen: Observations, character: Size, value: Int) -> Bool {
  draft.characters.get(character) is some(declared)
    and 0 <= value <= endless
    and (declared.scale is not none or value < declared.states.size)
    and may_have(seen, character, value)
}

pub spec fn are_possible(draft: Draft, seen: Observations, character: Size, values: Span) -> Bool {
  every value: Int {
    if is_in(value, values) { is_possible(draft, seen, character, value) }
  }
}

// Whether the suggestion is about this character, and gives the right count for each open value.
pub spec fn is_right(
  draft: Draft,
  seen: Observations,
  character: Size,
  suggestion: Suggestion,
) -> Bool {
  character < draft.characters.size
    and suggestion.character == draft.characters[character].name
    and (every outcome in suggestion.outcomes {
      any values: Span {
        stands_for(draft.characters[character], outcome.state, values)
          and are_possible(draft, seen, character, values)
          and would_leave(draft, seen, character, values, outcome.candidates_left)
      }
    })
    and (every value: Int {
      if is_possible(draft, seen, character, value) {
        any outcome in suggestion.outcomes {
          any values: Span {
            stands_for(draft.characters[character], outcome.state, values) and is_in(value, values)
          }
        }
      }
    })
    and suggestion.can_narrow == any outcome in suggestion.outcomes {
      outcome.candidates_left < candidates.positions(draft, seen).size
    }
}

pub spec fn asks_about(choice: Choice, character: Int) -> Bool {
  any condition in choice.conditions { condition.character == character }
}

pub spec fn may_ask(draft: Draft, seen: Observations, choices: [Choice], character: Int) -> Bool {
  any choice in choices {
    is_allowed(draft, seen, choice) and asks_about(choice, character)
  }
}

// Whether an allowed choice on an open route names the character.
pub spec fn is_asked(draft: Draft, seen: Observations, character: Int) -> Bool {
  opaque
  any at in 0..draft.couplets.size {
    is_reachable(draft, seen, at) and may_ask(draft, seen, draft.couplets[at].choices, character)
  }
}

// Whether the condition is part of a choice that the specimen may still get to and take.
pub spec fn is_pending(draft: Draft, seen: Observations, condition: Condition) -> Bool {
  opaque
  any at in 0..draft.couplets.size {
    is_reachable(draft, seen, at) and any choice in draft.couplets[at].choices {
      is_allowed(draft, seen, choice) and choice.conditions.has(condition)
    }
  }
}

// Whether two values of the character fit the same choices, of those that are still open.
pub spec fn are_alike(
  draft: Draft,
  seen: Observations,
  character: Size,
  one: Int,
  other: Int,
) -> Bool {
  every condition: Condition {
    if is_pending(draft, seen, condition) and condition.character == character {
      accepts(draft, condition, one) == accepts(draft, condition, other)
    }
  }
}

// Whether all of these values are possible, and no open choice tells any two of them apart.
spec fn is_uniform(draft: Draft, seen: Observations, character: Size, values: Span) -> Bool {
  are_possible(draft, seen, character, values) and every value: Int {
    if is_in(value, values) { are_alike(draft, seen, character, values.first, value) }
  }
}

// Whether two of the character's states are still open, or two values that aren't alike.
pub spec fn is_uncertain(draft: Draft, seen: Observations, character: Size) -> Bool {
  any one: Int {
    any other: Int {
      is_possible(draft, seen, character, one)
        and is_possible(draft, seen, character, other)
        and one != other
        and (draft.characters[character].scale is none
          or not are_alike(draft, seen, character, one, other))
    }
  }
}

// Whether no state of `one` leaves more candidates than the worst state of `other` does.
pub spec fn is_no_worse(one: Suggestion, other: Suggestion) -> Bool {
  every outcome in one.outcomes {
    outcome.candidates_left == 0
      or any rival in other.outcomes { outcome.candidates_left <= rival.candidates_left }
  }
}

// Returns the uncertain characters that the specimen's open routes ask about. No other character
// can change the answer. The best comes first: it leaves the fewest candidates at worst, and then
// on average. Ties are in the order that the key declares them.
//
// This runs the key once for each possible state or band of each of those characters. It's pruned
// first, so that those runs take no longer for all that has been observed.
pub fn suggestions(found: Specimen) -> List<Suggestion> {
  claim every suggestion in result {
    any character in 0..found.key.draft.characters.size {
      is_right(found.key.draft, found.seen, character, suggestion)
    }
  }

  claim every character, declared in found.key.draft.characters {
    if is_asked(found.key.draft, found.seen, character)
        and is_uncertain(found.key.draft, found.seen, character) {
      any suggestion in result { suggestion.character == declared.name }
    }
  }

  claim every later, suggestion in result {
    every earlier in 0..later { is_no_worse(result[earlier], suggestion) }
  }

  draft = found.key.draft
  pruned = pruning.prune(draft, found.seen)
  candidates_now = count_candidates(draft, found.seen)
  var all = List<Suggestion>()
  for position, is_open in asked_characters(draft, found.seen) {
    invariant every done in 0..position {
      if is_asked(draft, found.seen, done) and is_uncertain(draft, found.seen, done) {
        any suggestion in all { suggestion.character == draft.characters[done].name }
      }
    }

    if not is_open { continue }
    findings = possible_findings(draft, found.seen, pruned, position)
    if findings.size < 2 { continue }

    declared = draft.characters[position]
    outcomes = try_findings(draft, found.seen, pruned, position, findings)
    can_narrow = outcomes.any(outcome => outcome.candidates_left < candidates_now)
    unit: Text? = if declared.scale is some(:measure(own)) { own } else { none }
    suggestion = Suggestion { character: declared.name, outcomes, can_narrow, unit }
    prove is_right(draft, found.seen, position, suggestion)
    all.push(suggestion)
  }

  rank(edit all)
  all
}

fn rank(edit all: List<Suggestion>) {
  claim is_permutation(all, old all)
  claim every later, suggestion in all {
    every earlier in 0..later { is_no_worse(all[earlier], suggestion) }
  }

  // The sorts are stable, so the first one settles the ties of the second.
  all.sort_by(suggestion => suggestion.average())
  all.sort_by_int(suggestion => suggestion.worst())
}

fn try_findings(
  draft: Draft,
  seen: Observations,
  pruned: Draft,
  character: Size,
  findings: [Finding],
) -> List<Outcome> {
  proved require is_pruned(pruned, draft, seen)
  proved require every finding in findings { is_uniform(draft, seen, character, finding.values) }
  claim result.size == findings.size and every at, outcome in result {
    outcome.state == findings[at].name
      and would_leave(draft, seen, character, findings[at].values, outcome.candidates_left)
  }

  // A trial observes just this character, since the pruned draft already allows for the others.
  var trial = Observations(), outcomes = List<Outcome>()
  for done, finding in findings {
    invariant every other: Int { other == character or not trial.has(other) }
    invariant outcomes.size == done and every at, outcome in outcomes {
      outcome.state == findings[at].name
        and would_leave(draft, seen, character, findings[at].values, outcome.candidates_left)
    }

    trial[character] = [finding.values]
    candidates_left = count_candidates(pruned, trial)
    prove may_have(trial, character, finding.values.first)
    proof one_trial_is_enough(draft, seen, pruned, trial, character, finding.values)
    outcomes.push(Outcome { state: finding.name, candidates_left })
  }

  outcomes
}

proof fn one_trial_is_enough(
  draft: Draft,
  seen: Observations,
  pruned: Draft,
  trial: Observations,
  character: Size,
  values: Span,
) {
  require is_pruned(pruned, draft, seen), is_uniform(draft, seen, character, values)
  require is_narrowed(trial, Map(), character, values)
  claim would_leave(draft, seen, character, values, candidates.positions(pruned, trial).size)

  prove every after: Observations {
    if is_narrowed(after, seen, character, values) {
      candidates.positions(draft, after) == candidates.positions(pruned, trial)
    }
  } by {
    narrowing_matches_trial(draft, seen, pruned, trial, after, character, values)
  }
}

// Any two parts of a band allow the same open choices, so they have the same candidates.
proof fn narrowing_matches_trial(
  draft: Draft,
  seen: Observations,
  pruned: Draft,
  trial: Observations,
  after: Observations,
  character: Size,
  values: Span,
) {
  require is_pruned(pruned, draft, seen), is_uniform(draft, seen, character, values)
  require is_narrowed(trial, Map(), character, values), is_narrowed(after, seen, character, values)
  claim candidates.positions(draft, after) == candidates.positions(pruned, trial)

  pruning.pruning_keeps_answers(pruned, draft, seen, after, after)
  pruning_keeps_pending(pruned, draft, seen)

  // A pending condition about another character is open already, and stays so in both.
  prove every condition: Condition {
    if is_pending(draft, seen, condition) { routes.is_open(draft, seen, condition) }
  }

  // One about this character that takes any of the band's values takes them all.
  prove every condition: Condition {
    if is_pending(draft, seen, condition) {
      routes.is_open(draft, after, condition) == routes.is_open(draft, trial, condition)
    }
  }

  pending_conditions_keep_candidates(pruned, after, trial)
  pending_conditions_keep_candidates(pruned, trial, after)
  candidates.same_positions(pruned, after, trial)
}

proof fn pending_conditions_keep_candidates(draft: Draft, one: Observations, other: Observations) {
  require every condition: Condition {
    if is_pending(draft, Map(), condition) and routes.is_open(draft, one, condition) {
      routes.is_open(draft, other, condition)
    }
  }

  claim every taxon in 0..draft.taxa.size {
    if candidates.is_candidate(draft, one, taxon) { candidates.is_candidate(draft, other, taxon) }
  }

  candidates.doubt_keeps_routes(draft, one, Map())
  open_choices_are_pending(draft, Map())
  candidates.open_choices_keep_candidates(draft, one, other)
}

pub proof fn open_choices_are_pending(draft: Draft, seen: Observations) {
  claim every at, couplet in draft.couplets {
    every choice in couplet.choices {
      if is_reachable(draft, seen, at) and is_allowed(draft, seen, choice) {
        every condition in choice.conditions { is_pending(draft, seen, condition) }
      }
    }
  }
}

fn Suggestion.worst(self) -> Size {
  claim every outcome in @outcomes { outcome.candidates_left <= result }
  claim result == 0 or any outcome in @outcomes { outcome.candidates_left == result }

  var worst: Size = 0
  for outcome in @outcomes { worst = max(worst, outcome.candidates_left) }
  worst
}

// A state that leaves nothing isn't counted. A specimen that the key covers won't have it, so it
// would only flatter a character that can't tell the candidates apart.
fn Suggestion.average(self) -> F64 {
  counts = @outcomes.map(outcome => Int(outcome.candidates_left)).filter(count => count > 0)
  if counts.is_empty() { 0.0 } else { F64(counts.sum()) / F64(counts.size) }
}

fn count_candidates(draft: Draft, seen: Observations) -> Size {
  claim result == candidates.positions(draft, seen).size

  candidates.flags(draft, seen).count(fits => fits)
}

// Returns a flag for each character, which is set if an allowed choice on an open route names it.
fn asked_characters(draft: Draft, seen: Observations) -> List<Bool> {
  claim result.size == draft.characters.size
  claim every character in 0..result.size { result[character] == is_asked(draft, seen, character) }

  is_reached = routes.reached(draft, seen)
  var flags = List.filled(draft.characters.size, false)
  for at, couplet in draft.couplets {
    // The flags are right for the couplets that are done.
    invariant every character in 0..flags.size {
      flags[character] == any done in 0..at {
        is_reached[done] and may_ask(draft, seen, draft.couplets[done].choices, character)
      }
    }

    if not is_reached[at] { continue }
    spec before = flags
    for done, choice in couplet.choices {
      invariant every character in 0..flags.size {
        flags[character]
          == (before[character] or may_ask(draft, seen, couplet.choices[..done], character))
      }

      if routes.allows(draft, seen, choice) { flag_characters(edit flags, choice) }
    }
  }

  flags
}

fn flag_characters(edit flags: [Bool], choice: Choice) {
  proved require every condition in choice.conditions { 0 <= condition.character < flags.size }
  claim every character in 0..flags.size {
    flags[character] == ((old flags)[character] or asks_about(choice, character))
  }

  for condition in choice.conditions { flags[condition.character] = true }
}

fn possible_findings(
  draft: Draft,
  seen: Observations,
  pruned: Draft,
  character: Size,
) -> List<Finding> {
  proved require is_pruned(pruned, draft, seen), character < draft.characters.size
  claim every finding in result {
    stands_for(draft.characters[character], finding.name, finding.values)
      and is_uniform(draft, seen, character, finding.values)
  }

  claim every value: Int {
    if is_possible(draft, seen, character, value) {
      any finding in result { is_in(value, finding.values) }
    }
  }

  claim if is_uncertain(draft, seen, character) { result.size >= 2 }

  declared = draft.characters[character]
  if declared.scale is some(scale) {
    return possible_bands(draft, seen, pruned, character)
      .map(band => Finding { name: amounts.write(band, scale), values: band })
  }

  possible = possible_values(seen, character)
  var findings = List<Finding>()
  for state, name in declared.states {
    if spans.next_value(possible, state) == state {
      findings.push(Finding { name, values: Span.of_state(state) })
    }
  }

  findings
}

fn possible_values(seen: Observations, character: Size) -> Rising {
  claim every value: Int {
    is_in_any(value, result) == (0 <= value <= endless and may_have(seen, character, value))
  }

  seen.get(character) else [Span { first: 0, last: endless }]
}

fn possible_bands(draft: Draft, seen: Observations, pruned: Draft, character: Size) -> List<Span> {
  proved require is_pruned(pruned, draft, seen)
  proved require character < draft.characters.size and draft.characters[character].scale is not none
  claim every band in result { is_uniform(draft, seen, character, band) }
  claim every value: Int {
    if is_possible(draft, seen, character, value) { is_in_any(value, result) }
  }

  conditions = pending_conditions(pruned, Map(), character)
  proof pruning_keeps_pending(pruned, draft, seen)
  asked = conditions.map(condition => spans_of(draft, condition))
  prove every one: Int {
    every other: Int {
      if bands.fit_alike(asked, one, other) { are_alike(draft, seen, character, one, other) }
    }
  }

  bands.cut(possible_values(seen, character), asked)
}

proof fn pruning_keeps_pending(pruned: Draft, draft: Draft, seen: Observations) {
  require is_pruned(pruned, draft, seen)
  claim every condition: Condition {
    is_pending(pruned, Map(), condition) == is_pending(draft, seen, condition)
  }

  pruning.pruning_keeps_answers(pruned, draft, seen, Map(), seen)
}

// The readings that meet the condition. Bands are cut from these and not from its own amounts,
// since a band has to leave what it said once it's observed, and the allowance is made.
fn spans_of(draft: Draft, condition: Condition) -> List<Span> {
  proved require 0 <= condition.character < draft.characters.size
  claim every value: Int {
    accepts(draft, condition, value) == (condition.states.has(value) or is_in_any(value, result))
  }

  margin = draft.characters[condition.character].margin()
  condition.amounts.map(amount => amount.span.widened(margin))
}

// Returns what the allowed choices on open routes ask of the character.
fn pending_conditions(draft: Draft, seen: Observations, character: Size) -> List<Condition> {
  claim every condition in result {
    condition.character == character and is_pending(draft, seen, condition)
  }

  claim every condition: Condition {
    if condition.character == character and is_pending(draft, seen, condition) {
      result.has(condition)
    }
  }

  is_reached = routes.reached(draft, seen)
  var pending = List<Condition>()
  for at, couplet in draft.couplets {
    if not is_reached[at] { continue }
    spec before = pending
    for choice in couplet.choices {
      invariant every condition in before { pending.has(condition) }

      if routes.allows(draft, seen, choice) {
        pending.append(choice.conditions.filter(condition => condition.character == character))
      }
    }
  }

  pending
}
