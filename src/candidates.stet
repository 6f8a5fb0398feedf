// Which taxa fit some observations, and the laws that the answer obeys.

must only panic explicitly

import ./draft { Choice, Condition, Draft }
import ./routes { Observations, Route, is_allowed, is_reachable, is_route_to, leads_on, may_have }

pub spec fn may_name(draft: Draft, seen: Observations, choices: [Choice], taxon: Int) -> Bool {
  any choice in choices {
    is_allowed(draft, seen, choice) and choice.lead is :taxon(named) and named == taxon
  }
}

// Whether allowed choices lead from the start to this taxon.
pub spec fn is_candidate(draft: Draft, seen: Observations, taxon: Int) -> Bool {
  any couplet in 0..draft.couplets.size {
    is_reachable(draft, seen, couplet)
      and may_name(draft, seen, draft.couplets[couplet].choices, taxon)
  }
}

// The candidates' positions in the draft's list of taxa, from first to last.
pub spec fn positions(draft: Draft, seen: Observations) -> [Int] {
  range_list(0, draft.taxa.size).filter(taxon => is_candidate(draft, seen, taxon))
}

// Returns a flag for each taxon, which is set if it's a candidate.
pub fn flags(draft: Draft, seen: Observations) -> List<Bool> {
  claim terminates
  claim result.size == draft.taxa.size
  claim every taxon in 0..result.size { result[taxon] == is_candidate(draft, seen, taxon) }

  is_reached = routes.reached(draft, seen)
  var fits = List.filled(draft.taxa.size, false)
  for at, couplet in draft.couplets {
    invariant every taxon in 0..fits.size {
      fits[taxon] == any done in 0..at {
        is_reached[done] and may_name(draft, seen, draft.couplets[done].choices, taxon)
      }
    }

    if not is_reached[at] { continue }
    spec before = fits
    for done, choice in couplet.choices {
      invariant every taxon in 0..fits.size {
        fits[taxon] == (before[taxon] or may_name(draft, seen, couplet.choices[..done], taxon))
      }

      if choice.lead is :taxon(taxon) and routes.allows(draft, seen, choice) { fits[taxon] = true }
    }
  }

  fits
}

pub fn count(draft: Draft, seen: Observations) -> Size {
  claim result == positions(draft, seen).size

  flags(draft, seen).count(fits => fits)
}

// Whether `vague` leaves open every value that `sharp` does.
pub spec fn is_no_surer(vague: Observations, sharp: Observations) -> Bool {
  every character: Int {
    every value: Int {
      if may_have(sharp, character, value) { may_have(vague, character, value) }
    }
  }
}

// Becoming less sure never removes a candidate.
pub proof fn doubt_keeps_candidates(draft: Draft, sharp: Observations, vague: Observations) {
  require is_no_surer(vague, sharp)
  claim every taxon in 0..draft.taxa.size {
    if flags(draft, sharp)[taxon] { flags(draft, vague)[taxon] }
  }

  claim every taxon in 0..draft.taxa.size {
    if is_candidate(draft, sharp, taxon) { is_candidate(draft, vague, taxon) }
  }

  doubt_keeps_routes(draft, sharp, vague)
}

pub proof fn doubt_keeps_routes(draft: Draft, sharp: Observations, vague: Observations) {
  require is_no_surer(vague, sharp)
  claim every choice: Choice {
    if is_allowed(draft, sharp, choice) { is_allowed(draft, vague, choice) }
  }

  claim every couplet in 0..draft.couplets.size {
    if is_reachable(draft, sharp, couplet) { is_reachable(draft, vague, couplet) }
  }

  prove every choice: Choice {
    if is_allowed(draft, sharp, choice) { is_allowed(draft, vague, choice) }
  }

  prove every couplet in 0..draft.couplets.size {
    every route: Route {
      if is_route_to(draft, sharp, route, couplet) { is_route_to(draft, vague, route, couplet) }
    }
  }
}

// Whether the drafts are the same, except that `lenient` may have higher allowances.
pub spec fn is_no_stricter(lenient: Draft, strict: Draft) -> Bool {
  lenient.couplets == strict.couplets
    and lenient.taxa == strict.taxa
    and lenient.characters.size == strict.characters.size
    and every at, declared in strict.characters {
      lenient.characters[at].name == declared.name
        and lenient.characters[at].states == declared.states
        and lenient.characters[at].scale == declared.scale
        and routes.allowance_of(lenient, at) >= routes.allowance_of(strict, at)
    }
}

// Raising allowances never removes a candidate.
pub proof fn leniency_keeps_candidates(strict: Draft, lenient: Draft, seen: Observations) {
  require is_no_stricter(lenient, strict)
  claim every taxon in 0..strict.taxa.size {
    if is_candidate(strict, seen, taxon) { is_candidate(lenient, seen, taxon) }
  }

  // A reading that was near enough still is, so each choice and each route stays open.
  prove every condition: Condition {
    every value: Int {
      if routes.accepts(strict, condition, value) { routes.accepts(lenient, condition, value) }
    }
  }

  prove every choice: Choice {
    if is_allowed(strict, seen, choice) { is_allowed(lenient, seen, choice) }
  }

  prove every couplet in 0..strict.couplets.size {
    every route: Route {
      if is_route_to(strict, seen, route, couplet) { is_route_to(lenient, seen, route, couplet) }
    }
  }
}

pub proof fn same_positions(draft: Draft, one: Observations, other: Observations) {
  require every taxon in 0..draft.taxa.size {
    is_candidate(draft, one, taxon) == is_candidate(draft, other, taxon)
  }

  claim positions(draft, one) == positions(draft, other)

  filter_same(
    range_list(0, draft.taxa.size),
    taxon => is_candidate(draft, one, taxon),
    taxon => is_candidate(draft, other, taxon),
  )
}

// No candidate is lost while each choice that's allowed on an open route stays allowed.
pub proof fn open_choices_keep_candidates(draft: Draft, seen: Observations, later: Observations) {
  require every at, couplet in draft.couplets {
    every choice in couplet.choices {
      if is_reachable(draft, seen, at) and is_allowed(draft, seen, choice) {
        is_allowed(draft, later, choice)
      }
    }
  }

  claim every taxon in 0..draft.taxa.size {
    if is_candidate(draft, seen, taxon) { is_candidate(draft, later, taxon) }
  }

  spec in_both = range_list(0, draft.couplets.size)
    .map(at => is_reachable(draft, seen, at) and is_reachable(draft, later, at))
  routes.start_is_reachable(draft, seen)
  routes.start_is_reachable(draft, later)
  prove every from in 0..in_both.size {
    every to in 0..in_both.size {
      if in_both[from] and leads_on(draft, seen, from, to) { in_both[to] }
    }
  } by {
    // The choice is allowed both before and after, so it extends a route in each.
    routes.next_is_reachable(draft, seen, from, to)
    routes.next_is_reachable(draft, later, from, to)
  }

  // So no route that was open leaves the couplets that are still open.
  routes.nothing_is_missed(draft, seen, in_both)
}

// Whether the condition is true of a specimen that really has this value. No allowance is made.
spec fn holds_for(condition: Condition, actual: Int) -> Bool {
  condition.states.has(actual)
    or any amount in condition.amounts { amount.span.first <= actual <= amount.span.last }
}

// Whether someone who knew each of a specimen's `actual` values could follow the key by hand from
// this couplet to the taxon, in at most this many steps. It shares no definition with the search.
pub spec fn keys_out(draft: Draft, actual: [Int], from: Int, taxon: Int, steps: Int) -> Bool {
  decreases max(steps, 0)

  steps > 0 and 0 <= from < draft.couplets.size and any choice in draft.couplets[from].choices {
    (every condition in choice.conditions {
      0 <= condition.character < actual.size and holds_for(condition, actual[condition.character])
    })
      and match choice.lead {
        :taxon(named) => named == taxon
        :couplet(next) => keys_out(draft, actual, next, taxon, steps - 1)
      }
  }
}

// Whether each observation has the value that the specimen really has, or is within its allowance.
pub spec fn is_truthful(draft: Draft, seen: Observations, actual: [Int]) -> Bool {
  every character, possible in seen {
    allowance = routes.allowance_of(draft, character)
    0 <= character < actual.size and any span in possible {
      span.first - allowance <= actual[character] <= span.last + allowance
    }
  }
}

// However little was seen of a specimen, the taxon that it really is stays in the answer.
pub proof fn true_taxon_is_kept(
  draft: Draft,
  seen: Observations,
  actual: [Int],
  taxon: Size,
  steps: Int,
) {
  require is_truthful(draft, seen, actual), keys_out(draft, actual, 0, taxon, steps)
  claim taxon < draft.taxa.size and flags(draft, seen)[taxon]

  routes.start_is_reachable(draft, seen)
  keying_out_finds_a_candidate(draft, seen, actual, 0, taxon, steps)
}

proof fn keying_out_finds_a_candidate(
  draft: Draft,
  seen: Observations,
  actual: [Int],
  from: Int,
  taxon: Int,
  steps: Int,
) {
  require is_truthful(draft, seen, actual), is_reachable(draft, seen, from)
  require keys_out(draft, actual, from, taxon, steps)
  claim taxon < draft.taxa.size and is_candidate(draft, seen, taxon)
  decreases max(steps, 0)

  prove every condition: Condition {
    if 0 <= condition.character < actual.size
        and holds_for(condition, actual[condition.character])
        and (condition.states.size == 0 or routes.allowance_of(draft, condition.character) == 0) {
      routes.is_open(draft, seen, condition)
    }
  } by {
    true_condition_is_open(draft, seen, actual, condition)
  }

  prove every next in 0..draft.couplets.size {
    if leads_on(draft, seen, from, next) and keys_out(draft, actual, next, taxon, steps - 1) {
      taxon < draft.taxa.size and is_candidate(draft, seen, taxon)
    }
  } by {
    routes.next_is_reachable(draft, seen, from, next)
    keying_out_finds_a_candidate(draft, seen, actual, next, taxon, steps - 1)
  }
}

proof fn true_condition_is_open(
  draft: Draft,
  seen: Observations,
  actual: [Int],
  condition: Condition,
) {
  require is_truthful(draft, seen, actual), 0 <= condition.character < actual.size
  require holds_for(condition, actual[condition.character])
  require condition.states.size == 0 or routes.allowance_of(draft, condition.character) == 0
  claim routes.is_open(draft, seen, condition)

  spec value = actual[condition.character]
  if seen.get(condition.character) is some(possible) {
    spec allowance = routes.allowance_of(draft, condition.character)

    // Of the readings that were given, the nearest to the true value meets the condition.
    prove every span in possible {
      if span.first - allowance <= value <= span.last + allowance {
        routes.accepts(draft, condition, min(max(value, span.first), span.last))
          and may_have(seen, condition.character, min(max(value, span.first), span.last))
      }
    }
  } else {
    prove routes.accepts(draft, condition, value)
  }
}
