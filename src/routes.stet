// Follows every route through a key that some observations allow.

must only panic explicitly

import ./draft { Choice, Condition, Draft, Lead }
import ./spans { Rising, Span, is_in_any, is_near }

// The values that each observed character may have. A character that has no entry is unknown. A
// measure's are its readings as they were given, and any allowance is made when they're compared.
pub type Observations = Map<Int, Rising>

// The positions of some couplets, in the order that they're visited.
pub spec data Route { stops: List<Int> }

pub spec fn may_have(seen: Observations, character: Int, value: Int) -> Bool {
  if seen.get(character) is some(possible) { is_in_any(value, possible) } else { true }
}

pub spec fn allowance_of(draft: Draft, character: Int) -> Int {
  if draft.characters.get(character) is some(declared) and declared.allowance is some(allowance) {
    allowance.distance
  } else {
    0
  }
}

// Whether a specimen may meet the condition, if its character is observed to have this value.
pub spec fn accepts(draft: Draft, condition: Condition, value: Int) -> Bool {
  condition.states.has(value) or any amount in condition.amounts {
    is_near(value, amount.span, allowance_of(draft, condition.character))
  }
}

// Whether the condition shares a value with what has been seen.
pub spec fn is_open(draft: Draft, seen: Observations, condition: Condition) -> Bool {
  any value: Int {
    accepts(draft, condition, value) and may_have(seen, condition.character, value)
  }
}

// Whether a specimen could meet each of the choice's conditions, for all that has been seen.
pub spec fn is_allowed(draft: Draft, seen: Observations, choice: Choice) -> Bool {
  every condition in choice.conditions { is_open(draft, seen, condition) }
}

pub spec fn leads_on(draft: Draft, seen: Observations, from: Int, to: Int) -> Bool {
  0 <= from < draft.couplets.size and any choice in draft.couplets[from].choices {
    is_allowed(draft, seen, choice) and choice.lead is :couplet(next) and next == to
  }
}

pub spec fn is_route_to(draft: Draft, seen: Observations, route: Route, end: Int) -> Bool {
  stops = route.stops
  stops.size > 0
    and stops[0] == 0
    and stops[stops.size - 1] == end
    and every i in 1..stops.size { leads_on(draft, seen, stops[i - 1], stops[i]) }
}

// Whether allowed choices lead from the start to this couplet.
pub spec fn is_reachable(draft: Draft, seen: Observations, couplet: Int) -> Bool {
  opaque
  any route: Route { is_route_to(draft, seen, route, couplet) }
}

// Suggestions take a sixth longer if this is left as a call.
pub inline fn allows(draft: Draft, seen: Observations, choice: Choice) -> Bool {
  proved require every condition in choice.conditions {
    0 <= condition.character < draft.characters.size
  }

  claim result == is_allowed(draft, seen, choice)

  choice.conditions.all(condition => may_meet(draft, seen, condition))
}

fn may_meet(draft: Draft, seen: Observations, condition: Condition) -> Bool {
  proved require 0 <= condition.character < draft.characters.size
  claim result == is_open(draft, seen, condition)

  prove every amount in condition.amounts { accepts(draft, condition, amount.span.first) }

  // An unknown character meets any condition that asks for some value. No draft has an empty one,
  // but allowing for it spares each caller the proof of that, and leaving it out was no quicker.
  possible = seen.get(condition.character)
    else return not (condition.states.is_empty() and condition.amounts.is_empty())
  shares_a_value(draft, possible, condition)
}

fn shares_a_value(draft: Draft, possible: Rising, condition: Condition) -> Bool {
  proved require 0 <= condition.character < draft.characters.size
  claim result == any value: Int {
    accepts(draft, condition, value) and is_in_any(value, possible)
  }

  allowance = draft.characters[condition.character].allowance_distance()

  // Each state or band that a suggestion tries is one span, and searching that takes twice as long.
  if possible is [only] {
    // If it comes near enough to an amount, so does the first of its values that isn't too low.
    prove every amount in condition.amounts {
      if only.overlaps(amount.span.widened(allowance)) {
        accepts(draft, condition, max(only.first, amount.span.first - allowance))
          and is_in_any(max(only.first, amount.span.first - allowance), possible)
      }
    }

    return condition.states.any(state => only.first <= state <= only.last)
      or condition.amounts.any(amount => only.overlaps(amount.span.widened(allowance)))
  }

  condition.states.any(state => spans.next_value(possible, state) == state)
    or condition.amounts.any(amount => {
      readings = amount.span.widened(allowance)
      spans.next_value(possible, readings.first) is some(next) and next <= readings.last
    })
}

// Returns a flag for each couplet, which is set if the observations allow a route to it. Each
// couplet is visited once, however many routes meet there, so this ends even if the draft loops.
pub fn reached(draft: Draft, seen: Observations) -> List<Bool> {
  claim terminates
  claim result.size == draft.couplets.size
  claim every couplet in 0..result.size { result[couplet] == is_reachable(draft, seen, couplet) }

  var is_reached = List.filled(draft.couplets.size, false), waiting: List<Size> = [0]
  is_reached[0] = true
  proof start_is_reachable(draft, seen)
  while waiting.pop() is some(from) {
    invariant every couplet in waiting { couplet < is_reached.size and is_reached[couplet] }

    // Nothing is flagged needlessly, and a flagged couplet is either waiting or fully followed.
    invariant are_reachable(draft, seen, is_reached)
    invariant every couplet in 0..is_reached.size {
      if is_reached[couplet] and not waiting.has(couplet) {
        are_followed(draft, seen, draft.couplets[couplet].choices, is_reached)
      }
    }

    decreases is_reached.count(flag => not flag) + waiting.size

    spec work_left = is_reached.count(flag => not flag) + waiting.size
    choices = draft.couplets[from].choices
    for at, choice in choices {
      invariant is_reached.count(flag => not flag) + waiting.size == work_left
      invariant every couplet in waiting { couplet < is_reached.size and is_reached[couplet] }
      invariant are_reachable(draft, seen, is_reached)
      invariant are_followed(draft, seen, choices[..at], is_reached)
      invariant every couplet in 0..is_reached.size {
        if is_reached[couplet] and couplet != from and not waiting.has(couplet) {
          are_followed(draft, seen, draft.couplets[couplet].choices, is_reached)
        }
      }

      if choice.lead is :couplet(next) and not is_reached[next] and allows(draft, seen, choice) {
        proof next_is_reachable(draft, seen, from, next)
        is_reached[next] = true
        waiting.push(next)
      }
    }
  }

  proof nothing_is_missed(draft, seen, is_reached)
  is_reached
}

spec fn are_reachable(draft: Draft, seen: Observations, flags: [Bool]) -> Bool {
  every couplet in 0..flags.size {
    if flags[couplet] { is_reachable(draft, seen, couplet) }
  }
}

// Whether every couplet that one of these choices may lead to is flagged.
pub spec fn are_followed(
  draft: Draft,
  seen: Observations,
  choices: [Choice],
  flags: [Bool],
) -> Bool {
  every choice in choices {
    if choice.lead is :couplet(next) and is_allowed(draft, seen, choice) {
      0 <= next < flags.size and flags[next]
    }
  }
}

// While nothing has been seen, each of a draft's choices is allowed.
pub proof fn unknown_allows_all(draft: Draft) {
  claim every couplet in draft.couplets {
    every choice in couplet.choices { is_allowed(draft, Map(), choice) }
  }

  prove every condition: Condition {
    (every state in condition.states { accepts(draft, condition, state) })
      and every amount in condition.amounts { accepts(draft, condition, amount.span.first) }
  }
}

pub proof fn start_is_reachable(draft: Draft, seen: Observations) {
  claim is_reachable(draft, seen, 0)

  prove is_route_to(draft, seen, Route { stops: [0] }, 0)
}

pub proof fn next_is_reachable(draft: Draft, seen: Observations, from: Int, to: Int) {
  require is_reachable(draft, seen, from), leads_on(draft, seen, from, to)
  claim is_reachable(draft, seen, to)

  prove every route: Route {
    if is_route_to(draft, seen, route, from) {
      is_route_to(draft, seen, Route { stops: route.stops + [to] }, to)
    }
  }
}

// No route can leave a set of couplets whose choices have all been followed.
pub proof fn nothing_is_missed(draft: Draft, seen: Observations, flags: [Bool]) {
  require flags.size == draft.couplets.size, flags[0]
  require every couplet in 0..flags.size {
    if flags[couplet] {
      are_followed(draft, seen, draft.couplets[couplet].choices, flags)
    }
  }

  claim every couplet in 0..flags.size {
    if is_reachable(draft, seen, couplet) { flags[couplet] }
  }
}
