// Identifies one specimen, as observations of it are made, corrected and withdrawn.

must only panic explicitly

import ./amounts { Amount, BadAmount }
import ./candidates { is_candidate }
import ./draft { Character, Draft }
import ./key { Key }
import ./names { is_among }
import ./routes { Observations, is_allowed, is_reachable, may_have }
import ./spans { Span }

// It holds its key, so that its observations can't be read against another's characters.
pub type Specimen { pub readonly key: read Key, pub readonly seen: Observations }
  // Each observation leaves open some values of a character that the key has.
  claim every position, possible in @seen {
    0 <= position < @key.draft.characters.size
      and possible.size > 0
      and if @key.draft.characters[position].scale is none {
        every span in possible { span.last < @key.draft.characters[position].states.size }
      }
  }

pub type BadObservation =
  | no_such_character(name: Text)
  | no_such_state(character: Text, state: Text, known: List<Text>)
  | no_states(character: Text)
  | bad_amount(character: Text, amount: BadAmount)

pub BadObservation is Shown {
  fn text(self) -> Text {
    match self {
      :no_such_character(name) => "the key has no character '{name}'"
      :no_such_state(character, state, known) =>
        "'{state}' isn't a state of '{character}', which may be {known.join(", ")}"
      :no_states(character) => "'{character}' needs at least one state"
      :bad_amount(character, amount) => "for '{character}', {amount}"
    }
  }
}

// Every character is unknown at first.
pub fn Specimen.new(key: Key) -> Specimen {
  claim identical(result.key, key) and result.seen.is_empty()

  Specimen { key, seen: Map() }
}

// Whether what was typed is this character's name, and one or more of its states or amounts. A
// measure takes just one.
pub spec fn describes(declared: Character, character: Str, states: [Text]) -> Bool {
  names.same(declared.name, character)
    and states.size > 0
    and if declared.scale is some(scale) {
      (scale is :count or states.size == 1)
        and every text in states { Amount.read(text, scale) succeeds }
    } else {
      every state in states { is_among(state, declared.states) }
    }
}

// Whether one of the states or amounts that were typed has this value.
pub spec fn includes(declared: Character, states: [Text], value: Int) -> Bool {
  if declared.scale is some(scale) {
    any text in states { amounts.covers(text, scale, value) }
  } else {
    0 <= value < declared.states.size and is_among(declared.states[value], states)
  }
}

// Records that the character has one of these states. Give one if it's known, and a few if it's
// uncertain. For a measure or a count, give amounts such as "3 to 8" in their place. This replaces
// what was observed of that character before.
pub fn Specimen.observe(edit self, character: Str, states: [Text]) fails BadObservation {
  spec characters = (old @key).draft.characters
  claim succeeds == any declared in characters { describes(declared, character, states) }
  claim if fails { identical(self, old self) }
  claim identical(@key, old @key)

  // Just the given values of the named character are left open, and the others are left alone.
  claim if succeeds {
    every position, declared in characters {
      if names.same(declared.name, character) {
        @seen.has(position) and every value: Int {
          may_have(@seen, position, value) == includes(declared, states, value)
        }
      } else {
        @seen.get(position) == (old @seen).get(position)
      }
    }
  }

  position = @find_character(character)
  declared = @key.draft.characters[position]
  if states.is_empty() { fail :no_states(declared.name) }
  @seen[position] = spans.in_order(read_values(declared, states))
}

fn read_values(declared: Character, states: [Text]) -> List<Span> fails BadObservation {
  proved require states.size > 0, names.are_distinct(declared.states)
  claim succeeds == describes(declared, declared.name, states)
  claim if succeeds {
    result.size > 0 and every value: Int {
      spans.is_in_any(value, result) == includes(declared, states, value)
    }
  }

  claim if succeeds and declared.scale is none {
    every span in result { span.last < declared.states.size }
  }

  if declared.scale is some(scale) {
    given = amounts.read_all(states, scale) catch e { fail :bad_amount(declared.name, e) }
    return given.map(amount => amount.span)
  }

  positions = names.positions_in(declared.states)
  states.map(state => {
    at = positions.get(names.identity(state))
      else fail BadObservation.no_such_state(declared.name, state, copy declared.states)
    Span.of_state(at)
  })
}

// Makes the character unknown again.
pub fn Specimen.forget(edit self, character: Str) fails BadObservation {
  spec characters = (old @key).draft.characters
  claim succeeds == any declared in characters { names.same(declared.name, character) }
  claim if fails { identical(self, old self) }
  claim identical(@key, old @key)
  claim candidates.is_no_surer(@seen, old @seen)
  claim every position, declared in characters {
    if names.same(declared.name, character) {
      not @seen.has(position)
    } else {
      @seen.get(position) == (old @seen).get(position)
    }
  }

  _ = @seen.swap_remove(@find_character(character))
}

fn Specimen.find_character(self, name: Str) -> Size fails BadObservation {
  spec characters = @key.draft.characters
  claim succeeds == any declared in characters { names.same(declared.name, name) }
  claim if succeeds {
    result < characters.size and every position, declared in characters {
      names.same(declared.name, name) == (position == result)
    }
  }

  wanted = names.identity(name)
  @key.draft.characters.find_where(character => names.identity(character.name) == wanted)
    else fail :no_such_character(name)
}

// The taxa that fit the observations, in the order that the key first names them.
pub fn Specimen.candidates(self) -> List<Text> {
  spec taxa = @key.draft.taxa
  claim every taxon, name in taxa {
    if is_candidate(@key.draft, @seen, taxon) { result.has(name) }
  }

  claim every name in result {
    any taxon in 0..taxa.size {
      taxa[taxon] == name and is_candidate(@key.draft, @seen, taxon)
    }
  }

  // They're in the key's order, and no name is listed twice.
  claim result == candidates.positions(@key.draft, @seen).map(taxon => taxa[taxon])
  claim names.are_distinct(result)

  fits = candidates.flags(@key.draft, @seen)
  var found = List<Text>()
  for taxon, name in @key.draft.taxa {
    if fits[taxon] { found.push(name) }
  }

  found
}

pub spec fn is_dead_end(draft: Draft, seen: Observations, couplet: Int) -> Bool {
  0 <= couplet < draft.couplets.size
    and is_reachable(draft, seen, couplet)
    and every choice in draft.couplets[couplet].choices { not is_allowed(draft, seen, choice) }
}

// The numbers of the couplets that the specimen may get to, but where it fits no choice. Either an
// observation is wrong, that route isn't the specimen's, or the key doesn't cover it.
pub fn Specimen.dead_ends(self) -> List<Int> {
  spec couplets = @key.draft.couplets
  claim result == range_list(0, couplets.size)
    .filter(at => is_dead_end(@key.draft, @seen, at))
    .map(at => couplets[at].number)

  is_reached = routes.reached(@key.draft, @seen)
  var numbers = List<Int>()
  for at, couplet in @key.draft.couplets {
    if is_reached[at]
        and not couplet.choices.any(choice => routes.allows(@key.draft, @seen, choice)) {
      numbers.push(couplet.number)
    }
  }

  numbers
}
