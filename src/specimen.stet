// Identifies one specimen, as observations of it are made, corrected and withdrawn.

must only panic explicitly

import ./amounts { Amount, BadAmount }
import ./candidates { is_candidate }
import ./draft { Character, Draft }
import ./key { Key }
import ./names { is_among }
import ./routes { Observations, is_allowed, is_reachable, may_have }
import ./spans { Span }

// It holds its key, so that its observations can't be read against another's characters.
pub type Specimen { pub readonly key: read Key, pub readonly seen: Observations }
  // Each observation leaves open some values of a character that the key has.
  claim every position, possible in @seen {
    0 <= position < @key.draft.characters.size
      and possible.size > 0
      and if @key.draft.characters[position].scale is none {
        every span in possible { span.last < @key.draft.characters[position].states.size }
      }
  }

pub type BadObservation =
  | no_such_character(name: Text)
  | no_such_state(character: Text, state: Text, known: List<Text>)
  | no_states(character: Text)
  | bad_amount(character: Text, amount: BadAmount)

pub BadObservation is Shown {
  fn text(self) -> Text {
    match self {
      :no_such_character(name) => "the key has no character '{name}'"
      :no_such_state(character, state, known) =>
        "'{state}' isn't a state of '{character}', which may be {known.join(", ")}"
      :no_states(character) => "'{character}' needs at least one state"
      :bad_amount(character, amount) => "for '{character}', {amount}"
    }
  }
}

// Every character is unknown at first.
pub fn Specimen.new(key: Key) -> Specimen {
  claim identical(result.key, key) and result.seen.is_empty()

  Specimen { key, seen: Map() }
}

// Whether what was typed is this character's name, and one or more of its states or amounts. A
// measure takes just one.
pub spec fn describes(declared: Character, character: Str, states: [Text]) -> Bool {
  names.same(declared.name, character)
    and states.size > 0
    and if declared.scale is some(scale) {
      (scale is :count or states.size == 1)
        and every text in states { Amount.read(text, scale) succeeds }
    } else {
      every state in states { is_among(state, declared.states) }
    }
}

// Whether one of the states or amounts that were typed has this value.
pub spec fn includes(declared: Character, states: [Text], value: Int) -> Bool {
  if declared.scale is some(scale) {
    any text in states { amounts.covers(text, scale, value) }
  } else {
    0 <= value < declared.states.size and is_among(declared.states[value], states)
  }
}

// Whether just the given values of the named character are left open, and the others are left
// alone.
pub spec fn is_recorded(
  characters: [Character],
  after: Observations,
  before: Observations,
  character: Str,
  states: [Text],
) -> Bool {
  every position, declared in characters {
    if names.same(declared.name, character) {
      after.has(position) and every value: Int {
        may_have(after, position, value) == includes(declared, states, value)
      }
    } else {
      after.get(position) == before.get(position)
    }
  }
}

// Records that the character has one of these states. Give one if it's known, and a few if it's
// uncertain. For a measure or a count, give amounts such as "3 to 8" in their place. This replaces
// what was observed of that character before.
pub fn Specimen.observe(edit self, character: Str, states: [Text]) fails BadObservation {
  spec characters = (old @key).draft.characters
  claim succeeds == any declared in characters { describes(declared, character, states) }
  claim if fails { identical(self, old self) }
  claim identical(@key, old @key)
  claim if succeeds { is_recorded(characters, @seen, old @seen, character, states) }

  position = @find_character(character)
  declared = @key.draft.characters[position]
  if states.is_empty() { fail :no_states(declared.name) }
  @seen[position] = spans.in_order(read_values(declared, states))
}

// Observes a list as it's typed for the command, with commas between its states or amounts. The
// command can't split it first, since "100,200" may be two states but can't be two amounts.
internal fn Specimen.observe_list(edit self, character: Str, list: Str) fails BadObservation {
  spec characters = (old @key).draft.characters
  spec items = names.split_list(list)
  claim succeeds == any declared in characters {
    describes(declared, character, items) and can_be_split(declared, list)
  }

  claim if fails { identical(self, old self) }
  claim identical(@key, old @key)
  claim if succeeds { is_recorded(characters, @seen, old @seen, character, items) }

  position = @find_character(character)
  @seen[position] = spans.in_order(read_listed_values(@key.draft.characters[position], list))
}

spec fn can_be_split(declared: Character, list: Str) -> Bool {
  if declared.scale is some(scale) { amounts.check_commas(list, scale) succeeds }
}

fn read_listed_values(declared: Character, list: Str) -> List<Span> fails BadObservation {
  proved require names.are_distinct(declared.states)
  spec items = names.split_list(list)
  claim succeeds == (describes(declared, declared.name, items) and can_be_split(declared, list))
  claim if succeeds { are_values_of(declared, items, result) }

  scale = declared.scale else return read_values(declared, names.split_list(list))
  given = amounts.read_list(list, scale) catch e { fail :bad_amount(declared.name, e) }
  prove every at, amount in given { Amount.read(items[at], scale) returns one and one == amount }
  given.map(amount => amount.span)
}

// Whether the spans have just the values of the states or amounts that were typed.
spec fn are_values_of(declared: Character, states: [Text], values: [Span]) -> Bool {
  values.size > 0
    and (every value: Int {
      spans.is_in_any(value, values) == includes(declared, states, value)
    })
    and if declared.scale is none {
      every span in values { span.last < declared.states.size }
    }
}

fn read_values(declared: Character, states: [Text]) -> List<Span> fails BadObservation {
  proved require states.size > 0, names.are_distinct(declared.states)
  claim succeeds == describes(declared, declared.name, states)
  claim if succeeds { are_values_of(declared, states, result) }

  if declared.scale is some(scale) {
    given = amounts.read_all(states, scale) catch e { fail :bad_amount(declared.name, e) }
    return given.map(amount => amount.span)
  }

  positions = names.positions_in(declared.states)
  states.map(state => {
    at = positions.get(names.identity(state))
      else fail BadObservation.no_such_state(declared.name, state, copy declared.states)
    Span.of_state(at)
  })
}

// Makes the character unknown again.
pub fn Specimen.forget(edit self, character: Str) fails BadObservation {
  spec characters = (old @key).draft.characters
  claim succeeds == any declared in characters { names.same(declared.name, character) }
  claim if fails { identical(self, old self) }
  claim identical(@key, old @key)
  claim candidates.is_no_surer(@seen, old @seen)
  claim every position, declared in characters {
    if names.same(declared.name, character) {
      not @seen.has(position)
    } else {
      @seen.get(position) == (old @seen).get(position)
    }
  }

  _ = @seen.swap_remove(@find_character(character))
}

fn Specimen.find_character(self, name: Str) -> Size fails BadObservation {
  spec characters = @key.draft.characters
  claim succeeds == any declared in characters { names.same(declared.name, name) }
  claim if succeeds {
    result < characters.size and every position, declared in characters {
      names.same(declared.name, name) == (position == result)
    }
  }

  wanted = names.identity(name)
  @key.draft.characters.find_where(character => names.identity(character.name) == wanted)
    else fail :no_such_character(name)
}

// The taxa that fit the observations, in the order that the key first names them.
pub fn Specimen.candidates(self) -> List<Text> {
  spec taxa = @key.draft.taxa

  // These are just the candidates, in the key's order, and no name is listed twice.
  claim result == candidates.positions(@key.draft, @seen).map(taxon => taxa[taxon])
  claim names.are_distinct(result)

  fits = candidates.flags(@key.draft, @seen)
  var found = List<Text>()
  for taxon, name in @key.draft.taxa {
    if fits[taxon] { found.push(name) }
  }

  found
}

pub spec fn is_dead_end(draft: Draft, seen: Observations, couplet: Int) -> Bool {
  0 <= couplet < draft.couplets.size
    and is_reachable(draft, seen, couplet)
    and every choice in draft.couplets[couplet].choices { not is_allowed(draft, seen, choice) }
}

// The numbers of the couplets that the specimen may get to, but where it fits no choice. Either an
// observation is wrong, that route isn't the specimen's, or the key doesn't cover it.
pub fn Specimen.dead_ends(self) -> List<Int> {
  spec couplets = @key.draft.couplets
  claim result == range_list(0, couplets.size)
    .filter(at => is_dead_end(@key.draft, @seen, at))
    .map(at => couplets[at].number)

  is_reached = routes.reached(@key.draft, @seen)
  var numbers = List<Int>()
  for at, couplet in @key.draft.couplets {
    if is_reached[at]
        and not couplet.choices.any(choice => routes.allows(@key.draft, @seen, choice)) {
      numbers.push(couplet.number)
    }
  }

  numbers
}
