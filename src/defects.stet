// What a draft needs apart from sound routes. A key's text is held to the same rules as it's read,
// but a draft can also be built by hand.

must only panic explicitly

import ./draft { Choice, Couplet, Draft }
import ./names { are_distinct }

// Each holds positions in the draft's lists. For a repeat, that's the later of the two.
pub type Defect =
  | repeated_character(character: Size)
  | repeated_state(character: Size, state: Size)
  | repeated_taxon(taxon: Size)
  | repeated_number(couplet: Size)
  | too_few_choices(couplet: Size)
  | no_conditions(couplet: Size, choice: Size)
  | asks_twice(couplet: Size, choice: Size)

pub spec fn asks_each_once(choice: Choice) -> Bool {
  every later, condition in choice.conditions {
    every earlier in 0..later { choice.conditions[earlier].character != condition.character }
  }
}

pub spec fn offers_choices(couplet: Couplet) -> Bool {
  couplet.choices.size >= 2
    and every choice in couplet.choices { choice.conditions.size > 0 and asks_each_once(choice) }
}

// Whether a name or a number that someone types or reads can only mean one thing.
pub spec fn is_unambiguous(draft: Draft) -> Bool {
  (every later, character in draft.characters {
    every earlier in 0..later {
      not names.same(draft.characters[earlier].name, character.name)
    }
  })
    and (every character in draft.characters { are_distinct(character.states) })
    and are_distinct(draft.taxa)
    and every later, couplet in draft.couplets {
      every earlier in 0..later { draft.couplets[earlier].number != couplet.number }
    }
}

pub spec fn is_well_formed(draft: Draft) -> Bool {
  is_unambiguous(draft) and every couplet in draft.couplets { offers_choices(couplet) }
}

pub spec fn has_defect(draft: Draft, defect: Defect) -> Bool {
  match defect {
    :repeated_character(at) => at < draft.characters.size and any earlier in 0..at {
      names.same(draft.characters[earlier].name, draft.characters[at].name)
    }
    :repeated_state(character, at) =>
      character < draft.characters.size and names.is_repeat(draft.characters[character].states, at)
    :repeated_taxon(at) => names.is_repeat(draft.taxa, at)
    :repeated_number(at) => at < draft.couplets.size
      and any earlier in 0..at { draft.couplets[earlier].number == draft.couplets[at].number }
    :too_few_choices(at) => at < draft.couplets.size and draft.couplets[at].choices.size < 2
    :no_conditions(at, choice) => at < draft.couplets.size
      and choice < draft.couplets[at].choices.size
      and draft.couplets[at].choices[choice].conditions.size == 0
    :asks_twice(at, choice) => at < draft.couplets.size
      and choice < draft.couplets[at].choices.size
      and not asks_each_once(draft.couplets[at].choices[choice])
  }
}

// Returns one defect, if there are any.
pub fn find_defect(draft: Draft) -> Defect? {
  claim (result is none) == is_well_formed(draft)
  claim if result is some(defect) { has_defect(draft, defect) }

  find_ambiguity(draft) else find_faulty_couplet(draft)
}

fn find_ambiguity(draft: Draft) -> Defect? {
  claim if result is some(defect) { has_defect(draft, defect) } else { is_unambiguous(draft) }

  if find_repeat(draft.characters.map(character => names.identity(character.name))) is some(at) {
    return :repeated_character(at)
  }

  for position, character in draft.characters {
    if find_repeated_name(character.states) is some(at) { return :repeated_state(position, at) }
  }

  if find_repeated_name(draft.taxa) is some(at) { return :repeated_taxon(at) }
  if find_repeat(draft.couplets.map(couplet => couplet.number)) is some(at) {
    return :repeated_number(at)
  }

  none
}

fn find_faulty_couplet(draft: Draft) -> Defect? {
  claim if result is some(defect) {
    has_defect(draft, defect)
  } else {
    every couplet in draft.couplets { offers_choices(couplet) }
  }

  for at, couplet in draft.couplets {
    if couplet.choices.size < 2 { return :too_few_choices(at) }
    for nth, choice in couplet.choices {
      if choice.conditions.is_empty() { return :no_conditions(at, nth) }
      if asks_twice(choice) { return :asks_twice(at, nth) }
    }
  }

  none
}

fn asks_twice(choice: Choice) -> Bool {
  claim result == not asks_each_once(choice)

  find_repeat(choice.conditions.map(condition => condition.character)) is not none
}

fn find_repeated_name(list: [Text]) -> Size? {
  claim if result is some(at) { names.is_repeat(list, at) } else { are_distinct(list) }

  find_repeat(list.map(name => names.identity(name)))
}

// Returns the position of an item that equals an earlier one.
fn find_repeat<T: Key + Copy>(items: [T]) -> Size? {
  claim if result is some(at) {
    at < items.size and any earlier in 0..at { items[earlier] == items[at] }
  } else {
    every later in 0..items.size {
      every earlier in 0..later { items[earlier] != items[later] }
    }
  }

  var found = Set<T>()
  for at, item in items {
    invariant every other in found { items[..at].has(other) }

    if not found.add(item) { return at }
  }

  none
}
