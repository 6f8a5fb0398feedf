// The parts of an identification key. They refer to each other by their positions in a Draft's
// lists, and their names and numbers are only for people. A position is an Int and not a Size, so
// that a negative one gets as far as Draft.new, and is refused there without a panic.

must only panic explicitly

import ./amounts { Allowance, Amount, Scale, is_measure_in, is_same_scale, is_unit }
import ./spans { Distance }

// An observable feature, such as leaf shape, and the states that it can have. A measure or a count
// has a scale in their place, and a measure may have an allowance.
pub data Character {
  name: Text,
  states: List<Text> = [],
  scale: Scale? = none,
  allowance: Allowance? = none,
}

// How far what's observed of the character may be from its true value.
internal fn Character.allowance_distance(self) -> Distance { @allowance?.distance else 0 }

// The distance of the character's allowance, or 0 if it has none. Other projects call it by this
// name.
pub fn Character.margin(self) -> Distance { @allowance_distance() }

// Holds for a specimen whose character has any one of these states, or a value in any one of these
// amounts.
pub data Condition { character: Int, states: List<Int> = [], amounts: List<Amount> = [] }

pub type Lead = couplet(Int) | taxon(Int)

// A specimen takes a choice if it meets all of the conditions.
pub data Choice { conditions: List<Condition>, lead: Lead }

pub data Couplet { number: Int, choices: List<Choice> }

// A key that hasn't been through Key.check. It starts at its first couplet. The only way to get one
// is Draft.new.
pub type Draft {
  pub readonly characters: List<Character>,
  pub readonly couplets: List<Couplet>,
  pub readonly taxa: List<Text>,
}
  claim @couplets.size > 0

  // A measure or a count has no states, and a measure's unit is a word.
  claim every character in @characters {
    (character.scale is none or character.states.size == 0)
      and if character.scale is some(:measure(unit)) { is_unit(unit) }
  }

  // Only a measure has an allowance, and it's in that measure's unit.
  claim every character in @characters {
    if character.allowance is some(allowance) { is_measure_in(character.scale, allowance.unit) }
  }

  // Every position refers to something, and no condition is impossible to meet.
  claim every couplet in @couplets {
    every choice in couplet.choices {
      match choice.lead {
        :couplet(next) => 0 <= next < @couplets.size
        :taxon(taxon) => 0 <= taxon < @taxa.size
      }
    }
  }

  claim every couplet in @couplets {
    every choice in couplet.choices {
      every condition in choice.conditions {
        0 <= condition.character < @characters.size
          and condition.states.size + condition.amounts.size > 0
          and every state in condition.states {
            0 <= state < @characters[condition.character].states.size
          }
      }
    }
  }

  // Each amount is on its character's scale, and a measure is asked for just one.
  claim every couplet in @couplets {
    every choice in couplet.choices {
      every condition in choice.conditions {
        every amount in condition.amounts {
          @characters.get(condition.character) is some(character)
            and is_same_scale(character.scale, amount.scale)
            and (amount.scale is :count or condition.amounts.size == 1)
        }
      }
    }
  }

pub Draft is Equal

// Why some parts don't make a draft. `couplet` and `choice` are positions, and `number` is the
// couplet's own.
pub type BadParts =
  | no_couplets
  | states_and_scale(character: Text)
  | bad_unit(character: Text, unit: Text)
  | bad_allowance(character: Text, unit: Text)  // The unit is the one that it was read for.
  | bad_choice(couplet: Size, number: Int, choice: Size, slip: Slip)

// What's wrong with a choice.
pub type Slip =
  | no_such_couplet(position: Int)
  | no_such_taxon(position: Int)
  | no_such_character(position: Int)
  | no_such_state(character: Text, position: Int)
  | no_states(character: Text)  // The condition has no amounts either.
  | wrong_scale(character: Text)
  | several_amounts(character: Text)

pub BadParts is Shown {
  fn text(self) -> Text {
    match self {
      :no_couplets => "the key has no couplets"
      :states_and_scale(character) =>
        "'{character}' is a measure or a count, so it can't have states"
      :bad_unit(character, unit) => "the unit '{unit}' of '{character}' isn't one word of letters"
      :bad_allowance(character, unit) =>
        "'{character}' has an allowance for a measure in {unit}, which it isn't"
      :bad_choice(_, number, choice, slip) =>
        "choice {choice + 1} of couplet {number} {describe(slip)}"
    }
  }
}

fn describe(slip: Slip) -> Text {
  match slip {
    :no_such_couplet(at) => "leads to the couplet at position {at}, which the key doesn't have"
    :no_such_taxon(at) => "leads to the taxon at position {at}, which the key doesn't have"
    :no_such_character(at) =>
      "asks about the character at position {at}, which the key doesn't have"
    :no_such_state(character, at) =>
      "asks for the state at position {at}, which '{character}' doesn't have"
    :no_states(character) => "asks for no state of '{character}'"
    :wrong_scale(character) => "asks for an amount that isn't on the scale of '{character}'"
    :several_amounts(character) => "asks for several amounts of '{character}', which is a measure"
  }
}

spec fn has_slip(
  characters: [Character],
  couplet_count: Int,
  taxon_count: Int,
  choice: Choice,
  slip: Slip,
) -> Bool {
  match slip {
    :no_such_couplet(at) => choice.lead == :couplet(at) and not (0 <= at < couplet_count)
    :no_such_taxon(at) => choice.lead == :taxon(at) and not (0 <= at < taxon_count)
    :no_such_character(at) => not (0 <= at < characters.size)
      and any condition in choice.conditions { condition.character == at }
    :no_such_state(name, at) => any condition in choice.conditions {
      characters.get(condition.character) is some(character)
        and character.name == name
        and condition.states.has(at)
        and not (0 <= at < character.states.size)
    }
    :no_states(name) => any condition in choice.conditions {
      characters.get(condition.character) is some(character)
        and character.name == name
        and condition.states.size == 0
        and condition.amounts.size == 0
    }
    :wrong_scale(name) => any condition in choice.conditions {
      characters.get(condition.character) is some(character)
        and character.name == name
        and any amount in condition.amounts { not is_same_scale(character.scale, amount.scale) }
    }
    :several_amounts(name) => any condition in choice.conditions {
      characters.get(condition.character) is some(character)
        and character.name == name
        and character.scale is some(:measure(_))
        and condition.amounts.size > 1
    }
  }
}

// Makes a draft from any parts, or fails with one thing that's wrong with them.
pub fn Draft.new(
  take characters: List<Character>,
  take couplets: List<Couplet>,
  take taxa: List<Text>,
) -> Draft fails BadParts {
  claim if succeeds {
    result.characters == old characters
      and result.couplets == old couplets
      and result.taxa == old taxa
  }

  // Parts are only refused for a mistake that's really there.
  claim if fails :no_couplets { (old couplets).size == 0 }
  claim if fails :states_and_scale(name) {
    any character in old characters {
      character.name == name and character.scale is not none and character.states.size > 0
    }
  }

  claim if fails :bad_unit(name, unit) {
    not is_unit(unit) and any character in old characters {
      character.name == name and character.scale is some(:measure(own)) and own == unit
    }
  }

  claim if fails :bad_allowance(name, unit) {
    any character in old characters {
      character.name == name
        and character.allowance is some(allowance)
        and allowance.unit == unit
        and not is_measure_in(character.scale, unit)
    }
  }

  claim if fails :bad_choice(at, number, nth, slip) {
    (old couplets).get(at) is some(couplet)
      and couplet.number == number
      and couplet.choices.get(nth) is some(choice)
      and has_slip(old characters, (old couplets).size, (old taxa).size, choice, slip)
  }

  if couplets.is_empty() { fail :no_couplets }
  for character in characters {
    if character.allowance is some(allowance)
        and not amounts.same_scale(character.scale, :measure(allowance.unit)) {
      fail :bad_allowance(character.name, allowance.unit)
    }

    scale = character.scale else continue
    if not character.states.is_empty() { fail :states_and_scale(character.name) }
    if scale is :measure(unit) and not is_unit(unit) { fail :bad_unit(character.name, unit) }
  }

  for at, couplet in couplets {
    for nth, choice in couplet.choices {
      if find_slip(characters, couplets.size, taxa.size, choice) is some(slip) {
        fail :bad_choice(at, couplet.number, nth, slip)
      }
    }
  }

  Draft { characters, couplets, taxa }
}

fn find_slip(
  characters: [Character],
  couplet_count: Size,
  taxon_count: Size,
  choice: Choice,
) -> Slip? {
  for condition in choice.conditions {
    character =
      characters.get(condition.character) else return :no_such_character(condition.character)
    if condition.states.is_empty() and condition.amounts.is_empty() {
      return :no_states(character.name)
    }

    for state in condition.states {
      if not (0 <= state < character.states.size) { return :no_such_state(character.name, state) }
    }

    if condition.amounts.any(amount => not amounts.same_scale(character.scale, amount.scale)) {
      return :wrong_scale(character.name)
    }

    if character.scale is some(:measure(_)) and condition.amounts.size > 1 {
      return :several_amounts(character.name)
    }
  }

  match choice.lead {
    :couplet(next) if not (0 <= next < couplet_count) => :no_such_couplet(next)
    :taxon(taxon) if not (0 <= taxon < taxon_count) => :no_such_taxon(taxon)
    else => none
  }
}
