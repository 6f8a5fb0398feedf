// Uses the library by its name, as another project does, so this can't compile if something that a
// caller needs is private. model.tests does the same for the candidates and the suggestions.
import keynav { BadObservation, BadParts, Character, Choice, Condition, Couplet, Defect, Draft }
import keynav { Flaws, Key, Lead, ParseError, Slip, Specimen }
import random
import ./model

fn color_is(state: Int, lead: Lead) -> Choice {
  Choice { conditions: [Condition { character: 0, states: [state] }], lead }
}

fn birds(take choices: List<Choice>) -> Draft {
  color = Character { name: "color", states: ["red", "blue"] }
  Draft.new([color], [Couplet { number: 1, choices }], ["Robin", "Jay"])
}

test "a caller can build a key by hand, and identify a specimen with it" {
  key = Key.check(birds([color_is(0, :taxon(0)), color_is(1, :taxon(1))]))
  var bird = Specimen.new(key)
  bird.observe("color", ["blue"])
  expect bird.candidates() == ["Jay"]
  expect bird.observe("size", ["small"]) fails BadObservation.no_such_character("size")
}

test "a caller can look into why a key was refused" {
  expect keynav.parse("\n1.") fails ParseError { line: some(2), .. }
  expect birds([color_is(0, :taxon(0)), color_is(1, :couplet(5))]) fails BadParts.bad_choice(
    0,
    1,
    1,
    Slip.no_such_couplet(5),
  )

  draft = birds([color_is(0, :couplet(0))])
  expect Key.check(draft) fails Flaws {
    stranded: [],
    loop_stops: some([0]),
    defect: some(Defect.too_few_choices(0)),
  }
}

// Builds a key as a caller who loads a spreadsheet does, and returns what they'd show for it.
fn verdict_on(characters: [Character], couplets: [Couplet], taxa: [Text]) -> Text {
  draft = Draft.new(characters, couplets, taxa) catch e { return "{e}" }
  _ = Key.check(draft) catch flaws { return flaws.describe(draft).join("; ") }
  "accepted"
}

fn verdict(couplets: [Couplet]) -> Text {
  verdict_on([Character { name: "color", states: ["red", "blue"] }], couplets, ["Robin", "Jay"])
}

// The verdict on a single couplet, number 7, whose second choice has these parts.
fn verdict_on_choice(character: Int, states: [Int], lead: Lead) -> Text {
  condition = Condition { character, states }
  choices: List<Choice> = [color_is(0, :taxon(0)), Choice { conditions: [condition], lead }]
  verdict([Couplet { number: 7, choices }])
}

// A spreadsheet can hold any number at all.
fn missing_from(size: Int) -> List<Int> { [size, 5, Int.max_value(), -1, Int.min_value()] }

test "the last of each of a draft's parts can be named" {
  expect verdict_on_choice(0, [1], :taxon(1)) == "accepted"
}

test "a draft with no couplets is an error" { expect verdict([]) == "the key has no couplets" }

test "a lead to a couplet that the draft doesn't have is an error" {
  at = each(missing_from(1))
  expect verdict_on_choice(0, [1], :couplet(at))
    == "choice 2 of couplet 7 leads to the couplet at position {at}, which the key doesn't have"
}

test "a lead to a taxon that the draft doesn't have is an error" {
  at = each(missing_from(2))
  expect verdict_on_choice(0, [1], :taxon(at))
    == "choice 2 of couplet 7 leads to the taxon at position {at}, which the key doesn't have"
}

test "a condition on a character that the draft doesn't have is an error" {
  at = each(missing_from(1))
  expect verdict_on_choice(at, [1], :taxon(1))
    == "choice 2 of couplet 7 asks about the character at position {at}, which the key doesn't have"
}

test "a condition on a state that its character doesn't have is an error" {
  at = each(missing_from(2))
  expect verdict_on_choice(0, [1, at], :taxon(1))
    == "choice 2 of couplet 7 asks for the state at position {at}, which 'color' doesn't have"
}

test "a condition with no states is an error" {
  expect verdict_on_choice(0, [], :taxon(1)) == "choice 2 of couplet 7 asks for no state of 'color'"
}

fn outside(edit rng: random.Rng, size: Int) -> Int {
  [size, size + 1 + rng.below(9), Int.max_value(), -1, Int.min_value()][rng.below(5)]
}

// Spoils one part of a choice, in any of the five ways.
fn spoil(edit rng: random.Rng, draft: Draft, edit choice: Choice) {
  edit condition = choice.conditions[rng.below(choice.conditions.size)]
  nth_state = rng.below(condition.states.size)
  match rng.below(5) {
    0 => condition.character = outside(edit rng, draft.characters.size)
    1 => condition.states[nth_state] = outside(edit rng, model.states.size)
    2 => condition.states.clear()
    3 => choice.lead = :couplet(outside(edit rng, draft.couplets.size))
    else => choice.lead = :taxon(outside(edit rng, draft.taxa.size))
  }
}

test "a slip in any choice is shown at that choice, even among other flaws" (seed: u64) {
  var rng = random.new(seed)
  draft = keynav.parse(model.text_of(model.tangled_key(edit rng)))
  for at, couplet in draft.couplets {
    for nth in 0..couplet.choices.size {
      var spoiled = copy draft.couplets
      spoil(edit rng, draft, edit spoiled[at].choices[nth])
      expect verdict_on(draft.characters, spoiled, draft.taxa)
        .starts_with("choice {nth + 1} of couplet {model.number_of(at)} ")
    }
  }
}

test "any parts at all get a verdict that can be shown" (
  characters: List<Character>,
  couplets: List<Couplet>,
  taxa: List<Text>,
) {
  expect not verdict_on(characters, couplets, taxa).is_empty()
}
