// Uses the library by its name, as another project does, so this can't compile if something that a
// caller needs is private. model.tests does the same for the candidates and the suggestions.
import keynav { BadObservation, BadParts, Character, Choice, Condition, Couplet, Defect, Draft }
import keynav { Allowance, Amount, BadAmount, Scale }
import keynav { Flaws, Key, Lead, ParseError, Slip, Specimen }
import random
import ./model
import ./sketches { choice_of }

fn birds(take choices: List<Choice>) -> Draft {
  color = Character { name: "color", states: ["red", "blue"] }
  Draft.new([color], [Couplet { number: 1, choices }], ["Robin", "Jay"])
}

test "a caller can build a key by hand, and identify a specimen with it" {
  key = Key.check(birds([choice_of(0, :taxon(0)), choice_of(1, :taxon(1))]))
  var bird = Specimen.new(key)
  bird.observe("color", ["blue"])
  expect bird.candidates() == ["Jay"]
  expect bird.observe("size", ["small"]) fails BadObservation.no_such_character("size")
}

test "a caller can look into why a key was refused" {
  expect keynav.parse("\n1.") fails ParseError { line: some(2), .. }
  expect birds([choice_of(0, :taxon(0)), choice_of(1, :couplet(5))]) fails BadParts.bad_choice(
    0,
    1,
    1,
    Slip.no_such_couplet(5),
  )

  draft = birds([choice_of(0, :couplet(0))])
  expect Key.check(draft) fails Flaws {
    stranded: [],
    loop_stops: some([0]),
    defect: some(Defect.too_few_choices(0)),
  }
}

// Builds a key as a caller who loads a spreadsheet does, and returns what they'd show for it.
fn verdict_on(characters: [Character], couplets: [Couplet], taxa: [Text]) -> Text {
  draft = Draft.new(characters, couplets, taxa) catch e { return "{e}" }
  _ = Key.check(draft) catch flaws { return flaws.describe(draft).join("; ") }
  "accepted"
}

fn verdict(couplets: [Couplet]) -> Text {
  verdict_on([Character { name: "color", states: ["red", "blue"] }], couplets, ["Robin", "Jay"])
}

// The verdict on a single couplet, number 7, whose second choice has these parts.
fn verdict_on_choice(character: Int, states: [Int], lead: Lead) -> Text {
  condition = Condition { character, states }
  choices: List<Choice> = [choice_of(0, :taxon(0)), Choice { conditions: [condition], lead }]
  verdict([Couplet { number: 7, choices }])
}

// A spreadsheet can hold any number at all.
fn missing_from(size: Int) -> List<Int> { [size, 5, Int.max_value(), -1, Int.min_value()] }

test "the last of each of a draft's parts can be named" {
  expect verdict_on_choice(0, [1], :taxon(1)) == "accepted"
}

test "a draft with no couplets is an error" { expect verdict([]) == "the key has no couplets" }

test "a lead to a couplet that the draft doesn't have is an error" {
  at = each(missing_from(1))
  expect verdict_on_choice(0, [1], :couplet(at))
    == "choice 2 of couplet 7 leads to the couplet at position {at}, which the key doesn't have"
}

test "a lead to a taxon that the draft doesn't have is an error" {
  at = each(missing_from(2))
  expect verdict_on_choice(0, [1], :taxon(at))
    == "choice 2 of couplet 7 leads to the taxon at position {at}, which the key doesn't have"
}

test "a condition on a character that the draft doesn't have is an error" {
  at = each(missing_from(1))
  expect verdict_on_choice(at, [1], :taxon(1))
    == "choice 2 of couplet 7 asks about the character at position {at}, which the key doesn't have"
}

test "a condition on a state that its character doesn't have is an error" {
  at = each(missing_from(2))
  expect verdict_on_choice(0, [1, at], :taxon(1))
    == "choice 2 of couplet 7 asks for the state at position {at}, which 'color' doesn't have"
}

test "a condition with no states is an error" {
  expect verdict_on_choice(0, [], :taxon(1)) == "choice 2 of couplet 7 asks for no state of 'color'"
}

fn asking_for(character: Int, texts: [Text], scale: Scale) -> Condition {
  Condition { character, amounts: texts.map(text => Amount.read(text, scale)) }
}

fn beetle_characters() -> List<Character> {
  [
    Character { name: "body", scale: :measure("mm") },
    Character { name: "spots", scale: :count },
    Character { name: "color", states: ["red"] },
  ]
}

// A single couplet, number 7, whose second choice has this condition.
fn beetle_couplets(take condition: Condition) -> List<Couplet> {
  first = Choice { conditions: [asking_for(0, ["7 to 11"], :measure("mm"))], lead: :taxon(0) }
  [Couplet { number: 7, choices: [first, Choice { conditions: [condition], lead: :taxon(1) }] }]
}

test "a caller can build a key with a measure and a count, and observe amounts" {
  couplets = beetle_couplets(asking_for(1, ["2", "7 or more"], :count))
  key = Key.check(Draft.new(beetle_characters(), couplets, ["Small", "Spotted"]))
  var beetle = Specimen.new(key)
  beetle.observe("Body", ["1.1 cm"])
  beetle.observe("spots", ["0", "over 5"])
  expect beetle.candidates() == ["Small", "Spotted"]
  beetle.observe("spots", ["3-6"])
  expect beetle.candidates() == ["Small"]
  beetle.observe("body", ["over 11"])
  expect beetle.candidates().is_empty() and beetle.dead_ends() == [7]

  // One that's refused changes nothing.
  expect beetle.observe("body", ["7", "5"]) fails :bad_amount("body", BadAmount {
    written: "7,5",
    fault: :several,
  })

  expect beetle.observe("spots", ["2", "2.5"]) fails :bad_amount("spots", BadAmount {
    written: "2.5",
    fault: :not_whole,
  })

  expect beetle.observe("spots", []) fails :no_states("spots")
  expect beetle.candidates().is_empty()
  beetle.forget("spots")
  expect beetle.candidates() == ["Spotted"]
}

fn verdict_on_amounts(character: Int, texts: [Text], scale: Scale) -> Text {
  condition = asking_for(character, texts, scale) catch e { return "{e}" }
  verdict_on(beetle_characters(), beetle_couplets(condition), ["Small", "Spotted"])
}

test "a bad amount among a key's parts is an error" {
  expect verdict_on_amounts(0, ["over 1.1 cm"], :measure("mm")) == "accepted"
  expect verdict_on_amounts(0, ["8 to 3"], :measure("mm"))
    == "'8 to 3' is refused: an amount has to fit some value"
  expect verdict_on_amounts(0, ["7", "5"], :measure("mm"))
    == "choice 2 of couplet 7 asks for several amounts of 'body', which is a measure"
  expect verdict_on_amounts(1, [], :count) == "choice 2 of couplet 7 asks for no state of 'spots'"
}

test "an amount can't be used for a character that it wasn't read for" {
  for at, character in beetle_characters() {
    for scale in [Scale.count, Scale.measure("mm"), Scale.measure("cm")] {
      if character.scale == scale { continue }
      expect verdict_on_amounts(at, ["5"], scale)
        == "choice 2 of couplet 7 asks for an amount that isn't on the scale of '{character.name}'"
    }
  }
}

test "a measure needs a word for its unit, and a measure or a count can't have states" {
  couplets = beetle_couplets(Condition { character: 1, states: [0] })
  var characters = beetle_characters()
  expect verdict_on(characters, couplets, ["Small", "Spotted"])
    == "choice 2 of couplet 7 asks for the state at position 0, which 'spots' doesn't have"
  characters[1].states.push("many")
  expect verdict_on(characters, couplets, ["Small", "Spotted"])
    == "'spots' is a measure or a count, so it can't have states"
  characters[0].scale = :measure("sq mm")
  expect verdict_on(characters, couplets, ["Small", "Spotted"])
    == "the unit 'sq mm' of 'body' isn't one word of letters"
}

// The beetles' characters, with an allowance for one of them.
fn allowing(character: Size, text: Str, unit: Str) -> List<Character> {
  var characters = beetle_characters()
  characters[character].allowance = Allowance.read(text, unit)
  characters
}

test "a caller can give a measure an allowance, and its bands allow for it too" {
  couplets = beetle_couplets(asking_for(0, ["over 11"], :measure("mm")))
  key = Key.check(Draft.new(allowing(0, "0.1 cm", "mm"), couplets, ["Small", "Large"]))
  var beetle = Specimen.new(key)
  bands = keynav.suggestions(beetle)[0].outcomes
  expect bands.map(band => "{band.state} ({band.candidates_left})")
    == ["under 6 (0)", "6 to 10 (1)", "over 10 to 12 (2)", "over 12 (1)"]
  for band in bands {
    beetle.observe("body", [band.state])
    expect beetle.candidates().size == band.candidates_left
  }

  beetle.observe("body", ["10.5"])
  expect beetle.candidates() == ["Small", "Large"]
}

test "a caller can ask how far a character's allowance reaches" {
  expect allowing(0, "1", "mm").map(character => character.margin())
    == [Allowance.read("1", "mm").distance, 0, 0]
}

fn verdict_on_allowance(character: Size, text: Str, unit: Str) -> Text {
  characters = allowing(character, text, unit) catch e { return "{e}" }
  verdict_on(characters, beetle_couplets(asking_for(1, ["2"], :count)), ["Small", "Spotted"])
}

test "a bad allowance among a key's parts is an error" {
  expect verdict_on_allowance(0, "1", "mm") == "accepted"
  expect verdict_on_allowance(0, "-1", "mm")
    == "'-1' is refused: an allowance is one number, written like 0.2 or 1 mm"
  for at, character in beetle_characters() {
    expect verdict_on_allowance(at, each("0", "1"), "cm")
      == "'{character.name}' has an allowance for a measure in cm, which it isn't"
  }
}

// The candidates for a body of 11, where the measure, its amounts and its allowance each name a
// unit.
fn beetles_of_11(own: Str, of_amounts: Str, of_allowance: Str) -> List<Text> {
  exact =
    keynav.parse("measure body: {of_amounts}\n1. body = 7-11 -> Lesser\nbody = over 11 -> Greater")
  allowance = Allowance.read("0.5", of_allowance)
  body = Character { name: "body", scale: Scale.measure(own), allowance }
  key = Key.check(Draft.new([body], exact.couplets, exact.taxa))
  var beetle = Specimen.new(key)
  beetle.observe("body", ["11"])
  beetle.candidates()
}

test "an allowance that was read for MM fits a measure in mm, and one for cm doesn't" {
  expect beetles_of_11("mm", "mm", "cm") fails BadParts.bad_allowance("body", "cm")
  expect beetles_of_11("mm", "mm", "MM") == ["Lesser", "Greater"]
}

test "amounts that were read for MM fit a measure in mm, and those for cm don't" {
  expect beetles_of_11("mm", "cm", "mm") fails BadParts.bad_choice(0, 1, 0, :wrong_scale("body"))
  expect beetles_of_11("mm", "MM", "mm") == ["Lesser", "Greater"]
}

fn outside(edit rng: random.Rng, size: Int) -> Int {
  [size, size + 1 + rng.below(9), Int.max_value(), -1, Int.min_value()][rng.below(5)]
}

// Spoils one part of a choice, in any of the five ways.
fn spoil(edit rng: random.Rng, draft: Draft, edit choice: Choice) {
  edit condition = choice.conditions[rng.below(choice.conditions.size)]
  nth_state = rng.below(condition.states.size)
  match rng.below(5) {
    0 => condition.character = outside(edit rng, draft.characters.size)
    1 => condition.states[nth_state] = outside(edit rng, model.states.size)
    2 => condition.states.clear()
    3 => choice.lead = :couplet(outside(edit rng, draft.couplets.size))
    else => choice.lead = :taxon(outside(edit rng, draft.taxa.size))
  }
}

test "a slip in any choice is shown at that choice, even among other flaws" (seed: u64) {
  var rng = random.new(seed)
  draft = keynav.parse(model.text_of(model.tangled_key(edit rng)))
  for at, couplet in draft.couplets {
    for nth in 0..couplet.choices.size {
      var spoiled = copy draft.couplets
      spoil(edit rng, draft, edit spoiled[at].choices[nth])
      expect verdict_on(draft.characters, spoiled, draft.taxa)
        .starts_with("choice {nth + 1} of couplet {model.number_of(at)} ")
    }
  }
}

test "any parts at all get a verdict that can be shown" (
  characters: List<Character>,
  couplets: List<Couplet>,
  taxa: List<Text>,
) {
  expect not verdict_on(characters, couplets, taxa).is_empty()
}
