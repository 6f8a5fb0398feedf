// Uses the library by its name, as another project does, so this can't compile if something that a
// caller needs is private. model.tests does the same for the candidates and the suggestions.
import keynav { BadObservation, Character, Choice, Condition, Couplet, Defect, Draft, Flaws }
import keynav { Key, Lead, ParseError, Specimen }

fn color_is(state: Size, lead: Lead) -> Choice {
  Choice { conditions: [Condition { character: 0, states: [state] }], lead }
}

fn birds(take choices: List<Choice>) -> Draft {
  Draft {
    characters: [Character { name: "color", states: ["red", "blue"] }],
    couplets: [Couplet { number: 1, choices }],
    taxa: ["Robin", "Jay"],
  }
}

test "a caller can build a key by hand, and identify a specimen with it" {
  key = Key.check(birds([color_is(0, :taxon(0)), color_is(1, :taxon(1))]))
  var bird = Specimen.new(key)
  bird.observe("color", ["blue"])
  expect bird.candidates() == ["Jay"]
  expect bird.observe("size", ["small"]) fails BadObservation.no_such_character("size")
}

test "a caller can look into why a key was refused" {
  expect keynav.parse("\n1.") fails ParseError { line: some(2), .. }

  draft = birds([color_is(0, :couplet(0))])
  expect Key.check(draft) fails Flaws {
    stranded: [],
    loop_stops: some([0]),
    defect: some(Defect.too_few_choices(0)),
  }
}

// Builds a key as a caller who loads a spreadsheet does, and returns what they'd show for it.
fn verdict(take couplets: List<Couplet>) -> Text {
  characters: List<Character> = [Character { name: "color", states: ["red", "blue"] }]
  draft = Draft { characters, couplets, taxa: ["Robin", "Jay"] }
  _ = Key.check(draft) catch flaws { return flaws.describe(draft).join("; ") }
  "accepted"
}

// The verdict on a single couplet, number 7, whose second choice has these parts.
fn verdict_on_choice(character: Int, states: [Int], lead: Lead) -> Text {
  condition = Condition { character, states: states.map(state => state) }
  choices: List<Choice> = [color_is(0, :taxon(0)), Choice { conditions: [condition], lead }]
  verdict([Couplet { number: 7, choices }])
}

// A spreadsheet can hold any number at all.
fn missing_from(size: Int) -> List<Int> { [size, 5, Int.max_value(), -1, Int.min_value()] }

test "the last of each of a draft's parts can be named" {
  expect verdict_on_choice(0, [1], :taxon(1)) == "accepted"
}

test "a draft with no couplets is an error" { expect verdict([]) == "the key has no couplets" }

test "a lead to a couplet that the draft doesn't have is an error" {
  at = each(missing_from(1))
  expect verdict_on_choice(0, [1], :couplet(at))
    == "choice 2 of couplet 7 leads to the couplet at position {at}, which the key doesn't have"
}

test "a lead to a taxon that the draft doesn't have is an error" {
  at = each(missing_from(2))
  expect verdict_on_choice(0, [1], :taxon(at))
    == "choice 2 of couplet 7 leads to the taxon at position {at}, which the key doesn't have"
}

test "a condition on a character that the draft doesn't have is an error" {
  at = each(missing_from(1))
  expect verdict_on_choice(at, [1], :taxon(1))
    == "choice 2 of couplet 7 asks about the character at position {at}, which the key doesn't have"
}

test "a condition on a state that its character doesn't have is an error" {
  at = each(missing_from(2))
  expect verdict_on_choice(0, [1, at], :taxon(1))
    == "choice 2 of couplet 7 asks for the state at position {at}, which 'color' doesn't have"
}

test "a condition with no states is an error" {
  expect verdict_on_choice(0, [], :taxon(1)) == "choice 2 of couplet 7 asks for no state of 'color'"
}
