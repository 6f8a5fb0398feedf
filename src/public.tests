// Uses the library by its name, as another project does, so this can't compile if something that a
// caller needs is private. model.tests does the same for the candidates and the suggestions.
import keynav { BadObservation, Character, Choice, Condition, Couplet, Defect, Draft, Flaws }
import keynav { Key, Lead, ParseError, Specimen }

fn color_is(state: Size, lead: Lead) -> Choice {
  Choice { conditions: [Condition { character: 0, states: [state] }], lead }
}

fn birds(take choices: List<Choice>) -> Draft {
  Draft {
    characters: [Character { name: "color", states: ["red", "blue"] }],
    couplets: [Couplet { number: 1, choices }],
    taxa: ["Robin", "Jay"],
  }
}

test "a caller can build a key by hand, and identify a specimen with it" {
  key = Key.check(birds([color_is(0, :taxon(0)), color_is(1, :taxon(1))]))
  var bird = Specimen.new(key)
  bird.observe("color", ["blue"])
  expect bird.candidates() == ["Jay"]
  expect bird.observe("size", ["small"]) fails BadObservation.no_such_character("size")
}

test "a caller can look into why a key was refused" {
  expect keynav.parse("\n1.") fails ParseError { line: some(2), .. }

  draft = birds([color_is(0, :couplet(0))])
  expect Key.check(draft) fails Flaws {
    stranded: [],
    loop_stops: some([0]),
    defect: some(Defect.too_few_choices(0)),
  }
}
