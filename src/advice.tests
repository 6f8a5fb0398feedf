import ./advice/promises { Outcome }
import ./samples { key_of, trees }

// Gives each suggestion as in "color 2 1", with the candidates that each state would leave.
fn summary(found: Specimen) -> List<Text> {
  suggestions(found).map(suggestion => {
    counts = suggestion.outcomes.map(outcome => "{outcome.candidates_left}")
    "{suggestion.character} {counts.join(" ")}"
  })
}

test "the best worst case comes first, and then the best average" {
  key = key_of(trees)
  var tree = Specimen.new(key)
  tree.observe("foliage", ["broad"])
  expect summary(tree)
    == ["arrangement 3 5", "leaf 5 3", "margin 5 4 5 4", "leaflets 7 6", "texture 8 7"]
}

test "a character that can only rule out everything comes after those that tell taxa apart" {
  key = key_of(trees)
  var tree = Specimen.new(key)
  tree.observe("foliage", ["broad"])
  tree.observe("leaf", ["simple"])
  tree.observe("margin", ["smooth", "spiny"])
  expect summary(tree) == ["margin 2 1", "texture 2 1", "arrangement 0 2"]
}

test "a narrowed character offers only its remaining states, and a known one isn't offered" {
  key = key_of(trees)
  var tree = Specimen.new(key)
  tree.observe("foliage", ["needles"])
  tree.observe("needles", ["tufted", "single", "tufted"])
  outcomes: List<Outcome> = [
    Outcome { state: "single", candidates_left: 1 },
    Outcome { state: "tufted", candidates_left: 1 },
  ]
  expect suggestions(tree) == [Suggestion { character: "needles", outcomes, can_narrow: true }]
  tree.observe("needles", ["single", "single"])
  expect suggestions(tree).is_empty()
}

test "characters that only narrow together are still offered" {
  key = key_of("""
    character sex: male, female
    character color: dark, pale
    1. sex = male -> 2
       sex = female -> 3
    2. color = dark -> Ruff
       color = pale -> Phalarope
    3. color = dark -> Phalarope
       color = pale -> Ruff
    """)
  var bird = Specimen.new(key)
  expect summary(bird) == ["sex 2 2", "color 2 2"]
  expect suggestions(bird).all(suggestion => not suggestion.can_narrow)
  bird.observe("sex", ["male"])
  expect summary(bird) == ["color 1 1"]
}

test "a measure with one band isn't offered, though its value isn't known" {
  key = key_of("""
    measure body: mm
    count spots
    1. body = under 5; spots = 0 or more -> Mite
       body = 5 or more -> Beetle
    """)
  var found = Specimen.new(key)
  expect summary(found) == ["body 1 1"] and suggestions(found)[0].unit == "mm"
  found.observe("body", ["1 to 4"])
  expect suggestions(found).is_empty()
}

test "a band leaves what it said, even if its allowance reaches past 0 or the largest number" {
  numbers: List<Text> = ["0.000000001", "0.000000002", "500000000", "999999999.999999998"]
  for allowance in numbers + ["999999999.999999999"] {
    for edge in numbers {
      key = key_of("""
        measure depth: m, within {allowance}
        1. depth = 0 -> Duckweed
           depth = under {edge} -> Reed
           depth = {edge} -> Rush
           depth = over {edge} to under 1000000000 -> Kelp
           depth = 1000000000 or more -> Coral
        """)
      var plant = Specimen.new(key)
      for band in suggestions(plant)[0].outcomes {
        plant.observe("depth", [band.state])
        expect plant.candidates().size == band.candidates_left and suggestions(plant).is_empty()
      }
    }
  }
}
