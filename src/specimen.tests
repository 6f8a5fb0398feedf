import ./samples { key_of, trees }

test "observations narrow the answer, and can be corrected and withdrawn" {
  key = key_of(trees)
  var tree = Specimen.new(key)
  expect tree.candidates() == key.draft.taxa
  tree.observe("foliage", ["needles"])
  expect tree.candidates() == ["Yew", "Scots pine", "Larch"]
  tree.observe("needles", ["tufted", "paired"])
  expect tree.candidates() == ["Scots pine", "Larch"]
  tree.observe("needles", ["single"])
  expect tree.candidates() == ["Yew"]
  tree.forget("needles")
  expect tree.candidates() == ["Yew", "Scots pine", "Larch"]
}

test "case and spacing don't matter" {
  key = key_of(trees)
  var tree = Specimen.new(key)
  tree.observe(" Leaflets", ["IN A  FAN"])
  expect tree.candidates().has("Horse chestnut") and not tree.candidates().has("Ash")
}

test "a misspelled observation is refused, and changes nothing" {
  key = key_of(trees)
  var tree = Specimen.new(key)
  tree.observe("foliage", ["needles"])
  expect tree.observe("folage", ["broad"]) fails :no_such_character("folage")
  expect tree.forget("folage") fails :no_such_character("folage")
  expect tree.observe("foliage", ["broad", "wide"]) fails :no_such_state("foliage", "wide", _)
  expect tree.observe("foliage", []) fails :no_states("foliage")
  expect tree.candidates() == ["Yew", "Scots pine", "Larch"]
}

// The proofs take for granted which names are the same, so that needs tests.
test "a name that's nearly right is refused" {
  key = key_of(trees)
  var tree = Specimen.new(key)
  character = each("", "leaflet", "leafletss", "leaf lets", "l\u{e9}aflets", "leaflets.")
  state = each("", "in a", "fan", "in a fans", "in afan", "in-a-fan", "in a f\u{e0}n", "simple")
  expect tree.observe(character, ["in a fan"]) fails :no_such_character(_)
  expect tree.observe("leaflets", [state]) fails :no_such_state("leaflets", _, _)
}

expect "{BadObservation.no_states("leaf")}" == "'leaf' needs at least one state"

test "a couplet where no choice fits is a dead end, if the specimen may get there" {
  key = key_of(trees)
  var tree = Specimen.new(key)
  tree.observe("arrangement", ["opposite"])
  tree.observe("margin", ["smooth"])
  expect tree.dead_ends() == [6]
  tree.observe("leaf", ["compound"])
  expect tree.dead_ends().is_empty()
}

test "each choice is judged by itself, even if a path asks about one character twice" {
  key = key_of("""
    character color: red, blue
    1. color = red -> 2
       color = blue -> Jay
    2. color = red -> Robin
       color = blue -> Bluebird
    """)
  expect Specimen.new(key).candidates() == ["Jay", "Robin", "Bluebird"]
}
