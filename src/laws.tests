// Runs the laws on a real key, to show that their conditions can be met.
import ./samples { key_of, trees, willows, willows_within }

test "each law applies to the sample key" {
  key = key_of(trees)
  var tree = Specimen.new(key)
  tree.observe("foliage", ["needles"])
  expect more_states_keep_candidates(tree, "Needles", ["PAIRED"], ["tufted", "paired"])
  expect forgetting_keeps_candidates(tree, "foliage")
  expect advice.suggestions(tree).size == 1 and advice_comes_true(tree, 0, 2)

  var later = copy tree
  later.observe("margin", ["lobed"])
  expect only_suggested_characters_help(tree, later)

  typed = Observation { character: "needles", states: ["Paired", "single"] }
  scots_pine: List<Int> = [0, 1, 0, 0, 0, 0, 0]
  expect true_taxon_is_listed(key, [typed], scots_pine, 1, 2)
}

test "each law applies to measures and counts" {
  key = key_of(willows)
  var willow = Specimen.new(key)
  expect wider_amounts_keep_candidates(willow, "leaf length", ["80 mm"], ["7 to 9"])
  expect advice_comes_true(willow, 0, 3) and advice_holds_within_a_band(willow, 1, 3, "85 mm")

  willow.observe("leaf length", ["under 3"])
  var later = copy willow
  later.observe("leaf length", ["2"])
  expect advice.suggestions(willow).is_empty() and only_suggested_characters_help(willow, later)

  typed = Observation { character: "leaf length", states: ["60-75 mm"] }
  goat_willow = [Amount.read("7", :measure("cm")).span.first, 2, 0]
  expect true_taxon_is_listed(key, [typed], goat_willow, 4, 3)
}

test "each law applies to a measure with an allowance" {
  key = key_of(willows_within("0.2"))
  var willow = Specimen.new(key)
  expect wider_amounts_keep_candidates(willow, "leaf length", ["80 mm"], ["7 to 9"])
  expect advice_comes_true(willow, 1, 0) and advice_holds_within_a_band(willow, 1, 1, "29 mm")

  // The leaf reads 2.9 cm, and is really 3.05.
  typed = Observation { character: "leaf length", states: ["2.9"] }
  grey_willow = [Amount.read("3.05", :measure("cm")).span.first, 2, 0]
  expect true_taxon_is_listed(key, [typed], grey_willow, 3, 3)

  refused = Observation { character: "leaf length", states: ["2,9"] }
  expect higher_allowances_keep_candidates(key_of(willows_within("0")), key, [typed, refused])
  expect higher_allowances_keep_candidates(key, key_of(willows_within("1 m")), [typed])
}
