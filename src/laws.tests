// Runs the laws on a real key, to show that their conditions can be met.
import ./key_file

const trees: [u8] = embed "../examples/trees.key"

test "each law applies to the sample key" {
  key = Key.check(key_file.parse(trees.utf8_lossy()))
  var tree = Specimen.new(key)
  tree.observe("foliage", ["needles"])
  expect more_states_keep_candidates(tree, "Needles", ["PAIRED"], ["tufted", "paired"])
  expect forgetting_keeps_candidates(tree, "foliage")
  expect advice.suggestions(tree).size == 1 and advice_comes_true(tree, 0, 2)

  var later = copy tree
  later.observe("margin", ["lobed"])
  expect only_suggested_characters_help(tree, later)

  typed = Observation { character: "needles", states: ["Paired", "single"] }
  scots_pine: List<Int> = [0, 1, 0, 0, 0, 0, 0]
  expect true_taxon_is_listed(key, [typed], scots_pine, 1, 2)
}
