import ./key_file
import ./spans { Span }

// Jay comes out twice, and Robin needs two characters.
const birds = """
  character color: red, blue, brown
  character size: small, large
  1. color = red, brown -> 2
     color = blue -> Jay
  2. color = red; size = small -> Robin
     color = brown; size = small -> Wren
     size = large -> Jay
  """

fn fitting(observations: [(Int, List<Size>)]) -> List<Bool> {
  var seen = Observations()
  for (character, states) in observations {
    seen[character] = states.map(state => Span.of_state(state))
  }

  flags(key_file.parse(birds), seen)
}

test "with nothing observed, every taxon fits" { expect fitting([]) == [true, true, true] }

test "a choice needs all of its conditions" {
  expect fitting([(0, [0]), (1, [0])]) == [false, true, false]
}

test "an uncertain character follows every choice that it allows" {
  expect fitting([(0, [1, 2]), (1, [0])]) == [true, false, true]
}

test "a taxon stays while any one of its routes is open" {
  expect fitting([(0, [0])]) == [true, true, false]
  expect fitting([(0, [1])]) == [true, false, false]
}
