import ./sketches { draft_of_links }

fn form_is(states: [Size]) -> Observations {
  Map.of_pairs([(0, states.map(state => Span.of_state(state)))])
}

test "only the choices that the observations allow are followed" {
  draft = draft_of_links([[1, 2, 3], [], [], []])
  expect reached(draft, Map()) == [true, true, true, true]
  expect reached(draft, form_is([0, 2])) == [true, true, false, true]
  expect reached(draft, form_is([1])) == [true, false, true, false]
}

test "a couplet that nothing leads to isn't reached, and nor is what it leads to" {
  expect reached(draft_of_links([[], [2], []]), Map()) == [true, false, false]
}

test "the search ends in a draft that loops" {
  expect reached(draft_of_links([[1], [0, 1]]), Map()) == [true, true]
}

test "routes that meet again are followed once" {
  // There are 2^99 routes to the last couplet.
  draft = draft_of_links(List.filled_by(100, at => if at < 99 { [at + 1, at + 1] } else { [] }))
  expect reached(draft, Map()).all(flag => flag)
}
