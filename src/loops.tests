import ./sketches { draft_of_links }

fn loop_in(links: [List<Size>]) -> List<Size>? { find_loop(draft_of_links(links)) }

test "routes that meet again aren't a loop" { expect loop_in([[1, 2], [3], [3, 1], []]) is none }

test "a couplet that leads to itself is a loop" { expect loop_in([[1], [1]]) == [1] }

test "a loop leaves out the way to it, and its side branches" {
  expect loop_in([[1], [4, 2], [3], [4, 1], []]) == [1, 2, 3]
}

test "a loop among stranded couplets is found" { expect loop_in([[], [2], [1]]) == [1, 2] }

test "a long loop doesn't run out of stack" {
  stops = try loop_in(List.filled_by(50_000, at => [(at + 1) % 50_000]))
  expect stops.size == 50_000
}
