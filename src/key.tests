import ./sketches { draft_of_links }

test "a draft with no flaws becomes a key" {
  draft = draft_of_links([[1, 2], [2], []])
  expect Key.check(draft).draft == draft
}

test "stranded couplets and a loop are shown together" {
  draft = draft_of_links([[1], [2], [1], [4], []])
  flaws = Flaws { stranded: [3, 4], loop_stops: [1, 2] }
  expect Key.check(draft) fails Flaws { stranded: [3, 4], loop_stops: some([1, 2]) }
  expect flaws.describe(draft) == [
    "couplet 4 can't be reached from couplet 1",
    "couplet 5 can't be reached from couplet 1",
    "a path loops: 2 -> 3 -> 2",
  ]
}

// The model is Warshall's algorithm, which says whether one or more leads join each two couplets.
fn closure(links: [List<Size>]) -> List<List<Bool>> {
  var joins = links.map(targets => List.filled_by(links.size, to => targets.has(to)))
  for via in 0..links.size {
    for from in 0..links.size {
      for to in 0..links.size {
        if joins[from][via] and joins[via][to] { joins[from][to] = true }
      }
    }
  }

  joins
}

fn expect_the_models_verdict(links: [List<Size>]) {
  joins = closure(links)
  stranded = List.filled_by(links.size, at => Size(at)).filter(at => at > 0 and not joins[0][at])
  has_loop = List.filled_by(links.size, at => joins[at][at]).has(true)
  _ = Key.check(draft_of_links(links)) catch flaws {
    expect flaws.stranded == stranded and (flaws.loop_stops is not none) == has_loop
    expect has_loop or not stranded.is_empty()
    if flaws.loop_stops is some(stops) {
      for at, from in stops { expect links[from].has(stops[(at + 1) % stops.size]) }
    }

    return
  }

  expect stranded.is_empty() and not has_loop
}

test "every way to link three couplets gets the model's verdict" {
  all: List<Size> = [0, 1, 2]
  for bits in 0..512 {
    expect_the_models_verdict(all.map(from => all.filter(to => (bits >> (from * 3 + to)) & 1 == 1)))
  }
}
