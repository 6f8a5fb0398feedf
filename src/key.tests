import ./draft { Character, Choice, Condition, Couplet, Lead }
import ./sketches { draft_of_links }

test "a draft with no flaws becomes a key" {
  draft = draft_of_links([[1, 2], [2], []])
  expect Key.check(draft).draft == draft
}

test "stranded couplets and a loop are shown together" {
  draft = draft_of_links([[1], [2], [1], [4], []])
  flaws = Flaws { stranded: [3, 4], loop_stops: [1, 2] }
  expect Key.check(draft) fails Flaws { stranded: [3, 4], loop_stops: some([1, 2]), defect: none }
  expect flaws.describe(draft) == [
    "couplet 4 can't be reached from couplet 1",
    "couplet 5 can't be reached from couplet 1",
    "a path loops: 2 -> 3 -> 2",
  ]
}

// The parts of a sound draft, for a test to spoil.
type Parts {
  characters: List<Text> = ["color", "leaf shape"],
  states: List<Text> = ["red", "blue"],
  taxa: List<Text> = ["Oak", "Elm"],
  last_number: Int = 20,
  asked: List<List<Size>> = [[0], [1, 0]],  // The characters of each choice in the last couplet.
}

fn complaints(parts: Parts) -> List<Text> {
  start: List<Choice> = [asking([0], :couplet(1)), asking([0], :taxon(0))]
  draft = Draft.new(
    parts.characters.map(name => Character { name, states: parts.states }),
    [
      Couplet { number: 10, choices: start },
      Couplet {
        number: parts.last_number,
        choices: parts.asked.map(one => asking(one, :taxon(1))),
      },
    ],
    parts.taxa,
  )

  _ = Key.check(draft) catch flaws { return flaws.describe(draft) }
  []
}

fn asking(characters: [Size], lead: Lead) -> Choice {
  Choice { conditions: characters.map(character => Condition { character, states: [0] }), lead }
}

test "a draft that's built by hand needs two or more choices in each couplet" {
  expect complaints(Parts {}).is_empty()
  expect complaints(Parts { asked: [] }) == ["couplet 20 needs two or more choices"]
  expect complaints(Parts { asked: [[0]] }) == ["couplet 20 needs two or more choices"]
}

test "each choice has to ask about a character, and about none twice" {
  expect complaints(Parts { asked: [[0], []] })
    == ["choice 2 of couplet 20 asks about no character"]
  expect complaints(Parts { asked: [[0, 1, 0], [1]] })
    == ["choice 1 of couplet 20 asks about one character twice"]
}

test "numbers and names have to differ, by more than case and spacing" {
  expect complaints(Parts { last_number: 10 }) == ["two couplets have the number 10"]
  expect complaints(Parts { states: ["red", "blue", "Red"] })
    == ["the state 'Red' of 'color' is declared twice"]
  expect complaints(Parts { characters: ["leaf shape", "color", "leaf  shape"] })
    == ["the character 'leaf  shape' is declared twice"]
  expect complaints(Parts { taxa: ["Alo\u{eb}", "Aloe\u{308}"] })
    == ["the taxon 'Aloe\u{308}' is listed twice"]
}

// The model is Warshall's algorithm, which says whether one or more leads join each two couplets.
fn closure(links: [List<Size>]) -> List<List<Bool>> {
  var joins = links.map(targets => List.filled_by(links.size, to => targets.has(to)))
  for via in 0..links.size {
    for from in 0..links.size {
      for to in 0..links.size {
        if joins[from][via] and joins[via][to] { joins[from][to] = true }
      }
    }
  }

  joins
}

fn expect_the_models_verdict(links: [List<Size>]) {
  joins = closure(links)
  stranded = List.filled_by(links.size, at => Size(at)).filter(at => at > 0 and not joins[0][at])
  has_loop = List.filled_by(links.size, at => joins[at][at]).has(true)
  draft = draft_of_links(links)
  _ = Key.check(draft) catch flaws {
    expect flaws.stranded == stranded and (flaws.loop_stops is not none) == has_loop
    expect has_loop or not stranded.is_empty()
    if flaws.loop_stops is some(stops) {
      for at, from in stops { expect links[from].has(stops[(at + 1) % stops.size]) }
    }

    return
  }

  expect stranded.is_empty() and not has_loop
}

test "every way to link three couplets gets the model's verdict" {
  all: List<Size> = [0, 1, 2]
  for bits in 0..512 {
    expect_the_models_verdict(all.map(from => all.filter(to => (bits >> (from * 3 + to)) & 1 == 1)))
  }
}
