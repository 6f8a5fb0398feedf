// Gives the command and the library names as they may be pasted from a web page or a word
// processor. These tests see only what a caller does.
import keynav { Character, Defect, Draft, Flaws, Key, ParseError, Specimen }
import random
import server/scenarios { run_command, write_file }
import ./model
import ./samples { key_of, key_with_leads, taxa_with }
import ./tool { failure, printed, with_tool }

test "two spellings of a taxon are one taxon, shown by the first" with scenarios {
  with_tool(() => {
    write_file("k", key_with_leads("Type A", "Type a", "Jay"))
    expect run_command("identify k size=large color=red")
      == printed(["Candidates (1 of 2):", "  Type A"])
  })
}

test "pasted spellings of a name are one name" with scenarios {
  with_tool(() => {
    write_file(
      "k",
      """
        character margin: lobed, wavy, too\u{ad}thed, smooth
        1. margin = lobed -> Oak
           margin = wavy -> Oak \u{200b}
           mar\u{2060}gin = toothed -> \u{201c}Oak\u{201d}
           margin = smooth -> Beech
        """,
    )
    expect run_command("identify k margin=lobed,wavy,toothed")
      == printed(["Candidates (1 of 2):", "  Oak"])
    expect run_command("identify k margin=toothed,smooth").stdout
      .ends_with("  margin: too\u{ad}thed (1), smooth (1)\n")
  })
}

test "a taxon that can't be seen is refused" with scenarios {
  with_tool(() => {
    write_file("k", key_with_leads("\u{200b}", "Robin", "Jay"))
    expect run_command("check k")
      == failure(1, ["k: line 3: expected a couplet number or a taxon after '->'"])
  })
}

test "a taxon is shown by its first spelling" {
  expect taxa_with("O\u{ad}ak\u{200b}", "Oak") == ["O\u{ad}ak\u{200b}"]
}

test "other look-alikes are different names" {
  for lead in ["O\u{200c}ak", "Oak\u{200d}", "Oak\u{200e}", "\u{41e}ak"] {
    expect taxa_with(lead, "Oak") == [lead, "Oak"]
  }
}

const invisible: List<Text> = ["\u{200b}", "\u{ad}", "\u{2060}", "\u{feff}"]

// Up to two invisible characters. If `spaced`, there may be spaces among them.
fn unseen(edit rng: random.Rng, spaced: Bool) -> Text {
  pieces = if spaced { invisible + [" ", "\u{a0}"] } else { copy invisible }
  List.filled_by(rng.below(3), _ => "{pieces[rng.below(pieces.size)]}").join("")
}

// Returns text that looks like this name.
fn pasted(edit rng: random.Rng, name: Str) -> Text {
  var text = unseen(edit rng, spaced: true)
  for char in name.chars { text.add("{char}{unseen(edit rng, spaced: char == ' ')}") }
  text + unseen(edit rng, spaced: true)
}

fn pasted_taxon(edit rng: random.Rng, name: Str) -> Text {
  (open, close) = [("", ""), ("\"", "\""), ("\u{201c}", "\u{201d}")][rng.below(3)]
  quoted = "{open}{pasted(edit rng, name)}{close}"
  "{unseen(edit rng, spaced: true)}{quoted}{unseen(edit rng, spaced: true)}"
}

fn pasted_states(edit rng: random.Rng, states: model.States) -> model.States {
  var changed = model.States()
  for character, list in states {
    changed[pasted(edit rng, character)] = list.map(state => pasted(edit rng, state))
  }

  changed
}

// The generated taxa are each one word of letters.
fn as_seen(taxon: Str) -> Text {
  var text = "{taxon}"
  for piece in invisible + [" "] { text = text.replace(piece, "") }
  text
}

test "a key and its observations mean the same, however their names were pasted" (seed: u64) {
  var rng = random.new(seed)
  plain = model.random_key(edit rng)
  var written = copy plain
  for edit choices in written {
    for edit choice in choices {
      choice.accepts = pasted_states(edit rng, choice.accepts)
      if choice.lead is :taxon(name) { choice.lead = :taxon(pasted_taxon(edit rng, name)) }
    }
  }

  key = key_of(model.text_of(written))
  expect key.draft.couplets == keynav.parse(model.text_of(plain)).couplets

  var found = Specimen.new(key), seen = model.States()
  for character in model.characters {
    expect found.candidates().map(taxon => as_seen(taxon)) == model.model_candidates(plain, seen)
    seen[character] = model.some_of(edit rng, model.states)
    found.observe(pasted(edit rng, character), seen[character].map(one => pasted(edit rng, one)))
  }

  for character in model.characters { found.forget(pasted(edit rng, character)) }
  expect found.candidates() == key.draft.taxa
}

const couplet = "1. a = x -> Jay\na = y -> Tit"

test "a name can't be declared again by pasting it, in a key's text or its parts" (seed: u64) {
  var rng = random.new(seed)
  again = pasted(edit rng, "Rose\u{301} ring")
  names: List<Text> = ["ros\u{e9} ring", again]
  for declarations in ["count {names[0]}\ncount {again}", "\ncharacter b: {names.join(",")}"] {
    expect keynav.parse("{declarations}\ncharacter a: x, y\n{couplet}") fails ParseError {
      line: some(2),
      ..,
    }
  }

  sound = keynav.parse("character a: x, y\n{couplet}")
  expect Key.check(Draft.new(sound.characters, sound.couplets, names)) fails Flaws {
    defect: some(Defect.repeated_taxon(1)),
    ..,
  }

  characters = sound.characters + names.map(name => Character { name })
  expect Key.check(Draft.new(characters, sound.couplets, sound.taxa)) fails Flaws {
    defect: some(Defect.repeated_character(2)),
    ..,
  }
}

// Each has a line, with N for a name that it can't have.
const forbidden: List<(Text, Text)> = [
  ("character N: x, y", ""),
  ("measure N: cm", ""),
  ("count N", ""),
  ("character b: x, N", ""),
  ("a = x -> N", ""),
  ("a = x -> \"N\"", ""),
  ("a = x -> \u{201c}N\u{201d}", ""),
  ("character b: x, N", "?"),
  ("count N", "# of legs"),
  ("count N", "2. leg"),
]

test "a name that's refused is still refused when it's pasted" (seed: u64) {
  var rng = random.new(seed)
  for (line, name) in forbidden {
    spoiled = line.replace("N", pasted(edit rng, name))
    expect keynav.parse("character a: x, y\n{couplet}\n{spoiled}") fails ParseError {
      line: some(4),
      ..,
    }
  }
}
