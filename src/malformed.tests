// Gives the parser generated keys that have been spoiled.
import random
import unicode
import ./defects
import ./draft { Draft }
import ./key_file
import ./model { key_lines }
import ./names
import ./samples { error_in }

// These lines are wrong wherever they're put in a generated key, after its first couplet's number.
table Mistake      | line: Str                       | message: Str {
  no_colon         | "character bark rough"          | "expected 'character NAME: STATE, STATE'"
  character_again  | "character Leaf  SHAPE: one"    | "the character 'Leaf SHAPE' is declared twice"
  state_again      | "character bark: red, tan, Red" | "the state 'Red' is declared twice"
  blank_state      | "character bark: red,, tan"     | "'' can't be the name of a state"
  number_again     | "050. size = one -> Oak"        | "there's already a couplet 50"
  no_arrow         | "size = one > Oak"              | "expected a choice, as in 'CHARACTER = STATE -> COUPLET OR TAXON'"
  no_condition     | "size = one; -> Oak"            | "expected 'CHARACTER = STATE'"
  wrong_character  | "size = one; leaf = two -> Oak" | "the character 'leaf' isn't declared"
  wrong_state      | "size = one, tow -> Oak"        | "'tow' isn't a state of 'size'"
  asked_twice      | "size = one; Size = two -> Oak" | "'Size' is in this choice twice; put commas between its states"
  position_as_lead | "size = one -> 0"               | "there's no couplet 0"
  mistyped_lead    | "size = one -> 50."             | "'50.' isn't a couplet number; if it's a taxon, put it in double quotes"
  no_lead          | `size = one -> " "`             | "expected a couplet number or a taxon after '->'"
}

test "a mistake anywhere in a key is reported, with its line" (seed: u64) {
  var rng = random.new(seed)
  lines = key_lines(edit rng)
  start = try lines.find_where(line => line.starts_with("50. "))
  for mistake in Mistake.all {
    var spoiled = copy lines
    at = start + 1 + rng.below(lines.size - start)
    spoiled.insert(at, mistake.line)
    expect error_in(spoiled.join("\n")) == "line {at + 1}: {mistake.message}"
  }
}

test "a couplet anywhere in a key needs two choices" (seed: u64) {
  var rng = random.new(seed)
  lines = key_lines(edit rng)
  for at in 0..=lines.size {
    is_between_couplets = at == lines.size or lines[at].get(0) is some(first) and first.is_digit()
    if not is_between_couplets { continue }
    for short in ["7.", "7. size = one -> Oak"] {
      var spoiled = copy lines
      spoiled.insert(at, short)
      expect error_in(spoiled.join("\n")) == "line {at + 1}: couplet 7 needs two or more choices"
    }
  }
}

// What Unicode counts as the end of a line, apart from LF and CR LF.
const odd_breaks: List<Text> = ["\r", "\u{b}", "\u{c}", "\u{85}", "\u{2028}", "\u{2029}"]

test "however one of its lines ends, a key is read the same or is refused at that line" (
  seed: u64,
) {
  var rng = random.new(seed)
  lines = key_lines(edit rng)
  intended = key_file.parse(lines.join("\n"))
  for at in 1..lines.size {
    ending = odd_breaks[rng.below(odd_breaks.size)]
    draft = key_file.parse(lines[..at].join("\n") + ending + lines[at..].join("\n")) catch e {
      expect e.line == at
      continue
    }

    expect draft == intended
  }
}

// What the format gives a meaning to, and text that's easy to take for it.
const scraps: List<Text> = ["->", "-", ">", "=", ";", ",", ":", ".", "#", "?", "\"", " ", "\t"]
  + ["\n", "\r\n", "\u{0}", "\u{a0}", "\u{feff}", "\u{301}", "\u{df}"]
  + odd_breaks
  + ["0", "49", "50. ", "\n7. ", "99999999999999999999"]
  + ["character ", "\ncharacter ", "size", "ONE", ", One", "; size = one", "oak"]

// Makes a slip of the hand, in a few characters or in a whole line.
fn damaged(edit rng: random.Rng, text: Str) -> Text {
  if rng.below(4) == 0 {
    var lines = text.split('\n').map(line => "{line}")
    from = rng.below(lines.size)
    line = "{lines[from]}"
    if rng.below(3) > 0 { _ = lines.remove(from) }
    if rng.below(3) > 0 { lines.insert(rng.below(lines.size + 1), line) }
    return lines.join("\n")
  }

  chars = text.char_list().map(char => "{char}")
  from = rng.below(chars.size + 1)
  to = min(from + rng.below(4), chars.size)
  scrap = if rng.below(4) == 0 { "" } else { "{scraps[rng.below(scraps.size)]}" }
  chars[..from].join("") + scrap + chars[to..].join("")
}

fn written(draft: Draft) -> Text {
  var text = draft.characters.map(one => "character {one.name}: {one.states.join(", ")}\n").join("")
  for couplet in draft.couplets {
    text.add("{couplet.number}.\n")
    for choice in couplet.choices {
      conditions = choice.conditions.map(condition => {
        character = draft.characters[condition.character]
        "{character.name} = {condition.states.map(state => "{character.states[state]}").join(", ")}"
      })

      lead = match choice.lead {
        :couplet(next) => "{draft.couplets[next].number}"
        :taxon(at) => if draft.taxa[at].has('"') { draft.taxa[at] } else { "\"{draft.taxa[at]}\"" }
      }

      text.add("{conditions.join("; ")} -> {lead}\n")
    }
  }

  text
}

fn is_blank_or_comment(line: Str) -> Bool {
  line.is_empty() or (line.starts_with("#") and not odd_breaks.any(odd => line.contains(odd)))
}

fn expect_it_is_refused_or_read_in_full(text: Str) {
  unmarked = text.trim_prefix("\u{feff}").trim_prefix("\u{feff}")
  lines = unmarked.split('\n').map(line => names.tidy(line))
  meaningful = unmarked.split('\n').map(line => not is_blank_or_comment(unicode.trim(line)))
  draft = key_file.parse(text) catch e {
    if e.line is some(line) {
      expect meaningful.get(line - 1) == true
    } else {
      expect e.message == "the key has no couplets"
    }

    return
  }

  expect defects.find_defect(draft) is none
  expect key_file.parse(written(draft)) == draft

  // No line is skipped: each is a choice, a declaration, or a couplet's number by itself.
  var choices = 0, declarations = 0
  for at, line in lines {
    if not meaningful[at] { continue }
    if line.contains("->") {
      choices += 1
    } else if line.starts_with("character ") {
      declarations += 1
    } else {
      expect draft.couplets.any(couplet => line.strip_suffix(".")?.to_int() == couplet.number)
    }
  }

  expect choices == draft.couplets.sum(couplet => couplet.choices.size)
  expect declarations == draft.characters.size
}

test "damaged text is refused at one of its lines, or is read in full" (seed: u64) {
  var rng = random.new(seed)
  sound = key_lines(edit rng).join("\n")
  for _ in 0..10 {
    var text = copy sound
    for _ in 0..3 {
      text = damaged(edit rng, text)
      expect_it_is_refused_or_read_in_full(text)
    }
  }
}

test "any text at all is refused at one of its lines, or is read in full" (text: Text) {
  expect_it_is_refused_or_read_in_full(text)
  expect_it_is_refused_or_read_in_full("character a: x, y\n1. a = x -> Jay\na = y -> {text}")
}

test "a byte-order mark that was written twice is ignored too" {
  key = "character a: x, y\n1. a = x -> Tit\na = y -> Jay"
  expect key_file.parse("\u{feff}\u{feff}{key}") == key_file.parse(key)
  expect_it_is_refused_or_read_in_full("\u{feff}\u{feff}{key}")
}
