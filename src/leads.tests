// What a lead may be, and when a taxon needs quotes. These tests see only what a caller does.
import keynav
import random
import unicode
import server/scenarios { run_command, write_file }
import ./model { key_lines }
import ./samples { error_in, key_with_leads, taxa_with }
import ./tool { look_next, needs_quotes, printed, with_tool }

test "a lead with words around its number isn't taken for a taxon" with scenarios {
  with_tool(() => {
    write_file("k", key_with_leads("go to 2", "Robin", "Jay"))
    expect run_command("identify k size=small color=red") == needs_quotes(3, "go to 2")
    write_file("k", key_with_leads("Wren", "Robin", "back to couplet 1 above"))
    expect run_command("check k") == needs_quotes(6, "back to couplet 1 above")
    write_file("k", key_with_leads("Wren", "Species \u{ff12}", "Jay"))
    expect run_command("check k") == needs_quotes(5, "Species \u{ff12}")
  })
}

test "a remark after a taxon doesn't become part of its name" with scenarios {
  with_tool(() => {
    write_file("k", key_with_leads("Oak", "Oak # rare", "Beech"))
    expect run_command("check k") == needs_quotes(5, "Oak # rare")
  })
}

test "a condition after the arrow doesn't become part of the taxon" with scenarios {
  with_tool(() => {
    write_file("k", key_with_leads("Robin; color = red", "Wren", "Jay"))
    expect run_command("identify k size=small color=blue") == needs_quotes(3, "Robin; color = red")
  })
}

test "a taxon in quotes can have a ; or an =" with scenarios {
  with_tool(() => {
    willow = "Salix cinerea (= S. aquatica); gray willow"
    write_file("k", key_with_leads("\"{willow}\"", "Wren", "Jay"))
    expect run_command("identify k size=small") == printed(["Candidates (1 of 3):", "  {willow}"])
  })
}

test "a taxon in quotes can have a digit or a #" with scenarios {
  with_tool(() => {
    write_file("k", key_with_leads(`"Species 2"`, `"Carex sp. #2"`, "Jay"))
    expect run_command("identify k color=red") == printed([
      "Candidates (2 of 3):",
      "  Species 2",
      "  Carex sp. #2",
      look_next,
      "  size: small (1), large (1)",
    ])
  })
}

test "a character, a state or a comment needs no quotes for a digit" with scenarios {
  with_tool(() => {
    write_file(
      "k",
      """
        # Plate #4, 2nd edition
        character vein 2: 2 forks, 3 forks
        1. vein 2 = 2 forks -> Lacewing
           vein 2 = 3 forks -> Alderfly
        """,
    )
    expect run_command("identify k 'vein 2=3 forks'")
      == printed(["Candidates (1 of 2):", "  Alderfly"])
  })
}

test "a lead written as #2 isn't taken for a taxon" {
  expect error_in("""
    character a: x, y
    character b: p, q
    1. a = x -> 2
       a = y -> #2
    2. b = p -> Oak
       b = q -> Elm
    """)
    == "line 4: '#2' isn't a couplet number; if it's a taxon, put it in double quotes"
}

test "a taxon with a digit or a # anywhere in it is refused, unless all of it is in quotes" {
  lead = each("Carex sp. #2", "\u{7a2e}2", "Oak#", "#", `"Oak" # rare`, `"Oak" 2`, `"Form "B" 2"`)
  expect error_in(key_with_leads(lead, "Robin", "Jay"))
    == "line 3: '{lead}' isn't a couplet number; if it's a taxon, put it in double quotes"
}

test "a taxon in quotes can have a number in it, or be one" {
  draft = keynav.parse("""
    character a: x, y
    1. a = x -> "Carex sp. #2"
       a = x -> "\u{7a2e}2"
       a = y -> "#2"
       a = y -> "2"
    """)
  expect draft.taxa == ["Carex sp. #2", "\u{7a2e}2", "#2", "2"]
}

test "a number in words or as a symbol is read as part of a taxon" {
  lead = each("go to two", "go to II", "go to \u{2461}", "Oak\u{b2}")
  expect taxa_with(lead, "Jay") == [lead, "Jay"]
}

test "a name can have a period or quotes in it" {
  draft = keynav.parse("""
    character no. of legs: 6, 8
    1. no. of legs = 6 -> "Small" or "Large"
       no. of legs = 8 -> Araneus sp.
    """)
  expect draft.couplets.size == 1 and draft.taxa == [`"Small" or "Large"`, "Araneus sp."]
}

test "curly quotes around a whole taxon work as straight ones do" with scenarios {
  with_tool(() => {
    write_file(
      "k",
      """
        character color: red, green, blue, gray
        1. color = red -> "Salix cinerea (= S. aquatica); gray willow"
           color = green -> \u{201c}Species 2\u{201d}
           color = blue -> "species 2"
           color = gray -> Rosa \u{201c}Peace\u{201d}
        """,
    )
    expect run_command("identify k --suggest 0") == printed([
      "Candidates (3 of 3):",
      "  Salix cinerea (= S. aquatica); gray willow",
      "  Species 2",
      "  Rosa \u{201c}Peace\u{201d}",
    ])
  })
}

test "straight quotes can have curly ones inside" {
  expect taxa_with("\"Rosa \u{201c}No. 2\u{201d}\"", "Oak") == ["Rosa \u{201c}No. 2\u{201d}", "Oak"]
}

test "quotes that aren't a plain pair are part of a name" {
  leads: List<Text> = ["'Oak'", "\"Oak"]
    + ["\u{2018}Oak\u{2019}", "\u{201c}Oak\"", "\u{201d}Oak\u{201c}", "\u{201e}Oak\u{201c}"]
    + ["\u{201c}\"Oak\"\u{201d}", "\u{201c}\u{201c}Oak\u{201d}", "\u{201c}Oak\u{201d}\u{201d}"]
  for lead in leads { expect taxa_with(lead, "Oak") == [lead, "Oak"] }
}

// Writes a number in the digits of the script that has this zero.
fn in_script(digits: Str, zero: Char) -> Text {
  digits.char_list()
    .map(digit => {
      char = Char.of(u32(Int(zero) + Int(digit) - Int('0'))) else panic("a script has ten digits")
      "{char}"
    })
    .join("")
}

// Any ASCII punctuation, and what a word processor or a web page may leave beside a number.
fn stray_marks(edit rng: random.Rng) -> Text {
  marks = `!#$%&'()*+,-./:;<=>?@[\]^_{|}~ `.char_list()
    + "\u{2192}\u{2026}\u{2116}\u{201c}\u{200b}\u{feff}".char_list()
  List.filled_by(rng.below(3), _ => "{marks[rng.below(marks.size)]}").join("")
}

// The zero of each script that has its own digits.
fn every_zero() -> List<Char> {
  List
    .filled_by(0x20000, code => Char.of(u32(code)))
    .filter_map(char => char)
    .filter(char => unicode.digit_value(char) == 0)
}

const zeros: List<Char> = every_zero()

// Up to two words, such as a key's author may write beside a lead, with or without a space.
fn stray_words(edit rng: random.Rng) -> Text {
  words: List<Text> = ["go to", "see", "couplet", "above", "rare", "b", "Oak", `"Oak"`]
    + ["v\u{e9}ase", "\u{441}\u{43c}.", "\u{3078}"]
  List
    .filled_by(rng.below(3), _ => words[rng.below(words.size)] + " ".repeat(rng.below(2)))
    .join("")
}

fn expect_the_same_key_or_a_refusal(lines: [Text], at: Size, take slip: Text) {
  var spoiled = copy lines
  spoiled[at] = slip
  draft = keynav.parse(spoiled.join("\n")) catch e {
    expect e.line == at + 1
    return
  }

  expect draft == keynav.parse(lines.join("\n"))
}

test "however a lead's number is mistyped or worded, it still leads there or is refused" (
  seed: u64,
) {
  var rng = random.new(seed)
  lines = key_lines(edit rng)
  for at, line in lines {
    (conditions, some(lead)) = line.cut_text(" -> ") else continue
    if lead.to_int() is none { continue }

    number = in_script(lead, if rng.below(2) == 0 { '0' } else { zeros[rng.below(zeros.size)] })
    marked = "{stray_marks(edit rng)}{number}{stray_marks(edit rng)}"
    worded = "{stray_words(edit rng)}{marked}{stray_words(edit rng)}"
    expect_the_same_key_or_a_refusal(lines, at, "{conditions} -> {marked}")
    expect_the_same_key_or_a_refusal(lines, at, "{conditions} -> {worded}")
  }
}

test "a remark after any lead changes nothing, or is refused" (seed: u64) {
  var rng = random.new(seed)
  lines = key_lines(edit rng)
  for at, line in lines {
    (conditions, some(lead)) = line.cut_text(" -> ") else continue
    quote = if lead.to_int() is none and rng.below(2) == 0 { "\"" } else { "" }
    remark = "{" ".repeat(rng.below(2))}#{stray_marks(edit rng)}{stray_words(edit rng)}"
    expect_the_same_key_or_a_refusal(lines, at, "{conditions} -> {quote}{lead}{quote}{remark}")
  }
}

test "a condition that strays past the arrow still counts, or is refused" (seed: u64) {
  var rng = random.new(seed)
  lines = key_lines(edit rng)
  for at, line in lines {
    (conditions, some(lead)) = line.cut_text(" -> ") else continue
    (kept, some(strayed)) = conditions.cut_last(';') else continue
    quote = if lead.to_int() is none and rng.below(2) == 0 { "\"" } else { "" }
    start = "{kept} -> {quote}{lead}{quote}"

    // It may have lost its semicolon, or its character's name.
    expect_the_same_key_or_a_refusal(lines, at, "{start};{strayed}")
    expect_the_same_key_or_a_refusal(lines, at, "{start}{stray_marks(edit rng)}{strayed}")
    expect_the_same_key_or_a_refusal(lines, at, "{start};{try strayed.cut('=').1}")
  }
}

// Otherwise refusing every lead would pass the three tests above.
test "a taxon with no digit, #, ; or = needs no quotes, and one in quotes can have any" (
  seed: u64,
) {
  var rng = random.new(seed)
  name = "Elm{stray_marks(edit rng)}{stray_words(edit rng)}".replace("\"", "").replace("->", "")
  plain = name.replace("#", "x").replace(";", "x").replace("=", "x")
  expect taxa_with(plain, plain) == [unicode.words(plain).join(" ")]

  numbered = "{name} #{in_script("12", zeros[rng.below(zeros.size)])}"
  quoted = "\"{numbered}\""
  expect taxa_with(quoted, quoted) == [unicode.words(numbered).join(" ")]
}
