// How the names of characters, states and taxa are written and compared.

import unicode

// Trims a name, and leaves one space between its words.
pub fn tidy(name: Str) -> Text {
  // Most names only need trimming, which is much quicker than splitting and joining them.
  trimmed = name.trim()
  is_tidy = trimmed.bytes.all(byte => byte is ' '..='~') and not trimmed.contains("  ")
  if is_tidy { trimmed } else { unicode.words(name).join(" ") }
}

// Pasted text may have these: a zero-width space, a soft hyphen, a word joiner or a byte-order
// mark.
fn is_invisible(char: Char) -> Bool { char is '\u{200b}' | '\u{ad}' | '\u{2060}' | '\u{feff}' }

// The name as a reader sees it, which is tidy and has no invisible characters.
pub fn visible(name: Str) -> Text {
  if name.is_ascii() { return tidy(name) }  // This is much quicker.
  var shown = ""
  for char in name.chars {
    if not is_invisible(char) { shown.push_char(char) }
  }

  tidy(shown)
}

// Trims spaces and invisible characters.
pub fn trim_unseen(text: Str) -> Str {
  unicode.trim_where(text, char => char.is_space() or is_invisible(char))
}

// Two names are the same if these are. Case, spacing, invisible characters and how an accent was
// typed don't count.
pub fn identity(name: Str) -> Text {
  shown = visible(name)
  if shown.is_ascii() { return shown.lower_ascii() }  // This is quicker, and gives the same.
  unicode.name_key(shown)
}

pub spec fn same(a: Str, b: Str) -> Bool { identity(a) == identity(b) }

pub spec fn is_among(name: Str, list: [Text]) -> Bool {
  any other in list { same(other, name) }
}

// Whether the name at this position is the same as an earlier one.
pub spec fn is_repeat(list: [Text], at: Int) -> Bool {
  0 <= at < list.size and any earlier in 0..at { same(list[earlier], list[at]) }
}

pub spec fn are_distinct(list: [Text]) -> Bool {
  every later, name in list {
    every earlier in 0..later { not same(list[earlier], name) }
  }
}

// Finds a name's position in the list, by its identity.
pub fn positions_in(list: [Text]) -> Map<Text, Size> {
  claim every name in list { result.has(identity(name)) }
  claim every key, at in result { at < list.size and identity(list[at]) == key }

  var positions = Map<Text, Size>()
  for at, name in list { positions[identity(name)] = at }
  positions
}

// Splits a list such as "lobed, toothed". A blank name is kept, for the caller to refuse.
pub fn split_list(text: Str) -> List<Text> {
  claim result.size > 0

  text.split(',').map(name => tidy(name))
}

expect identity(" Leaf \t SHAPE") == identity("leaf shape")

expect identity("ros\u{e9}") == identity("rose\u{301}")
  and identity("ros\u{e9}") != identity("rose")

expect split_list("dark  red,,blue ") == ["dark red", "", "blue"]

test "tidying a name gives its words, whichever spaces are around them" {
  pieces = ["", "a", "\u{e9}", " ", "\t", "\u{b}", "\u{1f}", "\u{7f}", "\u{a0}", "\u{2003}"]
  for a in pieces {
    for b in pieces {
      for c in pieces {
        for name in [a + b + c, "x{a}{b}{c}y"] {
          expect tidy(name) == unicode.words(name).join(" ")
        }
      }
    }
  }
}

test "an ASCII name has the identity that the rule for other names would give it" {
  char = Char(u8(each(0..128)))
  name = "{char}Oak{char}Elm{char}"
  expect identity(name) == unicode.name_key(tidy(name))
}
