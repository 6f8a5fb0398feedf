// How the names of characters, states and taxa are written and compared.

import unicode

// Trims a name, and leaves one space between its words.
pub fn tidy(name: Str) -> Text { unicode.words(name).join(" ") }

// Two names are the same if these are. Case, spacing and how an accent was typed don't count.
pub fn identity(name: Str) -> Text { unicode.name_key(tidy(name)) }

// Splits a list such as "lobed, toothed". A blank name is kept, for the caller to refuse.
pub fn split_list(text: Str) -> List<Text> { text.split(',').map(name => tidy(name)) }

expect identity(" Leaf \t SHAPE") == identity("leaf shape")

expect identity("ros\u{e9}") == identity("rose\u{301}")
  and identity("ros\u{e9}") != identity("rose")

expect split_list("dark  red,,blue ") == ["dark red", "", "blue"]
