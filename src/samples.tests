// The sample keys, and helpers that read a key's text. They use only what the library's callers
// can, so any test may import them.
import keynav { Key }

const trees_file: [u8] = embed "../examples/trees.key"
const willows_file: [u8] = embed "../examples/willows.key"
const flawed_file: [u8] = embed "../examples/flawed.key"

pub const trees: Text = trees_file.utf8_lossy()
pub const willows: Text = willows_file.utf8_lossy()
pub const flawed: Text = flawed_file.utf8_lossy()

// The willow key, with an allowance for the length of a leaf.
pub fn willows_within(allowance: Str) -> Text {
  willows.replace(": cm\n", ": cm, within {allowance}\n")
}

// A key of two couplets, whose choices are on lines 3 to 6. The one on line 4 leads to couplet 2.
pub fn key_with_leads(small: Str, red: Str, blue: Str) -> Text {
  """
    character size: small, large
    character color: red, blue
    1. size = small -> {small}
       size = large -> 2
    2. color = red -> {red}
       color = blue -> {blue}
    """
}

pub fn key_of(text: Str) -> Key { Key.check(keynav.parse(text)) }

pub fn error_in(text: Str) -> Text {
  _ = keynav.parse(text) catch e { return "{e}" }
  "no error"
}

// The taxa of a key whose only couplet has these two leads.
pub fn taxa_with(first: Str, second: Str) -> List<Text> {
  keynav.parse("character a: x, y\n1. a = x -> {first}\na = y -> {second}").taxa
}
