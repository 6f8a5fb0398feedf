// The sample keys, and helpers that read a key's text. They use only what the library's callers
// can, so any test may import them.
import keynav { Key }

const trees_file: [u8] = embed "../examples/trees.key"
const willows_file: [u8] = embed "../examples/willows.key"
const flawed_file: [u8] = embed "../examples/flawed.key"

pub const trees: Text = trees_file.utf8_lossy()
pub const willows: Text = willows_file.utf8_lossy()
pub const flawed: Text = flawed_file.utf8_lossy()

// The willow key, with an allowance for the length of a leaf.
pub fn willows_within(allowance: Str) -> Text {
  willows.replace(": cm\n", ": cm, within {allowance}\n")
}

pub fn key_of(text: Str) -> Key { Key.check(keynav.parse(text)) }

pub fn error_in(text: Str) -> Text {
  _ = keynav.parse(text) catch e { return "{e}" }
  "no error"
}
