// Recognizes numbers in text.

import unicode

pub fn is_number(text: Str) -> Bool {
  not text.is_empty() and text.bytes.all(byte => byte.is_digit())
}

// Whether a comma has a digit right before it, and at least this many right after it.
pub fn has_comma_in_number(text: Str, digits_after: Size) -> Bool {
  var follows_digit = false
  for part in text.split(',') {
    if follows_digit
        and unicode.split_prefix_where(part, unicode.is_digit).0.char_count() >= digits_after {
      return true
    }

    follows_digit = not unicode.split_suffix_where(part, unicode.is_digit).1.is_empty()
  }

  false
}
