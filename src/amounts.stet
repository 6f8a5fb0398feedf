// Amounts of measures and counts, such as "3 to 8 cm", and the values that they cover.
//
// A value is an Int, so that it's compared exactly. A count's value is the count itself. A
// measure's is twice its billionths of the measure's own unit, and each odd value stands for all
// that lies between two billionths. So "over 3" begins at the value after 3, as it does for a
// count.
import unicode
import ./names
import ./numbers { has_comma_in_number, is_number }
import ./spans { Distance, Span, endless, is_in }

const decimal_places = 9

// The largest number that can be written, as a count or in billionths.
const largest_number = endless / 2

// How a character that has no states is observed.
pub type Scale = count | measure(unit: Text)

// Whether this is the scale of a measure in that unit, however either is spelled.
pub spec fn is_measure_in(scale: Scale?, unit: Str) -> Bool {
  scale is some(:measure(own)) and names.same(own, unit)
}

// Whether values that were read for `read_for` mean the same on this scale.
pub spec fn is_same_scale(scale: Scale?, read_for: Scale) -> Bool {
  match read_for {
    :count => scale is some(:count)
    :measure(unit) => is_measure_in(scale, unit)
  }
}

pub fn same_scale(scale: Scale?, read_for: Scale) -> Bool {
  claim result == is_same_scale(scale, read_for)

  if scale == read_for { return true }  // This is much quicker than comparing names.
  scale is some(:measure(own))
    and read_for is :measure(unit)
    and names.identity(own) == names.identity(unit)
}

// It keeps its scale, so that it can't be used for a character whose values mean something else.
pub type Amount { pub readonly scale: Scale, pub readonly span: Span }

pub Amount is Equal

// How far a reading may be from the true value, for a measure in this unit.
pub type Allowance { pub readonly unit: Text, pub readonly distance: Distance }

pub Allowance is Equal

pub data BadAmount { written: Text, fault: AmountFault }

pub table AmountFault | reason: Str {
  unreadable          | "an amount is written like 5, 3 to 8, under 3, over 8 or 8 or more"
  several             | "a measure takes just one amount, and its decimals follow a point"
  thousands           | `a count has no commas in it, so write 1200, or 1, 200 for "or"`
  wrong_unit          | "its unit isn't the measure's own, and doesn't convert to it"
  unit_of_count       | "a count has no unit"
  not_whole           | "a count has no decimal point"
  no_value            | "an amount has to fit some value"
  too_large           | "a count can have 18 digits, and a measure 9 before the point in its own unit"
  too_fine            | "a measure can have 9 digits after the point in its own unit"
  not_one_number      | "an allowance is one number, written like 0.2 or 1 mm"
}

pub BadAmount is Shown {
  fn text(self) -> Text { "'{@written}' is refused: {@fault.reason}" }
}

// Whether this is one word of letters, which may have accents or vowel signs.
pub fn is_unit(text: Str) -> Bool {
  var has_letter = false
  for char in text.chars {
    if unicode.is_letter(char) {
      has_letter = true
    } else if not has_letter or unicode.category(char) is not :nonspacing_mark | :spacing_mark {
      return false
    }
  }

  has_letter
}

// Reads one amount, in any of the forms that README.md lists.
pub fn Amount.read(text: Str, scale: Scale) -> Amount fails BadAmount {
  span = read_span(text, scale) catch fault { fail BadAmount { written: text, fault } }
  Amount { scale, span }
}

// Reads amounts that have commas between them, such as "2, 4 or more". If any is bad, the whole
// list is quoted.
pub fn read_list(list: Str, scale: Scale) -> List<Amount> fails BadAmount {
  spec texts = names.split_list(list)
  claim succeeds
    == ((check_commas(list, scale) succeeds)
      and every text in texts { Amount.read(text, scale) succeeds })
  claim if succeeds {
    result.size == texts.size and every at, text in texts {
      Amount.read(text, scale) returns amount and amount == result[at]
    }
  }

  {
    check_commas(list, scale)
    names.split_list(list).map(text => Amount { scale, span: read_span(text, scale) })
  } catch fault {
    fail BadAmount { written: list.trim(), fault }
  }
}

// A comma that may be inside a number mustn't be taken for "or". In a measure that's any comma, as
// in "7,5", and in a count it's one for thousands, as in "1,200".
pub fn check_commas(text: Str, scale: Scale) fails AmountFault {
  if scale is :measure(_) and text.has(',') { fail :several }
  if has_comma_in_number(text, digits_after: 3) { fail :thousands }
}

// Reads amounts that a caller has given one by one.
pub fn read_all(texts: [Text], scale: Scale) -> List<Amount> fails BadAmount {
  if scale is :measure(_) and texts.size > 1 {
    fail BadAmount { written: texts.join(","), fault: :several }
  }

  texts.map(text => Amount.read(text, scale))
}

// Whether the text is an amount that includes this value.
pub spec fn covers(text: Str, scale: Scale, value: Int) -> Bool {
  Amount.read(text, scale) returns amount and is_in(value, amount.span)
}

// Reads one number, with or without a unit, for a measure whose own unit is `unit`.
pub fn Allowance.read(text: Str, unit: Str) -> Allowance fails BadAmount {
  distance = read_distance(text, :measure(unit)) catch fault {
    fail BadAmount {
      written: text,
      fault: if fault is :unreadable { :not_one_number } else { fault },
    }
  }

  Allowance { unit, distance }
}

fn read_distance(written: Str, scale: Scale) -> Distance fails AmountFault {
  text = names.tidy(written)
  (number, unit) = unicode.split_suffix_where(text, char => char is not '0'..='9')
  if number.is_empty() { fail :unreadable }
  distance = read_value(number, scale, places_for(unit.trim(), scale))
  if distance == value_of(largest_number, scale) { fail :too_large }
  distance
}

fn read_span(written: Str, scale: Scale) -> Span fails AmountFault {
  check_commas(written, scale)
  text = names.tidy(written).lower_ascii()
  (numbers, after) = unicode.split_suffix_where(text, char => char is not '0'..='9')
  if numbers.is_empty() { fail :unreadable }
  places = places_for(after.trim_suffix(" or more").trim(), scale)
  has_or_more = after.ends_with(" or more")

  ends = numbers.replace(" to ", "-").replace("\u{2013}", "-").split('-').map(end => end.trim())
  (first, last): (Int, Int?) = match ends {
    [only] if has_or_more => (read_value(only, scale, places), none)
    [only] if only.starts_with("over ") => (read_first(only, scale, places), none)
    [only] if only.starts_with("under ") => (0, read_last(only, scale, places))
    [only] => (read_value(only, scale, places), read_value(only, scale, places))
    [low, high] if not has_or_more =>
      (read_first(low, scale, places), read_last(high, scale, places))
    else => fail :unreadable
  }

  // The largest number is only for "under" and "or more", so that whatever is left on either side
  // of an amount can be written too.
  limit = value_of(largest_number, scale)
  if first > limit or (last is some(end) and end >= limit) { fail :too_large }
  if last is some(end) and end < first { fail :no_value }
  Span { first, last: last else endless }
}

// How many places to move the point of a number in this unit, to make it a count or billionths.
fn places_for(unit: Str, scale: Scale) -> Int fails AmountFault {
  if not unit.is_empty() and not is_unit(unit) { fail :unreadable }
  match scale {
    :count => if unit.is_empty() { 0 } else { fail :unit_of_count }
    :measure(own) => {
      if unit.is_empty() or names.identity(unit) == names.identity(own) { return decimal_places }
      from = Length.from_name(names.identity(unit)) else fail :wrong_unit
      to = Length.from_name(names.identity(own)) else fail :wrong_unit
      decimal_places + from.zeros - to.zeros
    }
  }
}

// Each is a 1 and this many zeros, in millimeters.
table Length | zeros: Int {
  mm         | 0
  cm         | 1
  m          | 3
}

fn read_first(text: Str, scale: Scale, places: Int) -> Int fails AmountFault {
  number = text.strip_prefix("over ") else return read_value(text, scale, places)
  read_value(number, scale, places) + 1
}

fn read_last(text: Str, scale: Scale, places: Int) -> Int fails AmountFault {
  number = text.strip_prefix("under ") else return read_value(text, scale, places)
  read_value(number, scale, places) - 1
}

fn read_value(text: Str, scale: Scale, places: Int) -> Int fails AmountFault {
  (whole, fraction) = text.cut('.')
  if not is_number(whole) { fail :unreadable }
  if fraction is some(digits) {
    if not is_number(digits) { fail :unreadable }
    if scale is :count { fail :not_whole }
  }

  decimals = without_last_zeros(fraction else "")
  if decimals.size > places { fail :too_fine }
  number = "{whole}{decimals.pad_end(places, '0')}".to_int() else fail :too_large
  if number > largest_number { fail :too_large }
  value_of(number, scale)
}

fn value_of(number: Int, scale: Scale) -> Int {
  if scale is :count { number } else { 2 * number }
}

fn without_last_zeros(digits: Str) -> Str {
  unicode.split_suffix_where(digits, char => char == '0').0
}

// Writes a band in the scale's own unit, in the shortest form that has its values.
pub fn write(band: Span, scale: Scale) -> Text {
  claim Amount.read(result, scale) returns amount and amount.span == band

  text = if scale is :count { write_count(band) } else { write_measure(band) }

  // A suggestion's promise rests on this, and it costs little beside running the key.
  read_back = Amount.read(text, scale) catch _ { panic("a band can be observed") }
  if read_back.span != band { panic("a band reads back as itself") }
  text
}

fn write_count(band: Span) -> Text {
  if band.last == endless { return "{band.first} or more" }
  if band.first == band.last { "{band.first}" } else { "{band.first} to {band.last}" }
}

fn write_measure(band: Span) -> Text {
  is_over = band.first % 2 == 1
  is_under = band.last % 2 == 1
  low = "{if is_over { "over " } else { "" }}{write_billionths(band.first / 2)}"
  high = "{if is_under { "under " } else { "" }}{write_billionths((band.last + 1) / 2)}"
  if band.last == endless {
    return if is_over { low } else { "{low} or more" }
  }

  if low == high or (band.first == 0 and is_under) { high } else { "{low} to {high}" }
}

fn write_billionths(number: Int) -> Text {
  one = 10.pow(decimal_places)
  fraction = (number % one).zero_pad(decimal_places)
  if number % one == 0 { "{number / one}" } else { "{number / one}.{without_last_zeros(fraction)}" }
}
