import ./sketches { span }

fn in_cm(text: Str) -> Span { Amount.read(text, :measure("cm")).span }
fn counted(text: Str) -> Span { Amount.read(text, :count).span }

const cm = 2_000_000_000  // The value of one whole unit.

test in_cm {
  "5"                 => span(5 * cm, 5 * cm)
  "0"                 => span(0, 0)
  "0.25"              => span(cm / 4, cm / 4)
  "5 to 5"            => span(5 * cm, 5 * cm)
  "3 to 8"            => span(3 * cm, 8 * cm)
  "over 3 to 8"       => span(3 * cm + 1, 8 * cm)
  "3 to under 8"      => span(3 * cm, 8 * cm - 1)
  "over 4 to under 5" => span(4 * cm + 1, 5 * cm - 1)
  "under 3"           => span(0, 3 * cm - 1)
  "over 8"            => span(8 * cm + 1, endless)
  "8 or more"         => span(8 * cm, endless)
  "90 mm or more"     => span(9 * cm, endless)
}

test counted {
  "5"                 => span(5, 5)
  "4-12"              => span(4, 12)
  "over 3 to under 5" => span(4, 4)
  "under 1"           => span(0, 0)
  "over 8"            => span(9, endless)
  "0 or more"         => span(0, endless)
}

test "case, spacing, dashes, spare zeros and the unit don't change an amount" {
  zeros = "0".repeat(40)
  same: List<Text> = ["3-8", "3 - 8", "3\u{2013}8", "3 \u{2013}8", " 3\tTO\u{a0} 8 ", "3-8cm"]
    + ["30-80 MM", "0.03 to 0.08m", "{zeros}3.{zeros} to 08.0"]
  for text in same { expect in_cm(text) == in_cm("3 to 8") }
  expect in_cm("OVER 30-Under 80mm") == in_cm("over 3 to under 8")
  expect in_cm("9CM Or More") == in_cm("9 or more")
}

fn fault_in(text: Str, scale: Scale) -> AmountFault? {
  _ = Amount.read(text, scale) catch e {
    expect e.written == text
    return e.fault
  }

  none
}

test "text that isn't in one of the forms is refused" {
  scale = each(Scale.count, Scale.measure("cm"))
  texts: List<Text> = ["", "?", "few", "-3", "+3", "3-", "3--8", "3-5-8", "3 - to 8", "3 8", "3to8"]
    + ["over3", "8or more", ".5", "5.", "1.2.3", "1e3", "1_000", "1/2", "5\u{b2}", "\u{ff15}", "<3"]
    + ["3\u{2014}8", "under 3 to 8", "3 to over 8", "over under 3", "over 8 or more", "to 8"]
    + ["under 8 or more", "3 to 8 or more", "8 or less", "8 or more cm", "3cm-8"]
    + ["cm", "or more", "5 cm cm", "5 cm.", "8 or more or more"]
  for text in texts { expect fault_in(text, scale) == :unreadable }
  expect fault_in("3 cm to 8 cm", :measure("cm")) == :unreadable
}

test "an amount that no value fits is refused" {
  text = each("8 to 3", "under 0", "over 5 to 5", "5 to under 5", "over 5 to under 5")
  expect fault_in(text, each(Scale.count, Scale.measure("cm"))) == :no_value
  expect fault_in("over 4 to under 5", :count) == :no_value
}

test "a count has no point and no unit, and a measure has no comma" {
  expect fault_in(each("2.5", "2.0", "1 to 2.5"), :count) == :not_whole
  expect fault_in("2 cm", :count) == :unit_of_count
  expect fault_in(each("7,5", "7, 5", "1,000 mm", "7,"), :measure("cm")) == :several
}

test "a comma for thousands gets its own advice" {
  expect fault_in(each("1,200", "under 1,000", "1,00,000 or more"), :count) == :thousands
  expect fault_in(each("1,20", "1, 200"), :count) == :unreadable
}

test "a list is split at its commas, and is quoted in full if any of it is bad" {
  expect read_list("2,40, 500 or more", :count).map(amount => amount.span)
    == [counted("2"), counted("40"), counted("500 or more")]
  expect read_list(" 2,  2.5 ", :count) fails BadAmount { written: "2,  2.5", fault: :not_whole }

  // A comma that may be inside a number is reported before any other fault.
  expect read_list("few, 1,200", :count) fails BadAmount { fault: :thousands, .. }
  expect read_list("few, 1,200", :measure("cm")) fails BadAmount { fault: :several, .. }
}

test "only mm, cm and m convert, and any other unit has to be the measure's own" {
  expect fault_in(each("5 km", "5 in", "5 g", "5 cms"), :measure("cm")) == :wrong_unit
  expect fault_in(each("5 mm", "5 kg"), :measure("g")) == :wrong_unit
  expect Amount.read("50 mm", :measure("CM")).span == in_cm("5")

  // A unit can even be one of an amount's own words.
  unit = each("g", "\u{b5}m", "A\u{30a}", "\u{92e}\u{940}", "to", "or", "more", "over")
  expect Amount.read("3 to 8 {unicode.upper(unit)}", :measure(unit)).span == in_cm("3 to 8")
  expect Amount.read("8{unit} or more", :measure(unit)).span == in_cm("8 or more")
}

expect not ["", "sq cm", "cm2", "cm\u{b2}", "%", "m/s", "\u{301}m"].any(unit => is_unit(unit))

test "six digits on each side of the point fit in any unit of length" {
  own = each("mm", "cm", "m")
  unit = each("mm", "cm", "m")
  expect fault_in("0.000001 to 999999.999999 {unit}", :measure(own)) is none
}

test "a number that can't be held is refused, and never rounded" {
  expect in_cm("0.000000001 to 999999999.999999999") == span(2, endless - 2)
  expect in_cm("over 0 to under 0.000000001") == span(1, 1)
  expect in_cm("0.00000000001 m") == span(2, 2)
  expect fault_in(each("0.0000000001", "0.000000001 mm"), :measure("cm")) == :too_fine

  large = each("1000000000", "over 1000000000", "10000000 m", "5000000000", "99999999999999999999")
  expect fault_in(large, :measure("cm")) == :too_large
  expect in_cm("1000000000 or more") == span(endless, endless)
  expect in_cm("under 1000000000") == span(0, endless - 1)

  expect counted("over 999999999999999999") == counted("1000000000000000000 or more")
  expect fault_in("1000000000000000000", :count) == :too_large
}

// Writes the digits with their last `places` after the point.
fn with_point(digits: u64, places: Int) -> Text {
  padded = "{digits}".pad_start(places + 1, '0')
  "{padded[..padded.size - places]}.{padded[padded.size - places..]}"
}

// The values that the text covers, or why it's refused.
fn reading(text: Str, scale: Scale) -> Text {
  amount = Amount.read(text, scale) catch e { return e.fault.name }
  "{amount.span}"
}

type Places = Int where 1 <= it <= 14

test "a length is read the same in each unit, or refused in each" (digits: u64, places: Places) {
  for own in ["mm", "cm", "m"] {
    for form in ["N U", "over N U", "under NU", "N U or more", "0-N U", "over 0 to under N U"] {
      readings = [("mm", places), ("cm", places + 1), ("m", places + 3)].map(((unit, after)) => {
        reading(form.replace("N", with_point(digits, after)).replace("U", unit), :measure(own))
      })

      expect readings[0] == readings[1] and readings[1] == readings[2]
    }
  }
}

test "any text at all is read or refused" (text: Text, scale: Scale) {
  expect not reading(text, scale).is_empty() and not reading("1{text}", scale).is_empty()
}

fn allowance_in_cm(text: Str) -> Int { Allowance.read(text, "cm").distance }

test allowance_in_cm {
  "0"                   => 0
  "0.2"                 => 400_000_000
  "2 mm"                => 400_000_000
  " 02.0MM "            => 400_000_000
  "0.002\u{a0}m"        => 400_000_000
  "0.000000001"         => 2
  "999999999.999999999" => 1_999_999_999_999_999_998
}

// The values from an allowance to itself, or why it's refused.
fn allowance_reading(text: Str, unit: Str) -> Text {
  allowance = Allowance.read(text, unit) catch e {
    expect e.written == text
    return e.fault.name
  }

  "{span(allowance.distance, allowance.distance)}"
}

test "an allowance is just one number" {
  texts: List<Text> = ["", "?", "mm", "1 to 2", "1-2", "2 to 2", "2\u{2013}2", "under 1", "over 1"]
    + ["1 or more", "-1", "-0", "+1", "\u{b1}1", "0,2", "1,", ".5", "5.", "1 2", "5%", "1 mm mm"]
  for text in texts { expect allowance_reading(text, "cm") == "not_one_number" }
}

test "an allowance has an amount's units and limits" {
  expect allowance_reading(each("1 g", "0 g", "1 km"), "cm") == "wrong_unit"
  expect allowance_reading("1 mm", "g") == "wrong_unit"
  expect allowance_reading("1 G", "g") == allowance_reading("1", "cm")
  expect allowance_reading(each("0.0000000001", "0.000000001 mm"), "cm") == "too_fine"
  expect allowance_reading(each("1000000000", "10000000 m", "99999999999999999999"), "cm")
    == "too_large"
}

test "a number is read the same as an allowance and as an amount" (digits: u64, places: Places) {
  for own in ["mm", "cm", "m", "g"] {
    for unit in ["", "mm", " CM", " m", " g"] {
      text = "{with_point(digits, places)}{unit}"
      expect allowance_reading(text, own) == reading(text, :measure(own))
    }
  }
}

test "any text at all is an amount of one value, or is refused as an allowance" (text: Text) {
  for written in [text, "1{text}"] {
    _ = Allowance.read(written, "cm") catch _ { continue }
    expect allowance_reading(written, "cm") == reading(written, :measure("cm"))
  }
}

fn rewritten_in_cm(text: Str) -> Text { write(in_cm(text), :measure("cm")) }
fn recounted(text: Str) -> Text { write(counted(text), :count) }

test rewritten_in_cm {
  "5 to 5"            => "5"
  "0"                 => "0"
  "0-3"               => "0 to 3"
  "0 to under 3"      => "under 3"
  "over 0 to under 3" => "over 0 to under 3"
  "5.0-700 mm"        => "0.5 to 70"
  "over 0.000001 mm"  => "over 0.0000001"
  "1 m or more"       => "100 or more"
  "3 to under 10.050" => "3 to under 10.05"
}

test recounted {
  "under 1"           => "0"
  "under 3"           => "0 to 2"
  "over 3 to under 5" => "4"
  "over 12"           => "13 or more"
}

// A band begins where an amount does or just after one ends, and write panics if it can't be read.
test "any band can be written and read back, even at the limits" (one: u64, other: u64) {
  for scale in [Scale.count, Scale.measure("m")] {
    limit = value_of(largest_number, scale)
    edges: List<Int> =
      [0, 1, 2, limit - 2, limit - 1, limit] + [one, other].map(drawn => Int(drawn % u64(limit)))
    for first in edges {
      for last in edges.map(edge => edge - 1).filter(last => last >= first) + [endless] {
        expect Amount.read(write(span(first, last), scale), scale).span == span(first, last)
      }
    }
  }
}
