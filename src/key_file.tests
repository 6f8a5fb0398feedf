import ./amounts { Allowance, Amount }
import ./samples { error_in }

const declarations = "character color: red, blue\ncharacter size: small, large\n"

// The error in a key whose third line is this choice.
fn error_in_choice(choice: Str) -> Text {
  error_in("{declarations}1. {choice}\ncolor = blue -> Jay")
}

fn when(character: Size, take states: List<Size>) -> Condition { Condition { character, states } }

test "every part of the format is read" {
  draft = parse("""
    # Beetles. The first couplet is the start, whatever its number.
    character wing case: red, dark blue, black

    10. wing case = red, black; spots = 1.5 mm -> 2
        Wing  Case=DARK BLUE->Leaf beetle

    2.
      spots = 1.5 mm -> "7-spot ladybird"
      spots = <=1 mm -> leaf  BEETLE
    character spots: <=1 mm, 1.5 mm
    """)
  expect draft.characters == [
    Character { name: "wing case", states: ["red", "dark blue", "black"] },
    Character { name: "spots", states: ["<=1 mm", "1.5 mm"] },
  ]
  expect draft.taxa == ["Leaf beetle", "7-spot ladybird"]
  expect draft.couplets.map(couplet => couplet.number) == [10, 2]
  expect draft.couplets[0].choices == [
    Choice { conditions: [when(0, [0, 2]), when(1, [1])], lead: :couplet(1) },
    Choice { conditions: [when(0, [1])], lead: :taxon(0) },
  ]
  expect draft.couplets[1].choices == [
    Choice { conditions: [when(1, [1])], lead: :taxon(1) },
    Choice { conditions: [when(1, [0])], lead: :taxon(0) },
  ]
}

test "a byte-order mark, tabs and Windows line endings change nothing" {
  plain = "{declarations}1. color = red -> Robin\ncolor = blue -> Jay\n"
  expect parse("\u{feff}" + plain.replace("\n", "\r\n").replace(" ", "\t")) == parse(plain)
}

test error_in {
  ""                               => "the key has no couplets"
  "character color red"            => "line 1: expected 'character NAME: STATE, STATE'"
  "character : red"                => "line 1: '' can't be the name of a character"
  "character a=b: red"             => "line 1: 'a=b' can't be the name of a character"
  "character a;b: red"             => "line 1: 'a;b' can't be the name of a character"
  "character # of legs: 6, 8"      => "line 1: '# of legs' can't be the name of a character"
  "character 1. leg: long"         => "line 1: '1. leg' can't be the name of a character"
  "character a: x\ncharacter A: y" => "line 2: the character 'A' is declared twice"
  "character a: x,"                => "line 1: '' can't be the name of a state"
  "character a: x, ?"              => "line 1: '?' can't be the name of a state"
  "character a: x; y"              => "line 1: 'x; y' can't be the name of a state"
  "character a: x, X"              => "line 1: the state 'X' is declared twice"
  "measure leaf cm"                => "line 1: expected 'measure NAME: UNIT'"
  "measure leaf:"                  => "line 1: '' can't be a unit, which is one word of letters"
  "measure leaf: sq cm"            => "line 1: 'sq cm' can't be a unit, which is one word of letters"
  "measure #1: cm"                 => "line 1: '#1' can't be the name of a character"
  "count legs: pairs"              => "line 1: 'legs: pairs' can't be the name of a character"
  "count a\nmeasure A: cm"         => "line 2: the character 'A' is declared twice"
  "character a: x\ncount A"        => "line 2: the character 'A' is declared twice"
  "a = x -> Jay"                   => "line 1: this choice isn't in a couplet, which begins as in '1. '"
  "1.\n\n01."                      => "line 3: there's already a couplet 1"
  "\n1. a = x -> Jay"              => "line 2: couplet 1 needs two or more choices"
  "99999999999999999999."          => "line 1: the couplet number 99999999999999999999 is too large"
}

test error_in_choice {
  "color = red"               => "line 3: expected a choice, as in 'CHARACTER = STATE -> COUPLET OR TAXON'"
  "a -> b -> c"               => "line 3: expected a choice, as in 'CHARACTER = STATE -> COUPLET OR TAXON'"
  "-> Robin"                  => "line 3: expected 'CHARACTER = STATE'"
  "colour = red -> Robin"     => "line 3: the character 'colour' isn't declared"
  "color = small -> Robin"    => "line 3: 'small' isn't a state of 'color'"
  "color = -> Robin"          => "line 3: '' isn't a state of 'color'"
  "color=red;color=blue -> A" => "line 3: 'color' is in this choice twice; put commas between its states"
  "color = red -> 2"          => "line 3: there's no couplet 2"
  "color = red -> 2a"         => "line 3: '2a' isn't a couplet number; if it's a taxon, put it in double quotes"
  "color = red ->"            => "line 3: expected a couplet number or a taxon after '->'"
}

// Otherwise a faulty declaration would be blamed on the choices above it that use it.
test "a line that can't be read is reported before an earlier choice that names something missing" {
  expect error_in("1. a = x -> Jay\na = y -> Tit\ncharacter a x, y")
    == "line 3: expected 'character NAME: STATE, STATE'"
  expect error_in("{declarations}1. color = tan -> Jay\ncolor = red -> 9")
    == "line 3: 'tan' isn't a state of 'color'"
}

// Many editors show the Wren on a line of its own.
test "a comment can't hide a choice behind a lone carriage return" {
  expect error_in("character a: x, y\n1. a = x -> Jay\na = y -> Tit\n# Rare.\ra = x -> Wren\n")
    == "line 4: there's a line break here that isn't LF or CR LF"
}

test "measures and counts are declared anywhere, and their amounts go where states would" {
  draft = parse("""
    measure leaf  length : cm
    1. Leaf Length = 30-80 mm; stamens = 2, 4 or more -> Grey willow
       stamens=3->Almond willow
    count stamens
    """)
  expect draft.characters == [
    Character { name: "leaf length", scale: :measure("cm") },
    Character { name: "stamens", scale: :count },
  ]
  expect draft.couplets[0].choices[0].conditions == [
    Condition { character: 0, amounts: [Amount.read("3 to 8", :measure("cm"))] },
    Condition { character: 1, amounts: [Amount.read("2", :count), Amount.read("over 3", :count)] },
  ]
}

fn error_in_amounts(conditions: Str) -> Text {
  error_in("measure body: mm\ncount legs\n1. {conditions} -> Mite\nlegs = 6 -> Flea")
}

test error_in_amounts {
  "body = 7, 5"   => "line 3: '7, 5' is refused: a measure takes just one amount, and its decimals follow a point"
  "body = 8 TO 3" => "line 3: '8 TO 3' is refused: an amount has to fit some value"
  "legs = 6,8.0"  => "line 3: '6,8.0' is refused: a count has no decimal point"
  "legs = ?"      => "line 3: '?' is refused: an amount is written like 5, 3 to 8, under 3, over 8 or 8 or more"
  "legs = 6,"     => "line 3: '6,' is refused: an amount is written like 5, 3 to 8, under 3, over 8 or 8 or more"
}

fn key_with_unit(unit: Str) -> Text {
  "# Willows\nmeasure leaf: {unit}\n1. leaf = under 3 -> Dwarf willow\nleaf = 3 or more -> Osier"
}

test "an allowance follows a measure's unit, in any case, spacing and unit" {
  unit = each("cm, within 0.2", "cm,WITHIN 2MM", "cm ,\tWithin\u{a0} 0.002 m ")
  expect parse(key_with_unit(unit)).characters
    == [Character { name: "leaf", scale: :measure("cm"), allowance: Allowance.read("0.2", "cm") }]
}

test "an allowance of 0 is the same as none" {
  expect parse(key_with_unit(each("cm, within 0", "cm, within 0.00 mm")))
    == parse(key_with_unit("cm"))
}

fn error_in_unit(unit: Str) -> Text { error_in(key_with_unit(unit)) }

test error_in_unit {
  "cm within 2"             => "line 2: 'cm within 2' can't be a unit, which is one word of letters"
  ", within 2"              => "line 2: '' can't be a unit, which is one word of letters"
  "cm,"                     => "line 2: expected 'within NUMBER' after the unit, but got ''"
  "cm, 0.2"                 => "line 2: expected 'within NUMBER' after the unit, but got '0.2'"
  "cm, within2"             => "line 2: expected 'within NUMBER' after the unit, but got 'within2'"
  "cm, mm, within 2"        => "line 2: expected 'within NUMBER' after the unit, but got 'mm, within 2'"
  "cm, within 1 g"          => "line 2: '1 g' is refused: its unit isn't the measure's own, and doesn't convert to it"
  "cm, within 0.0000000001" => "line 2: '0.0000000001' is refused: a measure can have 9 digits after the point in its own unit"
}

test "anything after 'within' but one number is refused" {
  number = each("", "?", "0,2", "-1", "1 to 2", "2-2", "under 1", "1,", "1, within 2", "1 # ruler")
  expect error_in_unit("cm, within {number}")
    == "line 2: '{number}' is refused: an allowance is one number, written like 0.2 or 1 mm"
}

test "only a measure has an allowance, and other names can still have 'within' in them" {
  choices = "1. hairs = 0 -> Osier\nhairs = 1 -> Sallow"
  expect error_in("count hairs, within 1\n{choices}")
    == "line 2: the character 'hairs' isn't declared"
  expect error_in("count hairs: within 1\n{choices}")
    == "line 1: 'hairs: within 1' can't be the name of a character"
  expect parse("count pores, within 1 mm\ncharacter hairs: 0, 1, within 1\n{choices}").characters
    == [
      Character { name: "pores, within 1 mm", scale: :count },
      Character { name: "hairs", states: ["0", "1", "within 1"] },
    ]
}

test "a character with states can still be called count or measure" {
  name = each("count", "count of legs", "measure", "measure up")
  start = "character {name}: 6, 8\n1. {name} = 6 -> Flea\n"
  expect parse("{start}{name} = 8 -> Mite").characters == [Character { name, states: ["6", "8"] }]
  expect error_in("{start}{name} = 8 > Mite")
    == "line 3: expected a choice, as in 'CHARACTER = STATE -> COUPLET OR TAXON'"
}
