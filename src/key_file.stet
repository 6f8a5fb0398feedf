// Reads a key from text such as this. README.md describes the format.
//
//     character leaves: needles, broad
//     character margin: lobed, toothed, smooth
//     measure leaf length: cm, within 0.2
//
//     1. leaves = needles -> Scots pine
//        leaves = broad -> 2
//     2. margin = lobed -> Oak
//        margin = toothed, smooth; leaf length = 4 to 9 -> Beech
import unicode
import ./amounts { Allowance }
import ./draft { Character, Choice, Condition, Couplet, Draft, Lead }
import ./names
import ./numbers { has_comma_in_number, is_number }

// The line is none if the fault is with the whole text.
pub data ParseError { line: Int?, message: Text }

pub ParseError is Shown {
  fn text(self) -> Text {
    if @line is some(line) { "line {line}: {@message}" } else { @message }
  }
}

// A couplet whose choices haven't been read yet, since they may name something further down.
type Outline { line: Int, number: Int, choices: List<ChoiceLine> }
type ChoiceLine { line: Int, conditions: Text, lead: Text }

// Each Map finds a position in a list, by a name's identity or a couplet's number.
type Reader {
  characters: List<Character> = [],
  outlines: List<Outline> = [],
  taxa: List<Text> = [],
  character_positions: Map<Text, Size> = Map(),
  state_positions: Map<(Size, Text), Size> = Map(),
  couplet_positions: Map<Int, Size> = Map(),
  taxon_positions: Map<Text, Size> = Map(),
}

pub fn parse(text: Str) -> Draft fails ParseError {
  var reader = Reader {}
  for index, line in text.trim_prefix("\u{feff}").lines() {
    if has_inner_break(line) {
      fail error_at(index + 1, "there's a line break here that isn't LF or CR LF")
    }

    reader.read_line(index + 1, names.tidy(line))
  }

  if reader.outlines.is_empty() {
    fail ParseError { line: none, message: "the key has no couplets" }
  }

  outlines = replace(edit reader.outlines, [])
  var couplets = List<Couplet>()
  for outline in outlines { couplets.push(reader.read_couplet(outline)) }
  Draft.new(take reader.characters, couplets, take reader.taxa) catch _ {
    panic("each part was checked as it was read")
  }
}

fn error_at(line: Int, take message: Text) -> ParseError { ParseError { line, message } }

// Editors disagree on whether these characters end a line. In a comment, one could hide a choice.
fn has_inner_break(line: Str) -> Bool {
  if line.bytes.all(byte => byte is ' '..='~') { return false }  // This is much quicker.
  unicode.trim(line).chars.any(char => char is '\n'..='\r' | '\u{85}' | '\u{2028}' | '\u{2029}')
}

// Splits "12. rest" into "12" and "rest".
fn cut_couplet_number(text: Str) -> (Str, Str)? {
  (word, rest) = text.cut(' ')
  digits = try word.strip_suffix(".")
  if is_number(digits) { (digits, rest else "") } else { none }
}

fn read_number(line: Int, digits: Str) -> Int {
  digits.to_int() else fail error_at(line, "the couplet number {digits} is too large")
}

fn Reader.read_line(edit self, line: Int, text: Str) {
  if text.is_empty() or text.starts_with("#") { return }
  if cut_couplet_number(text) is some((digits, first_choice)) {
    @start_couplet(line, read_number(line, digits))
    if not first_choice.is_empty() { @add_choice(line, first_choice) }
  } else if text.strip_prefix("character ") is some(declaration) and not text.contains("->") {
    @declare_states(line, declaration)
  } else if text.strip_prefix("measure ") is some(declaration) and not is_like_a_choice(text) {
    @declare_measure(line, declaration)
  } else if text.strip_prefix("count ") is some(name) and not is_like_a_choice(text) {
    @reserve_name(line, name)
    @characters.push(Character { name, scale: :count })
  } else {
    @add_choice(line, text)
  }
}

// A choice may begin with a character that's called "count", and may have lost its arrow.
fn is_like_a_choice(text: Str) -> Bool { text.contains("->") or text.has('=') }

// Gives the name to the next character that's added.
fn Reader.reserve_name(edit self, line: Int, name: Str) {
  // A choice that began with such a name would be read as a comment, or as a new couplet.
  visible = names.visible(name)
  is_misread = visible.starts_with("#") or cut_couplet_number(visible) is not none
  if visible.is_empty() or name.has(':') or name.has('=') or name.has(';') or is_misread {
    fail error_at(line, "'{name}' can't be the name of a character")
  }

  character = @characters.size
  if @character_positions.get_or_insert(names.identity(name), character) != character {
    fail error_at(line, "the character '{name}' is declared twice")
  }
}

fn Reader.declare_measure(edit self, line: Int, declaration: Str) {
  (before, some(after)) =
    declaration.cut(':') else fail error_at(line, "expected 'measure NAME: UNIT'")
  name = names.tidy(before)
  @reserve_name(line, name)

  (written_unit, rest) = after.cut(',')
  unit = names.tidy(written_unit)
  if not amounts.is_unit(unit) {
    fail error_at(line, "'{unit}' can't be a unit, which is one word of letters")
  }

  allowance = if rest is some(text) { read_allowance(line, text.trim(), unit) } else { none }
  @characters.push(Character { name, scale: :measure(unit), allowance })
}

// Reads what follows a measure's unit and its comma. An allowance of 0 is the same as none.
fn read_allowance(line: Int, text: Str, unit: Str) -> Allowance? {
  (word, number) = text.cut(' ')
  if not word.equals_no_case_ascii("within") {
    fail error_at(line, "expected 'within NUMBER' after the unit, but got '{text}'")
  }

  allowance = Allowance.read(number else "", unit) catch e { fail error_at(line, "{e}") }
  if allowance.distance == 0 { none } else { allowance }
}

fn Reader.declare_states(edit self, line: Int, declaration: Str) {
  (before, some(list)) =
    declaration.cut(':') else fail error_at(line, "expected 'character NAME: STATE, STATE'")
  name = names.tidy(before)
  @reserve_name(line, name)

  // Otherwise "1,5 mm" would be the states "1" and "5 mm".
  if has_comma_in_number(list, digits_after: 1) {
    advice = "write 1.5 or 1200 for one state, or 1, 5 for two"
    fail error_at(line, "'{list.trim()}' has a comma between digits; {advice}")
  }

  character = @characters.size
  states = names.split_list(list)
  for position, state in states {
    identity = names.identity(state)
    if identity.is_empty() or identity == "?" or state.has(';') {
      fail error_at(line, "'{state}' can't be the name of a state")
    }

    if @state_positions.get_or_insert((character, identity), position) != position {
      fail error_at(line, "the state '{state}' is declared twice")
    }
  }

  @characters.push(Character { name, states })
}

fn Reader.start_couplet(edit self, line: Int, number: Int) {
  if @couplet_positions.has(number) { fail error_at(line, "there's already a couplet {number}") }
  @couplet_positions[number] = @outlines.size
  @outlines.push(Outline { line, number, choices: [] })
}

fn Reader.add_choice(edit self, line: Int, text: Str) {
  [conditions, lead] = text.split_text("->")
    else fail error_at(line, "expected a choice, as in 'CHARACTER = STATE -> COUPLET OR TAXON'")
  edit outline = @outlines.last()
    else fail error_at(line, "this choice isn't in a couplet, which begins as in '1. '")
  outline.choices.push(ChoiceLine { line, conditions, lead: names.tidy(lead) })
}

fn Reader.read_couplet(edit self, outline: Outline) -> Couplet {
  if outline.choices.size < 2 {
    fail error_at(outline.line, "couplet {outline.number} needs two or more choices")
  }

  var choices = List<Choice>()
  for written in outline.choices {
    conditions = @read_conditions(written.line, written.conditions)
    choices.push(Choice { conditions, lead: @read_lead(written.line, written.lead) })
  }

  Couplet { number: outline.number, choices }
}

fn Reader.read_conditions(self, line: Int, text: Str) -> List<Condition> {
  var conditions = List<Condition>(), asked = Set<Size>()
  for part in text.split(';') {
    (before, some(list)) = part.cut('=') else fail error_at(line, "expected 'CHARACTER = STATE'")
    name = names.tidy(before)
    character = @character_positions.get(names.identity(name))
      else fail error_at(line, "the character '{name}' isn't declared")

    // "color = red; color = blue" would fit no specimen, and was probably meant as either.
    if not asked.add(character) {
      fail error_at(line, "'{name}' is in this choice twice; put commas between its states")
    }

    if @characters[character].scale is some(scale) {
      given = amounts.read_list(list, scale) catch e { fail error_at(line, "{e}") }
      conditions.push(Condition { character, amounts: given })
      continue
    }

    states = names.split_list(list).map(state => {
      @state_positions.get((character, names.identity(state)))
        else fail error_at(line, "'{state}' isn't a state of '{name}'")
    })

    conditions.push(Condition { character, states })
  }

  conditions
}

fn Reader.read_lead(edit self, line: Int, text: Str) -> Lead {
  if is_number(text) {
    number = read_number(line, text)
    next = @couplet_positions.get(number) else fail error_at(line, "there's no couplet {number}")
    return :couplet(next)
  }

  // Otherwise "2a" or "go to 2" would become a taxon and cut routes short, "Oak # rare" would
  // become a second oak, and "Robin; color = red" would lose its condition.
  quoted = unquoted(text)
  if quoted is none and needs_quotes(text) {
    fail error_at(line, "'{text}' isn't a couplet number; if it's a taxon, put it in double quotes")
  }

  name = names.tidy(quoted else text)
  identity = names.identity(name)
  if identity.is_empty() {
    fail error_at(line, "expected a couplet number or a taxon after '->'")
  }

  taxon = @taxon_positions.get_or_insert(identity, @taxa.size)
  if taxon == @taxa.size { @taxa.push(name) }
  :taxon(taxon)
}

fn needs_quotes(taxon: Str) -> Bool {
  taxon.chars.any(char => char is '#' | ';' | '=' or unicode.is_digit(char))
}

// What's in the straight or curly quotes, if one pair of them is around the whole lead.
fn unquoted(lead: Str) -> Str? {
  text = names.trim_unseen(lead)
  if between(text, "\"", "\"") is some(inside) and not inside.has('"') { return inside }
  inside = try between(text, "\u{201c}", "\u{201d}")
  if inside.chars.any(char => char is '"' | '\u{201c}' | '\u{201d}') { none } else { inside }
}

fn between(text: Str, open: Str, close: Str) -> Str? {
  (try text.strip_prefix(open)).strip_suffix(close)
}
