// The pattern for one line of a label, such as `{street}[, Apt {unit}]`, and its parser.
import scan
import unicode
import ./characters

// A field's name is held as its `unicode.name_key`.
pub type Piece = field(Text) | fixed(Text) | separator(Text)

// Pieces that are printed together or not at all. A piece outside brackets is a group by itself.
pub data Group { pieces: List<Piece> }

pub type Pattern { pub readonly groups: List<Group>, pub readonly is_in_capitals: Bool }
  claim every group in @groups {
    every piece in group.pieces { has_legible_text(piece) }
  }

// Fixed text shows, and none of the template's own text has a control character.
pub spec fn has_legible_text(piece: Piece) -> Bool {
  match piece {
    :field(_) => true
    :fixed(text) => characters.is_legible(text)
    :separator(text) => characters.is_printable(text)
  }
}

pub fn Piece.field_name(self) -> Text? {
  if self is :field(name) { name } else { none }
}

pub fn Group.fields(self) -> List<Text> {
  claim every name: Text { result.has(name) == @pieces.has(:field(name)) }
  claim result.is_empty() == every piece in @pieces { piece is not :field(_) }

  @pieces.filter_map(piece => piece.field_name())
}

pub fn Pattern.fields(self) -> List<Text> {
  claim every name: Text {
    result.has(name) == @groups.any(group => group.pieces.has(:field(name)))
  }

  claim result.is_empty() == not @has_fields()

  @groups.flat_map(group => group.fields())
}

pub spec fn Pattern.has_fields(self) -> Bool {
  any group in @groups {
    any piece in group.pieces { piece is :field(_) }
  }
}

// A piece or a bracketed group, with the offset at which it starts.
type Item { at: Size, pieces: List<Piece>, is_bracketed: Bool = false }

fn is_separator(c: Char) -> Bool {
  c.is_space()
    or c is ',' | ';' | ':' | '/' | '|' | '&' | '-' | '–' | '—' | '·'
    or c is '،' | '、' | '，' | '・'
}

fn is_plain_text(c: Char) -> Bool {
  not is_separator(c) and c is not '{' | '}' | '[' | ']' | '\\'
}

// Reads the rest of `input` as a pattern.
pub fn parse(edit input: scan.Scanner, is_in_capitals: Bool = false) -> Pattern {
  start = input.offset()
  var items = List<Item>()
  while not input.is_at_end() {
    at = input.offset()
    if input.eat("[") {
      items.push(Item { at, pieces: parse_group(edit input, at), is_bracketed: true })
    } else {
      items.push(Item { at, pieces: [parse_piece(edit input)] })
    }
  }

  if items.any(item => item.pieces.any(piece => piece is :field(_))) {
    for index, item in items {
      invariant every done in items[..index] {
        every piece in done.pieces { has_legible_text(piece) }
      }

      check_separators(input, items, index)
      check_characters(input, item)
      check_fixed_text(input, items, index)
    }

    return Pattern { groups: items.map(item => Group { pieces: item.pieces }), is_in_capitals }
  }

  // With no field to go missing there's nothing to tidy, so the line is printed as it's written.
  text = items.flat_map(item => item.pieces.map(piece => piece.text())).join("")
  if characters.is_invisible(text) {
    fail input.error_at(start, "this line has nothing to print, and a label has no blank lines")
  }

  whole = Item { at: start, pieces: [:fixed(text)] }
  check_characters(input, whole)
  Pattern { groups: [Group { pieces: whole.pieces }], is_in_capitals }
}

fn Piece.text(self) -> Text {
  match self {
    :field(text) | :fixed(text) | :separator(text) => text
  }
}

fn parse_group(edit input: scan.Scanner, start: Size) -> List<Piece> {
  var pieces = List<Piece>()
  while not input.eat("]") {
    if input.is_at_end() { fail input.error_at(start, "this [ has no ] to close it") }
    if input.peek() == '[' { fail input.error("a group can't be inside another group") }
    pieces.push(parse_piece(edit input))
  }

  if not pieces.any(piece => piece is :field(_)) {
    fail input.error_at(start, `a group needs a {field}. To print brackets, write \[ and \]`)
  }

  pieces
}

fn parse_piece(edit input: scan.Scanner) -> Piece {
  if input.peek() == '{' { return :field(parse_field(edit input)) }
  if input.peek() == '}' {
    fail input.error(`this } has no { before it. To print it, write \}`)
  }

  if input.peek() == ']' {
    fail input.error(`this ] has no [ before it. To print it, write \]`)
  }

  separator = input.eat_chars_while(is_separator)
  if separator.is_empty() { :fixed(parse_fixed(edit input)) } else { :separator(separator) }
}

fn parse_field(edit input: scan.Scanner) -> Text {
  start = input.offset()
  _ = input.eat("\{")
  name = unicode.name_key(input.eat_chars_while(c => c is not '{' | '}' | '[' | ']'))
  if not input.eat("}") { fail input.error_at(start, `this { has no } to close it`) }
  if name.is_empty() {
    fail input.error_at(start, `a field needs a name, as in {city}`)
  }

  name
}

// Reads one word of fixed text, in which a backslash makes the next symbol an ordinary character.
fn parse_fixed(edit input: scan.Scanner) -> Text {
  var text = ""
  loop {
    text.add(input.eat_chars_while(is_plain_text))
    at = input.offset()
    if not input.eat(`\`) { return text }

    if input.next() is some(symbol) and unicode.is_punctuation_or_symbol(symbol) {
      text.push_char(symbol)
    } else {
      fail input.error_at(at, `a \ goes before a symbol, as in \[. To print it, write \\`)
    }
  }
}

// Refuses a group that would take away all that keeps its neighbors apart, and a separator that
// tidying would drop even when no field is missing.
fn check_separators(input: scan.Scanner, items: [Item], index: Size) {
  item = items[index]
  if item.pieces is [:separator(_), .., :separator(_)] {
    fail input.error_at(
      item.at,
      "this group has a separator at both ends. Move one separator outside the brackets",
    )
  }

  if index > 0
      and items[index - 1].pieces is [.., :separator(_)]
      and item.pieces is [:separator(_), ..] {
    fail input.error_at(item.at, "two separators meet at this bracket. Keep to one side of it")
  }

  if (index == 0 and item.pieces is [:separator(_), ..])
      or (index == items.size - 1 and item.pieces is [.., :separator(_)]) {
    fail input.error_at(
      item.at,
      `a separator can't begin or end a line. To print one there, escape it, as in [{name}\,]`,
    )
  }
}

// Invisible text would keep the separator beside it with nothing to separate.
fn check_characters(input: scan.Scanner, item: Item) {
  claim if succeeds {
    every piece in item.pieces { has_legible_text(piece) }
  }

  for piece in item.pieces {
    if characters.find_unprintable(piece.text()) is some(c) {
      fail input.error_at(item.at, characters.describe_unprintable(c))
    }

    if piece is :fixed(text) and characters.is_invisible(text) {
      fail input.error_at(item.at, "there's an invisible character here. Type this part again")
    }
  }
}

// Refuses text that a missing field would leave behind, such as the brackets in `({region})`.
fn check_fixed_text(input: scan.Scanner, items: [Item], index: Size) {
  item = items[index]
  [:fixed(text)] = item.pieces else return
  touches_field = [index - 1, index + 1].any(beside => {
    items.get(beside) is some(other) and not other.is_bracketed and other.pieces is [:field(_)]
  })

  if touches_field or not text.chars.any(characters.is_letter_or_digit) {
    fail input.error_at(
      item.at,
      "a missing field would leave \"{text}\" behind. Group it with its field, as in [#\{unit}]",
    )
  }
}
