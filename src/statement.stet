// Parses one line of a template file.
import scan
import unicode
import ./abbreviation { Abbreviation }
import ./characters
import ./pattern { Pattern }
import ./template { Limit }

// A word or a quoted phrase, with its offset in the line.
pub data Word { text: Text, at: Size }

pub type Statement =
  | country(List<Word>)
  | max_width(Limit)
  | max_lines(Limit)
  | line(Pattern)
  | break_before(fields: List<Word>)
  | wrap(fields: List<Word>)
  | protect(fields: List<Word>)
  | require(fields: List<Word>, condition: Word?)
  | abbreviate(Abbreviation, fields: List<Word>)

// The fields that the statement refers to, which some line has to print.
pub fn Statement.field_names(self) -> List<Word> {
  match self {
    :protect(fields) | :require(fields, none) | :abbreviate(_, fields) => fields
    :break_before(fields) | :wrap(fields) => fields
    :require(fields, some(condition)) => fields + [condition]
    :country(_) | :max_width(_) | :max_lines(_) | :line(_) => []
  }
}

const keywords =
  "country, max-width, max-lines, line, caps-line, break before, wrap, protect, require"
    + " or abbreviate"

// Returns none for a blank line or a comment.
pub fn parse(line: Str) -> Statement? {
  text = line.replace("\t", " ")
  var input = scan.new(text.trim_end())
  skip_spaces(edit input)
  if input.is_at_end() { return none }

  if input.peek() == '#' {
    // An editor may show what follows a stray CR as a line of its own, and it could be a `protect`.
    for (at, c) in unicode.char_indices(text.trim_end()) {
      if c.is_space() and c.is_unsafe_to_print() {
        fail input.error_at(at, "this comment has an unusual line break in it. Type it again")
      }
    }

    return none
  }

  for (at, c) in unicode.char_indices(text) {
    if c.is_unsafe_to_print() { fail input.error_at(at, characters.describe_unprintable(c)) }
  }

  keyword = parse_word(edit input, "a statement")
  skip_spaces(edit input)
  statement: Statement = match keyword.text {
    "country" => :country(parse_words(edit input, "a country's name or code"))
    "max-width" => :max_width(parse_limit(edit input))
    "max-lines" => :max_lines(parse_limit(edit input))
    "line" => :line(pattern.parse(edit input))
    "caps-line" => :line(pattern.parse(edit input, is_in_capitals: true))
    "break" => parse_break(edit input)
    "wrap" => :wrap(parse_words(edit input, "a field's name"))
    "protect" => :protect(parse_words(edit input, "a field's name"))
    "require" => parse_require(edit input)
    "abbreviate" => parse_abbreviate(edit input)
    else => fail input.error_at(keyword.at, "\"{keyword.text}\" isn't a statement. Use {keywords}")
  }

  expect_end(edit input)
  statement
}

fn skip_spaces(edit input: scan.Scanner) { _ = input.eat_chars_while(c => c.is_space()) }

fn expect_end(edit input: scan.Scanner) {
  skip_spaces(edit input)
  if input.peek() == '#' { fail input.error("a comment needs a line of its own") }
  if not input.is_at_end() {
    fail input.error("expected the end of the line. Put commas in a list, and quotes on a phrase")
  }
}

fn parse_word(edit input: scan.Scanner, wanted: Str) -> Word {
  skip_spaces(edit input)
  at = input.offset()
  is_quoted = input.eat("\"")
  text = input.eat_chars_while(c => c != '"' and (is_quoted or not (c.is_space() or c == ',')))
  if is_quoted and not input.eat("\"") { fail input.error_at(at, "this quote isn't closed") }
  if characters.is_invisible(text) { fail input.error_at(at, "expected {wanted}") }

  Word { text: unicode.trim(text), at }
}

fn parse_words(edit input: scan.Scanner, wanted: Str) -> List<Word> {
  var words: List<Word> = [parse_word(edit input, wanted)]
  while input.eat_token(",") { words.push(parse_word(edit input, wanted)) }
  words
}

fn parse_limit(edit input: scan.Scanner) -> Limit {
  wanted = "a whole number, 1 or more"
  word = parse_word(edit input, wanted)
  if word.text.to_int() is some(number) and Limit.of(number) is some(limit) { return limit }

  is_too_large = word.text.to_int() is none and word.text.bytes.all(byte => byte.is_digit())
  fail input.error_at(
    word.at,
    if is_too_large { "this number is too large" } else { "expected {wanted}" },
  )
}

// Reads `before FIELD, FIELD`.
fn parse_break(edit input: scan.Scanner) -> Statement {
  if not eat_keyword(edit input, "before") {
    fail input.error(`expected "before", as in: break before postcode`)
  }

  :break_before(parse_words(edit input, "a field's name"))
}

// Reads `FIELD, FIELD`, which may be followed by `if FIELD`.
fn parse_require(edit input: scan.Scanner) -> Statement {
  at = input.offset()
  if eat_keyword(edit input, "if") {
    fail input.error_at(at, `expected a field's name before "if"`)
  }

  fields = parse_words(edit input, "a field's name")
  if not eat_keyword(edit input, "if") { return :require(fields, none) }

  conditions = parse_words(edit input, `a field's name after "if"`)
  [condition] = conditions else fail input.error_at(conditions[1].at, `"if" takes only one field`)
  :require(fields, condition)
}

// Reads `LONG to SHORT`, which may be followed by `in FIELD, FIELD`.
fn parse_abbreviate(edit input: scan.Scanner) -> Statement {
  long = parse_word(edit input, "the word to abbreviate")
  if not eat_keyword(edit input, "to") {
    fail input.error(`expected "to", as in: abbreviate "Post Office" to PO`)
  }

  short = parse_word(edit input, "the abbreviation")
  abbreviation = Abbreviation(long.text, short.text) catch flaw {
    fail input.error_at(long.at, flaw.message)
  }

  if not eat_keyword(edit input, "in") { return :abbreviate(abbreviation, []) }

  :abbreviate(abbreviation, parse_words(edit input, "a field's name"))
}

fn eat_keyword(edit input: scan.Scanner, keyword: Str) -> Bool {
  skip_spaces(edit input)
  unicode.words(input.rest).first() == keyword and input.eat(keyword)
}
