// How text is measured, and what its characters count as.
import printf
import unicode

// Returns the columns that `text` takes in a fixed-width font. An accent takes none, whether it's
// stored with its letter or after it, and a Chinese, Japanese or Korean character takes two. Text
// is measured in its decomposed form, where a vowel that's drawn in two parts counts as both.
pub fn width(text: Str) -> Int { unicode.display_width(unicode.nfd(text)) }

// Returns true if printing `text` would leave no mark, as with a no-break or zero-width space.
pub fn is_invisible(text: Str) -> Bool {
  claim result == not shows(text)

  prove text.char_list().map(c => Int(c)) == utf8_chars(text)
  text.chars.all(is_blank)
}

// Unicode doesn't list the empty Braille cell or the annotation marks as ignorable.
fn is_blank(c: Char) -> Bool {
  claim result == is_blank_code(Int(c))

  c.is_space() or unicode.is_default_ignorable(c) or c is '\u{2800}' | '\u{fff9}'..='\u{fffb}'
}

pub spec fn shows(text: [u8]) -> Bool {
  opaque
  any code in utf8_chars(text) { not is_blank_code(code) }
}

spec fn is_blank_code(code: Int) -> Bool {
  code is 0x9..=0xd | 0x20 | 0x85 | 0xa0 | 0x1680 | 0x2000..=0x200a | 0x2028 | 0x2029 | 0x202f
    or code is 0x205f | 0x2800 | 0x3000 | 0xfff9..=0xfffb
    or unicode.is_default_ignorable_spec(code)
}

// Returns the first character that would take room that its width doesn't show, as a line break or
// a tab does, or that would reorder the text around it.
pub fn find_unprintable(text: Str) -> Char? {
  claim if result is some(c) {
    c.is_unsafe_to_print() and text.char_list().has(c)
  } else {
    is_printable(text)
  }

  text.chars.first_where(c => c.is_unsafe_to_print())
}

pub spec fn is_printable(text: [u8]) -> Bool {
  opaque
  every code in utf8_chars(text) { not is_control_code(code) }
}

// The control characters, the separators of lines and paragraphs, and the marks of direction.
spec fn is_control_code(code: Int) -> Bool {
  code is 0..=0x1f | 0x7f..=0x9f | 0x2028 | 0x2029
    or code is 0x61c | 0x200e | 0x200f | 0x202a..=0x202e | 0x2066..=0x2069
}

pub spec fn is_legible(text: [u8]) -> Bool { shows(text) and is_printable(text) }

pub fn is_illegible(text: Str) -> Bool { is_invisible(text) or find_unprintable(text) is not none }

// A program that reads text in the wrong encoding puts this in place of what it can't read.
const replacement_character = "\u{fffd}"

pub fn is_damaged(text: Str) -> Bool { text.contains(replacement_character) }

// Splits `text` into the characters that a person sees, such as a letter with its accents.
pub fn graphemes(text: Str) -> List<Str> {
  claim joined(result) == text

  var unread = unicode.graphemes(text), read_so_far = List<Str>()
  while not unread.rest.is_empty() {
    invariant joined(read_so_far) + unread.rest == text

    read_so_far.push(unread.next() else panic("text that isn't empty has a grapheme"))
  }

  read_so_far
}

pub spec fn joined(parts: [Str]) -> [u8] { parts.flat_map(part => part.bytes) }

pub proof fn added_text(left: [u8], right: [u8]) {
  require is_utf8(left), is_utf8(right)

  claim is_utf8(left + right)
  claim shows(left + right) == (shows(left) or shows(right))
  claim is_printable(left + right) == (is_printable(left) and is_printable(right))
}

pub proof fn joined_text(parts: [Str]) {
  claim is_utf8(joined(parts))
  claim shows(joined(parts)) == any part in parts { shows(part) }
  claim is_printable(joined(parts)) == every part in parts { is_printable(part) }

  if parts.last() is some(last) {
    joined_text(parts[..parts.size - 1])
    added_text(joined(parts[..parts.size - 1]), last)
  }
}

pub proof fn is_one_line(text: Str) {
  require is_printable(text)

  claim not text.has('\n')
}

pub fn is_letter_or_digit(c: Char) -> Bool { unicode.is_letter(c) or unicode.is_digit(c) }

// Explains why a character that `is_unsafe_to_print` is refused.
pub fn describe_unprintable(c: Char) -> Text {
  name = match c {
    '\n' | '\r' => "a line break"
    '\t' => "a tab"
    else => "the control character U+{Int(c).hex(4).upper_ascii()}"
  }

  "{name} can't be printed on a label"
}

// Puts text from a file in quotes, in a form that's safe to show in a message.
pub fn quoted(text: Str) -> Text { "\"{printf.replace_control_chars(text)}\"" }

expect width("Zürich") == 6
expect width("Zu\u{308}rich") == 6
expect width("東京") == 4
expect width("a\u{ad}b") == 3
expect width("\u{2764}\u{fe0f}") == 2
expect is_invisible("") and is_invisible(" \u{a0}\u{200b}")
expect is_invisible("\u{2800}\u{3164}\u{fff9}\u{fffb}")
expect not is_invisible(" , ")

test "no character's width depends on how it's stored" {
  for code in u32(0)..0x3_0000 {
    c = Char.of(code) else continue
    text = "a{c}"
    expect (code, width(unicode.nfd(text))) == (code, width(text))
    expect (code, width(unicode.nfc(text))) == (code, width(text))
  }
}

// The search for breaks relies on this. The pieces are those that join with their neighbors.
test "what follows a separator is never wider than the whole text" {
  pieces: List<Str> = [
    "",
    "a",
    "\u{308}",
    "\u{600}",
    "\u{200d}",
    "\u{fe0f}",
    "\u{20e3}",
    "\u{2640}",
    "\u{1f3c3}",
    "\u{1f3fd}",
    "\u{1f1e9}",
  ]
  pairs: List<Text> = pieces.flat_map(first => pieces.map(second => first + second))
  separator = each(" ", "-", "、")
  for tail in pairs.flat_map(first => pairs.map(second => first + second)) {
    expect pieces.all(head => width(head + separator + tail) >= width(tail))
  }
}
