// How text is measured, and what its characters count as.
import unicode

// Returns the columns that `text` takes in a fixed-width font. An accent takes none, whether it's
// stored with its letter or after it, and a Chinese, Japanese or Korean character takes two.
pub fn width(text: Str) -> Int { unicode.display_width(text) }

// Returns true if printing `text` would leave no mark, as with a no-break or zero-width space.
pub fn is_invisible(text: Str) -> Bool { text.chars.all(is_blank) }

// Unicode doesn't list the empty Braille cell or the annotation marks as ignorable.
fn is_blank(c: Char) -> Bool {
  c.is_space() or unicode.is_default_ignorable(c) or c is '\u{2800}' | '\u{fff9}'..='\u{fffb}'
}

// Splits `text` into the characters that a person sees, such as a letter with its accents.
pub fn graphemes(text: Str) -> List<Str> {
  claim joined(result) == text

  var unread = unicode.graphemes(text), read_so_far = List<Str>()
  while not unread.rest.is_empty() {
    invariant joined(read_so_far) + unread.rest == text

    read_so_far.push(unread.next() else panic("text that isn't empty has a grapheme"))
  }

  read_so_far
}

pub spec fn joined(parts: [Str]) -> [u8] { parts.flat_map(part => part.bytes) }

pub fn is_letter_or_digit(c: Char) -> Bool { unicode.is_letter(c) or unicode.is_digit(c) }

// Explains why a character that `is_unsafe_to_print` is refused.
pub fn describe_unprintable(c: Char) -> Text {
  name = match c {
    '\n' | '\r' => "a line break"
    '\t' => "a tab"
    else => "the control character U+{Int(c).hex(4).upper_ascii()}"
  }

  "{name} can't be printed on a label"
}

expect width("Zürich") == 6
expect width("Zu\u{308}rich") == 6
expect width("東京") == 4
expect is_invisible("") and is_invisible(" \u{a0}\u{200b}")
expect is_invisible("\u{2800}\u{3164}\u{fff9}\u{fffb}")
expect not is_invisible(" , ")
