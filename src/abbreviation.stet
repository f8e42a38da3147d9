// Finds a word or a phrase in a value, and replaces it with a shorter form.
import unicode
import ./characters

pub type Abbreviation {
  long: Text,
  keys: List<Text>,  // One for each character of `long`, as a person sees them.
  short: Text,
  may_follow_letters: Bool,
  may_precede_letters: Bool,
}

pub table Flaw | message: Str {
  no_long_form | "a * needs some text beside it, as in *straße"
  star_inside  | "a * can only go at the start or the end of the long form"
  not_shorter  | "the abbreviation has to be narrower than what it replaces"
}

// A * at either end of `phrase` lets it match part of a word on that side.
pub fn Abbreviation.new(phrase: Str, short: Str) -> Abbreviation {
  long = phrase.trim_prefix("*").trim_suffix("*")
  if characters.is_invisible(long) { fail Flaw.no_long_form }
  if long.has('*') or short.has('*') { fail Flaw.star_inside }
  if characters.width(short) >= characters.width(long) { fail Flaw.not_shorter }

  Abbreviation {
    long,
    keys: unicode.graphemes(long).map(grapheme => unicode.name_key(grapheme)),
    short,
    may_follow_letters: phrase.starts_with("*"),
    may_precede_letters: phrase.ends_with("*"),
  }
}

// Replaces every match in `text`, and keeps the rest of it byte for byte. Whole graphemes are
// compared, so that a match can't take a letter and leave its accent.
pub fn Abbreviation.apply(self, text: Str) -> Text {
  graphemes = unicode.graphemes(text).list()
  keys = graphemes.map(grapheme => unicode.name_key(grapheme))
  var shortened = "", at = 0
  while at < graphemes.size {
    end = at + @keys.size
    is_match = end <= keys.size
      and keys[at..end] == @keys
      and (@may_follow_letters or not is_inside_word(graphemes, at))
      and (@may_precede_letters or not is_inside_word(graphemes, end))

    if is_match {
      shortened.add(@replacement(graphemes[at..end].join("")))
      at = end
    } else {
      shortened.add(graphemes[at])
      at += 1
    }
  }

  shortened
}

// Text in capitals stays in capitals, unless that would save no room, as when ß becomes SS.
fn Abbreviation.replacement(self, matched: Str) -> Text {
  if has_small_letters(matched) or not has_small_letters(@long) { return @short }

  capitals = unicode.upper(@short)
  if characters.width(capitals) < characters.width(matched) { capitals } else { @short }
}

// ß doesn't count, since people leave it in words that they write in capitals.
fn has_small_letters(text: Str) -> Bool { text.chars.any(c => unicode.upper_char(c) != c) }

fn is_inside_word(graphemes: [Str], at: Int) -> Bool {
  is_word_part(graphemes[..at].last_where(grapheme => not is_joiner(grapheme)) else "")
    and is_word_part(graphemes[at..].first_where(grapheme => not is_joiner(grapheme)) else "")
}

fn is_word_part(grapheme: Str) -> Bool { grapheme.chars.any(characters.is_letter_or_digit) }

// A soft hyphen or a word joiner, which pasted text can have unseen in the middle of a word.
fn is_joiner(grapheme: Str) -> Bool { grapheme is "\u{ad}" | "\u{2060}" | "\u{feff}" }
