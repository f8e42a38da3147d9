// Finds a word or a phrase in a value, and replaces it with a shorter form.
import unicode
import ./characters

pub type Abbreviation {
  long: Text,
  keys: List<Text>,  // One for each character of `long`, as a person sees them.
  short: Text,
  capitals: Text,  // `short` in capitals.
  may_follow_letters: Bool,
  may_precede_letters: Bool,
}
  claim @keys.size > 0
  claim characters.is_legible(@short) and characters.is_legible(@capitals)

pub table Flaw | message: Str {
  no_long_form | "a * needs some text beside it, as in *straße"
  star_inside  | "a * can only go at the start or the end of the long form"
  illegible    | "the abbreviation has to be visible text, with no control characters"
  not_shorter  | "the abbreviation has to be narrower than what it replaces"
}

// A * at either end of `phrase` lets it match part of a word on that side.
pub fn Abbreviation.new(phrase: Str, short: Str) -> Abbreviation {
  claim if succeeds {
    result.short == short and result.capitals == unicode.upper(short)
  }

  claim if succeeds {
    result.keys == characters.graphemes(result.long).map(grapheme => unicode.name_key(grapheme))
  }

  long = phrase.trim_prefix("*").trim_suffix("*")
  if characters.is_invisible(long) { fail Flaw.no_long_form }
  if long.has('*') or short.has('*') { fail Flaw.star_inside }
  if characters.width(short) >= characters.width(long) { fail Flaw.not_shorter }

  capitals = unicode.upper(short)
  if characters.is_illegible(short) or characters.is_illegible(capitals) { fail Flaw.illegible }

  Abbreviation {
    long,
    keys: characters.graphemes(long).map(grapheme => unicode.name_key(grapheme)),
    short,
    capitals,
    may_follow_letters: phrase.starts_with("*"),
    may_precede_letters: phrase.ends_with("*"),
  }
}

// Replaces every match in `text`, and keeps the rest of it byte for byte. Whole graphemes are
// compared, so that a match can't take a letter and leave its accent.
pub fn Abbreviation.apply(self, text: Str) -> Text {
  claim result == @rewritten(characters.graphemes(text), 0)

  // A value that doesn't have the long form in it isn't touched.
  claim if not @is_in(characters.graphemes(text)) { result == text }

  claim if characters.is_legible(text) { characters.is_legible(result) } by {
    characters.joined_text(characters.graphemes(text))
    rewriting_keeps_legible(self, characters.graphemes(text), 0)
  }

  graphemes = characters.graphemes(text)
  keys = graphemes.map(grapheme => unicode.name_key(grapheme))
  var shortened = "", at = 0
  while at < graphemes.size {
    invariant shortened + @rewritten(graphemes, at) == @rewritten(graphemes, 0)
    invariant if not @is_in(graphemes) { shortened == characters.joined(graphemes[..at]) }

    end = at + @keys.size
    is_match = end <= keys.size
      and keys[at..end] == @keys
      and (@may_follow_letters or not is_inside_word(graphemes, at))
      and (@may_precede_letters or not is_inside_word(graphemes, end))

    prove is_match == @matches(graphemes, at)
    if is_match {
      form = if @takes_capitals(graphemes[at..end]) { @capitals } else { @short }
      has_full_stop = graphemes.get(end) is some(next) and next.starts_with(".")
      shortened.add(if has_full_stop { form.trim_suffix(".") } else { form })
      at = end
    } else {
      shortened.add(graphemes[at])
      at += 1
    }
  }

  shortened
}

// The graphemes from `at` on, with the short form for each match, and all the others as they were.
spec fn Abbreviation.rewritten(self, graphemes: [Str], at: Int) -> [u8] {
  decreases graphemes.size - at

  if not (0 <= at < graphemes.size) { return "" }
  if not @matches(graphemes, at) { return graphemes[at].bytes + @rewritten(graphemes, at + 1) }

  end = at + @keys.size
  form = if @takes_capitals(graphemes[at..end]) { @capitals } else { @short }
  without_doubled_stop(form, graphemes, end) + @rewritten(graphemes, end)
}

// Where a short form's full stop would meet the value's, only the value's is there.
spec fn without_doubled_stop(form: Str, graphemes: [Str], end: Int) -> [u8] {
  is_doubled = form.ends_with(".") and graphemes.get(end) is some(next) and next.starts_with(".")
  if is_doubled { form.bytes[..form.size - 1] } else { form.bytes }
}

spec fn Abbreviation.matches(self, graphemes: [Str], at: Int) -> Bool {
  @is_spelled_at(graphemes, at)
    and (@may_follow_letters or not is_inside_word(graphemes, at))
    and (@may_precede_letters or not is_inside_word(graphemes, at + @keys.size))
}

spec fn Abbreviation.is_spelled_at(self, graphemes: [Str], at: Int) -> Bool {
  0 <= at <= graphemes.size - @keys.size
    and every index, key in @keys { unicode.name_key(graphemes[at + index]) == key }
}

spec fn Abbreviation.is_in(self, graphemes: [Str]) -> Bool {
  any at in 0..graphemes.size { @is_spelled_at(graphemes, at) }
}

proof fn rewriting_keeps_legible(rule: Abbreviation, graphemes: [Str], at: Int) {
  require 0 <= at <= graphemes.size
  decreases graphemes.size - at

  spec text = rule.rewritten(graphemes, at)
  claim is_utf8(text)
  claim if graphemes.all(one => characters.is_printable(one)) { characters.is_printable(text) }
  claim if any index in at..graphemes.size { characters.shows(graphemes[index]) } {
    characters.shows(text)
  }

  if at < graphemes.size {
    if rule.matches(graphemes, at) {
      end = at + rule.keys.size
      rewriting_keeps_legible(rule, graphemes, end)
      form_keeps_legible(rule.short, graphemes, end, rule.rewritten(graphemes, end))
      form_keeps_legible(rule.capitals, graphemes, end, rule.rewritten(graphemes, end))
    } else {
      rewriting_keeps_legible(rule, graphemes, at + 1)
      characters.added_text(graphemes[at], rule.rewritten(graphemes, at + 1))
    }
  }
}

// A short form may be only a full stop, but if that's left off, the value's own one shows.
proof fn form_keeps_legible(form: Str, graphemes: [Str], end: Int, rest: [u8]) {
  require characters.is_legible(form), is_utf8(rest)

  spec text = without_doubled_stop(form, graphemes, end) + rest
  claim is_utf8(text)
  claim characters.is_printable(text) == characters.is_printable(rest)
  claim if characters.shows(rest) { characters.shows(text) }
  claim characters.shows(text) or (graphemes.get(end) is some(next) and characters.shows(next))

  characters.added_text(form, rest)
  if form.ends_with(".") {
    characters.added_text(form.bytes[..form.size - 1], ".")
    characters.added_text(form.bytes[..form.size - 1], rest)
  }
}

// Text in capitals stays in capitals, unless that would save no room, as when ß becomes SS.
fn Abbreviation.takes_capitals(self, graphemes: [Str]) -> Bool {
  matched = graphemes.join("")
  not has_small_letters(matched)
    and has_small_letters(@long)
    and characters.width(@capitals) < characters.width(matched)
}

// ß doesn't count, since people leave it in words that they write in capitals.
fn has_small_letters(text: Str) -> Bool { text.chars.any(c => unicode.upper_char(c) != c) }

fn is_inside_word(graphemes: [Str], at: Int) -> Bool {
  is_word_part(graphemes[..at].last_where(grapheme => not is_joiner(grapheme)) else "")
    and continues_word(graphemes[at..])
}

// A word goes on over an apostrophe that has a letter after it, as in North's. This only looks
// ahead, so a word may still begin after one, as in l'Avenue.
fn continues_word(rest: [Str]) -> Bool {
  at = rest.find_where(grapheme => not is_joiner(grapheme)) else return false
  if rest[at] is not "'" | "’" { return is_word_part(rest[at]) }

  next = rest[at + 1..].first_where(grapheme => not is_joiner(grapheme)) else return false
  next.chars.any(unicode.is_letter)
}

fn is_word_part(grapheme: Str) -> Bool { grapheme.chars.any(characters.is_letter_or_digit) }

// A soft hyphen or a word joiner, which pasted text can have unseen in the middle of a word.
fn is_joiner(grapheme: Str) -> Bool { grapheme is "\u{ad}" | "\u{2060}" | "\u{feff}" }
