// Fills a pattern with an address, and tidies the separators around what's missing.
import ./address { Address }
import ./characters
import ./pattern { Group, Pattern, Piece }

pub type Source = field(Text) | fixed | separator

// What begins with a span, which decides whether a line may break before it.
pub type Opening =
  | nothing
  | group  // A field outside brackets is a group by itself.
  | word   // Any word of a wrapped value but the first.

// A run of text that remembers where it came from. Lines stay in this form until they're printed,
// so a comma in the data is never mistaken for a separator.
pub data Span { source: Source, text: Text, opens: Opening = :nothing }

// A `caps-line` keeps its text as it was given while it's being abbreviated, and `needs_capitals`
// until then.
pub data Line { spans: List<Span>, needs_capitals: Bool = false }

pub fn Line.text(self) -> Text {
  claim result == @joined()

  text_of(@spans)
}

pub fn text_of(spans: [Span]) -> Text {
  claim result == joined(spans)

  var text = ""
  for span in spans { text.add(span.text) }
  text
}

pub spec fn Line.joined(self) -> [u8] { joined(@spans) }

pub spec fn joined(spans: [Span]) -> [u8] { spans.flat_map(span => span.text.bytes) }

// Nothing in the line is a control character, and all but its separators can be seen.
pub spec fn Line.is_legible(self) -> Bool {
  every span in @spans {
    characters.is_printable(span.text)
      and (span.source is :separator or characters.shows(span.text))
  }
}

pub proof fn text_is_legible(line: Line) {
  require line.is_legible(), has_no_stray_separator(line.spans), line.spans.size > 0

  claim is_utf8(line.joined()) and characters.is_legible(line.joined())

  text_of_spans(line.spans)
}

pub proof fn text_of_spans(spans: [Span]) {
  spec text = spans.flat_map(span => span.text.bytes)
  claim is_utf8(text)
  claim characters.shows(text) == any span in spans { characters.shows(span.text) }
  claim characters.is_printable(text) == every span in spans { characters.is_printable(span.text) }

  if spans.last() is some(last) {
    before = spans[..spans.size - 1]
    text_of_spans(before)
    characters.added_text(before.flat_map(span => span.text.bytes), last.text)
  }
}

pub fn Line.width(self) -> Int { characters.width(@text()) }

pub fn Line.prints(self, field: Str) -> Bool {
  @spans.any(span => span.source is :field(name) and name == field)
}

// Returns none if the pattern has fields, and none of them is printed.
pub fn fill(pattern: Pattern, address: Address) -> Line? {
  claim if result is some(line) { has_no_stray_separator(line.spans) and line.spans.size > 0 }
  claim if result is some(line) {
    every span in line.spans { is_as_given(span, address) }
  }

  claim if result is some(line) {
    every span in line.spans { is_freshly_filled(span) }
  }

  // A field is printed if, and only if, it's in a group whose fields all have values.
  claim every name: Text {
    (result is some(line) and has_field(line.spans, name)) == is_wanted(pattern, address, name)
  }

  // The line is the pattern's complete groups, with nothing changed but their separators.
  claim (result is not none) == is_printed(pattern, address)
  claim if result is some(line) { line.needs_capitals == pattern.is_in_capitals }
  claim if result is some(line) { is_tidied_from(line.spans, untidied_spans(pattern, address)) }

  spans = pattern.groups.flat_map(group => fill_group(group, address))
  prove every name: Text { has_field(spans, name) == is_wanted(pattern, address, name) }
  has_value = spans.any(span => span.source is :field(_))
  if not has_value and not pattern.fields().is_empty() { return none }

  tidied = tidy(spans)

  if tidied.is_empty() { return none }
  Line { spans: tidied, needs_capitals: pattern.is_in_capitals }
}

// A field's span holds the whole of its value.
pub spec fn is_as_given(span: Span, address: Address) -> Bool {
  if span.source is :field(name) { address.values.get(name) == span.text } else { true }
}

// All but a separator can be seen, only a field can have a control character, and no value is
// split.
pub spec fn is_freshly_filled(span: Span) -> Bool {
  (span.source is :separator or characters.shows(span.text))
    and (span.source is :field(_) or characters.is_printable(span.text))
    and span.opens is not :word
}

// Every separator stands between two things that aren't separators.
pub spec fn has_no_stray_separator(spans: [Span]) -> Bool {
  every index, span in spans {
    if span.source is :separator {
      0 < index < spans.size - 1 and spans[index + 1].source is not :separator
    }
  }
}

// Each of the template's separators stands between two things that show. The others are the spaces
// inside a wrapped value.
pub spec fn neighbors_show(spans: [Span]) -> Bool {
  every at in 1..spans.size - 1 {
    if spans[at].source is :separator and spans[at + 1].opens is not :word {
      characters.shows(spans[at - 1].text) and characters.shows(spans[at + 1].text)
    }
  }
}

// Only separators are dropped, and nothing is changed, added or moved. Two things have a separator
// between them exactly if they had any, and it's one of those that they had.
pub spec fn is_tidied_from(tidied: [Span], spans: [Span]) -> Bool {
  without_separators(tidied) == without_separators(spans)
    and every index in 1..without_separators(spans).size {
      is_one_of(gaps(tidied)[index], gaps(spans)[index])
    }
}

spec fn is_one_of(kept: [Span], gap: [Span]) -> Bool {
  if gap.is_empty() { kept.is_empty() } else { kept.size == 1 and gap.has(kept[0]) }
}

// The separators before each span that isn't one, and then those at the end.
spec fn gaps(spans: [Span]) -> [[Span]] {
  claim result.size == without_separators(spans).size + 1

  last = spans.last() else return [[]]
  before = gaps(spans[..spans.size - 1])
  if last.source is not :separator { return before + [[]] }
  before[..before.size - 1] + [before[before.size - 1] + [last]]
}

// Every piece of every group whose fields all have values, in the pattern's order.
pub spec fn untidied_spans(pattern: Pattern, address: Address) -> [Span] {
  pattern.groups.flat_map(group => group_spans(group, address))
}

spec fn group_spans(group: Group, address: Address) -> [Span] {
  if not is_complete(group, address) { return [] }

  range_list(0, group.pieces.size).map(at => {
    opens = opening(group, at)
    match group.pieces[at] {
      :field(name) => Span { source: :field(name), text: address.values.get(name) else "", opens }
      :fixed(text) => Span { source: :fixed, text, opens }
      :separator(text) => Span { source: :separator, text }
    }
  })
}

// A line with fields is printed if any of them is, and a line of fixed text always is.
pub spec fn is_printed(pattern: Pattern, address: Address) -> Bool {
  any span in untidied_spans(pattern, address) {
    span.source is :field(_) or (span.source is :fixed and not pattern.has_fields())
  }
}

spec fn is_complete(group: Group, address: Address) -> Bool {
  every piece in group.pieces {
    if piece is :field(name) { address.values.has(name) }
  }
}

pub spec fn is_wanted(pattern: Pattern, address: Address, name: Text) -> Bool {
  any group in pattern.groups {
    is_complete(group, address) and group.pieces.has(:field(name))
  }
}

pub spec fn has_field(spans: [Span], name: Text) -> Bool {
  any span in spans { span.source == :field(name) }
}

pub spec fn prints_field(lines: [Line], name: Text) -> Bool {
  any line in lines { has_field(line.spans, name) }
}

pub spec fn without_separators(spans: [Span]) -> [Span] {
  spans.filter(span => span.source is not :separator)
}

fn fill_group(group: Group, address: Address) -> List<Span> {
  // The group is printed whole if all of its fields have values, and otherwise not at all.
  claim result.size == if is_complete(group, address) { group.pieces.size } else { 0 }
  claim every name: Text {
    has_field(result, name) == (is_complete(group, address) and group.pieces.has(:field(name)))
  }

  claim every span in result { is_as_given(span, address) }
  claim result == group_spans(group, address)
  claim if group.pieces.all(piece => pattern.has_legible_text(piece)) {
    every span in result { is_freshly_filled(span) }
  }

  var spans = List<Span>()
  for at, piece in group.pieces {
    spans.push(fill_piece(piece, opening(group, at), address) else return [])
  }

  spans
}

// A separator can't mark where its group begins, since tidying may drop it.
fn opening(group: Group, at: Int) -> Opening {
  if group.pieces.find_where(piece => piece is not :separator(_)) == at { :group } else { :nothing }
}

fn fill_piece(piece: Piece, opens: Opening, address: Address) -> Span? {
  match piece {
    :field(name) => Span { source: :field(name), text: try address.values.get(name), opens }
    :fixed(text) => Span { source: :fixed, text, opens }
    :separator(text) => Span { source: :separator, text }
  }
}

// Drops the separators at either end, and keeps the strongest one wherever several meet.
fn tidy(spans: [Span]) -> List<Span> {
  claim has_no_stray_separator(result)
  claim is_tidied_from(result, spans)
  claim result.is_empty() == every span in spans { span.source is :separator }
  claim every span in result { spans.has(span) }

  var kept = List<Span>(), waiting: Span? = none, strongest = 0
  for at, span in spans {
    invariant if waiting is some(separator) {
      separator.source is :separator and spans.has(separator)
    }

    invariant every other in kept { spans.has(other) }
    invariant without_separators(kept) == without_separators(spans[..at])
    invariant kept.is_empty() == without_separators(kept).is_empty()
    invariant gaps(kept)[without_separators(kept).size].is_empty()
    invariant if waiting is some(separator) {
      gaps(spans[..at])[without_separators(kept).size].has(separator)
    } else {
      gaps(spans[..at])[without_separators(kept).size].is_empty()
    }

    invariant every index in 1..without_separators(kept).size {
      is_one_of(gaps(kept)[index], gaps(spans[..at])[index])
    }

    if span.source is :separator {
      firmness = strength(spans[..at], span.text)
      if waiting is none or firmness >= strongest {
        waiting = span
        strongest = firmness
      }
    } else {
      if waiting is some(separator) and not kept.is_empty() { kept.push(separator) }
      kept.push(span)
      waiting = none
    }
  }

  kept
}

// How firmly a separator keeps its neighbors apart. "-" joins them, so it loses to " ", which loses
// to ", ". That keeps `{zip}-{plus4} {city}` from printing as "12345-Springfield". They all
// lose to the end of a heading, so that `Attn: {name}, {team}` can't print as "Attn, Sales".
fn strength(before: [Span], separator: Str) -> Int {
  if before.last() is some(span) and is_heading(span, separator) { return 3 }
  if not separator.chars.any(c => c.is_space()) { return 0 }
  if characters.is_invisible(separator) { 1 } else { 2 }
}

// Fixed text with a colon at its end, or in the separator after it. A full-width or an escaped
// colon is part of the text.
fn is_heading(span: Span, separator: Str) -> Bool {
  span.source is :fixed
    and (separator.has(':') or span.text.ends_with(":") or span.text.ends_with("："))
}
