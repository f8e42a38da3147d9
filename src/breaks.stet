// Where a template lets a line break.
import ./characters
import ./layout { Line, Span }
import ./template { Template }

// Splits each wrapped value into its words, with a separator for each run of spaces that may break.
// Every break then falls between two spans.
pub fn split(line: Line, template: Template) -> List<Span> {
  claim result == with_words_split(line.spans, template)
  claim layout.joined(result) == line.joined()
  claim if template.wrapped.is_empty() { result == line.spans }
  claim if layout.has_no_stray_separator(line.spans) { layout.has_no_stray_separator(result) }
  claim if line.is_legible() and layout.has_no_stray_separator(line.spans) {
    layout.neighbors_show(result)
  }

  claim every name: Text {
    layout.has_field(result, name) == layout.has_field(line.spans, name)
  }

  claim every span in result { is_from(span, line, template) }

  var spans = List<Span>()
  for at, span in line.spans {
    invariant if at == 0 {
      spans.size == 0
    } else {
      spans.size > 0
        and spans[0].source == line.spans[0].source
        and spans[spans.size - 1].source == line.spans[at - 1].source
    }

    invariant if layout.has_no_stray_separator(line.spans) {
      every index in 1..spans.size {
        spans[index].source is not :separator or spans[index - 1].source is not :separator
      }
    }

    invariant if line.is_legible() and layout.has_no_stray_separator(line.spans) {
      layout.neighbors_show(spans) and ends_in_sight(spans)
    }

    if is_wrapped(span, template) { spans.append(split_value(span)) } else { spans.push(span) }
  }

  spans
}

// The last span that isn't a separator shows.
spec fn ends_in_sight(spans: [Span]) -> Bool {
  last = spans.last() else return true
  if last.source is not :separator { return characters.shows(last.text) }
  spans.size > 1 and characters.shows(spans[spans.size - 2].text)
}

spec fn with_words_split(spans: [Span], template: Template) -> [Span] {
  spans.flat_map(span => if is_wrapped(span, template) { split_value(span) } else { [span] })
}

// Only a wrapped value is ever split, and a protected one never is.
pub spec fn is_from(span: Span, line: Line, template: Template) -> Bool {
  line.spans.has(span)
    or span.source is :separator
    or (span.source is :field(name)
      and template.wrapped.has(name)
      and not template.protected.has(name))
}

fn is_wrapped(span: Span, template: Template) -> Bool {
  span.source is :field(name) and template.wrapped.has(name) and not template.protected.has(name)
}

// Invisible words at either end stay with the nearest word that shows. A break there could leave
// the template's separator with nothing to be seen on one side, as in ", Billing".
fn split_value(value: Span) -> List<Span> {
  require value.source is not :separator

  claim layout.joined(result) == value.text
  claim result.size % 2 == 1 and result[0].opens == value.opens
  claim every index, span in result { is_piece_or_spaces(span, index, value) }

  // Something in the value shows before every break, and something after it.
  claim if characters.shows(value.text) {
    characters.shows(result[0].text) and characters.shows(result[result.size - 1].text)
  }

  // It may break at every run of spaces that has that.
  claim every at, run in split_words(value) {
    if run.source is :separator and is_between_visible(split_words(value), at) {
      any index, span in result {
        span == run and layout.joined(result[..index]) == layout.joined(split_words(value)[..at])
      }
    }
  }

  words = split_words(value)
  first = words.find_where(is_visible_word) else return [value]
  last = words.find_last_where(is_visible_word) else panic("a word was just found")
  if first == 0 and last == words.size - 1 { return words }
  if first == last { return [value] }

  head = Span { ..words[0], text: layout.text_of(words[..first + 1]) }
  tail = Span { ..words[last], text: layout.text_of(words[last..]) }
  proof layout.text_of_spans(words[..first + 1])
  proof layout.text_of_spans(words[last..])
  prove words == words[..first + 1] + words[first + 1..last] + words[last..]
  pieces = [head] + words[first + 1..last] + [tail]
  prove every at in first + 1..last {
    pieces[at - first] == words[at]
      and layout.joined(pieces[..at - first]) == layout.joined(words[..at])
  }

  pieces
}

spec fn is_between_visible(spans: [Span], at: Int) -> Bool {
  (any index, span in spans {
    index < at and span.source is not :separator and characters.shows(span.text)
  })
    and any index, span in spans {
      index > at and span.source is not :separator and characters.shows(span.text)
    }
}

fn is_visible_word(span: Span) -> Bool {
  span.source is not :separator and not characters.is_invisible(span.text)
}

fn split_words(value: Span) -> List<Span> {
  claim layout.joined(result) == value.text
  claim result.size % 2 == 1 and result[0].opens == value.opens
  claim every index, span in result { is_word_or_spaces(span, index, value) }

  text = value.text
  var at = text.find_or_end(' ')
  var spans: List<Span> = [Span { source: value.source, text: text[..at], opens: value.opens }]
  while at < text.size {
    invariant 0 <= at <= text.size and (at == text.size or text[at] == ' ')
    invariant layout.joined(spans) == text.bytes[..at]
    invariant spans.size % 2 == 1 and spans[0].opens == value.opens
    invariant every index, span in spans { is_word_or_spaces(span, index, value) }

    start = text.skip(at, " ")
    end = start + text[start..].find_or_end(' ')
    spans.push(Span { source: :separator, text: text[at..start] })
    spans.push(Span { source: value.source, text: text[start..end], opens: :word })
    at = end
  }

  spans
}

spec fn is_word_or_spaces(span: Span, index: Int, value: Span) -> Bool {
  is_piece_or_spaces(span, index, value) and (index % 2 == 1 or not span.text.has(' '))
}

// Pieces of the value alternate with runs that have nothing but spaces.
spec fn is_piece_or_spaces(span: Span, index: Int, value: Span) -> Bool {
  if index % 2 == 0 {
    span.source == value.source and (index == 0 or span.opens is :word)
  } else {
    span.source is :separator
      and span.text.size > 0
      and every byte in span.text.bytes { byte == ' ' }
  }
}

// Returns true if a line may begin or end just before `spans[at]`: at either end, or at a break.
pub fn is_edge(spans: [Span], at: Int, template: Template) -> Bool {
  claim result == (at == 0 or at == spans.size or allows_break(spans, at, template))

  if not (0 < at < spans.size) { return at == 0 or at == spans.size }
  if spans[at].source is :separator { return false }

  match spans[at].opens {
    :nothing => false
    :word => true
    :group => spans[..at].any(span => span.source is :field(_))
      and group_at(spans, at).any(span => {
        span.source is :field(name) and template.break_before.has(name)
      })
  }
}

pub spec fn allows_break(spans: [Span], at: Int, template: Template) -> Bool {
  opaque

  claim if result { 0 < at < spans.size and spans[at].source is not :separator }

  0 < at < spans.size and spans[at].source is not :separator and match spans[at].opens {
    :nothing => false
    :word => true
    :group => (any earlier in 0..at { spans[earlier].source is :field(_) })
      and any named in at..spans.size {
        spans[named].source is :field(name)
          and template.break_before.has(name)
          and every other in at + 1..=named { spans[other].opens is not :group }
      }
  }
}

fn group_at(spans: [Span], at: Int) -> [Span] {
  others = spans[at + 1..].find_where(span => span.opens is :group) else return spans[at..]
  spans[at..at + 1 + others]
}

// What's printed on a line from one edge to a later one. The separator at a break is dropped.
pub fn between(spans: [Span], start: Int, end: Int) -> [Span] {
  claim if start < end { result == printed(spans, start, end) }

  if spans[end - 1].source is :separator { spans[start..end - 1] } else { spans[start..end] }
}

pub spec fn printed(spans: [Span], start: Int, end: Int) -> [Span] {
  if not (0 <= start < end <= spans.size) { return [] }
  spans[start..end - Int(spans[end - 1].source is :separator)]
}

// Makes a line from each of `edges` to the next.
pub fn cut(spans: [Span], edges: [Int]) -> List<Line> {
  claim result.size == edges.size - 1
  claim every at, line in result {
    if edges[at] < edges[at + 1] { line.spans == printed(spans, edges[at], edges[at + 1]) }
  }

  List.filled_by(edges.size - 1, at => Line { spans: between(spans, edges[at], edges[at + 1]) })
}

// The parts of a line that can't be broken.
pub fn stretches(line: Line, template: Template) -> List<Line> {
  spans = split(line, template)
  places = List.filled_by(spans.size + 1, at => at)
  cut(spans, places.filter(at => is_edge(spans, at, template)))
}
