// Abbreviates a line until it fits, and breaks it if that isn't enough.
import ./breaks
import ./characters
import ./layout { Line, Span }
import ./planning
import ./template { Fallback, Template }

pub fn fits(line: Line, template: Template) -> Bool {
  claim result == (characters.width(line.text()) <= template.max_width)

  line.width() <= template.max_width
}

// Returns the lines that `line` is printed on. If nothing makes it fit, that's one line, which has
// had every fallback.
pub fn fit(line: Line, template: Template) -> List<Line> {
  short = shorten(line, template)
  if not template.allows_breaks() or fits(short, template) { return [short] }

  break_up(line, template) else [short]
}

// Finds the fewest lines that any stage of the abbreviations needs, and the first stage that needs
// no more. A later stage can need more, since a short form may have fewer spaces to break at.
fn break_up(line: Line, template: Template) -> List<Line>? {
  var current = line, best = break_as_is(line, template)
  for fallback in template.fallbacks {
    next = abbreviate(current, fallback, template.protected)
    if next == current { continue }

    current = next
    lines = break_as_is(current, template) else continue
    if best is some(earlier) and earlier.size <= lines.size { continue }
    best = lines
  }

  best
}

fn break_as_is(line: Line, template: Template) -> List<Line>? {
  spans = breaks.split(line, template)
  breaks.cut(spans, try planning.choose_edges(spans, template))
}

// Applies the template's fallbacks in order, and stops as soon as the line fits. If it never does,
// the result has had them all.
pub fn shorten(line: Line, template: Template) -> Line {
  claim is_abbreviated_from(result, line, template)
  claim if line.is_legible() { result.is_legible() }
  claim any count in 0..=template.fallbacks.size {
    result == after_fallbacks(line, template, count)
      and (fits(result, template) or count == template.fallbacks.size)
      and every fewer in 0..count { not fits(after_fallbacks(line, template, fewer), template) }
  }

  var current = line
  for count, fallback in template.fallbacks {
    // The line has had `count` fallbacks, and didn't fit before any of them.
    invariant current == after_fallbacks(line, template, count)
      and every fewer in 0..count { not fits(after_fallbacks(line, template, fewer), template) }

    if fits(current, template) { break }
    current = abbreviate(current, fallback, template.protected)
  }

  current
}

// The line after the template's first `count` fallbacks.
spec fn after_fallbacks(line: Line, template: Template, count: Int) -> Line {
  if count <= 0 or count > template.fallbacks.size { return line }
  before = after_fallbacks(line, template, count - 1)
  abbreviate(before, template.fallbacks[count - 1], template.protected)
}

// The lines differ only in the text of fields that aren't protected.
pub spec fn is_abbreviated_from(short: Line, long: Line, template: Template) -> Bool {
  short.spans.size == long.spans.size and every index, span in long.spans {
    if span.source is :field(name) and not template.protected.has(name) {
      short.spans[index].source == span.source
    } else {
      short.spans[index] == span
    }
  }
}

fn abbreviate(line: Line, fallback: Fallback, protected: [Text]) -> Line {
  claim result.spans.size == line.spans.size
  claim if line.is_legible() { result.is_legible() }
  claim every index, span in line.spans {
    result.spans[index].source == span.source
      and if may_change(fallback, span, protected) {
        result.spans[index].text == fallback.abbreviation.apply(span.text)
      } else {
        result.spans[index].text == span.text
      }
  }

  Line {
    spans: line.spans.map(span => {
      if not applies_to(fallback, span, protected) { return span }
      Span { ..span, text: fallback.abbreviation.apply(span.text) }
    }),
  }
}

spec fn may_change(fallback: Fallback, span: Span, protected: [Text]) -> Bool {
  span.source is :field(name)
    and (every other in protected { other != name })
    and (fallback.fields == [] or any other in fallback.fields { other == name })
}

fn applies_to(fallback: Fallback, span: Span, protected: [Text]) -> Bool {
  :field(name) = span.source else return false
  not protected.has(name) and (fallback.fields.is_empty() or fallback.fields.has(name))
}
