// Takes a line through the stages of its template's abbreviations.
part of fitting

// Applies the template's fallbacks in order, and stops as soon as the line fits. If it never does,
// the result has had them all.
pub fn shorten(line: Line, template: Template) -> Line {
  claim any short: Line {
    is_abbreviated_from(short, line, template)
      and result == capitals.apply(short, template.protected)
  }

  claim if line.is_legible() { result.is_legible() }
  claim any count in 0..=template.fallbacks.size {
    result == at_stage(line, template, count)
      and (fits(result, template) or count == template.fallbacks.size)
      and every fewer in 0..count { not fits(at_stage(line, template, fewer), template) }
  }

  claim if is_ready_to_fit(line) and not fits(result, template) {
    all_stages_are_ready(line, template)
  }

  var current = line
  for count, fallback in template.fallbacks {
    // The line has had `count` fallbacks, and didn't fit before any of them.
    invariant current == after_fallbacks(line, template, count)
      and every fewer in 0..count { not fits(at_stage(line, template, fewer), template) }

    invariant is_abbreviated_from(current, line, template)
    invariant if line.is_legible() { current.is_legible() }
    invariant every stage in 0..count {
      if is_ready_to_fit(line) { is_ready_to_fit(at_stage(line, template, stage)) }
    }

    if fits_as_printed(current, template) { break }
    current = abbreviate(current, fallback, template.protected)
  }

  capitals.apply(current, template.protected)
}

// An ordinary line is measured without making a copy of it.
fn fits_as_printed(line: Line, template: Template) -> Bool {
  claim result == fits(capitals.apply(line, template.protected), template)
  claim if is_ready_to_fit(line) { is_ready_to_fit(capitals.apply(line, template.protected)) }

  if not line.needs_capitals { return fits(line, template) }
  fits(capitals.apply(line, template.protected), template)
}

fn abbreviate(line: Line, fallback: Fallback, protected: [Text]) -> Line {
  claim result.spans.size == line.spans.size and result.needs_capitals == line.needs_capitals
  claim if line.is_legible() { result.is_legible() }
  claim every index, span in line.spans {
    result.spans[index].source == span.source
      and result.spans[index].opens == span.opens
      and if may_change(fallback, span, protected) {
        result.spans[index].text == fallback.abbreviation.apply(span.text)
      } else {
        result.spans[index].text == span.text
      }
  }

  Line {
    spans: line.spans.map(span => {
      if not applies_to(fallback, span, protected) { return span }
      Span { ..span, text: fallback.abbreviation.apply(span.text) }
    }),
    needs_capitals: line.needs_capitals,
  }
}

fn applies_to(fallback: Fallback, span: Span, protected: [Text]) -> Bool {
  :field(name) = span.source else return false
  not protected.has(name) and (fallback.fields.is_empty() or fallback.fields.has(name))
}

// ## What the claims mean

// The line as it would be printed after `count` fallbacks. They never see its capitals.
spec fn at_stage(line: Line, template: Template, count: Int) -> Line {
  capitals.apply(after_fallbacks(line, template, count), template.protected)
}

// The line after the template's first `count` fallbacks.
spec fn after_fallbacks(line: Line, template: Template, count: Int) -> Line {
  if count <= 0 or count > template.fallbacks.size { return line }
  before = after_fallbacks(line, template, count - 1)
  abbreviate(before, template.fallbacks[count - 1], template.protected)
}

spec fn all_stages_are_ready(line: Line, template: Template) -> Bool {
  every stage in 0..=template.fallbacks.size { is_ready_to_fit(at_stage(line, template, stage)) }
}

// The lines differ only in the text of fields that aren't protected.
pub spec fn is_abbreviated_from(short: Line, long: Line, template: Template) -> Bool {
  short.needs_capitals == long.needs_capitals
    and short.spans.size == long.spans.size
    and every index, span in long.spans {
      if span.source is :field(name) and not template.protected.has(name) {
        short.spans[index].source == span.source and short.spans[index].opens == span.opens
      } else {
        short.spans[index] == span
      }
    }
}

spec fn may_change(fallback: Fallback, span: Span, protected: [Text]) -> Bool {
  span.source is :field(name)
    and (every other in protected { other != name })
    and (fallback.fields == [] or any other in fallback.fields { other == name })
}
