// Abbreviates a line until it fits, and breaks it if that isn't enough. Capitals can be wider, as
// SS is than ß, so each stage of a `caps-line` gets them before it's measured or broken.
import ./breaks
import ./capitals
import ./characters
import ./layout { Line, Span }
import ./planning
import ./template { Fallback, Template }

pub fn fits(line: Line, template: Template) -> Bool {
  claim result == (characters.width(line.text()) <= template.max_width)

  line.width() <= template.max_width
}

// Returns the lines that `line` is printed on. If nothing makes it fit, that's one line, which has
// had every fallback.
pub fn fit(line: Line, template: Template) -> List<Line> {
  claim is_fitted_from(result, line, template)
  claim keeps_fields(result, line, template)
  claim if is_ready_to_fit(line) {
    every one in result { is_ready_to_print(one, template) }
  }

  // A line that can be abbreviated to fit isn't broken.
  claim if fits(shorten(line, template), template) or not template.allows_breaks() {
    result == [shorten(line, template)]
  }

  claim result == [shorten(line, template)] or is_broken_soonest(result, line, template)

  // If there's any way to fit the line, this is one, and none takes fewer lines.
  claim every count: Int {
    if is_ready_to_fit(line) and can_fit(line, template, count) {
      fit_within(result, template, count)
    }
  } by {
    if not template.allows_breaks() and not fits(shorten(line, template), template) {
      needs_no_breaks(line, template, count)
    }
  }

  short = shorten(line, template)
  prove if is_ready_to_fit(line) { is_ready_to_print(short, template) } by {
    layout.text_is_legible(short)
  }

  if not template.allows_breaks() or fits(short, template) { return [short] }

  break_up(line, template) else [short]
}

// Finds the fewest lines that any stage of the abbreviations needs, and the first stage that needs
// no more. A later stage can need more, since a short form may have fewer spaces to break at.
fn break_up(line: Line, template: Template) -> List<Line>? {
  claim if result is some(lines) { is_fitted_from(lines, line, template) }
  claim if result is some(lines) { fit_and_keep_fields(lines, line, template) }
  claim if result is some(lines) { is_broken_soonest(lines, line, template) }
  claim every stage in 0..=template.fallbacks.size {
    is_no_worse(result, at_stage(line, template, stage), template)
  }

  var current = line, best = break_in_case(line, template)
  for count, fallback in template.fallbacks {
    invariant current == after_fallbacks(line, template, count)
    invariant if best is some(found) { is_broken_soonest(found, line, template) }
    invariant every stage in 0..=count {
      is_no_worse(best, at_stage(line, template, stage), template)
    }

    next = abbreviate(current, fallback, template.protected)
    if next == current { continue }

    current = next
    lines = break_in_case(current, template) else continue
    if best is some(earlier) and earlier.size <= lines.size { continue }
    proof abbreviating_keeps_fields(lines, current, line, template)
    best = lines
  }

  best
}

fn break_in_case(line: Line, template: Template) -> List<Line>? {
  claim if result is some(lines) {
    is_broken_from(lines, capitals.apply(line, template.protected), template)
      and fit_and_keep_fields(lines, line, template)
  }

  claim is_no_worse(result, capitals.apply(line, template.protected), template)

  printed = capitals.apply(line, template.protected)
  prove if is_ready_to_fit(line) { is_ready_to_fit(printed) }
  break_as_is(printed, template)
}

fn break_as_is(line: Line, template: Template) -> List<Line>? {
  claim if result is some(lines) {
    is_broken_from(lines, line, template) and fit_and_keep_fields(lines, line, template)
  }

  claim is_no_worse(result, line, template)

  spans = breaks.split(line, template)
  edges = try planning.choose_edges(spans, template)
  lines = breaks.cut(spans, edges)
  prove every count: Int {
    if can_fit_as_is(line, template, count) { lines.size <= count }
  } by {
    unfold can_fit_as_is(line, template, count) 1
  }

  prove fit_within(lines, template, lines.size)
  proof cutting_keeps_all(lines, spans, edges, lines.size, template)
  prove lines[..lines.size] == lines and spans[..spans.size] == spans
  prove every at, one in lines {
    if is_ready_to_fit(line) { is_ready_to_print(one, template) }
  } by {
    layout.text_of_spans(line.spans)
    layout.text_of_spans(spans)
    part_is_ready_to_print(one, spans, edges[at], edges[at + 1], template)
  }

  lines
}

// The lines are `full`, with nothing done to it but abbreviating, any capitals, and breaking.
pub spec fn is_fitted_from(lines: [Line], full: Line, template: Template) -> Bool {
  any short: Line {
    printed = capitals.apply(short, template.protected)
    is_abbreviated_from(short, full, template)
      and (lines == [printed] or is_broken_from(lines, printed, template))
  }
}

// The line had the fallbacks in order, and only while it couldn't be broken into this many lines.
spec fn is_broken_soonest(lines: [Line], full: Line, template: Template) -> Bool {
  any stage in 0..=template.fallbacks.size {
    is_broken_from(lines, at_stage(full, template, stage), template) and every fewer in 0..stage {
      not can_fit_as_is(at_stage(full, template, fewer), template, lines.size)
    }
  }
}

// The line is cut only at allowed breaks. Read in order, the lines have everything that it had, but
// for the separator or the spaces at each break.
spec fn is_broken_from(lines: [Line], line: Line, template: Template) -> Bool {
  opaque
  spans = breaks.split(line, template)
  layout.without_separators(lines.flat_map(one => one.spans)) == layout.without_separators(spans)
    and any edges: List<Int> { is_cut_at(lines, spans, edges, template) }
}

spec fn is_cut_at(lines: [Line], spans: [Span], edges: [Int], template: Template) -> Bool {
  planning.is_layout(spans, edges, template)
    and lines.size == edges.size - 1
    and every at, line in lines {
      line.spans == breaks.printed(spans, edges[at], edges[at + 1])
    }
}

// The lines print the same fields as `full`, and each protected one just as it does.
pub spec fn keeps_fields(lines: [Line], full: Line, template: Template) -> Bool {
  (every name: Text {
    layout.prints_field(lines, name) == layout.has_field(full.spans, name)
  })
    and every line in lines {
      every span in line.spans {
        if span.source is :field(name) and template.protected.has(name) { full.spans.has(span) }
      }
    }
}

// What's true of a line that has just been filled.
pub spec fn is_ready_to_fit(line: Line) -> Bool {
  line.is_legible()
    and line.spans.size > 0
    and layout.has_no_stray_separator(line.spans)
    and is_unsplit(line)
}

spec fn is_unsplit(line: Line) -> Bool {
  every span in line.spans { span.opens is not :word }
}

// A line that's fit to print. A word in the middle of a wrapped value may be invisible, but the
// line may not.
pub spec fn is_ready_to_print(line: Line, template: Template) -> Bool {
  line.spans.size > 0
    and layout.has_no_stray_separator(line.spans)
    and layout.neighbors_show(line.spans)
    and characters.is_legible(line.joined())
    and every span in line.spans {
      span.source is :separator
        or characters.shows(span.text)
        or (span.source is :field(name) and template.wrapped.has(name))
    }
}

spec fn fit_and_keep_fields(lines: [Line], full: Line, template: Template) -> Bool {
  opaque
  keeps_fields(lines, full, template) and every line in lines {
    fits(line, template) and (is_ready_to_print(line, template) or not is_ready_to_fit(full))
  }
}

// At some stage of its abbreviations, the line fits on `count` lines or fewer.
pub spec fn can_fit(line: Line, template: Template, count: Int) -> Bool {
  any stage in 0..=template.fallbacks.size {
    can_fit_as_is(at_stage(line, template, stage), template, count)
  }
}

spec fn can_fit_as_is(line: Line, template: Template, count: Int) -> Bool {
  opaque

  claim if result { count >= 1 }

  spans = breaks.split(line, template)
  any edges: List<Int> {
    1 <= edges.size - 1 <= count
      and planning.is_layout(spans, edges, template)
      and planning.all_tails_fit(spans, edges, template)
  }
}

pub spec fn fit_within(lines: [Line], template: Template, count: Int) -> Bool {
  lines.size <= count and every line in lines { fits(line, template) }
}

spec fn is_no_worse(best: List<Line>?, line: Line, template: Template) -> Bool {
  every count: Int {
    if can_fit_as_is(line, template, count) { best is some(lines) and lines.size <= count }
  }
}

proof fn abbreviating_keeps_fields(lines: [Line], short: Line, full: Line, template: Template) {
  require fit_and_keep_fields(lines, short, template), is_abbreviated_from(short, full, template)
  require short.is_legible() or not full.is_legible()

  claim fit_and_keep_fields(lines, full, template)

  prove if is_ready_to_fit(full) { is_ready_to_fit(short) }
}

proof fn cutting_keeps_all(
  lines: [Line],
  spans: [Span],
  edges: [Int],
  count: Int,
  template: Template,
) {
  require is_cut_at(lines, spans, edges, template), 0 <= count <= lines.size

  claim 0 <= edges[count] <= spans.size
  claim layout.without_separators(lines[..count].flat_map(one => one.spans))
    == layout.without_separators(spans[..edges[count]])
  claim every name: Text {
    layout.prints_field(lines[..count], name) == layout.has_field(spans[..edges[count]], name)
  }

  if count > 0 {
    cutting_keeps_all(lines, spans, edges, count - 1, template)
    (start, end) = (edges[count - 1], edges[count])
    prove planning.is_line(spans, start, end, template)
    prove spans[..end] == spans[..start] + spans[start..end]
    prove layout.without_separators(lines[count - 1].spans)
      == layout.without_separators(spans[start..end])
  }
}

proof fn part_is_ready_to_print(
  part: Line,
  spans: [Span],
  start: Int,
  end: Int,
  template: Template,
) {
  require planning.is_line(spans, start, end, template), layout.has_no_stray_separator(spans)
  require part.spans == breaks.printed(spans, start, end)
  require every span in spans { characters.is_printable(span.text) }

  claim part.spans.size > 0
    and layout.has_no_stray_separator(part.spans)
    and characters.is_legible(part.joined())
  claim if layout.neighbors_show(spans) { layout.neighbors_show(part.spans) }

  layout.text_of_spans(part.spans)
}

proof fn needs_no_breaks(line: Line, template: Template, count: Int) {
  require is_ready_to_fit(line), can_fit(line, template, count), not template.allows_breaks()
  require all_stages_are_ready(line, template)

  claim any stage in 0..=template.fallbacks.size { fits(at_stage(line, template, stage), template) }

  prove every stage in 0..=template.fallbacks.size {
    if can_fit_as_is(at_stage(line, template, stage), template, count) {
      fits(at_stage(line, template, stage), template)
    }
  } by {
    fits_unbroken(at_stage(line, template, stage), template, count)
  }
}

proof fn fits_unbroken(line: Line, template: Template, count: Int) {
  require layout.has_no_stray_separator(line.spans),
    can_fit_as_is(line, template, count),
    not template.allows_breaks()

  require is_unsplit(line)

  claim fits(line, template)

  prove line.spans[0..line.spans.size] == line.spans
  prove every edges: List<Int> {
    if edges.size > 1 and planning.is_layout(line.spans, edges, template) {
      planning.is_line(line.spans, 0, line.spans.size, template)
    }
  } by {
    prove planning.is_line(line.spans, edges[0], edges[1], template)
    prove if edges.size > 2 { planning.is_line(line.spans, edges[1], edges[2], template) }
  }
}

// Applies the template's fallbacks in order, and stops as soon as the line fits. If it never does,
// the result has had them all.
pub fn shorten(line: Line, template: Template) -> Line {
  claim any short: Line {
    is_abbreviated_from(short, line, template)
      and result == capitals.apply(short, template.protected)
  }

  claim if line.is_legible() { result.is_legible() }
  claim any count in 0..=template.fallbacks.size {
    result == at_stage(line, template, count)
      and (fits(result, template) or count == template.fallbacks.size)
      and every fewer in 0..count { not fits(at_stage(line, template, fewer), template) }
  }

  claim if is_ready_to_fit(line) and not fits(result, template) {
    all_stages_are_ready(line, template)
  }

  var current = line
  for count, fallback in template.fallbacks {
    // The line has had `count` fallbacks, and didn't fit before any of them.
    invariant current == after_fallbacks(line, template, count)
      and every fewer in 0..count { not fits(at_stage(line, template, fewer), template) }

    invariant is_abbreviated_from(current, line, template)
    invariant if line.is_legible() { current.is_legible() }
    invariant every stage in 0..count {
      if is_ready_to_fit(line) { is_ready_to_fit(at_stage(line, template, stage)) }
    }

    if would_fit(current, template) { break }
    current = abbreviate(current, fallback, template.protected)
  }

  capitals.apply(current, template.protected)
}

// An ordinary line is measured without making a copy of it.
fn would_fit(line: Line, template: Template) -> Bool {
  claim result == fits(capitals.apply(line, template.protected), template)
  claim if is_ready_to_fit(line) { is_ready_to_fit(capitals.apply(line, template.protected)) }

  if not line.needs_capitals { return fits(line, template) }
  fits(capitals.apply(line, template.protected), template)
}

// The line as it would be printed after `count` fallbacks. They never see its capitals.
spec fn at_stage(line: Line, template: Template, count: Int) -> Line {
  capitals.apply(after_fallbacks(line, template, count), template.protected)
}

// The line after the template's first `count` fallbacks.
spec fn after_fallbacks(line: Line, template: Template, count: Int) -> Line {
  if count <= 0 or count > template.fallbacks.size { return line }
  before = after_fallbacks(line, template, count - 1)
  abbreviate(before, template.fallbacks[count - 1], template.protected)
}

spec fn all_stages_are_ready(line: Line, template: Template) -> Bool {
  every stage in 0..=template.fallbacks.size { is_ready_to_fit(at_stage(line, template, stage)) }
}

// The lines differ only in the text of fields that aren't protected.
pub spec fn is_abbreviated_from(short: Line, long: Line, template: Template) -> Bool {
  short.needs_capitals == long.needs_capitals
    and short.spans.size == long.spans.size
    and every index, span in long.spans {
      if span.source is :field(name) and not template.protected.has(name) {
        short.spans[index].source == span.source and short.spans[index].opens == span.opens
      } else {
        short.spans[index] == span
      }
    }
}

fn abbreviate(line: Line, fallback: Fallback, protected: [Text]) -> Line {
  claim result.spans.size == line.spans.size and result.needs_capitals == line.needs_capitals
  claim if line.is_legible() { result.is_legible() }
  claim every index, span in line.spans {
    result.spans[index].source == span.source
      and result.spans[index].opens == span.opens
      and if may_change(fallback, span, protected) {
        result.spans[index].text == fallback.abbreviation.apply(span.text)
      } else {
        result.spans[index].text == span.text
      }
  }

  Line {
    spans: line.spans.map(span => {
      if not applies_to(fallback, span, protected) { return span }
      Span { ..span, text: fallback.abbreviation.apply(span.text) }
    }),
    needs_capitals: line.needs_capitals,
  }
}

spec fn may_change(fallback: Fallback, span: Span, protected: [Text]) -> Bool {
  span.source is :field(name)
    and (every other in protected { other != name })
    and (fallback.fields == [] or any other in fallback.fields { other == name })
}

fn applies_to(fallback: Fallback, span: Span, protected: [Text]) -> Bool {
  :field(name) = span.source else return false
  not protected.has(name) and (fallback.fields.is_empty() or fallback.fields.has(name))
}
