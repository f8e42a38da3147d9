// Breaks a line that no abbreviating will fit on one. breaks.stet says where it may break, and
// planning.stet chooses among those places.
part of fitting

// Finds the fewest lines that any stage of the abbreviations needs, and the first stage that needs
// no more. A later stage can need more, since a short form may have fewer spaces to break at.
fn break_at_best_stage(line: Line, template: Template) -> List<Line>? {
  claim if result is some(lines) { is_fitted_from(lines, line, template) }
  claim if result is some(lines) { fit_and_keep_fields(lines, line, template) }
  claim if result is some(lines) { is_broken_soonest(lines, line, template) }
  claim every stage in 0..=template.fallbacks.size {
    is_no_worse(result, at_stage(line, template, stage), template)
  }

  var current = line, best = capitalize_and_break(line, template)
  for count, fallback in template.fallbacks {
    invariant current == after_fallbacks(line, template, count)
    invariant if best is some(found) { is_broken_soonest(found, line, template) }
    invariant every stage in 0..=count {
      is_no_worse(best, at_stage(line, template, stage), template)
    }

    next = abbreviate(current, fallback, template.protected)
    if next == current { continue }

    current = next
    lines = capitalize_and_break(current, template) else continue
    if best is some(earlier) and earlier.size <= lines.size { continue }
    proof abbreviating_keeps_fields(lines, current, line, template)
    best = lines
  }

  best
}

// Breaks one stage, after giving it its capitals if it's a `caps-line`.
fn capitalize_and_break(line: Line, template: Template) -> List<Line>? {
  claim if result is some(lines) {
    is_broken_from(lines, capitals.apply(line, template.protected), template)
      and fit_and_keep_fields(lines, line, template)
  }

  claim is_no_worse(result, capitals.apply(line, template.protected), template)

  printed = capitals.apply(line, template.protected)
  prove if is_ready_to_fit(line) { is_ready_to_fit(printed) }
  break_into_fewest(printed, template)
}

// Breaks the text as it stands into the fewest lines that fit, or returns none if no breaks do.
fn break_into_fewest(line: Line, template: Template) -> List<Line>? {
  claim if result is some(lines) {
    is_broken_from(lines, line, template) and fit_and_keep_fields(lines, line, template)
  }

  claim is_no_worse(result, line, template)

  spans = breaks.split(line, template)
  edges = try planning.choose_edges(spans, template)
  lines = breaks.cut(spans, edges)
  prove every count: Int {
    if can_break_into(line, template, count) { lines.size <= count }
  } by {
    unfold can_break_into(line, template, count) 1
  }

  prove fit_within(lines, template, lines.size)
  proof cutting_keeps_all(lines, spans, edges, lines.size, template)
  prove lines[..lines.size] == lines and spans[..spans.size] == spans
  prove every at, one in lines {
    if is_ready_to_fit(line) { is_ready_to_print(one, template) }
  } by {
    layout.text_of_spans(line.spans)
    layout.text_of_spans(spans)
    part_is_ready_to_print(one, spans, edges[at], edges[at + 1], template)
  }

  lines
}

// ## What the claims mean

// The line had the fallbacks in order, and only while it couldn't be broken into this many lines.
spec fn is_broken_soonest(lines: [Line], full: Line, template: Template) -> Bool {
  any stage in 0..=template.fallbacks.size {
    is_broken_from(lines, at_stage(full, template, stage), template) and every fewer in 0..stage {
      not can_break_into(at_stage(full, template, fewer), template, lines.size)
    }
  }
}

// The line is cut only at allowed breaks. Read in order, the lines have everything that it had, but
// for the separator or the spaces at each break.
spec fn is_broken_from(lines: [Line], line: Line, template: Template) -> Bool {
  opaque
  spans = breaks.split(line, template)
  layout.without_separators(lines.flat_map(one => one.spans)) == layout.without_separators(spans)
    and any edges: List<Int> { is_cut_at(lines, spans, edges, template) }
}

spec fn is_cut_at(lines: [Line], spans: [Span], edges: [Int], template: Template) -> Bool {
  planning.is_layout(spans, edges, template)
    and lines.size == edges.size - 1
    and every at, line in lines {
      line.spans == breaks.printed(spans, edges[at], edges[at + 1])
    }
}

spec fn fit_and_keep_fields(lines: [Line], full: Line, template: Template) -> Bool {
  opaque
  keeps_fields(lines, full, template) and every line in lines {
    fits(line, template) and (is_ready_to_print(line, template) or not is_ready_to_fit(full))
  }
}

// With no more abbreviating, the line fits on `count` lines or fewer.
spec fn can_break_into(line: Line, template: Template, count: Int) -> Bool {
  opaque

  claim if result { count >= 1 }

  spans = breaks.split(line, template)
  any edges: List<Int> {
    1 <= edges.size - 1 <= count
      and planning.is_layout(spans, edges, template)
      and planning.all_tails_fit(spans, edges, template)
  }
}

// If any breaks make `line` fit, `best` has been found, and takes no more lines than they do.
spec fn is_no_worse(best: List<Line>?, line: Line, template: Template) -> Bool {
  every count: Int {
    if can_break_into(line, template, count) { best is some(lines) and lines.size <= count }
  }
}
