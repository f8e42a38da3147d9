// Steps in the proofs of fitting. Nothing outside it relies on them.
part of fitting

proof fn abbreviating_keeps_fields(lines: [Line], short: Line, full: Line, template: Template) {
  require fit_and_keep_fields(lines, short, template), is_abbreviated_from(short, full, template)
  require short.is_legible() or not full.is_legible()

  claim fit_and_keep_fields(lines, full, template)

  prove if is_ready_to_fit(full) { is_ready_to_fit(short) }
}

proof fn cutting_keeps_all(
  lines: [Line],
  spans: [Span],
  edges: [Int],
  count: Int,
  template: Template,
) {
  require is_cut_at(lines, spans, edges, template), 0 <= count <= lines.size

  claim 0 <= edges[count] <= spans.size
  claim layout.without_separators(lines[..count].flat_map(one => one.spans))
    == layout.without_separators(spans[..edges[count]])
  claim every name: Text {
    layout.prints_field(lines[..count], name) == layout.has_field(spans[..edges[count]], name)
  }

  if count > 0 {
    cutting_keeps_all(lines, spans, edges, count - 1, template)
    (start, end) = (edges[count - 1], edges[count])
    prove planning.is_line(spans, start, end, template)
    prove spans[..end] == spans[..start] + spans[start..end]
    prove layout.without_separators(lines[count - 1].spans)
      == layout.without_separators(spans[start..end])
  }
}

proof fn part_is_ready_to_print(
  part: Line,
  spans: [Span],
  start: Int,
  end: Int,
  template: Template,
) {
  require planning.is_line(spans, start, end, template), layout.has_no_stray_separator(spans)
  require part.spans == breaks.printed(spans, start, end)
  require every span in spans { characters.is_printable(span.text) }

  claim part.spans.size > 0
    and layout.has_no_stray_separator(part.spans)
    and characters.is_legible(part.joined())
  claim if layout.neighbors_show(spans) { layout.neighbors_show(part.spans) }

  layout.text_of_spans(part.spans)
}

proof fn needs_no_breaks(line: Line, template: Template, count: Int) {
  require is_ready_to_fit(line), can_fit(line, template, count), not template.allows_breaks()
  require all_stages_are_ready(line, template)

  claim any stage in 0..=template.fallbacks.size { fits(at_stage(line, template, stage), template) }

  prove every stage in 0..=template.fallbacks.size {
    if can_break_into(at_stage(line, template, stage), template, count) {
      fits(at_stage(line, template, stage), template)
    }
  } by {
    fits_unbroken(at_stage(line, template, stage), template, count)
  }
}

proof fn fits_unbroken(line: Line, template: Template, count: Int) {
  require layout.has_no_stray_separator(line.spans),
    can_break_into(line, template, count),
    not template.allows_breaks()

  require is_unsplit(line)

  claim fits(line, template)

  prove line.spans[0..line.spans.size] == line.spans
  prove every edges: List<Int> {
    if edges.size > 1 and planning.is_layout(line.spans, edges, template) {
      planning.is_line(line.spans, 0, line.spans.size, template)
    }
  } by {
    prove planning.is_line(line.spans, edges[0], edges[1], template)
    prove if edges.size > 2 { planning.is_line(line.spans, edges[1], edges[2], template) }
  }
}
