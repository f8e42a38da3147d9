// Steps in the proofs of `make`.
part of label

proof fn fewest_lines_add_up(lines: [Line], template: Template, counts: [Int]) {
  require every line in lines {
    fitting.is_ready_to_fit(line) and fitting.fit(line, template) returns _
  }

  require can_all_fit(lines, template, counts), every count in counts { count <= Int.max_value() }

  claim fitting.fit_within(
    lines.flat_map(line => fitting.fit(line, template)),
    template,
    counts.sum(),
  )

  if lines.size > 0 {
    last = lines.size - 1
    fewest_lines_add_up(lines[..last], template, counts[..last])
  }
}
