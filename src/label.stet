// Makes the label for an address, or rejects the address.
import ./address { Address }
import ./characters
import ./fitting { fits }
import ./layout { Line, prints_field }
import ./omission { Need, Omission }
import ./pattern { Pattern }
import ./template { Template }

pub type Label { pub readonly lines: List<Line> }
  claim @lines.size > 0

  // A separator stands between two things that aren't separators.
  claim every line in @lines {
    line.spans.size > 0 and layout.has_no_stray_separator(line.spans)
  }

  // No line is blank, or has a control character.
  claim every line in @lines { characters.is_legible(line.joined()) }

// It has at least one of the three, and none hides another.
pub data Rejection { omissions: List<Omission>, damaged_fields: List<Text>, defect: Defect? }

pub type Defect =
  | overflow(List<Line>)  // The fitted lines, of which some are too wide or too many.
  | unprintable(field: Text, Char)
  | empty

pub fn make(template: Template, address: Address) -> Label {
  claim if succeeds { result.lines.size <= template.max_lines }
  claim if succeeds {
    every line in result.lines { characters.width(line.text()) <= template.max_width }
  }

  claim if succeeds {
    every line in result.lines { keeps_protected_fields(line, template, address) }
  }

  // No value is printed with U+FFFD in it, or in a form that was made from such a value.
  claim if succeeds {
    every name: Text {
      not (prints_field(result.lines, name) and is_damaged(address, name))
    }
  }

  // What's on either side of each of the template's separators can be seen.
  claim if succeeds {
    every line in result.lines { fitting.is_ready_to_print(line, template) }
  }

  // A protected value is somewhere on the label, whole.
  claim if succeeds {
    every name in template.protected {
      if address.values.get(name) is some(value) { prints_value(result.lines, name, value) }
    }
  }

  // Each required field is on the label, unless it's required for a field that has no value.
  claim if succeeds {
    every requirement in template.requirements {
      prints_field(result.lines, requirement.field)
        or (requirement.condition is some(other) and not address.values.has(other))
    }
  }

  // No field is left out to make room, and none is printed from a group that's incomplete.
  claim if succeeds {
    every name: Text {
      prints_field(result.lines, name) == wants_field(template, address, name)
    }
  }

  // The lines are the template's, in its order, with their fixed text and separators. Just the
  // `caps-line`s are in capitals.
  claim if succeeds { follows_template(result.lines, template, address) }

  // Fitting is the only change that's made, and only an address that overflows is called one.
  claim if succeeds {
    result.lines == fit_all(fill_all(template, address), template)
  }

  claim if fails Rejection { defect: some(:overflow(lines)), .. } {
    lines == fit_all(fill_all(template, address), template)
      and (lines.size > template.max_lines or any line in lines { not fits(line, template) })
  }

  // Nor would any other way of abbreviating and breaking its lines have made it fit.
  claim if fails Rejection { defect: some(:overflow(_)), .. } {
    every counts: List<Int> {
      if can_all_fit(fill_all(template, address), template, counts) {
        counts.sum() > template.max_lines
      }
    }
  }

  // The other rejections are true of the address too.
  claim if fails Rejection { defect: some(:empty), .. } {
    every name: Text { not wants_field(template, address, name) }
  }

  claim if fails Rejection { defect: some(:unprintable(name, _)), .. } {
    wants_field(template, address, name)
  }

  claim if fails Rejection { defect: some(:unprintable(name, c)), .. } {
    c.is_unsafe_to_print() and address.values.get(name) is some(value) and value.char_list().has(c)
  }

  // Whatever else is wrong, a rejection names just the needed fields that wouldn't be printed.
  claim if fails Rejection { omissions, .. } {
    every name: Text, need: Need {
      omissions.any(one => one.field == name and one.need == need)
        == (omission.is_needed(template, address, name, need)
          and not wants_field(template, address, name))
    }
  }

  // It also names just the damaged values that would be.
  claim if fails Rejection { damaged_fields, .. } {
    every name: Text {
      damaged_fields.has(name)
        == (wants_field(template, address, name) and is_damaged(address, name))
    }
  }

  claim if fails Rejection { omissions, damaged_fields, defect: none } {
    omissions.size > 0 or damaged_fields.size > 0
  }

  full_lines = fill_all(template, address)
  omissions = omission.find_all(full_lines, template, address)
  damaged_fields = find_damaged(full_lines)
  if not full_lines.any(line => line.has_value()) {
    fail Rejection { omissions, damaged_fields, defect: :empty }
  }

  if find_unprintable(full_lines) is some((name, c)) {
    fail Rejection { omissions, damaged_fields, defect: :unprintable(name, c) }
  }

  prove every line in full_lines { fitting.is_ready_to_fit(line) }
  lines = fit_all(full_lines, template)
  if lines.size > template.max_lines or not lines.all(line => fits(line, template)) {
    fail Rejection { omissions, damaged_fields, defect: :overflow(lines) }
  }

  if not (omissions.is_empty() and damaged_fields.is_empty()) {
    fail Rejection { omissions, damaged_fields, defect: none }
  }

  prove every name in template.protected {
    prints_field(full_lines, name) or not omission.is_needed(template, address, name, :protected)
  }

  prove every one in template.requirements {
    prints_field(full_lines, one.field)
      or not omission.is_needed(template, address, one.field, :required(one.condition))
  }

  Label { lines }
}

// A label that's printed is the one that the template would make without its requirements.
pub proof fn requiring_only_rejects(template: Template, address: Address) {
  spec lenient = Template { ..template, requirements: [] }
  claim if make(template, address) succeeds { not (make(lenient, address) fails _) }
  claim if make(template, address) returns made and make(lenient, address) returns same {
    same == made
  }

  prove fill_all(template, address) == fill_all(lenient, address)

  // The lines are the same, and fewer fields are needed, so there's nothing new to reject it for.
  if make(template, address) returns made {
    prove if make(lenient, address) returns same { same.lines == made.lines }
    prove every name: Text, need: Need {
      if omission.is_needed(lenient, address, name, need) { wants_field(lenient, address, name) }
    }

    if make(lenient, address) fails Rejection { omissions, damaged_fields, defect: none } {
      if damaged_fields.first() is some(name) { prove is_damaged(address, name) }
      spec first = omissions[0]
      prove omission.is_needed(lenient, address, first.field, first.need)
    }

    prove not (make(lenient, address) fails Rejection { defect: some(:unprintable(_, _)), .. })
  }
}

// A label that a template makes without `wrap` and `break before` is the one that it makes with
// them.
pub proof fn breaking_only_rescues(template: Template, address: Address) {
  spec plain = Template { ..template, break_before: [], wrapped: [] }
  claim if make(plain, address) succeeds { not (make(template, address) fails _) }
  claim if make(plain, address) returns made and make(template, address) returns same {
    same == made
  }

  spec full = fill_all(template, address)
  prove full == fill_all(plain, address)
  if make(plain, address) returns made {
    prove every line in full { made.lines.has(fitting.shorten(line, plain)) }
    prove full.flat_map(line => fitting.fit(line, template)) == made.lines by {
      flat_map_same(
        full,
        line => fitting.fit(line, template),
        full,
        line => fitting.fit(line, plain),
      )
    }
  }
}

pub fn Label.text(self) -> Text {
  // Whoever reads the text sees exactly the lines that were measured.
  claim result.parts('\n') == @texts()

  var text = ""
  for index, line in @lines {
    invariant if index == 0 { text == "" } else { text.parts('\n') == @texts()[..index] }

    line_text = line.text()
    proof characters.is_one_line(line_text)
    if index > 0 { text.add("\n") }
    text.add(line_text)
  }

  text
}

pub spec fn Label.texts(self) -> [[u8]] { @lines.map(line => line.joined()) }

fn fill_all(template: Template, address: Address) -> List<Line> {
  claim every name: Text {
    prints_field(result, name) == wants_field(template, address, name)
  }

  claim result.size == printed_patterns(template, address).size
  claim every index, pattern in printed_patterns(template, address) {
    layout.is_tidied_from(result[index].spans, layout.untidied_spans(pattern, address))
      and result[index].needs_capitals == pattern.is_in_capitals
  }

  claim every line in result {
    line.spans.size > 0 and layout.has_no_stray_separator(line.spans)
  }

  claim every line in result {
    every span in line.spans {
      layout.is_as_given(span, address) and layout.is_freshly_filled(span)
    }
  }

  template.patterns.filter_map(pattern => layout.fill(pattern, address))
}

fn fit_all(lines: [Line], template: Template) -> List<Line> {
  claim every name: Text { prints_field(result, name) == prints_field(lines, name) }
  claim result == lines.flat_map(line => fitting.fit(line, template))
  claim if every line in lines { fitting.is_ready_to_fit(line) } {
    every one in result { fitting.is_ready_to_print(one, template) }
  }

  claim every one in result {
    every span in one.spans {
      if span.source is :field(name) and template.protected.has(name) {
        any line in lines { line.spans.has(span) }
      }
    }
  }

  claim every line in lines {
    fitting.is_fitted_from(fitting.fit(line, template), line, template)
  }

  claim every counts: List<Int> {
    if (every line in lines { fitting.is_ready_to_fit(line) })
        and can_all_fit(lines, template, counts) {
      fitting.fit_within(result, template, counts.sum())
    }
  } by {
    fewest_lines_add_up(lines, template, counts)
  }

  lines.flat_map(line => fitting.fit(line, template))
}

// Each line could be fitted on its number of lines in `counts`.
spec fn can_all_fit(lines: [Line], template: Template, counts: [Int]) -> Bool {
  counts.size == lines.size
    and every index, line in lines { fitting.can_fit(line, template, counts[index]) }
}

proof fn fewest_lines_add_up(lines: [Line], template: Template, counts: [Int]) {
  require every line in lines {
    fitting.is_ready_to_fit(line) and fitting.fit(line, template) returns _
  }

  require can_all_fit(lines, template, counts), every count in counts { count <= Int.max_value() }

  claim fitting.fit_within(
    lines.flat_map(line => fitting.fit(line, template)),
    template,
    counts.sum(),
  )

  if lines.size > 0 {
    last = lines.size - 1
    fewest_lines_add_up(lines[..last], template, counts[..last])
  }
}

spec fn printed_patterns(template: Template, address: Address) -> [Pattern] {
  template.patterns.filter(pattern => layout.is_printed(pattern, address))
}

spec fn follows_template(lines: [Line], template: Template, address: Address) -> Bool {
  patterns = printed_patterns(template, address)
  full = fill_all(template, address)
  lines == full.flat_map(line => fitting.fit(line, template))
    and full.size == patterns.size
    and every index, pattern in patterns {
      layout.is_tidied_from(full[index].spans, layout.untidied_spans(pattern, address))
        and full[index].needs_capitals == pattern.is_in_capitals
        and fitting.is_fitted_from(fitting.fit(full[index], template), full[index], template)
    }
}

spec fn prints_value(lines: [Line], name: Text, value: Text) -> Bool {
  any line in lines {
    any span in line.spans { span.source == :field(name) and span.text == value }
  }
}

spec fn wants_field(template: Template, address: Address, name: Text) -> Bool {
  any pattern in template.patterns { layout.is_wanted(pattern, address, name) }
}

spec fn is_damaged(address: Address, name: Text) -> Bool {
  address.values.get(name) is some(value) and value.contains("\u{fffd}")
}

spec fn keeps_protected_fields(line: Line, template: Template, address: Address) -> Bool {
  every span in line.spans {
    if span.source is :field(name) and template.protected.has(name) {
      address.values.get(name) == span.text
    }
  }
}

fn find_unprintable(lines: [Line]) -> (Text, Char)? {
  claim if result is some((name, c)) {
    c.is_unsafe_to_print() and any line in lines {
      any span in line.spans { span.source == :field(name) and span.text.char_list().has(c) }
    }
  }

  claim if result is none {
    every line in lines {
      every span in line.spans {
        span.source is not :field(_) or characters.is_printable(span.text)
      }
    }
  }

  for line in lines {
    for span in line.spans {
      :field(name) = span.source else continue
      if characters.find_unprintable(span.text) is some(c) { return (name, c) }
    }
  }

  none
}

// A program that reads text in the wrong encoding puts U+FFFD in place of what it can't read.
fn find_damaged(lines: [Line]) -> List<Text> {
  claim every name: Text {
    result.has(name) == any line in lines {
      any span in line.spans {
        span.source == :field(name) and span.text.contains("\u{fffd}")
      }
    }
  }

  var names = List<Text>()
  for line in lines {
    for span in line.spans {
      if span.source is :field(name) and span.text.contains("\u{fffd}") { names.push_unique(name) }
    }
  }

  names
}
