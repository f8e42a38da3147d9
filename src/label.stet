// Makes the label for an address, or rejects the address. label/rules.stet says what its claims
// mean.
part label/rules, label/lemmas

import ./address { Address }
import ./characters
import ./fitting { fits }
import ./layout { Line, prints_field }
import ./omission { Need, Omission }
import ./pattern { Pattern }
import ./template { Template }

pub type Label { pub readonly lines: List<Line> }
  claim @lines.size > 0

  // A separator stands between two things that aren't separators.
  claim every line in @lines {
    line.spans.size > 0 and layout.has_no_stray_separator(line.spans)
  }

  // No line is blank, or has a control character.
  claim every line in @lines { characters.is_legible(line.joined()) }

// It has at least one of the three, and none hides another.
pub data Rejection { omissions: List<Omission>, damaged_fields: List<Text>, defect: Defect? }

pub type Defect =
  | overflow(List<Line>)  // The fitted lines, of which some are too wide or too many.
  | unprintable(field: Text, Char)
  | empty

pub fn make(template: Template, address: Address) -> Label {
  claim if succeeds { is_within_limits(result.lines, template) }
  claim if succeeds { follows_template(result.lines, template, address) }
  claim if succeeds { prints_wanted_fields(result.lines, template, address) }
  claim if succeeds { are_ready_to_print(result.lines, template) }
  claim if succeeds { keeps_protected_values(result.lines, template, address) }
  claim if succeeds { meets_requirements(result.lines, template, address) }
  claim if succeeds { prints_no_damage(result.lines, address) }

  // A rejection has a reason, and each is true of the address.
  claim if fails Rejection { omissions, .. } { are_all_omissions(omissions, template, address) }
  claim if fails Rejection { damaged_fields, .. } {
    are_all_damaged_fields(damaged_fields, template, address)
  }

  claim if fails Rejection { defect: some(found), .. } { is_real_defect(found, template, address) }
  claim if fails Rejection { omissions, damaged_fields, defect: none } {
    omissions.size > 0 or damaged_fields.size > 0
  }

  full_lines = fill_all(template, address)
  values = values_in(full_lines)
  rejection = Rejection {
    omissions: omission.find_all(full_lines, template, address),
    damaged_fields: find_damaged(values),
    defect: if values.is_empty() { :empty } else { find_unprintable(values) },
  }

  // An empty or unprintable label isn't fitted, so it's never said to overflow.
  if rejection.defect is not none { fail rejection }

  prove every line in full_lines { fitting.is_ready_to_fit(line) }
  lines = fit_all(full_lines, template)
  if lines.size > template.max_lines or not lines.all(line => fits(line, template)) {
    fail Rejection { ..rejection, defect: :overflow(lines) }
  }

  if not (rejection.omissions.is_empty() and rejection.damaged_fields.is_empty()) { fail rejection }

  prove prints_field(full_lines, values[0].field)
  prove every name in template.protected {
    prints_field(full_lines, name) or not omission.is_needed(template, address, name, :protected)
  }

  prove every one in template.requirements {
    prints_field(full_lines, one.field)
      or not omission.is_needed(template, address, one.field, :required(one.condition))
  }

  Label { lines }
}

pub fn Label.text(self) -> Text {
  // Whoever reads the text sees exactly the lines that were measured.
  claim result.parts('\n') == @texts()

  var text = ""
  for index, line in @lines {
    invariant if index == 0 { text == "" } else { text.parts('\n') == @texts()[..index] }

    line_text = line.text()
    proof characters.is_one_line(line_text)
    if index > 0 { text.add("\n") }
    text.add(line_text)
  }

  text
}

pub spec fn Label.texts(self) -> [[u8]] { @lines.map(line => line.joined()) }

// ## Filling and fitting

fn fill_all(template: Template, address: Address) -> List<Line> {
  claim every name: Text {
    prints_field(result, name) == wants_field(template, address, name)
  }

  claim every line in result {
    line.spans.size > 0 and layout.has_no_stray_separator(line.spans)
  }

  claim every line in result {
    every span in line.spans {
      layout.is_as_given(span, address) and layout.is_freshly_filled(span)
    }
  }

  template.patterns.filter_map(pattern => layout.fill(pattern, address))
}

fn fit_all(lines: [Line], template: Template) -> List<Line> {
  claim every name: Text { prints_field(result, name) == prints_field(lines, name) }
  claim if every line in lines { fitting.is_ready_to_fit(line) } {
    every one in result { fitting.is_ready_to_print(one, template) }
  }

  claim every one in result {
    every span in one.spans {
      if span.source is :field(name) and template.protected.has(name) {
        any line in lines { line.spans.has(span) }
      }
    }
  }

  claim every counts: List<Int> {
    if (every line in lines { fitting.is_ready_to_fit(line) })
        and can_all_fit(lines, template, counts) {
      fitting.fit_within(result, template, counts.sum())
    }
  } by {
    fewest_lines_add_up(lines, template, counts)
  }

  lines.flat_map(line => fitting.fit(line, template))
}

// ## Checking the values

// A field's value, in one of the places where it would be printed.
type Value { field: Str, text: Str }

fn values_in(lines: [Line]) -> List<Value> {
  claim every value in result {
    any line in lines {
      any span in line.spans {
        span.source == :field(value.field) and span.text == value.text
      }
    }
  }

  claim every line in lines {
    every span in line.spans {
      if span.source is :field(field) { result.has(Value { field, text: span.text }) }
    }
  }

  var values = List<Value>()
  for line in lines {
    for span in line.spans {
      if span.source is :field(field) { values.push(Value { field, text: span.text }) }
    }
  }

  values
}

fn find_unprintable(values: [Value]) -> Defect? {
  claim match result {
    none => every value in values { characters.is_printable(value.text) }
    some(defect) => defect is :unprintable(field, c)
      and c.is_unsafe_to_print()
      and any value in values { value.field == field and value.text.char_list().has(c) }
  }

  for value in values {
    if characters.find_unprintable(value.text) is some(c) { return :unprintable(value.field, c) }
  }

  none
}

fn find_damaged(values: [Value]) -> List<Text> {
  claim every name: Text {
    result.has(name)
      == any value in values { value.field == name and characters.is_damaged(value.text) }
  }

  var fields = List<Text>()
  for value in values {
    if characters.is_damaged(value.text) { fields.push_unique(value.field) }
  }

  fields
}
