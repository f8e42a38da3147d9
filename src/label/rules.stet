// The rules that `make` is proved to keep, by subject. Some look like copies of its checks. Keep
// them apart, or one slip would change both.
part of label

// ## The lines

// The lines are the template's, in its order, with their fixed text and separators, and fitting is
// the only change that's made. Just the `caps-line`s are in capitals.
spec fn follows_template(lines: [Line], template: Template, address: Address) -> Bool {
  patterns = template.patterns.filter(pattern => layout.is_printed(pattern, address))
  full = fill_all(template, address)
  lines == full.flat_map(line => fitting.fit(line, template))
    and full.size == patterns.size
    and every index, pattern in patterns {
      layout.is_tidied_from(full[index].spans, layout.untidied_spans(pattern, address))
        and full[index].needs_capitals == pattern.is_in_capitals
        and fitting.is_fitted_from(fitting.fit(full[index], template), full[index], template)
    }
}

// What's on either side of each of the template's separators can be seen.
spec fn are_ready_to_print(lines: [Line], template: Template) -> Bool {
  every line in lines { fitting.is_ready_to_print(line, template) }
}

// No field is left out to make room, and none is printed from a group that's incomplete.
spec fn prints_wanted_fields(lines: [Line], template: Template, address: Address) -> Bool {
  every name: Text {
    prints_field(lines, name) == wants_field(template, address, name)
  }
}

spec fn wants_field(template: Template, address: Address, name: Text) -> Bool {
  any pattern in template.patterns { layout.is_wanted(pattern, address, name) }
}

// ## Limits and defects

spec fn is_within_limits(lines: [Line], template: Template) -> Bool {
  lines.size <= template.max_lines
    and every line in lines { characters.width(line.text()) <= template.max_width }
}

spec fn is_real_defect(defect: Defect, template: Template, address: Address) -> Bool {
  match defect {
    :empty => every name: Text { not wants_field(template, address, name) }
    :unprintable(name, c) => wants_field(template, address, name)
      and c.is_unsafe_to_print()
      and address.values.get(name) is some(value)
      and value.char_list().has(c)
    :overflow(lines) => follows_template(lines, template, address)
      and not is_within_limits(lines, template)
      and cannot_fit(fill_all(template, address), template)
  }
}

// No way of abbreviating and breaking the lines would make them fit.
spec fn cannot_fit(lines: [Line], template: Template) -> Bool {
  every counts: List<Int> {
    if can_all_fit(lines, template, counts) { counts.sum() > template.max_lines }
  }
}

// Each line could be fitted on its number of lines in `counts`.
spec fn can_all_fit(lines: [Line], template: Template, counts: [Int]) -> Bool {
  counts.size == lines.size
    and every index, line in lines { fitting.can_fit(line, template, counts[index]) }
}

// A label that a template makes without `wrap` and `break before` is the one that it makes with
// them.
pub proof fn breaking_only_rescues(template: Template, address: Address) {
  spec plain = Template { ..template, break_before: [], wrapped: [] }
  claim if make(plain, address) succeeds { not (make(template, address) fails _) }
  claim if make(plain, address) returns made and make(template, address) returns same {
    same == made
  }

  spec full = fill_all(template, address)
  prove full == fill_all(plain, address)
  if make(plain, address) returns made {
    prove every line in full { made.lines.has(fitting.shorten(line, plain)) }
    prove full.flat_map(line => fitting.fit(line, template)) == made.lines by {
      flat_map_same(
        full,
        line => fitting.fit(line, template),
        full,
        line => fitting.fit(line, plain),
      )
    }
  }
}

// ## Protected and required fields

// A protected value is somewhere on the label, and wherever its field is printed, it's whole.
spec fn keeps_protected_values(lines: [Line], template: Template, address: Address) -> Bool {
  (every name in template.protected {
    if address.values.get(name) is some(value) { prints_value(lines, name, value) }
  })
    and every line in lines {
      every span in line.spans {
        if span.source is :field(name) and template.protected.has(name) {
          address.values.get(name) == span.text
        }
      }
    }
}

spec fn prints_value(lines: [Line], name: Text, value: Text) -> Bool {
  any line in lines {
    any span in line.spans { span.source == :field(name) and span.text == value }
  }
}

// Each required field is on the label, unless it's required for a field that has no value.
spec fn meets_requirements(lines: [Line], template: Template, address: Address) -> Bool {
  every requirement in template.requirements {
    prints_field(lines, requirement.field)
      or (requirement.condition is some(other) and not address.values.has(other))
  }
}

// They name just the needed fields that wouldn't be printed.
spec fn are_all_omissions(omissions: [Omission], template: Template, address: Address) -> Bool {
  every name: Text, need: Need {
    omissions.any(one => one.field == name and one.need == need)
      == (omission.is_needed(template, address, name, need)
        and not wants_field(template, address, name))
  }
}

// A label that's printed is the one that the template would make without its requirements.
pub proof fn requiring_only_rejects(template: Template, address: Address) {
  spec lenient = Template { ..template, requirements: [] }
  claim if make(template, address) succeeds { not (make(lenient, address) fails _) }
  claim if make(template, address) returns made and make(lenient, address) returns same {
    same == made
  }

  prove fill_all(template, address) == fill_all(lenient, address)

  // The lines are the same, and fewer fields are needed, so there's nothing new to reject it for.
  if make(template, address) returns made {
    prove if make(lenient, address) returns same { same.lines == made.lines }
    prove every name: Text, need: Need {
      if omission.is_needed(lenient, address, name, need) { wants_field(lenient, address, name) }
    }

    if make(lenient, address) fails Rejection { omissions, damaged_fields, defect: none } {
      if damaged_fields.first() is some(name) { prove is_damaged(address, name) }
      spec first = omissions[0]
      prove omission.is_needed(lenient, address, first.field, first.need)
    }

    prove not (make(lenient, address) fails Rejection { defect: some(:unprintable(_, _)), .. })
  }
}

// ## Damaged text

// No value is printed with U+FFFD in it, or in a form that was made from such a value.
spec fn prints_no_damage(lines: [Line], address: Address) -> Bool {
  every name: Text {
    not (prints_field(lines, name) and is_damaged(address, name))
  }
}

// They name just the damaged values that would be printed.
spec fn are_all_damaged_fields(fields: [Text], template: Template, address: Address) -> Bool {
  every name: Text {
    fields.has(name) == (wants_field(template, address, name) and is_damaged(address, name))
  }
}

spec fn is_damaged(address: Address, name: Text) -> Bool {
  address.values.get(name) is some(value) and value.contains("\u{fffd}")
}
