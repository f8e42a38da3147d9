// Finds the fields that have to be on an address's label, and aren't.
import ./address { Address }
import ./layout { Line }
import ./template { Requirement, Template }

// A reason that a field has to be on the label.
pub type Need = protected | required(condition: Text?)

// `kept_out_by` has the missing fields of the groups that `field` is in. It's empty if `field` is
// missing itself.
pub data Omission { field: Text, need: Need, kept_out_by: List<Text> }

pub fn find_all(lines: [Line], template: Template, address: Address) -> List<Omission> {
  claim every name: Text, need: Need {
    result.any(omission => omission.field == name and omission.need == need)
      == (is_needed(template, address, name, need) and not layout.prints_field(lines, name))
  }

  var omissions = List<Omission>()
  needed = needs(template, address)
  for at, (field, need) in needed {
    invariant every omission in omissions {
      needed.has((omission.field, omission.need)) and not layout.prints_field(lines, omission.field)
    }

    invariant every done in needed[..at] {
      layout.prints_field(lines, done.0)
        or omissions.any(omission => omission.field == done.0 and omission.need == done.1)
    }

    if lines.any(line => line.prints(field)) { continue }
    omission = Omission { field, need, kept_out_by: kept_out_by(field, template, address) }
    omissions.push_unique(omission)
  }

  omissions
}

// The fields that have to be on this address's label.
fn needs(template: Template, address: Address) -> List<(Text, Need)> {
  claim every name: Text, need: Need {
    result.has((name, need)) == is_needed(template, address, name, need)
  }

  protected: List<(Text, Need)> = template.protected.filter_map(field => {
    if address.values.has(field) { (field, Need.protected) } else { none }
  })

  required: List<(Text, Need)> = template.requirements.filter_map(requirement => {
    if requirement.condition is some(other) and not address.values.has(other) { return none }
    (requirement.field, Need.required(requirement.condition))
  })

  protected + required
}

pub spec fn is_needed(template: Template, address: Address, name: Text, need: Need) -> Bool {
  match need {
    :protected => template.protected.has(name) and address.values.has(name)
    :required(condition) => template.requirements.has(Requirement { field: name, condition })
      and if condition is some(other) { address.values.has(other) } else { true }
  }
}

fn kept_out_by(field: Text, template: Template, address: Address) -> List<Text> {
  if not address.values.has(field) { return [] }

  var missing = List<Text>()
  for pattern in template.patterns {
    for group in pattern.groups {
      if not group.fields().has(field) { continue }
      for other in group.fields() {
        if not address.values.has(other) { missing.push_unique(other) }
      }
    }
  }

  missing
}
