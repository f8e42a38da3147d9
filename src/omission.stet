// Finds the fields that have to be on an address's label, and aren't.
import ./address { Address }
import ./layout { Line }
import ./template { Template }

// `kept_out_by` has the missing fields of the groups that `field` is in.
pub data Omission { field: Text, kept_out_by: List<Text> }

pub fn find_all(lines: [Line], template: Template, address: Address) -> List<Omission> {
  claim every name: Text {
    result.any(omission => omission.field == name)
      == (is_needed(template, address, name) and not layout.prints_field(lines, name))
  }

  var omissions = List<Omission>()
  for field in template.protected {
    if address.values.has(field) and not lines.any(line => line.prints(field)) {
      omissions.push_unique(Omission { field, kept_out_by: kept_out_by(field, template, address) })
    }
  }

  omissions
}

pub spec fn is_needed(template: Template, address: Address, name: Text) -> Bool {
  template.protected.has(name) and address.values.has(name)
}

fn kept_out_by(field: Text, template: Template, address: Address) -> List<Text> {
  var missing = List<Text>()
  for pattern in template.patterns {
    for group in pattern.groups {
      if not group.fields().has(field) { continue }
      for other in group.fields() {
        if not address.values.has(other) { missing.push_unique(other) }
      }
    }
  }

  missing
}
