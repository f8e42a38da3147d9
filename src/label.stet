// Makes the label for an address, or rejects the address.
import ./address { Address }
import ./characters
import ./fitting { fits }
import ./layout { Line }
import ./template { Template }

pub type Label { pub readonly lines: List<Line> }

pub type Rejection =
  | overflow(List<Line>)  // The abbreviated lines, of which some are too wide or too many.
  | unprintable(field: Text, Char)
  | empty

pub fn make(template: Template, address: Address) -> Label {
  claim if succeeds { result.lines.size <= template.max_lines }
  claim if succeeds {
    every line in result.lines { characters.width(line.text()) <= template.max_width }
  }

  full_lines = template.patterns.filter_map(pattern => layout.fill(pattern, address))
  if not full_lines.any(line => line.has_value()) { fail Rejection.empty }
  if find_unprintable(full_lines) is some(rejection) { fail rejection }

  lines = full_lines.map(line => fitting.shorten(line, template))
  if lines.size > template.max_lines or not lines.all(line => fits(line, template)) {
    fail Rejection.overflow(lines)
  }

  Label { lines }
}

pub fn Label.text(self) -> Text { @lines.map(line => line.text()).join("\n") }

// A line break or a tab in a value would take room that its width doesn't show.
fn find_unprintable(lines: [Line]) -> Rejection? {
  for line in lines {
    for span in line.spans {
      :field(name) = span.source else continue
      for c in span.text.chars {
        if c.is_unsafe_to_print() { return :unprintable(name, c) }
      }
    }
  }

  none
}
