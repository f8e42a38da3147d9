// Words the reason that an address was rejected.
import ./characters
import ./fitting
import ./label { Defect, Rejection }
import ./layout { Line }
import ./omission { Omission }
import ./template { Template }

// Returns one reason for each thing that's wrong. A reason may go on over indented lines.
pub fn explain(rejection: Rejection, template: Template) -> List<Text> {
  claim result.size
    == rejection.omissions.size
      + if rejection.defect is some(defect) { explain_defect(defect, template).size } else { 0 }

  var reasons = rejection.omissions.map(omission => explain_omission(omission))
  if rejection.defect is some(defect) { reasons.append(explain_defect(defect, template)) }
  reasons
}

fn explain_omission(omission: Omission) -> Text {
  need = match omission.need {
    :protected => "\{{omission.field}} is protected"
    :required(none) => "\{{omission.field}} is required"
    :required(some(condition)) => "\{{condition}} has a value, so \{{omission.field}} is required"
  }

  names = omission.kept_out_by.map(name => "\{{name}}").join(", ")
  absence = match omission.kept_out_by.size {
    0 => "missing"
    1 => "left out with its group because {names} is missing"
    else => "left out with its group because {names} are missing"
  }

  "{need}, but it's {absence}"
}

fn explain_defect(defect: Defect, template: Template) -> List<Text> {
  // An overflow gets a reason if it has too many lines, and one for each line that's too wide.
  claim result.size
    == if defect is :overflow(lines) {
      Int(lines.size > template.max_lines) + lines.count(line => not fitting.fits(line, template))
    } else {
      1
    }

  match defect {
    :empty => ["it has no value that the template for {template.country} prints"]
    :unprintable(field, c) => ["in \{{field}}, {characters.describe_unprintable(c)}"]
    :overflow(lines) => {
      var reasons = List<Text>()
      if lines.size > template.max_lines { reasons.push(too_many_lines(lines, template)) }
      for index, line in lines {
        if not fitting.fits(line, template) { reasons.push(too_wide(index + 1, line, template)) }
      }

      reasons
    }
  }
}

fn too_many_lines(lines: [Line], template: Template) -> Text {
  var reason =
    "the label has {lines.size} lines, and {template.country} allows {template.max_lines}"
  for index, line in lines {
    if index == template.max_lines { reason.add("\n    --- no room below here ---") }
    reason.add("\n    {line.text()}")
  }

  reason
}

fn too_wide(line_number: Int, line: Line, template: Template) -> Text {
  width = line.width()
  limit = template.max_width
  contents = line.spans.filter_map(span => {
    :field(name) = span.source else return none
    note = if template.protected.has(name) { " and is protected" } else { "" }
    "\{{name}} takes {characters.width(span.text)}{note}"
  })

  var reason = "line {line_number} is {width} columns wide"
  if not template.fallbacks.is_empty() { reason.add(" after trying every abbreviation") }
  reason.add(", and {template.country} allows {limit}")
  if not contents.is_empty() { reason.add(" ({contents.join(", ")})") }
  reason.add("\n    {line.text()}\n    {" ".repeat(limit)}{"^".repeat(width - limit)}")
  reason
}
