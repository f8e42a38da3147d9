// Words the reason that an address was rejected.
import ./breaks
import ./characters
import ./fitting
import ./label { Defect, Rejection }
import ./layout { Line }
import ./omission { Omission }
import ./template { Template }

// Returns one reason for each thing that's wrong. A reason may go on over indented lines.
pub fn explain(rejection: Rejection, template: Template) -> List<Text> {
  claim result.size
    == rejection.omissions.size
      + rejection.damaged_fields.size
      + if rejection.defect is some(defect) { explain_defect(defect, template).size } else { 0 }

  var reasons = rejection.omissions.map(omission => explain_omission(omission))
  reasons.append(rejection.damaged_fields.map(field => explain_damage(field)))
  if rejection.defect is some(defect) { reasons.append(explain_defect(defect, template)) }
  reasons
}

fn explain_omission(omission: Omission) -> Text {
  need = match omission.need {
    :protected => "\{{omission.field}} is protected"
    :required(none) => "\{{omission.field}} is required"
    :required(some(condition)) => "\{{condition}} has a value, so \{{omission.field}} is required"
  }

  names = omission.kept_out_by.map(name => "\{{name}}").join(", ")
  absence = match omission.kept_out_by.size {
    0 => "missing"
    1 => "left out with its group because {names} is missing"
    else => "left out with its group because {names} are missing"
  }

  "{need}, but it's {absence}"
}

fn explain_damage(field: Str) -> Text {
  "in \{{field}}, the text is damaged: U+FFFD stands for a character that was lost"
}

fn explain_defect(defect: Defect, template: Template) -> List<Text> {
  // An overflow gets a reason if it has too many lines, and one for each line that's too wide.
  claim result.size
    == if defect is :overflow(lines) {
      Int(lines.size > template.max_lines) + lines.count(line => not fitting.fits(line, template))
    } else {
      1
    }

  match defect {
    :empty => ["it has no value that the template for {template.country} prints"]
    :unprintable(field, c) => ["in \{{field}}, {characters.describe_unprintable(c)}"]
    :overflow(lines) => {
      var reasons = List<Text>()
      if lines.size > template.max_lines { reasons.push(too_many_lines(lines, template)) }
      for index, line in lines {
        if not fitting.fits(line, template) { reasons.push(too_wide(index + 1, line, template)) }
      }

      reasons
    }
  }
}

fn too_many_lines(lines: [Line], template: Template) -> Text {
  var reason =
    "the label has {lines.size} lines, and {template.country} allows {template.max_lines}"
  for index, line in lines {
    if index == template.max_lines { reason.add("\n    --- no room below here ---") }
    reason.add("\n    {line.text()}")
  }

  reason
}

fn too_wide(line_number: Int, line: Line, template: Template) -> Text {
  tried = if template.fallbacks.is_empty() { "" } else { " after trying every abbreviation" }
  limit = "{template.country} allows {template.max_width}"
  stretches = wide_stretches(line, template)
  if stretches.is_empty() {
    width = line.width()
    shown = show_excess(line, width, template)
    return "line {line_number} is {width} columns wide{tried}, and {limit}{shown}"
  }

  var reason = "line {line_number} is too wide wherever it's broken{tried}, and {limit}"
  for stretch in stretches {
    width = stretch.width()
    reason.add("\n  this stretch is {width} columns wide{show_excess(stretch, width, template)}")
  }

  reason
}

// Returns nothing for a line that has nowhere to break, since that's explained as a whole.
fn wide_stretches(line: Line, template: Template) -> List<Line> {
  if not template.allows_breaks() { return [] }

  stretches = breaks.stretches(line, template)
  if stretches.size == 1 { return [] }

  stretches.filter(stretch => not fitting.fits(stretch, template))
}

// What each field takes, and then the text, with a mark under each column that there's no room for.
fn show_excess(line: Line, width: Int, template: Template) -> Text {
  limit = template.max_width
  contents = line.spans.filter_map(span => {
    :field(name) = span.source else return none
    note = if template.protected.has(name) { " and is protected" } else { "" }
    "\{{name}} takes {characters.width(span.text)}{note}"
  })

  shares = if contents.is_empty() { "" } else { " ({contents.join(", ")})" }
  "{shares}\n    {line.text()}\n    {" ".repeat(limit)}{"^".repeat(width - limit)}"
}
