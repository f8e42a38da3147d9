// Runs the templates over a CSV file of addresses.
import csv
import printf
import unicode
import ./address { Address }
import ./characters
import ./explanation
import ./label
import ./report { Outcome, Report }
import ./template { Template, Templates }

const country_column = "country"
const separators: List<csv.Separator> = [',', ';', '\t']

// A fault that stops the whole run, since no label from the file could be trusted.
pub data BadFile { line_number: Int, message: Text }

pub fn run(templates: Templates, text: Str) -> Report {
  var (reader, columns) = read_header(text)
  header_line = reader.line
  var report = Report(), checked_countries = Set<Text>()
  while next_row(edit reader) {
    // A spreadsheet saves an empty row as a line of commas.
    if reader.row.all(cell => characters.is_invisible(cell)) { continue }

    (template, address) = match_row(templates, columns, reader.row) catch Unmatched { reason } {
      report.add(reader.line, :rejected([reason]))
      continue
    }

    if checked_countries.add(template.country) { check_columns(template, columns, header_line) }

    outcome = Outcome.printed(label.make(template, address)) catch rejection {
      :rejected(explanation.explain(rejection, template))
    }

    report.add(reader.line, outcome)
  }

  report
}

// Returns a reader that has read the first row, and the keys of the column names in it. The
// separator is whichever one splits a "country" column off that row.
fn read_header(text: Str) -> (csv.Reader, List<Text>) {
  for separator in separators {
    var reader = csv.reader(text, separator)

    // The wrong separator can make a quoted name look malformed, so go on to the next one.
    _ = reader.next() catch _ { continue }
    columns = reader.row.map(name => unicode.name_key(name))
    if not columns.has(country_column) { continue }

    var seen = Set<Text>()
    for name in columns {
      if not name.is_empty() and not seen.add(name) {
        fail BadFile { line_number: reader.line, message: "two columns are named {quoted(name)}" }
      }
    }

    return (reader, columns)
  }

  fail BadFile {
    line_number: 1,
    message: "the first row has to be CSV that names the columns, with one named \"country\"",
  }
}

fn next_row(edit reader: csv.Reader) -> Bool {
  reader.next() catch e {
    fail BadFile { line_number: e.line, message: "{e.kind.message()}" }
  }
}

type Unmatched { reason: Text }

fn match_row(templates: Templates, columns: [Text], cells: [Text]) -> (read Template, Address) {
  // An unquoted comma moves every value after it into the wrong field.
  if cells.size != columns.size {
    fail Unmatched {
      reason: "it has {cells.size.with_noun("cell")}, and the first row has {columns.size}",
    }
  }

  address = Address(columns, cells)
  country = address.values.get(country_column) else fail Unmatched { reason: "it has no country" }
  template = templates.get(unicode.name_key(country))
    else fail Unmatched { reason: "there's no template for the country {quoted(country)}" }

  (template, address)
}

// A misspelled field would otherwise count as missing, and drop off every label unnoticed.
fn check_columns(template: Template, columns: [Text], header_line: Int) {
  var absent = Set<Text>()
  for field in template.fields() {
    if not columns.has(field) { absent.add("\{{field}}") }
  }

  if absent.is_empty() { return }

  names = absent.keys().join(", ")
  fail BadFile {
    line_number: header_line,
    message: "there's no column for {names}, which the template for {template.country} prints",
  }
}

fn quoted(text: Str) -> Text { "\"{printf.replace_control_chars(text)}\"" }
