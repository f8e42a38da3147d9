// Runs the templates over a CSV file of addresses.
import csv
import printf
import unicode
import ./address { Address }
import ./characters
import ./explanation
import ./label { Label }
import ./report { Outcome, Report }
import ./template { Template, Templates }

const country_column = "country"
const separators: List<csv.Separator> = [',', ';', '\t']

// A fault that stops the whole run, since no label from the file could be trusted.
pub data BadFile { line_number: Int, message: Text }

pub fn run(templates: Templates, text: Str) -> Report {
  // Each row after the first has one outcome, in order, unless it's blank. None hides another, or
  // names different columns.
  claim if succeeds {
    any file: File {
      file.is_read_from(text)
        and are_sound(file.rows, file.separator, file.columns.cells)
        and are_outcomes(result.outcomes, templates, file.columns.cells, file.rows)
    }
  }

  separator = choose_separator(templates, text)
  var (reader, columns) = read_header(text, separator)
  spec body = csv.table_of(reader.remaining(), separator)
  spec var rows: List<Row> = []
  header_line = reader.line
  var report = Report(), checked_countries = Set<Text>()
  loop {
    invariant reader.separator_byte() == separator and not reader.is_exact()
    invariant body
      == rows.map(row => as_bytes(row.cells)) + csv.table_of(reader.remaining(), separator)
    invariant every key in checked_countries {
      templates.get(key) is some(one) and has_columns(one, columns)
    }

    invariant are_sound(rows, separator, columns)
    invariant are_outcomes(report.outcomes, templates, columns, rows)

    if not next_row(edit reader) { break }
    check_one_row(reader.row, separator, columns, reader.line)
    check_names(reader.row, columns, reader.line)
    spec rows = rows + [Row { cells: reader.row }]

    // A spreadsheet saves an empty row as a line of commas.
    if reader.row.all(cell => characters.is_invisible(cell)) { continue }

    (country, template, address) = match_row(
      templates, columns, reader.row,
    ) catch Unmatched { reason } {
      report.add(reader.line, :rejected([reason]))
      continue
    }

    if checked_countries.add(country) { check_columns(template, columns, header_line) }

    outcome = Outcome.printed(label.make(template, address)) catch rejection {
      :rejected(explanation.explain(rejection, template))
    }

    report.add(reader.line, outcome)
  }

  spec file = File { separator, columns: Row { cells: columns }, rows }
  prove file.is_read_from(text)
    and are_sound(file.rows, file.separator, file.columns.cells)
    and are_outcomes(report.outcomes, templates, file.columns.cells, file.rows)
  report
}

// A CSV file, with the keys of the names in its first row, and its other rows.
spec data File { separator: u8, columns: Row, rows: List<Row> }

// A record, so that proofs know that its cells are no larger than code can take.
data Row { cells: List<Text> }

spec fn File.is_read_from(self, text: Str) -> Bool {
  cells = csv.table_of(csv.without_bom(text, true), @separator)
  separators.any(one => one == @separator)
    and cells.size > 0
    and is_header(@columns.cells, cells[0])
    and cells[1..] == @rows.map(row => as_bytes(row.cells))
}

spec fn is_header(columns: [Text], cells: [[u8]]) -> Bool {
  any names: List<Text> {
    as_bytes(names) == cells
      and columns == names.map(name => unicode.name_key(name))
      and columns.has("country")
  }
}

spec fn as_bytes(row: [Text]) -> [[u8]] { row.map(cell => cell.bytes) }

spec fn are_sound(rows: [Row], separator: u8, columns: [Text]) -> Bool {
  every row in rows {
    is_one_row(row.cells, separator, columns) and not names_other_columns(row.cells, columns)
  }
}

// At most one of the row's lines has enough separators for a whole row, counting those in quotes.
spec fn is_one_row(cells: [Text], separator: u8, columns: [Text]) -> Bool {
  lines = as_bytes(cells).join([separator]).parts('\n')
  lines.count(line => line.count_of(separator) >= columns.size - 1) <= 1
}

spec fn are_outcomes(
  outcomes: [Outcome],
  templates: Templates,
  columns: [Text],
  rows: [Row],
) -> Bool {
  addresses = rows.filter(row => row.cells.any(cell => characters.shows(cell)))
  outcomes.size == addresses.size
    and every index, row in addresses { is_outcome(outcomes[index], templates, columns, row.cells) }
}

// A row that has a label is printed, and any other is rejected with a reason.
spec fn is_outcome(outcome: Outcome, templates: Templates, columns: [Text], cells: [Text]) -> Bool {
  match outcome {
    :printed(made) => label_for(templates, columns, cells) == made
    :rejected(reasons) => label_for(templates, columns, cells) is none and reasons.size > 0
  }
}

spec fn label_for(templates: Templates, columns: [Text], cells: [Text]) -> Label? {
  if cells.size != columns.size { return none }

  address = Address(columns, cells)
  template = try templates.get(unicode.name_key(try address.values.get("country")))
  if not has_columns(template, columns) { return none }
  if label.make(template, address) returns made { made } else { none }
}

spec fn has_columns(template: Template, columns: [Text]) -> Bool {
  every field in template.fields() { columns.has(field) }
}

// A column's name may have the other separators in it, as "City, Country" does. So of those that
// split a "country" column off the first row, this is the one that splits off the most fields.
fn choose_separator(templates: Templates, text: Str) -> csv.Separator {
  claim separators.has(result)

  var fields = Set<Text>()
  for _, template in templates { fields.extend(template.fields()) }

  separators.max_by(separator => {
    columns = column_keys(text, separator)
    (columns.has(country_column), fields.count(field => columns.has(field)))
  }) else panic("there are separators to choose from")
}

// The wrong separator can make a quoted name look malformed, and then it finds no columns.
fn column_keys(text: Str, separator: csv.Separator) -> List<Text> {
  var reader = csv.reader(text, separator)
  _ = reader.next() catch _ { return [] }
  reader.row.map(name => unicode.name_key(name))
}

// Returns a reader that has read the first row, and the keys of the column names in it.
fn read_header(text: Str, separator: csv.Separator) -> (csv.Reader, List<Text>) {
  claim if succeeds {
    (reader, columns) = result
    cells = csv.table_of(csv.without_bom(text, true), separator)
    reader.separator_byte() == separator
      and not reader.is_exact()
      and cells.size > 0
      and is_header(columns, cells[0])
      and cells[1..] == csv.table_of(reader.remaining(), separator)
  }

  // No cell can take the place of another.
  claim if succeeds {
    every name in result.1 { name == "" or result.1.count_of(name) == 1 }
  }

  no_header = BadFile {
    line_number: 1,
    message: "the first row has to be CSV that names the columns, with one named \"country\"",
  }

  var reader = csv.reader(text, separator)
  _ = reader.next() catch _ { fail no_header }
  columns = reader.row.map(name => unicode.name_key(name))
  if not columns.has(country_column) { fail no_header }

  var seen = Set<Text>()
  for at, name in columns {
    invariant every other: Text {
      if other != "" { columns[..at].count_of(other) == Int(seen.has(other)) }
    }

    if not name.is_empty() and not seen.add(name) {
      fail BadFile { line_number: reader.line, message: "two columns are named {quoted(name)}" }
    }
  }

  (reader, columns)
}

fn next_row(edit reader: csv.Reader) -> Bool {
  claim reader.separator_byte() == (old reader).separator_byte()
    and reader.is_exact() == (old reader).is_exact()
  claim if succeeds and not reader.is_exact() {
    csv.table_of((old reader).remaining(), reader.separator_byte())
      == if result {
        [as_bytes(reader.row)] + csv.table_of(reader.remaining(), reader.separator_byte())
      } else {
        []
      }
  }

  reader.next() catch e {
    fail BadFile { line_number: e.line, message: "{e.kind.message()}" }
  }
}

// Two stray quotes, such as ditto marks, make one cell of all the addresses between them.
fn check_one_row(cells: [Text], separator: csv.Separator, columns: [Text], first_line: Int) {
  claim succeeds == is_one_row(cells, separator, columns)

  if not cells.any(cell => cell.has('\n')) { return }

  // These are the file's own lines, less their quotes.
  text = cells.join("{Char(separator)}")
  lines = text.split('\n').list()
  if lines.count(line => line.bytes.count(byte => byte == separator) >= columns.size - 1) <= 1 {
    return
  }

  fail BadFile {
    line_number: first_line,
    message: "lines {first_line} to {first_line + lines.size - 1} are read as one row,"
      + " but look like several. Look for a stray quote",
  }
}

// If lists with different columns are joined, the later one's values land in the wrong fields.
fn check_names(cells: [Text], columns: [Text], line_number: Int) {
  if names_other_columns(cells, columns) {
    fail BadFile {
      line_number,
      message: "this row names columns, and the columns differ from the first row's",
    }
  }
}

// Returns true for a row of names that isn't a repeat of the first row. It takes two names to make
// one, since an address may have "Country" as a value.
fn names_other_columns(cells: [Text], columns: [Text]) -> Bool {
  if not cells.any(cell => is_country(cell)) { return false }

  names: List<Text> = cells.map(cell => "{bare(unicode.name_key(cell))}")
  first_names: List<Text> = columns.map(column => "{bare(column)}")
  others = Set.of(first_names.filter(name => name != "" and name != country_column))
  names != first_names and names.any(name => others.has(name))
}

// Every cell in the file gets this test, and a `name_key` for each would be slow.
fn is_country(cell: Str) -> Bool { bare(cell).bytes.equals_no_case_ascii(country_column) }

// A list that's joined to another brings its byte-order mark along, before its first name.
fn bare(cell: Str) -> Str {
  var name = unicode.trim(cell)
  while name.strip_prefix("\u{feff}") is some(rest) { name = unicode.trim(rest) }
  name
}

type Unmatched { reason: Text }

// Returns the key of the row's country, its template and its address.
fn match_row(
  templates: Templates,
  columns: [Text],
  cells: [Text],
) -> (Text, read Template, Address) {
  // An unquoted comma moves every value after it into the wrong field.
  if cells.size != columns.size {
    fail Unmatched {
      reason: "it has {cells.size.with_noun("cell")}, and the first row has {columns.size}",
    }
  }

  address = Address(columns, cells)
  country = address.values.get(country_column) else fail Unmatched { reason: "it has no country" }
  key = unicode.name_key(country)
  template = templates.get(key)
    else fail Unmatched { reason: "there's no template for the country {quoted(country)}" }

  (key, template, address)
}

// A misspelled field would otherwise count as missing, and drop off every label unnoticed.
fn check_columns(template: Template, columns: [Text], header_line: Int) {
  claim succeeds == has_columns(template, columns)

  var absent = Set<Text>()
  for field in template.fields() {
    if not columns.has(field) { absent.add("\{{field}}") }
  }

  if absent.is_empty() { return }

  names = absent.keys().join(", ")
  fail BadFile {
    line_number: header_line,
    message: "there's no column for {names}, which the template for {template.country} prints",
  }
}

fn quoted(text: Str) -> Text { "\"{printf.replace_control_chars(text)}\"" }
