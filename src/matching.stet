// Matches a row to its country's template, and that template's fields to the columns.
import unicode
import ./address { Address }
import ./address_file { BadFile }
import ./characters { quoted }
import ./column_names
import ./template { Template, Templates }

pub data Unmatched { reason: Text }

// Returns the key of the row's country, its template and its address.
pub fn match_row(
  templates: Templates,
  columns: [Text],
  cells: [Text],
) -> (Text, read Template, Address) {
  // An unquoted comma moves every value after it into the wrong field.
  if cells.size != columns.size {
    fail Unmatched {
      reason: "it has {cells.size.with_noun("cell")}, and the first row has {columns.size}",
    }
  }

  address = Address(columns, cells)
  country = address.values.get(column_names.country)
    else fail Unmatched { reason: "it has no country" }
  key = unicode.name_key(country)
  template = templates.get(key)
    else fail Unmatched { reason: "there's no template for the country {quoted(country)}" }

  (key, template, address)
}

// A misspelled field would otherwise count as missing, and drop off every label unnoticed.
pub fn refuse_missing_columns(template: Template, columns: [Text], header_line: Int) {
  claim succeeds == has_columns(template, columns)

  var absent = Set<Text>()
  for field in template.fields() {
    if not columns.has(field) { absent.add("\{{field}}") }
  }

  if absent.is_empty() { return }

  names = absent.keys().join(", ")
  fail BadFile {
    line_number: header_line,
    message: "there's no column for {names}, which the template for {template.country} prints",
  }
}

pub spec fn has_columns(template: Template, columns: [Text]) -> Bool {
  every field in template.fields() { columns.has(field) }
}
