// Runs the templates over a CSV file of addresses.
import csv
import unicode
import ./address { Address }
import ./address_file { File, Row, as_bytes }
import ./characters
import ./explanation
import ./joined_lists
import ./label { Label }
import ./matching { Unmatched, has_columns }
import ./report { Outcome, Report }
import ./stray_quotes
import ./template { Templates }

pub fn run(templates: Templates, text: Str) -> Report {
  // Each row after the first has one outcome, in order, unless it's blank. None hides another, or
  // names different columns.
  claim if succeeds {
    any file: File {
      file.is_read_from(text)
        and are_rows_of_one_list(file.rows, file.separator, file.columns.cells)
        and are_outcomes(result.outcomes, templates, file.columns.cells, file.rows)
    }
  }

  separator = address_file.choose_separator(templates, text)
  var (reader, columns) = address_file.read_header(text, separator)
  spec body = csv.table_of(reader.remaining(), separator)
  spec var rows: List<Row> = []
  header_line = reader.line
  var report = Report(), checked_countries = Set<Text>()
  loop {
    invariant reader.separator_byte() == separator and not reader.is_exact()
    invariant body
      == rows.map(row => as_bytes(row.cells)) + csv.table_of(reader.remaining(), separator)
    invariant every key in checked_countries {
      templates.get(key) is some(one) and has_columns(one, columns)
    }

    invariant are_rows_of_one_list(rows, separator, columns)
    invariant are_outcomes(report.outcomes, templates, columns, rows)

    if not address_file.next_row(edit reader) { break }
    stray_quotes.refuse_merged_rows(reader.row, separator, columns, reader.line)
    joined_lists.refuse_other_columns(reader.row, columns, reader.line)
    spec rows = rows + [Row { cells: reader.row }]

    // A spreadsheet saves an empty row as a line of commas.
    if reader.row.all(cell => characters.is_invisible(cell)) { continue }

    (country, template, address) = matching.match_row(
      templates, columns, reader.row,
    ) catch Unmatched { reason } {
      report.add(reader.line, :rejected([reason]))
      continue
    }

    if checked_countries.add(country) {
      matching.refuse_missing_columns(template, columns, header_line)
    }

    outcome = Outcome.printed(label.make(template, address)) catch rejection {
      :rejected(explanation.explain(rejection, template))
    }

    report.add(reader.line, outcome)
  }

  spec file = File { separator, columns: Row { cells: columns }, rows }
  prove file.is_read_from(text)
    and are_rows_of_one_list(file.rows, file.separator, file.columns.cells)
    and are_outcomes(report.outcomes, templates, file.columns.cells, file.rows)
  report
}

// ## What the claims mean

spec fn are_rows_of_one_list(rows: [Row], separator: u8, columns: [Text]) -> Bool {
  every row in rows {
    stray_quotes.is_one_row(row.cells, separator, columns)
      and not joined_lists.names_other_columns(row.cells, columns)
  }
}

spec fn are_outcomes(
  outcomes: [Outcome],
  templates: Templates,
  columns: [Text],
  rows: [Row],
) -> Bool {
  addresses = rows.filter(row => row.cells.any(cell => characters.shows(cell)))
  outcomes.size == addresses.size
    and every index, row in addresses { is_outcome(outcomes[index], templates, columns, row.cells) }
}

// A row that has a label is printed, and any other is rejected with a reason.
spec fn is_outcome(outcome: Outcome, templates: Templates, columns: [Text], cells: [Text]) -> Bool {
  match outcome {
    :printed(made) => label_for(templates, columns, cells) == made
    :rejected(reasons) => label_for(templates, columns, cells) is none and reasons.size > 0
  }
}

spec fn label_for(templates: Templates, columns: [Text], cells: [Text]) -> Label? {
  if cells.size != columns.size { return none }

  address = Address(columns, cells)
  template = try templates.get(unicode.name_key(try address.values.get("country")))
  if not has_columns(template, columns) { return none }
  if label.make(template, address) returns made { made } else { none }
}
