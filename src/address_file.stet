// Reads a CSV file of addresses: its separator, the names of its columns, and then its rows.
import csv
import unicode
import ./characters { quoted }
import ./column_names
import ./template { Templates }

const separators: List<csv.Separator> = [',', ';', '\t']

// A fault that stops the whole run, since no label from the file could be trusted.
pub data BadFile { line_number: Int, message: Text }

// A column's name may have the other separators in it, as "City, Country" does. So of those that
// split a "country" column off the first row, this is the one that splits off the most fields.
pub fn choose_separator(templates: Templates, text: Str) -> csv.Separator {
  claim separators.has(result)

  var fields = Set<Text>()
  for _, template in templates { fields.extend(template.fields()) }

  separators.max_by(separator => {
    (_, columns) = read_first_row(text, separator)
    (columns.has(column_names.country), fields.count(field => columns.has(field)))
  }) else panic("there are separators to choose from")
}

// Returns a reader that has read the first row, and the keys of the column names in it.
pub fn read_header(text: Str, separator: csv.Separator) -> (csv.Reader, List<Text>) {
  claim if succeeds {
    (reader, columns) = result
    cells = csv.table_of(csv.without_bom(text, true), separator)
    reader.separator_byte() == separator
      and not reader.is_exact()
      and cells.size > 0
      and is_header(columns, cells[0])
      and cells[1..] == csv.table_of(reader.remaining(), separator)
  }

  // No cell can take the place of another.
  claim if succeeds {
    every name in result.1 { name == "" or result.1.count_of(name) == 1 }
  }

  (reader, columns) = read_first_row(text, separator)
  if not columns.has(column_names.country) {
    fail BadFile {
      line_number: 1,
      message: "the first row has to be CSV that names the columns, with one named \"country\"",
    }
  }

  var seen = Set<Text>()
  for at, name in columns {
    invariant every other: Text {
      if other != "" { columns[..at].count_of(other) == Int(seen.has(other)) }
    }

    if not name.is_empty() and not seen.add(name) {
      fail BadFile { line_number: reader.line, message: "two columns are named {quoted(name)}" }
    }
  }

  (reader, columns)
}

// Finds no columns if the row is malformed. The wrong separator can make a quoted name look so.
fn read_first_row(text: Str, separator: csv.Separator) -> (csv.Reader, List<Text>) {
  var reader = csv.reader(text, separator)
  _ = reader.next() catch _ { return (reader, []) }
  columns = column_names.keys(reader.row)
  (reader, columns)
}

pub fn next_row(edit reader: csv.Reader) -> Bool {
  claim reader.separator_byte() == (old reader).separator_byte()
    and reader.is_exact() == (old reader).is_exact()
  claim if succeeds and not reader.is_exact() {
    csv.table_of((old reader).remaining(), reader.separator_byte())
      == if result {
        [as_bytes(reader.row)] + csv.table_of(reader.remaining(), reader.separator_byte())
      } else {
        []
      }
  }

  reader.next() catch e {
    fail BadFile { line_number: e.line, message: "{e.kind.message()}" }
  }
}

// ## What the claims mean

// A CSV file, with the keys of the names in its first row, and its other rows.
pub spec data File { separator: u8, columns: Row, rows: List<Row> }

// A record, so that proofs know that its cells are no larger than code can take.
pub data Row { cells: List<Text> }

pub spec fn File.is_read_from(self, text: Str) -> Bool {
  cells = csv.table_of(csv.without_bom(text, true), @separator)
  separators.any(one => one == @separator)
    and cells.size > 0
    and is_header(@columns.cells, cells[0])
    and cells[1..] == @rows.map(row => as_bytes(row.cells))
}

spec fn is_header(columns: [Text], cells: [[u8]]) -> Bool {
  any names: List<Text> {
    as_bytes(names) == cells
      and columns == names.map(name => unicode.name_key(name))
      and columns.has("country")
  }
}

pub spec fn as_bytes(row: [Text]) -> [[u8]] { row.map(cell => cell.bytes) }
