// Stops the run at a row that has swallowed others.
import csv
import ./address_file { BadFile, as_bytes }

// Two stray quotes, such as ditto marks, make one cell of all the addresses between them.
pub fn refuse_merged_rows(
  cells: [Text],
  separator: csv.Separator,
  columns: [Text],
  first_line: Int,
) {
  claim succeeds == is_one_row(cells, separator, columns)

  if not cells.any(cell => cell.has('\n')) { return }

  // These are the file's own lines, less their quotes.
  text = cells.join("{Char(separator)}")
  lines = text.split('\n').list()
  if lines.count(line => line.bytes.count(byte => byte == separator) >= columns.size - 1) <= 1 {
    return
  }

  fail BadFile {
    line_number: first_line,
    message: "lines {first_line} to {first_line + lines.size - 1} are read as one row,"
      + " but look like several. Look for a stray quote",
  }
}

// At most one of the row's lines has enough separators for a whole row, counting those in quotes.
pub spec fn is_one_row(cells: [Text], separator: u8, columns: [Text]) -> Bool {
  lines = as_bytes(cells).join([separator]).parts('\n')
  lines.count(line => line.count_of(separator) >= columns.size - 1) <= 1
}
