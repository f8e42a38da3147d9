// Stops the run where a list with other columns has been joined to the first.
import ./address_file { BadFile }
import ./column_names { is_country, without_marks }

// If lists with different columns are joined, the later one's values land in the wrong fields.
pub fn refuse_other_columns(cells: [Text], columns: [Text], line_number: Int) {
  if names_other_columns(cells, columns) {
    fail BadFile {
      line_number,
      message: "this row names columns, and the columns differ from the first row's",
    }
  }
}

// Returns true for a row of names that isn't a repeat of the first row. It takes two names to make
// one, since an address may have "Country" as a value.
pub fn names_other_columns(cells: [Text], columns: [Text]) -> Bool {
  if not cells.any(cell => is_country(cell)) { return false }

  keys = column_names.keys(cells)
  names = keys.map(key => without_marks(key))
  first_names = columns.map(key => without_marks(key))
  others = Set.of(first_names.filter(name => name != "" and name != column_names.country))
  names != first_names and names.any(name => others.has(name))
}
