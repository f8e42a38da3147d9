// How the names of columns are compared. A column is known by the `unicode.name_key` of its name,
// just as a template's field is. The rest of this is for spotting a later row of names.
import unicode

pub const country = "country"

pub fn keys(row: [Text]) -> List<Text> { row.map(name => unicode.name_key(name)) }

// A list that's joined to another brings its byte-order mark along, before its first name.
pub fn without_marks(name: Str) -> Str {
  var rest = unicode.trim(name)
  while rest.strip_prefix("\u{feff}") is some(after) { rest = unicode.trim(after) }
  rest
}

// Returns true if the cell's key, without its marks, is `country`. Every cell in the file gets this
// test, so it makes no key, which would be slow.
pub fn is_country(cell: Str) -> Bool { without_marks(cell).bytes.equals_no_case_ascii(country) }
