import unicode
import ./characters

// The fields that have values, by the `unicode.name_key` of their names.
pub type Address { pub readonly values: Map<Text, Text> }
  claim every _, value in @values { characters.shows(value) }

// Pairs each column's name with its cell. Space around a cell is dropped, and a cell with nothing
// visible in it is a missing field.
pub fn Address.new(columns: [Text], cells: [Text]) -> Address {
  require columns.size == cells.size

  // Each value is from its own column, and no cell that shows anything is lost.
  claim every name, value in result.values {
    any index, column in columns { column == name and unicode.trim(cells[index]) == value }
  }

  claim every index, column in columns {
    if characters.shows(unicode.trim(cells[index])) { result.values.has(column) }
  }

  var values = Map<Text, Text>()
  for index, cell in cells {
    value = unicode.trim(cell)
    if not characters.is_invisible(value) { values[columns[index]] = value }
  }

  Address { values }
}

test "cells are trimmed, and invisible ones are missing" {
  address = Address(["a", "b", "c", "d"], ["\u{a0}Acme,  Inc., ", "", " \u{200b}", ","])
  expect address.values == Map.of_pairs([("a", "Acme,  Inc.,"), ("d", ",")])
}
