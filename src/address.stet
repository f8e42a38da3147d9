import unicode
import ./characters

// The fields that have values, by the `unicode.name_key` of their names.
pub type Address { pub readonly values: Map<Text, Text> }

// Pairs each column's name with its cell. Space around a cell is dropped, and a cell with nothing
// visible in it is a missing field.
pub fn Address.new(columns: [Text], cells: [Text]) -> Address {
  require columns.size == cells.size

  var values = Map<Text, Text>()
  for index, cell in cells {
    if not characters.is_invisible(cell) { values[columns[index]] = unicode.trim(cell) }
  }

  Address { values }
}

test "cells are trimmed, and invisible ones are missing" {
  address = Address(["a", "b", "c", "d"], ["\u{a0}Acme,  Inc., ", "", " \u{200b}", ","])
  expect address.values == Map.of_pairs([("a", "Acme,  Inc.,"), ("d", ",")])
}
