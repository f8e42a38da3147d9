import random
import ./address_file { BadFile }
import ./template_file

const templates_text = `
  country US, United-States
    max-width 10
    max-lines 2
    line {name}, {zip code}
  country FR
    max-width 10
    max-lines 2
    line {name} {cedex} {bp} {cedex}
  `

// Returns the labels and then the rejections, or else the fault that stops the run.
fn outcomes(text: Str) -> List<Text> {
  made = run(template_file.parse(templates_text), text) catch BadFile { line_number, message } {
    return ["{line_number}: stopped: {message}"]
  }

  labels: List<Text> =
    made.sheet.lines().filter_map(line => if line == "" { none } else { "{line}" })
  labels + made.rejections.map(one => "{one.line_number}: rejected: {one.reasons.join("; ")}")
}

test "names of columns and countries match whatever their case" {
  expect outcomes("\u{feff}Name, ZIP Code ,COUNTRY\r\n\"A, B\",1, us\r\nC,,united-states\r\n")
    == ["A, B, 1", "C"]
}

test "cells may be separated by commas, semicolons or tabs" {
  text = "\"name\"|\"zip code\"|country\nA|1|US".replace("|", each(",", ";", "\t"))
  expect outcomes(text) == ["A, 1"]
}

test "a comma in a column's name doesn't make it the separator" {
  text = "country|name|zip code|City, Country\nUS|A|1|Salem, USA".replace("|", each(";", "\t"))
  expect outcomes(text) == ["A, 1"]
}

test "a column that no template prints changes nothing, whatever it's called" {
  separator = each(",", ";", "\t")
  words = ["Country", "Name", "Notes"]
  name = [each(words), each(words), each(words)].join(each(", ", "; ", "\t"))
  cell = if name.contains(separator) { "\"{name}\"" } else { name }

  var header: List<Text> = ["country", "name", "zip code"], row: List<Text> = ["US", "A", "1"]
  at = each(0..=3)
  header.insert(at, cell)
  row.insert(at, cell)
  expect outcomes("{header.join(separator)}\n{row.join(separator)}") == ["A, 1"]
}

test "empty rows and columns that no template prints are ignored" {
  expect outcomes("name,zip code,country,note,,\n\n,,,,,\nA,1,US,\"x\ny\",,\nB,2,US,,,")
    == ["A, 1", "B, 2"]
  expect outcomes("name,zip code,country,note,,\n\n,,,,,\nA,1,,\"x\ny\",,\nB,2,,,,")
    == ["4: rejected: it has no country", "6: rejected: it has no country"]
  expect outcomes("country\n") == []
}

test "a bad row is rejected, and the rows after it are printed" {
  expect outcomes("name,zip code,country\nA,B,1,US\nA\nA,1,\nA,1,\"M\nars\"\n,,US\nA,1,US") == [
    "A, 1",
    "2: rejected: it has 4 cells, and the first row has 3",
    "3: rejected: it has 1 cell, and the first row has 3",
    "4: rejected: it has no country",
    "5: rejected: there's no template for the country \"M\u{fffd}ars\"",
    "7: rejected: it has no value that the template for US prints",
  ]
}

test "a field with no column stops the run, if its template is used" {
  expect outcomes("name,zip code,country\nA,1,US") == ["A, 1"]
  expect outcomes("name,zip code,country\nA,1,US\nB,2,FR\nC,3,US")
    == [`1: stopped: there's no column for {cedex}, {bp}, which the template for FR prints`]
}

test "a missing column is reported at the header's line" {
  expect outcomes("\n\nname,country\nA,US")
    == [`3: stopped: there's no column for {zip code}, which the template for US prints`]
}

test "a bad header or broken quoting stops the run" {
  expect outcomes(each("", "name,land\nA,US", "\"country")) == [
    "1: stopped: the first row has to be CSV that names the columns, with one named \"country\"",
  ]
  expect outcomes("country,Name,name") == ["1: stopped: two columns are named \"name\""]
  expect outcomes("name,zip code,country\n\"A,1,US\nB,2,US") == ["2: stopped: a quote isn't closed"]
}

// This counts the lines that a person typed, and not the rows that CSV makes of them.
test "wherever two quotes stray, each line gets its label or the run stops" {
  (separator, ending) = (each(",", ";", "\t"), each("\n", "\r\n"))
  (opened, closed) = (each(0..15), each(0..15))
  var cells: List<Text> = ["", "US", "A", "1", "", "", "US", "B", "2", "", "", "US", "C", "3", ""]
  cells[opened].insert(0, "\"")
  cells[closed].add("\"")

  lines = cells.chunks(5).map(row => row.join(separator)).join(ending)
  header = ["memo", "country", "name", "zip code", "note"].join(separator)
  found = outcomes(header + ending + lines)
  expect found.size == 3 or (found is [only] and only.contains("stopped"))
}

// A row as it's written in the file, with about as many cells as there are columns.
fn random_row(edit rng: random.Rng, separator: Str, columns: Int) -> Text {
  pieces: List<Str> = ["x", "\"\"", ",", ";", separator, separator, "\n", "\r\n"]
  cells = List.filled_by(columns + rng.below(3), _ => {
    size = rng.below(5)
    cell = List.filled_by(size, _ => pieces[rng.below(pieces.size)]).join("")
    if cell == "x" { cell } else { "\"{cell}\"" }
  })

  cells[min(1, cells.size - 1)..].join(separator)
}

test "a run stops at just the rows in which two lines could each be a whole row" {
  var rng = random.new(1), stopped = 0, passed = 0
  for _ in 0..3000 {
    columns = 1 + rng.below(5)
    separator = if columns == 1 { "," } else { [",", ";", "\t"][rng.below(3)] }
    before = "\n".repeat(rng.below(3))
    row = random_row(edit rng, separator, columns)
    header = ["country", "a", "b", "c", "d"][..columns].join(separator)
    found = outcomes("{header}\n{before}{row}\n")

    (lines, first) = (row.split_text("\n"), before.size + 2)
    if lines.count(line => line.count(separator) >= columns - 1) >= 2 {
      expect found is [only]
        and only.starts_with("{first}: stopped: lines {first} to {first + lines.size - 1} ")
      stopped += 1
    } else {
      expect not found.any(one => one.contains("stopped"))
      passed += Int(lines.size > 1)
    }
  }

  expect stopped > 500 and passed > 500
}

// Ways to write one name. The last two are only for a later row.
fn respelled(name: Str, way: Int) -> Text {
  ways: List<Text> = [
    "{name}",
    unicode.upper(name),
    " {unicode.nfd(name)}\u{a0}",
    "\"{name}\"",
    "\u{feff}{name}",
    "\u{feff}\u{feff} {name}",
  ]

  ways[way]
}

test "a later row stops the run just if it names columns, and not as the first row does" {
  first: List<Str> = ["name", "country", "zip code", "étage", ""]
  words = first + ["US", "countryside"]
  var rng = random.new(2), stopped = 0, repeated = 0, others = 0
  for _ in 0..4000 {
    // The first row, after up to three edits, or else any words at all.
    var later = copy first
    for _ in 0..rng.below(4) {
      (at, word) = (rng.below(later.size), words[rng.below(words.size)])
      match rng.below(4) {
        0 => later.swap(at, rng.below(later.size))
        1 => later.insert(at + rng.below(2), word)
        2 => _ = later.remove(at)
        else => later[at] = word
      }
    }

    if rng.below(4) == 0 { later = List.filled_by(3, _ => words[rng.below(words.size)]) }
    separator = [",", ";", "\t"][rng.below(3)]
    header = first.map(name => respelled(name, rng.below(4))).join(separator)
    row = later.map(name => respelled(name, rng.below(6))).join(separator)
    found = outcomes([header, "A,US,1,,", row, "B,US,2,,"].join("\n").replace(",", separator))

    has_other_name = later.any(name => name is "name" | "zip code" | "étage")
    if later.has("country") and has_other_name and later != first {
      expect found is [only]
        and only.starts_with("3: stopped: ")
        and only.contains("columns differ")
      stopped += 1
    } else if later == first {
      expect found is ["A, 1", "B, 2", last]
        and last.starts_with("3: rejected: there's no template")
      repeated += 1
    } else {
      expect found.has("A, 1") and found.has("B, 2")
      others += 1
    }
  }

  expect stopped > 500 and repeated > 500 and others > 500
}

test "a repeat of the first row is no different if both have a byte-order mark inside" {
  header = "country,name,zip code,\u{feff}note"
  expect outcomes("{header}\nUS,A,1,\n{header}")
    == ["A, 1", `3: rejected: there's no template for the country "country"`]
}
