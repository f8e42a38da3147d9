import ./template_file

const templates_text = `
  country US, United-States
    max-width 10
    max-lines 2
    line {name}, {zip code}
  country FR
    max-width 10
    max-lines 2
    line {name} {cedex} {bp} {cedex}
  `

// Returns the labels and then the rejections, or else the fault that stops the run.
fn outcomes(text: Str) -> List<Text> {
  made = run(template_file.parse(templates_text), text) catch BadFile { line_number, message } {
    return ["{line_number}: stopped: {message}"]
  }

  labels: List<Text> =
    made.sheet.lines().filter_map(line => if line == "" { none } else { "{line}" })
  labels + made.rejections.map(one => "{one.line_number}: rejected: {one.reasons.join("; ")}")
}

test "names of columns and countries match whatever their case" {
  expect outcomes("\u{feff}Name, ZIP Code ,COUNTRY\r\n\"A, B\",1, us\r\nC,,united-states\r\n")
    == ["A, B, 1", "C"]
}

test "cells may be separated by commas, semicolons or tabs" {
  text = "\"name\"|\"zip code\"|country\nA|1|US".replace("|", each(",", ";", "\t"))
  expect outcomes(text) == ["A, 1"]
}

test "a comma in a column's name doesn't make it the separator" {
  text = "country|name|zip code|City, Country\nUS|A|1|Salem, USA".replace("|", each(";", "\t"))
  expect outcomes(text) == ["A, 1"]
}

test "a column that no template prints changes nothing, whatever it's called" {
  separator = each(",", ";", "\t")
  words = ["Country", "Name", "Notes"]
  name = [each(words), each(words), each(words)].join(each(", ", "; ", "\t"))
  cell = if name.contains(separator) { "\"{name}\"" } else { name }

  var header: List<Text> = ["country", "name", "zip code"], row: List<Text> = ["US", "A", "1"]
  at = each(0..=3)
  header.insert(at, cell)
  row.insert(at, cell)
  expect outcomes("{header.join(separator)}\n{row.join(separator)}") == ["A, 1"]
}

test "empty rows and columns that no template prints are ignored" {
  expect outcomes("name,zip code,country,note,,\n\n,,,,,\nA,1,US,\"x\ny\",,\nB,2,US,,,")
    == ["A, 1", "B, 2"]
  expect outcomes("name,zip code,country,note,,\n\n,,,,,\nA,1,,\"x\ny\",,\nB,2,,,,")
    == ["4: rejected: it has no country", "6: rejected: it has no country"]
  expect outcomes("country\n") == []
}

test "a bad row is rejected, and the rows after it are printed" {
  expect outcomes("name,zip code,country\nA,B,1,US\nA\nA,1,\nA,1,\"M\nars\"\n,,US\nA,1,US") == [
    "A, 1",
    "2: rejected: it has 4 cells, and the first row has 3",
    "3: rejected: it has 1 cell, and the first row has 3",
    "4: rejected: it has no country",
    "5: rejected: there's no template for the country \"M\u{fffd}ars\"",
    "7: rejected: it has no value that the template for US prints",
  ]
}

test "a field with no column stops the run, if its template is used" {
  expect outcomes("name,zip code,country\nA,1,US") == ["A, 1"]
  expect outcomes("name,zip code,country\nA,1,US\nB,2,FR\nC,3,US")
    == [`1: stopped: there's no column for {cedex}, {bp}, which the template for FR prints`]
}

test "a missing column is reported at the header's line" {
  expect outcomes("\n\nname,country\nA,US")
    == [`3: stopped: there's no column for {zip code}, which the template for US prints`]
}

test "a bad header or broken quoting stops the run" {
  expect outcomes(each("", "name,land\nA,US", "\"country")) == [
    "1: stopped: the first row has to be CSV that names the columns, with one named \"country\"",
  ]
  expect outcomes("country,Name,name") == ["1: stopped: two columns are named \"name\""]
  expect outcomes("name,zip code,country\n\"A,1,US\nB,2,US") == ["2: stopped: a quote isn't closed"]
}
