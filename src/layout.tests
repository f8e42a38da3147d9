import scan

// Fills a pattern whose fields are a, b and c.
fn filled(source: Str, a: Str, b: Str, c: Str = "") -> Text? {
  var input = scan.new(source)
  fill(pattern.parse(edit input), Address(["a", "b", "c"], [a, b, c])).map(line => line.text())
}

test "a missing field takes its separators with it" {
  source = `{a}, {b} {c}`
  expect filled(source, "Salem", "OR", "97301") == "Salem, OR 97301"
  expect filled(source, "", "OR", "97301") == "OR 97301"
  expect filled(source, "Salem", "", "97301") == "Salem, 97301"
  expect filled(source, "Salem", "OR", "") == "Salem, OR"
  expect filled(source, "Salem", "", "") == "Salem"
  expect filled(source, "", "OR", "") == "OR"
  expect filled(source, "", "", "97301") == "97301"
  expect filled(source, "", "", "") is none
}

test "where separators meet the strongest stays, and of equals the last" {
  expect filled(`{a}-{b} {c}`, "12345", "", "Salem") == "12345 Salem"
  expect filled(`{a} {b}-{c}`, "Salem", "", "6789") == "Salem 6789"
  expect filled(`{a} {b}, {c}`, "Salem", "", "USA") == "Salem, USA"
  expect filled(`{a}, {b} - {c}`, "Rua Augusta", "", "Centro") == "Rua Augusta - Centro"
  expect filled("\{a}\u{3000}\{b}-\{c}", "東京", "", "1") == "東京\u{3000}1"
  expect filled(`[{a}, ]{b}[ {c}]`, "Salem", "", "OR") == "Salem, OR"
}

test "separators between fields that are there are printed as written" {
  expect filled(`{a}  {b}{c}`, "Ottawa", "K1A", "0B1") == "Ottawa  K1A0B1"
}

test "punctuation in the data is left alone" {
  expect filled(`{a}, {b}, {c}`, ", Acme,, Inc.,", "", "- 5 -") == ", Acme,, Inc.,, - 5 -"
  expect filled(`{a}, {b}`, ",", "") == ","
  expect filled(`{a} {b}`, `{b} [x]`, "") == `{b} [x]`
}

test "a group needs all of its fields" {
  source = `{a}[, Block {b}/{c}]`
  expect filled(source, "Elm St", "4", "2") == "Elm St, Block 4/2"
  expect filled(source, "Elm St", "4", "") == "Elm St"
  expect filled(source, "Elm St", "", "2") == "Elm St"
  expect filled(source, "", "4", "2") == "Block 4/2"
}

test "a separator inside a group goes with it, even if its neighbors then touch" {
  expect filled(each(`{a}[ {b}]{c}`, `{a}[{b} ]{c}`), "12", "", "34") == "1234"
  expect filled(`{a}[ {b}] {c}`, "12", "", "34") == "12 34"
}

test "fixed text outside a group stays as long as its line has a value" {
  expect filled(`Attn: {a} {b}`, "", "Lee") == "Attn: Lee"
  expect filled(`Attn: {a} {b}`, "", "") is none
  expect filled(`{a}, {b}, CANADA`, "Ottawa", "") == "Ottawa, CANADA"
  expect filled(`CANADA`, "", "") == "CANADA"
}

test "a missing field doesn't leave its comma after a heading" {
  expect filled(`Attn: {a}, {b}`, "", "Sales") == "Attn: Sales"
  expect filled(`{a}, Attn: {b}, {c}`, "Acme", "", "Sales") == "Acme, Attn: Sales"
  expect filled(`收件人： {a}, {b}`, "", "销售部") == "收件人： 销售部"
}

// Without its comma, the second would name flat 5.
test "only fixed text with a colon is a heading" {
  expect filled(`{a}: {b}, {c}`, "Sales", "", "Salem") == "Sales, Salem"
  expect filled(`Flat {a}, {b}`, "", "5 Elm St") == "Flat, 5 Elm St"
  expect filled(`{a} {b}, {c}`, "Sales:", "", "Salem") == "Sales:, Salem"
}

// What's written between the fields of two groups, by where its comma is.
table Gap  | text: Str {
  between  | "], ["
  in_left  | ", ]["
  in_right | "][, "
}

test "fields that a pattern keeps apart stay apart, whichever are missing" {
  gaps = [each(Gap.all), each(Gap.all), each(Gap.all), each(Gap.all)]
  source = "[\{a}{gaps[0].text}\{b}{gaps[1].text}\{c}{gaps[2].text}Apt \{d}{gaps[3].text}\{e}]"
  var input = scan.new(source)
  parsed = pattern.parse(edit input) catch _ {
    // A pattern may be refused only if one group would take both of its commas with it.
    expect [0, 1, 2].any(at => gaps[at] is :in_right and gaps[at + 1] is :in_left)
    return
  }

  for present in 0..32 {
    cells: List<Text> = List.filled_by(5, at => if (present >> at) % 2 == 1 { "{at}" } else { "" })
    line = fill(parsed, Address(["a", "b", "c", "d", "e"], cells)) else continue
    expect line.text().replace("Apt ", "") == cells.filter(cell => cell != "").join(", ")
  }
}
