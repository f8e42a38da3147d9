import scan

// Fills a pattern whose fields are a, b and c.
fn filled(source: Str, a: Str, b: Str, c: Str = "") -> Text? {
  var input = scan.new(source)
  fill(pattern.parse(edit input), Address(["a", "b", "c"], [a, b, c])).map(line => line.text())
}

test "a missing field takes its separators with it" {
  source = `{a}, {b} {c}`
  expect filled(source, "Salem", "OR", "97301") == "Salem, OR 97301"
  expect filled(source, "", "OR", "97301") == "OR 97301"
  expect filled(source, "Salem", "", "97301") == "Salem, 97301"
  expect filled(source, "Salem", "OR", "") == "Salem, OR"
  expect filled(source, "Salem", "", "") == "Salem"
  expect filled(source, "", "OR", "") == "OR"
  expect filled(source, "", "", "97301") == "97301"
  expect filled(source, "", "", "") is none
}

test "where separators meet the strongest stays, and of equals the last" {
  expect filled(`{a}-{b} {c}`, "12345", "", "Salem") == "12345 Salem"
  expect filled(`{a} {b}-{c}`, "Salem", "", "6789") == "Salem 6789"
  expect filled(`{a} {b}, {c}`, "Salem", "", "USA") == "Salem, USA"
  expect filled(`{a}, {b} - {c}`, "Rua Augusta", "", "Centro") == "Rua Augusta - Centro"
  expect filled("\{a}\u{3000}\{b}-\{c}", "東京", "", "1") == "東京\u{3000}1"
  expect filled(`[{a}, ]{b}[ {c}]`, "Salem", "", "OR") == "Salem, OR"
}

test "separators between fields that are there are printed as written" {
  expect filled(`{a}  {b}{c}`, "Ottawa", "K1A", "0B1") == "Ottawa  K1A0B1"
}

test "punctuation in the data is left alone" {
  expect filled(`{a}, {b}, {c}`, ", Acme,, Inc.,", "", "- 5 -") == ", Acme,, Inc.,, - 5 -"
  expect filled(`{a}, {b}`, ",", "") == ","
  expect filled(`{a} {b}`, `{b} [x]`, "") == `{b} [x]`
}

test "a group needs all of its fields" {
  source = `{a}[, Block {b}/{c}]`
  expect filled(source, "Elm St", "4", "2") == "Elm St, Block 4/2"
  expect filled(source, "Elm St", "4", "") == "Elm St"
  expect filled(source, "Elm St", "", "2") == "Elm St"
  expect filled(source, "", "4", "2") == "Block 4/2"
}

test "a separator inside a group goes with it, even if its neighbors then touch" {
  expect filled(`{a}[ {b} ]{c}`, "12", "", "34") == "1234"
  expect filled(`{a}[ {b}] {c}`, "12", "", "34") == "12 34"
}

test "fixed text outside a group stays as long as its line has a value" {
  expect filled(`Attn: {a} {b}`, "", "Lee") == "Attn: Lee"
  expect filled(`Attn: {a} {b}`, "", "") is none
  expect filled(`{a}, {b}, CANADA`, "Ottawa", "") == "Ottawa, CANADA"
  expect filled(`CANADA`, "", "") == "CANADA"
}

test "a missing field doesn't leave its comma after a heading" {
  expect filled(`Attn: {a}, {b}`, "", "Sales") == "Attn: Sales"
  expect filled(`{a}, Attn: {b}, {c}`, "Acme", "", "Sales") == "Acme, Attn: Sales"
  expect filled(`收件人： {a}, {b}`, "", "销售部") == "收件人： 销售部"
}

// Without its comma, the second would name flat 5.
test "only fixed text with a colon is a heading" {
  expect filled(`{a}: {b}, {c}`, "Sales", "", "Salem") == "Sales, Salem"
  expect filled(`Flat {a}, {b}`, "", "5 Elm St") == "Flat, 5 Elm St"
  expect filled(`{a} {b}, {c}`, "Sales:", "", "Salem") == "Sales:, Salem"
}
