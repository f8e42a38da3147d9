import ./address { Address }
import ./template_file

// Fills a pattern whose fields are a, b and c, and breaks it wherever `statement` allows.
fn parts(source: Str, statement: Str, a: Str, b: Str = "", c: Str = "") -> List<Text> {
  text = "country XX\nmax-width 9\nmax-lines 9\nline {source}\n{statement}"
  template = template_file.parse(text)["xx"]
  line = layout.fill(template.patterns[0], Address(["a", "b", "c"], [a, b, c])) else return []
  stretches(line, template).map(stretch => stretch.text())
}

test "a break before a field drops the separator there, if there is one" {
  source = `{a}, {b} {c}`
  expect parts(source, "break before b", "El Paso", "TX", "79901") == ["El Paso", "TX 79901"]
  expect parts(source, "break before c", "El Paso", "", "79901") == ["El Paso", "79901"]
  expect parts(source, "break before b", "El Paso", "", "79901") == ["El Paso, 79901"]
  expect parts(`{a}{b}{c}`, "break before c", "東京都", "港区", "芝") == ["東京都港区", "芝"]
}

test "a group moves down whole, whichever of its fields is named" {
  source = each(`{a}[, Block {b}/{c}] END`, `{a}, [Block {b}/{c} ]END`)
  expect parts(source, "break before {each("b", "c", "b, c")}", "Elm St", "4", "2")
    == ["Elm St", "Block 4/2 END"]
  expect parts(`[{a} {b}] {c}`, "break before b", "1", "2", "3") == ["1 2 3"]
}

test "a break needs another field printed ahead of it" {
  source = `Attn: {a}, {b}`
  expect parts(source, "break before a, b", "Bo Li", "Sales") == ["Attn: Bo Li", "Sales"]
  expect parts(source, "break before a, b", "", "Sales") == ["Attn: Sales"]
  expect parts(`{a}, Attn: {b}`, "break before b", "Acme", "Bo") == ["Acme, Attn", "Bo"]
  expect parts(`{a}, [Attn: {b}]`, "break before b", "Acme", "Bo") == ["Acme", "Attn: Bo"]
}

test "a wrapped value breaks at each run of ordinary spaces, and nowhere else" {
  expect parts(`{a}`, "wrap a", "Smith,   Jones & Co.") == ["Smith,", "Jones", "&", "Co."]
  expect parts(`{a}`, "wrap a", "A-B\u{a0}C\u{3000}D E") == ["A-B\u{a0}C\u{3000}D", "E"]
  expect parts(`Care of {a} {b}`, "wrap a", "Bo Li", "of Acme") == ["Care of Bo", "Li of Acme"]
}

test "a run of spaces breaks only if something in its value shows on each side" {
  blank = each("\u{200b}", "\u{2800}", "\u{200b}  \u{a0} \u{2060}")
  expect parts(`{a}, {b}`, "wrap a", "Acme Co {blank}", "Sales") == ["Acme", "Co {blank}, Sales"]
  expect parts(`{a}, {b}`, "wrap b", "Acme", "{blank} Big Co") == ["Acme, {blank} Big", "Co"]
  expect parts(`{a}{b}{c}`, "wrap b", "A", "{blank} B {blank}", "C") == ["A{blank} B {blank}C"]
  expect parts(`{a} {b}`, "wrap b\nbreak before b", "A", "{blank} B C") == ["A", "{blank} B", "C"]
}

test "an invisible word in the middle of a value has a break on each side" {
  expect parts(`{a}`, "wrap a", "A \u{200b} B \u{200b}") == ["A", "\u{200b}", "B \u{200b}"]
}

test "a group with a wrapped value may break before it and inside it" {
  expect parts(`{a} [({b} {c})]`, "wrap b\nbreak before c", "Acme", "East Wing", "4 B")
    == ["Acme", "(East", "Wing 4 B)"]
}
