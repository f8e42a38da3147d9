import ./explanation
import ./template_file

// Returns the label, or the reasons for rejecting it, for an address whose fields are a, b and c.
fn outcome(statements: [Str], a: Str, b: Str = "", c: Str = "") -> Text {
  template = template_file.parse("country XX\n{statements.join("\n")}")["xx"]
  make(template, Address(["a", "b", "c"], [a, b, c])).text() catch e {
    explanation.explain(e, template).join("\n")
  }
}

const small: List<Str> = ["max-width 6", "max-lines 2", `line {a}`, `line {b}`, `line {c}`]

test "a label may reach both limits, and a missing line doesn't count" {
  expect outcome(small, "123456", "", "abcdef") == "123456\nabcdef"
}

test "accents take no room, and wide characters take two columns" {
  expect outcome(small, "Zürich", "Zu\u{308}rich") == "Zürich\nZu\u{308}rich"
  expect outcome(small, "東京都") == "東京都"
  expect outcome(small, "東京都1").starts_with("line 1 is 7 columns wide")
}

test "everything that overflows is explained" {
  expect outcome(small, "1234567", "fits", "too wide") == """
    the label has 3 lines, and XX allows 2
        1234567
        fits
        --- no room below here ---
        too wide
    line 1 is 7 columns wide, and XX allows 6 (\{a} takes 7)
        1234567
              ^
    line 3 is 8 columns wide, and XX allows 6 (\{c} takes 8)
        too wide
              ^^
    """
}

test "one line too many is enough for a rejection" {
  expect outcome(small, "a", "b", "c").starts_with("the label has 3 lines, and XX allows 2\n")
}

test "a control character in a printed value is refused" {
  expect outcome(small, "a", "b\nc") == `in {b}, a line break can't be printed on a label`
  expect outcome(small, "a\tb") == `in {a}, a tab can't be printed on a label`
  expect outcome(small, "\u{202e}21")
    == `in {a}, the control character U+202E can't be printed on a label`
  expect outcome(["max-width 6", "max-lines 1", `line {a}`], "a", "b\nc") == "a"
}

test "a label of nothing but fixed text is refused" {
  expect outcome(["max-width 6", "max-lines 2", `line {a}`, "line USA"], "")
    == "it has no value that the template for XX prints"
}
