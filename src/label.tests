import ./explanation
import ./template_file

// Returns the label, or the reasons for rejecting it, for an address whose fields are a, b and c.
fn outcome(
  max_width: Int,
  max_lines: Int,
  statements: [Str],
  a: Str,
  b: Str = "",
  c: Str = "",
) -> Text {
  text = "country XX\nmax-width {max_width}\nmax-lines {max_lines}\n{statements.join("\n")}"
  template = template_file.parse(text)["xx"]
  make(template, Address(["a", "b", "c"], [a, b, c])).text() catch e {
    explanation.explain(e, template).join("\n")
  }
}

// Statements that several tests begin with.
const three_lines = "line \{a}\nline \{b}\nline \{c}"
const wrapped = "wrap a\nline \{a}, \{b}\nline \{c}"
const in_capitals = "caps-line \{a} \{b}\nline \{c}"
const abbreviated = `
  line {a}, {b}
  line North {c}
  protect b
  abbreviate Boulevard to Blvd
  abbreviate North to N
  abbreviate Blvd to Bd in a
  `

// ## Limits and width

test "a label may reach both limits, and a missing line doesn't count" {
  expect outcome(6, 2, [three_lines], "123456", "", "abcdef") == "123456\nabcdef"
}

test "accents take no room, and wide characters take two columns" {
  expect outcome(6, 2, [three_lines], "Zürich", "Zu\u{308}rich") == "Zürich\nZu\u{308}rich"
  expect outcome(6, 2, [three_lines], "東京都") == "東京都"
  expect outcome(6, 2, [three_lines], "東京都1").starts_with("line 1 is 7 columns wide")
}

test "a vowel on both sides of its consonant takes two columns, however it's stored" {
  kolkata = each("\u{995}\u{9cb}লকাতা", "\u{995}\u{9c7}\u{9be}লকাতা")
  expect outcome(7, 1, [`line {a}`], kolkata).starts_with("line 1 is 8 columns wide")
}

test "everything that overflows is explained" {
  expect outcome(6, 2, [three_lines], "1234567", "fits", "too wide") == """
    the label has 3 lines, and XX allows 2
        1234567
        fits
        --- no room below here ---
        too wide
    line 1 is 7 columns wide, and XX allows 6 (\{a} takes 7)
        1234567
              ^
    line 3 is 8 columns wide, and XX allows 6 (\{c} takes 8)
        too wide
              ^^
    """
}

test "one line too many is enough for a rejection" {
  expect outcome(6, 2, [three_lines], "a", "b", "c")
    .starts_with("the label has 3 lines, and XX allows 2\n")
}

// ## Nothing to print

test "a cell that shows nothing leaves no blank line" {
  expect outcome(6, 2, [three_lines], "a", each("\u{a0}", "\u{200b}", "\u{2800}", "\u{fff9}"), "c")
    == "a\nc"
}

test "a label of nothing but fixed text is refused" {
  expect outcome(6, 2, [`line {a}`, "line USA"], "")
    == "it has no value that the template for XX prints"
}

// ## Unprintable and damaged text

test "a control character in a printed value is refused" {
  expect outcome(6, 2, [three_lines], "a", "b\nc")
    == `in {b}, a line break can't be printed on a label`
  expect outcome(6, 2, [three_lines], "a\tb") == `in {a}, a tab can't be printed on a label`
  expect outcome(6, 2, [three_lines], "\u{202e}21")
    == `in {a}, the control character U+202E can't be printed on a label`
  expect outcome(6, 1, [`line {a}`], "a", "b\nc") == "a"
}

test "each damaged field gets one reason, and hides no other" {
  damage = "the text is damaged: U+FFFD stands for a character that was lost"
  statements: List<Str> = [`line {b} {a}`, `line {b} {c}`, "require c"]
  expect outcome(24, 4, statements, "\u{fffd}\tx", "\u{fffd}").lines() == [
    `{c} is required, but it's missing`,
    "in \{b}, {damage}",
    "in \{a}, {damage}",
    `in {a}, a tab can't be printed on a label`,
  ]
}

test "U+FFFD counts in the value as it was given, and not in the template" {
  lines = "line \{a}\nline \u{fffd}"
  expect outcome(6, 2, [lines, "abbreviate Straße to S\u{fffd}"], "Straße 1")
    == "S\u{fffd} 1\n\u{fffd}"
  expect outcome(6, 2, [lines, "abbreviate Stra\u{fffd}e to Str"], "Stra\u{fffd}e 1")
    .contains("damaged")
}

// ## Abbreviations

test "abbreviations are tried in order, and only until the line fits" {
  expect outcome(15, 2, [abbreviated], "North Boulevard") == "North Boulevard"
  expect outcome(each(10..15), 2, [abbreviated], "North Boulevard") == "North Blvd"
  expect outcome(each(6..10), 2, [abbreviated], "North Boulevard") == "N Blvd"
  expect outcome(each(4..6), 2, [abbreviated], "North Boulevard") == "N Bd"
}

test "a line that fits is left alone while another is abbreviated" {
  expect outcome(11, 2, [abbreviated], "North Boulevard", c: "North") == "North Blvd\nNorth North"
}

test "fixed text and fields outside an abbreviation's list aren't abbreviated" {
  expect outcome(12, 2, [abbreviated], "", c: "North Boulevard") == "North N Blvd"
  expect outcome(11, 2, [abbreviated], "", c: "North Boulevard")
    .starts_with("line 1 is 12 columns wide")
}

// ## Protected fields

test "a protected field stays whole, even if that gets the address rejected" {
  expect outcome(8, 2, [abbreviated], "North", "North") == "N, North"
  expect outcome(7, 2, [abbreviated], "North", "North").lines() == [
    "line 1 is 8 columns wide after trying every abbreviation, and XX allows 7"
      + ` ({a} takes 1, {b} takes 5 and is protected)`,
    "    N, North",
    "           ^",
  ]
}

test "a protected value moves down whole" {
  expect outcome(12, 3, [wrapped, "protect b", "break before b"], "London", "SW1A 1AA")
    == "London\nSW1A 1AA"
}

test "a protected field can't be left out with its group" {
  expect outcome(24, 4, [`line {a}`, `line [{b} {c}]`, "protect b"], "Eva Roth", "60327", "")
    == `{b} is protected, but it's left out with its group because {c} is missing`
}

test "a protected field has to be printed just once, and only if it has a value" {
  statements: List<Str> = [`line [{a} {b}]`, `line [{a} {c}]`, "line END", "protect a"]
  expect outcome(24, 4, statements, "10115", "", "Mitte") == "10115 Mitte\nEND"
  expect outcome(24, 4, [`line {a}`, `line [{b} {c}]`, "protect b"], "Uta", "", "Berlin") == "Uta"
  expect outcome(24, 4, statements + ["protect a"], "60327").lines() == [
    `{a} is protected, but it's left out with its group because {b}, {c} are missing`,
    "it has no value that the template for XX prints",
  ]
}

test "a field that's left out doesn't hide what overflowed" {
  expect outcome(3, 1, [`line {a}[ {b} {c}]`, "protect b"], "Elms", "1").lines() == [
    `{b} is protected, but it's left out with its group because {c} is missing`,
    `line 1 is 4 columns wide, and XX allows 3 ({a} takes 4)`,
    "    Elms",
    "       ^",
  ]
}

// ## Required fields

test "the reason names every required field that isn't on the label" {
  statements: List<Str> = ["require b, c", `line {a}`, `line {b} {c}`, "require c"]
  expect outcome(24, 4, statements, "", "5 Elm St", "97301") == "5 Elm St 97301"
  expect outcome(24, 4, statements, "Cy", "5 Elm St") == `{c} is required, but it's missing`
  expect outcome(24, 4, statements, "Bo").lines()
    == [`{b} is required, but it's missing`, `{c} is required, but it's missing`]
}

test "a required field that's left out with its group isn't on the label" {
  statements: List<Str> = [`line {a}`, `line [{b} {c}]`, "require b"]
  expect outcome(24, 4, statements, "Eva", "60327")
    == `{b} is required, but it's left out with its group because {c} is missing`
  expect outcome(24, 4, statements, "Eva") == `{b} is required, but it's missing`
}

test "a field after if only has to have a value, and needn't be printed" {
  statements: List<Str> = [`line {a}[ {b}/{c}]`, "require b if c"]
  expect outcome(24, 4, statements, "Elm St", "17", "4") == "Elm St 17/4"
  expect outcome(24, 4, statements, "Elm St", each("", "17"), each("", "\u{200b}")) == "Elm St"
  expect outcome(24, 4, statements, "Elm St", "", "4")
    == `{c} has a value, so {b} is required, but it's missing`
}

test "a required field may be abbreviated" {
  expect outcome(4, 1, ["require a", "abbreviate North to N", `line {a}`], "North Rd") == "N Rd"
}

// ## Breaks

test "a phrase is abbreviated across what would be a break, and a short form may wrap" {
  expect outcome(9, 3, [wrapped, `abbreviate "am Main" to a.M.`], "Offenbach am Main Ost")
    == "Offenbach\na.M. Ost"
  expect outcome(6, 3, [wrapped, `abbreviate Postfiliale to "P Fil."`], "Alte Postfiliale")
    == "Alte P\nFil."
}

test "a line may fit before an abbreviation that takes its spaces away" {
  expect outcome(4, 3, [wrapped, `abbreviate "Post Box" to POBox`], "Post Box") == "Post\nBox"
}

test "no break leaves a line that shows nothing" {
  blank = each("\u{a0}", "\u{200b}", "\u{2800}")
  expect outcome(5, 3, [wrapped], "ab cd {blank} efghi") == "ab\ncd {blank}\nefghi"
}

test "an address is rejected if it could only fit with nothing showing beside a separator" {
  expect outcome(9, 3, [wrapped], "Acme \u{200b}", "Billing")
    .starts_with("line 1 is 14 columns wide")
  expect outcome(7, 3, [wrapped, "wrap b"], "Acme", "\u{200b} Billing")
    .starts_with("line 1 is 14 columns wide")
}

test "a label that's too long once it's broken is shown as broken" {
  expect outcome(8, 3, [wrapped], "Harbor Dental Group", c: "5 Elm St") == """
    the label has 4 lines, and XX allows 3
        Harbor
        Dental
        Group
        --- no room below here ---
        5 Elm St
    """
}

test "each stretch that's too wide is shown, abbreviated, under its line's number as broken" {
  statements: List<Str> = [
    "wrap a, c",
    "protect b",
    "abbreviate *straße to str.",
    `line {c}`,
    `line {a} {b}`,
  ]
  expect outcome(8, 9, statements, "Hauptstraße am Tor", "60327", "Eva Marie") == """
    line 3 is too wide wherever it's broken after trying every abbreviation, and XX allows 8
      this stretch is 9 columns wide (\{a} takes 9)
        Hauptstr.
                ^
      this stretch is 9 columns wide (\{a} takes 3, \{b} takes 5 and is protected)
        Tor 60327
                ^
    """
}

test "a line with nowhere to break is explained as if the template allowed no breaks" {
  expect outcome(6, 3, [wrapped, "break before b"], "1234567")
    == outcome(6, 2, [three_lines], "1234567")
}

test "a line that could only fit by leaving a blank one is shown whole" {
  expect outcome(5, 3, [wrapped], "abcde \u{a0} fghij").lines() == [
    `line 1 is 13 columns wide, and XX allows 5 ({a} takes 13)`,
    "    abcde \u{a0} fghij",
    "         ^^^^^^^^",
  ]
}

test "a line may fit though a part of it doesn't, if two fields share an emoji" {
  statements: List<Str> = ["wrap b", "break before b", `line {a}{b}`]
  (runner, rest) = ("\u{1f3c3}", "\u{1f3fd}\u{200d}\u{2640}\u{fe0f}")
  expect outcome(3, 2, statements, runner, "{rest} abc") == "{runner}{rest}\nabc"
}

// ## Capitals

test "a caps-line is measured in capitals" {
  expect outcome(7, 3, [in_capitals], "Gießen", c: "Gießen") == "GIESSEN\nGießen"
  expect outcome(6, 3, [in_capitals], "Gießen", c: "Gießen").lines()
    == [`line 1 is 7 columns wide, and XX allows 6 ({a} takes 7)`, "    GIESSEN", "          ^"]
}

test "a line that only its capitals make too wide is abbreviated, or else broken" {
  expect outcome(13, 3, [in_capitals, "abbreviate *straße to str."], "Hauptstraße", "5")
    == "HAUPTSTR. 5"
  expect outcome(13, 3, [in_capitals, "break before b"], "Hauptstraße", "5") == "HAUPTSTRASSE\n5"
  expect outcome(9, 3, [in_capitals, "wrap a"], "Am Fuß Ab Groß") == "AM FUSS\nAB GROSS"
}

test "each abbreviation is matched before the capitals, on one line or several" {
  statements: List<Str> = [
    in_capitals,
    "abbreviate Landstraße to Lstraße",
    "abbreviate *straße to str.",
    "wrap a",
  ]
  expect outcome(5, 3, statements, "Landstraße") == "LSTR."
  expect outcome(5, 3, statements, "Alte Landstraße") == "ALTE\nLSTR."
  expect outcome(6, 3, [in_capitals, "abbreviate Strasse to Str."], "Straße")
    .contains("\n    STRASSE\n")
}

test "a protected value on a caps-line stays as it was given, and is measured so" {
  expect outcome(15, 3, [in_capitals, "protect b"], "London", "sw1a 1aa") == "LONDON sw1a 1aa"
  expect outcome(8, 3, [in_capitals, "protect b"], "Eva", "Groß") == "EVA Groß"
  expect outcome(4, 3, [in_capitals, "protect b", "break before b"], "Eva", "Groß") == "EVA\nGroß"
}

test "every reason that shows a caps-line shows it in capitals" {
  expect outcome(4, 3, [in_capitals, "wrap a"], "ab cde fgh", c: "ij")
    .ends_with("\n    AB\n    CDE\n    FGH\n    --- no room below here ---\n    ij")
  expect outcome(4, 3, [in_capitals, "wrap a"], "Am Groß").lines()[1..]
    == [`  this stretch is 5 columns wide ({a} takes 5)`, "    GROSS", "        ^"]
}
