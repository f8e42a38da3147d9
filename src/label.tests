import ./explanation
import ./template_file

// Returns the label, or the reasons for rejecting it, for an address whose fields are a, b and c.
fn outcome(statements: [Str], a: Str, b: Str = "", c: Str = "") -> Text {
  template = template_file.parse("country XX\n{statements.join("\n")}")["xx"]
  make(template, Address(["a", "b", "c"], [a, b, c])).text() catch e {
    explanation.explain(e, template).join("\n")
  }
}

const small: List<Str> = ["max-width 6", "max-lines 2", `line {a}`, `line {b}`, `line {c}`]

test "a label may reach both limits, and a missing line doesn't count" {
  expect outcome(small, "123456", "", "abcdef") == "123456\nabcdef"
}

test "a cell that shows nothing leaves no blank line" {
  expect outcome(small, "a", each("\u{a0}", "\u{200b}", "\u{2800}", "\u{fff9}"), "c") == "a\nc"
}

test "accents take no room, and wide characters take two columns" {
  expect outcome(small, "Zürich", "Zu\u{308}rich") == "Zürich\nZu\u{308}rich"
  expect outcome(small, "東京都") == "東京都"
  expect outcome(small, "東京都1").starts_with("line 1 is 7 columns wide")
}

test "a vowel on both sides of its consonant takes two columns, however it's stored" {
  kolkata = each("\u{995}\u{9cb}লকাতা", "\u{995}\u{9c7}\u{9be}লকাতা")
  expect outcome(["max-width 7", "max-lines 1", `line {a}`], kolkata)
    .starts_with("line 1 is 8 columns wide")
}

test "everything that overflows is explained" {
  expect outcome(small, "1234567", "fits", "too wide") == """
    the label has 3 lines, and XX allows 2
        1234567
        fits
        --- no room below here ---
        too wide
    line 1 is 7 columns wide, and XX allows 6 (\{a} takes 7)
        1234567
              ^
    line 3 is 8 columns wide, and XX allows 6 (\{c} takes 8)
        too wide
              ^^
    """
}

test "one line too many is enough for a rejection" {
  expect outcome(small, "a", "b", "c").starts_with("the label has 3 lines, and XX allows 2\n")
}

test "a control character in a printed value is refused" {
  expect outcome(small, "a", "b\nc") == `in {b}, a line break can't be printed on a label`
  expect outcome(small, "a\tb") == `in {a}, a tab can't be printed on a label`
  expect outcome(small, "\u{202e}21")
    == `in {a}, the control character U+202E can't be printed on a label`
  expect outcome(["max-width 6", "max-lines 1", `line {a}`], "a", "b\nc") == "a"
}

test "each damaged field gets one reason, and hides no other" {
  damage = "the text is damaged: U+FFFD stands for a character that was lost"
  statements: List<Str> = [roomy, `line {b} {a}`, `line {b} {c}`, "require c"]
  expect outcome(statements, "\u{fffd}\tx", "\u{fffd}").lines() == [
    `{c} is required, but it's missing`,
    "in \{b}, {damage}",
    "in \{a}, {damage}",
    `in {a}, a tab can't be printed on a label`,
  ]
}

test "U+FFFD counts in the value as it was given, and not in the template" {
  start = "max-width 6\nmax-lines 2\nline \{a}\nline \u{fffd}"
  expect outcome([start, "abbreviate Straße to S\u{fffd}"], "Straße 1") == "S\u{fffd} 1\n\u{fffd}"
  expect outcome([start, "abbreviate Stra\u{fffd}e to Str"], "Stra\u{fffd}e 1").contains("damaged")
}

test "a label of nothing but fixed text is refused" {
  expect outcome(["max-width 6", "max-lines 2", `line {a}`, "line USA"], "")
    == "it has no value that the template for XX prints"
}

fn abbreviated(max_width: Int, a: Str, b: Str = "", c: Str = "") -> Text {
  statements = `
    max-lines 2
    line {a}, {b}
    line North {c}
    protect b
    abbreviate Boulevard to Blvd
    abbreviate North to N
    abbreviate Blvd to Bd in a
    `

  outcome([statements, "max-width {max_width}"], a, b, c)
}

test "abbreviations are tried in order, and only until the line fits" {
  expect abbreviated(15, "North Boulevard") == "North Boulevard"
  expect abbreviated(each(10..15), "North Boulevard") == "North Blvd"
  expect abbreviated(each(6..10), "North Boulevard") == "N Blvd"
  expect abbreviated(each(4..6), "North Boulevard") == "N Bd"
}

test "a line that fits is left alone while another is abbreviated" {
  expect abbreviated(11, "North Boulevard", c: "North") == "North Blvd\nNorth North"
}

test "fixed text and fields outside an abbreviation's list aren't abbreviated" {
  expect abbreviated(12, "", c: "North Boulevard") == "North N Blvd"
  expect abbreviated(11, "", c: "North Boulevard").starts_with("line 1 is 12 columns wide")
}

test "a protected field stays whole, even if that gets the address rejected" {
  expect abbreviated(8, "North", "North") == "N, North"
  expect abbreviated(7, "North", "North").lines() == [
    "line 1 is 8 columns wide after trying every abbreviation, and XX allows 7"
      + ` ({a} takes 1, {b} takes 5 and is protected)`,
    "    N, North",
    "           ^",
  ]
}

const roomy = "max-width 24\nmax-lines 4"

test "a protected field can't be left out with its group" {
  expect outcome([roomy, `line {a}`, `line [{b} {c}]`, "protect b"], "Eva Roth", "60327", "")
    == `{b} is protected, but it's left out with its group because {c} is missing`
}

test "a protected field has to be printed just once, and only if it has a value" {
  statements: List<Str> = [roomy, `line [{a} {b}]`, `line [{a} {c}]`, "line END", "protect a"]
  expect outcome(statements, "10115", "", "Mitte") == "10115 Mitte\nEND"
  expect outcome([roomy, `line {a}`, `line [{b} {c}]`, "protect b"], "Uta", "", "Berlin") == "Uta"
  expect outcome(statements + ["protect a"], "60327").lines() == [
    `{a} is protected, but it's left out with its group because {b}, {c} are missing`,
    "it has no value that the template for XX prints",
  ]
}

test "a field that's left out doesn't hide what overflowed" {
  expect outcome(["max-width 3", "max-lines 1", `line {a}[ {b} {c}]`, "protect b"], "Elms", "1")
      .lines()
    == [
      `{b} is protected, but it's left out with its group because {c} is missing`,
      `line 1 is 4 columns wide, and XX allows 3 ({a} takes 4)`,
      "    Elms",
      "       ^",
    ]
}

test "the reason names every required field that isn't on the label" {
  statements: List<Str> = [roomy, "require b, c", `line {a}`, `line {b} {c}`, "require c"]
  expect outcome(statements, "", "5 Elm St", "97301") == "5 Elm St 97301"
  expect outcome(statements, "Cy", "5 Elm St") == `{c} is required, but it's missing`
  expect outcome(statements, "Bo").lines()
    == [`{b} is required, but it's missing`, `{c} is required, but it's missing`]
}

test "a required field that's left out with its group isn't on the label" {
  statements: List<Str> = [roomy, `line {a}`, `line [{b} {c}]`, "require b"]
  expect outcome(statements, "Eva", "60327")
    == `{b} is required, but it's left out with its group because {c} is missing`
  expect outcome(statements, "Eva") == `{b} is required, but it's missing`
}

test "a field after if only has to have a value, and needn't be printed" {
  statements: List<Str> = [roomy, `line {a}[ {b}/{c}]`, "require b if c"]
  expect outcome(statements, "Elm St", "17", "4") == "Elm St 17/4"
  expect outcome(statements, "Elm St", each("", "17"), each("", "\u{200b}")) == "Elm St"
  expect outcome(statements, "Elm St", "", "4")
    == `{c} has a value, so {b} is required, but it's missing`
}

test "a required field may be abbreviated" {
  statements = "max-width 4\nmax-lines 1\nrequire a\nabbreviate North to N"
  expect outcome([statements, `line {a}`], "North Rd") == "N Rd"
}

// The outcome for a label whose lines are `{a}, {b}` and `{c}`, where a is wrapped.
fn wrapped(max_width: Int, statements: [Str], a: Str, b: Str = "", c: Str = "") -> Text {
  start = "max-width {max_width}\nmax-lines 3\nwrap a\nline \{a}, \{b}\nline \{c}"
  outcome([start, statements.join("\n")], a, b, c)
}

test "a phrase is abbreviated across what would be a break, and a short form may wrap" {
  expect wrapped(9, [`abbreviate "am Main" to a.M.`], "Offenbach am Main Ost")
    == "Offenbach\na.M. Ost"
  expect wrapped(6, [`abbreviate Postfiliale to "P Fil."`], "Alte Postfiliale") == "Alte P\nFil."
}

test "a line may fit before an abbreviation that takes its spaces away" {
  expect wrapped(4, [`abbreviate "Post Box" to POBox`], "Post Box") == "Post\nBox"
}

test "no break leaves a line that shows nothing" {
  blank = each("\u{a0}", "\u{200b}", "\u{2800}")
  expect wrapped(5, [], "ab cd {blank} efghi") == "ab\ncd {blank}\nefghi"
}

test "an address is rejected if it could only fit with nothing showing beside a separator" {
  expect wrapped(9, [], "Acme \u{200b}", "Billing").starts_with("line 1 is 14 columns wide")
  expect wrapped(7, ["wrap b"], "Acme", "\u{200b} Billing").starts_with("line 1 is 14 columns wide")
}

test "a protected value moves down whole" {
  expect wrapped(12, ["protect b", "break before b"], "London", "SW1A 1AA") == "London\nSW1A 1AA"
}

test "a label that's too long once it's broken is shown as broken" {
  expect wrapped(8, [], "Harbor Dental Group", c: "5 Elm St") == """
    the label has 4 lines, and XX allows 3
        Harbor
        Dental
        Group
        --- no room below here ---
        5 Elm St
    """
}

test "each stretch that's too wide is shown, abbreviated, under its line's number as broken" {
  statements: List<Str> = [
    "max-width 8\nmax-lines 9\nwrap a, c\nprotect b\nabbreviate *straße to str.",
    `line {c}`,
    `line {a} {b}`,
  ]
  expect outcome(statements, "Hauptstraße am Tor", "60327", "Eva Marie") == """
    line 3 is too wide wherever it's broken after trying every abbreviation, and XX allows 8
      this stretch is 9 columns wide (\{a} takes 9)
        Hauptstr.
                ^
      this stretch is 9 columns wide (\{a} takes 3, \{b} takes 5 and is protected)
        Tor 60327
                ^
    """
}

test "a line with nowhere to break is explained as if the template allowed no breaks" {
  expect wrapped(6, ["break before b"], "1234567") == outcome(small, "1234567")
}

test "a line that could only fit by leaving a blank one is shown whole" {
  expect wrapped(5, [], "abcde \u{a0} fghij").lines() == [
    `line 1 is 13 columns wide, and XX allows 5 ({a} takes 13)`,
    "    abcde \u{a0} fghij",
    "         ^^^^^^^^",
  ]
}

test "a line may fit though a part of it doesn't, if two fields share an emoji" {
  statements: List<Str> = ["max-width 3\nmax-lines 2\nwrap b\nbreak before b", `line {a}{b}`]
  (runner, rest) = ("\u{1f3c3}", "\u{1f3fd}\u{200d}\u{2640}\u{fe0f}")
  expect outcome(statements, runner, "{rest} abc") == "{runner}{rest}\nabc"
}

// The outcome for a label whose lines are `{a} {b}` in capitals, and `{c}`.
fn in_capitals(max_width: Int, statements: [Str], a: Str, b: Str = "", c: Str = "") -> Text {
  start = "max-width {max_width}\nmax-lines 3\ncaps-line \{a} \{b}\nline \{c}"
  outcome([start, statements.join("\n")], a, b, c)
}

test "a caps-line is measured in capitals" {
  expect in_capitals(7, [], "Gießen", c: "Gießen") == "GIESSEN\nGießen"
  expect in_capitals(6, [], "Gießen", c: "Gießen").lines()
    == [`line 1 is 7 columns wide, and XX allows 6 ({a} takes 7)`, "    GIESSEN", "          ^"]
}

test "a line that only its capitals make too wide is abbreviated, or else broken" {
  expect in_capitals(13, ["abbreviate *straße to str."], "Hauptstraße", "5") == "HAUPTSTR. 5"
  expect in_capitals(13, ["break before b"], "Hauptstraße", "5") == "HAUPTSTRASSE\n5"
  expect in_capitals(9, ["wrap a"], "Am Fuß Ab Groß") == "AM FUSS\nAB GROSS"
}

test "each abbreviation is matched before the capitals, on one line or several" {
  rules: List<Str> = ["abbreviate Landstraße to Lstraße", "abbreviate *straße to str.", "wrap a"]
  expect in_capitals(5, rules, "Landstraße") == "LSTR."
  expect in_capitals(5, rules, "Alte Landstraße") == "ALTE\nLSTR."
  expect in_capitals(6, ["abbreviate Strasse to Str."], "Straße").contains("\n    STRASSE\n")
}

test "a protected value on a caps-line stays as it was given, and is measured so" {
  expect in_capitals(15, ["protect b"], "London", "sw1a 1aa") == "LONDON sw1a 1aa"
  expect in_capitals(8, ["protect b"], "Eva", "Groß") == "EVA Groß"
  expect in_capitals(4, ["protect b", "break before b"], "Eva", "Groß") == "EVA\nGroß"
}

test "every reason that shows a caps-line shows it in capitals" {
  expect in_capitals(4, ["wrap a"], "ab cde fgh", c: "ij")
    .ends_with("\n    AB\n    CDE\n    FGH\n    --- no room below here ---\n    ij")
  expect in_capitals(4, ["wrap a"], "Am Groß").lines()[1..]
    == [`  this stretch is 5 columns wide ({a} takes 5)`, "    GROSS", "        ^"]
}
