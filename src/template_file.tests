const start = "country US\nmax-width 20\nmax-lines 3\nline \{name}\n"

// Returns the line number and the message of each fault.
fn faults(text: Str) -> List<Text> {
  _ = parse(text) catch e {
    return e.faults.map(fault => "{fault.line_number}: {fault.message}")
  }

  []
}

test "each template is found under every name of its country" {
  templates = parse("""
    # A comment
    country US, "United States"
      max-width 30
      max-lines 4
      line \{name}

      line \{city} \{zip}
    country Österreich
    \tline\t\{name}\r
    \tmax-lines 2
    \tmax-width 12
    """)

  expect templates.keys() == ["us", "united states", unicode.name_key("ÖSTERREICH")]
  us = templates["united states"]
  expect (us.country, us.max_width, us.max_lines) == ("US", 30, 4)
  expect us.fields() == ["name", "city", "zip"]
  expect templates[unicode.name_key("österreich")].max_width == 12
}

test "every line that can't be parsed is reported" {
  expect faults("country\nwidth 3\nline \{a\ncountry \"US\nline a\u{1b}b") == [
    "1: expected a country's name or code",
    "2: \"width\" isn't a statement. Use country, max-width, max-lines, line, caps-line,"
      + " break before, wrap, protect, require or abbreviate",
    `3: this { has no } to close it`,
    "4: this quote isn't closed",
    "5: the control character U+001B can't be printed on a label",
  ]
}

test "nothing may follow a statement" {
  expect faults("country US # home") == ["1: a comment needs a line of its own"]
  expect faults("country United States")
    == ["1: expected the end of the line. Put commas in a list, and quotes on a phrase"]
}

test "a # after a pattern is text, and a line that can't fit is no fault" {
  expect parse(start + "line GERMANY # in capitals")["us"].patterns[1].groups[0].pieces
    == [:fixed("GERMANY # in capitals")]
}

test "a statement can't hide in a comment" {
  expect faults(start + "# Note{each("\r", "\u{b}", "\u{85}", "\u{2028}")}protect name")
    == ["5: this comment has an unusual line break in it. Type it again"]
  expect faults(start + "# A tab\t, a direction mark \u{200f} and a last CR\r\r\n") == []
}

test "a limit is a whole number, 1 or more" {
  expect faults("max-width {each("", "0", "-3", "2.5", "wide")}")
    == ["1: expected a whole number, 1 or more"]
  expect faults("max-lines 99999999999999999999") == ["1: this number is too large"]
}

test "a file begins with a country" {
  expect faults(each("", "# nothing", "max-width 3"))
    == ["1: a template has to begin with its country, as in: country US"]
}

test "a template needs both limits and a field" {
  expect faults("country A\ncountry B\nmax-width 9\ncountry C\nmax-width 9\nmax-lines 9\nline C")
    == [
      "1: this template needs a limit on its width, as in: max-width 35",
      "2: this template needs a limit on its lines, as in: max-lines 5",
      `4: this template needs a line with a field, as in: line {name}`,
    ]
}

test "a limit or a country can't be given twice" {
  expect faults(start + "max-width 9") == ["5: max-width is already set"]
  expect faults(start + "max-lines 9") == ["5: max-lines is already set"]
  expect faults(start + start.replace("US", "us")) == ["5: \"us\" already has a template"]
}

test "protected fields and abbreviations are kept in order" {
  template = parse(
    start + `
      protect ZIP
      abbreviate "Post Office" to PO in street, Name
      abbreviate in to i
      line {street} {zip} {postal town}
      protect "postal town"
      `
  )["us"]

  expect template.protected == ["zip", "postal town"]
  expect template.fallbacks.map(fallback => fallback.fields) == [["street", "name"], []]
  expect template.fallbacks.map(fallback => fallback.abbreviation.apply("in Post Office"))
    == ["in PO", "i Post Office"]
}

test "a faulty abbreviation is explained" {
  expect faults("abbreviate {each("Post Office to PO", "Street", "Street toSt")}")
    == [`1: expected "to", as in: abbreviate "Post Office" to PO`]
  expect faults(`abbreviate Street to ""`) == ["1: expected the abbreviation"]
  expect faults("abbreviate Street to St in") == ["1: expected a field's name"]
  expect faults("abbreviate St to Street")
    == ["1: the abbreviation has to be narrower than what it replaces"]
}

test "a field that's named has to be printed, and can't be both protected and abbreviated" {
  expect faults(start + each("protect name, nam", "abbreviate Street to St in nam"))
    == [`5: no line of this template prints a field named "nam"`]
  expect faults(start + "abbreviate Street to St in name\nprotect name")
    == [`5: "name" is protected, so it can't be abbreviated`]
}

test "a fault is shown with a caret under it" {
  text = "country JP\n\tline 東京 \{city"
  description = {
    _ = parse(text)
    ""
  } catch e {
    e.describe("asia.labels", text)
  }

  expect description == """
    asia.labels:2: this \{ has no } to close it
        line 東京 \{city
                  ^
    """
}

test "a name after a missing comma isn't ignored" {
  stated = each("protect name zip", "abbreviate Street to St in name zip", "max-width 3 5")
  expect faults(stated)
    == ["1: expected the end of the line. Put commas in a list, and quotes on a phrase"]
}

test "every name in a list is checked" {
  expect faults(start + each("protect nam, name", "abbreviate Street to St in nam, name"))
    == [`5: no line of this template prints a field named "nam"`]
  expect faults(start + start.replace("US", "USA, us")) == ["5: \"us\" already has a template"]
}

test "a fault in a late template is reported" {
  sound = ["A", "B", "C"].map(country => start.replace("US", country)).join("")
  expect faults(sound + start + "protect zip")
    == [`17: no line of this template prints a field named "zip"`]
}

test "space inside the quotes around a phrase is dropped" {
  template = parse(start + `abbreviate " North " to " N "`)["us"]
  expect template.fallbacks[0].abbreviation.apply("North Rd") == "N Rd"
}

test "requirements may be anywhere in a template, and protect nothing" {
  template = parse(`
    country US
    require Name, "postal town"
    max-width 20
    max-lines 3
    line {name} {postal town} {unit} {if}
    require "if", name if UNIT
    abbreviate Street to St in name
    `)["us"]

  expect template.requirements.map(one => (one.field, one.condition))
    == [("name", none), ("postal town", none), ("if", "unit"), ("name", "unit")]
  expect template.protected == []
}

test "a faulty requirement is explained" {
  expect faults(each("require", "require name,")) == ["1: expected a field's name"]
  expect faults(each("require if", "require if unit")) == [`1: expected a field's name before "if"`]
  expect faults("require name if") == [`1: expected a field's name after "if"`]
  expect faults("require name if unit, city") == [`1: "if" takes only one field`]
  expect faults("require name {each("city", "if unit city", "if unit if city", "ifunit")}")
    == ["1: expected the end of the line. Put commas in a list, and quotes on a phrase"]
  expect faults(start + "require {each("nam", "name, nam", "nam if name", "name if nam")}")
    == [`5: no line of this template prints a field named "nam"`]
}

test "every break before and wrap applies, wherever it is in the template" {
  template = parse(`
    country US
    wrap Name
    break before ZIP, "postal town"
    max-width 20
    max-lines 3
    line {name} {postal town} {zip} {before}
    protect zip
    break  before before
    wrap "postal town", before
    `)["us"]

  expect template.break_before == ["zip", "postal town", "before"]
  expect template.wrapped == ["name", "postal town", "before"]
}

test "a faulty break before or wrap is explained" {
  expect faults(each("wrap", "wrap name,", "break before", "break before name,"))
    == ["1: expected a field's name"]
  expect faults(each("break", "break name", "break after name", "break beforename"))
    == [`1: expected "before", as in: break before postcode`]
  expect faults(start + "{each("wrap", "break before")} {each("nam", "name, nam", "nam, name")}")
    == [`5: no line of this template prints a field named "nam"`]
  expect faults(start + "wrap Name\nprotect name")
    == [`5: "Name" is protected, so it can't be wrapped`]
}

test "a caps-line takes its place among the lines, and its fields may be named" {
  template = parse(start + "caps-line \{city}\nline USA\ncaps-line Par avion\nwrap city")["us"]
  expect template.patterns.map(pattern => pattern.is_in_capitals) == [false, true, false, true]
}

test "a caps-line has the same faults as a line" {
  source = each("", `{city},`, `{city`, `[Apt]`, `({region})`, `{a}[, {b} ]{c}`, "\u{200b}")
  expected = faults(start + "line {source}")
  expect expected.size == 1 and faults(start + "caps-line {source}") == expected
}
