fn groups(text: Str) -> List<List<Piece>> {
  var input = scan.new(text)
  parse(edit input).groups.map(group => group.pieces)
}

// Returns the column and the message of the fault in a pattern.
fn fault(text: Str) -> Text {
  _ = groups(text) catch e { return "{e.column}: {e.message}" }
  "no fault"
}

test "a pattern is split into fields, fixed text and separators" {
  expect groups(`{ Postal Code }, CANADA`)
    == [[:field("postal code")], [:separator(", ")], [:fixed("CANADA")]]
}

test "brackets keep pieces together" {
  expect groups(`{street}[, #{unit}]`)
    == [[:field("street")], [:separator(", "), :fixed("#"), :field("unit")]]
}

test "a line with no fields is all fixed text" {
  expect groups(`-- To: --`) == [[:fixed("-- To: --")]]
}

test "a backslash makes a symbol fixed text" {
  expect groups(`[\[{a}\]\\\,]`) == [[:fixed("["), :field("a"), :fixed(`]\,`)]]
}

test "a bracket that isn't matched is reported where it stands" {
  expect fault(`{city, {zip}`) == `1: this { has no } to close it`
  expect fault(`{a} city}`) == `9: this } has no { before it. To print it, write \}`
  expect fault(`{a} [Apt {b}`) == `5: this [ has no ] to close it`
  expect fault(`{a}]`) == `4: this ] has no [ before it. To print it, write \]`
  expect fault(`[{a}[{b}]]`) == `5: a group can't be inside another group`
}

test "empty fields, groups and lines are faults" {
  expect fault(`{ }`) == `1: a field needs a name, as in {city}`
  expect fault(`{a} [Apt]`) == `5: a group needs a {field}. To print brackets, write \[ and \]`
  expect fault(each("", "\u{200b}"))
    == "1: this line has nothing to print, and a label has no blank lines"
}

test "a backslash needs a symbol" {
  expect fault(each(`a\`, `a\n`, `a\ b`))
    == `2: a \ goes before a symbol, as in \[. To print it, write \\`
}

test "punctuation that could be stranded is a fault" {
  expect fault(`{city} ({region})`)
    == `8: a missing field would leave "(" behind. Group it with its field, as in [#{unit}]`
  expect fault(`{name}様`).starts_with(`7: a missing field would leave "様" behind`)
  expect fault(`{a} + {b}`).starts_with(`5: a missing field would leave "+" behind`)
  expect fault(each(`{city} [({region})]`, `[{name}様]`, `[{name}\,]`)) == "no fault"
}

test "a separator that would never be printed is a fault" {
  at_edge = `a separator can't begin or end a line. To print one there, escape it, as in [{name}\,]`
  expect fault(`{name},`) == "7: {at_edge}"
  expect fault(each(`- {name}`, `[- {name}]`, `[{name},]`)) == "1: {at_edge}"
  expect fault(each(`{city} [- {region}]`, `[{ab},] {region}`))
    == "8: two separators meet at this bracket. Keep to one side of it"
}

test "a group with a separator at both ends is a fault, wherever it is" {
  message = "this group has a separator at both ends. Move one separator outside the brackets"
  expect fault(each(`{ab}[, {c} ]{d}`, `{a} [-No {c}/{d}、] {e}`, `{ab}[ {c} ]`)) == "5: {message}"
  expect fault(`[ {a} ]{b}`) == "1: {message}"
  expect fault(each(`{a}[, {b}] {c}`, `{a}[ {b}]{c}`, `{a}[ {b}\,]{c}`)) == "no fault"
}

test "fixed text has to show" {
  expect fault("\{a}{each("[, \{b} \u{200b}]", "\u{3164}")}\{c}")
    == "4: there's an invisible character here. Type this part again"
  expect fault("\{a}, \u{3164} \{b}").starts_with("6: there's an invisible character")
  expect fault(each("[\{a}\u{200c}ها]", "To \u{200b} all")) == "no fault"
}

test "a pattern can't hold a control character" {
  expect fault("\{a}\n\{b}") == "4: a line break can't be printed on a label"
  expect fault(each("[a\u{1b}\{b}]", "a\u{1b}b"))
    == "1: the control character U+001B can't be printed on a label"
}

test "each separator that README.md lists is one" {
  symbol = each(" \u{a0}\u{3000},;:/|&-–—·،、，・".char_list())
  expect groups("\{a}{symbol}\{b}") == [[:field("a")], [:separator("{symbol}")], [:field("b")]]
}

test "fixed text may touch a group, but not a bare field on either side" {
  expect fault(`No{a}`).starts_with(`1: a missing field would leave "No" behind`)
  expect groups(`No[{a}]x`) == [[:fixed("No")], [:field("a")], [:fixed("x")]]
}

table Part | source: Str    | pieces: List<Piece> {
  field    | `{ City }`     | [:field("city")]
  word     | `Apt`          | [:fixed("Apt")]
  escaped  | `c\/o`         | [:fixed("c/o")]
  group    | `[#{a} / {b}]` | [:fixed("#"), :field("a"), :separator(" / "), :field("b")]
}

test "a pattern of any length is read back piece for piece" (parts: List<Part>) {
  var source = `{a}`, expected: List<List<Piece>> = [[:field("a")]]
  for part in parts + Part.all.flat_map(part => List.filled(10, part)) {
    source.add(", {part.source}")
    expected.append([[:separator(", ")], part.pieces])
  }

  expect groups(source) == expected
}
