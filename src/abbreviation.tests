fn applied(phrase: Str, short: Str, text: Str) -> Text { Abbreviation(phrase, short).apply(text) }

test "every whole word is replaced, and the punctuation around it stays" {
  expect applied("Saint", "St", "Saint-Denis, (Saint) Saint") == "St-Denis, (St) St"
  expect applied("North", "N", "Northampton, Kenorth, North2") == "Northampton, Kenorth, North2"
  expect applied("Post Office Box", "PO Box", "Post Office\u{a0}Box 12") == "PO Box 12"
  expect applied("Street", "St", "Str") == "Str"
}

test "a soft hyphen or a word joiner doesn't end a word" {
  joiner = each("\u{ad}", "\u{2060}", "\u{feff}", "\u{ad}\u{ad}")
  expect applied("North", "N", "North{joiner}ampton") == "North{joiner}ampton"
  expect applied("North", "N", "Ke{joiner}north") == "Ke{joiner}north"
  expect applied("North", "N", "{joiner}North{joiner} Rd") == "{joiner}N{joiner} Rd"
}

test "a star lets a match be part of a word" {
  expect applied("*straße", "str.", "Hauptstraße, Hauptstraßen") == "Hauptstr., Hauptstraßen"
  expect applied("Sankt*", "St.", "Sanktgallen Unsankt") == "St.gallen Unsankt"
  expect applied("*株式会社*", "(株)", "山田株式会社本社") == "山田(株)本社"
}

test "case is ignored, and capitals stay capitals" {
  expect applied("Street", "St", "street STREET") == "St ST"
  expect applied("*straße", "str.", "HAUPTSTRAßE") == "HAUPTSTR."
  expect applied("LIMITED", "Ltd", "LIMITED") == "Ltd"
  expect applied("Große", "Groß", "GROßE") == "Groß"
}

test "words and capitals are found in any alphabet" {
  expect applied("улица", "ул.", "улица Улица УЛИЦА переулица") == "ул. ул. УЛ. переулица"
  expect applied("Rue", "R", "Érue Rueß") == "Érue Rueß"
}

test "accents count, however they're stored" {
  expect applied("Général", "Gal", "Ge\u{301}ne\u{301}ral Andre\u{301}") == "Gal Andre\u{301}"
  expect applied("Général", "Gal", "General") == "General"
  expect applied("*Andre*", "A", "Andre\u{301}") == "Andre\u{301}"
  expect applied("Rue", "R", "e\u{301}rue") == "e\u{301}rue"
}

test "an abbreviation that can't work is refused" {
  expect Abbreviation(each("*", "**"), "a") fails :no_long_form
  expect Abbreviation("a*b", "a") fails :star_inside
  expect Abbreviation("*straße", "*str.") fails :star_inside
  expect Abbreviation(each("St", "S", "*St*"), "St") fails :not_shorter
  expect Abbreviation("Street", each("", " ", "\u{200b}", "S\nt")) fails :illegible
  expect Abbreviation("abc", "東京") fails :not_shorter
}

test "no short form is refused because of its capitals" {
  for code in u32(0)..0x2_0000 {
    if Char.of(code) is some(c) and not characters.is_illegible("{c}") {
      expect not characters.is_illegible(unicode.upper("{c}"))
    }
  }
}

test "a full stop ends a word, and a soft hyphen inside one blocks its match" {
  expect applied("St.", "St", "St.John") == "StJohn"
  expect applied("North", "N", "North.East") == "N.East"
  expect applied("Boulevard", "Blvd", "Boule\u{ad}vard") == "Boule\u{ad}vard"
}

test "a word doesn't end at an apostrophe that has a letter after it" {
  apostrophe = each("'", "’")
  expect applied("North", "N", "12 North{apostrophe}s Road") == "12 North{apostrophe}s Road"
  expect applied("Avenue", "Av", "l{apostrophe}Avenue") == "l{apostrophe}Av"
  expect applied("North", "N", "{apostrophe}North{apostrophe}") == "{apostrophe}N{apostrophe}"
  expect applied("North*", "N", "North{apostrophe}s") == "N{apostrophe}s"
}

test "a long form may end with an apostrophe or a full stop, whatever follows it" {
  expect applied("Sant'", "S.", "Sant'Angelo") == "S.Angelo"
  expect applied("Comp.", "Co.", "Comp.'s") == "Co.'s"
}

// What may stand on each side of a match, and whether that makes it part of a longer word.
table Before | text: Str | joins: Bool {
  nothing    | ""        | false
  quote      | "The '"   | false
  elision    | "l’"      | false
  letters    | "Ke"      | true
  both       | "d'Ke"    | true
}

table After | text: Str    | joins: Bool {
  nothing   | ""           | false
  quote     | "'"          | false
  spaced    | "’ s"        | false
  doubled   | "''s"        | false
  digit     | "'5"         | false
  hyphen    | "-s"         | false
  letters   | "am's"       | true
  straight  | "'s Road"    | true
  curly     | "’S"         | true
  accented  | "'e\u{301}"  | true
  cyrillic  | "’я"         | true
  wide      | "'東"        | true
  joiner    | "\u{ad}'s"   | true
  late_join | "'\u{2060}s" | true
}

test "part of a word is abbreviated only where a star allows it" {
  (before, after) = (each(Before.all), each(After.all))
  (left, right) = (each("", "*"), each("", "*"))
  (long, short) = each(("North", "N"), ("Great North", "GN"), ("Queen's", "Q"), ("Route 66", "R66"))
  is_allowed = (left == "*" or not before.joins) and (right == "*" or not after.joins)
  expect applied("{left}{long}{right}", short, "{before.text}{long}{after.text}")
    == "{before.text}{if is_allowed { short } else { long }}{after.text}"
}

test "abbreviating neither doubles a full stop nor loses one of the value's" {
  (long, short) = each(("Limited", "Ltd."), ("Limited", "Ltd"), ("*ted", "."), ("am Main", "a.M."))
  after = each("", ".", "...", ". Co", ".,", " .", ",.", ".\u{301}")
  is_in_capitals = each(false, true)
  cased = [long.trim_prefix("*"), short].map(text => {
    if is_in_capitals { text.upper_ascii() } else { "{text}" }
  })

  value = "{cased[0]}{after}"
  made = applied(long, short, value)
  expect made.count("..") == value.count("..")
  expect made.ends_with(after) and made.starts_with(cased[1])
  expect applied(long, short, "{value} {value}") == "{made} {made}"
}

test "only the short form's last full stop is left off, and only for one straight after it" {
  expect applied("Limited", "L..", "Limited.") == "L.."
  expect applied("Limited", ".", "Limited.") == "."
  expect applied("Corp.", "Co.", "Corp. Corp..") == "Co. Co."
  expect applied("Limited", "Ltd.", "Limited。 Limited…") == "Ltd.。 Ltd.…"
}
