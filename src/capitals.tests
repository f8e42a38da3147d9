fn capitals_of(text: Str) -> Text {
  line = Line { spans: [Span { source: :fixed, text }], needs_capitals: true }
  apply(line, []).text()
}

test "whatever has no capital stays as it is" {
  expect capitals_of("é ß i ı ǆ ﬁ ⅳ ⓐ ς") == "É SS I I Ǆ FI Ⅳ Ⓐ Σ"
  expect capitals_of("İ ẞ 1ª 5º ½ 東京 שלום\u{ad}\u{200b}") == "İ ẞ 1ª 5º ½ 東京 שלום\u{ad}\u{200b}"
}

// Dotless ı is the one letter whose capital belongs to another.
test "capitals change nothing about any character but its case" {
  for code in u32(0)..0x11_0000 {
    c = Char.of(code) else continue
    given = "{c}"
    printed = if characters.is_illegible(given) { unicode.upper(given) } else { capitals_of(given) }
    if printed == given { continue }

    expect c == 'ı' or unicode.fold_full(printed) == unicode.fold_full(given)
    expect (given + printed).chars.all(one => not characters.is_illegible("{one}"))
  }
}
