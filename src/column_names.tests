test "the quick test for a country cell matches names as the first row does" {
  for code in u32(0)..0x11_0000 {
    c = Char.of(code) else continue
    if not "country".contains(unicode.name_key("{c}")) { continue }

    for at in 0..=7 {
      for end in at..=7 {
        cell = "{"country"[..at]}{c}{"country"[end..]}"
        expect (cell, is_country(cell)) == (cell, unicode.name_key(cell) == "country")
      }
    }
  }
}
