import unicode
import ./spellings { apostrophes, dashes }

test "a name can't be empty, or hold a control character" {
  expect Name.of("Mitchell's Plain") is not none
  expect Name.of(each("", "Langa\n", "\u{1b}[2J")) is none
}

// Unicode counts a few characters as other codes for these, and so does the program.
test "of all the visible characters, just the dashes match a hyphen and the apostrophes nothing" {
  (hyphenated, joined) = (match_key("Bo-Kaap"), match_key("BoKaap"))
  for code in u32(0)..0x20000 {
    char = Char.of(code) else continue
    if unicode.is_default_ignorable(char) { continue }

    (key, normal) = (match_key("Bo{char}Kaap"), unicode.nfc("{char}").char_list())
    expect (key == hyphenated) == normal.all(each => dashes.has(each))
    expect (key == joined) == normal.all(each => apostrophes.has(each))
  }
}
