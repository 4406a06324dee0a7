import ./samples { apostrophes, dashes, network_of, route }

test "routes between the same ranks share a hop, which only goes their way" {
  hops = network_of(3, [route(0, 1), route(0, 1, cents: 500), route(0, 2), route(1, 2)]).hops
  expect hops[0] == [Hop { to: 1, start: 0, end: 2 }, Hop { to: 2, start: 2, end: 3 }]
  expect hops[1] == [Hop { to: 2, start: 3, end: 4 }]
  expect hops[2].is_empty()
}

test "a name can't be empty, or hold a control character" {
  expect Name.of("Mitchell's Plain") is not none
  expect Name.of(each("", "Langa\n", "\u{1b}[2J")) is none
}

// Unicode counts a few characters as other codes for these, and so does the program.
test "of all the visible characters, just the dashes match a hyphen and the apostrophes nothing" {
  (hyphenated, joined) = (match_key("Bo-Kaap"), match_key("BoKaap"))
  for code in u32(0)..0x20000 {
    char = Char.of(code) else continue
    if unicode.is_default_ignorable(char) { continue }

    (key, normal) = (match_key("Bo{char}Kaap"), unicode.nfc("{char}").char_list())
    expect (key == hyphenated) == normal.all(each => dashes.has(each))
    expect (key == joined) == normal.all(each => apostrophes.has(each))
  }
}
