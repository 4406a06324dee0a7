import ./spellings { Disguise, Punctuation, direction_marks, disguised, punctuated }

const header = "route,from,to,fare,minutes,wait\n"

test "columns are found by name, and ranks whatever their case" {
  city = parse("""
    Fare, To ,From,Route,Minutes,Wait,Association
    R 18.50,Bellville,"Langa, Zone 1",L1,25,8,CATA
    20, LANGA ,bellville,L2,30,,
    """).city
  expect city.ranks == ["Bellville", "LANGA", "Langa, Zone 1"]
  expect city.routes == [
    Route { name: "L2", from: 0, to: 1, cents: 2000, wait_minutes: 0, ride_minutes: 30 },
    Route { name: "L1", from: 2, to: 0, cents: 1850, wait_minutes: 8, ride_minutes: 25 },
  ]
}

test "the column of waits can be left out" {
  expect parse("route,from,to,fare,minutes\nT,A,B,1,5").city.routes[0].minutes() == 5
}

test "the waits aren't lost to a no-break space in their heading" {
  expect parse("route,from,to,fare,minutes,wait\u{a0}\nT,A,B,1,5,9").city.routes[0].minutes() == 14
}

test "a column is found by any heading that reads the same" (disguises: List<Disguise>) {
  var headings = Column.all.map(column => "{column.name}")
  edit heading = headings[each(0..Column.all.size)]
  heading = disguised(heading, disguises)
  expect parse("{headings.join(",")}\nT,A,B,1,5,9") == parse("{header}T,A,B,1,5,9")
}

test "a known column can't come twice, however it's written" (disguises: List<Disguise>) {
  again = disguised(each(Column.all).name, disguises)
  expect parse("{header.trim()},{again}\nT,A,B,1,5,25,5") fails BadLine {
    line: 1,
    mistake: :repeated_column,
  }
}

test "the order of the rows makes no difference" {
  rows: List<Text> = ["T,B,A,1,5,0", "T,A,B,2,5,0", "T,A,C,1,5,0", "T,A,B,2,4,1", "S,A,B,2,5,0"]
  expect parse(header + rows.join("\n")) == parse(header + rows.reversed().join("\n"))
}

test "nor does it for rows that differ in just one column" {
  one = "T,B,C,2,5,3"
  other =
    each("S,B,C,2,5,3", "T,A,C,2,5,3", "T,B,D,2,5,3", "T,B,C,1,5,3", "T,B,C,2,4,3", "T,B,C,2,5,1")
  expect parse("{header}{one}\n{other}") == parse("{header}{other}\n{one}")
}

test "a rank is the same however its accents and spaces were typed" {
  spelling = each("ÉLAN", "E\u{301}lan", "\u{a0}Élan\u{a0}")
  expect parse("{header}T,\u{a0}Élan,B,1,5,0\nT,B,{spelling},1,5,0").city.ranks == ["B", "Élan"]
}

test "names are one rank just if they read the same" (one: List<Disguise>, other: List<Disguise>) {
  names: List<Text> = ["Élan Site C", "Elan Site C", "Élan SiteC", "Élan Site B"]
  rows = names.map(name => "T,A,{disguised(name, one)},1,5,0\nT,{disguised(name, other)},A,1,5,0\n")
  expect parse(header + rows.join("")).city.ranks.size == 1 + names.size
}

test "a name with nothing to see is blank" (disguises: List<Disguise>) {
  blank = disguised("", disguises)
  row = each("{blank},A,B", "T,{blank},B", "T,A,{blank}")
  expect parse("{header}{row},1,5,0") fails BadLine { line: 2, mistake: :bad_name(_) }
}

test "no name may have a mark of writing direction" {
  mark = each(direction_marks)
  row = each("{mark}T,A,B", "T,A{mark},B", "T,A,B{mark}B")
  expect parse("{header}{row},1,5,0") fails BadLine { line: 2, mistake: :bad_name(_) }
}

// The ranks' numbers decide ties between trips, so they have to be the same too.
test "how the ranks' dashes and apostrophes are written makes no difference to the routes" (
  rows: List<(u8, Punctuation, Punctuation)>,
) {
  names: List<Text> = [
    "Sam Bay",
    "Sam-Bay",
    "Sam-Bay-2",
    "Sama Bay",
    "Sams Bay",
    "Samt Bay",
    "E\u{301}lan",
  ]
  var plain = "{header}T,A,B,1,5,0\n", marked = copy plain
  for (pick, one, other) in rows {
    (from, to) = (names[pick % 7], names[(pick % 7 + 1 + pick / 7 % 6) % 7])
    plain.add("T,{from},{to},1,5,0\n")
    marked.add("T,{punctuated(from, one)},{punctuated(to, other)},1,5,0\n")
  }

  expect parse(marked).city.routes == parse(plain).city.routes
}

test "Afrikaans 'n is the same as one character or two" {
  spelling = each("'n", "\u{2bc}N", "n")
  expect parse("{header}T,A,\u{149} Plek,1,5,0\nT,{spelling} Plek,A,1,5,0").city.ranks.size == 2
}

test "other punctuation tells ranks apart" {
  mark = each("-", ".", "\u{2bb}", "\u{201b}", "\u{201d}", "\u{2032}")
  expect parse("{header}T,Sam{mark}s Bay,Sam's Bay,1,5,0").city.ranks.size == 2
}

test "a dash isn't a space, and can't be left out" {
  other = each("Bo Kaap", "BoKaap", "Bo--Kaap", "Bo - Kaap")
  expect parse("{header}T,Bo\u{2013}Kaap,{other},1,5,0").city.ranks.size == 2
}

test "apostrophes alone can name a route, but not a rank" {
  expect parse("{header}'',A,B,1,5,0").city.routes[0].name == "''"
  expect parse("{header}T,' \u{2019},B,1,5,0") fails BadLine { line: 2, mistake: :bad_name(:from) }
}

test "apostrophes don't hide a heading" {
  expect parse("route,from,to,fare,minutes,'wait'\nT,A,B,1,5,9").city.routes[0].minutes() == 14
}

data Row { from: u8, to: u8, cents: u32, ride: u32, wait: u32 }

// Rows by their route's name, with the names of their ranks.
fn rows_in(city: Network) -> Map<Text, (Text, Text, u32, u32, u32)> {
  Map.of(city.routes, route => {
    (from, to): (Text, Text) = (city.ranks[route.from], city.ranks[route.to])
    ("{route.name}", (from, to, route.cents, route.ride_minutes, route.wait_minutes))
  })
}

test "each row becomes one route, with its own ranks and numbers" (drawn: List<Row>) {
  most = u32.max_value()
  var text = copy header, expected = Map<Text, (Text, Text, u32, u32, u32)>()
  for at, row in drawn + [Row { from: 1, to: 0, cents: most, ride: most, wait: most }] {
    if row.from == row.to { continue }

    fare = "{row.cents / 100}.{Int(row.cents % 100).zero_pad(2)}"
    text.add("T{at},Rank {row.from},Rank {row.to},{fare},{row.ride},{row.wait}\n")
    expected["T{at}"] = ("Rank {row.from}", "Rank {row.to}", row.cents, row.ride, row.wait)
  }

  city = parse(text).city
  expect city.routes.size == expected.size and rows_in(city) == expected
}

test "a fare is read to the cent, and never rounded" {
  expect parse_cents("0") == 0 and parse_cents("0.29") == 29 and parse_cents("R7.5") == 750
  expect parse_cents("42949672.95") == 4_294_967_295
  expect parse_cents(each("", "R", ".", "-1", "1.005", "1e3", "18,50", "42949672.96")) is none
}

test "a mistake is reported with its line" {
  (row, expected) = each(
    (",A,B,1,5,0", Mistake.bad_name(:route)),
    ("T, ,B,1,5,0", Mistake.bad_name(:from)),
    ("T,A,B\u{1b},1,5,0", Mistake.bad_name(:to)),
    ("T,A,B,free,5,0", Mistake.bad_fare),
    ("T,A,B,1,-5,0", Mistake.bad_minutes(:minutes)),
    ("T,A,B,1,,0", Mistake.bad_minutes(:minutes)),
    ("T,A,B,1,5,4294967296", Mistake.bad_minutes(:wait)),
    ("T,A,a,1,5,0", Mistake.goes_nowhere),
  )
  _ = parse("{header}T,A,B,1,5,0\n{row}\n") catch BadLine(e) {
    expect e == BadLine { line: 3, mistake: expected }
    return
  }

  panic("the row was accepted")
}

test "so is a row with too many cells, or too few" {
  row = each("T,A,B,18,50,5,0", "T,A,B,1,5")
  expect parse("{header}T,A,B,1,5,0\n{row}\n") fails csv_rows.BadLine {
    line: 3,
    mistake: :not_csv(:wrong_cell_count),
  }
}

test "a list needs its header and a route" {
  expect parse("route,from,to,minutes\n") fails BadLine { line: 1, mistake: :missing_column(:fare) }
  expect parse("") fails BadLine { line: 1, mistake: :missing_column(:route) }
  expect parse("route,from,to,fare,minutes,Fare\n") fails BadLine {
    line: 1,
    mistake: :repeated_column,
  }

  expect parse(header) fails BadLine { mistake: :no_routes, .. }
}
