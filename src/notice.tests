import csv
import ./network { UnknownRoute }
import ./route_list
import ./spellings { Disguise, disguised, with_invisibles }

// Each route's fare in cents tells it from the others.
const routes = """
  route,from,to,fare,minutes
  T1,Langa,"Site C, North",0.01,1
  T1,"Site C, North",Langa,0.02,1
  T2,Langa,Nyanga,0.03,1
  T3,Nyanga,Langa,0.04,1
  """

// The fares of the routes that are left open.
fn open_after(file: [u8]) -> List<u32> {
  city = route_list.parse(routes).city
  var closed = Closures.new(city)
  read(file, edit closed)
  closed.open_network().routes.map(open => open.cents).sorted()
}

test open_after {
  "rank"                    => [1, 2, 3, 4]
  "rank,route,from,to\n"    => [1, 2, 3, 4]
  "rank\nNyanga"            => [1, 2]
  "route\nT1\nT1"           => [3, 4]
  "from\nLanga"             => [2, 4]
  "to,route\nLanga,T1\n,T2" => [1, 4]
  "rank,route,from,to\nNyanga,,,\n,,\"Site C, North\",Langa\n,T2,,\n" => [1]
  "\u{feff} To ,FROM\r\n\r\n\tlanga , nyanga\r\n" => [1, 2, 3]
}

test "a cell with nothing to see is blank, and a row of them is skipped" (
  disguises: List<Disguise>,
) {
  blank = disguised("", disguises)
  row = List.filled(each(1, 3, 5), blank).join(",")
  expect open_after("rank,route,to\n{row}\nNyanga,{blank},\n{blank},T1,Langa\n{row}") == [1]
}

test "a column is found by any heading that reads the same" (disguises: List<Disguise>) {
  expect open_after("{disguised("rank", disguises)}\nNyanga") == [1, 2]
}

fn mistake_in(file: [u8]) -> BadLine? {
  _ = open_after(file) catch BadLine(bad) { return bad }
  none
}

fn bad_csv_in(file: [u8]) -> csv_rows.BadLine? {
  _ = open_after(file) catch csv_rows.BadLine(bad) { return bad }
  none
}

test "a header needs known columns, each once" {
  (header, mistake) = each(
    ("", Mistake.no_header),
    ("\u{feff}\n", Mistake.no_header),
    ("Nyanga", Mistake.unknown_column(1, "Nyanga")),
    ("route,from,to, fare", Mistake.unknown_column(4, "fare")),
    ("rank,", Mistake.unknown_column(2, none)),
    ("rank,route,Rank", Mistake.repeated_column),
  )
  expect mistake_in(header) == BadLine { line: 1, mistake }
}

// A notice whose lines before this one are good, and whose line after it is bad.
fn with_fifth_line(row: Str) -> Text { "rank,route,from,to\n,T1,,\n\n,,,\n{row}\nand,another" }

test "the first mistake is reported with its line" {
  (row, mistake) = each(
    ("Nyanga,T2,,", Mistake.more_than_a_rank),
    ("Nyanga,,Langa,", Mistake.more_than_a_rank),
    ("Nyanga,,,Langa", Mistake.more_than_a_rank),
    ("Nyanga\u{1b},,,", Mistake.bad_name(:rank)),
    (",,\"Site C,\nNorth\",", Mistake.bad_name(:from)),
    (
      ",T9,,",
      Mistake.slip(:unknown_route(UnknownRoute { name: "T9", routes: ["T1", "T2", "T3"] })),
    ),
    (",T2,Nyanga,Langa", Mistake.slip(:matches_no_route)),
  )
  expect mistake_in(with_fifth_line(row)) == BadLine { line: 5, mistake }
}

test "so is a row that breaks the rules of CSV" {
  (row, kind) = each(
    ("Nyanga", csv.ErrorKind.wrong_cell_count),
    ("Nyanga,,,,", csv.ErrorKind.wrong_cell_count),
    ("Nya\"nga,,,", csv.ErrorKind.bare_quote),
  )
  expect bad_csv_in(with_fifth_line(row)) == csv_rows.BadLine { line: 5, mistake: :not_csv(kind) }
}

test "a byte that isn't UTF-8 is reported with its line" {
  expect bad_csv_in(concat(["rank\nNyanga\nCaf", [0xe9]]))
    == csv_rows.BadLine { line: 3, mistake: :not_utf8 }
}

test "invisible characters change nothing that a notice closes" (marks: List<(u8, u8)>) {
  text = "rank,route,from,to\r\nNyanga,,,\n\n,T1,\"Site C, North\",Langa\n"
  expect open_after(with_invisibles(text, marks)) == [1]
}

test "nor do they change a mistake, or show up in it" (marks: List<(u8, u8)>) {
  text = each("", "rank,why", "rank\nSoweto", "route\nT9", "rank\nNya\tnga", "to\n\"Lan\nga\"")
  expect mistake_in(text) is not none
  expect mistake_in(with_invisibles(text, marks)) == mistake_in(text)
}
