// Reads a notice of closures, which is CSV by the same rules as a list of routes.
import ./closures { Closure, Closures, Filter, Slip }
import ./naming { Name }
import ./route_list

pub type Column = rank | route | from | to

pub type Mistake =
  | as_in_routes(route_list.Mistake)
  | no_header
  | unknown_column(number: Int, heading: Name?)
  | bad_name(Column)
  | more_than_a_rank
  | slip(Slip)

pub data BadLine { line: Size, mistake: Mistake }

// Each row is added as it's read, so the line that's named is the first with a mistake of any kind.
pub fn read(file: [u8], edit closed: Closures) fails BadLine {
  claim closed.city == (old closed).city and (old closed).given.is_prefix_of(closed.given)

  read_rows(file, edit closed) catch route_list.BadLine(bad) {
    fail BadLine { line: bad.line, mistake: :as_in_routes(bad.mistake) }
  }
}

fn read_rows(file: [u8], edit closed: Closures) {
  claim closed.city == (old closed).city and (old closed).given.is_prefix_of(closed.given)

  // Invisible characters go first, since a chat may put them outside a cell's quote marks.
  text = naming.without_invisibles(route_list.text_of(file))
  var rows = route_list.rows_of(text)

  // An empty file is likelier to be a failed download than news that nothing is closed.
  if not route_list.next_row(edit rows) { fail BadLine { line: 1, mistake: :no_header } }

  columns = columns_of(rows.row) catch mistake { fail BadLine { line: rows.line, mistake } }
  while route_list.next_row(edit rows) {
    if rows.row.all(cell => naming.is_blank(cell)) { continue }

    line = rows.line
    closure = closure_in(rows.row, columns) catch mistake { fail BadLine { line, mistake } }
    closed.add(closure) catch slip { fail BadLine { line, mistake: :slip(slip) } }
  }
}

fn columns_of(headings: [Text]) -> List<Column> fails Mistake {
  var columns = List<Column>()
  for at, heading in headings {
    column = Column.from_name(naming.match_key(heading))
      else fail :unknown_column(at + 1, route_list.name_in(heading))
    if columns.has(column) { fail :as_in_routes(:not_csv(:duplicate_column)) }
    columns.push(column)
  }

  columns
}

fn closure_in(cells: [Text], columns: [Column]) -> Closure fails Mistake {
  if cells.size != columns.size { fail :as_in_routes(:not_csv(:wrong_cell_count)) }

  var names = Map<Column, Text>()
  for at, cell in cells {
    if naming.is_blank(cell) { continue }
    names[columns[at]] = route_list.name_in(cell) else fail :bad_name(columns[at])
  }

  if names.get(:rank) is some(rank) {
    if names.size > 1 { fail :more_than_a_rank }
    return :rank(rank)
  }

  :routes(Filter { name: names.get(:route), from: names.get(:from), to: names.get(:to) })
}
