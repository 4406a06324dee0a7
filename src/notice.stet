// Reads a notice of closures, which is CSV by the same rules as a list of routes.
import ./closures { Closure, Closures, Filter, Slip }
import ./csv_rows { Rows }
import ./naming { Name }

pub type Column = rank | route | from | to

pub type Mistake =
  | no_header
  | unknown_column(number: Int, heading: Name?)
  | repeated_column
  | bad_name(Column)
  | more_than_a_rank
  | slip(Slip)

pub data BadLine { line: Size, mistake: Mistake }

// Each row is added as it's read, so the line that's named is the first with a mistake of any kind.
pub fn read(file: [u8], edit closed: Closures) fails BadLine | csv_rows.BadLine {
  claim closed.city == (old closed).city and (old closed).given.is_prefix_of(closed.given)

  // Invisible characters go first, since a chat may put them outside a cell's quote marks.
  text = naming.without_invisibles(csv_rows.text_of(file))
  var rows = Rows.new(text)

  // An empty file is likelier to be a failed download than news that nothing is closed.
  if not rows.advance() { fail BadLine { line: 1, mistake: :no_header } }

  columns = columns_of(rows.cells()) catch mistake { fail BadLine { line: rows.line(), mistake } }
  while rows.advance() {
    if rows.cells().all(cell => naming.is_blank(cell)) { continue }

    rows.check_cell_count(columns.size)
    line = rows.line()
    closure = closure_in(rows.cells(), columns) catch mistake { fail BadLine { line, mistake } }
    closed.add(closure) catch slip { fail BadLine { line, mistake: :slip(slip) } }
  }
}

fn columns_of(headings: [Text]) -> List<Column> fails Mistake {
  var columns = List<Column>()
  for at, heading in headings {
    column = Column.from_name(naming.match_key(heading))
      else fail :unknown_column(at + 1, naming.visible_name(heading))
    if columns.has(column) { fail :repeated_column }
    columns.push(column)
  }

  columns
}

fn closure_in(cells: [Text], columns: [Column]) -> Closure fails Mistake {
  require cells.size == columns.size

  var names = Map<Column, Text>()
  for at, cell in cells {
    if naming.is_blank(cell) { continue }
    names[columns[at]] = naming.visible_name(cell) else fail :bad_name(columns[at])
  }

  if names.get(:rank) is some(rank) {
    if names.size > 1 { fail :more_than_a_rank }
    return :rank(rank)
  }

  :routes(Filter { name: names.get(:route), from: names.get(:from), to: names.get(:to) })
}
