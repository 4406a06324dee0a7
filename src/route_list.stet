// Reads the supplied routes, from CSV with a row for each direction of each route.
import unicode
import ./csv_rows { LongRow, Rows }
import ./naming { Name }
import ./network { Network, Rand, RankId, Route }

pub type Column = route | from | to | fare | minutes | wait

pub data RouteList { city: Network, ignored: List<IgnoredColumn>, long_rows: List<LongRow> }

// `number` counts from 1. There's no heading if it's blank or invisible, or can't be printed.
pub data IgnoredColumn { number: Int, heading: Name? }

// A row's cells, and for each the column that it's in, unless that's unknown.
data Cells { texts: [Text], columns: [Column?] } where texts.size == columns.size

pub type Mistake =
  | missing_column(Column)
  | repeated_column
  | bad_name(Column)
  | bad_fare
  | bad_minutes(Column)
  | goes_nowhere
  | no_routes

pub data BadLine { line: Size, mistake: Mistake }

// Ranks and routes are sorted, so the order of the rows doesn't decide which of two equal trips a
// rider is shown.
pub fn parse(file: [u8]) -> RouteList fails BadLine | csv_rows.BadLine {
  var rows = Rows.new(csv_rows.text_of(file))
  headings = if rows.advance() { copy rows.cells() } else { [] }
  columns = columns_of(headings) catch mistake { fail BadLine { line: rows.line(), mistake } }

  var ranks = Map<Text, Name>()
  routes = read_routes(edit rows, columns, edit ranks)
  ignored = ignored_among(headings, columns)
  RouteList { city: sorted_network(ranks, routes), ignored, long_rows: rows.long_rows }
}

fn columns_of(headings: [Text]) -> List<Column?> fails Mistake {
  columns = headings.map(heading => Column.from_name(naming.match_key(heading)))
  if Column.all.any(column => columns.count(each => each == column) > 1) { fail :repeated_column }

  for column in Column.all {
    if column is not :wait and not columns.has(column) { fail :missing_column(column) }
  }

  columns
}

fn ignored_among(headings: [Text], columns: [Column?]) -> List<IgnoredColumn> {
  require headings.size == columns.size

  var ignored = List<IgnoredColumn>()
  for at, column in columns {
    if column is none {
      ignored.push(IgnoredColumn { number: at + 1, heading: naming.visible_name(headings[at]) })
    }
  }

  ignored
}

// `ranks` gets each rank's name as it's first spelled, at the position that the routes know it by.
fn read_routes(edit rows: Rows, columns: [Column?], edit ranks: Map<Text, Name>) -> List<Route> {
  rows.limit_cells(columns.size)
  var routes = List<Route>()
  while rows.advance() {
    rows.check_cell_count(columns.size)
    (row, line) = (Cells { texts: rows.cells(), columns }, rows.line())
    routes.push(read_route(row, edit ranks) catch mistake { fail BadLine { line, mistake } })
  }

  if routes.is_empty() { fail BadLine { line: rows.line(), mistake: :no_routes } }
  routes
}

fn read_route(row: Cells, edit ranks: Map<Text, Name>) -> Route {
  route = Route {
    name: read_name(row, :route),
    from: read_rank(row, :from, edit ranks),
    to: read_rank(row, :to, edit ranks),
    cents: parse_cents(cell(row, :fare)) else fail Mistake.bad_fare,
    ride_minutes: read_minutes(row, :minutes),
    wait_minutes: if cell(row, :wait).is_empty() { 0 } else { read_minutes(row, :wait) },
  }

  if route.from == route.to { fail Mistake.goes_nowhere }
  route
}

// Only the column of waits can be absent, and then its cells count as blank.
fn cell(row: Cells, column: Column) -> Str {
  unicode.trim(row.texts[row.columns.find(column) else return ""])
}

fn read_name(row: Cells, column: Column) -> Name {
  naming.visible_name(cell(row, column)) else fail Mistake.bad_name(column)
}

fn read_rank(row: Cells, column: Column, edit ranks: Map<Text, Name>) -> RankId {
  name = Name.of(cell(row, column)) else fail Mistake.bad_name(column)

  // A name has no key if it's invisible, or has only apostrophes.
  key = naming.match_key(name)
  if key.is_empty() { fail Mistake.bad_name(column) }
  u32(ranks.position_or_insert(key, name))
}

fn read_minutes(row: Cells, column: Column) -> u32 {
  minutes = cell(row, column).to_u64() else fail Mistake.bad_minutes(column)
  u32.of(minutes) else fail Mistake.bad_minutes(column)
}

fn parse_cents(fare: Str) -> u32? {
  amount = fare.trim_prefix("R").trim_start()

  // Rand.read would also take a slip such as 1e3.
  if not amount.bytes.all(byte => byte is '0'..='9' | '.') { return none }
  u32.of((try Rand.read(amount)).units)
}

fn sorted_network(ranks: Map<Text, Name>, take routes: List<Route>) -> Network {
  require every route in routes { route.from < ranks.size and route.to < ranks.size }

  // No route is lost or made up, and each still goes between the ranks that its row names.
  claim any ids: List<RankId> {
    ids.size == result.ranks.size
      and (every at, id in ids { id < ranks.size and result.ranks[at] == ranks.value_at(id) })
      and is_permutation(result.routes.map(route => route.with_ids(ids)), old routes)
  }

  old_ids = List.filled_by(ranks.size, id => u32(id)).sorted_by(id => ranks.key_at(id)[..])
  new_ids = inverse(old_ids)
  prove every id in u32(0)..u32(ranks.size) { old_ids.has(id) and old_ids.get(new_ids[id]) == id }
  for edit route in routes {
    (route.from, route.to) = (new_ids[route.from], new_ids[route.to])
  }

  prove routes.map(route => route.with_ids(old_ids)) == old routes

  routes.sort_by(route => {
    (route.from, route.to, route.name[..], route.cents, route.wait_minutes, route.ride_minutes)
  })

  prove is_permutation(routes.map(route => route.with_ids(old_ids)), old routes)
  Network.new(old_ids.map(id => ranks.value_at(id)), routes)
}

// The position of each id in the list.
fn inverse(ids: [RankId]) -> List<RankId> {
  claim result.size == ids.size and every id in ids { id < ids.size and ids.get(result[id]) == id }

  var positions = List.filled(ids.size, u32(0))
  for at, id in ids { positions[id] = u32(at) }
  positions
}
