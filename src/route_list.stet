// Reads the supplied routes, from CSV with a row for each direction of each route.
import csv
import unicode
import ./network { Name, Network, Rand, RankId, Route }

type Column = route | from | to | fare | minutes | wait

pub type Mistake =
  | not_utf8
  | not_csv(csv.ErrorKind)
  | missing_column(Column)
  | bad_name(Column)
  | bad_fare
  | bad_minutes(Column)
  | goes_nowhere
  | no_routes

pub data BadLine { line: Size, mistake: Mistake }

BadLine is Shown {
  fn text(self) -> Text {
    message: Text = match @mistake {
      :not_utf8 => "this isn't UTF-8 text, which the file has to be saved as"
      :not_csv(kind) => "{kind.message()}"
      :missing_column(column) => "the header has no '{column.name}' column"
      :bad_name(column) => "'{column.name}' is blank, or has a control character"
      :bad_fare => "'fare' must be in rand, such as 18.50, from 0 to {Rand.units(u32.max_value())}"
      :bad_minutes(column) => "'{column.name}' must be a whole number from 0 to {u32.max_value()}"
      :goes_nowhere => "the route ends at the rank where it starts"
      :no_routes => "there are no routes below the header"
    }

    "line {@line}: {message}"
  }
}

// Ranks and routes are sorted, so the order of the rows doesn't decide which of two equal trips a
// rider is shown.
pub fn parse(file: [u8]) -> Network fails BadLine {
  text = text_of(file)
  var ranks = Map<Text, Name>()
  routes = read_routes(text, edit ranks) catch csv.ParseError(e) {
    fail BadLine { line: e.line, mistake: :not_csv(e.kind) }
  }

  sorted_network(ranks, routes)
}

fn text_of(file: [u8]) -> Str fails BadLine {
  if file.utf8() is some(text) { return text }

  at = file.find_invalid_utf8() else panic("bytes that aren't UTF-8 go wrong somewhere")
  fail BadLine { line: 1 + file[..at].count(byte => byte == '\n'), mistake: :not_utf8 }
}

// `ranks` gets each rank's name as it's first spelled, at the position that the routes know it by.
fn read_routes(text: Str, edit ranks: Map<Text, Name>) -> List<Route> {
  var rows = csv.named_reader(text, ',')
  rows.rename_columns(name => network.match_key(name))
  for column in Column.all {
    if column is not :wait and not rows.names.any(name => name == column.name) {
      fail BadLine { line: rows.line, mistake: :missing_column(column) }
    }
  }

  var routes = List<Route>()
  while rows.next() {
    route = read_route(rows, edit ranks) catch mistake { fail BadLine { line: rows.line, mistake } }
    routes.push(route)
  }

  if routes.is_empty() { fail BadLine { line: rows.line, mistake: :no_routes } }
  routes
}

fn read_route(row: csv.Reader, edit ranks: Map<Text, Name>) -> Route {
  route = Route {
    name: read_name(row, :route),
    from: read_rank(row, :from, edit ranks),
    to: read_rank(row, :to, edit ranks),
    cents: parse_cents(cell(row, :fare)) else fail Mistake.bad_fare,
    ride_minutes: read_minutes(row, :minutes),
    wait_minutes: if cell(row, :wait).is_empty() { 0 } else { read_minutes(row, :wait) },
  }

  if route.from == route.to { fail Mistake.goes_nowhere }
  route
}

// Only the column of waits can be absent, and then its cells count as blank.
fn cell(row: csv.Reader, column: Column) -> Str { unicode.trim(row.get(column.name) else "") }

fn read_name(row: csv.Reader, column: Column) -> Name {
  name = Name.of(cell(row, column)) else fail Mistake.bad_name(column)
  if network.is_invisible(name) { fail Mistake.bad_name(column) }
  name
}

fn read_rank(row: csv.Reader, column: Column, edit ranks: Map<Text, Name>) -> RankId {
  name = read_name(row, column)
  key = network.match_key(name)
  if key.is_empty() { fail Mistake.bad_name(column) }
  u32(ranks.position_or_insert(key, name))
}

fn read_minutes(row: csv.Reader, column: Column) -> u32 {
  minutes = cell(row, column).to_u64() else fail Mistake.bad_minutes(column)
  u32.of(minutes) else fail Mistake.bad_minutes(column)
}

fn parse_cents(fare: Str) -> u32? {
  amount = fare.trim_prefix("R").trim_start()

  // Rand.read would also take a slip such as 1e3.
  if not amount.bytes.all(byte => byte is '0'..='9' | '.') { return none }
  u32.of((try Rand.read(amount)).units)
}

fn sorted_network(ranks: Map<Text, Name>, take routes: List<Route>) -> Network {
  require every route in routes { route.from < ranks.size and route.to < ranks.size }

  // No route is lost or made up, and each still goes between the ranks that its row names.
  claim any ids: List<RankId> {
    ids.size == result.ranks.size
      and (every at, id in ids { id < ranks.size and result.ranks[at] == ranks.value_at(id) })
      and is_permutation(result.routes.map(route => route.with_ids(ids)), old routes)
  }

  old_ids = List.filled_by(ranks.size, id => u32(id)).sorted_by(id => ranks.key_at(id)[..])
  new_ids = inverse(old_ids)
  prove every id in u32(0)..u32(ranks.size) { old_ids.has(id) and old_ids.get(new_ids[id]) == id }
  for edit route in routes {
    (route.from, route.to) = (new_ids[route.from], new_ids[route.to])
  }

  prove routes.map(route => route.with_ids(old_ids)) == old routes

  routes.sort_by(route => {
    (route.from, route.to, route.name[..], route.cents, route.wait_minutes, route.ride_minutes)
  })

  prove is_permutation(routes.map(route => route.with_ids(old_ids)), old routes)
  Network.new(old_ids.map(id => ranks.value_at(id)), routes)
}

// The position of each id in the list.
fn inverse(ids: [RankId]) -> List<RankId> {
  claim result.size == ids.size and every id in ids { id < ids.size and ids.get(result[id]) == id }

  var positions = List.filled(ids.size, u32(0))
  for at, id in ids { positions[id] = u32(at) }
  positions
}
