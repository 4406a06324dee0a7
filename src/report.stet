// Puts results into the words that the command prints.
import csv
import unicode
import ./advice { Advice, Loss }
import ./closures { Slip }
import ./csv_rows { LongRow }
import ./departures
import ./excerpt { Excerpt }
import ./graph { Graph }
import ./naming { Name }
import ./network { Network, Rand, RankId, Route, UnknownRoute }
import ./notice
import ./query
import ./route_list { IgnoredColumn, RouteList }
import ./trips { Choices, Trip, fare_of, time_of }

const max_suggestions = 5

pub fn packing(supplied: RouteList, merged: Graph, file_size: Size) -> Text {
  city = supplied.city
  ranks = city.ranks.size.with_noun("rank", "ranks")
  routes = city.routes.size.with_noun("route", "routes")
  patterns = merged.pattern_count.with_noun("transfer pattern", "transfer patterns")
  edges = merged.edge_count(city).with_noun("edge", "edges")
  summary = """
    Found {patterns} among {ranks} and {routes}.
    Packed a graph of {edges} into {file_size.with_commas()} bytes.
    """
  summary
    + supplied.ignored.map(column => "\n{ignoring(column)}").join("")
    + supplied.long_rows.map(row => "\n{read_as_one(row)}").join("")
}

fn ignoring(column: IgnoredColumn) -> Text {
  match column.heading {
    some(heading) => "Ignored column {column.number}, '{heading}'."
    none => "Ignored column {column.number}."
  }
}

fn read_as_one(row: LongRow) -> Text {
  "Lines {row.first_line} to {row.last_line} were read as one row. Check their quote marks."
}

pub fn unknown_rank(ranks: [Name], name: Str) -> Text {
  claim never panics
  claim terminates

  unknown("rank", ranks, name)
}

fn unknown_route(route: UnknownRoute) -> Text { unknown("route", route.routes, route.name) }

pub fn slip(found: Slip) -> Text {
  match found {
    :unknown_rank(rank) => unknown_rank(rank.ranks, rank.name)
    :unknown_route(route) => unknown_route(route)
    :matches_no_route => "no route matches this row"
  }
}

pub fn bad_departure(mistake: departures.Mistake) -> Text {
  match mistake {
    :unknown_route(route) => unknown_route(route)
    :leaves_elsewhere(route, origin) => "route {route} doesn't leave from {origin}"
  }
}

pub fn bad_csv(bad: csv_rows.BadLine) -> Text {
  message: Text = match bad.mistake {
    :not_utf8 => "this isn't UTF-8 text, which the file has to be saved as"
    :not_csv(kind) => not_csv(kind)
  }

  at_line(bad.line, message)
}

pub fn bad_route_list(bad: route_list.BadLine) -> Text {
  message: Text = match bad.mistake {
    :missing_column(column) => "the header has no '{column.name}' column"
    :repeated_column => not_csv(:duplicate_column)
    :bad_name(column) => "'{column.name}' is blank, or has a control character"
    :bad_fare => "'fare' must be in rand, such as 18.50, from 0 to {Rand.units(u32.max_value())}"
    :bad_minutes(column) => "'{column.name}' must be a whole number from 0 to {u32.max_value()}"
    :goes_nowhere => "the route ends at the rank where it starts"
    :no_routes => "there are no routes below the header"
  }

  at_line(bad.line, message)
}

pub fn bad_notice(bad: notice.BadLine) -> Text {
  columns = "rank, route, from or to"
  message: Text = match bad.mistake {
    :no_header => "there's no header, which should name any of {columns}"
    :unknown_column(number, some(heading)) => "column {number}, '{heading}', isn't {columns}"
    :unknown_column(number, none) => "column {number} isn't {columns}"
    :repeated_column => not_csv(:duplicate_column)
    :bad_name(column) => "'{column.name}' has a control character"
    :more_than_a_rank => "a row that closes a rank can't fill any other cell"
    :slip(found) => slip(found)
  }

  at_line(bad.line, message)
}

fn not_csv(kind: csv.ErrorKind) -> Text { "{kind.message()}" }

fn at_line(line: Size, message: Str) -> Text { "line {line}: {message}" }

fn unknown(kind: Str, names: [Name], name: Str) -> Text {
  key = naming.match_key(name)
  similar = names.filter(known => naming.match_key(known).contains(key))
  message = "there's no {kind} called '{name}'"
  if key.is_empty() or similar.is_empty() { return message }

  "{message}. Did you mean {similar.first_items(max_suggestions).join(" or ")}?"
}

pub fn advice(part: Excerpt, found: Advice) -> Text {
  proved require found.is_for(part)
  claim never panics
  claim terminates
  claim match found {
    :closed(rank) => result == "{part.city.ranks[rank]} is closed."
    :as_usual(choices) => result == answer(part, choices)
    :changed(choices, loss) => result == answer(part, choices, second_line(loss))
  }

  match found {
    :closed(rank) => "{part.city.ranks[rank]} is closed."
    :as_usual(choices) => answer(part, choices)
    :changed(choices, loss) => answer(part, choices, second_line(loss))
  }
}

fn second_line(loss: Loss) -> Text {
  "\nUsual choices ruled out: {loss.ruled_out.with_commas()} of {loss.usual.with_commas()}."
}

// A remark goes at the end of the first line.
pub fn answer(part: Excerpt, choices: Choices, remark: Str = "") -> Text {
  proved require query.all_run(choices, part.city, part.origin(), part.destination)
  claim never panics
  claim terminates

  // Every choice is shown once, under the names of the excerpt's own ends.
  spec from = part.city.ranks[part.origin()]
  spec to = part.city.ranks[part.destination]
  spec count = choices.trips.size
  claim if count == 0 { result == "No taxis lead from {from} to {to}.{remark}" }
  claim if count > 0 {
    result
      == "{from} to {to}: {count.with_noun("choice", "choices")}{remark}"
        + in_order(choices).map(trip => paragraph(part.city, trip, choices.trips)).join("")
  }

  journey = between(part.city, part.origin(), part.destination)
  if choices.trips.is_empty() { return "No taxis lead from {journey}.{remark}" }

  paragraphs = in_order(choices).map(trip => paragraph(part.city, trip, choices.trips))
  "{journey}: {choices.trips.size.with_noun("choice", "choices")}{remark}" + paragraphs.join("")
}

// The cheapest trip comes first, and the quicker of two that cost the same.
fn in_order(choices: Choices) -> List<Trip> {
  claim is_permutation(result, choices.trips)
  claim every j, later in result {
    every earlier in result[..j] {
      (earlier.cents, earlier.minutes) <= (later.cents, later.minutes)
    }
  }

  choices.trips.sorted_by(each => (each.cents, each.minutes))
}

fn paragraph(city: Network, trip: Trip, listed: [Trip]) -> Text {
  require every leg in trip.legs { leg.from < city.ranks.size and leg.to < city.ranks.size }
  claim result
    == "\n\n"
      + totals_of(trip.legs)
      + distinctions(trip, listed)
      + in_columns(rows(city, trip.legs))

  "\n\n{headline(trip)}{distinctions(trip, listed)}{in_columns(rows(city, trip.legs))}"
}

// What a rider should read above these legs.
spec fn totals_of(legs: [Route]) -> [u8] {
  changes = legs.size - 1
  in_words = if changes == 0 {
    "direct".bytes
  } else {
    decimal_with_commas(changes) + if changes == 1 { " change" } else { " changes" }
  }

  in_rand(fare_of(legs)) + ", " + signed_decimal(time_of(legs)) + " min, " + in_words
}

fn headline(trip: Trip) -> Text {
  claim result == totals_of(trip.legs)

  changes = trip.legs.size - 1
  in_words = if changes == 0 { "direct" } else { changes.with_noun("change", "changes") }
  "{fare(trip.cents)}, {trip.minutes} min, {in_words}"
}

// Names the measures on which this trip is better than all the others.
fn distinctions(trip: Trip, listed: [Trip]) -> Text {
  if listed.size == 1 { return "" }

  var words = List<Str>()
  if listed.count(each => each.cents <= trip.cents) == 1 { words.push("cheapest") }
  if listed.count(each => each.minutes <= trip.minutes) == 1 { words.push("quickest") }
  if listed.count(each => each.legs.size <= trip.legs.size) == 1 { words.push("fewest changes") }
  if words.is_empty() { "" } else { " ({words.join(", ")})" }
}

fn rows(city: Network, legs: [Route]) -> List<List<Text>> {
  require every leg in legs { leg.from < city.ranks.size and leg.to < city.ranks.size }

  // Each leg has a row, in order, with its own ranks, route, fare and times.
  claim result.size == legs.size and every at, leg in legs { describes(result[at], city, leg) }

  legs.map(leg => leg_cells(city, leg))
}

spec fn describes(cells: [Text], city: Network, leg: Route) -> Bool {
  wait = if leg.wait_minutes > 0 {
    " + " + signed_decimal(leg.wait_minutes) + " to fill"
  } else {
    []
  }

  cells.size == 4
    and city.ranks.get(leg.from) is some(from)
    and city.ranks.get(leg.to) is some(to)
    and cells[0] == from + " to " + to
    and cells[1] == leg.name
    and cells[2] == in_rand(leg.cents)
    and cells[3] == signed_decimal(leg.ride_minutes) + " min" + wait
}

fn leg_cells(city: Network, leg: Route) -> List<Text> {
  require leg.from < city.ranks.size and leg.to < city.ranks.size
  claim describes(result, city, leg)

  wait = if leg.wait_minutes == 0 { "" } else { " + {leg.wait_minutes} to fill" }
  [between(city, leg.from, leg.to), leg.name, fare(leg.cents), "{leg.ride_minutes} min{wait}"]
}

// Each row is indented, and begins a line.
fn in_columns(cells: [List<Text>]) -> Text {
  var text = ""
  for line in unicode.format_table(cells, [:left, :left, :right]).lines() { text.add("\n  {line}") }
  text
}

fn between(city: Network, from: RankId, to: RankId) -> Text {
  require from < city.ranks.size and to < city.ranks.size

  "{city.ranks[from]} to {city.ranks[to]}"
}

spec fn in_rand(cents: Int) -> [u8] {
  "R" + signed_decimal(cents / 100) + "." + zero_padded(cents % 100, 2)
}

fn fare(cents: Int) -> Text {
  claim if cents >= 0 { result == in_rand(cents) }

  "R{Rand.units(cents)}"
}
