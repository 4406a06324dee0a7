// Puts results into the words that the command prints.
import unicode
import ./graph { Graph }
import ./network { Name, Network, Rand, RankId, Route }
import ./trips { Choices, Trip }

const max_suggestions = 5

pub fn packing(city: Network, merged: Graph, file_size: Size) -> Text {
  ranks = city.ranks.size.with_noun("rank", "ranks")
  routes = city.routes.size.with_noun("route", "routes")
  patterns = merged.pattern_count.with_noun("transfer pattern", "transfer patterns")
  edges = merged.edge_count(city).with_noun("edge", "edges")
  """
    Found {patterns} among {ranks} and {routes}.
    Packed a graph of {edges} into {file_size.with_commas()} bytes.
    """
}

pub fn unknown_rank(ranks: [Name], name: Str) -> Text {
  key = network.rank_key(name)
  similar = ranks.filter(rank => network.rank_key(rank).contains(key))
  message = "there's no rank called '{name}'"
  if key.is_empty() or similar.is_empty() { return message }

  "{message}. Did you mean {similar.first_items(max_suggestions).join(" or ")}?"
}

// The cheapest trip comes first, and the quicker of two that cost the same.
pub fn answer(city: Network, origin: RankId, destination: RankId, choices: Choices) -> Text {
  journey = between(city, origin, destination)
  if choices.trips.is_empty() { return "No taxis lead from {journey}." }

  var text = "{journey}: {choices.trips.size.with_noun("choice", "choices")}"
  for trip in choices.trips.sorted_by(each => (each.cents, each.minutes)) {
    text.add("\n\n{headline(trip)}{distinctions(trip, choices.trips)}")
    rows = trip.legs.map(leg => leg_cells(city, leg))
    for line in unicode.format_table(rows, [:left, :left, :right]).lines() {
      text.add("\n  {line}")
    }
  }

  text
}

fn headline(trip: Trip) -> Text {
  changes = trip.legs.size - 1
  in_words = if changes == 0 { "direct" } else { changes.with_noun("change", "changes") }
  "{fare(trip.cents)}, {trip.minutes} min, {in_words}"
}

// Names the measures on which this trip is better than all the others.
fn distinctions(trip: Trip, listed: [Trip]) -> Text {
  if listed.size == 1 { return "" }

  var words = List<Str>()
  if listed.count(each => each.cents <= trip.cents) == 1 { words.push("cheapest") }
  if listed.count(each => each.minutes <= trip.minutes) == 1 { words.push("quickest") }
  if listed.count(each => each.legs.size <= trip.legs.size) == 1 { words.push("fewest changes") }
  if words.is_empty() { "" } else { " ({words.join(", ")})" }
}

fn leg_cells(city: Network, leg: Route) -> List<Text> {
  wait = if leg.wait_minutes == 0 { "" } else { " + {leg.wait_minutes} to fill" }
  [between(city, leg.from, leg.to), leg.name, fare(leg.cents), "{leg.ride_minutes} min{wait}"]
}

fn between(city: Network, from: RankId, to: RankId) -> Text {
  "{city.ranks[from]} to {city.ranks[to]}"
}

fn fare(cents: Int) -> Text { "R{Rand.units(cents)}" }
