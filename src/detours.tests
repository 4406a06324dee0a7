import ./model
import ./network { Route }
import ./samples { FewRoutes, TownRoute, corridor, network_of, region, route, town_of, town_size }

fn legs_in(found: Choices) -> List<List<Route>> { found.trips.map(trip => trip.legs) }

test "the choices are the unbeaten trips, with one for each tie" (drawn: FewRoutes) {
  town = town_of(drawn)
  for to in u32(0)..town_size {
    listed = legs_in(choices(town, 0, to))
    unbeaten = model.unbeaten_trips(town.routes, 0, to)
    expect listed.all(legs => unbeaten.has(legs))
    expect listed.map(legs => model.measures_of(legs)).sorted()
      == Set.of(unbeaten.map(legs => model.measures_of(legs))).keys().sorted()
  }
}

test "larger cities agree with a plain search" (seed: u64) {
  city = each(corridor(20, seed), region(50, 3, seed), region(50, 1 << 32, seed))
  for to, expected in model.unbeaten_measures(city.routes, city.ranks.size, 1) {
    expect legs_in(choices(city, 1, u32(to))).map(legs => model.measures_of(legs)).sorted()
      == expected.sorted()
  }
}

test "taking away a route that no choice uses changes none, even where trips tie" (
  drawn: List<TownRoute>,
  seed: u64,
) {
  city = each(town_of(drawn), region(20, 2, seed))
  listed = legs_in(choices(city, 0, 5))
  for gone in city.routes {
    if listed.any(legs => legs.has(gone)) { continue }

    rest = Network.new(city.ranks, city.routes.filter(other => other != gone))
    expect legs_in(choices(rest, 0, 5)) == listed
  }
}

// Ranks 0 to 30 are a line, with a billion mixes of routes of which none beats another.
fn rival_line() -> List<Route> {
  List.filled_by(30, at => u32(at)).flat_map(at => {
    [route(at, at + 1, u32(1) << at, 0), route(at, at + 1, 0, u32(1) << at)]
  })
}

test "a line of rival routes is left alone if it leads somewhere else" {
  city = network_of(33, rival_line() + [route(0, 31, u32.max_value(), u32.max_value())])
  expect [2, 31, 32].map(to => choices(city, 0, u32(to)).trips.size) == [4, 1, 0]
}

test "and so is one that a trip of as many legs beats" {
  stops = [u32(0)] + List.filled_by(29, at => u32(31 + at)) + [u32(30)]
  free = List.filled_by(30, at => route(stops[at], stops[at + 1], 0, 0))
  expect legs_in(choices(network_of(60, rival_line() + free), 0, 30)) == [free]
}
