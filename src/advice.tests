import random
import ./closures { Closure, Filter }
import ./model
import ./network { Route }
import ./packed
import ./samples { FewRoutes, file_of, forged, region, town_of, v1_file_of }
import ./walk_v1

// Whether no closure names the route or either of its ranks. The samples' names are spelled just
// one way.
fn is_open(route: Route, city: Network, given: [Closure]) -> Bool {
  (from, to): (Text, Text) = (city.ranks[route.from], city.ranks[route.to])
  not given.any(closure => match closure {
    :rank(name) => name == from or name == to
    :routes(filter) => (filter.name else "{route.name}") == route.name
      and (filter.from else from) == from
      and (filter.to else to) == to
  })
}

// A few closures of any kind, each of which matches something.
fn closures_in(city: Network, edit rng: random.Rng) -> List<Closure> {
  var given = List<Closure>()
  for _ in 0..rng.below(5) {
    route = rng.choice(city.routes) else break
    (name, from, to): (Text, Text, Text) =
      (route.name, city.ranks[route.from], city.ranks[route.to])
    kinds: List<Closure> = [
      :rank(to),
      :routes(Filter { from }),
      :routes(Filter { from, to }),
      :routes(Filter { name, from, to }),
      :routes(Filter { name, to }),
    ]
    given.push(kinds[rng.below(kinds.size)])
  }

  given
}

fn advice_for(as_packed: Excerpt, given: [Closure], leaving: [Text] = []) -> Advice {
  now = ExcerptNow.new(as_packed, leaving)
  var closed = Closures.new(now.part.city)
  for closure in given { closed.add(closure) }
  for_conditions(now, closed)
}

// Returns the advice, once it's passed the checks that need no model of the best trips.
fn checked_advice(part: Excerpt, given: [Closure], leaving: [Text]) -> Advice {
  found = advice_for(part, given, leaving)
  expect found == advice_for(part, given.reversed() + given, leaving)
  expect found == advice_for(part, given, leaving.reversed() + leaving)
  for end in [part.origin(), part.destination] {
    if given.has(:rank(part.city.ranks[end])) {
      expect found == :closed(end)
      return found
    }
  }

  :as_usual(usual) = advice_for(part, [], leaving) else panic("nothing is closed")
  if leaving.is_empty() { expect usual == query.choices(part) }

  left = usual.trips.filter(trip => trip.legs.all(leg => is_open(leg, part.city, given)))
  expect left.all(trip => found.trips().has(trip))
  if left.size == usual.trips.size {
    expect found == :as_usual(usual)
  } else {
    expect found is :changed(_, loss)
      and loss == Loss { ruled_out: usual.trips.size - left.size, usual: usual.trips.size }
  }

  found
}

// Asks the way from the first rank to each other one, with nothing closed and with a few closures.
// `compare` gets the trips, the routes that are open, and the destination.
fn check_city(city: Network, leaving: [Text], seed: u64, compare: fn([Trip], [Route], RankId)) {
  var rng = random.new(seed)
  (file, old_file) = (file_of(city), v1_file_of(city))
  for to in city.ranks[1..] {
    part = packed.excerpt_in(file, city.ranks[0], to, :whole_city)
    old_part = walk_v1.excerpt_in(old_file, city.ranks[0], to)
    for given in [[], closures_in(city, edit rng)] {
      found = checked_advice(part, given, leaving)
      expect advice_for(old_part, given, leaving) == found

      open = city.routes.filter(route => is_open(route, city, given))
      compare(found.trips(), open, part.destination)
    }
  }
}

fn measures_of(listed: [Trip]) -> List<model.Measures> {
  listed.map(trip => model.measures_of(trip.legs)).sorted()
}

fn compare_with_plain_search(city: Network, seed: u64) {
  check_city(city, [], seed, (listed, open, to) => {
    expect listed.all(trip => trip.legs.all(leg => open.has(leg)))
    expect measures_of(listed) == model.unbeaten_measures(open, city.ranks.size, 0)[to].sorted()
  })
}

test "a town's trips are the best that are open, and the usual ones stay" (
  drawn: FewRoutes,
  seed: u64,
) {
  compare_with_plain_search(town_of(drawn), seed)
}

test "so it is in a region, with many ties or few" (seed: u64) {
  compare_with_plain_search(region(20, each(2, 100), seed), seed)
}

test "a usual choice stays, though a search would break its tie the other way" {
  city = samples.network_of(6, [
    samples.route(0, 1, 5),
    samples.route(1, 4, 5),
    samples.route(4, 5, 5),
    samples.route(0, 2, 5),
    samples.route(2, 3, 5),
    samples.route(3, 5, 5),
    samples.route(0, 5, 99),
  ])
  part = packed.excerpt_in(file_of(city), "Rank 0", "Rank 5", :whole_city)
  usual = query.choices(part).trips.filter(trip => trip.legs.size == 3)
  expect not detours.choices(city, 0, 5).trips.has(usual[0])
  expect advice_for(part, [:routes(Filter { from: "Rank 0", to: "Rank 5" })]).trips() == usual
  expect advice_for(part, [], ["T"]).trips().has(usual[0])
}

test "a forged file is refused, or gives trips by its own open routes" (
  edits: List<(u16, u8)>,
  to: u8,
) {
  bytes = forged(file_of(region(20, 10, 1)), edits)
  part = packed.excerpt_in(bytes, "Rank 1", "Rank {to % 20}", :whole_city) catch _ { return }
  given: List<Closure> = [:rank(part.city.ranks[10])]
  for trip in advice_for(part, given).trips() {
    expect trip.legs.all(leg => part.city.routes.has(leg) and is_open(leg, part.city, given))
  }
}

// Its routes share three names, so a later leg often has the name of a taxi that's leaving.
fn with_shared_names(town: Network) -> Network {
  routes = List.filled_by(town.routes.size, at => Route { ..town.routes[at], name: "T{at % 3}" })
  Network.new(town.ranks, routes)
}

test "with taxis leaving, a town's trips are the best by the times that are shown" (
  drawn: FewRoutes,
  seed: u64,
) {
  leaving: List<Text> = each(["T0"], ["T1", "T2"])
  check_city(with_shared_names(town_of(drawn)), leaving, seed, (listed, open, to) => {
    unbeaten = model.unbeaten_trips(open, 0, to, leaving)
    expect listed.all(trip => unbeaten.has(trip.legs))
    expect measures_of(listed)
      == Set.of(unbeaten.map(legs => model.measures_of(legs))).keys().sorted()
  })
}

fn legs_of(found: Advice) -> Set<List<Route>> { Set.of(found.trips().map(trip => trip.legs)) }

test "naming a taxi that no listed trip begins with changes nothing, even where trips tie" (
  drawn: FewRoutes,
) {
  town = town_of(drawn)
  part = packed.excerpt_in(file_of(town), "Rank 0", "Rank 5", :whole_city)
  for route in town.routes {
    listed = legs_of(advice_for(part, [], [route.name]))
    if listed.any(legs => legs[0].name == route.name) { continue }

    expect listed == legs_of(advice_for(part, []))
  }
}

test "a taxi that's leaving brings out a trip that the graph doesn't have" {
  city = samples.network_of(3, [
    Route { ..samples.route(0, 1, 4, 4), name: "Slow to fill", wait_minutes: 25 },
    samples.route(1, 2, 6, 4),
    samples.route(0, 2, 10, 10),
  ])
  part = packed.excerpt_in(file_of(city), "Rank 0", "Rank 2", :whole_city)
  expect part.nodes.all(node => node.rank != 1)
  expect advice_for(part, [], ["Slow to fill"]).trips().map(trip => trip.minutes).sorted()
    == [8, 10]
}
