import random
import ./model
import ./network { Route }
import ./packed_v1
import ./walk_v1
import ./samples {
  FewRoutes, TownRoute, corridor, file_of, network_of, resealed, route, town_of, town_size,
}

fn answer(file: packed_v1.Packed, from: RankId, to: RankId) -> Choices {
  choices(walk_v1.excerpt_of(file, from, to))
}

fn compare_with_every_trip(city: Network) {
  bytes = file_of(city)
  file = packed_v1.open(bytes)
  for from in 0..u32(city.ranks.size) {
    for to in 0..u32(city.ranks.size) {
      listed = answer(file, from, to).trips
      unbeaten = model.unbeaten_trips(city.routes, from, to)
      expect listed.all(trip => unbeaten.has(trip.legs))
      expect listed.map(trip => (trip.cents, trip.minutes, Int(trip.legs.size))).sorted()
        == Set.of(unbeaten.map(legs => model.measures_of(legs))).keys().sorted()
    }
  }
}

test "the choices are the unbeaten trips, with one for each tie" (drawn: FewRoutes) {
  compare_with_every_trip(town_of(drawn))
}

test "the same holds for long trips with many trade-offs" {
  for seed in u64(0)..30 { compare_with_every_trip(corridor(9, seed)) }
}

fn compare_with_plain_search(city: Network, origins: [RankId]) {
  bytes = file_of(city)
  file = packed_v1.open(bytes)
  for from in origins {
    for to, expected in model.unbeaten_measures(city.routes, city.ranks.size, from) {
      listed = answer(file, from, u32(to)).trips
      expect listed.map(trip => model.measures_of(trip.legs)).sorted() == expected.sorted()
    }
  }
}

test "a town with any number of routes agrees with a plain search" (drawn: List<TownRoute>) {
  compare_with_plain_search(town_of(drawn), List.filled_by(town_size, rank => u32(rank)))
}

test "so does a city that takes several batches to search" {
  rank_count = 150
  var rng = random.new(1), routes = List<Route>()
  for from in 0..rank_count {
    for _ in 0..4 {
      routes.push(
        route(u32(from), u32(rng.below(rank_count)), u32(rng.below(30)), u32(rng.below(30)))
      )
    }
  }

  compare_with_plain_search(network_of(rank_count, routes), [0, 63, 64, 149])
}

test "there's no limit on changes, and a one-way ring is never ridden backward" {
  bytes = file_of(network_of(300, List.filled_by(300, at => route(u32(at), u32((at + 1) % 300)))))
  listed = answer(packed_v1.open(bytes), 200, 199).trips
  expect listed.size == 1 and listed[0].legs.size == 299 and listed[0].cents == 299_000
}

test "a hub can have more hops than a word has bits" {
  spokes = List.filled_by(99, at => u32(at + 1))
  routes = spokes.map(spoke => route(0, spoke, spoke)) + spokes.map(spoke => route(spoke, 0, 1000))
  bytes = file_of(network_of(100, routes))
  file = packed_v1.open(bytes)
  for spoke in spokes[1..] {
    expect answer(file, 1, spoke).trips.map(trip => trip.cents) == [1000 + Int(spoke)]
  }
}

test "the largest fares and times add up exactly" {
  most = u32.max_value()
  first = Route { ..route(0, 1, most, most), wait_minutes: most }
  bytes = file_of(network_of(3, [first, Route { ..first, from: 1, to: 2 }]))
  trip = answer(packed_v1.open(bytes), 0, 2).trips[0]
  expect trip.cents == 8_589_934_590 and trip.minutes == 17_179_869_180
}

test "a forged file is refused, or gives trips by its own routes" (edits: List<(u16, u8)>) {
  var bytes = file_of(corridor(town_size, 1))
  for (at, byte) in edits.first_items(2) { bytes[bytes.size - 1 - at % bytes.size] = byte }
  bytes = resealed(bytes)

  file = packed_v1.open(bytes) catch _ { return }
  for from in 0..u32(file.city.ranks.size) {
    for to in 0..u32(file.city.ranks.size) {
      found = answer(file, from, to) catch _ { continue }
      expect found.trips.all(trip => trip.legs.all(leg => file.city.routes.has(leg)))
    }
  }
}
