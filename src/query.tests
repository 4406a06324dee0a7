import random
import ./model
import ./network { Route }
import ./packed
import ./packed_v1
import ./samples {
  FewRoutes, TownRoute, corridor, excerpt_of, file_of, forged, network_of, region, route, town_of,
  town_size, v1_file_of,
}
import ./walk_v1

data Listed { legs: List<Route>, cents: Int, minutes: Int }

// An excerpt numbers its own ranks, but the samples' names say what their numbers were.
fn listed_in(part: Excerpt) -> List<Listed> {
  ranks = part.city.ranks.map(name => u32(name.trim_prefix("Rank ").to_int() else 0))
  choices(part).trips.map(trip => {
    legs = trip.legs.map(leg => Route { ..leg, from: ranks[leg.from], to: ranks[leg.to] })
    Listed { legs, cents: trip.cents, minutes: trip.minutes }
  })
}

fn answer(file: [u8], from: RankId, to: RankId) -> List<Listed> {
  listed_in(excerpt_of(file, from, to))
}

fn compare_with_every_trip(city: Network) {
  file = file_of(city)
  for from in 0..u32(city.ranks.size) {
    for to in 0..u32(city.ranks.size) {
      listed = answer(file, from, to)
      unbeaten = model.unbeaten_trips(city.routes, from, to)
      expect listed.all(trip => unbeaten.has(trip.legs))
      expect listed.map(trip => (trip.cents, trip.minutes, Int(trip.legs.size))).sorted()
        == Set.of(unbeaten.map(legs => model.measures_of(legs))).keys().sorted()
    }
  }
}

test "the choices are the unbeaten trips, with one for each tie" (drawn: FewRoutes) {
  compare_with_every_trip(town_of(drawn))
}

test "the same holds for long trips with many trade-offs" {
  for seed in u64(0)..30 { compare_with_every_trip(corridor(9, seed)) }
}

fn compare_with_plain_search(city: Network, origins: [RankId]) {
  file = file_of(city)
  for from in origins {
    for to, expected in model.unbeaten_measures(city.routes, city.ranks.size, from) {
      listed = answer(file, from, u32(to))
      expect listed.map(trip => model.measures_of(trip.legs)).sorted() == expected.sorted()
    }
  }
}

test "a town with any number of routes agrees with a plain search" (drawn: List<TownRoute>) {
  compare_with_plain_search(town_of(drawn), List.filled_by(town_size, rank => u32(rank)))
}

test "so does a city that takes several batches to search" {
  rank_count = 150
  var rng = random.new(1), routes = List<Route>()
  for from in 0..rank_count {
    for _ in 0..4 {
      routes.push(
        route(u32(from), u32(rng.below(rank_count)), u32(rng.below(30)), u32(rng.below(30)))
      )
    }
  }

  compare_with_plain_search(network_of(rank_count, routes), [0, 63, 64, 149])
}

// Long enough that there's no time to try every mix of a line's routes.
type StepCount = u32 where 24 <= it <= 30

// Each step of a line takes its own power of two in either cents or minutes, in any order, so no
// mix of them beats another. Cheap shortcuts beat nearly all, directly or through rank 2. Rank 0
// leads to the line, and the last rank from it, by ordinary rival routes.
fn rival_line(step_count: StepCount, has_hub: Bool, seed: u64) -> Network {
  var rng = random.new(seed), routes = List<Route>()
  var weights = List.filled_by(step_count, step => u32(1 << step))
  rng.shuffle(edit weights)
  line = [u32(1)] + List.filled_by(step_count, step => u32(step + 3))
  last = step_count + 3
  for at, weight in weights {
    routes.extend([
      route(line[at], line[at + 1], weight, 0),
      route(line[at], line[at + 1], 0, weight),
    ])
  }

  (cents, minutes) = (u32(rng.below(6)), u32(rng.below(6)))
  for at, rank in line {
    if has_hub {
      routes.extend([route(rank, 2, cents, minutes), route(2, rank, 0, 0)])
    } else {
      routes.extend(line[at + 1..].map(later => route(rank, later, cents, minutes)))
    }
  }

  for (from, to) in [(u32(0), u32(1)), (last - 1, last)] {
    for _ in 0..=rng.below(3) {
      routes.push(route(from, to, u32(rng.below(3000)), u32(rng.below(60))))
    }
  }

  network_of(last + 1, routes)
}

test "few choices are found quickly, however many mixes of rival routes they beat" (
  step_count: StepCount,
  has_hub: Bool,
  seed: u64,
) {
  city = rival_line(step_count, has_hub, seed)
  file = file_of(city)
  for from in u32(0)..2 {
    for to, expected in model.unbeaten_measures(city.routes, city.ranks.size, from) {
      // Filling a node is slow in a test, so only the longest question waits for a real crowd.
      part = excerpt_of(file, from, u32(to))
      found = if from == 0 and to == city.ranks.size - 1 { choices(part) } else { price(part, 16) }
      expect found.trips.map(trip => model.measures_of(trip.legs)).sorted() == expected.sorted()
    }
  }
}

// Small cities never crowd a node, so this looks for yardsticks from the first one.
fn compare_with_yardsticks(city: Network, origins: [RankId]) {
  file = file_of(city)
  for from in origins {
    for to in 0..u32(city.ranks.size) {
      part = excerpt_of(file, from, to)
      (with_yardsticks, without) = (price(part, 0).trips, price(part, u32.max_value()).trips)
      expect with_yardsticks.size == without.size and with_yardsticks.all(trip => without.has(trip))
    }
  }
}

test "yardsticks change none of a town's trips, even those that tie" (drawn: List<TownRoute>) {
  compare_with_yardsticks(town_of(drawn), List.filled_by(town_size, rank => u32(rank)))
}

test "nor those of a corridor, where a sample leaves trips out" (seed: u64) {
  compare_with_yardsticks(corridor(20, seed), [0])
}

test "there's no limit on changes, and a one-way ring is never ridden backward" {
  bytes = file_of(network_of(300, List.filled_by(300, at => route(u32(at), u32((at + 1) % 300)))))
  listed = answer(bytes, 200, 199)
  expect listed.size == 1 and listed[0].legs.size == 299 and listed[0].cents == 299_000
}

test "a hub can have more hops than a word has bits" {
  spokes = List.filled_by(99, at => u32(at + 1))
  routes = spokes.map(spoke => route(0, spoke, spoke)) + spokes.map(spoke => route(spoke, 0, 1000))
  file = file_of(network_of(100, routes))
  for spoke in spokes[1..] {
    expect answer(file, 1, spoke).map(trip => trip.cents) == [1000 + Int(spoke)]
  }
}

test "rival routes are all tried, even if they aren't next to each other" {
  routes = [route(0, 1, 100, 9), route(0, 2), route(0, 1, 900, 1)]
  nodes = [Node { rank: 1, next: [] }, Node { rank: 0, next: [0] }]
  part = Excerpt.new(Network.new(["A", "B", "C"], routes), nodes, 1)
  expect choices(part).trips.map(trip => trip.cents) == [100, 900]
}

test "the largest fares and times add up exactly" {
  most = u32.max_value()
  first = Route { ..route(0, 1, most, most), wait_minutes: most }
  bytes = file_of(network_of(3, [first, Route { ..first, from: 1, to: 2 }]))
  trip = answer(bytes, 0, 2)[0]
  expect trip.cents == 8_589_934_590 and trip.minutes == 17_179_869_180
}

test "a forged file of version 1 is refused, or gives trips by its own routes" (
  edits: List<(u16, u8)>,
) {
  bytes = forged(v1_file_of(corridor(town_size, 1)), edits)
  file = packed_v1.open(bytes) catch _ { return }
  for from in 0..u32(file.city.ranks.size) {
    for to in 0..u32(file.city.ranks.size) {
      found = choices(walk_v1.excerpt_of(file, from, to)) catch _ { continue }
      expect found.trips.all(trip => trip.legs.all(leg => file.city.routes.has(leg)))
    }
  }
}

// Ties are where two versions could differ, so this compares the legs themselves, and their order.
fn compare_with_version_1(city: Network, origins: [RankId]) {
  (file, old_bytes) = (file_of(city), v1_file_of(city))
  old_file = packed_v1.open(old_bytes)
  for from in origins {
    for to in 0..u32(city.ranks.size) {
      expect answer(file, from, to) == listed_in(walk_v1.excerpt_of(old_file, from, to))
    }
  }
}

test "a town's trips are those that version 1 gives" (drawn: List<TownRoute>) {
  compare_with_version_1(town_of(drawn), List.filled_by(town_size, rank => u32(rank)))
}

test "so are those of a region with hubs" (seed: u64) {
  compare_with_version_1(region(50, each(3, 100, 1 << 32), seed), [0, 7])
  compare_with_version_1(corridor(20, seed), [0, 7])
}

test "an excerpt can have the whole city, and still gives the same trips" (seed: u64, from: u8) {
  city = each(region(30, 3, seed), corridor(30, seed))
  file = file_of(city)
  for to in u32(0)..30 {
    part = packed.excerpt_in(file, "Rank {from % 30}", "Rank {to}", :whole_city)
    expect part.city == city and listed_in(part) == answer(file, from % 30, to)
  }
}

test "a forged file is refused, or gives trips by its own routes" (
  edits: List<(u16, u8)>,
  from: u8,
) {
  bytes = forged(file_of(region(20, 10, 1)), edits)
  for to in u32(0)..20 {
    part = excerpt_of(bytes, from % 20, to) catch _ { continue }
    expect choices(part).trips.all(trip => trip.legs.all(leg => part.city.routes.has(leg)))
  }
}
