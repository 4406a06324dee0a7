// Routes, networks and packed files for the other tests to use.
import crc
import random
import ./excerpt { Excerpt }
import ./merge
import ./naming { Name }
import ./network { Network, RankId, Route }
import ./packed
import ./packer
import ./packer_v1
import ./plain_merge
import ./plain_search

pub fn route(from: RankId, to: RankId, cents: u32 = 1000, minutes: u32 = 10) -> Route {
  Route { name: "T", from, to, cents, wait_minutes: 0, ride_minutes: minutes }
}

// Routes are sorted by their ranks, as they are when they're read from CSV.
pub fn network_of(rank_count: Size, routes: [Route]) -> Network {
  ranks: List<Name> = List.filled_by(rank_count, rank => "Rank {rank}")
  Network.new(ranks, routes.sorted_by(each => (each.from, each.to)))
}

// A town has few ranks, fares and times, so that ties, loops and rival routes are common.
pub const town_size = 6

type TownRank = u32 where it < town_size
type Amount = u32 where it <= 5

pub data TownRoute { from: TownRank, to: TownRank, cents: Amount, wait: Amount, ride: Amount }

// Few enough routes that a test can try every trip.
pub type FewRoutes = List<TownRoute> where it.size <= 40

pub fn town_of(drawn: [TownRoute]) -> Network {
  routes = List.filled_by(drawn.size, at => {
    TownRoute { from, to, cents, wait, ride } = drawn[at]
    Route { name: "T{at}", from, to, cents, wait_minutes: wait, ride_minutes: ride }
  })

  network_of(town_size, routes)
}

// Routes join only nearby ranks and the dearer ones are quicker, so that trips are long and many
// are worth listing. Generated towns seldom have either.
pub fn corridor(rank_count: Size, seed: u64) -> Network {
  var rng = random.new(seed), routes = List<Route>()
  for from in 0..rank_count {
    for to in max(from - 1, 0)..min(from + 3, rank_count) {
      for _ in 0..rng.below(3) {
        price = rng.below(10)
        routes.push(route(u32(from), u32(to), u32(price), u32(10 - price + rng.below(4))))
      }
    }
  }

  network_of(rank_count, routes)
}

// Every tenth rank is a hub, with more hops than a twig has. Fares and times are drawn below
// `spread`, so a small one makes ties, and a large one makes trips that don't fit in a Word.
pub fn region(rank_count: Size, spread: Size, seed: u64) -> Network {
  var rng = random.new(seed), routes = List<Route>()
  hub_count = rank_count.ceil_div(10)
  for rank in 0..rank_count {
    ends = [rng.below(hub_count) * 10, rng.below(hub_count) * 10, (rank + 1) % rank_count]
    for end in ends.first_items(1 + rng.below(3)) {
      for (from, to) in [(u32(rank), u32(end)), (u32(end), u32(rank))] {
        for _ in 0..each_way(edit rng) {
          routes.push(route(from, to, u32(rng.below(spread)), u32(rng.below(spread))))
        }
      }
    }
  }

  network_of(rank_count, routes)
}

// Rank 0 is a hub with more hops than two words have bits. Every third spoke is a small hub itself,
// so its node is a trunk. Each of the last three ranks has a route to the hub, and quicker ones to
// the spokes of two of those words, so its patterns only go on from the hub by the third.
pub fn great_hub() -> Network {
  (spoke_count, first_leaf, first_feeder) = (u32(96), u32(97), u32(117))
  var routes = List<Route>()
  for spoke in u32(1)..=spoke_count {
    routes.push(route(0, spoke, spoke))
    if spoke % 3 == 0 {
      for leaf in first_leaf..first_feeder { routes.push(route(spoke, leaf, (spoke * leaf) % 200)) }
    }

    for word in u32(0)..3 {
      if (spoke - 1) / 32 != word { routes.push(route(first_feeder + word, spoke, 500)) }
    }
  }

  for word in u32(0)..3 { routes.push(route(first_feeder + word, 0, 500)) }
  network_of(first_feeder + 3, routes)
}

// How many routes go one way between two ranks that are joined.
fn each_way(edit rng: random.Rng) -> Size { [0, 1, 1, 1, 1, 1, 2, 3][rng.below(8)] }

pub fn file_of(city: Network) -> List<u8> { packer.pack(city, merge.graph_of(city)) }

// What the program used to write.
pub fn v1_file_of(city: Network) -> List<u8> { packer_v1.pack(city, plain_merge.graph_of(city)) }

pub fn excerpt_of(file: [u8], from: RankId, to: RankId) -> Excerpt {
  packed.excerpt_in(file, "Rank {from}", "Rank {to}")
}

// The ranks of each pattern that the plain search finds from this origin, in its order.
pub fn plain_patterns(city: Network, origin: RankId) -> List<List<RankId>> {
  var found: List<List<RankId>> = [[origin]]
  for pattern in plain_search.patterns_from(city, origin)[1..] {
    found.push(found[pattern.parent] + [pattern.rank])
  }

  found
}

// Makes a file's checksum right for whatever it holds.
pub fn resealed(take file: List<u8>) -> List<u8> {
  file.truncate(file.size - 4)
  file.put_le32(crc.crc32(0, file))
  file
}

// Makes up to two of these edits, and hides them from the checksum. Each is a distance from the
// file's end, and a byte.
pub fn forged(take file: List<u8>, edits: [(u16, u8)]) -> List<u8> {
  for (at, byte) in edits.first_items(2) { file[file.size - 1 - at % file.size] = byte }
  resealed(file)
}
