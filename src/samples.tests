// Routes, networks and packed files for the other tests to use.
import crc
import ./plain_merge
import ./network { Network, RankId, Route }
import ./plain_packer

pub fn route(from: RankId, to: RankId, cents: u32 = 1000, minutes: u32 = 10) -> Route {
  Route { name: "T", from, to, cents, wait_minutes: 0, ride_minutes: minutes }
}

pub fn network_of(rank_count: Size, routes: [Route]) -> Network {
  Network.new(List.filled_by(rank_count, rank => "Rank {rank}"), copy routes)
}

// A town has few ranks, fares and times, so that ties, loops and rival routes are common.
pub const town_size = 6

type TownRank = u32 where it < town_size
type Amount = u32 where it <= 5

pub data TownRoute { from: TownRank, to: TownRank, cents: Amount, wait: Amount, ride: Amount }

// Few enough routes that a test can try every trip.
pub type FewRoutes = List<TownRoute> where it.size <= 40

pub fn town_of(drawn: [TownRoute]) -> Network {
  routes = List.filled_by(drawn.size, at => {
    TownRoute { from, to, cents, wait, ride } = drawn[at]
    Route { name: "T{at}", from, to, cents, wait_minutes: wait, ride_minutes: ride }
  })

  network_of(town_size, routes.sorted_by(each => (each.from, each.to)))
}

pub fn file_of(city: Network) -> List<u8> { plain_packer.pack(city, plain_merge.graph_of(city)) }

// Makes a file's checksum right for whatever it holds.
pub fn resealed(take file: List<u8>) -> List<u8> {
  file.truncate(file.size - 4)
  file.put_le32(crc.crc32(0, file))
  file
}
