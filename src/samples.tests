// Routes and networks for the other tests to use.
import ./network { Network, RankId, Route }

pub fn route(from: RankId, to: RankId, cents: u32 = 1000, minutes: u32 = 10) -> Route {
  Route { name: "T", from, to, cents, wait_minutes: 0, ride_minutes: minutes }
}

pub fn network_of(rank_count: Size, routes: [Route]) -> Network {
  Network.new(List.filled_by(rank_count, rank => "Rank {rank}"), copy routes)
}
