// The ranks, and the one-way routes between them.
import ./naming { Name, match_key }

pub type Rand = Decimal(2)

// A rank's position in its network's `ranks`.
pub type RankId = u32

pub data Route {
  name: Name,
  from: RankId,
  to: RankId,
  cents: u32,
  wait_minutes: u32,  // how long the taxi typically takes to fill
  ride_minutes: u32,
}

// A rider asked for a name that isn't one of these.
pub data UnknownRank { name: Text, ranks: List<Name> }

// The same for a route, with one spelling of each name that there is.
pub data UnknownRoute { name: Text, routes: List<Name> }

// A step from a rank to the rank `to`, which any of the routes at `start..end` will make.
pub data Hop { to: RankId, start: Size, end: Size }

pub type Network {
  pub readonly ranks: List<Name>,
  pub readonly routes: List<Route>,
  pub readonly hops: List<List<Hop>>,  // for each rank, the hops that leave it
}
  claim @hops.size == @ranks.size <= u32.max_value()
  claim every from, leaving in @hops {
    every hop in leaving { hop.to < @ranks.size and is_served(from, hop, @routes) }
  }
  claim every at, route in @routes {
    route.from < @hops.size and any hop in @hops[route.from] { hop.start <= at < hop.end }
  }

// Whether all the routes that a hop names go its way.
spec fn is_served(from: Int, hop: Hop, routes: [Route]) -> Bool {
  hop.start < hop.end <= routes.size
    and every at in hop.start..hop.end { routes[at].from == from and routes[at].to == hop.to }
}

pub fn Route.minutes(self) -> Int { Int(@wait_minutes) + Int(@ride_minutes) }

// Routes between the same two ranks share a hop if they're next to each other in `routes`.
pub fn Network.new(take ranks: List<Name>, take routes: List<Route>) -> Network {
  require ranks.size <= u32.max_value()
  require every route in routes { route.from < ranks.size and route.to < ranks.size }
  claim result.ranks == old ranks and result.routes == old routes

  var hops = List.filled(ranks.size, List<Hop>())
  for at, route in routes {
    edit leaving = hops[route.from]
    if leaving.last() is some(last) and last.to == route.to and last.end == at {
      leaving[leaving.size - 1].end = at + 1
    } else {
      leaving.push(Hop { to: route.to, start: at, end: at + 1 })
    }
  }

  Network { ranks, routes, hops }
}

// The position of the hop that joins these ranks. There has to be one, in a network whose routes
// are sorted.
pub inline fn Network.hop_to(self, from: RankId, to: RankId) -> Size {
  require from < @hops.size

  @hops[from].partition_point(hop => hop.to < to)
}

pub fn Network.has_route(self, route: Route) -> Bool {
  claim result == @routes.has(route)

  leaving = @hops.get(route.from) else return false
  leaving.any(hop => hop.to == route.to and @routes[hop.start..hop.end].has(route))
}

// One spelling of each, in order of their keys, as ranks are.
pub fn Network.route_names(self) -> List<Name> {
  keys = @routes.map(route => match_key(route.name))
  var positions = List.filled_by(keys.size, at => at).sorted_by(at => keys[at][..])
  positions.dedup_by(at => keys[at][..])
  positions.map(at => @routes[at].name)
}

// Whether this network is the part of the whole one that lies among some of its ranks. `ids` has
// the id that each of this one's ranks has there.
pub spec fn Network.is_part_of(self, whole: Network, ids: [RankId]) -> Bool {
  @ranks.size == ids.size
    and (every at, id in ids { whole.ranks.get(id) == @ranks[at] })
    and are_kept(@routes, whole.routes, ids, ids)
}

// Whether `kept` has just the routes that lead from one of the starts to one of the ids.
pub spec fn are_kept(kept: [Route], routes: [Route], starts: [RankId], ids: [RankId]) -> Bool {
  (every route in kept { routes.has(route.with_ids(ids)) }) and every route in routes {
    if starts.has(route.from) and ids.has(route.to) {
      any each in kept { each.with_ids(ids) == route }
    }
  }
}

pub spec fn Route.with_ids(self, ids: [RankId]) -> Route {
  Route { ..self, from: ids.get(@from) else 0, to: ids.get(@to) else 0 }
}
