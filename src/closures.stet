// Which of a city's ranks and routes a rider has been told are closed.
import ./network { Name, Network, RankId, Route, UnknownRank, match_key }

// Names are as the rider wrote them.
pub type Closure = rank(Text) | routes(Filter)

// The routes that match all of these names that are given.
pub data Filter { name: Text? = none, from: Text? = none, to: Text? = none }

// Why a closure can't be what the rider meant. An unknown route comes with the names that there
// are.
pub type Slip = unknown_rank(UnknownRank) | unknown_route(Text, List<Name>) | matches_no_route

// Each list has an item for each of the city's ranks, or each of its routes.
pub type Closures {
  pub readonly city: read Network,
  rank_keys: List<Text>,
  route_keys: List<Text>,
  closed_ranks: List<Bool>,
  closed_routes: List<Bool>,  // not counting those that only join a closed rank
}

pub fn Closures.new(city: Network) -> Closures {
  Closures {
    city,
    rank_keys: city.ranks.map(name => match_key(name)),
    route_keys: city.routes.map(route => match_key(route.name)),
    closed_ranks: List.filled(city.ranks.size, false),
    closed_routes: List.filled(city.routes.size, false),
  }
}

// A closure is matched against the whole city, so it may repeat an earlier one.
pub fn Closures.add(edit self, closure: Closure) fails Slip {
  match closure {
    :rank(name) => @closed_ranks = either(@closed_ranks, @ranks_named(name))
    :routes(filter) => @closed_routes = either(@closed_routes, @routes_matching(filter))
  }
}

fn either(one: [Bool], other: [Bool]) -> List<Bool> {
  require one.size == other.size

  List.filled_by(one.size, at => one[at] or other[at])
}

// Whether each key is this name's. With no name, they all are.
fn matches(keys: [Text], name: Text?) -> List<Bool> {
  wanted = match_key(name else return List.filled(keys.size, true))
  keys.map(key => key == wanted)
}

fn Closures.ranks_named(self, name: Text?) -> List<Bool> fails Slip {
  found = matches(@rank_keys, name)
  if name is some(typed) and not found.has(true) {
    fail :unknown_rank(UnknownRank { name: typed, ranks: @city.ranks })
  }

  found
}

fn Closures.routes_matching(self, filter: Filter) -> List<Bool> fails Slip {
  named = matches(@route_keys, filter.name)
  if filter.name is some(typed) and not named.has(true) {
    fail :unknown_route(typed, @route_names())
  }

  (starts, ends) = (@ranks_named(filter.from), @ranks_named(filter.to))
  found = List.filled_by(@city.routes.size, at => {
    named[at] and starts[@city.routes[at].from] and ends[@city.routes[at].to]
  })

  if not found.has(true) { fail :matches_no_route }
  found
}

// One spelling of each, in order of their keys, as ranks are.
fn Closures.route_names(self) -> List<Name> {
  var positions = List.filled_by(@route_keys.size, at => at).sorted_by(at => @route_keys[at][..])
  positions.dedup_by(at => @route_keys[at][..])
  positions.map(at => @city.routes[at].name)
}

pub fn Closures.has_rank(self, rank: RankId) -> Bool {
  require rank < @city.ranks.size

  @closed_ranks[rank]
}

// The same ranks, with the routes that a rider can still take, in the same order.
pub fn Closures.open_network(self) -> Network {
  var open = List<Route>()
  for at, route in @city.routes {
    if not (@closed_routes[at] or @has_rank(route.from) or @has_rank(route.to)) { open.push(route) }
  }

  Network.new(@city.ranks, open)
}
