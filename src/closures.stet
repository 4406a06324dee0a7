// Which of a city's ranks and routes a rider has been told are closed.
import ./naming { Name, match_key, means }
import ./network { Network, RankId, Route, UnknownRank, UnknownRoute }

// Names are as the rider wrote them.
pub type Closure = rank(Text) | routes(Filter)

// The routes that match all of these names that are given.
pub data Filter { name: Text? = none, from: Text? = none, to: Text? = none }

// Why a closure can't be what the rider meant.
pub type Slip = unknown_rank(UnknownRank) | unknown_route(UnknownRoute) | matches_no_route

// Each list has an item for each of the city's ranks, or each of its routes.
pub type Closures {
  pub readonly city: read Network,
  rank_keys: List<Text>,
  route_keys: List<Text>,
  closed_ranks: List<Bool>,
  closed_routes: List<Bool>,  // not counting those that only join a closed rank
  pub readonly given: ProofOnly<List<Closure>>,
}
  claim are_keys_of(@city, @rank_keys, @route_keys)
  claim @closed_ranks.size == @city.ranks.size and @closed_routes.size == @city.routes.size
  claim every at, name in @city.ranks { @closed_ranks[at] == names_rank(@given, name) }
  claim every at, route in @city.routes { @closed_routes[at] == names_route(@given, @city, route) }

spec fn are_keys_of(city: Network, rank_keys: [Text], route_keys: [Text]) -> Bool {
  rank_keys.size == city.ranks.size
    and route_keys.size == city.routes.size
    and (every at, name in city.ranks { rank_keys[at] == match_key(name) })
    and every at, route in city.routes { route_keys[at] == match_key(route.name) }
}

pub spec fn names_rank(given: [Closure], name: Name) -> Bool {
  any closure in given { closure is :rank(typed) and means(typed, name) }
}

spec fn names_route(given: [Closure], city: Network, route: Route) -> Bool {
  any closure in given { closure is :routes(filter) and filter.picks(city, route) }
}

spec fn Filter.picks(self, city: Network, route: Route) -> Bool {
  fits(@name, route.name)
    and city.ranks.get(route.from) is some(from)
    and fits(@from, from)
    and city.ranks.get(route.to) is some(to)
    and fits(@to, to)
}

spec fn fits(cell: Text?, name: Name) -> Bool {
  if cell is some(typed) { means(typed, name) } else { true }
}

// Whether it names any of the city's ranks or routes.
spec fn Closure.is_in(self, city: Network) -> Bool {
  match self {
    :rank(typed) => any name in city.ranks { means(typed, name) }
    :routes(filter) => any route in city.routes { filter.picks(city, route) }
  }
}

// Whether it's one of the city's routes, and no closure names it or either of its ranks.
pub spec fn Closures.allows(self, route: Route) -> Bool {
  @city.routes.has(route)
    and not names_route(@given, @city, route)
    and @city.ranks.get(route.from) is some(from)
    and not names_rank(@given, from)
    and @city.ranks.get(route.to) is some(to)
    and not names_rank(@given, to)
}

pub fn Closures.new(city: Network) -> Closures {
  claim result.city == city and result.given == []

  Closures {
    city,
    rank_keys: city.ranks.map(name => match_key(name)),
    route_keys: city.routes.map(route => match_key(route.name)),
    closed_ranks: List.filled(city.ranks.size, false),
    closed_routes: List.filled(city.routes.size, false),
    given: proof_only([]),
  }
}

// A closure is matched against the whole city, so it may repeat an earlier one.
pub fn Closures.add(edit self, closure: Closure) fails Slip {
  claim succeeds == closure.is_in(@city) and @city == old @city
  claim @given == if succeeds { old @given + [closure] } else { old @given }

  match closure {
    :rank(name) => @closed_ranks = either(@closed_ranks, @ranks_named(name))
    :routes(filter) => @closed_routes = either(@closed_routes, @routes_matching(filter))
  }

  @given = proof_only(@given + [closure])
}

fn either(one: [Bool], other: [Bool]) -> List<Bool> {
  require one.size == other.size

  List.filled_by(one.size, at => one[at] or other[at])
}

// Whether each key is this name's. With no name, they all are.
fn matches(keys: [Text], name: Text?) -> List<Bool> {
  wanted = match_key(name else return List.filled(keys.size, true))
  keys.map(key => key == wanted)
}

fn Closures.ranks_named(self, name: Text?) -> List<Bool> fails Slip {
  claim succeeds == (name is none or any each in @city.ranks { fits(name, each) })
  claim if succeeds {
    result.size == @city.ranks.size
      and every at, each in @city.ranks { result[at] == fits(name, each) }
  }

  found = matches(@rank_keys, name)
  if name is some(typed) and not found.has(true) {
    fail :unknown_rank(UnknownRank { name: typed, ranks: @city.ranks })
  }

  found
}

fn Closures.routes_matching(self, filter: Filter) -> List<Bool> fails Slip {
  claim succeeds == any route in @city.routes { filter.picks(@city, route) }
  claim if succeeds {
    result.size == @city.routes.size
      and every at, route in @city.routes { result[at] == filter.picks(@city, route) }
  }

  named = matches(@route_keys, filter.name)
  if filter.name is some(typed) and not named.has(true) {
    fail :unknown_route(UnknownRoute { name: typed, routes: @city.route_names() })
  }

  (starts, ends) = (@ranks_named(filter.from), @ranks_named(filter.to))
  found = List.filled_by(@city.routes.size, at => {
    named[at] and starts[@city.routes[at].from] and ends[@city.routes[at].to]
  })

  if not found.has(true) { fail :matches_no_route }
  found
}

pub fn Closures.has_rank(self, rank: RankId) -> Bool {
  require rank < @city.ranks.size
  claim result == names_rank(@given, @city.ranks[rank])

  @closed_ranks[rank]
}

// The same ranks, with the routes that a rider can still take, in the same order.
pub fn Closures.open_network(self) -> Network {
  claim result.ranks == @city.ranks
  claim every route: Route { result.routes.has(route) == @allows(route) }

  var open = List<Route>()
  for at, route in @city.routes {
    invariant every each in open { @allows(each) }
    invariant every each in @city.routes[..at] { open.has(each) or not @allows(each) }

    if not (@closed_routes[at] or @has_rank(route.from) or @has_rank(route.to)) { open.push(route) }
  }

  Network.new(@city.ranks, open)
}
