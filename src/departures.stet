// The taxis that a rider can see are about to leave from the origin, and so have no wait.
//
// A question is put to a city in which those routes have none. Only a first leg can gain by that,
// since a trip that comes back to the origin is beaten by the rest of itself.
import ./closures { Slip }
import ./excerpt { Excerpt }
import ./naming { Name, match_key, means }
import ./network { Network, RankId, Route }

// A rider named a route that only leaves from other ranks.
pub data LeavesElsewhere { route: Name, origin: Name }

// Names are as the rider wrote them.
pub spec fn is_leaving(route: Route, origin: RankId, names: [Text]) -> Bool {
  route.from == origin and any name in names { means(name, route.name) }
}

spec fn as_it_is_now(route: Route, origin: RankId, names: [Text]) -> Route {
  if is_leaving(route, origin, names) { Route { ..route, wait_minutes: 0 } } else { route }
}

// Whether all that differs from the packed excerpt is the waits of the taxis that are leaving.
pub spec fn is_now(part: Excerpt, packed: Excerpt, names: [Text]) -> Bool {
  part.nodes == packed.nodes
    and part.destination == packed.destination
    and part.city.ranks == packed.city.ranks
    and part.city.routes.size == packed.city.routes.size
    and every at, route in packed.city.routes {
      part.city.routes[at] == as_it_is_now(route, packed.origin(), names)
    }
}

pub fn without_waits(take part: Excerpt, names: [Text]) -> Excerpt {
  claim is_now(result, old part, names)
  claim never panics

  if names.is_empty() { return part }

  (origin, keys) = (part.origin(), names.map(name => match_key(name)))
  routes = part.city.routes.map(route => {
    is_named = route.from == origin and keys.has(match_key(route.name))
    Route { ..route, wait_minutes: if is_named { 0 } else { route.wait_minutes } }
  })

  Excerpt.new(Network.new(part.city.ranks, routes), part.nodes, part.destination)
}

// Whether each of these is the name of a route from the origin.
pub spec fn all_leave(part: Excerpt, names: [Text]) -> Bool {
  every name in names {
    any route in part.city.routes { route.from == part.origin() and means(name, route.name) }
  }
}

pub fn check(part: Excerpt, names: [Text]) {
  claim succeeds == all_leave(part, names)
  claim never panics

  if names.is_empty() { return }

  from_origin = part.city.routes.filter(route => route.from == part.origin())
  keys = from_origin.map(route => match_key(route.name))
  for name in names {
    key = match_key(name)
    if keys.has(key) { continue }

    known = part.city.route_names()
    route =
      known.first_where(each => match_key(each) == key) else fail Slip.unknown_route(name, known)
    fail LeavesElsewhere { route, origin: part.city.ranks[part.origin()] }
  }
}
