// The taxis that a rider can see are about to leave from the origin, and so have no wait.
//
// A question is put to a city in which those routes have none. Only a first leg can gain by that,
// since a trip that comes back to the origin is beaten by the rest of itself.
import ./excerpt { Excerpt }
import ./naming { Name, match_key, means }
import ./network { Network, RankId, Route, UnknownRoute }

// An excerpt as it is now, when the taxis that the rider named are leaving.
pub type ExcerptNow {
  pub readonly part: Excerpt,
  pub readonly leaving: List<Text>,  // as the rider wrote them
  pub readonly as_packed: ProofOnly<Excerpt>,
}
  claim is_now(@part, @as_packed, @leaving)

// Why a taxi that the rider named can't be leaving.
pub type Mistake = unknown_route(UnknownRoute) | leaves_elsewhere(route: Name, origin: Name)

spec fn is_leaving(route: Route, origin: RankId, names: [Text]) -> Bool {
  route.from == origin and any name in names { means(name, route.name) }
}

spec fn as_it_is_now(route: Route, origin: RankId, names: [Text]) -> Route {
  if is_leaving(route, origin, names) { Route { ..route, wait_minutes: 0 } } else { route }
}

// Whether all that differs from the packed excerpt is the waits of the taxis that are leaving.
pub spec fn is_now(part: Excerpt, packed: Excerpt, names: [Text]) -> Bool {
  part.nodes == packed.nodes
    and part.destination == packed.destination
    and part.city.ranks == packed.city.ranks
    and part.city.routes.size == packed.city.routes.size
    and every at, route in packed.city.routes {
      part.city.routes[at] == as_it_is_now(route, packed.origin(), names)
    }
}

// A name that's no route from the origin changes nothing here. `check_names` refuses it.
pub fn ExcerptNow.new(take packed: Excerpt, leaving: [Text]) -> ExcerptNow {
  claim result.as_packed == old packed and result.leaving == leaving
  claim never panics

  spec before = packed
  part = without_waits(packed, leaving)
  ExcerptNow { part, leaving: copy leaving, as_packed: proof_only(before) }
}

fn without_waits(take part: Excerpt, names: [Text]) -> Excerpt {
  claim is_now(result, old part, names)
  claim never panics

  if names.is_empty() { return part }

  (origin, keys) = (part.origin(), names.map(name => match_key(name)))
  routes = part.city.routes.map(route => {
    is_named = route.from == origin and keys.has(match_key(route.name))
    Route { ..route, wait_minutes: if is_named { 0 } else { route.wait_minutes } }
  })

  Excerpt.new(Network.new(part.city.ranks, routes), part.nodes, part.destination)
}

// If not, the routes have the waits that the graph was packed for.
pub fn ExcerptNow.has_departures(self) -> Bool { @leaving.size > 0 }

// Whether each name is that of a route from the origin.
pub spec fn ExcerptNow.all_leave(self) -> Bool {
  every name in @leaving {
    any route in @part.city.routes { route.from == @part.origin() and means(name, route.name) }
  }
}

pub fn ExcerptNow.check_names(self) fails Mistake {
  claim succeeds == @all_leave()
  claim never panics

  if not @has_departures() { return }

  (city, origin) = (@part.city, @part.origin())
  from_origin = city.routes.filter(route => route.from == origin)
  keys = from_origin.map(route => match_key(route.name))
  for name in @leaving {
    key = match_key(name)
    if keys.has(key) { continue }

    routes = city.route_names()
    route = routes.first_where(each => match_key(each) == key)
      else fail :unknown_route(UnknownRoute { name, routes })
    fail :leaves_elsewhere(route, city.ranks[origin])
  }
}
