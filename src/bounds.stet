// The least that's left to spend from each rank, which steers a search toward its destination.
import ./measures { Measures, is_no_more, is_within }
import ./network { Network, RankId, Route }

// Whether taking this route can't get a rider to the destination for less than its start's bound.
spec fn bounds_route(least: [Measures?], route: Route) -> Bool {
  some(some(rest)) = least.get(route.to) else return true
  least.get(route.from) is some(bound) and is_within(bound, rest, route)
}

pub spec fn are_for(least: [Measures?], city: Network, destination: RankId) -> Bool {
  least.size == city.ranks.size
    and least.get(destination) is some(bound)
    and bound == measures.nothing
    and every route in city.routes { bounds_route(least, route) }
}

// For each rank, no trip from there to the destination has a lower fare, time or number of legs.
// It's none if there's no such trip.
pub fn toward(city: Network, destination: RankId) -> List<Measures?> {
  require destination < city.ranks.size
  claim are_for(result, city, destination)

  arriving = routes_arriving(city)
  var least = List<Measures?>.filled(city.ranks.size, none), lowered = Set.of([destination])
  least[destination] = measures.nothing
  while not lowered.is_empty() {
    invariant are_sane(least, city, destination) and every rank in lowered { rank < least.size }
    invariant every route in city.routes { lowered.has(route.to) or bounds_route(least, route) }

    round = replace(edit lowered, Set()).keys()
    for done, rank in round {
      invariant every route in city.routes {
        round[done..].has(route.to) or lowered.has(route.to) or bounds_route(least, route)
      }

      lower_before(rank, arriving[rank], city, edit least, edit lowered)
    }
  }

  least
}

spec fn are_sane(least: [Measures?], city: Network, destination: RankId) -> Bool {
  least.size == city.ranks.size
    and least.get(destination) is some(bound)
    and is_no_more(bound, measures.nothing)
    and every each in least { is_no_more(measures.nothing, each) }
}

// Lowers the bounds of the ranks that these routes to a rank leave from, and notes which changed.
fn lower_before(
  rank: RankId,
  arriving: [Size],
  city: Network,
  edit least: [Measures?],
  edit lowered: Set<RankId>,
) {
  proved require rank < least.size == city.ranks.size
    and every each in lowered { each < least.size }
  proved require every at in arriving { at < city.routes.size and city.routes[at].to == rank }
  proved require every each in least { is_no_more(measures.nothing, each) }
  claim every each in least { is_no_more(measures.nothing, each) }
  claim every each in lowered { each < least.size }
  claim every each in old lowered { lowered.has(each) }
  claim every each in u32(0)..u32(least.size) {
    is_no_more(least[each], old least[each])
      and (lowered.has(each) or least[each] == old least[each])
  }

  claim lowered.has(rank) or every at in arriving { bounds_route(least, city.routes[at]) }

  rest = least[rank] else return
  for at in arriving {
    route = city.routes[at]
    bound = rest.then(route).at_most(least[route.from])
    if least[route.from] != bound {
      least[route.from] = bound
      lowered.add(route.from)
    }
  }
}

// For each rank, the positions of the routes that end there.
fn routes_arriving(city: Network) -> List<List<Size>> {
  claim result.size == city.ranks.size
  claim every at, route in city.routes { result[route.to].has(at) }
  claim every rank, arriving in result {
    every at in arriving { at < city.routes.size and city.routes[at].to == rank }
  }

  var arriving = List.filled(city.ranks.size, List<Size>())
  for at, route in city.routes { arriving[route.to].push(at) }
  arriving
}
