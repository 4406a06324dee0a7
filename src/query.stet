// Answers a rider's question by pricing the patterns that lead to the destination.
import ./excerpt { Excerpt, Node }
import ./network { Network, RankId, Route }
import ./yardsticks { Yardsticks }
import ./trips { Choices, Trip }

// Finding yardsticks takes a pass of its own, which only pays if a node has more choices than this.
const crowd_size = 1024

// The most choices that a node keeps in that pass.
const sample_size: u8 = 8

pub fn choices(part: Excerpt) -> Choices {
  claim all_run(result, part.city, part.origin(), part.destination)
  claim miss_nothing(result, part, part.nodes.size - 1)
  claim never panics except [trips.sum_overflowed]
  claim terminates

  price(part, crowd_size)
}

// Rival routes at many steps of a pattern can give a node exponentially many choices, though a trip
// by another pattern beats them all. So once a node is crowded, such choices are dropped early.
fn price(part: Excerpt, crowd: Size) -> Choices {
  claim all_run(result, part.city, part.origin(), part.destination)
  claim miss_nothing(result, part, part.nodes.size - 1)

  last_uses = last_uses_of(part.nodes)

  // The choices from each node on are worked out once, however many patterns share that node.
  var onward = List<Choices>(), yardsticks: Yardsticks? = none
  for at in 0..part.nodes.size - 1 {
    invariant onward.size == at and all_lead_on(onward, part)
    invariant if yardsticks is some(them) {
      them.are_for(part) and all_run(them.known, part.city, part.origin(), part.destination)
    }

    invariant every done in 0..at {
      last_uses[done] < at or miss_only_beaten(onward[done], yardsticks, part, done)
    }

    var found = choices_from(part, at, onward)
    proof steps_miss_only_beaten(found, yardsticks, part, at, onward)
    if yardsticks is none and found.trips.size > crowd {
      yardsticks = Yardsticks.new(part, sample_of(part))
    }

    if yardsticks is some(them) { them.sift(at, edit found) }
    onward.push(found)
    free_finished(edit onward, part.nodes[at], last_uses)
  }

  var found = choices_from(part, part.nodes.size - 1, onward)
  proof steps_miss_only_beaten(found, yardsticks, part, part.nodes.size - 1, onward)

  // Whatever was dropped for a yardstick is then covered by a listed trip.
  if yardsticks is some(them) { found.offer_all(them.known) }

  found
}

// Some good trips, which are quick to find as each node only keeps a few of its choices.
fn sample_of(part: Excerpt) -> Choices {
  claim all_run(result, part.city, part.origin(), part.destination)

  last_uses = last_uses_of(part.nodes)
  var onward = List<Choices>()
  for at in 0..part.nodes.size - 1 {
    invariant onward.size == at and all_lead_on(onward, part)

    var found = choices_from(part, at, onward)
    found.thin_to(sample_size)
    onward.push(found)
    free_finished(edit onward, part.nodes[at], last_uses)
  }

  choices_from(part, part.nodes.size - 1, onward)
}

// Frees the choices that no node needs after this one, whose own are the last.
fn free_finished(edit onward: [Choices], node: Node, last_uses: [Int]) {
  proved require onward.size <= last_uses.size and every next in node.next { next < onward.size }
  claim every at in 0..onward.size {
    onward[at] == old onward[at]
      or (last_uses[at] == onward.size - 1 and onward[at].trips.size == 0)
  }

  for next in node.next {
    if last_uses[next] == onward.size - 1 { onward[next] = Choices.new() }
  }
}

// In a rider's terms, where `supplied` is what was packed: each taxi that I'm told to take is a
// supplied route, between the two ranks that I'm shown, in that direction and for that fare.
pub proof fn legs_are_supplied(part: Excerpt, supplied: Network, ids: [RankId], trip: Trip) {
  require part.city.is_part_of(supplied, ids)
  claim if choices(part) returns found and found.trips.has(trip) {
    every leg in trip.legs {
      any route in supplied.routes {
        supplied.ranks.get(route.from) == part.city.ranks[leg.from]
          and supplied.ranks.get(route.to) == part.city.ranks[leg.to]
          and leg == Route { ..route, from: leg.from, to: leg.to }
      }
    }
  }

  prove every leg in part.city.routes {
    supplied.routes.has(leg.with_ids(ids))
      and supplied.ranks.get(leg.with_ids(ids).from) == part.city.ranks[leg.from]
      and supplied.ranks.get(leg.with_ids(ids).to) == part.city.ranks[leg.to]
  }
}

// For each node, the position of the last one that leads to it.
fn last_uses_of(nodes: [Node]) -> List<Int> {
  proved require excerpt.lead_back(nodes)
  claim result.size == nodes.size
  claim every at, node in nodes {
    every next in node.next { result[next] >= at }
  }

  var last_uses = List.filled(nodes.size, 0)
  for at, node in nodes {
    for next in node.next { last_uses[next] = at }
  }

  last_uses
}

// Whether every trip goes between these ranks, and only by the city's routes.
pub spec fn all_run(found: Choices, city: Network, origin: RankId, destination: RankId) -> Bool {
  every trip in found.trips {
    trip.origin == origin
      and trip.destination == destination
      and every leg in trip.legs { city.routes.has(leg) }
  }
}

// Whether these are choices from each of the first nodes to the destination.
spec fn all_lead_on(onward: [Choices], part: Excerpt) -> Bool {
  onward.size <= part.nodes.size and every at, rest in onward {
    all_run(rest, part.city, part.nodes[at].rank, part.destination)
  }
}

// Whether a rider can go by these legs along one of the patterns from this node to the destination.
pub spec fn is_pattern(part: Excerpt, at: Int, legs: [Route]) -> Bool {
  decreases legs.size

  node = part.nodes.get(at) else return false
  if node.rank == part.destination { return legs.size == 0 }
  legs.size > 0
    and part.city.routes.has(legs[0])
    and legs[0].from == node.rank
    and any next in node.next {
      part.nodes.get(next)?.rank == legs[0].to and is_pattern(part, next, legs[1..])
    }
}

// Whether no way along the patterns from this node is better than the trips that were found.
pub spec fn miss_nothing(found: Choices, part: Excerpt, at: Int) -> Bool {
  every legs: List<Route> {
    if is_pattern(part, at, legs) { found.covers(legs) }
  }
}

// The same, except for ways that can only end trips which are no better than a yardstick.
spec fn miss_only_beaten(found: Choices, yardsticks: Yardsticks?, part: Excerpt, at: Int) -> Bool {
  every legs: List<Route> {
    if is_pattern(part, at, legs) {
      found.covers(legs) or (yardsticks is some(them) and them.cover(at, legs))
    }
  }
}

// Whether every trip that takes this route and then one of the rest is covered.
spec fn covers_after(found: Choices, route: Route, rest: [Trip]) -> Bool {
  every trip in rest { found.covers([route] + trip.legs) }
}

// The same, for every route between two ranks.
spec fn covers_step(
  found: Choices,
  city: Network,
  from: RankId,
  to: RankId,
  rest: Choices,
) -> Bool {
  every route in city.routes {
    if route.from == from and route.to == to { covers_after(found, route, rest.trips) }
  }
}

// The same, for every step from this node.
spec fn covers_steps(found: Choices, part: Excerpt, at: Int, onward: [Choices]) -> Bool {
  node = part.nodes.get(at) else return false
  if node.rank == part.destination { return found.covers([]) }
  every next in node.next {
    next < onward.size
      and covers_step(found, part.city, node.rank, part.nodes[next].rank, onward[next])
  }
}

proof fn steps_miss_only_beaten(
  found: Choices,
  yardsticks: Yardsticks?,
  part: Excerpt,
  at: Size,
  onward: [Choices],
) {
  require onward.size == at < part.nodes.size and covers_steps(found, part, at, onward)
  require if yardsticks is some(them) { them.are_for(part) }
  require every next in part.nodes[at].next {
    miss_only_beaten(onward[next], yardsticks, part, next)
  }

  claim miss_only_beaten(found, yardsticks, part, at)
}

fn choices_from(part: Excerpt, at: Size, onward: [Choices]) -> Choices {
  proved require onward.size == at < part.nodes.size and all_lead_on(onward, part)
  claim all_run(result, part.city, part.nodes[at].rank, part.destination)
  claim covers_steps(result, part, at, onward)

  node = part.nodes[at]
  var found = Choices.new()
  if node.rank == part.destination {
    found.offer(Trip.arrived(node.rank))
    return found
  }

  for done, next in node.next {
    invariant every each in node.next[..done] {
      covers_step(found, part.city, node.rank, part.nodes[each].rank, onward[each])
    }

    offer_step(edit found, part, node.rank, part.nodes[next].rank, onward[next])
  }

  found
}

// Offers each route between two ranks, followed by each of the choices from the second.
fn offer_step(edit found: Choices, part: Excerpt, from: RankId, to: RankId, rest: Choices) {
  proved require from < part.city.ranks.size and all_run(found, part.city, from, part.destination)
  proved require all_run(rest, part.city, to, part.destination)
  claim all_run(found, part.city, from, part.destination)
  claim found.covers_all(old found) and covers_step(found, part.city, from, to, rest)

  (hops, routes) = (part.city.hops[from], part.city.routes)
  for done, hop in hops {
    invariant all_run(found, part.city, from, part.destination) and found.covers_all(old found)
    invariant every each in hops[..done] {
      each.to != to
        or every at in each.start..each.end { covers_after(found, routes[at], rest.trips) }
    }

    if hop.to != to { continue }

    spec before = found
    for at in hop.start..hop.end {
      invariant all_run(found, part.city, from, part.destination) and found.covers_all(before)
      invariant every each in hop.start..at { covers_after(found, routes[each], rest.trips) }

      offer_route(edit found, routes[at], rest)
    }
  }
}

fn offer_route(edit found: Choices, route: Route, rest: Choices) {
  proved require every trip in rest.trips { trip.origin == route.to }
  claim found.covers_all(old found) and covers_after(found, route, rest.trips)
  claim every kept in found.trips {
    (old found).trips.has(kept) or any trip in rest.trips { kept.legs == [route] + trip.legs }
  }

  for done, trip in rest.trips {
    invariant found.covers_all(old found) and covers_after(found, route, rest.trips[..done])

    found.offer(trip.preceded_by(route))
  }
}
