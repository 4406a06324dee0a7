// Answers a rider's question by pricing the patterns that lead to the destination.
import ./excerpt { Excerpt }
import ./network { Network, RankId }
import ./trips { Choices, Trip }

pub fn choices(part: Excerpt) -> Choices {
  claim all_run(result, part.city, part.origin(), part.destination)

  var last_uses = List.filled(part.nodes.size, 0)
  for at, node in part.nodes {
    for next in node.next { last_uses[next] = at }
  }

  // The choices from each node on are worked out once, however many patterns share that node.
  var onward = List<Choices>()
  for at in 0..part.nodes.size - 1 {
    invariant onward.size == at and all_lead_on(onward, part)

    onward.push(choices_from(part, at, onward))
    for next in part.nodes[at].next {
      if last_uses[next] == at { onward[next] = Choices.new() }
    }
  }

  choices_from(part, part.nodes.size - 1, onward)
}

// Whether every trip goes between these ranks, and only by the city's routes.
spec fn all_run(found: Choices, city: Network, origin: RankId, destination: RankId) -> Bool {
  every trip in found.trips {
    trip.origin == origin
      and trip.destination == destination
      and every leg in trip.legs { city.routes.has(leg) }
  }
}

// Whether these are choices from each of the first nodes to the destination.
spec fn all_lead_on(onward: [Choices], part: Excerpt) -> Bool {
  onward.size <= part.nodes.size and every at, rest in onward {
    all_run(rest, part.city, part.nodes[at].rank, part.destination)
  }
}

fn choices_from(part: Excerpt, at: Size, onward: [Choices]) -> Choices {
  proved require at < part.nodes.size and all_lead_on(onward, part)
  claim all_run(result, part.city, part.nodes[at].rank, part.destination)

  node = part.nodes[at]
  var found = Choices.new()
  if node.rank == part.destination {
    found.offer(Trip.arrived(node.rank))
    return found
  }

  for next in node.next {
    rest = onward[next]
    hop = part.city.hops[node.rank].first_where(each => each.to == part.nodes[next].rank)
      else continue
    for route in part.city.routes[hop.start..hop.end] {
      for trip in rest.trips { found.offer(trip.preceded_by(route)) }
    }
  }

  found
}
