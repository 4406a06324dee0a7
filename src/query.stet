// Answers a rider's question by walking the packed graph from the origin's root.
import ./network { Network, RankId }
import ./packed { Node, Packed, Unreadable }
import ./trips { Choices, Trip }

pub fn choices(file: Packed, origin: RankId, destination: RankId) -> Choices fails Unreadable {
  require origin < file.city.ranks.size
  claim if succeeds { all_run(result, file.city, origin, destination) }

  // The choices from each node on are worked out once, however many patterns share that node.
  root = file.root(origin)
  var onward = Map<Node, Choices>()
  for node in nodes_below(file, root, destination) {
    found = choices_from(file, node, destination, onward)
    if not found.trips.is_empty() { onward[node] = found }
  }

  choices_from(file, root, destination, onward)
}

// Whether every trip goes between these ranks, and only by the city's routes.
spec fn all_run(found: Choices, city: Network, origin: RankId, destination: RankId) -> Bool {
  every trip in found.trips {
    trip.origin == origin
      and trip.destination == destination
      and every leg in trip.legs { city.routes.has(leg) }
  }
}

// The nodes that may lie between the root and the destination, each after all that it leads to.
fn nodes_below(file: Packed, root: Node, destination: RankId) -> List<Node> {
  var seen = Set<Node>(), waiting: List<Node> = [root]
  while waiting.pop() is some(node) {
    if node.rank == destination { continue }

    for edge in file.edges(node) {
      is_dead_end = edge.to.record == packed.leaf_record and edge.to.rank != destination
      if not is_dead_end and seen.add(edge.to) { waiting.push(edge.to) }
    }
  }

  seen.into_list().sorted_by(node => node.record)
}

// `onward` has the choices from each node below this one that leads to the destination.
fn choices_from(
  file: Packed,
  node: Node,
  destination: RankId,
  onward: Map<Node, Choices>,
) -> Choices {
  proved require every below, rest in onward { all_run(rest, file.city, below.rank, destination) }
  claim if succeeds { all_run(result, file.city, node.rank, destination) }

  var found = Choices.new()
  if node.rank == destination {
    found.offer(Trip.arrived(destination))
    return found
  }

  for edge in file.edges(node) {
    rest = onward.get(edge.to) else continue
    for route in file.city.routes[edge.hop.start..edge.hop.end] {
      for trip in rest.trips { found.offer(trip.preceded_by(route)) }
    }
  }

  found
}
