// Answers a rider's question by walking the packed graph from the origin's root.
import ./network { Network, RankId }
import ./packed_v1 { Node, Packed, Unreadable }
import ./trips { Choices, Trip }

pub fn choices(file: Packed, origin: RankId, destination: RankId) -> Choices fails Unreadable {
  require origin < file.city.ranks.size
  claim if succeeds { all_run(result, file.city, origin, destination) }

  root = file.root(origin)
  var uses_left = nodes_below(file, root, destination)

  // The choices from each node on are worked out once, however many patterns share that node. In
  // the order of their records, nodes come after all that they lead to.
  var onward = Map<Node, Choices>()
  for node in uses_left.keys().sorted_by(each => each.record) {
    found = choices_from(file, node, destination, onward)
    if found.trips.is_empty() { continue }

    onward[node] = found
    for next in next_nodes(file, node, destination) {
      uses_left[next] -= 1
      if uses_left[next] == 0 { onward.swap_remove(next) }
    }
  }

  choices_from(file, root, destination, onward)
}

// Whether every trip goes between these ranks, and only by the city's routes.
spec fn all_run(found: Choices, city: Network, origin: RankId, destination: RankId) -> Bool {
  every trip in found.trips {
    trip.origin == origin
      and trip.destination == destination
      and every leg in trip.legs { city.routes.has(leg) }
  }
}

// The nodes that may lie between the root and the destination, and how many edges lead to each.
fn nodes_below(file: Packed, root: Node, destination: RankId) -> Map<Node, Int> {
  var edge_counts = Map<Node, Int>(), waiting: List<Node> = [root]
  while waiting.pop() is some(node) {
    for next in next_nodes(file, node, destination) {
      if not edge_counts.has(next) { waiting.push(next) }
      edge_counts.increment(next)
    }
  }

  edge_counts
}

// A walk stops at the destination, and passes over the patterns that end anywhere else.
fn next_nodes(file: Packed, node: Node, destination: RankId) -> List<Node> {
  if node.rank == destination { return [] }

  file.edges(node)
    .map(edge => edge.to)
    .filter(next => next.record != packed_v1.leaf_record or next.rank == destination)
}

// `onward` has the choices from each of the next nodes that leads to the destination.
fn choices_from(
  file: Packed,
  node: Node,
  destination: RankId,
  onward: Map<Node, Choices>,
) -> Choices {
  proved require every below, rest in onward { all_run(rest, file.city, below.rank, destination) }
  claim if succeeds { all_run(result, file.city, node.rank, destination) }

  var found = Choices.new()
  if node.rank == destination {
    found.offer(Trip.arrived(destination))
    return found
  }

  for edge in file.edges(node) {
    rest = onward.get(edge.to) else continue
    for route in file.city.routes[edge.hop.start..edge.hop.end] {
      for trip in rest.trips { found.offer(trip.preceded_by(route)) }
    }
  }

  found
}
