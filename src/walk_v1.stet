// Walks the graph of a version 1 file from the origin's root.
import ./excerpt { Excerpt }
import ./format { Unreadable }
import ./naming { Name }
import ./network { RankId, UnknownRank }
import ./packed_v1 { Node, Packed }

must only panic explicitly

// Returns the patterns between the ranks with these names.
pub fn excerpt_in(bytes: [u8], from: Str, to: Str) -> Excerpt {
  claim if succeeds { result.joins(from, to) }
  claim terminates

  file = packed_v1.open(bytes)
  (origin, destination) = (rank_named(file.city.ranks, from), rank_named(file.city.ranks, to))
  excerpt_of(file, origin, destination)
}

fn rank_named(ranks: [Name], name: Str) -> RankId {
  require ranks.size <= u32.max_value()

  naming.find_rank(ranks, name) else fail UnknownRank { name, ranks }
}

pub fn excerpt_of(take file: Packed, origin: RankId, destination: RankId) -> Excerpt
    fails Unreadable {
  require origin < file.city.ranks.size and destination < file.city.ranks.size
  claim if succeeds {
    result.city == old file.city and result.origin() == origin and result.destination == destination
  }

  // In the order of their records, nodes come after all that they lead to.
  root = file.root(origin)
  var nodes = List<excerpt.Node>(), positions = Map<Node, Size>()
  for node in nodes_from(file, root, destination).keys().sorted_by(each => each.record) {
    invariant excerpt.lead_back(nodes)
    invariant every kept in nodes { kept.rank < file.city.ranks.size }
    invariant every _, position in positions { position < nodes.size }

    next = next_nodes(file, node, destination).filter_map(each => positions.get(each))
    if next.is_empty() and node.rank != destination { continue }

    positions[node] = nodes.size
    nodes.push(excerpt.Node { rank: node.rank, next })
  }

  next = next_nodes(file, root, destination).filter_map(each => positions.get(each))
  nodes.push(excerpt.Node { rank: origin, next })
  Excerpt.new(file.into_city(), nodes, destination)
}

// The nodes after the root that may lead to the destination.
fn nodes_from(file: Packed, root: Node, destination: RankId) -> Set<Node> {
  require root.rank < file.city.ranks.size
  claim if succeeds {
    every node in result { node.rank < file.city.ranks.size }
  }

  var seen = Set<Node>(), waiting: List<Node> = [root]
  while waiting.pop() is some(node) {
    invariant every each in waiting { each.rank < file.city.ranks.size }
    decreases (u32.max_value() - seen.size, waiting.size)

    for next in next_nodes(file, node, destination) {
      if seen.add(next) { waiting.push(next) }
    }
  }

  seen
}

// A walk stops at the destination, and passes over the patterns that end anywhere else.
fn next_nodes(file: Packed, node: Node, destination: RankId) -> List<Node> {
  require node.rank < file.city.ranks.size
  claim if succeeds {
    every next in result { next.rank < file.city.ranks.size }
  }

  if node.rank == destination { return [] }

  file.edges(node)
    .map(edge => edge.to)
    .filter(next => next.record != packed_v1.leaf_record or next.rank == destination)
}
