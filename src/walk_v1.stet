// Walks the graph of a version 1 file from the origin's root.
import ./excerpt { Excerpt }
import ./format { Unreadable }
import ./network { Name, RankId, UnknownRank }
import ./packed_v1 { Node, Packed }

// Returns the patterns between the ranks with these names.
pub fn excerpt_in(bytes: [u8], from: Str, to: Str) -> Excerpt {
  file = packed_v1.open(bytes)
  (origin, destination) = (rank_named(file.city.ranks, from), rank_named(file.city.ranks, to))
  excerpt_of(file, origin, destination)
}

fn rank_named(ranks: [Name], name: Str) -> RankId {
  network.find_rank(ranks, name) else fail UnknownRank { name, ranks }
}

pub fn excerpt_of(take file: Packed, origin: RankId, destination: RankId) -> Excerpt
    fails Unreadable {
  require origin < file.city.ranks.size

  // In the order of their records, nodes come after all that they lead to.
  root = file.root(origin)
  var nodes = List<excerpt.Node>(), positions = Map<Node, Size>()
  for node in nodes_from(file, root, destination).keys().sorted_by(each => each.record) {
    next = next_nodes(file, node, destination).filter_map(each => positions.get(each))
    if next.is_empty() and node.rank != destination and node != root { continue }

    positions[node] = nodes.size
    nodes.push(excerpt.Node { rank: node.rank, next })
  }

  Excerpt { city: file.into_city(), nodes, destination }
}

// The root, and the nodes that may lie between it and the destination.
fn nodes_from(file: Packed, root: Node, destination: RankId) -> Set<Node> {
  var seen = Set.of([root]), waiting: List<Node> = [root]
  while waiting.pop() is some(node) {
    for next in next_nodes(file, node, destination) {
      if seen.add(next) { waiting.push(next) }
    }
  }

  seen
}

// A walk stops at the destination, and passes over the patterns that end anywhere else.
fn next_nodes(file: Packed, node: Node, destination: RankId) -> List<Node> {
  if node.rank == destination { return [] }

  file.edges(node)
    .map(edge => edge.to)
    .filter(next => next.record != packed_v1.leaf_record or next.rank == destination)
}
