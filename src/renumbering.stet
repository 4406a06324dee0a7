// Gives the ranks that an excerpt uses numbers of its own, in the same order as the file's.
import ./excerpt { Node }
import ./network { RankId }

must not panic

pub spec fn is_rising(ranks: [RankId]) -> Bool {
  every j in 0..ranks.size {
    every i in 0..j { ranks[i] < ranks[j] }
  }
}

// An excerpt knows each rank by its position in this list.
pub fn ranks_used(nodes: [Node], others: [RankId], destination: RankId) -> List<RankId> {
  claim is_rising(result) and result.has(destination)
  claim every node in nodes { result.has(node.rank) }
  claim every rank in others { result.has(rank) }

  var used = nodes.map(node => node.rank)
  used.extend(others)
  used.push(destination)
  used.sort()
  used.dedup()
  used
}

pub fn renumbered(nodes: [Node], used: [RankId]) -> List<Node> {
  require used.size <= u32.max_value()
  proved require is_rising(used) and every node in nodes { used.has(node.rank) }
  claim result.size == nodes.size
  claim every at, node in result {
    used.get(node.rank) == nodes[at].rank and node.next == nodes[at].next
  }

  nodes.map(node => Node { rank: position_in(used, node.rank), next: node.next })
}

// Where a rank is in a sorted list, or would be.
pub fn position_in(used: [RankId], rank: RankId) -> RankId {
  require used.size <= u32.max_value()
  claim if is_rising(used) and used.has(rank) { used.get(result) == rank }

  u32(used.partition_point(each => each < rank))
}
