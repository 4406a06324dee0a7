// The part of a packed graph that one question needs.
import ./network { Network, RankId }

// `next` has the positions of the nodes that this one leads to, in order of their ranks.
pub data Node { rank: RankId, next: List<Size> }

// Every node comes after those that it leads to, and the origin's is last. The city has at least
// the nodes' ranks, and the routes between them.
pub data Excerpt { city: Network, nodes: List<Node>, destination: RankId }
  where not nodes.is_empty()

pub fn Excerpt.origin(self) -> RankId { @nodes[@nodes.size - 1].rank }
