// The part of a packed graph that one question needs.
import ./naming { means }
import ./network { Network, RankId }

// `next` has the positions of the nodes that this one leads to, in order of their ranks.
pub data Node { rank: RankId, next: List<Size> }

// How much of the city a question needs: what lies among its patterns' ranks, or all of it.
pub type Scope = patterns | whole_city

// The origin's node is last. The city has at least the nodes' ranks, and the routes between them.
pub type Excerpt {
  pub readonly city: Network,
  pub readonly nodes: List<Node>,
  pub readonly destination: RankId,
}
  claim fit_together(@city, @nodes, @destination)

// Whether every node comes after those that it leads to, so that no path goes round in a circle.
pub spec fn lead_back(nodes: [Node]) -> Bool {
  every at, node in nodes {
    every next in node.next { next < at }
  }
}

pub spec fn fit_together(city: Network, nodes: [Node], destination: RankId) -> Bool {
  nodes.size > 0
    and lead_back(nodes)
    and destination < city.ranks.size
    and every node in nodes { node.rank < city.ranks.size }
}

pub fn Excerpt.new(take city: Network, take nodes: List<Node>, destination: RankId) -> Excerpt {
  proved require fit_together(city, nodes, destination)

  Excerpt { city, nodes, destination }
}

pub fn Excerpt.origin(self) -> RankId { @nodes[@nodes.size - 1].rank }

// Whether its origin and destination are the ranks that a rider means by these names.
pub spec fn Excerpt.joins(self, from: Str, to: Str) -> Bool {
  means(from, @city.ranks[@origin()]) and means(to, @city.ranks[@destination])
}
