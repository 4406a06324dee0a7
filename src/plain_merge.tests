// The plain version of merge.stet, which is only for tests. It merges every transfer pattern into
// one graph, whose paths from the roots are just those patterns.
//
// One origin's patterns already form a tree, which shares their beginnings. To share their endings,
// the trees are added from the leaves up, and a node that's been seen before is used again. So
// there is one node for each rank and set of ways to go on from it, which is as few as there can
// be.
import parallel
import ./network { Network, RankId }
import ./plain_search { Pattern }
import ./samples { TownRoute, network_of, plain_patterns, route, town_of, town_size }

// The trees are far larger than the graph, so only this many are held at once.
const origins_per_batch = 64

pub type NodeId = u32

// `hop` is a position among the hops that leave the rank of the edge's own node.
pub data Edge { hop: u32, to: NodeId }

// The edges are in order of their hops.
pub data Node { rank: RankId, edges: List<Edge> }

pub data Graph {
  nodes: List<Node>,    // every edge leads to an earlier node
  roots: List<NodeId>,  // for each rank, the node where its patterns begin
  pattern_count: Int,
}

// A node's position in the set is its id.
type Nodes { known: Set<Node> }

pub fn graph_of(city: Network) -> Graph {
  var nodes = Nodes.new(city.ranks.size), roots = List<NodeId>(), pattern_count = 0
  for first in 0..city.ranks.size by origins_per_batch {
    batch_size = min(origins_per_batch, city.ranks.size - first)
    trees = parallel.filled_by(batch_size, at => plain_search.patterns_from(city, u32(first + at)))
    for tree in trees {
      roots.push(nodes.add_tree(tree))
      pattern_count += tree.size - 1
    }
  }

  Graph { nodes: nodes.known.into_list(), roots, pattern_count }
}

// Most patterns end at a leaf. Each rank's leaf gets the rank's own id, so it needs no lookup.
fn Nodes.new(rank_count: Size) -> Nodes {
  Nodes { known: Set.of(List.filled_by(rank_count, rank => Node { rank: u32(rank), edges: [] })) }
}

// Returns the tree's root.
fn Nodes.add_tree(edit self, patterns: [Pattern]) -> NodeId {
  var ids = patterns.map(pattern => pattern.rank)
  var node = Node { rank: 0, edges: [] }, end = patterns.size
  while end > 1 {
    parent = patterns[end - 1].parent
    var start = end - 1
    while start > 1 and patterns[start - 1].parent == parent { start -= 1 }

    node.rank = patterns[parent].rank
    node.edges.clear()
    for child in start..end {
      node.edges.push(Edge { hop: patterns[child].hop, to: ids[child] })
    }

    ids[parent] = @id_of(node)
    end = start
  }

  ids[0]
}

fn Nodes.id_of(edit self, node: Node) -> NodeId {
  if @known.position(node) is some(id) { return u32(id) }
  @known.add(node)
  u32(@known.size - 1)
}

fn paths(graph: Graph, from: NodeId) -> List<List<RankId>> {
  node = graph.nodes[from]
  var found: List<List<RankId>> = [[node.rank]]
  for edge in node.edges {
    for rest in paths(graph, edge.to) { found.push([node.rank] + rest) }
  }

  found
}

test "two ranks that feed one hub share all that lies beyond it" {
  graph = graph_of(network_of(5, [route(0, 2), route(1, 2), route(2, 3), route(2, 4)]))
  to_the_hub = [Edge { hop: 0, to: graph.roots[2] }]
  expect graph.nodes[graph.roots[0]].edges == to_the_hub
  expect graph.nodes[graph.roots[1]].edges == to_the_hub
  expect graph.pattern_count == 8 and graph.nodes.sum(node => node.edges.size) == 4
}

test "merging neither loses a pattern nor makes one up" (drawn: List<TownRoute>) {
  town = town_of(drawn)
  graph = graph_of(town)
  for origin in u32(0)..town_size {
    expect paths(graph, graph.roots[origin]).sorted() == plain_patterns(town, origin).sorted()
  }
}

test "no two nodes could be merged further" (drawn: List<TownRoute>) {
  graph = graph_of(town_of(drawn))
  endings = List.filled_by(graph.nodes.size, id => paths(graph, u32(id)).sorted())
  expect Set.of(endings).size == endings.size
  for id, node in graph.nodes { expect node.edges.all(edge => edge.to < id) }
}
