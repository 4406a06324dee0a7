import ./plain_merge
import ./samples { TownRoute, corridor, great_hub, network_of, region, route, town_of }

type Paths = List<List<RankId>>

fn after(rank: RankId, rest: Paths) -> Paths { [[rank]] + rest.map(path => [rank] + path) }

fn below_twig(city: Network, merged: Graph, twig: Id) -> Paths {
  var found = Paths()
  for at, hop in city.hops[merged.rank_of_twig(twig)] {
    if (merged.hops_of(city, twig)[at / hops_per_word] >> (at % hops_per_word)) & 1 == 0 {
      continue
    }

    next = merged.twigs_after(city, twig).first_where(id => merged.rank_of_twig(id) == hop.to)
    found.append(after(hop.to, if next is some(id) { below_twig(city, merged, id) } else { [] }))
  }

  found
}

fn below_trunk(city: Network, merged: Graph, trunk: Id) -> Paths {
  var found = below_twig(city, merged, merged.crown(trunk))
  for next in merged.branches(trunk) {
    found.append(after(merged.rank_of_twig(merged.crown(next)), below_trunk(city, merged, next)))
  }

  found
}

fn below_node(plain: plain_merge.Graph, id: plain_merge.NodeId) -> Paths {
  plain.nodes[id].edges.flat_map(
    edge => after(plain.nodes[edge.to].rank, below_node(plain, edge.to))
  )
}

fn compare_with_plain_merge(city: Network) {
  (merged, plain) = (graph_of(city), plain_merge.graph_of(city))
  expect merged.pattern_count == plain.pattern_count
  expect merged.edge_count(city) == plain.nodes.sum(node => node.edges.size)
  for rank, root in merged.roots {
    expect merged.rank_of_twig(merged.crown(root)) == rank
    expect below_trunk(city, merged, root).sorted() == below_node(plain, plain.roots[rank]).sorted()
  }
}

test "the graph has the plain one's paths, in as few edges" (drawn: List<TownRoute>) {
  compare_with_plain_merge(town_of(drawn))
}

test "so it has with hubs, and with long trips" (seed: u64) {
  compare_with_plain_merge(region(40, 5, seed))
  compare_with_plain_merge(corridor(20, seed))
}

test "and in several batches" {
  compare_with_plain_merge(region(origins_per_batch + 9, 50, 1))
}

test "and when no trip fits in a word, or only some do" {
  compare_with_plain_merge(region(40, 1 << 32, 1))
  compare_with_plain_merge(region(40, 1 << 14, 1))
}

test "and when a hub has more hops than a word has bits" {
  spokes = List.filled_by(70, at => u32(at + 1))
  routes = spokes.flat_map(spoke => [route(0, spoke), route(spoke, 0), route(spoke, spoke + 70)])
  compare_with_plain_merge(network_of(141, routes))
}

test "and when patterns go on by just one of a hub's three words" {
  compare_with_plain_merge(great_hub())
}
