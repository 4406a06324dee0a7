import ./samples { TownRoute, network_of, route, town_of, town_size }

fn paths(graph: Graph, from: NodeId) -> List<List<RankId>> {
  node = graph.nodes[from]
  var found: List<List<RankId>> = [[node.rank]]
  for edge in node.edges {
    for rest in paths(graph, edge.to) { found.push([node.rank] + rest) }
  }

  found
}

test "two ranks that feed one hub share all that lies beyond it" {
  graph = graph_of(network_of(5, [route(0, 2), route(1, 2), route(2, 3), route(2, 4)]))
  to_the_hub = [Edge { hop: 0, to: graph.roots[2] }]
  expect graph.nodes[graph.roots[0]].edges == to_the_hub
  expect graph.nodes[graph.roots[1]].edges == to_the_hub
  expect graph.pattern_count == 8 and graph.nodes.sum(node => node.edges.size) == 4
}

test "merging neither loses a pattern nor makes one up" (drawn: List<TownRoute>) {
  town = town_of(drawn)
  graph = graph_of(town)
  for origin in u32(0)..town_size {
    var expected: List<List<RankId>> = [[origin]]
    for pattern in plain_search.patterns_from(town, origin)[1..] {
      expected.push(expected[pattern.parent] + [pattern.rank])
    }

    expect paths(graph, graph.roots[origin]).sorted() == expected.sorted()
  }
}

test "no two nodes could be merged further" (drawn: List<TownRoute>) {
  graph = graph_of(town_of(drawn))
  endings = List.filled_by(graph.nodes.size, id => paths(graph, u32(id)).sorted())
  expect Set.of(endings).size == endings.size
  for id, node in graph.nodes { expect node.edges.all(edge => edge.to < id) }
}
