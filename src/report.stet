// Puts results into the words that the command prints.
import ./merge { Graph }
import ./network { Network }

pub fn packing(city: Network, graph: Graph, file_size: Size) -> Text {
  ranks = city.ranks.size.with_noun("rank", "ranks")
  routes = city.routes.size.with_noun("route", "routes")
  patterns = graph.pattern_count.with_noun("transfer pattern", "transfer patterns")
  edges = graph.nodes.sum(node => node.edges.size).with_noun("edge", "edges")
  """
    Found {patterns} among {ranks} and {routes}.
    Packed a graph of {edges} into {file_size.with_commas()} bytes.
    """
}
