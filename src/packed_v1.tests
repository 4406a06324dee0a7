import ./plain_merge
import ./packer_v1
import ./samples { TownRoute, v1_file_of, network_of, resealed, route, town_of }

fn line_of_three() -> List<u8> {
  v1_file_of(network_of(3, [route(0, 1, 100, 5), route(1, 2, 300, 6)]))
}

test "the format, worked by hand" {
  ranks = concat([[3, 6], "Rank 0", [6], "Rank 1", [6], "Rank 2"])
  routes: List<u8> = [2, 1, 'T', 0, 1, 100, 0, 5, 1, 'T', 1, 2, 0xac, 0x02, 0, 6]
  directory: List<u8> = [2, 1, 1, 1, 0, 0]
  index: List<u8> = [1, 0b01_10]
  records: List<u8> = [3, 0, 0b01, 0b11]
  checksum: List<u8> = [0, 0, 0, 0]
  expect line_of_three()
    == resealed(concat(["TAXI", [1], ranks, routes, directory, index, records, checksum]))
}

fn is_same(file: Packed, node: Node, graph: plain_merge.Graph, id: plain_merge.NodeId) -> Bool {
  edges = file.edges(node)
  original = graph.nodes[id]
  if node.rank != original.rank or edges.size != original.edges.size { return false }
  for at, edge in edges {
    if not is_same(file, edge.to, graph, original.edges[at].to) { return false }
  }

  true
}

test "what's read is what was packed" (drawn: List<TownRoute>) {
  town = town_of(drawn)
  graph = plain_merge.graph_of(town)
  bytes = packer_v1.pack(town, graph)
  file = open(bytes)
  expect file.city == town
  for rank, root in graph.roots { expect is_same(file, file.root(u32(rank)), graph, root) }
}

test "a file with any bit flipped, or cut short anywhere, is refused" {
  good = line_of_three()
  for at in 0..good.size {
    expected = if at < 4 { Unreadable.not_packed } else { Unreadable.damaged }
    expect refusal(good[..at]) == expected
    for bit in 0..8 {
      var flipped = copy good
      flipped[at] ^= u8(1) << bit
      expect refusal(flipped) == expected
    }
  }
}

fn refusal(bytes: [u8]) -> Unreadable? {
  _ = open(bytes) catch reason { return reason }
  none
}

// Changes a byte of the file that's worked by hand above, and hides that from the checksum.
fn forged(at: Size, byte: u8) -> List<u8> {
  var bytes = line_of_three()
  bytes[at] = byte
  resealed(bytes)
}

test "a file that makes no sense is refused, even with the right checksum" {
  (version_at, name_at, route_to_at) = (4, 7, 31)
  expect refusal(forged(version_at, 2)) == :other_version
  expect refusal(forged(name_at, 0x1b)) == :damaged
  expect refusal(forged(route_to_at, 3)) == :damaged
  expect refusal(resealed(line_of_three() + [0])) == :damaged
}

test "a record that refers to itself is refused" {
  index_at = 50
  bytes = forged(index_at, 0b10_10)
  file = open(bytes)
  expect file.edges(file.root(0)) fails :damaged
}
