// The writer of version 1, which only tests still need. packed_v1.stet describes the format.
import crc
import cursor
import leb128
import cursor/low_bits
import ./plain_merge { Graph, Node }
import ./format { bits_for }
import ./network { Network }
import ./packed_v1

pub fn pack(city: Network, graph: Graph) -> List<u8> {
  numbering = Numbering.new(graph)
  records = Records.new(city, graph, numbering)

  var file = copy format.signature.bytes
  file.push(packed_v1.version)
  put_network(edit file, city)
  for rank, root in graph.roots {
    leb128.put(edit file, records.offsets[root])
    leb128.put(edit file, u64(numbering.nodes_at[rank].size))
  }

  cursor.put_length_prefixed(edit file, records.index(numbering))
  cursor.put_length_prefixed(edit file, records.bytes)
  file.put_le32(crc.crc32(0, file))
  file
}

fn put_network(edit file: List<u8>, city: Network) {
  leb128.put(edit file, u64(city.ranks.size))
  for name in city.ranks { cursor.put_length_prefixed(edit file, name) }

  leb128.put(edit file, u64(city.routes.size))
  for route in city.routes {
    cursor.put_length_prefixed(edit file, route.name)
    for number in [route.from, route.to, route.cents, route.wait_minutes, route.ride_minutes] {
      leb128.put(edit file, number)
    }
  }
}

// Each rank numbers its own nodes, apart from its leaf, which has no record of its own.
type Numbering {
  nodes_at: List<List<plain_merge.NodeId>>,  // by rank, and then by number
  numbers: List<u32?>,                       // by node
}

fn Numbering.new(graph: Graph) -> Numbering {
  var nodes_at = List.filled(graph.roots.size, List<plain_merge.NodeId>()), numbers = List<u32?>()
  for id, node in graph.nodes {
    if node.edges.is_empty() {
      numbers.push(none)
    } else {
      numbers.push(u32(nodes_at[node.rank].size))
      nodes_at[node.rank].push(u32(id))
    }
  }

  Numbering { nodes_at, numbers }
}

type Records {
  bytes: List<u8>,
  offsets: List<u32>,  // by node
}

fn Records.new(city: Network, graph: Graph, numbering: Numbering) -> Records {
  // The leaves' record has to be long enough for the rank with the most hops.
  var leaf: List<u8> = [0]
  for leaving in city.hops { leaf.grow_to(leaving.size.ceil_div(8), 0) }

  var bits = low_bits.Writer.append_to(leaf), offsets = List<u32>()
  for node in graph.nodes {
    if node.edges.is_empty() {
      offsets.push(packed_v1.leaf_record)
    } else {
      offsets.push(u32(bits.bytes().size))
      put_record(edit bits, node, city, numbering)
    }
  }

  Records { bytes: bits.finish(), offsets }
}

fn put_record(edit bits: low_bits.Writer, node: Node, city: Network, numbering: Numbering) {
  var edges_left = node.edges[..]
  for position, hop in city.hops[node.rank] {
    is_taken = edges_left.first() is some(edge) and edge.hop == position
    bits.put(Int(is_taken), 1)
    if not is_taken { continue }

    next = numbering.numbers[edges_left[0].to]
    bits.put(Int(next is not none), 1)
    if next is some(number) { bits.put(number, bits_for(numbering.nodes_at[hop.to].size)) }
    edges_left = edges_left[1..]
  }

  bits.align()
}

fn Records.index(self, numbering: Numbering) -> List<u8> {
  var bits = low_bits.Writer.new()
  for nodes in numbering.nodes_at {
    for id in nodes { bits.put(@offsets[id], bits_for(@bytes.size)) }
  }

  bits.finish()
}
