// Reads a packed file of version 1, which `pack` used to write. The graph is never unpacked: a node
// is decoded when a query reaches it.
//
// Numbers are LEB128 varints, and each list, name and area begins with its size.
//
//   "TAXI", 1   the preamble, which is the signature and the version
//   ranks       a name for each
//   routes      for each: its name, from, to, cents, minutes of waiting and minutes of riding
//   directory   for each rank: where its root's record is, and how many records the rank has
//   index       an area of bits. For each rank in turn, where each of its records is
//   records     an area of bytes
//   checksum    the CRC-32 of all the above, in 4 bytes, lowest first
//
// A node's record starts on a byte, and has these bits for each hop that leaves the node's rank:
//
//   0           no pattern goes on by this hop
//   1 0         one does, and ends there
//   1 1 number  patterns go on, as that one of the next rank's records says
//
// The hop already says which rank is next, so a number only has to tell that rank's records apart.
// Numbers and the index's offsets take as few bits as will do for them all, lowest bit first.
//
// A record only refers to earlier ones. The first is all zeros, and stands for every leaf.
import crc
import cursor { Cursor }
import cursor/low_bits
import ./format { Unreadable, bits_for, preamble, signature }
import ./naming { Name }
import ./network { Hop, Network, RankId, Route }

must not panic

pub const version: u8 = 1
pub const leaf_record = 0

const checksum_size = 4

// `record` is an offset into the area of records.
pub data Node { record: Size, rank: RankId }
pub data Edge { hop: Hop, to: Node }

// A rank's line of the directory. Its records are listed in the index from `first_record` on.
data Entry { root: Size, first_record: u32, record_count: u32 }

pub type Packed { pub readonly city: Network, directory: List<Entry>, index: [u8], records: [u8] }
  claim @directory.size == @city.ranks.size

pub fn open(file: [u8]) -> Packed fails Unreadable {
  claim terminates
  claim if succeeds {
    file.size >= 4 and file.le32(file.size - 4) == crc.crc32_of(0, file[..file.size - 4])
  }

  var input = cursor.new(checked_contents(file))
  read_contents(edit input) catch cursor.Error(_) { fail :damaged }
}

// Returns what lies between the version and the checksum.
fn checked_contents(file: [u8]) -> [u8] fails Unreadable {
  format.check_signature(file)

  end = file.size - checksum_size
  if end < preamble.size or file.le32(end) != crc.crc32(0, file[..end]) { fail :damaged }
  if file[signature.size] != version { fail :other_version }
  file[preamble.size..end]
}

fn read_contents(edit input: Cursor) -> Packed {
  city = read_network(edit input)
  directory = read_directory(edit input, city.ranks.size)
  index = input.length_prefixed()
  records = input.length_prefixed()
  if not input.is_at_end() { fail Unreadable.damaged }

  Packed { city, directory, index, records }
}

fn read_network(edit input: Cursor) -> Network {
  var ranks = List<Name>(), routes = List<Route>()
  for _ in 0..read_u32(edit input) { ranks.push(read_name(edit input)) }
  for _ in 0..input.varint_size() { routes.push(read_route(edit input)) }

  if routes.any(route => route.from >= ranks.size or route.to >= ranks.size) {
    fail Unreadable.damaged
  }

  Network.new(ranks, routes)
}

fn read_route(edit input: Cursor) -> Route {
  Route {
    name: read_name(edit input),
    from: read_u32(edit input),
    to: read_u32(edit input),
    cents: read_u32(edit input),
    wait_minutes: read_u32(edit input),
    ride_minutes: read_u32(edit input),
  }
}

fn read_directory(edit input: Cursor, rank_count: Size) -> List<Entry> {
  var directory = List<Entry>(), first_record = u32(0)
  for _ in 0..rank_count {
    entry = Entry { root: input.varint_size(), first_record, record_count: read_u32(edit input) }
    first_record = first_record.checked_add(entry.record_count) else fail Unreadable.damaged
    directory.push(entry)
  }

  directory
}

fn read_name(edit input: Cursor) -> Name {
  text = input.length_prefixed().utf8() else fail Unreadable.damaged
  Name.of(text) else fail Unreadable.damaged
}

fn read_u32(edit input: Cursor) -> u32 { u32.of(input.varint()) else fail Unreadable.damaged }

pub fn Packed.into_city(take self) -> Network { take @city }

// The node where the patterns from this rank begin.
pub fn Packed.root(self, rank: RankId) -> Node {
  require rank < @city.ranks.size

  Node { record: @directory[rank].root, rank }
}

pub fn Packed.edges(self, node: Node) -> List<Edge> fails Unreadable {
  require node.rank < @city.ranks.size
  claim terminates

  @read_edges(node) catch cursor.Error(_) { fail :damaged }
}

fn Packed.read_edges(self, node: Node) -> List<Edge> {
  require node.rank < @city.ranks.size

  // Whatever the file holds, an edge is a real hop, and edges can't form a loop.
  claim if succeeds {
    every edge in result {
      @city.hops[node.rank].has(edge.hop)
        and edge.to.rank == edge.hop.to
        and edge.to.record < node.record
    }
  }

  var bits = low_bits.reader(@records), edges = List<Edge>()
  bits.skip(8 * node.record)
  for hop in @city.hops[node.rank] {
    if bits.unsigned(1) == 0 { continue }

    record = if bits.unsigned(1) == 0 { leaf_record } else { @read_reference(edit bits, hop.to) }
    if record >= node.record { fail Unreadable.damaged }
    edges.push(Edge { hop, to: Node { record, rank: hop.to } })
  }

  edges
}

// Reads the number of one of this rank's records, and returns where that record is.
fn Packed.read_reference(self, edit bits: low_bits.Reader, rank: RankId) -> Size {
  require rank < @directory.size

  entry = @directory[rank]
  number = bits.unsigned(bits_for(entry.record_count))
  if number >= entry.record_count { fail Unreadable.damaged }

  offset_bits = bits_for(@records.size)
  var index = low_bits.reader(@index)
  index.skip((entry.first_record + number) * offset_bits)
  index.unsigned(offset_bits)
}
