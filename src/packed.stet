// Reads a packed file, in the format that format.stet describes. Nothing is returned until all of
// the file has been checked. `read` is as in stream.stet.
import cursor { Cursor }
import ./directory { Directory }
import ./excerpt { Excerpt, Node }
import ./format { Unreadable }
import ./network { Name, Network, RankId, Route }
import ./numbers
import ./pruning
import ./stream { Stream }
import ./walk { Walk }

const heading = concat([format.signature, [format.version]])

// Whether this module reads the file. If not, it's an older one, or no packed file at all.
pub fn is_current<E>(read: fn(Size, edit [u8]) -> Size fails E) -> Bool {
  var start = List.filled(heading.size, u8(0))
  read(0, edit start) == heading.size and start == heading
}

pub fn ranks<E>(read: fn(Size, edit [u8]) -> Size fails E) -> List<Name> {
  var input = Stream.new()
  bytes = read_directory(edit input, read)
  file = Directory.of(bytes)
  _ = read_shelf(edit input, [], read)
  for _ in 0..input.le32(read) {
    input.skip(4, read)
    input.skip(input.le32(read), read)
  }

  _ = read_shelf(edit input, [], read)
  input.finish(read)
  List.filled_by(file.rank_count(), rank => file.name(u32(rank)))
}

// Returns the patterns between the origin and the destination that `choose` returns. Only the ranks
// and routes that they use are kept, in the same order.
pub fn excerpt_of<E>(
  read: fn(Size, edit [u8]) -> Size fails E,
  choose: fn(Directory) -> (RankId, RankId) fails E,
) -> Excerpt {
  var input = Stream.new()
  bytes = read_directory(edit input, read)
  file = Directory.of(bytes)
  (origin, destination) = choose(file)
  endings = read_shelf(edit input, [destination], read)[0]

  var found = Walk.new(file, origin)
  for _ in 0..input.le32(read) {
    (rank, size) = (input.le32(read), input.le32(read))
    if found.needs(rank) {
      found.read_block(file, rank, input.bytes(size, read))
    } else {
      input.skip(size, read)
    }
  }

  if not found.is_finished() { fail Unreadable.damaged }

  nodes = pruning.nodes_toward(destination, endings, found)
  var used = nodes.map(node => node.rank)
  used.push(destination)
  used.sort()
  used.dedup()
  routes = read_shelf(edit input, used, read)
  input.finish(read)

  Excerpt {
    city: used_network(file, used, routes),
    nodes: nodes.map(node => Node { rank: position_in(used, node.rank), next: node.next }),
    destination: position_in(used, destination),
  }
}

fn read_directory<E>(edit input: Stream, read: fn(Size, edit [u8]) -> Size fails E) -> List<u8> {
  if input.bytes(heading.size, read) != heading { fail Unreadable.damaged }
  input.copy_of(input.le32(read), read)
}

// Returns the bytes of each of these ranks, which are in order.
fn read_shelf<E>(
  edit input: Stream,
  wanted: [RankId],
  read: fn(Size, edit [u8]) -> Size fails E,
) -> List<List<u8>> {
  (spans, size) = spans_of(input.bytes(input.le32(read), read), wanted)
  var found = List<List<u8>>(), passed: u32 = 0
  for (start, end) in spans {
    input.skip(start.checked_sub(passed) else fail Unreadable.damaged, read)
    found.push(input.copy_of(end - start, read))
    passed = end
  }

  input.skip(size.checked_sub(passed) else fail Unreadable.damaged, read)
  found
}

// Returns where these ranks' bytes are in a shelf, and its size.
fn spans_of(table: [u8], wanted: [RankId]) -> (List<(u32, u32)>, u32) fails Unreadable {
  var input = cursor.new(table)
  starts = numbers.read(edit input) catch cursor.Error(_) { fail :damaged }
  (wanted.map(rank => starts.span(rank)), starts.at(Int(starts.count) - 1))
}

// Where a rank is in a sorted list, or would be.
fn position_in(used: [RankId], rank: RankId) -> RankId {
  u32(used.partition_point(each => each < rank))
}

fn used_network(file: Directory, used: [RankId], shelf: [List<u8>]) -> Network fails Unreadable {
  var routes = List<Route>()
  for from, bytes in shelf {
    var input = cursor.new(bytes)
    while not input.is_at_end() {
      route = read_route(edit input, u32(from), used) catch cursor.Error(_) { fail :damaged }
      if route is some(kept) { routes.push(kept) }
    }
  }

  Network.new(used.map(rank => file.name(rank)), routes)
}

// Returns none if the route doesn't lead to one of the ranks that are used.
fn read_route(edit input: Cursor, from: RankId, used: [RankId]) -> Route? {
  name = input.length_prefixed()
  rank = read_u32(edit input)
  cents = read_u32(edit input)
  wait_minutes = read_u32(edit input)
  ride_minutes = read_u32(edit input)
  to = position_in(used, rank)
  if used.get(to) != rank { return none }

  checked = Name.of(name.utf8() else "") else fail Unreadable.damaged
  Route { name: checked, from, to, cents, wait_minutes, ride_minutes }
}

fn read_u32(edit input: Cursor) -> u32 { u32.of(input.varint()) else fail Unreadable.damaged }
