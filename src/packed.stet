// Reads a packed file, in the format that format.stet describes. Nothing is returned until all of
// the file has been checked. `read` is as in stream.stet.
import cursor { Cursor }
import ./directory { Directory }
import ./excerpt { Excerpt, Node }
import ./format { Unreadable }
import ./network { Name, Network, RankId, Route, UnknownRank, rank_key }
import ./numbers
import ./pruning
import ./stream { Stream }
import ./walk { Walk }

must not panic

const heading = concat([format.signature, [format.version]])

// Whether this module reads the file. If not, it's an older one, or no packed file at all.
pub fn is_current<E>(read: fn(Size, edit [u8]) -> Size fails E) -> Bool {
  var start = List.filled(heading.size, u8(0))
  read(0, edit start) == heading.size and start == heading
}

pub fn ranks<E>(edit input: Stream, read: fn(Size, edit [u8]) -> Size fails E) -> List<Name> {
  claim if succeeds { input.is_checked() }

  bytes = read_directory(edit input, read)
  file = Directory.of(bytes)
  check_the_rest(edit input, read)
  file.all_names()
}

// Returns the patterns between the ranks with these names. Only the ranks and routes that they use
// are kept, in the same order.
pub fn excerpt_of<E>(
  edit input: Stream,
  read: fn(Size, edit [u8]) -> Size fails E,
  from: Str,
  to: Str,
) -> Excerpt {
  claim if succeeds { input.is_checked() and result.joins(from, to) }

  bytes = read_directory(edit input, read)
  file = Directory.of(bytes)
  origin = rank_named(file, from, edit input, read)
  destination = rank_named(file, to, edit input, read)
  endings = read_shelf(edit input, [destination], read)[0]

  var found = Walk.new(file, origin)
  for _ in 0..input.le32(read) {
    invariant found.starts_at(origin)

    (rank, size) = (input.le32(read), input.le32(read))
    if found.needs(rank) {
      found.read_block(file, rank, input.bytes(size, read))
    } else {
      input.skip(size, read)
    }
  }

  if not found.is_finished() { fail Unreadable.damaged }

  nodes = pruning.nodes_toward(destination, endings, found)
  used = ranks_used(nodes, destination)
  if used.size > file.rank_count() { fail Unreadable.damaged }

  routes = read_shelf(edit input, used, read)
  input.finish(read)

  city = used_network(file, used, routes)
  Excerpt.new(city, renumbered(nodes, used), position_in(used, destination))
}

// The same, for a file that's in memory. A read from a disk can stall, so it's of these two that
// the code above is proved to end.
pub fn ranks_in(file: [u8]) -> List<Name> {
  claim terminates

  var input = Stream.new()
  ranks(edit input, (at, edit into) => stream.read_from(file, at, edit into))
}

pub fn excerpt_in(file: [u8], from: Str, to: Str) -> Excerpt {
  claim terminates

  var input = Stream.new()
  excerpt_of(edit input, (at, edit into) => stream.read_from(file, at, edit into), from, to)
}

fn rank_named<E>(
  file: Directory,
  name: Str,
  edit input: Stream,
  read: fn(Size, edit [u8]) -> Size fails E,
) -> RankId {
  claim if succeeds { rank_key(file.name(result)) == rank_key(name) }

  if file.find_rank(name) is some(rank) { return rank }

  // The fault may be the file's, so check it all before blaming the rider.
  check_the_rest(edit input, read)
  fail UnknownRank { name, ranks: file.all_names() }
}

// Passes over all that follows the directory.
fn check_the_rest<E>(edit input: Stream, read: fn(Size, edit [u8]) -> Size fails E) {
  _ = read_shelf(edit input, [], read)
  for _ in 0..input.le32(read) {
    input.skip(4, read)
    input.skip(input.le32(read), read)
  }

  _ = read_shelf(edit input, [], read)
  input.finish(read)
}

fn read_directory<E>(edit input: Stream, read: fn(Size, edit [u8]) -> Size fails E) -> List<u8> {
  if input.bytes(heading.size, read) != heading { fail Unreadable.damaged }
  input.copy_of(input.le32(read), read)
}

// Returns the bytes of each of these ranks, which are in order.
fn read_shelf<E>(
  edit input: Stream,
  wanted: [RankId],
  read: fn(Size, edit [u8]) -> Size fails E,
) -> List<List<u8>> {
  claim if succeeds { result.size == wanted.size }

  (spans, size) = spans_of(input.bytes(input.le32(read), read), wanted)
  var found = List<List<u8>>(), passed: u32 = 0
  for (start, end) in spans {
    input.skip(start.checked_sub(passed) else fail Unreadable.damaged, read)
    found.push(input.copy_of(end - start, read))
    passed = end
  }

  input.skip(size.checked_sub(passed) else fail Unreadable.damaged, read)
  found
}

// Returns where these ranks' bytes are in a shelf, and its size.
fn spans_of(table: [u8], wanted: [RankId]) -> (List<(u32, u32)>, u32) fails Unreadable {
  var input = cursor.new(table)
  starts = numbers.read(edit input) catch cursor.Error(_) { fail :damaged }
  (wanted.map(rank => starts.span(rank)), starts.at(Int(starts.count) - 1))
}

spec fn is_rising(ranks: [RankId]) -> Bool {
  every j in 0..ranks.size {
    every i in 0..j { ranks[i] < ranks[j] }
  }
}

// An excerpt knows each rank by its position in this list.
fn ranks_used(nodes: [Node], destination: RankId) -> List<RankId> {
  claim is_rising(result) and result.has(destination)
  claim every node in nodes { result.has(node.rank) }

  var used = nodes.map(node => node.rank)
  used.push(destination)
  used.sort()
  used.dedup()
  used
}

fn renumbered(nodes: [Node], used: [RankId]) -> List<Node> {
  require used.size <= u32.max_value()
  proved require is_rising(used) and every node in nodes { used.has(node.rank) }
  claim result.size == nodes.size
  claim every at, node in result {
    used.get(node.rank) == nodes[at].rank and node.next == nodes[at].next
  }

  nodes.map(node => Node { rank: position_in(used, node.rank), next: node.next })
}

// Where a rank is in a sorted list, or would be.
fn position_in(used: [RankId], rank: RankId) -> RankId {
  require used.size <= u32.max_value()
  claim if is_rising(used) and used.has(rank) { used.get(result) == rank }

  u32(used.partition_point(each => each < rank))
}

fn used_network(file: Directory, used: [RankId], shelf: [List<u8>]) -> Network fails Unreadable {
  require shelf.size == used.size <= u32.max_value()
  claim if succeeds {
    result.ranks.size == used.size
      and every at, rank in used { file.name(rank) == result.ranks[at] }
  }

  var routes = List<Route>()
  for from, bytes in shelf {
    var input = cursor.new(bytes)
    while not input.is_at_end() {
      route = read_route(edit input, u32(from), used) catch cursor.Error(_) { fail :damaged }
      if route is some(kept) { routes.push(kept) }
    }
  }

  Network.new(used.map(rank => file.name(rank)), routes)
}

// Returns none if the route doesn't lead to one of the ranks that are used.
fn read_route(edit input: Cursor, from: RankId, used: [RankId]) -> Route? {
  require used.size <= u32.max_value()

  name = input.length_prefixed()
  rank = read_u32(edit input)
  cents = read_u32(edit input)
  wait_minutes = read_u32(edit input)
  ride_minutes = read_u32(edit input)
  to = position_in(used, rank)
  if used.get(to) != rank { return none }

  checked = Name.of(name.utf8() else "") else fail Unreadable.damaged
  Route { name: checked, from, to, cents, wait_minutes, ride_minutes }
}

fn read_u32(edit input: Cursor) -> u32 { u32.of(input.varint()) else fail Unreadable.damaged }
