// Reads a packed file, in the format that format.stet describes. Nothing is returned until all of
// the file has been checked. `read` is as in stream.stet.
import cursor
import ./contents
import ./directory { Directory }
import ./excerpt { Excerpt, Scope }
import ./format { Unreadable, preamble }
import ./naming { Name }
import ./network { Network, RankId, UnknownRank }
import ./numbers
import ./packed_routes { used_network }
import ./pruning
import ./renumbering { position_in, ranks_used, renumbered }
import ./stream { Stream }
import ./walk { Walk }

must not panic

// Whether this module reads the file. If not, it's of another version, or damaged.
pub fn is_current<E>(read: fn(Size, edit [u8]) -> Size fails E) -> Bool {
  var start = List.filled(preamble.size, u8(0))
  read(0, edit start) == preamble.size and start == preamble
}

pub fn ranks<E>(edit input: Stream, read: fn(Size, edit [u8]) -> Size fails E) -> List<Name> {
  proved require input.passed() == []
  claim if succeeds { input.is_checked() }

  bytes = read_directory(edit input, read)
  file = Directory.of(bytes)
  check_the_rest(edit input, read)
  file.all_names()
}

// Returns the patterns between the ranks with these names. Only the ranks and routes in the scope
// are kept, in the same order.
pub fn excerpt_of<E>(
  edit input: Stream,
  read: fn(Size, edit [u8]) -> Size fails E,
  from: Str,
  to: Str,
  scope: Scope,
) -> Excerpt {
  proved require input.passed() == []
  claim if succeeds { input.is_checked() and result.joins(from, to) }
  claim if fails UnknownRank(_) { input.is_checked() }

  // Its ranks and routes are the file's own, and it has every route between two of those ranks.
  // For the whole city, those are all the ranks.
  claim every whole: List<u8> {
    every supplied: Network {
      if succeeds and input.passed() == whole and contents.holds(whole, supplied) {
        any ids: List<RankId> {
          result.city.is_part_of(supplied, ids) and (scope is :patterns or has_all(ids, supplied))
        }
      }
    }
  }

  bytes = read_directory(edit input, read)
  file = Directory.of(bytes)
  origin = rank_named(file, from, edit input, read)
  destination = rank_named(file, to, edit input, read)
  endings = read_shelf(edit input, [destination], read)[0]

  found = walk_blocks(file, origin, edit input, read)
  nodes = pruning.nodes_toward(destination, endings, found)
  used = ranks_used(nodes, if scope is :whole_city { file.all_ranks() } else { [] }, destination)
  if used.size > file.rank_count() { fail Unreadable.damaged }

  routes = read_shelf(edit input, used, read)
  input.finish(read)

  city = used_network(file, used, routes)
  prove every whole: List<u8> {
    every supplied: Network {
      if input.passed() == whole and contents.holds(whole, supplied) {
        city.is_part_of(supplied, used) and (scope is :patterns or has_all(used, supplied))
      }
    }
  } by {
    prove every at, rank in used { supplied.ranks.get(rank) == city.ranks[at] }
  }

  part = Excerpt.new(city, renumbered(nodes, used), position_in(used, destination))
  part
}

spec fn has_all(ids: [RankId], city: Network) -> Bool {
  every rank in u32(0)..u32(city.ranks.size) { ids.has(rank) }
}

// The same, for a file that's in memory. A read from a disk can stall, so it's of these two that
// the code above is proved to end.
pub fn ranks_in(file: [u8]) -> List<Name> {
  claim terminates

  var input = Stream.new()
  ranks(edit input, (at, edit into) => stream.read_from(file, at, edit into))
}

pub fn excerpt_in(file: [u8], from: Str, to: Str, scope: Scope = :patterns) -> Excerpt {
  claim terminates

  var input = Stream.new()
  excerpt_of(edit input, (at, edit into) => stream.read_from(file, at, edit into), from, to, scope)
}

fn rank_named<E>(
  file: Directory,
  name: Str,
  edit input: Stream,
  read: fn(Size, edit [u8]) -> Size fails E,
) -> RankId {
  claim if succeeds { naming.means(name, file.name(result)) }
  claim if succeeds { input.passed() == (old input).passed() }
  claim if fails UnknownRank(_) { input.is_checked() }

  if file.find_rank(name) is some(rank) { return rank }

  // The fault may be the file's, so check it all before blaming the rider.
  check_the_rest(edit input, read)
  fail UnknownRank { name, ranks: file.all_names() }
}

// Passes over all that follows the directory.
fn check_the_rest<E>(edit input: Stream, read: fn(Size, edit [u8]) -> Size fails E) {
  _ = read_shelf(edit input, [], read)
  for _ in 0..input.le32(read) {
    input.skip(4, read)
    input.skip(input.le32(read), read)
  }

  _ = read_shelf(edit input, [], read)
  input.finish(read)
}

fn read_directory<E>(edit input: Stream, read: fn(Size, edit [u8]) -> Size fails E) -> List<u8> {
  proved require input.passed() == []
  claim every whole: List<u8> {
    if succeeds and input.passed().is_prefix_of(whole) {
      result == contents.part_at(whole, preamble.size)
        and input.passed().size == contents.endings_at(whole)
    }
  }

  if input.bytes(preamble.size, read) != preamble { fail Unreadable.damaged }
  input.copy_of(input.le32(read), read)
}

fn walk_blocks<E>(
  file: Directory,
  origin: RankId,
  edit input: Stream,
  read: fn(Size, edit [u8]) -> Size fails E,
) -> Walk {
  spec before = (old input).passed()
  claim if succeeds {
    result.visits.size > 0 and result.starts_at(origin) and before.is_prefix_of(input.passed())
  }

  claim every whole: List<u8> {
    if succeeds
        and input.passed().is_prefix_of(whole)
        and before.size == contents.blocks_at(whole) {
      input.passed().size == contents.routes_at(whole)
    }
  }

  var found = Walk.new(file, origin)
  count = input.le32(read)
  for done in 0..count {
    invariant found.starts_at(origin) and before.is_prefix_of(input.passed())
    invariant every whole: List<u8> {
      if input.passed().is_prefix_of(whole) and before.size == contents.blocks_at(whole) {
        count == contents.size_at(whole, before.size)
          and input.passed().size == contents.blocks_end(whole, done)
      }
    }

    (rank, size) = (input.le32(read), input.le32(read))
    if found.needs(rank) {
      found.read_block(file, rank, input.bytes(size, read))
    } else {
      input.skip(size, read)
    }
  }

  if not found.is_finished() { fail Unreadable.damaged }
  found
}

// Returns the bytes of each of these ranks, which are in order.
fn read_shelf<E>(
  edit input: Stream,
  wanted: [RankId],
  read: fn(Size, edit [u8]) -> Size fails E,
) -> List<List<u8>> {
  spec before = (old input).passed()
  claim if succeeds {
    result.size == wanted.size and before.is_prefix_of(input.passed())
  }

  claim every whole: List<u8> {
    if succeeds and input.passed().is_prefix_of(whole) {
      input.passed().size == contents.shelf_end(whole, before.size)
        and every at, rank in wanted { result[at] == contents.on_shelf(whole, before.size, rank) }
    }
  }

  (spans, size) = spans_of(input.bytes(input.le32(read), read), wanted)
  spec base = input.passed()
  prove every whole: List<u8> {
    if base.is_prefix_of(whole) {
      contents.part_end(whole, before.size) == base.size
        and are_spans(spans, size, contents.part_at(whole, before.size), wanted)
    }
  }

  var found = List<List<u8>>(), passed: u32 = 0
  for at, (start, end) in spans {
    invariant found.size == at
    invariant base.is_prefix_of(input.passed()) and input.passed().size == base.size + passed
    invariant every done in 0..at {
      spans[done].0 <= spans[done].1 <= passed
        and found[done] == input.passed()[base.size + spans[done].0..base.size + spans[done].1]
    }

    input.skip(start.checked_sub(passed) else fail Unreadable.damaged, read)
    found.push(input.copy_of(end - start, read))
    passed = end
  }

  input.skip(size.checked_sub(passed) else fail Unreadable.damaged, read)
  found
}

spec fn are_spans(spans: [(u32, u32)], size: u32, table: [u8], wanted: [RankId]) -> Bool {
  size == numbers.number_in(table, numbers.count_in(table) - 1)
    and spans.size == wanted.size
    and every at, rank in wanted {
      spans[at].0 == numbers.number_in(table, rank)
        and spans[at].1 == numbers.number_in(table, rank + 1)
    }
}

// Returns where these ranks' bytes are in a shelf, and its size.
fn spans_of(table: [u8], wanted: [RankId]) -> (List<(u32, u32)>, u32) fails Unreadable {
  claim if succeeds { are_spans(result.0, result.1, table, wanted) }

  var input = cursor.new(table)
  starts = numbers.read(edit input) catch cursor.Error(_) { fail :damaged }
  (wanted.map(rank => starts.span(rank)), starts.at(Int(starts.count) - 1))
}
