// Keeps the trunks of a walk that lead to the destination, and adds the endings that get there.
import cursor
import cursor/low_bits
import ./excerpt { Node }
import ./format { Unreadable }
import ./network { RankId }
import ./walk { Walk }

// A path to the destination, and the numbers at which its first rank's crowns start or stop having
// it.
type Ending { ranks: List<RankId>, flips: List<u32> }

// The position of no node.
const nowhere = u32.max_value()

// Returns the nodes of an excerpt, with the ranks of the whole file.
pub fn nodes_toward(destination: RankId, ending_bytes: [u8], found: Walk) -> List<Node>
    fails Unreadable {
  require not found.visits.is_empty()

  endings = read_endings(destination, ending_bytes) catch cursor.Error(_) { fail :damaged }
  starts = endings.map(ending => ending.ranks[0])
  var nodes = List<Node>(), positions = List.filled(found.ticket_count, nowhere)
  var next = List<Size>(), paths = List<[RankId]>()
  for at, visit in reverse found.visits {
    if visit.rank != destination {
      for ticket in found.branches[(found.visits.get(at - 1)?.end else 0)..visit.end] {
        if positions[ticket] != nowhere { next.push(positions[ticket]) }
      }

      for ending in endings[starts.partition_point(rank => rank < visit.rank)..] {
        if ending.ranks[0] != visit.rank { break }
        if ending.is_in(visit.crown) { paths.push(ending.ranks[1..]) }
      }

      if next.is_empty() and paths.is_empty() and at > 0 { continue }

      next.append(add_paths(edit nodes, paths))
      paths.clear()
      next.sort_by(position => nodes[position].rank)
    }

    positions[visit.ticket] = u32(nodes.size)
    nodes.push(Node { rank: visit.rank, next: next.take() })
  }

  nodes
}

fn Ending.is_in(self, crown: u32) -> Bool { @flips.partition_point(flip => flip <= crown) % 2 == 1 }

// Adds sorted paths as trees that share their beginnings, and returns the positions of those trees.
fn add_paths(edit nodes: List<Node>, paths: [[RankId]]) -> List<Size> {
  var positions = List<Size>()
  for alike in paths.chunks_by(path => path[0]) {
    next = add_paths(edit nodes, alike.filter(path => path.size > 1).map(path => path[1..]))
    positions.push(nodes.size)
    nodes.push(Node { rank: alike[0][0], next })
  }

  positions
}

fn read_endings(destination: RankId, bytes: [u8]) -> List<Ending> {
  var input = cursor.new(bytes), endings = List<Ending>()
  while not input.is_at_end() {
    count = input.varint_size()
    if not (1 <= count <= format.longest_ending) { fail Unreadable.damaged }

    var ranks = List.filled_by(count, _ => u32.of(input.varint()) else fail Unreadable.damaged)
    ranks.push(destination)
    endings.push(Ending { ranks, flips: read_flips(input.length_prefixed()) })
  }

  endings
}

fn read_flips(bytes: [u8]) -> List<u32> {
  var bits = low_bits.reader(bytes), flips = List<u32>(), last = -1
  for _ in 0..format.read_gamma(edit bits) {
    last += format.read_gamma(edit bits)
    flips.push(u32.of(last) else fail Unreadable.damaged)
  }

  flips
}
