// Keeps the trunks of a walk that lead to the destination, and adds the endings that get there.
import cursor
import cursor/low_bits
import ./excerpt { Node, lead_back }
import ./format { Unreadable }
import ./network { RankId }
import ./walk { Walk }

must not panic

// A path to the destination, and the numbers at which its first rank's crowns start or stop having
// it.
type Ending { start: RankId, rest: Path, flips: List<u32> }

type Path = List<RankId> where 1 <= it.size <= format.longest_ending

// The place of a trunk that isn't kept, which is past the end of any list of nodes.
const nowhere = u32.max_value()

// A node that's been kept.
data Top { rank: RankId, position: Size }

// Returns the nodes of an excerpt, with the ranks of the whole file.
pub fn nodes_toward(destination: RankId, ending_bytes: [u8], found: Walk) -> List<Node>
    fails Unreadable {
  require not found.visits.is_empty()
  claim terminates
  claim if succeeds {
    lead_back(result) and result.last()?.rank == found.visits[0].rank
  }

  endings = read_endings(destination, ending_bytes) catch cursor.Error(_) { fail :damaged }
  starts = endings.map(ending => ending.start)
  var nodes = List<Node>(), places = List.filled(found.ticket_count, nowhere)
  var next = List<Top>(), paths = List<[RankId]>()
  for at, visit in reverse found.visits {
    invariant at > 0 or nodes.last()?.rank == found.visits[0].rank

    if visit.rank != destination {
      for ticket in found.branches[visit.start..visit.end] {
        invariant every top in next { top.position < nodes.size }

        if nodes.get(places[ticket]) is some(node) {
          next.push(Top { rank: node.rank, position: places[ticket] })
        }
      }

      for ending in endings[starts.partition_point(rank => rank < visit.rank)..] {
        if ending.start != visit.rank { break }
        if ending.is_in(visit.crown) { paths.push(ending.rest) }
      }

      if next.is_empty() and paths.is_empty() and at > 0 { continue }

      next.append(add_paths(edit nodes, paths, format.longest_ending))
      paths.clear()
      next.sort_by(top => top.rank)
    }

    if nodes.size >= nowhere { fail :damaged }
    places[visit.ticket] = u32(nodes.size)
    nodes.push(Node { rank: visit.rank, next: next.map(top => top.position) })
    next.clear()
  }

  nodes
}

fn Ending.is_in(self, crown: u32) -> Bool { @flips.partition_point(flip => flip <= crown) % 2 == 1 }

// Adds sorted paths as trees that share their beginnings, and returns the tops of those trees.
fn add_paths(edit nodes: List<Node>, paths: [[RankId]], longest: Size) -> List<Top> {
  require longest <= format.longest_ending
  proved require lead_back(nodes)
  decreases longest
  claim lead_back(nodes) and nodes.size >= old nodes.size
  claim every top in result { top.position < nodes.size }

  var tops = List<Top>()
  for alike in paths.chunks_by(path => path.first()) {
    rank = alike.first()?.first() else continue
    rests = alike.filter_map(path => path.slice(1, path.size))
    next = if longest > 0 { add_paths(edit nodes, rests, longest - 1) } else { [] }
    tops.push(Top { rank, position: nodes.size })
    nodes.push(Node { rank, next: next.map(top => top.position) })
  }

  tops
}

fn read_endings(destination: RankId, bytes: [u8]) -> List<Ending> {
  var input = cursor.new(bytes), endings = List<Ending>()
  while not input.is_at_end() {
    count = input.varint_size()
    if not (1 <= count <= format.longest_ending) { fail Unreadable.damaged }

    start = u32.of(input.varint()) else fail Unreadable.damaged
    var rest = List.filled_by(count - 1, _ => u32.of(input.varint()) else fail Unreadable.damaged)
    rest.push(destination)
    endings.push(Ending { start, rest, flips: read_flips(input.length_prefixed()) })
  }

  endings
}

fn read_flips(bytes: [u8]) -> List<u32> {
  var bits = low_bits.reader(bytes), flips = List<u32>(), last = -1
  for _ in 0..format.read_gamma(edit bits) {
    last += format.read_gamma(edit bits)
    flips.push(u32.of(last) else fail Unreadable.damaged)
  }

  flips
}
