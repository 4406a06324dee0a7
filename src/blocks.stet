// Numbers a graph's crowns and shared trunks, and writes its trunks in blocks, as format.stet
// describes.
import leb128
import parallel
import cursor/low_bits
import ./format { bits_for }
import ./graph { Graph }
import ./interner { Id }
import ./network { Network, RankId }
import ./numbers

// A block's bytes are held whole by a query, so they should fit in its buffer.
pub const trunks_per_block = 1024

// The number of a trunk that isn't shared.
const unshared = u32.max_value()

// The number of a twig that hasn't been met as a crown.
const unnumbered = u32.max_value()

data Place { rank: RankId, number: u32 }

// All that's known of a rank.
pub data Rank {
  crowns: List<Id> = [],  // by number
  shared_count: Size = 0,
  branches: List<RankId> = [],       // commonest first
  branch_positions: List<u32> = [],  // for each hop, where its rank is in `branches`
}

pub data Block { rank: RankId, trunks: List<Id> }

pub type Numbering {
  pub readonly ranks: List<Rank>,
  pub readonly blocks: List<Block>,
  places: List<Place>,       // by trunk
  crown_numbers: List<u32>,  // by twig
}

pub fn Numbering.new(city: Network, merged: Graph, block_size: Size) -> Numbering {
  var ranks = List.filled(city.ranks.size, Rank {}), places = List<Place>()
  var crown_numbers = List.filled(merged.twigs.count(), unnumbered)
  twig_ranks = List.filled_by(merged.twigs.count(), twig => merged.rank_of_twig(u32(twig)))
  places.reserve_exact(merged.trunks.count())
  for trunk in 0..u32(merged.trunks.count()) {
    crown = merged.crown(trunk)
    places.push(Place { rank: twig_ranks[crown], number: unshared })
    if crown_numbers[crown] == unnumbered {
      edit crowns = ranks[twig_ranks[crown]].crowns
      crown_numbers[crown] = u32(crowns.size)
      crowns.push(crown)
    }
  }

  (uses, blocks) = parallel.both_complete(
    () => branch_counts(city, merged, places),
    () => blocks_of(merged, places, block_size),
  )

  for rank, edit each in ranks { each.order_branches(city, u32(rank), uses[rank]) }
  for block in blocks {
    for trunk in block.trunks {
      places[trunk].number = u32(ranks[block.rank].shared_count)
      ranks[block.rank].shared_count += 1
    }
  }

  Numbering { ranks, blocks, places, crown_numbers }
}

// How many branches take each hop of each rank.
fn branch_counts(city: Network, merged: Graph, places: [Place]) -> List<List<Int>> {
  parallel.fold(
    places.size,
    8,
    city.hops.map(hops => List.filled(hops.size, 0)),
    (edit counts, trunk) => {
      from = places[trunk].rank
      for next in merged.branches(u32(trunk)) {
        counts[from][city.hop_to(from, places[next].rank)] += 1
      }
    },
    (edit counts, take more) => {
      for rank, edit row in counts {
        for hop, edit count in row { count += more[rank][hop] }
      }
    },
  )
}

fn Rank.order_branches(edit self, city: Network, rank: RankId, counts: [Int]) {
  @branch_positions = List.filled(counts.size, 0)
  for hop in List.filled_by(counts.size, at => at).sorted_by(at => -counts[at]) {
    if counts[hop] == 0 { break }
    @branch_positions[hop] = u32(@branches.size)
    @branches.push(city.hops[rank][hop].to)
  }
}

// A trunk with no branches is written out wherever it's used, which is as short as referring to it.
fn shared_trunks(merged: Graph) -> List<Bool> {
  var parents = List.filled(merged.trunks.count(), u8(0))
  for trunk in 0..u32(parents.size) {
    for next in merged.branches(trunk) { parents[next] = min(parents[next] + 1, 2) }
  }

  var is_shared = List.filled_by(parents.size, trunk => {
    (parents[trunk] == 2) & (merged.branches(u32(trunk)).size > 0)
  })

  for root in merged.roots { is_shared[root] = true }
  is_shared
}

// A trunk's level is the most shared trunks that a path from it meets. Higher levels come first, so
// that every reference is to a later block.
fn blocks_of(merged: Graph, places: [Place], block_size: Size) -> List<Block> {
  is_shared = shared_trunks(merged)
  var levels = List.filled(places.size, u32(0)), shared = List<Id>()
  for trunk in 0..u32(places.size) {
    var level: u32 = 0
    for next in merged.branches(trunk) { level = max(level, levels[next]) }
    levels[trunk] = level + u32(is_shared[trunk])
    if is_shared[trunk] { shared.push(trunk) }
  }

  rank_count = merged.roots.size
  shared.sort_by_int(trunk => (rank_count - levels[trunk]) * rank_count + places[trunk].rank)

  var blocks = List<Block>()
  for alike in shared.chunks_by(trunk => (levels[trunk], places[trunk].rank)) {
    for trunks in alike.chunks(block_size) {
      blocks.push(Block { rank: places[trunks[0]].rank, trunks: copy trunks })
    }
  }

  blocks
}

pub fn Numbering.number_of(self, shared: Id) -> u32 { @places[shared].number }

// `position` is where the trunk's rank is among the branches of the rank before it.
data Branch { position: u32, trunk: Id }

pub fn Numbering.block_bytes(self, city: Network, merged: Graph, block: Block) -> List<u8> {
  var bits = low_bits.Writer.new(), starts = List<u32>()
  var waiting = List<Id>(), branches = List<Branch>()
  for shared in block.trunks {
    starts.push(u32(8 * bits.out.size + bits.pending))
    waiting.push(shared)
    while waiting.pop() is some(trunk) {
      rank = @places[trunk].rank
      bits.put(@crown_numbers[merged.crown(trunk)], bits_for(@ranks[rank].crowns.size))

      branches.clear()
      for next in merged.branches(trunk) {
        position = @ranks[rank].branch_positions[city.hop_to(rank, @places[next].rank)]
        branches.push(Branch { position, trunk: next })
      }

      branches.sort_by(branch => branch.position)
      @put_branches(edit bits, branches, edit waiting)
    }
  }

  var bytes = List<u8>()
  leb128.put(edit bytes, @number_of(block.trunks[0]))
  numbers.put(edit bytes, starts)
  bytes.append(bits.finish())
  bytes
}

// Adds to `waiting` the trunks whose records have to follow.
inline fn Numbering.put_branches(
  self,
  edit bits: low_bits.Writer,
  branches: [Branch],
  edit waiting: List<Id>,
) {
  bits.unary(u32(branches.size))
  var passed: u32 = 0
  for branch in branches {
    bits.unary(branch.position - passed)
    passed = branch.position + 1

    next = @places[branch.trunk]
    bits.put(Int(next.number != unshared), 1)
    if next.number == unshared {
      waiting.push(branch.trunk)
    } else {
      bits.put(next.number, bits_for(@ranks[next.rank].shared_count))
    }
  }
}
