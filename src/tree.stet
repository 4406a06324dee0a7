// The transfer patterns from one origin, as a tree that shares their beginnings.
import ./network { Network, RankId }
import ./plain_search { Pattern }

// A set of a rank's hops has a bit for each, in words of this many.
pub const hops_per_word = 32

// A pattern that others may go on from, by the set of hops that starts at `first_word` in its
// tree's `onward`. A pattern is known by the position there of its own bit, in its parent's set.
pub data Stop { pattern: u32, rank: RankId, first_word: u32 }

pub data Tree {
  stops: List<Stop> = [],       // the origin, and then in order of their patterns
  round_ends: List<Size> = [],  // where the stops end that take no taxi, one taxi, and so on
  onward: List<u32> = [],
}

pub fn words_for(hop_count: Size) -> Size { hop_count.ceil_div(hops_per_word) }

pub fn Tree.goes_on(self, stop: Stop, hop: Size) -> Bool {
  (@onward[stop.first_word + hop / hops_per_word] >> (hop % hops_per_word)) & 1 == 1
}

// The set of hops that go on from the stop at this position.
pub inline fn Tree.hops_of(self, at: Size) -> [u32] {
  end = if at + 1 < @stops.size { Int(@stops[at + 1].first_word) } else { @onward.size }
  @onward[@stops[at].first_word..end]
}

pub fn Tree.pattern_count(self) -> Int { @onward.sum(word => word.count_ones()) }

// Makes a tree of what the plain search found.
pub fn Tree.of(city: Network, patterns: [Pattern]) -> Tree {
  var tree = Tree {}, bits: List<u32> = [0], next_round = 1
  tree.add_stop(city, 0, patterns[0].rank)
  for at in 1..patterns.size {
    Pattern { parent, hop, .. } = patterns[at]
    if parent >= next_round {
      tree.round_ends.push(tree.stops.size)
      next_round = at
    }

    if parent != patterns[at - 1].parent {
      tree.add_stop(city, bits[parent], patterns[parent].rank)
    }

    bit = tree.stops[tree.stops.size - 1].first_word * hops_per_word + hop
    tree.onward[bit / hops_per_word] |= u32(1) << (bit % hops_per_word)
    bits.push(bit)
  }

  tree.round_ends.push(tree.stops.size)
  tree
}

fn Tree.add_stop(edit self, city: Network, pattern: u32, rank: RankId) {
  @stops.push(Stop { pattern, rank, first_word: u32(@onward.size) })
  @onward.grow_by(words_for(city.hops[rank].size), 0)
}
