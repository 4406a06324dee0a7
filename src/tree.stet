// The transfer patterns from one origin, as a tree that shares their beginnings.
import ./network { Network, RankId }
import ./plain_search { Pattern }

// A set of a rank's hops has a bit for each, in words of this many.
pub const hops_per_word = 32

// A pattern that others may go on from, by the set of hops at `first_word..end_word` in its
// tree's `onward`. A pattern is known by the position there of its own bit, in its parent's set.
pub data Stop { pattern: u32, rank: RankId, first_word: u32, end_word: u32 }

pub data Tree {
  stops: List<Stop> = [],       // the origin, and then in order of their patterns
  round_ends: List<Size> = [],  // where the stops end that take no taxi, one taxi, and so on
  onward: List<u32> = [],
}

pub fn words_for(hop_count: Size) -> Size { hop_count.ceil_div(hops_per_word) }

pub fn Tree.goes_on(self, stop: Stop, hop: Size) -> Bool {
  (@onward[stop.first_word + hop / hops_per_word] >> (hop % hops_per_word)) & 1 == 1
}

pub inline fn Tree.hops_of(self, stop: Stop) -> [u32] { @onward[stop.first_word..stop.end_word] }

pub fn Tree.round(self, taxis: Size) -> [Stop] {
  @stops[(@round_ends.get(taxis - 1) else 0)..@round_ends[taxis]]
}

// Leaves out the stops that no pattern went on from after all, except for the origin.
pub fn Tree.trimmed(self) -> Tree {
  var stops = copy @stops, round_ends: List<Size> = [1], count: Size = 1
  for taxis in 1..@round_ends.size {
    for stop in @round(taxis) {
      hops = @hops_of(stop)
      var any = hops[0] | hops[hops.size - 1]
      for at in 1..hops.size - 1 { any |= hops[at] }
      stops[count] = stop
      count += Int(any != 0)
    }

    round_ends.push(count)
  }

  Tree { stops: copy stops[..count], round_ends, onward: @onward }
}

pub fn Tree.pattern_count(self) -> Int { @onward.sum(word => word.count_ones()) }

// Makes a tree of what the plain search found.
pub fn Tree.of(city: Network, patterns: [Pattern]) -> Tree {
  var tree = Tree {}, bits: List<u32> = [0], next_round = 1
  tree.add_stop(city, 0, patterns[0].rank)
  for at in 1..patterns.size {
    Pattern { parent, hop, .. } = patterns[at]
    if parent >= next_round {
      tree.round_ends.push(tree.stops.size)
      next_round = at
    }

    if parent != patterns[at - 1].parent {
      tree.add_stop(city, bits[parent], patterns[parent].rank)
    }

    bit = tree.stops[tree.stops.size - 1].first_word * hops_per_word + hop
    tree.onward[bit / hops_per_word] |= u32(1) << (bit % hops_per_word)
    bits.push(bit)
  }

  tree.round_ends.push(tree.stops.size)
  tree
}

fn Tree.add_stop(edit self, city: Network, pattern: u32, rank: RankId) {
  first_word = u32(@onward.size)
  @onward.grow_by(words_for(city.hops[rank].size), 0)
  @stops.push(Stop { pattern, rank, first_word, end_word: u32(@onward.size) })
}
