// Lists the paths in one rank's crowns, and says which crowns have each, as format.stet describes.
import cursor
import leb128
import cursor/low_bits
import ./format
import ./graph { Graph }
import ./interner { Id }
import ./network { Network, RankId }
import ./tree { hops_per_word }

pub data Ending { destination: RankId, bytes: List<u8> }

// `longer` is where the paths that go on from this one start, one for each hop, or 0 until they're
// needed.
type Path { ranks: List<RankId>, flips: List<u32>, longer: Size }

// The first path is the rank alone.
type Paths { all: List<Path> }

// The endings are in order of their ranks.
pub fn of_crowns(city: Network, merged: Graph, rank: RankId, crowns: [Id]) -> List<Ending> {
  var paths = Paths { all: [Path { ranks: [rank], flips: [], longer: 0 }] }
  var before: Id? = none
  for number, crown in crowns {
    paths.add_flips(city, merged, 0, before, crown, u32(number))
    before = crown
  }

  paths.all.retain(path => not path.flips.is_empty())
  paths.all.sort_by(path => path.ranks[..])
  paths.all.map(path => path.ending())
}

// Flips each longer path that only one of these twigs has. A twig that's none has no paths.
fn Paths.add_flips(
  edit self,
  city: Network,
  merged: Graph,
  path: Size,
  one: Id?,
  other: Id?,
  crown_number: u32,
) {
  rank = @all[path].ranks[@all[path].ranks.size - 1]
  hops = city.hops[rank]
  if @all[path].longer == 0 {
    @all[path].longer = @all.size
    for hop in hops {
      @all.push(Path { ranks: @all[path].ranks + [hop.to], flips: [], longer: 0 })
    }
  }

  longer = @all[path].longer
  (one_key, other_key) = (key_of(merged, one), key_of(merged, other))
  first_twig = graph.first_twig_at(city, rank)
  for at in 1..first_twig {
    var differences = (one_key.get(at) else 0) ^ (other_key.get(at) else 0)
    while differences != 0 {
      @all[longer + (at - 1) * hops_per_word + differences.trailing_zeros()].flips.push(
        crown_number
      )
      differences &= differences - 1
    }
  }

  var ones = one_key[min(first_twig, one_key.size)..]
  var others = other_key[min(first_twig, other_key.size)..]
  while not (ones.is_empty() and others.is_empty()) {
    if ones.first() == others.first() {
      (ones, others) = (ones[1..], others[1..])
      continue
    }

    (one_rank, other_rank) = (first_rank(merged, ones), first_rank(merged, others))
    next = min(one_rank, other_rank)
    next_one = if one_rank == next { ones.first() } else { none }
    next_other = if other_rank == next { others.first() } else { none }
    @add_flips(city, merged, longer + city.hop_to(rank, next), next_one, next_other, crown_number)
    (ones, others) = (ones[Int(one_rank == next)..], others[Int(other_rank == next)..])
  }
}

inline fn key_of(merged: Graph, twig: Id?) -> [u32] {
  if twig is some(id) { merged.twigs.at(id) } else { [] }
}

// If there are no twigs, it's after every rank.
inline fn first_rank(merged: Graph, twigs: [Id]) -> RankId {
  merged.rank_of_twig(twigs.first() else return u32.max_value())
}

fn Path.ending(self) -> Ending {
  before = @ranks[..@ranks.size - 1]
  if before.size > format.longest_ending { panic("a twig is too light to be this long") }

  var bytes = List<u8>()
  leb128.put(edit bytes, u64(before.size))
  for rank in before { leb128.put(edit bytes, rank) }

  var bits = low_bits.Writer.new(), last = -1
  format.put_gamma(edit bits, u32(@flips.size))
  for flip in @flips {
    format.put_gamma(edit bits, u32(flip - last))
    last = flip
  }

  cursor.put_length_prefixed(edit bytes, bits.finish())
  Ending { destination: @ranks[before.size], bytes }
}
