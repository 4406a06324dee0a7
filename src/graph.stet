// Every transfer pattern, in one graph whose paths from the roots are just those patterns. There is
// one node for each rank and set of ways to go on from it, which is as few as there can be.
//
// Most edges lead to a leaf, or to a small node near the leaves, which is a *twig*. Any other node
// is a *trunk*, and so is every root. A trunk keeps its edges to leaves and twigs in a twig of its
// own rank, its *crown*, which many trunks share.
//
//   a twig's key    its rank, its set of hops, and then the twigs that those lead to, if not leaves
//   a trunk's key   its crown, and then the trunks that it leads to
//
// A hop is told by the rank that it leads to. Edges are in order of hops, and lead to earlier keys.
import ./interner { Id, Keys }
import ./network { Network, RankId }
import ./tree

pub data Graph {
  twigs: Keys,
  trunks: Keys,
  roots: List<Id>,  // for each rank, the trunk where its patterns begin
  pattern_count: Int,
}

// Where the ids begin in the key of one of this rank's twigs.
pub inline fn first_twig_at(city: Network, rank: RankId) -> Size {
  1 + tree.words_for(city.hops[rank].size)
}

pub inline fn Graph.rank_of_twig(self, twig: Id) -> RankId { @twigs.at(twig)[0] }
pub inline fn Graph.crown(self, trunk: Id) -> Id { @trunks.at(trunk)[0] }
pub inline fn Graph.branches(self, trunk: Id) -> [Id] { @trunks.at(trunk)[1..] }

// The set of hops that go on from a twig.
pub inline fn Graph.hops_of(self, city: Network, twig: Id) -> [u32] {
  @twigs.at(twig)[1..first_twig_at(city, @rank_of_twig(twig))]
}

pub inline fn Graph.twigs_after(self, city: Network, twig: Id) -> [Id] {
  @twigs.at(twig)[first_twig_at(city, @rank_of_twig(twig))..]
}

// A crown's edges count for each node that has it. A trunk with no branches is its crown.
pub fn Graph.edge_count(self, city: Network) -> Int {
  var sizes = List<u32>(), is_node = List.filled(@twigs.count(), false), count = 0
  for twig in 0..u32(@twigs.count()) {
    sizes.push(u32(@hops_of(city, twig).sum(word => word.count_ones())))
    for next in @twigs_after(city, twig) { is_node[next] = true }
  }

  for trunk in 0..u32(@trunks.count()) {
    (crown, branch_count) = (@crown(trunk), @branches(trunk).size)
    is_node[crown] |= branch_count == 0
    count += Int(branch_count > 0) * (branch_count + sizes[crown])
  }

  for twig, size in sizes { count += Int(is_node[twig]) * size }
  count
}
