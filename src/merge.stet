// Merges the trees of patterns into one graph, by adding each from its leaves up, and using again
// any node that's been seen before.
//
// Origins are searched a batch at a time, on every core. Nine in ten of a tree's nodes are in the
// graph already, so the cores look those up too. One core adds the rest in order, while the others
// search the next batch.
import parallel
import ./graph { Graph }
import ./interner { Id, Interner, Keys }
import ./network { Network, RankId }
import ./plain_search
import ./roads { Roads }
import ./search { Search }
import ./tree { Tree, hops_per_word }

const origins_per_task = 2
const origins_per_batch = 64

// A node's weight is the number of hops that leave it and the nodes below it, other than leaves. It
// decides which nodes are twigs, and so the size of the file, but not what patterns there are.
const heaviest_twig = 16
const lightest_node = 4

type Nodes { twigs: Interner, trunks: Interner, roots: List<Id> }

// The keys of one tree that weren't in the graph. Until they're added, they have the ids that come
// after its own. Those of one round only refer to those of the rounds before.
type NewKeys { keys: Keys, round_ends: List<Size> }

type Addition { twigs: NewKeys, trunks: NewKeys, origin: RankId, root: Id, pattern_count: Int }

// A stop that patterns go on from.
data Node { pattern: u32, weight: u32, id: Id }

data Trunk { node: u32, branches_end: u32 }

// The nodes that take one number of taxis to reach, as they're looked up, and those that take one
// more.
type Round {
  nodes: List<Node>,
  below: List<Node>,
  trunks: List<Trunk>,
  branches: List<Id>,
  keys: Keys,
  ids: List<Id>,
}

// The routes have to be sorted, so that no two hops join the same ranks.
pub fn graph_of(city: Network) -> Graph {
  require city.routes.is_sorted_by(route => (route.from, route.to))

  map = search.roads_of(city)
  origins = in_order_of_hubs(city)
  var nodes = Nodes {
    twigs: Interner.new(),
    trunks: Interner.new(),
    roots: List.filled(origins.size, 0),
  }

  var additions = List<Addition>(), pattern_count = 0
  for batch in origins.chunks(origins_per_batch) {
    tasks = batch.chunks(origins_per_task).list()
    (_, trees) = parallel.both_complete(
      () => nodes.add_all(city, edit additions),
      () => parallel.map(tasks, task => trees_from(city, map, task)),
    )

    additions = parallel.filled_by(batch.size, at => {
      nodes.look_up(city, trees[at / origins_per_task][at % origins_per_task])
    })

    pattern_count += additions.sum(addition => addition.pattern_count)
  }

  nodes.add_all(city, edit additions)
  Nodes { twigs, trunks, roots } = take nodes
  Graph { twigs: twigs.into_keys(), trunks: trunks.into_keys(), roots, pattern_count }
}

// Ranks that feed the same hub have the most patterns in common, which then stay in the caches.
fn in_order_of_hubs(city: Network) -> List<RankId> {
  hubs = List.filled_by(city.ranks.size, rank => {
    near = [u32(rank)] + city.hops[rank].map(hop => hop.to)
    near.max_by(each => city.hops[each].size) else u32(rank)
  })

  List.filled_by(city.ranks.size, rank => u32(rank)).sorted_by(rank => hubs[rank])
}

fn trees_from(city: Network, map: Roads?, origins: [RankId]) -> List<Tree> {
  some(fast) = map else return origins.map(origin => plain_tree(city, origin))

  var search = Search.new(fast)
  origins.map(origin => {
    if search.start_from(fast, origin) { search.tree.trimmed() } else { plain_tree(city, origin) }
  })
}

fn plain_tree(city: Network, origin: RankId) -> Tree {
  Tree.of(city, plain_search.patterns_from(city, origin))
}

// Each of the tree's stops has to be a node, and not a leaf, except for the origin.
fn Nodes.look_up(self, city: Network, found: Tree) -> Addition {
  var twigs = NewKeys.new(), trunks = NewKeys.new()
  var round = Round { keys: Keys.new(), ids: [], nodes: [], below: [], trunks: [], branches: [] }
  for taxis in reverse 0..found.round_ends.size {
    swap(edit round.nodes, edit round.below)
    round.list_twigs(city, found, taxis)
    twigs.find_all(@twigs, round.keys, edit round.ids)
    for at, edit node in round.nodes { node.id = round.ids[at] }

    round.list_trunks()
    trunks.find_all(@trunks, round.keys, edit round.ids)
    for at, trunk in round.trunks { round.nodes[trunk.node].id = round.ids[at] }
  }

  (origin, root) = (found.stops[0].rank, round.nodes[0].id)
  Addition { twigs, trunks, origin, root, pattern_count: found.pattern_count() }
}

// Makes a node for each stop, and the key of its crown, which is all of it if it's a twig.
fn Round.list_twigs(edit self, city: Network, found: Tree, taxis: Size) {
  @keys.clear()
  @nodes.clear()
  @trunks.clear()
  @branches.clear()
  var next = 0
  for at, stop in found.round(taxis) {
    @keys.push(stop.rank)
    for word in found.hops_of(stop) { @keys.push(word) }

    var weight = max(city.hops[stop.rank].size, lightest_node)
    while next < @below.size and @below[next].pattern < stop.end_word * hops_per_word {
      child = @below[next]
      next += 1
      weight += child.weight
      if child.weight <= heaviest_twig {
        @keys.push(child.id)
      } else {
        hop = child.pattern - stop.first_word * hops_per_word
        @keys.unfinished()[1 + hop / hops_per_word] ^= u32(1) << (hop % hops_per_word)
        @branches.push(child.id)
      }
    }

    @keys.end_key()
    @nodes.push(Node { pattern: stop.pattern, weight: u32(min(weight, heaviest_twig + 1)), id: 0 })
    if weight > heaviest_twig or taxis == 0 {
      @trunks.push(Trunk { node: u32(at), branches_end: u32(@branches.size) })
    }
  }
}

// Makes the key of each trunk, whose node has its crown for an id.
fn Round.list_trunks(edit self) {
  @keys.clear()
  var start: u32 = 0
  for trunk in @trunks {
    @keys.push(@nodes[trunk.node].id)
    @keys.add(@branches[start..trunk.branches_end])
    start = trunk.branches_end
  }
}

fn NewKeys.new() -> NewKeys { NewKeys { keys: Keys.new(), round_ends: [] } }

// Replaces `ids` with the id of each key, and keeps the keys that aren't known.
fn NewKeys.find_all(edit self, known: Interner, wanted: Keys, edit ids: List<Id>) {
  known.find_all(wanted, edit ids)
  for at, edit id in ids {
    if id != interner.missing { continue }
    id = u32(known.keys.count() + @keys.count())
    @keys.add(wanted.at(at))
  }

  if @keys.count() > (@round_ends.last() else 0) { @round_ends.push(@keys.count()) }
}

// Adds trees that were all looked up in the graph as it is now.
fn Nodes.add_all(edit self, city: Network, edit additions: List<Addition>) {
  (twig_count, trunk_count) = (@twigs.keys.count(), @trunks.keys.count())
  for edit addition in additions { @add(city, edit addition, twig_count, trunk_count) }
  additions.clear()
}

// The counts are those of the graph in which it was looked up.
fn Nodes.add(edit self, city: Network, edit tree: Addition, twig_count: Size, trunk_count: Size) {
  var twig_ids = List<Id>(), trunk_ids = List<Id>(), start = 0
  for end in tree.twigs.round_ends {
    for at in start..end {
      edit key = tree.twigs.keys.at(at)
      for edit id in key[graph.first_twig_at(city, key[0])..] {
        id = final_id(id, twig_count, twig_ids)
      }
    }

    @twigs.add_all(tree.twigs.keys, start, end, edit twig_ids)
    start = end
  }

  start = 0
  for end in tree.trunks.round_ends {
    for at in start..end {
      edit key = tree.trunks.keys.at(at)
      key[0] = final_id(key[0], twig_count, twig_ids)
      for edit id in key[1..] { id = final_id(id, trunk_count, trunk_ids) }
    }

    @trunks.add_all(tree.trunks.keys, start, end, edit trunk_ids)
    start = end
  }

  @roots[tree.origin] = final_id(tree.root, trunk_count, trunk_ids)
}

inline fn final_id(id: Id, known_count: Size, added: [Id]) -> Id {
  if id < known_count { id } else { added[id - known_count] }
}
