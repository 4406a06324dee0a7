// Merges the trees of patterns into one graph, by adding each from its leaves up, and using again
// any node that's been seen before.
//
// Origins are searched a batch at a time, on every core. Nine in ten of a tree's nodes are in the
// graph already, so the cores look those up, and leave only the rest to be added in order.
import parallel
import ./graph { Graph }
import ./interner { Id, Interner, Keys }
import ./network { Network, RankId }
import ./plain_search
import ./roads { Roads }
import ./search { Search }
import ./tree { Tree, hops_per_word }

const origins_per_task = 4
const origins_per_batch = 128

// A node's weight is the number of hops that leave it and the nodes below it, other than leaves. It
// decides which nodes are twigs, and so the size of the file, but not what patterns there are.
const heaviest_twig = 16
const lightest_node = 4

type Nodes { twigs: Interner, trunks: Interner }

// The keys of one tree that weren't in the graph. Until they're added, they have the ids that come
// after its own. Those of one round only refer to those of the rounds before.
type NewKeys { keys: Keys, round_ends: List<Size> }

type Addition { twigs: NewKeys, trunks: NewKeys, root: Id, pattern_count: Int }

// A stop that patterns go on from.
data Node { pattern: u32, weight: u32, id: Id }

// The space that it takes to look up a tree, a round at a time.
type Lookup { keys: Keys, ids: List<Id>, inner: List<u32>, nodes: List<Node>, below: List<Node> }

// The routes have to be sorted, so that no two hops join the same ranks.
pub fn graph_of(city: Network) -> Graph {
  require city.routes.is_sorted_by(route => (route.from, route.to))

  map = search.roads_of(city)
  origins = in_order_of_hubs(city)
  var nodes = Nodes { twigs: Interner.new(), trunks: Interner.new() }
  var roots = List.filled(origins.size, u32(0)), pattern_count = 0
  for batch in origins.chunks(origins_per_batch) {
    tasks = batch.chunks(origins_per_task).list()
    var found = parallel.map(tasks, task => nodes.additions(city, map, task))
    (twig_count, trunk_count) = (nodes.twigs.keys.count(), nodes.trunks.keys.count())
    for number, task in tasks {
      for at, origin in task {
        edit addition = found[number][at]
        roots[origin] = nodes.add(city, edit addition, twig_count, trunk_count)
        pattern_count += addition.pattern_count
      }
    }
  }

  Nodes { twigs, trunks } = take nodes
  Graph { twigs: twigs.into_keys(), trunks: trunks.into_keys(), roots, pattern_count }
}

// Ranks that feed the same hub have the most patterns in common, which then stay in the caches.
fn in_order_of_hubs(city: Network) -> List<RankId> {
  hubs = List.filled_by(city.ranks.size, rank => {
    near = [u32(rank)] + city.hops[rank].map(hop => hop.to)
    near.max_by(each => city.hops[each].size) else u32(rank)
  })

  List.filled_by(city.ranks.size, rank => u32(rank)).sorted_by(rank => hubs[rank])
}

fn Nodes.additions(self, city: Network, map: Roads?, origins: [RankId]) -> List<Addition> {
  var lookup = Lookup { keys: Keys.new(), ids: [], inner: [], nodes: [], below: [] }
  some(fast) =
    map else return origins.map(origin => lookup.addition(self, city, plain_tree(city, origin)))

  var search = Search.new(fast)
  origins.map(origin => {
    if search.start_from(fast, origin) {
      lookup.addition(self, city, search.tree)
    } else {
      lookup.addition(self, city, plain_tree(city, origin))
    }
  })
}

fn plain_tree(city: Network, origin: RankId) -> Tree {
  Tree.of(city, plain_search.patterns_from(city, origin))
}

fn Lookup.addition(edit self, known: Nodes, city: Network, found: Tree) -> Addition {
  var twigs = NewKeys.new(), trunks = NewKeys.new()
  @below.clear()
  for round in reverse 0..found.round_ends.size {
    @list_inner_stops(found, round)
    @list_twigs(city, found)
    twigs.find_all(known.twigs, @keys, edit @ids)
    for at, edit node in @nodes { node.id = @ids[at] }

    if round == 0 { @nodes[0].weight = heaviest_twig + 1 }
    @list_trunks(found)
    trunks.find_all(known.trunks, @keys, edit @ids)
    var next = 0
    for edit node in @nodes {
      if node.weight <= heaviest_twig { continue }
      node.id = @ids[next]
      next += 1
    }

    swap(edit @nodes, edit @below)
  }

  Addition { twigs, trunks, root: @below[0].id, pattern_count: found.pattern_count() }
}

// Lists the stops of a round that aren't leaves. The origin never counts as one.
fn Lookup.list_inner_stops(edit self, found: Tree, round: Size) {
  (start, end) = (if round == 0 { 0 } else { found.round_ends[round - 1] }, found.round_ends[round])
  @inner.grow_to(end - start, 0)
  var count: Size = 0
  for at in start..end {
    var hops = u32(round == 0)
    for word in found.hops_of(at) { hops |= word }
    @inner[count] = u32(at)
    count += Int(hops != 0)
  }

  @inner.truncate(count)
}

// Makes a node for each inner stop, and the key of its crown, which is all of it if it's a twig.
fn Lookup.list_twigs(edit self, city: Network, found: Tree) {
  @keys.clear()
  @nodes.clear()
  var next = 0
  for at in @inner {
    (stop, hops) = (found.stops[at], found.hops_of(at))
    first = stop.first_word * hops_per_word
    @keys.push(stop.rank)
    for word in hops { @keys.push(word) }

    var weight = max(city.hops[stop.rank].size, lightest_node)
    while next < @below.size and @below[next].pattern < first + hops.size * hops_per_word {
      child = @below[next]
      next += 1
      weight += child.weight
      if child.weight <= heaviest_twig {
        @keys.push(child.id)
      } else {
        hop = child.pattern - first
        @keys.unfinished()[1 + hop / hops_per_word] ^= u32(1) << (hop % hops_per_word)
      }
    }

    @keys.end_key()
    @nodes.push(Node { pattern: stop.pattern, weight: u32(min(weight, heaviest_twig + 1)), id: 0 })
  }
}

// Makes the key of each node that's a trunk, and has its crown for an id.
fn Lookup.list_trunks(edit self, found: Tree) {
  @keys.clear()
  @below.retain(child => child.weight > heaviest_twig)
  var next = 0
  for at, node in @nodes {
    if node.weight <= heaviest_twig { continue }

    stop = @inner[at]
    end = (found.stops[stop].first_word + found.hops_of(stop).size) * hops_per_word
    @keys.push(node.id)
    while next < @below.size and @below[next].pattern < end {
      @keys.push(@below[next].id)
      next += 1
    }

    @keys.end_key()
  }
}

fn NewKeys.new() -> NewKeys { NewKeys { keys: Keys.new(), round_ends: [] } }

// Replaces `ids` with the id of each key, and keeps the keys that aren't known.
fn NewKeys.find_all(edit self, known: Interner, wanted: Keys, edit ids: List<Id>) {
  known.find_all(wanted, edit ids)
  for at, edit id in ids {
    if id != interner.missing { continue }
    id = u32(known.keys.count() + @keys.count())
    @keys.add(wanted.at(at))
  }

  if @keys.count() > (@round_ends.last() else 0) { @round_ends.push(@keys.count()) }
}

// Returns the tree's root. The counts are those of the graph in which it was looked up.
fn Nodes.add(
  edit self,
  city: Network,
  edit tree: Addition,
  twig_count: Size,
  trunk_count: Size,
) -> Id {
  var twig_ids = List<Id>(), trunk_ids = List<Id>(), start = 0
  for end in tree.twigs.round_ends {
    for at in start..end {
      edit key = tree.twigs.keys.at(at)
      for edit id in key[graph.first_twig_at(city, key[0])..] {
        id = final_id(id, twig_count, twig_ids)
      }
    }

    @twigs.add_all(tree.twigs.keys, start, end, edit twig_ids)
    start = end
  }

  start = 0
  for end in tree.trunks.round_ends {
    for at in start..end {
      edit key = tree.trunks.keys.at(at)
      key[0] = final_id(key[0], twig_count, twig_ids)
      for edit id in key[1..] { id = final_id(id, trunk_count, trunk_ids) }
    }

    @trunks.add_all(tree.trunks.keys, start, end, edit trunk_ids)
    start = end
  }

  final_id(tree.root, trunk_count, trunk_ids)
}

inline fn final_id(id: Id, known_count: Size, added: [Id]) -> Id {
  if id < known_count { id } else { added[id - known_count] }
}
