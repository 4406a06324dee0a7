import ./plain_search
import ./samples { TownRoute, corridor, network_of, plain_patterns, region, route, town_of }

// A tree's patterns, as ranks, in the order of the plain search.
fn sequences(city: Network, found: Tree) -> List<List<RankId>> {
  var all: List<List<RankId>> = [[found.stops[0].rank]], by_pattern = Map<Int, List<RankId>>()
  for at, stop in found.stops {
    before = if at == 0 { all[0] } else { by_pattern[stop.pattern] }
    expect before.size - 1 == found.round_ends.count(end => end <= at)
    for position, hop in city.hops[stop.rank] {
      if not found.goes_on(stop, position) { continue }
      all.push(before + [hop.to])
      by_pattern[stop.first_word * hops_per_word + position] = before + [hop.to]
    }
  }

  all
}

// Returns how many origins had trips that cost too much.
fn compare_with_plain_search(city: Network) -> Int {
  map = roads_of(city) else panic("the routes cost too much")
  var search = Search.new(map), given_up = 0
  for origin in 0..u32(city.ranks.size) {
    expected = plain_patterns(city, origin)
    expect sequences(city, Tree.of(city, plain_search.patterns_from(city, origin))) == expected
    if search.start_from(map, origin) {
      expect sequences(city, search.tree) == expected
    } else {
      given_up += 1
    }
  }

  given_up
}

test "the patterns are the plain search's, ties and all" (drawn: List<TownRoute>) {
  expect compare_with_plain_search(town_of(drawn)) == 0
}

test "so they are with hubs, and with many trade-offs" (seed: u64) {
  expect compare_with_plain_search(region(40, each(3, 100), seed)) == 0
  expect compare_with_plain_search(corridor(20, seed)) == 0
}

test "a hub can have more turns than a word has bits" {
  spokes = List.filled_by(140, at => u32(at + 1))
  routes = spokes.map(spoke => route(0, spoke, spoke)) + spokes.map(spoke => route(spoke, 0))
  expect compare_with_plain_search(network_of(141, routes)) == 0
}

test "a search gives up on just the origins whose trips don't fit" {
  (cents, minutes) = each((u32(16_383), u32(8_192)), (u32(8_192), u32(16_383)))
  line = List.filled_by(4, at => route(u32(at), u32(at + 1), cents, minutes))
  expect compare_with_plain_search(network_of(6, line + [route(5, 4, 1, 1)])) == 2
}

test "routes that cost too much have no roads" {
  expect roads_of(network_of(3, [route(0, 1, 16_384, 16_383), route(1, 2, 1, 1)])) is none
}

test "a small search leaves nothing behind for the next" {
  islands = List.filled_by(40, at => u32(3 * at)).flat_map(at => {
    [route(at, at + 1), route(at + 1, at), route(at + 1, at + 2), route(at + 2, at + 1)]
  })

  expect compare_with_plain_search(network_of(120, islands)) == 0
}
