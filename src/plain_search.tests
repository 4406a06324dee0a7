import ./model
import ./network { Route }
import ./samples { FewRoutes, network_of, plain_patterns, route, town_of, town_size }

test "a change is worthwhile only if it saves money or time" {
  via = [route(0, 1, 500, 10), route(1, 2, 500, 10)]
  expect plain_patterns(network_of(3, via + [route(0, 2, 1000, 20)]), 0) == [[0], [0, 1], [0, 2]]

  direct = each(route(0, 2, 1001, 20), route(0, 2, 1000, 21))
  expect plain_patterns(network_of(3, via + [direct]), 0) == [[0], [0, 1], [0, 2], [0, 1, 2]]
}

test "rival routes through the same ranks make one pattern" {
  rivals = [route(0, 1, 1, 9), route(0, 1, 9, 1), route(1, 2, 1, 5), route(1, 2, 5, 1)]
  expect plain_patterns(network_of(3, rivals), 0) == [[0], [0, 1], [0, 1, 2]]
}

test "a loop that's free and instant is never taken" {
  expect plain_patterns(network_of(2, [route(0, 1, 0, 0), route(1, 0, 0, 0)]), 0) == [[0], [0, 1]]
}

fn follows(legs: [Route], ranks: [RankId]) -> Bool { legs.map(leg => leg.to) == ranks[1..] }

test "the patterns are those of the unbeaten trips" (drawn: FewRoutes) {
  town = town_of(drawn)
  for from in u32(0)..town_size {
    found = plain_patterns(town, from)
    expect Set.of(found).size == found.size
    for to in u32(0)..town_size {
      unbeaten = model.unbeaten_trips(town.routes, from, to)
      patterns = found.filter(ranks => ranks.last() == to)
      expect patterns.all(ranks => unbeaten.any(trip => follows(trip, ranks)))

      covered = unbeaten.filter(trip => patterns.any(ranks => follows(trip, ranks)))
      expect Set.of(covered.map(trip => model.measures_of(trip)))
        == Set.of(unbeaten.map(trip => model.measures_of(trip)))
    }
  }
}
