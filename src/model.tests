// What SPEC.md asks for, found by trying every trip. It calls none of the program's code.
import ./network { RankId, Route }

// A fare in cents, a time in minutes and a number of taxis.
pub type Measures = (Int, Int, Int)

pub fn measures_of(legs: [Route]) -> Measures {
  cents = legs.sum(leg => Int(leg.cents))
  minutes = legs.sum(leg => Int(leg.wait_minutes) + Int(leg.ride_minutes))
  (cents, minutes, legs.size)
}

// Every trip that visits no rank twice, and none that's in `visited`.
fn all_trips(routes: [Route], from: RankId, to: RankId, visited: [RankId]) -> List<List<Route>> {
  if from == to { return [[]] }

  var trips = List<List<Route>>()
  for first in routes {
    if first.from != from or first.to == from or visited.has(first.to) { continue }
    for rest in all_trips(routes, first.to, to, visited + [from]) { trips.push([first] + rest) }
  }

  trips
}

fn beats(a: Measures, b: Measures) -> Bool { a != b and a.0 <= b.0 and a.1 <= b.1 and a.2 <= b.2 }

// The trips that no other beats, including all of those that tie. The first taxi has no wait if its
// route's name is in `leaving`.
pub fn unbeaten_trips(
  routes: [Route],
  from: RankId,
  to: RankId,
  leaving: [Text] = [],
) -> List<List<Route>> {
  var trips = all_trips(routes, from, to, [])
  for edit trip in trips {
    if trip.size > 0 and leaving.has(trip[0].name) { trip[0].wait_minutes = 0 }
  }

  others = Set.of(trips.map(trip => measures_of(trip)))
  trips.filter(trip => not others.any(other => beats(other, measures_of(trip))))
}

// For cities too large to try every trip: the unbeaten measures from the origin to each rank, found
// by extending trips along every route until nothing improves.
pub fn unbeaten_measures(
  routes: [Route],
  rank_count: Size,
  origin: RankId,
) -> List<List<Measures>> {
  var best = List.filled(rank_count, List<Measures>()), has_improved = true
  best[origin].push((0, 0, 0))
  while has_improved {
    has_improved = false
    for route in routes {
      leg = measures_of([route])
      for before in copy best[route.from] {
        after = (before.0 + leg.0, before.1 + leg.1, before.2 + 1)
        if best[route.to].any(other => other == after or beats(other, after)) { continue }

        best[route.to].retain(other => not beats(after, other))
        best[route.to].push(after)
        has_improved = true
      }
    }
  }

  best
}
