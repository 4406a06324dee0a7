// What SPEC.md asks for, found by trying every trip. It calls none of the program's code.
import ./network { RankId, Route }

// A fare in cents, a time in minutes and a number of taxis.
pub type Measures = (Int, Int, Int)

pub fn measures_of(legs: [Route]) -> Measures {
  cents = legs.sum(leg => Int(leg.cents))
  minutes = legs.sum(leg => Int(leg.wait_minutes) + Int(leg.ride_minutes))
  (cents, minutes, legs.size)
}

// Every trip that visits no rank twice, and none that's in `visited`.
fn all_trips(routes: [Route], from: RankId, to: RankId, visited: [RankId]) -> List<List<Route>> {
  if from == to { return [[]] }

  var trips = List<List<Route>>()
  for first in routes {
    if first.from != from or first.to == from or visited.has(first.to) { continue }
    for rest in all_trips(routes, first.to, to, visited + [from]) { trips.push([first] + rest) }
  }

  trips
}

fn beats(a: Measures, b: Measures) -> Bool { a != b and a.0 <= b.0 and a.1 <= b.1 and a.2 <= b.2 }

// The trips that no other beats, including all of those that tie.
pub fn unbeaten_trips(routes: [Route], from: RankId, to: RankId) -> List<List<Route>> {
  trips = all_trips(routes, from, to, [])
  rivals = Set.of(trips.map(trip => measures_of(trip)))
  trips.filter(trip => not rivals.any(rival => beats(rival, measures_of(trip))))
}
