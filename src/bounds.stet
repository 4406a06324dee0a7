// The least that's left to spend from each rank, which steers a search toward its destination.
import ./measures { Measures }
import ./network { Network, RankId }

// For each rank, no trip from there to the destination has a lower fare, time or number of legs.
// It's none if there's no such trip.
pub fn toward(city: Network, destination: RankId) -> List<Measures?> {
  require destination < city.ranks.size

  arriving = routes_arriving(city)
  var least = List<Measures?>.filled(city.ranks.size, none), lowered = Set.of([destination])
  least[destination] = measures.nothing
  while not lowered.is_empty() {
    for rank in replace(edit lowered, Set()) {
      rest = least[rank] else continue
      for at in arriving[rank] {
        route = city.routes[at]
        bound = rest.then(route).at_most(least[route.from])
        if least[route.from] != bound {
          least[route.from] = bound
          lowered.add(route.from)
        }
      }
    }
  }

  least
}

// For each rank, the positions of the routes that end there.
fn routes_arriving(city: Network) -> List<List<Size>> {
  var arriving = List.filled(city.ranks.size, List<Size>())
  for at, route in city.routes { arriving[route.to].push(at) }
  arriving
}
