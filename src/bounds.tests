import ./model
import ./samples { TownRoute, region, town_of }

fn compare_with_the_model(city: Network, destination: RankId) {
  for rank, bound in toward(city, destination) {
    trips = model.unbeaten_measures(city.routes, city.ranks.size, u32(rank))[destination]
    expect bound?.cents == trips.map(trip => trip.0).min()
    expect bound?.minutes == trips.map(trip => trip.1).min()
    expect bound?.leg_count == trips.map(trip => trip.2).min()
  }
}

// A bound that's too low would give the same answers, but slowly.
test "a bound is the best that any trip does on each measure" (drawn: List<TownRoute>, seed: u64) {
  compare_with_the_model(town_of(drawn), 0)
  compare_with_the_model(region(20, 100, seed), 7)
}
