// Searches a city's routes for the trips between two ranks that are worth taking. The packed graph
// can't give these once something is closed, since it only has the patterns of a normal day.
//
// Trips grow from the origin, and the most promising goes first. So whole trips are found early,
// and rule out the rest, however many mixes of routes there are elsewhere in the city.
import ./bounds
import ./measures { Measures }
import ./network { Network, RankId }
import ./staircase { Cost, Staircase }
import ./trips { Choices, Trip }

// A way from the origin to a rank. Only the origin's own has no last step.
data Way { rank: RankId, spent: Measures, last: Step? }

// The positions of a way that was kept, and of the route that goes on from it.
data Step { before: Size, route: Size }

// A way that's yet to be looked at, and the best that a whole trip by it could be.
data Prospect { way: Way, at_best: Measures }

// What the ways that were kept at a rank have spent. They come in order of their legs, so only the
// fare and time of a later one need comparing.
type Front { costs: Staircase, most_legs: Int }

type Search {
  destination: RankId,
  bounds: List<Measures?>,  // by rank
  fronts: List<Front>,      // by rank
  kept: List<Way>,
  waiting: Heap<Prospect>,
}

pub fn choices(city: Network, origin: RankId, destination: RankId) -> Choices {
  require origin < city.ranks.size and destination < city.ranks.size

  var search = Search {
    destination,
    bounds: bounds.toward(city, destination),
    fronts: List.filled(city.ranks.size, Front { costs: Staircase.new(), most_legs: 0 }),
    kept: [],
    waiting: Heap(),
  }

  var found = Choices.new()
  search.offer(Way { rank: origin, spent: measures.nothing, last: none })
  while search.waiting.pop(goes_first) is some(Prospect { way, .. }) {
    if search.is_needless(way.rank, way.spent) { continue }
    if way.rank == destination { found.offer(trip_of(way, search.kept, city)) }
    search.keep(way, city)
  }

  found
}

// No way comes before one that beats it, or before the one that it goes on from. Of two that tie at
// a rank, the one that came by the earlier route wins, whatever else is open.
fn goes_first(one: Prospect, other: Prospect) -> Bool { one.priority() < other.priority() }

inline fn Prospect.priority(self) -> (Int, Int, Int, Int, Int) {
  route = @way.last?.route else 0
  (@at_best.leg_count, @at_best.cents, @at_best.minutes, @way.spent.leg_count, route)
}

// Whether being at this rank, having spent this much, can lead to nothing better than what's kept.
fn Search.is_needless(self, rank: RankId, spent: Measures) -> Bool {
  left = @bounds[rank] else return true
  @fronts[@destination].matches(spent.plus(left)) or @fronts[rank].matches(spent)
}

fn Front.matches(self, spent: Measures) -> Bool {
  @most_legs <= spent.leg_count
    and @costs.covers(Cost { cents: spent.cents, minutes: spent.minutes })
}

fn Front.add(edit self, spent: Measures) {
  _ = @costs.add(Cost { cents: spent.cents, minutes: spent.minutes })
  @most_legs = max(@most_legs, spent.leg_count)
}

fn Search.offer(edit self, way: Way) {
  if @bounds[way.rank] is some(left) and not @is_needless(way.rank, way.spent) {
    @waiting.push(Prospect { way, at_best: way.spent.plus(left) }, goes_first)
  }
}

// Keeps a way, and offers each route that goes on from it.
fn Search.keep(edit self, way: Way, city: Network) {
  before = @kept.size
  @kept.push(way)
  @fronts[way.rank].add(way.spent)
  for hop in city.hops[way.rank] {
    for route in hop.start..hop.end {
      spent = way.spent.then(city.routes[route])
      @offer(Way { rank: hop.to, spent, last: Step { before, route } })
    }
  }
}

fn trip_of(way: Way, kept: [Way], city: Network) -> Trip {
  var trip = Trip.arrived(way.rank), start = way
  while start.last is some(step) {
    trip = trip.preceded_by(city.routes[step.route])
    start = kept[step.before]
  }

  trip
}
