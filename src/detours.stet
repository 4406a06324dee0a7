// Searches a city's routes for the trips between two ranks that are worth taking. The packed graph
// only has the patterns of a normal day, so it may lack some of these once something is closed, or
// a taxi that's leaving has lost its wait.
//
// Trips grow from the origin, and the most promising goes first. So whole trips are found early,
// and rule out the rest, however many mixes of routes there are elsewhere in the city.
part detours_proof

import ./bounds
import ./measures { Measures }
import ./network { Network, RankId, Route }
import ./query { all_run }
import ./staircase { Cost, Staircase }
import ./trips { Choices, Trip, fare_of, leads, time_of }

// A way from the origin to a rank. Only the origin's own has no last step.
data Way { rank: RankId, spent: Measures, last: Step? }

// The positions of a way that was kept, and of the route that goes on from it.
data Step { before: Size, route: Size }

// A way that's yet to be looked at, and the best that a whole trip by it could be.
data Prospect { way: Way, at_best: Measures }

// What the ways that were kept at a rank have spent. They come in order of their legs, so only the
// fare and time of a later one need comparing.
type Front { costs: Staircase, most_legs: Int }

type Search {
  destination: RankId,
  bounds: List<Measures?>,  // by rank
  fronts: List<Front>,      // by rank
  kept: List<Way>,
  waiting: Heap<Prospect>,
}

pub fn choices(city: Network, origin: RankId, destination: RankId) -> Choices {
  require origin < city.ranks.size and destination < city.ranks.size
  claim all_run(result, city, origin, destination)
  claim never panics except [trips.sum_overflowed]

  // However a rider could go, a listed trip is at least as good.
  claim every legs: List<Route> {
    if leads(legs, origin, destination) and every leg in legs { city.routes.has(leg) } {
      result.covers(legs)
    }
  }

  var search = Search {
    destination,
    bounds: bounds.toward(city, destination),
    fronts: List.filled(city.ranks.size, Front { costs: Staircase.new(), most_legs: 0 }),
    kept: [],
    waiting: Heap(),
  }

  var found = Choices.new()
  search.offer(Way { rank: origin, spent: measures.nothing, last: none })
  while not search.waiting.is_empty() {
    // All that's kept or waiting is a real way, and no route from a kept one has been overlooked.
    invariant search.is_sound(city, origin) and search.is_thorough(city, origin)
    invariant all_run(found, city, origin, destination)
      and lists_all(found, search.kept, destination)

    if search.advance(city, proof_only(origin)) is some(way) and way.rank == destination {
      found.offer(trip_of(way, search.kept, city, proof_only(origin)))
    }
  }

  prove every legs: List<Route> {
    if leads(legs, origin, destination) and every leg in legs { city.routes.has(leg) } {
      found.covers(legs)
    }
  } by {
    every_trip_is_matched(search, city, origin, destination, legs)
  }

  found
}

// Looks at the next way that's waiting, and returns it if it's kept.
fn Search.advance(edit self, city: Network, origin: ProofOnly<RankId>) -> Way? {
  proved require @is_sound(city, origin) and @is_thorough(city, origin)
  claim @is_sound(city, origin) and @is_thorough(city, origin)
  claim @destination == old @destination and @bounds == old @bounds
  claim @kept == if result is some(way) { old @kept + [way] } else { old @kept }

  way = (try @waiting.pop(goes_first)).way
  is_kept = not @is_needless(way.rank, way.spent)
  if is_kept {
    @keep(way, proof_only(city), origin)
    @take_on(@kept.size - 1, city, origin)
  }

  proof nothing_is_forgotten(old self, self, way)
  if is_kept { way } else { none }
}

// No way comes before one that beats it, or before the one that it goes on from. Of two that tie at
// a rank, the one that came by the earlier route wins, whatever else is open.
fn goes_first(one: Prospect, other: Prospect) -> Bool { one.priority() < other.priority() }

inline fn Prospect.priority(self) -> (Int, Int, Int, Int, Int) {
  route = @way.last?.route else 0
  (@at_best.leg_count, @at_best.cents, @at_best.minutes, @way.spent.leg_count, route)
}

// Whether being at this rank, having spent this much, can lead to nothing better than what's kept.
fn Search.is_needless(self, rank: RankId, spent: Measures) -> Bool {
  proved require @has_fronts() and rank < @bounds.size
  claim if result { @can_drop(rank, sum_of(spent)) }

  left = @bounds[rank] else return true
  @fronts[@destination].matches(spent.plus(left)) or @fronts[rank].matches(spent)
}

fn Front.matches(self, spent: Measures) -> Bool {
  @most_legs <= spent.leg_count
    and @costs.covers(Cost { cents: spent.cents, minutes: spent.minutes })
}

fn Front.add(edit self, spent: Measures) {
  _ = @costs.add(Cost { cents: spent.cents, minutes: spent.minutes })
  @most_legs = max(@most_legs, spent.leg_count)
}

fn Search.offer(edit self, way: Way) {
  proved require @has_fronts() and way.rank < @bounds.size
  claim @follows(old self) and @kept == old @kept and @fronts == old @fronts
  claim @has_tried(way.rank, sum_of(way.spent))
  claim every prospect in @waiting.items() {
    prospect.way == way or (old @waiting).items().has(prospect)
  }

  if @bounds[way.rank] is some(left) and not @is_needless(way.rank, way.spent) {
    @waiting.push(Prospect { way, at_best: way.spent.plus(left) }, goes_first)
  }
}

fn Search.keep(edit self, way: Way, city: ProofOnly<Network>, origin: ProofOnly<RankId>) {
  proved require @is_sound(city, origin) and way.is_real(@kept, city, origin)
  claim @is_sound(city, origin) and @follows(old self) and @kept == old @kept + [way]

  @kept.push(way)
  @fronts[way.rank].add(way.spent)
}

// Offers each route that goes on from the way that was kept at this position.
fn Search.take_on(edit self, before: Size, city: Network, origin: ProofOnly<RankId>) {
  proved require @is_sound(city, origin) and before < @kept.size
  claim @is_sound(city, origin) and @follows(old self) and @kept == old @kept
  claim @has_taken_on(@kept[before], city)

  way = @kept[before]
  hops = city.hops[way.rank]
  for done, hop in hops {
    invariant every each in hops[..done] {
      every at in each.start..each.end {
        @has_tried(each.to, sum_of(way.spent).then(city.routes[at]))
      }
    }

    spec earlier = self
    for route in hop.start..hop.end {
      invariant @is_sound(city, origin) and @follows(earlier) and @kept == old @kept
      invariant every at in hop.start..route {
        @has_tried(hop.to, sum_of(way.spent).then(city.routes[at]))
      }

      spent = way.spent.then(city.routes[route])
      @offer(Way { rank: hop.to, spent, last: Step { before, route } })
    }
  }
}

fn trip_of(way: Way, kept: [Way], city: Network, origin: ProofOnly<RankId>) -> Trip {
  proved require are_real(kept, city, origin) and way.is_real(kept, city, origin)
  claim result.origin == origin and result.destination == way.rank
  claim price_of(result.legs) == sum_of(way.spent)
    and every leg in result.legs { city.routes.has(leg) }

  var trip = Trip.arrived(way.rank), start = way
  while start.last is some(step) {
    invariant start.is_real(kept, city, origin) and trip.origin == start.rank
    invariant price_of(trip.legs).plus(start.spent) == sum_of(way.spent)

    trip = trip.preceded_by(city.routes[step.route])
    start = kept[step.before]
  }

  trip
}
