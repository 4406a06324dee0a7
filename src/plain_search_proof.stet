// Why the plain search misses no trip. Every cost on a staircase belongs to a trip that was kept,
// and each of those is taken on by every route from its rank. So by the time that none is left to
// take on, a trip that was kept is as good as any trip at all.
part of plain_search

spec fn is_price_of(cost: Cost, legs: [Route]) -> Bool {
  cost.cents == fare_of(legs) and cost.minutes == time_of(legs)
}

spec fn Survivor.is_real(self, city: Network, patterns: [Pattern]) -> Bool {
  follows(@legs, city, patterns, @pattern)
    and patterns.get(@pattern)?.rank == @rank
    and is_price_of(@cost, @legs)
}

// Whether it's a real trip of this many taxis, once its pattern is added.
spec fn Arrival.is_real(self, city: Network, patterns: [Pattern], taxis: Int) -> Bool {
  @legs.size == taxis
    and @legs.last() is some(last)
    and city.routes.has(last)
    and patterns.get(@pattern.parent)?.rank == last.from
    and last.to == @pattern.rank
    and patterns.first()?.rank != last.to
    and follows(@legs[..taxis - 1], city, patterns, @pattern.parent)
    and is_price_of(@cost, @legs)
}

// How many taxis the latest trips take.
spec fn Search.taxis(self) -> Int {
  if @kept.last() is some(trip) { trip.legs.size } else { 0 }
}

// What's true all through a round, with the trips that have arrived so far.
spec fn Search.is_sound(self, city: Network, arrivals: [Arrival]) -> Bool {
  @best.size == city.ranks.size
    and @patterns.first() is some(origin)
    and origin.rank < @best.size
    and covers(@best[origin.rank].costs, Cost { cents: 0, minutes: 0 })
    and (every trip in @kept { trip.is_real(city, @patterns) and trip.legs.size <= @taxis() })
    and (every trip in arrivals { trip.is_real(city, @patterns, @taxis() + 1) })
    and every rank, stairs in @best {
      every cost in stairs.costs {
        (any trip in @kept { trip.rank == rank and trip.cost == cost })
          or any trip in arrivals { trip.pattern.rank == rank and trip.cost == cost }
      }
    }
}

// Whether these were all kept in the last round.
spec fn Search.are_latest(self, trips: [Survivor]) -> Bool {
  every trip in trips { @kept.has(trip) and trip.legs.size == @taxis() }
}

// Whether nothing has changed but its staircases, which are no worse.
spec fn Search.improves_on(self, before: Search) -> Bool {
  @patterns == before.patterns
    and @kept == before.kept
    and @best.size == before.best.size
    and every rank, stairs in before.best {
      every cost in stairs.costs { covers(@best[rank].costs, cost) }
    }
}

// Whether a staircase has a cost as good as taking this trip and then this route.
spec fn Search.has_tried(self, trip: Survivor, route: Route) -> Bool {
  @best.get(route.to) is some(stairs) and any cost in stairs.costs {
    cost.cents <= trip.cost.cents + route.cents
      and cost.minutes <= trip.cost.minutes + route.wait_minutes + route.ride_minutes
  }
}

spec fn Search.has_tried_all(self, trips: [Survivor], routes: [Route]) -> Bool {
  every trip in trips {
    every route in routes { route.from != trip.rank or @has_tried(trip, route) }
  }
}

spec fn is_matched(kept: [Survivor], rank: RankId, legs: [Route]) -> Bool {
  any trip in kept { trip.rank == rank and is_as_good(trip.legs, legs) }
}

spec fn Survivor.is_taken_on(self, city: Network, kept: [Survivor]) -> Bool {
  every route in city.routes {
    route.from != @rank or is_matched(kept, route.to, @legs + [route])
  }
}

proof fn more_patterns_change_nothing(
  legs: [Route],
  city: Network,
  patterns: [Pattern],
  more: [Pattern],
  at: Int,
) {
  require patterns.is_prefix_of(more) and follows(legs, city, patterns, at)
  decreases legs.size
  claim follows(legs, city, more, at)

  if legs.size > 0 {
    more_patterns_change_nothing(legs[..legs.size - 1], city, patterns, more, patterns[at].parent)
  }
}

proof fn round_takes_on(city: Network, tried: Search, after: Search, trip: Survivor) {
  require after.is_sound(city, []) and after.best == tried.best
  require is_price_of(trip.cost, trip.legs) and after.taxis() <= trip.legs.size + 1
  require every route in city.routes { route.from != trip.rank or tried.has_tried(trip, route) }
  claim trip.is_taken_on(city, after.kept)
}

proof fn every_trip_is_matched(
  city: Network,
  kept: [Survivor],
  origin: RankId,
  to: RankId,
  legs: [Route],
) {
  require is_matched(kept, origin, []) and every trip in kept { trip.is_taken_on(city, kept) }
  require leads(legs, origin, to) and every leg in legs { city.routes.has(leg) }
  decreases legs.size
  claim is_matched(kept, to, legs)

  if legs.last() is some(last) {
    before = legs[..legs.size - 1]
    every_trip_is_matched(city, kept, origin, last.from, before)
    prove legs == before + [last]
    if kept.first_where(trip => trip.rank == last.from and is_as_good(trip.legs, before))
        is some(trip) {
      prove is_matched(kept, to, trip.legs + [last])
    }
  }
}
