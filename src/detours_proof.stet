// Why the search misses no trip. Each way that's kept is taken on by every route from its rank, and
// a way is only dropped for one that was kept, at its own rank or at the destination. So by the
// time that none is waiting, a way that was kept is as good as any trip at all.
part of detours

// Measures, added up exactly.
spec data Sum { cents: Int, minutes: Int, leg_count: Int }

spec fn sum_of(spent: Measures) -> Sum {
  Sum { cents: spent.cents, minutes: spent.minutes, leg_count: spent.leg_count }
}

spec fn price_of(legs: [Route]) -> Sum {
  Sum { cents: fare_of(legs), minutes: time_of(legs), leg_count: legs.size }
}

spec fn Sum.plus(self, more: Measures) -> Sum {
  Sum {
    cents: @cents + more.cents,
    minutes: @minutes + more.minutes,
    leg_count: @leg_count + more.leg_count,
  }
}

spec fn Sum.then(self, route: Route) -> Sum {
  Sum {
    cents: @cents + route.cents,
    minutes: @minutes + route.wait_minutes + route.ride_minutes,
    leg_count: @leg_count + 1,
  }
}

// Whether it gets to this rank for no more than this.
spec fn Way.matches(self, rank: RankId, sum: Sum) -> Bool {
  @rank == rank
    and @spent.cents <= sum.cents
    and @spent.minutes <= sum.minutes
    and @spent.leg_count <= sum.leg_count
}

// Whether it starts at the origin, or else goes on by a route from one of these ways.
spec fn Way.is_real(self, kept: [Way], city: Network, origin: RankId) -> Bool {
  step =
    @last else return @rank == origin and @rank < city.ranks.size and @spent == measures.nothing
  kept.get(step.before) is some(before)
    and city.routes.get(step.route) is some(route)
    and route.from == before.rank
    and route.to == @rank
    and @rank < city.ranks.size
    and sum_of(@spent) == sum_of(before.spent).then(route)
}

spec fn are_real(kept: [Way], city: Network, origin: RankId) -> Bool {
  every way in kept { way.is_real(kept, city, origin) }
}

// Whether a way that was kept at this rank is as good as each cost on its front.
spec fn Front.is_of(self, kept: [Way], rank: RankId) -> Bool {
  every cost in @costs.costs {
    any way in kept {
      way.matches(rank, Sum { cents: cost.cents, minutes: cost.minutes, leg_count: @most_legs })
    }
  }
}

spec fn Search.has_fronts(self) -> Bool {
  @fronts.size == @bounds.size
    and @destination < @bounds.size <= u32.max_value()
    and every rank in u32(0)..u32(@fronts.size) { @fronts[rank].is_of(@kept, rank) }
}

spec fn Search.is_sound(self, city: Network, origin: RankId) -> Bool {
  @has_fronts()
    and @bounds.size == city.ranks.size
    and are_real(@kept, city, origin)
    and every prospect in @waiting.items() { prospect.way.is_real(@kept, city, origin) }
}

// Whether nothing is lost by dropping a way that has spent this much at this rank.
spec fn Search.can_drop(self, rank: RankId, sum: Sum) -> Bool {
  some(some(left)) = @bounds.get(rank) else return true
  any way in @kept {
    way.matches(rank, sum) or way.matches(@destination, sum.plus(left))
  }
}

spec fn Search.has_tried(self, rank: RankId, sum: Sum) -> Bool {
  @can_drop(rank, sum) or any prospect in @waiting.items() { prospect.way.matches(rank, sum) }
}

spec fn Search.has_taken_on(self, way: Way, city: Network) -> Bool {
  every route in city.routes {
    route.from != way.rank or @has_tried(route.to, sum_of(way.spent).then(route))
  }
}

// Whether it has tried the origin, and every route from every way that it has kept.
spec fn Search.is_thorough(self, city: Network, origin: RankId) -> Bool {
  @has_tried(origin, price_of([])) and every way in @kept { @has_taken_on(way, city) }
}

// Whether it's the same search, and has still tried all that it had.
spec fn Search.follows(self, before: Search) -> Bool {
  @destination == before.destination
    and @bounds == before.bounds
    and before.kept.is_prefix_of(@kept)
    and every prospect in before.waiting.items() { @waiting.items().has(prospect) }
}

// Whether a listed trip is as good as each way that was kept at the destination.
spec fn lists_all(found: Choices, kept: [Way], destination: RankId) -> Bool {
  every way in kept {
    way.rank != destination or any trip in found.trips {
      trip.cents <= way.spent.cents
        and trip.minutes <= way.spent.minutes
        and trip.legs.size <= way.spent.leg_count
    }
  }
}

// Whether all that had been tried still has, once this way has been taken from those waiting.
proof fn nothing_is_forgotten(before: Search, after: Search, way: Way) {
  require after.destination == before.destination and after.bounds == before.bounds
  require before.kept.is_prefix_of(after.kept) and after.can_drop(way.rank, sum_of(way.spent))
  require every prospect in before.waiting.items() {
    prospect.way == way or after.waiting.items().has(prospect)
  }

  claim every rank: RankId {
    every sum: Sum {
      if before.has_tried(rank, sum) { after.has_tried(rank, sum) }
    }
  }
}

proof fn every_trip_is_matched(
  search: Search,
  city: Network,
  origin: RankId,
  to: RankId,
  legs: [Route],
) {
  require search.is_thorough(city, origin) and search.waiting.items().size == 0
  require bounds.are_for(search.bounds, city, search.destination)
  require leads(legs, origin, to) and every leg in legs { city.routes.has(leg) }
  decreases legs.size
  claim search.can_drop(to, price_of(legs))

  if legs.last() is some(last) {
    before = legs[..legs.size - 1]
    every_trip_is_matched(search, city, origin, last.from, before)
  }
}
