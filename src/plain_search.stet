// Finds the transfer patterns that start at one rank.
//
// The search goes in rounds, each of which takes one more taxi. All that's been found by then has
// as few changes or fewer, so only fare and time need comparing. Fares and times add up, so a
// worthwhile trip always begins with a shorter worthwhile trip, and the rest can be dropped.
part plain_search_proof

import ./network { Network, RankId, Route }
import ./staircase { Cost, Staircase, covers }
import ./trips { fare_of, leads, time_of }

// A sequence of ranks, as the last hop that's added to an earlier pattern.
pub data Pattern {
  parent: u32,  // the earlier pattern's position
  hop: u32,     // a position among the hops that leave the parent's rank
  rank: RankId,
}

// A trip that's been tried in this round.
data Arrival { pattern: Pattern, cost: Cost, legs: ProofOnly<List<Route>> }

// A trip that was still unbeaten when its round ended, with the position of its pattern.
data Survivor { pattern: u32, rank: RankId, cost: Cost, legs: ProofOnly<List<Route>> }

type Search {
  best: List<Staircase>,
  patterns: List<Pattern>,
  kept: ProofOnly<List<Survivor>>,  // those of every round so far
}

// Whether a rider can go by these legs along the pattern at this position.
pub spec fn follows(legs: [Route], city: Network, patterns: [Pattern], at: Int) -> Bool {
  decreases legs.size

  pattern = patterns.get(at) else return false
  last = legs.last() else return at == 0
  at > 0
    and city.routes.has(last)
    and patterns.get(pattern.parent)?.rank == last.from
    and last.to == pattern.rank
    and follows(legs[..legs.size - 1], city, patterns, pattern.parent)
}

spec fn is_as_good(one: [Route], other: [Route]) -> Bool {
  fare_of(one) <= fare_of(other) and time_of(one) <= time_of(other) and one.size <= other.size
}

// Whether some way along one of the patterns to this rank is as good as these legs.
pub spec fn has_a_match(patterns: [Pattern], city: Network, to: RankId, legs: [Route]) -> Bool {
  any at, pattern in patterns {
    pattern.rank == to
      and any way: List<Route> { follows(way, city, patterns, at) and is_as_good(way, legs) }
  }
}

// The first pattern is the origin alone, whose parent and hop mean nothing. The others are in order
// of parent and then hop, so each one's children are together, and come after it.
//
// Trips are tried in that order too, and the first of two equals wins. Searches from different
// origins therefore break ties alike, which leaves them more endings in common.
pub fn patterns_from(city: Network, origin: RankId) -> List<Pattern> {
  // However a rider could get from the origin to any rank, a pattern does at least as well.
  claim result.first()?.rank == origin
  claim every legs: List<Route> {
    every to: RankId {
      if leads(legs, origin, to) and every leg in legs { city.routes.has(leg) } {
        has_a_match(result, city, to, legs)
      }
    }
  }

  start = Survivor {
    pattern: 0,
    rank: origin,
    cost: Cost { cents: 0, minutes: 0 },
    legs: proof_only([]),
  }

  var search = Search {
    best: List.filled(city.ranks.size, Staircase.new()),
    patterns: [Pattern { parent: 0, hop: 0, rank: origin }],
    kept: proof_only([start]),
  }

  _ = search.best[origin].add(start.cost)
  var survivors: List<Survivor> = [start]
  while not survivors.is_empty() {
    invariant search.is_sound(city, []) and search.are_latest(survivors)
    invariant every trip in search.kept {
      survivors.has(trip) or trip.is_taken_on(city, search.kept)
    }

    arrivals = search.take_another_taxi(city, survivors)
    spec tried = search
    spec taken_on = survivors
    survivors = search.keep_unbeaten(proof_only(city), arrivals)
    prove every trip in taken_on { trip.is_taken_on(city, search.kept) } by {
      round_takes_on(city, tried, search, trip)
    }
  }

  prove every legs: List<Route> {
    every to: RankId {
      if leads(legs, origin, to) and every leg in legs { city.routes.has(leg) } {
        has_a_match(search.patterns, city, to, legs)
      }
    }
  } by {
    every_trip_is_matched(city, search.kept, origin, to, legs)
  }

  search.patterns
}

fn Search.take_another_taxi(edit self, city: Network, survivors: [Survivor]) -> List<Arrival> {
  proved require @is_sound(city, []) and @are_latest(survivors)
  claim @is_sound(city, result) and @improves_on(old self)
  claim @has_tried_all(survivors, city.routes)

  var arrivals = List<Arrival>()
  groups = survivors.chunks_by(survivor => survivor.pattern)
  prove every group in groups {
    every trip in group { survivors.has(trip) and trip.pattern == group[0].pattern }
  }

  prove every trip in survivors {
    any group in groups { group.has(trip) }
  }

  for done, trips in groups {
    invariant @is_sound(city, arrivals) and @improves_on(old self)
    invariant every group in groups[..done] { @has_tried_all(group, city.routes) }

    @try_hops(city, trips, edit arrivals)
  }

  arrivals
}

// Takes the trips of one pattern on by every route.
inline fn Search.try_hops(
  edit self,
  city: Network,
  trips: [Survivor],
  edit arrivals: List<Arrival>,
) {
  proved require @is_sound(city, arrivals) and @are_latest(trips)
  proved require trips.size > 0 and every trip in trips { trip.pattern == trips[0].pattern }
  claim @is_sound(city, arrivals) and @improves_on(old self)
  claim @has_tried_all(trips, city.routes)

  hops = city.hops[trips[0].rank]
  for position, hop in hops {
    invariant every done in hops[..position] {
      every at in done.start..done.end {
        every trip in trips { @has_tried(trip, city.routes[at]) }
      }
    }

    pattern = Pattern { parent: trips[0].pattern, hop: u32(position), rank: hop.to }
    spec before = self
    for at in hop.start..hop.end {
      invariant @is_sound(city, arrivals) and @improves_on(before)
      invariant every done in hop.start..at {
        every trip in trips { @has_tried(trip, city.routes[done]) }
      }

      @try_route(proof_only(city), pattern, city.routes[at], trips, edit arrivals)
    }
  }
}

inline fn Search.try_route(
  edit self,
  city: ProofOnly<Network>,
  pattern: Pattern,
  route: Route,
  trips: [Survivor],
  edit arrivals: List<Arrival>,
) {
  proved require @is_sound(city, arrivals) and @are_latest(trips)
  proved require city.routes.has(route) and route.to == pattern.rank
  proved require every trip in trips { trip.pattern == pattern.parent and trip.rank == route.from }
  claim @is_sound(city, arrivals) and @improves_on(old self)
  claim every trip in trips { @has_tried(trip, route) }

  for at, trip in trips {
    invariant every done in trips[..at] { @has_tried(done, route) }

    cost = Cost {
      cents: trip.cost.cents + route.cents,
      minutes: trip.cost.minutes + route.minutes(),
    }

    arrival = Arrival { pattern, cost, legs: proof_only(trip.legs + [route]) }
    @offer(city, arrival, edit arrivals)
  }
}

inline fn Search.offer(
  edit self,
  city: ProofOnly<Network>,
  arrival: Arrival,
  edit arrivals: List<Arrival>,
) {
  proved require @is_sound(city, arrivals) and arrival.cost.cents >= 0 and arrival.cost.minutes >= 0
  proved require @patterns[0].rank == arrival.pattern.rank
    or arrival.is_real(city, @patterns, @taxis() + 1)
  claim @is_sound(city, arrivals) and @improves_on(old self)
  claim covers(@best[arrival.pattern.rank].costs, arrival.cost)

  if @best[arrival.pattern.rank].add(arrival.cost) { arrivals.push(arrival) }
}

fn Search.keep_unbeaten(
  edit self,
  city: ProofOnly<Network>,
  arrivals: [Arrival],
) -> List<Survivor> {
  proved require @is_sound(city, arrivals)
  claim @is_sound(city, []) and @are_latest(result) and @taxis() <= (old self).taxis() + 1
  claim @best == old @best
    and @kept == old @kept + result
    and (old @patterns).is_prefix_of(@patterns)

  var survivors = List<Survivor>()
  for at, arrival in arrivals {
    invariant every trip in survivors {
      trip.is_real(city, @patterns) and trip.legs.size == @taxis() + 1
    }

    invariant every done in arrivals[..at] {
      if @best[done.pattern.rank].costs.has(done.cost) {
        any trip in survivors { trip.rank == done.pattern.rank and trip.cost == done.cost }
      }
    }

    Arrival { pattern, cost, legs } = arrival
    if not @best[pattern.rank].has(cost) { continue }

    // Trips that take different routes through the same ranks share a pattern.
    if @patterns.last() != pattern { @patterns.push(pattern) }
    proof more_patterns_change_nothing(
      legs[..legs.size - 1],
      city,
      old @patterns,
      @patterns,
      pattern.parent,
    )
    survivors.push(Survivor { pattern: u32(@patterns.size - 1), rank: pattern.rank, cost, legs })
  }

  @kept = proof_only(@kept + survivors)
  survivors
}
