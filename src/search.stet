// Finds the same patterns as plain_search.stet, several times faster, if their costs fit in a Word.
//
// It takes the same rounds, and breaks ties the same way: of two equal trips, the one whose ranks
// come first wins. So every part of a pattern is a pattern too, and a trip only has to try the
// hops that make a pattern with its last one.
//
// Whether a trip is beaten is hard to predict, so the loops don't branch on it. They write every
// trip to their output, and only count the ones to keep.
import parallel
import ./fronts { Fronts, Layout, Row, Word }
import ./network { Network, RankId }
import ./roads { Ride, Roads, Turns, dead_end, rides_per_word }
import ./tree { Stop, Tree, hops_per_word }

const ranks_per_task = 128

// All that the search keeps of a trip: what it has cost, and where and how it ends.
data TripLabel { cost: Word = 0, rank: RankId = 0, pattern: u32 = 0, junction: u32 = 0 }

// The lists of trips only grow, and each round uses the start of them.
pub type Search {
  pub readonly tree: Tree,
  fronts: Fronts,
  arrivals: List<TripLabel>,
  survivors: List<TripLabel>,  // those that were unbeaten when their round ended, and have a turn
}

// Lays out a network, with only the turns that patterns take.
pub fn roads_of(city: Network) -> Roads? {
  var found = try Roads.of(city)
  parts = parallel.filled_by(found.rank_count.ceil_div(ranks_per_task), task => {
    first = task * ranks_per_task
    turns_from(found, first, min(first + ranks_per_task, found.rank_count))
  })

  found.keep_turns(parts)
  found
}

// Two rounds of a search find the turns of each hop that leaves its origin.
fn turns_from(all: Roads, first_origin: Size, end_origin: Size) -> Turns {
  var search = Search.new(all), turns = Turns {}
  for origin in first_origin..end_origin {
    if not search.run(all, u32(origin), max_taxis: 2) { panic("two taxis fit in a word") }

    found = search.tree
    var stops = found.stops[1..]
    for rivals in all.rides_from(origin).chunks_by(ride => ride.hop) {
      if stops.first() is some(stop) and stop.pattern == rivals[0].hop {
        roads.put_set(
          edit turns.words,
          all.rides_from(stop.rank),
          ride => found.goes_on(stop, ride.hop),
        )
        stops = stops[1..]
      }

      turns.ends.push(turns.words.size)
    }
  }

  turns
}

pub spec fn Search.is_for(self, map: Roads) -> Bool { @fronts.layout == map.layout }

pub fn Search.new(map: Roads) -> Search {
  claim result.is_for(map)

  fronts = Fronts.new(map.rank_count, map.layout)
  Search { tree: Tree {}, fronts, arrivals: [], survivors: [TripLabel {}] }
}

// Replaces `tree` with the patterns from this origin, or returns false if a trip costs too much.
pub fn Search.start_from(edit self, map: Roads, origin: RankId) -> Bool {
  proved require @is_for(map)
  claim @is_for(map)

  @run(map, origin, max_taxis: map.rank_count)
}

// If the last search was small, it's quicker to visit the ranks that it may have reached.
fn Search.clear(edit self, map: Roads) {
  if @tree.stops.size > map.rank_count / 16 {
    @fronts.clear_all()
  } else {
    for stop in @tree.stops {
      @fronts.clear(stop.rank)
      for ride in map.rides_from(stop.rank) { @fronts.clear(ride.to) }
    }
  }

  @tree.stops.clear()
  @tree.round_ends.clear()
  @tree.onward.clear()
}

fn Search.run(edit self, map: Roads, origin: RankId, max_taxis: Size) -> Bool {
  proved require @is_for(map)
  claim @is_for(map)

  @clear(map)
  @survivors[0] = TripLabel { cost: map.layout.start(), rank: origin, junction: origin }

  var count = try_to_add(edit @survivors[..1], edit @fronts) else return false
  while count > 0 and @tree.round_ends.size < max_taxis {
    // Every trip that goes on fits in its word, so adding a ride to it loses nothing.
    invariant count <= @survivors.size and all_fit(@survivors[..count], map.layout)

    count = take_another_taxi(map, @survivors[..count], @fronts.rows, edit @tree, edit @arrivals)
    count = try_to_add(edit @arrivals[..count], edit @fronts) else return false
    @survivors.grow_to(count, TripLabel {})
    count = keep_unbeaten(@arrivals[..count], @fronts, edit @tree.onward, edit @survivors)
  }

  true
}

spec fn all_fit(trips: [TripLabel], layout: Layout) -> Bool {
  every trip in trips { layout.is_cost(trip.cost) }
}

// Whether each one's fare and time are exactly those of one of the trips before, and of a ride.
spec fn are_sums(
  arrivals: [TripLabel],
  before: [TripLabel],
  rides: [Ride],
  layout: Layout,
) -> Bool {
  every arrival in arrivals {
    any trip in before {
      any ride in rides { is_sum(arrival, trip, ride, layout) }
    }
  }
}

spec fn is_sum(arrival: TripLabel, trip: TripLabel, ride: Ride, layout: Layout) -> Bool {
  layout.cents(arrival.cost) == layout.cents(trip.cost) + layout.cents(ride.cost)
    and layout.minutes(arrival.cost) == layout.minutes(trip.cost) + layout.minutes(ride.cost)
}

// Lists the trips that no earlier round has beaten, and returns how many there are.
simd fn take_another_taxi(
  map: Roads,
  survivors: [TripLabel],
  rows: [Row],
  edit tree: Tree,
  edit arrivals: List<TripLabel>,
) -> Size {
  proved require all_fit(survivors, map.layout)
  claim result <= arrivals.size and are_sums(arrivals[..result], survivors, map.rides, map.layout)

  carries = map.layout.carries()
  var start = 0, word_count = u32(tree.onward.size), count: Size = 0
  while start < survivors.size {
    // Trips that take different routes through the same ranks share a pattern.
    pattern = survivors[start].pattern
    var end = start + 1
    while end < survivors.size and survivors[end].pattern == pattern { end += 1 }
    trips = survivors[start..end]
    start = end

    // Whether the loop below ends is only known once these have been fetched.
    map.junctions.prefetch(survivors[min(end + 8, survivors.size - 1)].junction)
    ahead = map.junctions[survivors[min(end + 3, survivors.size - 1)].junction]
    map.turns.prefetch(ahead.first_turn)
    map.rides.prefetch(ahead.first_ride)

    junction = map.junctions[trips[0].junction]
    first_word = word_count
    word_count += junction.hop_words
    tree.stops.push(Stop { pattern, rank: junction.rank, first_word, end_word: word_count })
    first_pattern = first_word * hops_per_word

    var first_ride = Int(junction.first_ride)
    for set in map.turns[junction.first_turn..junction.end_turn] {
      invariant count <= arrivals.size
        and are_sums(arrivals[..count], survivors, map.rides, map.layout)

      arrivals.grow_to(count + rides_per_word * trips.size, TripLabel {})
      fork = Fork { rides: map.rides[first_ride..], set, first_pattern }
      count = if trips.size == 1 {
        // Most patterns have one trip, and this copy of the code has no loop over them.
        fork.try_each(trips[..1], rows, proof_only(map.layout), carries, edit arrivals, count)
      } else {
        fork.try_each(trips, rows, proof_only(map.layout), carries, edit arrivals, count)
      }

      first_ride += rides_per_word
    }
  }

  tree.round_ends.push(tree.stops.size)
  tree.onward.grow_to(word_count, 0)
  count
}

// One word of a pattern's turns.
data Fork { rides: [Ride], set: u64, first_pattern: u32 }

inline fn Fork.try_each(
  self,
  trips: [TripLabel],
  rows: [Row],
  layout: ProofOnly<Layout>,
  carries: Word,
  edit arrivals: [TripLabel],
  first: Size,
) -> Size {
  proved require all_fit(trips, layout) and every ride in @rides { layout.fits(ride.cost) }
  proved require first <= arrivals.size
  claim first <= result <= arrivals.size and arrivals[..first] == (old arrivals)[..first]
  claim are_sums(arrivals[first..result], trips, @rides, layout)

  var left = @set, count = first
  while left != 0 {
    ride = @rides[left.trailing_zeros()]
    left &= left - 1
    for trip in trips {
      proof fronts.sums_are_exact(layout, trip.cost, ride.cost)
      cost = trip.cost + ride.cost
      pattern = @first_pattern + ride.hop
      arrivals[count] = TripLabel { cost, rank: ride.to, pattern, junction: ride.junction }
      count += Int(not fronts.is_beaten_in(rows[ride.to], cost, carries))
    }
  }

  count
}

// Moves the trips that the fronts accept to the start of the list, and returns how many there are.
// Returns none if one doesn't fit. Such a trip looks cheaper than it is, so if it seemed to be
// beaten before now, it was.
simd fn try_to_add(edit trips: [TripLabel], edit fronts: Fronts) -> Size? {
  spec layout = old fronts.layout
  proved require every trip in trips {
    layout.cents(trip.cost) >= 1 and layout.minutes(trip.cost) >= 1
  }

  claim fronts.layout == layout
  claim (result is not none) == all_fit(old trips, layout)
  claim if result is some(count) { count <= trips.size and all_fit(trips[..count], layout) }

  var count: Size = 0
  for at in 0..trips.size {
    invariant fronts.layout == layout and count <= at and trips[at..] == (old trips)[at..]

    trip = trips[at]
    if not fronts.fits(trip.cost) { return none }

    trips[count] = trip
    count += Int(fronts.add(trip.rank, trip.cost))
  }

  count
}

// Adds the patterns of the trips that are still unbeaten, and lists those that can go on.
simd fn keep_unbeaten(
  arrivals: [TripLabel],
  fronts: Fronts,
  edit onward: [u32],
  edit survivors: [TripLabel],
) -> Size {
  proved require all_fit(arrivals, fronts.layout)
  claim result <= survivors.size and all_fit(survivors[..result], fronts.layout)

  var count: Size = 0
  for trip in arrivals {
    is_unbeaten = fronts.has(trip.rank, trip.cost)
    onward[trip.pattern / hops_per_word] |= u32(is_unbeaten) << (trip.pattern % hops_per_word)
    survivors[count] = trip
    count += Int(is_unbeaten & (trip.junction != dead_end))
  }

  count
}
