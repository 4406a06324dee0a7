// The network, laid out for a fast search.
import ./fronts { Layout, Word, cost_bits }
import ./network { Network, RankId, Route }
import ./staircase { Cost }
import ./tree

// A set of a rank's rides has a bit for each, in words of this many.
pub const rides_per_word = 64

// What a ride has for its junction if no trip goes on from it. No ride leads to an origin's.
pub const dead_end: u32 = 0

// A route. `hop` is its position among the hops that leave its rank.
pub data Ride { cost: Word, to: RankId, hop: u32, junction: u32 }

// A way to be at a rank: as the origin, or having come by a certain hop. Its *turns* are the rides
// that a trip may go on by, which are the set at `first_turn..end_turn`.
pub data Junction { rank: RankId, hop_words: u32, first_ride: u32, first_turn: u32, end_turn: u32 }

pub type Roads {
  pub readonly rank_count: Size,
  pub readonly layout: Layout,
  pub readonly rides: List<Ride>,
  pub readonly junctions: List<Junction>,  // one for each origin, and then one for each hop
  pub readonly turns: List<u64>,
}
  claim every ride in @rides { @layout.fits(ride.cost) }

// At first, every ride is a turn. Returns none unless any trip of two taxis fits in a Word.
pub fn Roads.of(city: Network) -> Roads? {
  unit = unit_of(city.routes)
  layout = try layout_for(city.routes.map(route => cost_of(route, unit)))
  rank_count = city.ranks.size
  var roads = Roads { rank_count, layout, rides: [], junctions: [], turns: [] }
  var junction = u32(rank_count)
  for rank, leaving in city.hops {
    (first_ride, first_turn) = (roads.rides.size, roads.turns.size)
    for position, hop in leaving {
      for route in city.routes[hop.start..hop.end] {
        cost = try layout.word(cost_of(route, unit))
        roads.rides.push(Ride { cost, to: hop.to, hop: u32(position), junction })
      }

      junction += 1
    }

    put_set(edit roads.turns, roads.rides[first_ride..], _ => true)
    roads.junctions.push(Junction {
      rank: u32(rank),
      hop_words: u32(tree.words_for(leaving.size)),
      first_ride: u32(first_ride),
      first_turn: u32(first_turn),
      end_turn: u32(roads.turns.size),
    })
  }

  for leaving in city.hops {
    for hop in leaving { roads.junctions.push(roads.junctions[hop.to]) }
  }

  roads
}

// The largest amounts that all the fares and times are multiples of, such as 50 cents.
fn unit_of(routes: [Route]) -> Cost {
  claim every route in routes { divides(result, route) }

  var cents = 0, minutes = 0
  for route in routes {
    (cents, minutes) = (cents.gcd(route.cents), minutes.gcd(route.minutes()))
  }

  Cost { cents: max(cents, 1), minutes: max(minutes, 1) }
}

spec fn divides(unit: Cost, route: Route) -> Bool {
  unit.cents > 0
    and route.cents % unit.cents == 0
    and unit.minutes > 0
    and route.minutes() % unit.minutes == 0
}

fn cost_of(route: Route, unit: Cost) -> Cost {
  proved require divides(unit, route)

  // Nothing is rounded.
  claim result.cents * unit.cents == route.cents
  claim result.minutes * unit.minutes == route.wait_minutes + route.ride_minutes

  Cost { cents: Int(route.cents) / unit.cents, minutes: route.minutes() / unit.minutes }
}

// Shares the bits that two taxis don't need between the fare and the time.
fn layout_for(costs: [Cost]) -> Layout? {
  cent_bits = u64(costs.map(cost => cost.cents).max() else 0).bit_width() + 1
  minute_bits = u64(costs.map(cost => cost.minutes).max() else 0).bit_width() + 1
  spare = try Size.of(cost_bits - cent_bits - minute_bits)
  Layout { minute_bits: minute_bits + spare / 2 }
}

// Adds a set of these rides, without any words of zeros at its end.
pub fn put_set(edit words: List<u64>, rides: [Ride], has: fn(Ride) -> Bool) {
  first = words.size
  words.grow_by(rides.size.ceil_div(rides_per_word), 0)
  for at, ride in rides {
    words[first + at / rides_per_word] |= u64(has(ride)) << (at % rides_per_word)
  }

  while words.size > first and words.last() == 0 { words.pop() }
}

pub fn Roads.rides_from(self, rank: Size) -> [Ride] {
  end = if rank + 1 < @rank_count { Int(@junctions[rank + 1].first_ride) } else { @rides.size }
  @rides[@junctions[rank].first_ride..end]
}

// A set of turns for each of some hops in a row, and where each set ends.
pub data Turns { words: List<u64> = [], ends: List<Size> = [] }

// Replaces the turns of every hop, in order.
pub fn Roads.keep_turns(edit self, parts: [Turns]) {
  var hop = @rank_count
  for part in parts {
    first = @turns.size
    @turns.extend(part.words)
    var start = first
    for end in part.ends {
      @junctions[hop].first_turn = u32(start)
      start = first + end
      @junctions[hop].end_turn = u32(start)
      hop += 1
    }
  }

  for edit ride in @rides {
    junction = @junctions[ride.junction]
    if junction.first_turn == junction.end_turn { ride.junction = dead_end }
  }
}
