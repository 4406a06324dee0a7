// A *yardstick* is a whole trip that's known early. It rules out the ends of others before they're
// priced in full.
import ./excerpt { Excerpt }
import ./measures { Measures, is_no_more, is_within }
import ./network { Network, RankId, Route }
import ./trips { Choices, Trip, fare_of, time_of, total }

// A node's *approach* is the least that a rider can have spent on the way to it, on each measure.
pub type Yardsticks {
  pub readonly known: Choices,
  approaches: List<Measures?>,  // by node, and none if no routes lead there
}

// Whether a yardstick is as good as every trip that comes to this node and goes on by these legs.
pub spec fn Yardsticks.cover(self, at: Int, legs: [Route]) -> Bool {
  some(some(least)) = @approaches.get(at) else return true
  any yardstick in @known.trips {
    yardstick.cents <= least.cents + fare_of(legs)
      and yardstick.minutes <= least.minutes + time_of(legs)
      and yardstick.legs.size <= least.leg_count + legs.size
  }
}

// Whether these are the approaches to this excerpt's nodes.
pub spec fn Yardsticks.are_for(self, part: Excerpt) -> Bool {
  @approaches.size == part.nodes.size
    and @approaches[part.nodes.size - 1] == measures.nothing
    and every at in 0..part.nodes.size { bounds_steps(@approaches, part, at) }
}

// Whether no route from this node gets to a next one for less than that one's approach.
spec fn bounds_steps(approaches: [Measures?], part: Excerpt, at: Int) -> Bool {
  some(some(here)) = approaches.get(at) else return true
  node = part.nodes.get(at) else return true
  every next in node.next {
    approaches.get(next) is some(there)
      and bounds_step(there, here, part.city, node.rank, part.nodes[next].rank)
  }
}

spec fn bounds_step(
  there: Measures?,
  here: Measures,
  city: Network,
  from: RankId,
  to: RankId,
) -> Bool {
  every route in city.routes {
    if route.from == from and route.to == to { is_within(there, here, route) }
  }
}

pub fn Yardsticks.new(part: Excerpt, take known: Choices) -> Yardsticks {
  claim result.known == old known and result.are_for(part)

  var approaches = List<Measures?>.filled(part.nodes.size, none)
  approaches[part.nodes.size - 1] = measures.nothing
  for at in reverse 0..part.nodes.size {
    invariant approaches.size == part.nodes.size
      and approaches[part.nodes.size - 1] == measures.nothing
    invariant every done in at..part.nodes.size { bounds_steps(approaches, part, done) }

    approach_from(part, at, edit approaches)
  }

  Yardsticks { known, approaches }
}

// Lowers the approaches of the nodes that this one leads to.
fn approach_from(part: Excerpt, at: Size, edit approaches: [Measures?]) {
  proved require at < approaches.size == part.nodes.size
  claim bounds_steps(approaches, part, at)
  claim every each in 0..approaches.size { is_no_more(approaches[each], old approaches[each]) }
  claim every each in at..approaches.size { approaches[each] == old approaches[each] }

  here = approaches[at] else return
  node = part.nodes[at]
  for next in node.next {
    invariant every each in at..approaches.size { approaches[each] == old approaches[each] }

    approaches[next] = lowered(approaches[next], here, part.city, node.rank, part.nodes[next].rank)
  }
}

fn lowered(there: Measures?, here: Measures, city: Network, from: RankId, to: RankId) -> Measures? {
  proved require from < city.ranks.size
  claim is_no_more(result, there) and bounds_step(result, here, city, from, to)

  var least = there
  hops = city.hops[from]
  for done, hop in hops {
    invariant every each in hops[..done] {
      each.to != to or every at in each.start..each.end { is_within(least, here, city.routes[at]) }
    }

    if hop.to != to { continue }

    spec before = least
    for at in hop.start..hop.end {
      invariant is_no_more(least, before)
      invariant every each in hop.start..at { is_within(least, here, city.routes[each]) }

      least = here.then(city.routes[at]).at_most(least)
    }
  }

  least
}

// Drops those of a node's choices that can only end a beaten trip.
pub fn Yardsticks.sift(self, at: Size, edit found: Choices) {
  proved require at < @approaches.size
  claim every kept in found.trips { (old found).trips.has(kept) }
  claim every legs: List<Route> {
    if (old found).covers(legs) { found.covers(legs) or @cover(at, legs) }
  }

  found.retain(rest => not @beat(at, rest))
}

// Whether a yardstick beats every trip that comes to this node and goes on by `rest`. A tie
// doesn't count, so the yardsticks have no say in which of two equal trips is listed.
fn Yardsticks.beat(self, at: Size, rest: Trip) -> Bool {
  claim if result { @cover(at, rest.legs) }

  least = @approaches[at] else return true
  cents = total(least.cents, rest.cents)
  minutes = total(least.minutes, rest.minutes)
  leg_count = total(least.leg_count, rest.legs.size)
  @known.trips.any(yardstick => {
    yardstick.cents <= cents
      and yardstick.minutes <= minutes
      and yardstick.legs.size <= leg_count
      and (yardstick.cents, yardstick.minutes, yardstick.legs.size) != (cents, minutes, leg_count)
  })
}
