// Finds the transfer patterns that start at one rank.
//
// The search goes in rounds, each of which takes one more taxi. All that's been found by then has
// as few changes or fewer, so only fare and time need comparing. Fares and times add up, so a
// worthwhile trip always begins with a shorter worthwhile trip, and the rest can be dropped.
import ./network { Network, RankId }
import ./staircase { Cost, Staircase }

// A sequence of ranks, as the last hop that's added to an earlier pattern.
pub data Pattern {
  parent: u32,  // the earlier pattern's position
  hop: u32,     // a position among the hops that leave the parent's rank
  rank: RankId,
}

// A trip that's been tried in this round.
data Arrival { pattern: Pattern, cost: Cost }

// A trip that was still unbeaten when its round ended, with the position of its pattern.
data Survivor { pattern: u32, cost: Cost }

type Search { best: List<Staircase>, patterns: List<Pattern> }

// The first pattern is the origin alone, whose parent and hop mean nothing. The others are in order
// of parent and then hop, so each one's children are together, and come after it.
//
// Trips are tried in that order too, and the first of two equals wins. Searches from different
// origins therefore break ties alike, which leaves them more endings in common.
pub fn patterns_from(city: Network, origin: RankId) -> List<Pattern> {
  var search = Search {
    best: List.filled(city.ranks.size, Staircase.new()),
    patterns: [Pattern { parent: 0, hop: 0, rank: origin }],
  }

  start = Survivor { pattern: 0, cost: Cost { cents: 0, minutes: 0 } }
  _ = search.best[origin].add(start.cost)
  var survivors: List<Survivor> = [start]
  while not survivors.is_empty() {
    arrivals = search.take_another_taxi(city, survivors)
    survivors = search.keep_unbeaten(arrivals)
  }

  search.patterns
}

fn Search.take_another_taxi(edit self, city: Network, survivors: [Survivor]) -> List<Arrival> {
  var arrivals = List<Arrival>()
  for trips in survivors.chunks_by(survivor => survivor.pattern) {
    parent = trips[0].pattern
    for position, hop in city.hops[@patterns[parent].rank] {
      pattern = Pattern { parent, hop: u32(position), rank: hop.to }
      for route in city.routes[hop.start..hop.end] {
        for trip in trips {
          cost = Cost {
            cents: trip.cost.cents + route.cents,
            minutes: trip.cost.minutes + route.minutes(),
          }

          if @best[hop.to].add(cost) { arrivals.push(Arrival { pattern, cost }) }
        }
      }
    }
  }

  arrivals
}

fn Search.keep_unbeaten(edit self, arrivals: [Arrival]) -> List<Survivor> {
  var survivors = List<Survivor>()
  for arrival in arrivals {
    if not @best[arrival.pattern.rank].has(arrival.cost) { continue }

    // Trips that take different routes through the same ranks share a pattern.
    if @patterns.last() != arrival.pattern { @patterns.push(arrival.pattern) }
    survivors.push(Survivor { pattern: u32(@patterns.size - 1), cost: arrival.cost })
  }

  survivors
}
