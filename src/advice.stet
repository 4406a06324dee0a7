// Answers a rider's question when some ranks and routes are closed, or a taxi is about to leave.
import ./closures { Closures, names_rank }
import ./departures { ExcerptNow }
import ./detours
import ./excerpt { Excerpt }
import ./naming
import ./network { Network, RankId, Route }
import ./query
import ./trips { Choices, Trip, fare_of, leads, time_of }

pub type Advice =
  | closed(RankId)  // the origin or the destination
  | as_usual(Choices)
  | changed(Choices, Loss)

// How many of the usual choices can't be taken.
pub data Loss { ruled_out: Size, usual: Size }

// Whether it's about this excerpt's two ends, and only uses its routes.
pub spec fn Advice.is_for(self, part: Excerpt) -> Bool {
  match self {
    :closed(rank) => rank == part.origin() or rank == part.destination
    :as_usual(found) | :changed(found, _) => {
      query.all_run(found, part.city, part.origin(), part.destination)
    }
  }
}

spec fn is_open(legs: [Route], closed: Closures) -> Bool {
  every leg in legs { closed.allows(leg) }
}

spec fn covers_open(found: Choices, part: Excerpt, closed: Closures) -> Bool {
  every legs: List<Route> {
    if leads(legs, part.origin(), part.destination) and is_open(legs, closed) { found.covers(legs) }
  }
}

// The choices if nothing is closed.
fn usual_choices(now: ExcerptNow) -> Choices {
  claim query.all_run(result, now.part.city, now.part.origin(), now.part.destination)
  claim if not now.has_departures() { result == query.choices(now.part) }

  // Whatever way I could go with the shorter waits, a listed trip is at least as good.
  claim if now.has_departures() {
    every legs: List<Route> {
      if leads(legs, now.part.origin(), now.part.destination)
          and every leg in legs { now.part.city.routes.has(leg) } {
        result.covers(legs)
      }
    }
  }

  // A shorter wait can make a trip worthwhile that the graph lacks. The graph's trips come first,
  // so that naming a taxi doesn't change how other trips' ties are broken.
  part = now.part
  var found = query.choices(part)
  if now.has_departures() {
    found.offer_all(detours.choices(part.city, part.origin(), part.destination))
  }

  found
}

// Only the excerpt's routes are tried, so it should have the whole city.
pub fn for_conditions(now: ExcerptNow, closed: Closures) -> Advice {
  proved require closed.city == now.part.city
  spec part = now.part
  claim result.is_for(part)
  claim never panics except [trips.sum_overflowed]

  // I'm never sent through a closed rank, or on a closed route.
  claim every trip in result.trips() { is_open(trip.legs, closed) }

  // I'm told that a rank is closed just if one of my ends is, and it's the origin if both are.
  spec cannot_start = names_rank(closed.given, part.city.ranks[part.origin()])
  spec cannot_end = names_rank(closed.given, part.city.ranks[part.destination])
  claim (result is :closed(_)) == (cannot_start or cannot_end)
  claim if result is :closed(rank) {
    rank == if cannot_start { part.origin() } else { part.destination }
  }

  // Otherwise, the answer is the usual one just if all of that is still open.
  claim match result {
    :closed(_) => true
    :as_usual(found) => found == usual_choices(now)
    :changed(_, loss) => loss.usual == usual_choices(now).trips.size
      and 0 < loss.ruled_out
      and loss.usual - loss.ruled_out
        == usual_choices(now).trips.count(trip => is_open(trip.legs, closed))
  }

  // If it isn't, or a wait is shortened, then whatever way I could go on what's open, a listed trip
  // is at least as good.
  claim if result is :changed(found, _) { covers_open(found, part, closed) }
  claim if result is :as_usual(found) and now.has_departures() { covers_open(found, part, closed) }

  (origin, destination) = (now.part.origin(), now.part.destination)
  if closed.has_rank(origin) { return :closed(origin) }
  if closed.has_rank(destination) { return :closed(destination) }

  usual = usual_choices(now)
  open = closed.open_network()
  var found = still_open(usual, open, proof_only(closed))
  loss = Loss { ruled_out: usual.trips.size - found.trips.size, usual: usual.trips.size }
  if loss.ruled_out == 0 { return :as_usual(usual) }

  // The usual choices are listed already, so they win their ties.
  found.offer_all(detours.choices(open, origin, destination))
  :changed(found, loss)
}

// Closing something that none of my usual choices uses never changes my trips.
pub proof fn other_closures_change_nothing(now: ExcerptNow, closed: Closures) {
  require closed.city == now.part.city and now.part.origin() != now.part.destination
  claim if usual_choices(now) returns usual and for_conditions(now, closed) returns found {
    if every trip in usual.trips { is_open(trip.legs, closed) } { found.trips() == usual.trips }
  }

  if usual_choices(now) returns usual
      and usual.trips.first() is some(trip)
      and is_open(trip.legs, closed) {
    prove closed.allows(trip.legs[0]) and closed.allows(trip.legs[trip.legs.size - 1])
  }
}

// Only my first taxi ever loses its wait, and it does just if I named its route.
pub proof fn only_the_first_wait_is_lost(now: ExcerptNow, closed: Closures, trip: Trip, at: Size) {
  require closed.city == now.part.city and at < trip.legs.size
  claim if for_conditions(now, closed) returns found and found.trips().has(trip) {
    any route in now.as_packed.city.routes {
      if at == 0 and any name in now.leaving { naming.means(name, route.name) } {
        trip.legs[at] == Route { ..route, wait_minutes: 0 }
      } else {
        trip.legs[at] == route
      }
    }
  }

  if for_conditions(now, closed) returns found and found.trips().has(trip) {
    match found {
      :closed(_) => {}
      :as_usual(choices) | :changed(choices, _) => {
        if at > 0 and now.has_departures() { never_comes_back(choices, now.part, closed, trip, at) }
      }
    }

    prove if now.has_departures() { (trip.legs[at].from == now.as_packed.origin()) == (at == 0) }
    prove now.part.city.routes.has(trip.legs[at])
  }
}

// If a listed trip came back to the origin, one that's as good as the rest of it would beat it.
proof fn never_comes_back(found: Choices, part: Excerpt, closed: Closures, trip: Trip, at: Size) {
  require covers_open(found, part, closed) and found.trips.has(trip) and 0 < at < trip.legs.size
  require trip.destination == part.destination and is_open(trip.legs, closed)
  claim trip.legs[at].from != part.origin()

  // The rest has fewer legs than the whole trip, and costs no more.
  rest = trip.legs[at..]
  prove trip.legs == trip.legs[..at] + rest  // So their fares and times add up.
  prove not found.covers(rest)
}

fn still_open(usual: Choices, open: Network, closed: ProofOnly<Closures>) -> Choices {
  proved require every route: Route { open.routes.has(route) == closed.allows(route) }
  claim every trip in result.trips { usual.trips.has(trip) and is_open(trip.legs, closed) }
  claim result.trips.size == usual.trips.count(trip => is_open(trip.legs, closed))

  var found = copy usual
  found.retain(trip => runs_in(open, trip))
  proof count_same(usual.trips, trip => runs_in(open, trip), trip => is_open(trip.legs, closed))
  found
}

fn runs_in(city: Network, trip: Trip) -> Bool {
  claim result == every leg in trip.legs { city.routes.has(leg) }

  trip.legs.all(leg => city.has_route(leg))
}

pub fn Advice.trips(self) -> [Trip] {
  match self {
    :closed(_) => []
    :as_usual(choices) | :changed(choices, _) => choices.trips
  }
}
