// Trips, and the choices among them that are worth showing to a rider.
import ./network { RankId, Route }

pub type Trip {
  pub readonly origin: RankId,
  pub readonly destination: RankId,
  pub readonly legs: List<Route>,
  pub readonly cents: Int,
  pub readonly minutes: Int,
}
  claim @cents == fare_of(@legs)
  claim @minutes == time_of(@legs)
  claim leads(@legs, @origin, @destination)

pub spec fn fare_of(legs: [Route]) -> Int { legs.sum(leg => Int(leg.cents)) }

pub spec fn time_of(legs: [Route]) -> Int {
  legs.sum(leg => Int(leg.wait_minutes) + Int(leg.ride_minutes))
}

// Whether a rider can take these legs one after another, from the origin to the destination.
pub spec fn leads(legs: [Route], origin: RankId, destination: RankId) -> Bool {
  if legs.size == 0 { return origin == destination }
  legs[0].from == origin
    and legs[legs.size - 1].to == destination
    and every at in 1..legs.size { legs[at - 1].to == legs[at].from }
}

// The trip of a rider who has arrived. Longer ones are built backward from it.
pub fn Trip.arrived(rank: RankId) -> Trip {
  Trip { origin: rank, destination: rank, legs: [], cents: 0, minutes: 0 }
}

pub fn Trip.preceded_by(self, route: Route) -> Trip {
  proved require route.to == @origin
  claim result.legs == [route] + @legs
  claim result.origin == route.from and result.destination == @destination

  var legs: List<Route> = [route]
  legs.extend(@legs)
  Trip {
    origin: route.from,
    destination: @destination,
    legs,
    cents: total(@cents, route.cents),
    minutes: total(@minutes, route.minutes()),
  }
}

// Adds up one measure of two parts of a trip.
pub fn total(one: Int, other: Int) -> Int { one.checked_add(other) else sum_overflowed() }

pub fn sum_overflowed() -> never { panic("a trip has fewer than a billion legs") }

// Whether this trip beats or matches the other on fare, time and changes.
pub fn Trip.is_as_good_as(self, other: Trip) -> Bool {
  @cents <= other.cents and @minutes <= other.minutes and @legs.size <= other.legs.size
}

pub type Choices { pub readonly trips: List<Trip> }
  // Set beside any other trip on the list, each one is cheaper, quicker or has fewer changes.
  claim every i, trip in @trips {
    every j, other in @trips { i == j or has_an_advantage(trip, other) }
  }

spec fn has_an_advantage(trip: Trip, other: Trip) -> Bool {
  trip.cents < other.cents or trip.minutes < other.minutes or trip.legs.size < other.legs.size
}

// Whether a listed trip is at least as good on all three measures as taking these legs.
pub spec fn Choices.covers(self, legs: [Route]) -> Bool {
  any trip in @trips {
    trip.cents <= fare_of(legs) and trip.minutes <= time_of(legs) and trip.legs.size <= legs.size
  }
}

// Whether it covers every trip that the other does.
pub spec fn Choices.covers_all(self, other: Choices) -> Bool {
  every listed in other.trips { @covers(listed.legs) }
}

pub fn Choices.new() -> Choices { Choices { trips: [] } }

// Lists a trip if it's worth it, in place of any that it beats. The earlier of two equals stays.
pub fn Choices.offer(edit self, take trip: Trip) {
  // A rider loses nothing by what's turned down or dropped.
  claim any kept in @trips { not has_an_advantage(old trip, kept) }
  claim every listed in old @trips {
    any kept in @trips { not has_an_advantage(listed, kept) }
  }

  // Nothing is listed that wasn't offered.
  claim every kept in @trips { kept == old trip or (old @trips).has(kept) }

  if @trips.any(listed => listed.is_as_good_as(trip)) { return }
  @trips.retain(listed => not trip.is_as_good_as(listed))
  @trips.push(trip)
}

pub fn Choices.offer_all(edit self, others: Choices) {
  claim @covers_all(old self) and @covers_all(others)
  claim every kept in @trips { others.trips.has(kept) or (old @trips).has(kept) }

  for trip in others.trips { @offer(trip) }
}

pub fn Choices.retain(edit self, keep: fn(Trip) -> Bool) { @trips.retain(keep) }

// Keeps no more than this many of the trips, evenly spread from the cheapest to the dearest.
pub fn Choices.thin_to(edit self, size: u8) {
  require size >= 2
  claim every kept in @trips { (old @trips).has(kept) }

  if @trips.size <= size { return }

  in_order = replace(edit @trips, []).sorted_by(trip => trip.cents)
  for at in 0..Int(size) { @offer(in_order[at * (in_order.size - 1) / (size - 1)]) }
}
