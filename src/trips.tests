import ./samples { route }

fn direct(cents: u32, minutes: u32) -> Trip {
  Trip.arrived(2).preceded_by(route(0, 2, cents, minutes))
}

fn with_a_change(cents: u32, minutes: u32) -> Trip {
  Trip.arrived(2).preceded_by(route(1, 2, 0, 0)).preceded_by(route(0, 1, cents, minutes))
}

fn kept_of(offers: [Trip]) -> List<Trip> {
  var choices = Choices.new()
  for trip in offers { choices.offer(trip) }
  choices.trips
}

test "a trip adds up its legs' fares, waits and rides" {
  first = Route { ..route(0, 1, 1250, 20), wait_minutes: 7 }
  trip = Trip.arrived(2).preceded_by(route(1, 2, 905, 15)).preceded_by(first)
  expect (trip.origin, trip.destination, trip.cents, trip.minutes) == (0, 2, 2155, 42)
}

test "a trip that's best on any one measure is kept" {
  offers = [direct(2000, 40), with_a_change(1999, 40), with_a_change(2000, 39)]
  expect kept_of(offers) == offers
}

test "a beaten trip goes, whichever came first" {
  better = direct(2000, 40)
  worse = each(direct(2001, 40), direct(2000, 41), with_a_change(2000, 40))
  expect kept_of([better, worse]) == [better]
  expect kept_of([worse, better]) == [better]
}

test "only the first of two equal trips is kept" {
  twin = Trip.arrived(2).preceded_by(Route { ..route(0, 2, 2000, 40), name: "Twin" })
  expect kept_of([twin, direct(2000, 40)]) == [twin]
}
