// Answers a rider's question when some ranks and routes are closed.
import ./closures { Closures }
import ./detours
import ./excerpt { Excerpt }
import ./network { Network, RankId }
import ./query
import ./trips { Choices, Trip }

pub type Advice =
  | closed(RankId)  // the origin or the destination
  | as_usual(Choices)
  | changed(Choices, Loss)

// How many of the usual choices can't be taken.
pub data Loss { ruled_out: Size, usual: Size }

// The excerpt has to have the whole city, which is the one that the closures are for.
pub fn around(part: Excerpt, closed: Closures) -> Advice {
  (origin, destination) = (part.origin(), part.destination)
  if closed.has_rank(origin) { return :closed(origin) }
  if closed.has_rank(destination) { return :closed(destination) }

  usual = query.choices(part)
  open = closed.open_network()
  var found = copy usual
  found.retain(trip => runs_in(open, trip))
  loss = Loss { ruled_out: usual.trips.size - found.trips.size, usual: usual.trips.size }
  if loss.ruled_out == 0 { return :as_usual(usual) }

  // The usual choices are listed already, so they win their ties.
  found.offer_all(detours.choices(open, origin, destination))
  :changed(found, loss)
}

fn runs_in(city: Network, trip: Trip) -> Bool { trip.legs.all(leg => city.has_route(leg)) }

pub fn Advice.trips(self) -> [Trip] {
  match self {
    :closed(_) => []
    :as_usual(choices) | :changed(choices, _) => choices.trips
  }
}
