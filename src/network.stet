// The ranks, and the one-way routes between them.
import unicode

pub type Rand = Decimal(2)

// Names are printed as they are, so they can't hold anything that a terminal would act on.
pub type Name = Text where is_printable(it)

// A rank's position in its network's `ranks`.
pub type RankId = u32

pub data Route {
  name: Name,
  from: RankId,
  to: RankId,
  cents: u32,
  wait_minutes: u32,  // how long the taxi typically takes to fill
  ride_minutes: u32,
}

// A rider asked for a name that isn't one of these.
pub data UnknownRank { name: Text, ranks: List<Name> }

// A step from a rank to the rank `to`, which any of the routes at `start..end` will make.
pub data Hop { to: RankId, start: Size, end: Size }

pub type Network {
  pub readonly ranks: List<Name>,
  pub readonly routes: List<Route>,
  pub readonly hops: List<List<Hop>>,  // for each rank, the hops that leave it
}
  claim @hops.size == @ranks.size <= u32.max_value()
  claim every from, leaving in @hops {
    every hop in leaving { hop.to < @ranks.size and is_served(from, hop, @routes) }
  }
  claim every at, route in @routes {
    route.from < @hops.size and any hop in @hops[route.from] { hop.start <= at < hop.end }
  }

// Whether all the routes that a hop names go its way.
spec fn is_served(from: Int, hop: Hop, routes: [Route]) -> Bool {
  hop.start < hop.end <= routes.size
    and every at in hop.start..hop.end { routes[at].from == from and routes[at].to == hop.to }
}

fn is_printable(name: Str) -> Bool {
  not name.is_empty() and not name.chars.any(char => char.is_unsafe_to_print())
}

// Names with the same key mean the same rank or column. They read the same, but for apostrophes and
// the kind of dash.
pub fn match_key(name: Str) -> Text {
  claim never panics
  claim terminates

  var bare = ""
  for char in name.chars {
    match char {
      '\u{2010}'..='\u{2015}' | '\u{2212}' => bare.push('-')
      '\u{60}' | '\u{1fef}' | '\u{b4}' | '\u{1ffd}' => {}  // Each of these accents has two codes.
      else => push_without_apostrophe(edit bare, char)
    }
  }

  reading_of(bare)
}

// The key that older programs had, which told dashes apart and took no accent for an apostrophe.
fn older_key(name: Str) -> Text {
  var bare = ""
  for char in name.chars { push_without_apostrophe(edit bare, char) }
  reading_of(bare)
}

inline fn push_without_apostrophe(edit text: Text, char: Char) {
  match char {
    '\u{27}' | '\u{2018}' | '\u{2019}' | '\u{2bc}' => {}
    '\u{149}' => text.push('n')  // This is Afrikaans 'n, as one character.
    else => text.push_char(char)
  }
}

// Case, invisible characters and the kind or number of spaces make no difference to this.
fn reading_of(name: Str) -> Text {
  unicode.name_key(unicode.words(without_invisibles(name)).join(" "))
}

// The marks of writing direction are among those that go. Spaces and line breaks stay.
pub fn without_invisibles(text: Str) -> Text {
  var visible = ""
  for char in text.chars {
    if not unicode.is_default_ignorable(char) { visible.push_char(char) }
  }

  visible
}

pub fn is_invisible(name: Str) -> Bool { reading_of(name).is_empty() }

// Older programs told ranks apart by their dashes, apostrophes, spaces and invisible characters, so
// in their files several can have one key. Then a rider gets the one that's spelled as it was
// typed, or else one that reads the same, or else one with the same older key.
pub fn is_spelled_as(name: Name, typed: Str) -> Bool {
  unicode.name_key(name) == unicode.name_key(typed)
}

pub spec fn means(typed: Str, name: Name) -> Bool { match_key(typed) == match_key(name) }

pub fn Route.minutes(self) -> Int { Int(@wait_minutes) + Int(@ride_minutes) }

// Routes between the same two ranks share a hop if they're next to each other in `routes`.
pub fn Network.new(take ranks: List<Name>, take routes: List<Route>) -> Network {
  require ranks.size <= u32.max_value()
  require every route in routes { route.from < ranks.size and route.to < ranks.size }
  claim result.ranks == old ranks and result.routes == old routes

  var hops = List.filled(ranks.size, List<Hop>())
  for at, route in routes {
    edit leaving = hops[route.from]
    if leaving.last() is some(last) and last.to == route.to and last.end == at {
      leaving[leaving.size - 1].end = at + 1
    } else {
      leaving.push(Hop { to: route.to, start: at, end: at + 1 })
    }
  }

  Network { ranks, routes, hops }
}

pub fn find_rank(ranks: [Name], name: Str) -> RankId? {
  require ranks.size <= u32.max_value()
  claim match result {
    some(rank) => rank < ranks.size and means(name, ranks[rank])
    none => every rank in ranks { match_key(rank) != match_key(name) }
  }

  key = match_key(name)
  twins = List.filled_by(ranks.size, id => u32(id)).filter(id => match_key(ranks[id]) == key)
  if twins.first_where(id => is_spelled_as(ranks[id], name)) is some(id) { return id }
  if twins.first_where(id => reading_of(ranks[id]) == reading_of(name)) is some(id) { return id }
  if twins.first_where(id => older_key(ranks[id]) == older_key(name)) is some(id) { return id }
  twins.first()
}

// The position of the hop that joins these ranks. There has to be one, in a network whose routes
// are sorted.
pub inline fn Network.hop_to(self, from: RankId, to: RankId) -> Size {
  require from < @hops.size

  @hops[from].partition_point(hop => hop.to < to)
}

pub fn Network.has_route(self, route: Route) -> Bool {
  claim result == @routes.has(route)

  leaving = @hops.get(route.from) else return false
  leaving.any(hop => hop.to == route.to and @routes[hop.start..hop.end].has(route))
}

// One spelling of each, in order of their keys, as ranks are.
pub fn Network.route_names(self) -> List<Name> {
  keys = @routes.map(route => match_key(route.name))
  var positions = List.filled_by(keys.size, at => at).sorted_by(at => keys[at][..])
  positions.dedup_by(at => keys[at][..])
  positions.map(at => @routes[at].name)
}

// Whether this network is the part of the whole one that lies among some of its ranks. `ids` has
// the id that each of this one's ranks has there.
pub spec fn Network.is_part_of(self, whole: Network, ids: [RankId]) -> Bool {
  @ranks.size == ids.size
    and (every at, id in ids { whole.ranks.get(id) == @ranks[at] })
    and are_kept(@routes, whole.routes, ids, ids)
}

// Whether `kept` has just the routes that lead from one of the starts to one of the ids.
pub spec fn are_kept(kept: [Route], routes: [Route], starts: [RankId], ids: [RankId]) -> Bool {
  (every route in kept { routes.has(route.with_ids(ids)) }) and every route in routes {
    if starts.has(route.from) and ids.has(route.to) {
      any each in kept { each.with_ids(ids) == route }
    }
  }
}

pub spec fn Route.with_ids(self, ids: [RankId]) -> Route {
  Route { ..self, from: ids.get(@from) else 0, to: ids.get(@to) else 0 }
}
