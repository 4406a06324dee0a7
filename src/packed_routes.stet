// Decodes the routes among an excerpt's ranks from a packed file's bytes, and makes its network.
import cursor { Cursor }
import leb128
import ./contents { leaving, route_bytes }
import ./directory { Directory }
import ./format { Unreadable }
import ./naming { Name }
import ./network { Network, RankId, Route, are_kept }
import ./renumbering { is_rising, position_in }

must not panic

// Whether each of these ranks' routes are at its position in the shelf.
pub spec fn are_routes_from(shelf: [List<u8>], supplied: Network, used: [RankId]) -> Bool {
  shelf.size == used.size and every at, rank in used {
    shelf[at] == leaving(supplied.routes, rank).flat_map(route_bytes)
  }
}

pub fn used_network(file: Directory, used: [RankId], shelf: [List<u8>]) -> Network
    fails Unreadable {
  require shelf.size == used.size <= u32.max_value()
  proved require is_rising(used)
  claim if succeeds {
    result.ranks.size == used.size
      and every at, rank in used { file.name(rank) == result.ranks[at] }
  }

  claim if succeeds {
    every at, rank in used { file.has_name(rank, result.ranks[at]) }
  }

  claim every supplied: Network {
    if succeeds and are_routes_from(shelf, supplied, used) {
      are_kept(result.routes, supplied.routes, used, used)
    }
  }

  var routes = List<Route>()
  for from, bytes in shelf {
    invariant every route in routes { route.from < used.size and route.to < used.size }
    invariant every supplied: Network {
      if are_routes_from(shelf, supplied, used) {
        are_kept(routes, supplied.routes, used[..from], used)
      }
    }

    more = read_routes(bytes, u32(from), used) catch cursor.Error(_) { fail :damaged }
    prove every supplied: Network {
      if are_routes_from(shelf, supplied, used) {
        are_kept(more, leaving(supplied.routes, used[from]), [used[from]], used)
      }
    }

    routes.append(more)
  }

  Network.new(used.map(rank => file.name(rank)), routes)
}

// Reads the routes that leave one of the ranks that are used, and keeps those that lead to another.
fn read_routes(bytes: [u8], from: RankId, used: [RankId]) -> List<Route> {
  require from < used.size <= u32.max_value()
  proved require is_rising(used)
  claim if succeeds {
    every route in result { route.from == from and route.to < used.size }
  }

  claim every written: List<Route> {
    if succeeds and are_bytes_of(bytes, written, used[from]) {
      are_kept(result, written, [used[from]], used)
    }
  }

  var input = cursor.new(bytes), routes = List<Route>()
  spec var count = 0
  while not input.is_at_end() {
    invariant every written: List<Route> {
      if are_bytes_of(bytes, written, used[from]) {
        count <= written.size
          and input.rest == written[count..].flat_map(route_bytes)
          and are_kept(routes, written[..count], [used[from]], used)
      }
    }

    if read_route(edit input, from, used) is some(route) { routes.push(route) }
    spec count += 1
  }

  routes
}

spec fn are_bytes_of(bytes: [u8], written: [Route], rank: RankId) -> Bool {
  bytes == written.flat_map(route_bytes) and every route in written { route.from == rank }
}

// Returns none if the route doesn't lead to one of the ranks that are used.
fn read_route(edit input: Cursor, from: RankId, used: [RankId]) -> Route? {
  require from < used.size <= u32.max_value()
  proved require is_rising(used)
  claim if succeeds { input.remaining() < old input.remaining() }
  claim if succeeds and result is some(kept) { kept.from == from and kept.to < used.size }
  claim every route: Route {
    if succeeds and route.from == used[from] and route_bytes(route).is_prefix_of(old input.rest) {
      old input.rest == route_bytes(route) + input.rest
        and if result is some(kept) { kept.with_ids(used) == route } else { not used.has(route.to) }
    }
  }

  name = input.length_prefixed()
  rank = read_u32(edit input)
  cents = read_u32(edit input)
  wait_minutes = read_u32(edit input)
  ride_minutes = read_u32(edit input)
  to = position_in(used, rank)
  if used.get(to) != rank { return none }

  checked = Name.of(name.utf8() else "") else fail Unreadable.damaged
  Route { name: checked, from, to, cents, wait_minutes, ride_minutes }
}

fn read_u32(edit input: Cursor) -> u32 {
  claim if succeeds { input.remaining() < old input.remaining() }
  claim every number: u32 {
    if leb128.encoding(number).is_prefix_of(old input.rest) {
      succeeds and result == number and old input.rest == leb128.encoding(number) + input.rest
    }
  }

  u32.of(input.varint()) else fail Unreadable.damaged
}
