// Says which ranks and routes a packed file holds, by the format that format.stet describes. It's
// only for proofs: the packer's claims and the reader's meet here.
import leb128
import ./format { between, preamble }
import ./network { Network, RankId, Route }
import ./numbers { count_in, number_in }

// Whether the file has just this city's names and routes.
pub spec fn holds(file: [u8], city: Network) -> Bool {
  has_names(part_at(file, preamble.size), city) and every rank in 0..city.ranks.size {
    on_shelf(file, routes_at(file), rank) == leaving(city.routes, rank).flat_map(route_bytes)
  }
}

pub spec fn has_names(directory: [u8], city: Network) -> Bool {
  count_in(directory) == city.ranks.size + 1
    and every rank, name in city.ranks { name_in(directory, rank) == name.bytes }
}

pub spec fn leaving(routes: [Route], rank: Int) -> [Route] {
  routes.filter(route => route.from == rank)
}

pub spec fn route_bytes(route: Route) -> [u8] {
  leb128.encoding(route.name.size)
    + route.name.bytes
    + leb128.encoding(route.to)
    + leb128.encoding(route.cents)
    + leb128.encoding(route.wait_minutes)
    + leb128.encoding(route.ride_minutes)
}

pub spec fn name_in(directory: [u8], rank: Int) -> [u8] {
  between(names_in(directory), number_in(directory, rank), number_in(directory, rank + 1))
}

pub spec fn names_in(directory: [u8]) -> [u8] {
  rest = between(directory, numbers.size_in(directory), directory.size)
  between(rest, leb128.end(rest, 0), leb128.end(rest, 0) + leb128.first(rest))
}

// Where each section starts, after the directory that follows the preamble.
pub spec fn endings_at(file: [u8]) -> Int { part_end(file, preamble.size) }
pub spec fn blocks_at(file: [u8]) -> Int { shelf_end(file, endings_at(file)) }
pub spec fn routes_at(file: [u8]) -> Int { blocks_end(file, size_at(file, blocks_at(file))) }

// Where the first `count` blocks end.
pub spec fn blocks_end(file: [u8], count: Int) -> Int {
  decreases count

  if count <= 0 { blocks_at(file) + 4 } else { part_end(file, blocks_end(file, count - 1) + 4) }
}

pub spec fn size_at(file: [u8], at: Int) -> Int { little_endian(between(file, at, at + 4)) }
pub spec fn part_end(file: [u8], at: Int) -> Int { at + 4 + size_at(file, at) }
pub spec fn part_at(file: [u8], at: Int) -> [u8] { between(file, at + 4, part_end(file, at)) }

// Where a rank's bytes start, in the shelf at `at`.
pub spec fn shelf_start(file: [u8], at: Int, rank: Int) -> Int {
  part_end(file, at) + number_in(part_at(file, at), rank)
}

pub spec fn on_shelf(file: [u8], at: Int, rank: Int) -> [u8] {
  between(file, shelf_start(file, at, rank), shelf_start(file, at, rank + 1))
}

pub spec fn shelf_end(file: [u8], at: Int) -> Int {
  shelf_start(file, at, count_in(part_at(file, at)) - 1)
}
