import unicode
import ./merge
import ./packer
import ./route_list
import ./samples {
  TownRoute, corridor, file_of, great_hub, network_of, plain_patterns, region, resealed, route,
  town_of,
}
import ./spellings { Apostrophe, Disguise, disguised, with_apostrophes }
import ./walk_v1

fn line_of_three() -> List<u8> {
  file_of(network_of(3, [route(0, 1, 100, 5), route(1, 2, 300, 6)]))
}

fn part(bytes: [u8]) -> List<u8> { concat([u32(bytes.size).le_bytes(), bytes]) }

test "the format, worked by hand" {
  names = concat([[4, 5, 0b110_00000, 0b0_01100_00, 0b1001], [18], "Rank 0Rank 1Rank 2"])
  (three_zeros, no_branches): (List<u8>, List<u8>) = ([3, 0], [4, 0, 0, 0])
  directory = part(concat([names, three_zeros, three_zeros, three_zeros, no_branches]))

  // Each path is in the only crown of its first rank, so it has one flip, at 0.
  to_1: List<u8> = [1, 0, 1, 0b11]
  to_2: List<u8> = [2, 0, 1, 1, 0b11, 1, 1, 1, 0b11]
  endings = concat([part([4, 4, 0x00, 0xd4]), to_1, to_2])

  // Each root has no branches, and a crown whose number takes no bits.
  root = part([0, 1, 0, 0b1])
  blocks = concat([[3, 0, 0, 0], [0, 0, 0, 0], root, [1, 0, 0, 0], root, [2, 0, 0, 0], root])
  routes = concat([part([4, 4, 0x60, 0xdd]), [1, 'T', 1, 100, 0, 5], [1, 'T', 2, 0xac, 0x02, 0, 6]])
  checksum: List<u8> = [0, 0, 0, 0]
  expect line_of_three()
    == resealed(concat(["TAXI", [2], directory, endings, blocks, routes, checksum]))
}

// The names of the ranks on each path from a node to the destination.
fn paths_in(found: Excerpt, at: Size) -> List<List<Name>> {
  node = found.nodes[at]
  name = found.city.ranks[node.rank]
  if node.rank == found.destination { return [[name]] }
  node.next.flat_map(next => paths_in(found, next).map(rest => [name] + rest))
}

fn compare_with_the_search(city: Network, origin: RankId) {
  compare_file(file_of(city), city, origin)
}

fn compare_file(file: [u8], city: Network, origin: RankId) {
  expect ranks_in(file) == city.ranks

  patterns = plain_patterns(city, origin).map(ranks => ranks.map(rank => city.ranks[rank]))
  for to, name in city.ranks {
    found = samples.excerpt_of(file, origin, u32(to))
    expect paths_in(found, found.nodes.size - 1).sorted()
      == patterns.filter(names => names.last() == name).sorted()

    ids = found.city.ranks.map(each => u32(city.ranks.find(each) else panic("no such rank")))
    expect found.city.routes.map(each => network.Route {
      ..each,
      from: ids[each.from],
      to: ids[each.to],
    }) == city.routes.filter(each => ids.has(each.from) and ids.has(each.to))
  }
}

test "what's read is just the patterns that were found, and their routes" (drawn: List<TownRoute>) {
  compare_with_the_search(town_of(drawn), 0)
}

test "so it is with trunks that are shared" (seed: u64, origin: u8) {
  compare_with_the_search(region(50, 20, seed), origin % 50)
  compare_with_the_search(corridor(20, seed), origin % 20)
}

test "and when a rank's trunks fill several blocks" {
  city = region(50, 20, 1)
  file = packer.pack(city, merge.graph_of(city), block_size: each(1, 2))
  expect file.size > file_of(city).size
  for origin in u32(0)..50 by 7 { compare_file(file, city, origin) }
}

test "and through a hub with three words of hops" {
  compare_with_the_search(great_hub(), each(0, 117, 118, 119))
}

test "a file with any bit flipped, or cut short anywhere, is refused" {
  good = file_of(each(network_of(3, [route(0, 1), route(1, 2)]), corridor(8, 1)))
  for at in 0..good.size {
    expect samples.excerpt_of(good[..at], 0, 2) fails :damaged
    expect ranks_in(good[..at]) fails :damaged
    for bit in 0..8 {
      var flipped = copy good
      flipped[at] ^= u8(1) << bit
      expect samples.excerpt_of(flipped, 0, 2) fails :damaged
      expect ranks_in(flipped) fails :damaged
    }
  }
}

test "a file that makes no sense is refused, even with the right checksum" {
  (name_at, ending_size_at, block_rank_at) = (15, 55, 68)
  (at, byte) = each((name_at, u8(0x1b)), (ending_size_at, u8(6)), (block_rank_at, u8(1)))
  var bytes = line_of_three()
  bytes[at] = byte
  expect samples.excerpt_of(resealed(bytes), 0, 2) fails :damaged
  expect samples.excerpt_of(resealed(line_of_three() + [0]), 0, 2) fails :damaged
}

// Where each block's rank is.
fn block_offsets(file: [u8]) -> List<Size> {
  var input = cursor.new(file), offsets = List<Size>()
  _ = input.bytes(preamble.size)
  _ = input.bytes(input.le32())
  _ = input.bytes(spans_of(input.bytes(input.le32()), []).1)
  for _ in 0..input.le32() {
    offsets.push(input.position())
    _ = input.le32()
    _ = input.bytes(input.le32())
  }

  offsets
}

test "a file that has lost a block is refused, or else the question didn't need it" {
  good = file_of(region(50, 20, 1))
  expected = samples.excerpt_of(good, 1, 37)
  var refusals = 0
  for at in block_offsets(good) {
    var bytes = copy good
    bytes[at] = 0xff
    found = samples.excerpt_of(resealed(bytes), 1, 37) catch :damaged {
      refusals += 1
      continue
    }

    expect found.nodes == expected.nodes
  }

  expect refusals > 1  // The first is the root's.
}

test "a rank is found by its name, whatever its case" {
  city = route_list.parse("route,from,to,fare,minutes\nT,Élan,b,1,1\nT,C,a,1,1\nT,Zed,a b,1,1").city
  file = file_of(city)
  for name in city.ranks {
    found = excerpt_in(file, " {name.upper_ascii()}", "zed")
    expect found.city.ranks[found.origin()] == name
  }

  unknown = each("", "bb", "elan", "zz")
  expect excerpt_in(file, unknown, "zed") fails UnknownRank { .. }
  expect excerpt_in(file, "zed", unknown) fails UnknownRank { .. }
}

test "a rank is found by any name that reads the same" (
  supplied: List<Disguise>,
  typed: List<Disguise>,
) {
  name = disguised("Élan Site C", supplied)
  city = route_list.parse("route,from,to,fare,minutes\nT,{name},B,1,1\nT,Élan,Zed,2,1").city
  found = excerpt_in(file_of(city), disguised("Élan Site C", typed), "B")
  expect found.city.routes.map(each => each.cents) == [100]
}

test "a rank is found even if the names are out of order" {
  city = Network.new(["C", "A", "B"], [route(0, 1), route(1, 2)])
  found = excerpt_in(file_of(city), "c", "b")
  expect paths_in(found, found.nodes.size - 1) == [["C", "A", "B"]]
}

test "in an older file, each of the ranks that read the same is still found by its own spelling" {
  names: List<Name> = ["Site  C", "Site C", "Site C\u{200b}", "Site\u{a0}C", "Zed"]
  city = Network.new(names, [route(0, 4), route(1, 4), route(2, 4), route(3, 4)])
  name = names[each(0..4)]
  for found in [
    excerpt_in(file_of(city), unicode.upper(name), "Zed"),
    walk_v1.excerpt_in(samples.v1_file_of(city), unicode.upper(name), "Zed"),
  ] {
    expect found.city.ranks[found.origin()] == name
  }
}

test "a rank is found whatever apostrophes it was supplied or typed with" (
  supplied: List<Apostrophe>,
  typed: List<Apostrophe>,
  disguises: List<Disguise>,
) {
  name = with_apostrophes("Élan Site C", supplied)
  city = route_list.parse("route,from,to,fare,minutes\nT,{name},B,1,1\nT,Élan,Zed,2,1").city
  question = with_apostrophes(disguised("Élan Site C", disguises), typed)
  expect excerpt_in(file_of(city), question, "B").city.routes.map(each => each.cents) == [100]
}

test "an older file's twins by apostrophe are each found, however the rest is typed" (
  disguises: List<Disguise>,
) {
  names: List<Name> = ["Sam's Bay", "Sams Bay", "Sam\u{2bc}s Bay", "Sam\u{2019}s Bay", "Zed"]
  city = Network.new(names, [route(0, 4), route(1, 4), route(2, 4), route(3, 4)])
  for name in names[..4] {
    typed = disguised(name, disguises)
    for found in [
      excerpt_in(file_of(city), typed, "Zed"),
      walk_v1.excerpt_in(samples.v1_file_of(city), typed, "Zed"),
    ] {
      expect found.city.ranks[found.origin()] == name
    }
  }
}
