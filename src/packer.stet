// Writes a packed file, in the format that format.stet describes.
import crc
import cursor
import leb128
import parallel
import ./blocks { Block, Numbering, trunks_per_block }
import ./contents
import ./endings
import ./format { between, bits_for }
import ./graph { Graph }
import ./network { Network, Route }
import ./numbers

pub fn pack(city: Network, merged: Graph, block_size: Size = trunks_per_block) -> List<u8> {
  claim contents.holds(result, city)

  numbering = Numbering.new(city, merged, block_size)

  var file = copy format.preamble
  put_part(edit file, directory(city, merged, numbering))
  put_shelf(edit file, endings_by_destination(city, merged, numbering))
  parts = parallel.map(numbering.blocks, block => numbering.block_bytes(city, merged, block))
  put_blocks(edit file, numbering.blocks, parts)
  put_shelf(edit file, routes_by_rank(city))
  file.put_le32(crc.crc32(0, file))
  file
}

fn directory(city: Network, merged: Graph, numbering: Numbering) -> List<u8> {
  claim contents.has_names(result, city)

  var out = names_part(city.ranks.map(name => copy name.bytes))
  numbers.put(edit out, numbering.ranks.map(rank => u32(bits_for(rank.crowns.size))))
  numbers.put(edit out, numbering.ranks.map(rank => u32(bits_for(rank.shared_count))))
  numbers.put(edit out, merged.roots.map(root => numbering.number_of(root)))
  numbers.put(edit out, starts_of(numbering.ranks.map(rank => rank.branches.size)))
  numbers.put(edit out, numbering.ranks.flat_map(rank => rank.branches))
  out
}

// The start of a directory.
fn names_part(names: [List<u8>]) -> List<u8> {
  claim every whole: List<u8> {
    if result.is_prefix_of(whole) {
      numbers.count_in(whole) == names.size + 1
        and every rank, name in names { contents.name_in(whole, rank) == name }
    }
  }

  starts = starts_of(names.map(name => name.size))
  var out = List<u8>(), joined = List<u8>()
  numbers.put(edit out, starts)
  put_all(edit joined, names, starts)
  cursor.put_length_prefixed(edit out, joined)
  out
}

fn endings_by_destination(city: Network, merged: Graph, numbering: Numbering) -> List<List<u8>> {
  by_start = parallel.filled_by(city.ranks.size, rank => {
    endings.of_crowns(city, merged, u32(rank), numbering.ranks[rank].crowns)
  })

  var shelf = List.filled(city.ranks.size, List<u8>())
  for found in by_start {
    for ending in found { shelf[ending.destination].extend(ending.bytes) }
  }

  shelf
}

fn routes_by_rank(city: Network) -> List<List<u8>> {
  claim result.size == city.ranks.size and every rank, bytes in result {
    bytes == contents.leaving(city.routes, rank).flat_map(contents.route_bytes)
  }

  var shelf = List.filled(city.ranks.size, List<u8>())
  for at, route in city.routes {
    invariant shelf.size == city.ranks.size and every rank, bytes in shelf {
      bytes == contents.leaving(city.routes[..at], rank).flat_map(contents.route_bytes)
    }

    put_route(edit shelf[route.from], route)
  }

  shelf
}

fn put_route(edit out: List<u8>, route: Route) {
  claim out == old out + contents.route_bytes(route)

  cursor.put_length_prefixed(edit out, route.name)
  leb128.put(edit out, route.to)
  leb128.put(edit out, route.cents)
  leb128.put(edit out, route.wait_minutes)
  leb128.put(edit out, route.ride_minutes)
}

fn put_blocks(edit file: List<u8>, blocks: [Block], take parts: List<List<u8>>) {
  claim (old file).is_prefix_of(file) and every whole: List<u8> {
    if file.is_prefix_of(whole) and contents.blocks_at(whole) == old file.size {
      contents.routes_at(whole) == file.size
    }
  }

  count = u32(parts.size)
  file.put_le32(count)
  for at, part in take parts {
    invariant (old file).is_prefix_of(file) and every whole: List<u8> {
      if file.is_prefix_of(whole) and contents.blocks_at(whole) == old file.size {
        contents.size_at(whole, old file.size) == count
          and contents.blocks_end(whole, at) == file.size
      }
    }

    file.put_le32(blocks[at].rank)
    put_part(edit file, part)
  }
}

fn put_part(edit file: List<u8>, bytes: [u8]) {
  claim (old file).is_prefix_of(file) and every whole: List<u8> {
    if file.is_prefix_of(whole) {
      contents.part_at(whole, old file.size) == bytes
        and contents.part_end(whole, old file.size) == file.size
    }
  }

  file.put_le32(u32(bytes.size))
  file.extend(bytes)
}

fn put_shelf(edit file: List<u8>, shelf: [List<u8>]) {
  claim (old file).is_prefix_of(file) and every whole: List<u8> {
    if file.is_prefix_of(whole) {
      contents.shelf_end(whole, old file.size) == file.size
        and every rank, bytes in shelf { contents.on_shelf(whole, old file.size, rank) == bytes }
    }
  }

  starts = starts_of(shelf.map(bytes => bytes.size))
  var table = List<u8>()
  numbers.put(edit table, starts)
  put_part(edit file, table)
  put_all(edit file, shelf, starts)
}

// Adds the items one after another. `starts` is only for the proof.
fn put_all(edit out: List<u8>, items: [List<u8>], starts: [u32]) {
  proved require starts.size == items.size + 1 and starts[0] == 0
  proved require every at, item in items { starts[at + 1] == starts[at] + item.size }
  claim (old out).is_prefix_of(out) and out.size == old out.size + starts[items.size]
  claim every at, item in items {
    old out.size + starts[at + 1] <= out.size
      and between(out, old out.size + starts[at], old out.size + starts[at + 1]) == item
  }

  for item in items { out.extend(item) }
}

// Where each item starts, and where the last one ends.
fn starts_of(sizes: [Size]) -> List<u32> {
  claim result.size == sizes.size + 1 and result[0] == 0
  claim every at, size in sizes { result[at + 1] == result[at] + size }

  var starts: List<u32> = [0]
  for at, size in sizes { starts.push(starts[at] + u32(size)) }
  starts
}
