// Writes a packed file, in the format that format.stet describes.
import crc
import cursor
import leb128
import parallel
import ./blocks { Numbering }
import ./endings
import ./format { bits_for }
import ./graph { Graph }
import ./network { Network }
import ./numbers

pub fn pack(city: Network, merged: Graph) -> List<u8> {
  numbering = Numbering.new(city, merged)

  var file = copy format.signature.bytes
  file.push(format.version)
  put_part(edit file, directory(city, merged, numbering))
  put_shelf(edit file, endings_by_destination(city, merged, numbering))

  file.put_le32(u32(numbering.blocks.size))
  parts = parallel.map(numbering.blocks, block => numbering.block_bytes(city, merged, block))
  for at, part in take parts {
    file.put_le32(numbering.blocks[at].rank)
    put_part(edit file, part)
  }

  put_shelf(edit file, routes_by_rank(city))
  file.put_le32(crc.crc32(0, file))
  file
}

fn directory(city: Network, merged: Graph, numbering: Numbering) -> List<u8> {
  var out = List<u8>()
  numbers.put(edit out, starts_of(city.ranks.map(name => name.size)))
  cursor.put_length_prefixed(edit out, city.ranks.flat_map(name => copy name.bytes))
  numbers.put(edit out, numbering.ranks.map(rank => u32(bits_for(rank.crowns.size))))
  numbers.put(edit out, numbering.ranks.map(rank => u32(bits_for(rank.shared_count))))
  numbers.put(edit out, merged.roots.map(root => numbering.number_of(root)))
  numbers.put(edit out, starts_of(numbering.ranks.map(rank => rank.branches.size)))
  numbers.put(edit out, numbering.ranks.flat_map(rank => rank.branches))
  out
}

fn endings_by_destination(city: Network, merged: Graph, numbering: Numbering) -> List<List<u8>> {
  by_start = parallel.filled_by(city.ranks.size, rank => {
    endings.of_crowns(city, merged, u32(rank), numbering.ranks[rank].crowns)
  })

  var shelf = List.filled(city.ranks.size, List<u8>())
  for found in by_start {
    for ending in found { shelf[ending.destination].extend(ending.bytes) }
  }

  shelf
}

fn routes_by_rank(city: Network) -> List<List<u8>> {
  var shelf = List.filled(city.ranks.size, List<u8>())
  for route in city.routes {
    edit out = shelf[route.from]
    cursor.put_length_prefixed(edit out, route.name)
    for number in [route.to, route.cents, route.wait_minutes, route.ride_minutes] {
      leb128.put(edit out, number)
    }
  }

  shelf
}

fn put_part(edit file: List<u8>, bytes: [u8]) {
  file.put_le32(u32(bytes.size))
  file.extend(bytes)
}

fn put_shelf(edit file: List<u8>, shelf: [List<u8>]) {
  var starts = List<u8>()
  numbers.put(edit starts, starts_of(shelf.map(bytes => bytes.size)))
  put_part(edit file, starts)
  for bytes in shelf { file.extend(bytes) }
}

// Where each item starts, and where the last one ends.
fn starts_of(sizes: [Size]) -> List<u32> {
  var starts: List<u32> = [0]
  for at, size in sizes { starts.push(starts[at] + u32(size)) }
  starts
}
