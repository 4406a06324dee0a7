// These blocks are made by hand, as no packer would write the wrong ones.

// Rank 0 has two branches, both to rank 1, which has one to rank 2 and two shared trunks.
fn directory_bytes() -> List<u8> {
  var out = List<u8>()
  numbers.put(edit out, [0, 1, 2, 3])
  cursor.put_length_prefixed(edit out, "ABC")
  tables: List<List<u32>> = [[0, 0, 0], [0, 1, 0], [0, 0, 0], [0, 2, 3, 3], [1, 1, 2]]
  for table in tables { numbers.put(edit out, table) }
  out
}

// The records are written as bits in the order that they're read, and spaces are ignored.
fn block_of(starts: [u32], records: Str) -> List<u8> {
  var out: List<u8> = [0]
  numbers.put(edit out, starts)
  var bits = low_bits.Writer.append_to(out)
  for bit in records.replace(" ", "").bytes { bits.put(Int(bit == '1'), 1) }
  bits.finish()
}

// Walks from rank 0, through a block of each rank in turn, and returns the ranks that it visits.
fn ranks_visited(blocks: [List<u8>]) -> List<RankId> {
  bytes = directory_bytes()
  file = Directory.of(bytes)
  var found = Walk.new(file, 0)
  for rank, block in blocks { found.read_block(file, u32(rank), block) }
  found.visits.map(visit => visit.rank)
}

test "a trunk can't take a branch of the next rank's" {
  expect ranks_visited([block_of([0], "01 01 0  1")]) == [0, 1]
  expect ranks_visited([block_of([0], "01 001 0  1")]) fails :damaged
}

test "no bit is decoded twice" {
  root = block_of([0], "001 1 1 0  1 1 1")
  expect ranks_visited([root, block_of([0, 1], "1  1")]) == [0, 1, 1]
  expect ranks_visited([root, block_of([0, 0], "1  1")]) fails :damaged
}

test "a trunk that's reached twice is decoded once" {
  expect ranks_visited([block_of([0], "001 1 1 1  1 1 1"), block_of([0, 1], "1  1")]) == [0, 1]
}
