// The format of a packed file, which is made to be read once from start to end, through a small
// buffer. graph.stet says what trunks and crowns are. Bits come lowest first, and so do bytes.
//
//   "TAXI", 2    the preamble, which is the signature and the version
//   directory    a part, which a query keeps. It has these, with an entry for each rank:
//     names          a table of starts, and then the bytes, after their size in a varint
//     crown bits     a table of how wide the numbers of the rank's crowns are
//     shared bits    the same for its shared trunks, which are those with several parents, and roots
//     roots          a table of the number of its root among those
//     branches       a table of starts, and a table of the ranks that its trunks have branches to,
//                    commonest first
//   endings      a shelf, by destination
//   blocks       their count in 4 bytes, and for each, its rank in 4 bytes and a part
//   routes       a shelf, by the rank that they leave. For each route, its name after its size,
//                and where it goes, its cents and its minutes of waiting and riding, in varints
//   checksum     the CRC-32 of all the above, in 4 bytes
//
// A *part* begins with its size in 4 bytes. A *table* is as in numbers.stet. A *shelf* is a part
// with a table of where each rank's bytes start, and where the last end, and then those bytes.
//
// A block has shared trunks of one rank: the first one's number in a varint, a table of the bits at
// which their records start, and the records. A record only refers to later blocks. It has:
//
//   the number of the trunk's crown
//   its count of branches, in unary
//   for each branch, how many of the rank's branches it skips in unary, and then
//     1 number     if it leads to that shared trunk of the next rank
//     0            if that trunk's record follows this one. The last such branch's comes first.
//
// An *ending* is a path in a crown. A query only needs those that end at its destination, so
// they're kept there, in order of their ranks. An ending has, in varints, the count of its ranks
// before the destination, those ranks, and the size of its flips. Going through the first rank's
// crowns in order, a flip is where they start or stop having that path. The flips are their count
// and then each one's distance from the last, or from -1, all in Elias's gamma code.
import cursor
import cursor/low_bits

must not panic

pub const signature = "TAXI"
pub const version: u8 = 2

// How a packed file starts. That of any other version is the same size.
pub const preamble = concat([signature, [version]])

// The most ranks that an ending has before its destination.
pub const longest_ending = 5

pub table Unreadable | message: Str {
  not_packed         | "it isn't a packed file of taxi routes"
  other_version      | "it was packed by another version of this program"
  damaged            | "it's damaged, and needs to be copied or packed again"
}

// Refuses a file that isn't a packed one of any version, from its first few bytes.
pub fn check_signature(start: [u8]) fails Unreadable {
  claim succeeds == start.starts_with(signature)

  if not start.starts_with(signature) { fail :not_packed }
}

// Whether a file that starts with these bytes was packed by this program or an earlier one. The
// signature alone won't do, since a CSV can start with it.
pub fn is_ours(start: [u8]) -> Bool {
  claim result == (start.starts_with("TAXI\u{1}") or start.starts_with("TAXI\u{2}"))

  start.starts_with(signature)
    and start.get(signature.size) is some(found)
    and 1 <= found <= version
}

// The bytes at `start..end`, or no bytes if the file doesn't have them all.
pub spec fn between(file: [u8], start: Int, end: Int) -> [u8] {
  if 0 <= start <= end <= file.size { file[start..end] } else { [] }
}

// How many bits it takes to tell this many things apart.
pub fn bits_for(count: Size) -> Int {
  claim 0 <= result <= 56 and count <= 1 << result
  claim result == 0 or count > 1 << (result - 1)

  if count == 0 { 0 } else { u64(count - 1).bit_width() }
}

pub fn put_gamma(edit bits: low_bits.Writer, number: u32) {
  require number > 0

  width = max(u64(number).bit_width() - 1, 0)
  bits.unary(u32(width))
  bits.put(number, width)
}

pub fn read_gamma(edit bits: low_bits.Reader) -> Int fails cursor.Error | Unreadable {
  width = bits.unary()
  if not (0 <= width < 32) { fail Unreadable.damaged }
  (1 << width) + bits.unsigned(width)
}
