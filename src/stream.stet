// Reads a file once from start to end, through a small buffer, and checks all of it on the way.
//
// Holding a large file would take far longer than reading it, since every fresh page of memory
// costs a fault. Each method takes `read`, which fills a buffer from an offset of the file, and
// returns how many bytes it got. That's short only at the file's end.
import crc
import ./format { Unreadable }

must only panic explicitly

const checksum_size = 4

// The CRC-32 of any bytes that end with their own.
const sealed: u32 = 0x2144_df1c

// The bytes at `start..end` of the buffer are yet to be used, and end at `offset` in the file.
pub type Stream {
  buffer: List<u8>,
  start: Size,
  end: Size,
  offset: Size,
  sum: u32,
  seen: ProofOnly<List<u8>>,   // all that `read` has given
  has_ended: ProofOnly<Bool>,  // whether the last read gave nothing
} where start <= end <= buffer.size
  claim @seen.size == @offset >= @end - @start and @sum == crc.crc32_of(0, @seen)
  claim @buffer[@start..@end] == @seen[@offset - (@end - @start)..]

// The bytes of the file that have been used or skipped.
pub spec fn Stream.passed(self) -> [u8] { @seen[..@offset - (@end - @start)] }

pub spec fn Stream.has_passed(self, before: Stream, count: Int) -> Bool {
  before.passed().is_prefix_of(@passed()) and @passed().size == before.passed().size + count
}

// Whether the whole file has been passed, and ends with the right checksum for the rest.
pub spec fn Stream.is_checked(self) -> Bool {
  @has_ended and @passed() == @seen and crc.crc32_of(0, @seen) == sealed
}

pub fn Stream.new(buffer_size: Size = 32 * 1024) -> Stream {
  require buffer_size > 0
  claim result.passed() == []

  buffer = List.filled(buffer_size, u8(0))
  Stream {
    buffer,
    start: 0,
    end: 0,
    offset: 0,
    sum: 0,
    seen: proof_only([]),
    has_ended: proof_only(false),
  }
}

// Reads more after the bytes that are yet to be used. Returns false at the end of the file.
fn Stream.fill<E>(edit self, read: fn(Size, edit [u8]) -> Size fails E) -> Bool {
  claim @passed() == (old self).passed()
  claim if succeeds { result != @has_ended }
  claim if succeeds {
    @end - @start >= old @end - old @start and result == (@end - @start > old @end - old @start)
  }

  kept = @end - @start
  @buffer.copy_items(@start, 0, kept)
  @start = 0
  @end = kept

  // Sizes in the file aren't checked yet, so the buffer only grows as bytes arrive.
  if kept == @buffer.size { @buffer.grow_by(kept / 2 + 1, 0) }

  count = read(@offset, edit @buffer[kept..])
  if count > @buffer.size - kept { panic("a read gets no more than it has room for") }

  @offset = Size.of(@offset + count) else fail Unreadable.damaged
  @end += count
  @sum = crc.crc32(@sum, @buffer[kept..@end])
  @seen = proof_only(@seen + @buffer[kept..@end])
  @has_ended = proof_only(count == 0)
  count > 0
}

pub inline fn Stream.bytes<E>(
  edit self,
  count: Size,
  read: fn(Size, edit [u8]) -> Size fails E,
) -> edit [u8] fails E | Unreadable {
  @advance(count, read)
  @buffer[@start - count..@start]
}

// Passes this many bytes, and leaves them in the buffer just before `start`.
inline fn Stream.advance<E>(edit self, count: Size, read: fn(Size, edit [u8]) -> Size fails E) {
  claim if succeeds {
    count <= @start and @passed() == (old self).passed() + @buffer[@start - count..@start]
  }

  while @end - @start < count {
    if not @fill(read) { fail Unreadable.damaged }
  }

  @start += count
}

pub inline fn Stream.le32<E>(edit self, read: fn(Size, edit [u8]) -> Size fails E) -> u32 {
  claim if succeeds {
    @has_passed(old self, 4) and @passed().le32((old self).passed().size) == result
  }

  @bytes(4, read).load_le32(0)
}

pub inline fn Stream.skip<E>(edit self, count: Size, read: fn(Size, edit [u8]) -> Size fails E) {
  claim if succeeds { @has_passed(old self, count) }

  var left = count
  while @end - @start < left {
    invariant @has_passed(old self, count - left)

    left -= @end - @start
    @start = @end
    if not @fill(read) { fail Unreadable.damaged }
  }

  @start += left
}

// Like `bytes`, for those that are kept while the stream moves on.
pub fn Stream.copy_of<E>(
  edit self,
  count: Size,
  read: fn(Size, edit [u8]) -> Size fails E,
) -> List<u8> {
  claim if succeeds {
    result.size == count and @passed() == (old self).passed() + result
  }

  var copied = List<u8>()
  copied.reserve_exact(min(count, 32 * @buffer.size))
  while copied.size < count {
    if @start == @end and not @fill(read) { fail Unreadable.damaged }
    copied.extend(@bytes(min(count - copied.size, @end - @start), read))
  }

  copied
}

// Fails unless all that's left of the file is the right checksum for the rest of it.
pub fn Stream.finish<E>(edit self, read: fn(Size, edit [u8]) -> Size fails E) {
  claim if succeeds { @has_passed(old self, checksum_size) and @is_checked() }

  @skip(checksum_size, read)
  if @start < @end or @fill(read) or @sum != sealed { fail Unreadable.damaged }
}

// If a file passes that check, it can't do so with any one of its bytes changed.
pub proof fn a_changed_byte_is_found(good: Stream, bad: Stream, at: Int, byte: u8) {
  require good.is_checked() and 0 <= at < good.passed().size and byte != good.passed()[at]
  require bad.passed() == good.passed().with_item_at(at, byte)
  claim not bad.is_checked()
}

// A `read` for a file that's already in memory.
pub fn read_from(file: [u8], offset: Size, edit into: [u8]) -> Size {
  piece = file[min(offset, file.size)..].first_items(into.size)
  into[..piece.size].copy_from(piece)
  piece.size
}
