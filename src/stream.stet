// Reads a file once from start to end, through a small buffer, and checks all of it on the way.
//
// Holding a large file would take far longer than reading it, since every fresh page of memory
// costs a fault. Each method takes `read`, which fills a buffer from an offset of the file, and
// returns how many bytes it got. That's short only at the file's end.
import crc
import ./format { Unreadable }

must only panic explicitly

const checksum_size = 4

// The CRC-32 of any bytes that end with their own.
const sealed: u32 = 0x2144_df1c

// The bytes at `start..end` of the buffer are yet to be used, and end at `offset` in the file.
pub type Stream { buffer: List<u8>, start: Size, end: Size, offset: Size, sum: u32 }
  where start <= end <= buffer.size

pub fn Stream.new(buffer_size: Size = 32 * 1024) -> Stream {
  require buffer_size > 0

  Stream { buffer: List.filled(buffer_size, 0), start: 0, end: 0, offset: 0, sum: 0 }
}

// Reads more after the bytes that are yet to be used. Returns false at the end of the file.
fn Stream.fill<E>(edit self, read: fn(Size, edit [u8]) -> Size fails E) -> Bool {
  kept = @end - @start
  @buffer.copy_items(@start, 0, kept)
  @start = 0
  @end = kept

  // Sizes in the file aren't checked yet, so the buffer only grows as bytes arrive.
  if kept == @buffer.size { @buffer.grow_by(kept / 2 + 1, 0) }

  count = read(@offset, edit @buffer[kept..])
  if count > @buffer.size - kept { panic("a read gets no more than it has room for") }

  @end += count
  @offset = Size.of(@offset + count) else fail Unreadable.damaged
  @sum = crc.crc32(@sum, @buffer[kept..@end])
  count > 0
}

pub inline fn Stream.bytes<E>(
  edit self,
  count: Size,
  read: fn(Size, edit [u8]) -> Size fails E,
) -> edit [u8] fails E | Unreadable {
  while @end - @start < count {
    if not @fill(read) { fail Unreadable.damaged }
  }

  @start += count
  @buffer[@start - count..@start]
}

pub inline fn Stream.le32<E>(edit self, read: fn(Size, edit [u8]) -> Size fails E) -> u32 {
  @bytes(4, read).load_le32(0)
}

pub inline fn Stream.skip<E>(edit self, count: Size, read: fn(Size, edit [u8]) -> Size fails E) {
  var left = count
  while @end - @start < left {
    left -= @end - @start
    @start = @end
    if not @fill(read) { fail Unreadable.damaged }
  }

  @start += left
}

// Like `bytes`, for those that are kept while the stream moves on.
pub fn Stream.copy_of<E>(
  edit self,
  count: Size,
  read: fn(Size, edit [u8]) -> Size fails E,
) -> List<u8> {
  var copied = List<u8>()
  copied.reserve_exact(min(count, 32 * @buffer.size))
  while copied.size < count {
    if @start == @end and not @fill(read) { fail Unreadable.damaged }
    copied.extend(@bytes(min(count - copied.size, @end - @start), read))
  }

  copied
}

// Fails unless all that's left of the file is the right checksum for the rest of it.
pub fn Stream.finish<E>(edit self, read: fn(Size, edit [u8]) -> Size fails E) {
  @skip(checksum_size, read)
  if @start < @end or @fill(read) or @sum != sealed { fail Unreadable.damaged }
}

// A `read` for a file that's already in memory.
pub fn read_from(file: [u8], offset: Size, edit into: [u8]) -> Size {
  piece = file[min(offset, file.size)..].first_items(into.size)
  into[..piece.size].copy_from(piece)
  piece.size
}
