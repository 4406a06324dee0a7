// A table of numbers that's read in place. It has their count in a varint, a byte with the width of
// the largest, and then each of them in that many bits.
import cursor { Cursor }
import leb128
import cursor/low_bits
import ./format { Unreadable }

must not panic

pub type Numbers { pub readonly count: u32, width: Int where 0 <= it <= 32, bits: [u8] }

pub fn put(edit out: List<u8>, numbers: [u32]) {
  width = u64(numbers.max() else 0).bit_width()
  leb128.put(edit out, u64(numbers.size))
  out.push(u8(width))

  var bits = low_bits.Writer.append_to(out.take())
  for number in numbers { bits.put(number, width) }
  out = bits.finish()
}

pub fn read(edit input: Cursor) -> Numbers fails cursor.Error | Unreadable {
  count = u32.of(input.varint()) else fail Unreadable.damaged
  width = Int(input.u8())
  if width > 32 { fail Unreadable.damaged }
  Numbers { count, width, bits: input.bytes((Int(count) * width).ceil_div(8)) }
}

pub inline fn Numbers.at(self, position: Int) -> u32 fails Unreadable {
  if not (0 <= position < @count) { fail :damaged }
  u32.wrap(low_bits.peek_at(@bits, position * @width) & ((u64(1) << @width) - 1))
}

// In a table of starts, where this item starts and ends.
pub inline fn Numbers.span(self, position: u32) -> (u32, u32) fails Unreadable {
  claim if succeeds { result.0 <= result.1 }

  (start, end) = (@at(position), @at(Int(position) + 1))
  if start > end { fail :damaged }
  (start, end)
}
