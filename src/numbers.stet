// A table of numbers that's read in place. It has their count in a varint, a byte with the width of
// the largest, and then each of them in that many bits.
import cursor { Cursor }
import leb128
import cursor/low_bits
import ./format { Unreadable }

must not panic

pub type Numbers { pub readonly count: u32, width: Int where 0 <= it <= 32, bits: [u8] }

// These three say what the table at the start of some bytes holds, and how many bytes it takes.
pub spec fn count_in(bytes: [u8]) -> Int { leb128.first(bytes) }

pub spec fn number_in(bytes: [u8], position: Int) -> Int {
  bits = format.between(bytes, leb128.end(bytes, 0) + 1, size_in(bytes))
  low_bits.number_at(bits, position * width_in(bytes), width_in(bytes))
}

pub spec fn size_in(bytes: [u8]) -> Int {
  leb128.end(bytes, 0) + 1 + (count_in(bytes) * width_in(bytes) + 7) / 8
}

spec fn width_in(bytes: [u8]) -> Int { bytes.get(leb128.end(bytes, 0)) else 0 }

// Whether the bytes start with a table of these numbers.
pub spec fn holds(bytes: [u8], numbers: [u32]) -> Bool {
  count_in(bytes) == numbers.size and every at, number in numbers { number_in(bytes, at) == number }
}

// Whether these bytes are a table of these numbers, whatever follows them.
pub spec fn is_table(table: [u8], numbers: [u32]) -> Bool {
  every bytes: List<u8> {
    if table.is_prefix_of(bytes) { holds(bytes, numbers) and size_in(bytes) == table.size }
  }
}

pub fn put(edit out: List<u8>, numbers: [u32]) {
  claim (old out).is_prefix_of(out) and is_table(out[old out.size..], numbers)

  width = u64(numbers.max() else 0).bit_width()
  bits = bits_of(numbers, width)
  leb128.put(edit out, u64(numbers.size))
  out.push(u8(width))
  out.extend(bits)
  prove out[old out.size..] == leb128.encoding(numbers.size) + [u8(width)] + bits
}

spec fn are_bits_of(bits: [u8], numbers: [u32], width: Int) -> Bool {
  bits.size == (numbers.size * width + 7) / 8
    and every at, number in numbers { low_bits.number_at(bits, at * width, width) == number }
}

fn bits_of(numbers: [u32], width: Int) -> List<u8> {
  require 0 <= width <= 32
  proved require every number in numbers { number < 1 << width }
  claim are_bits_of(result, numbers, width)

  var bits = low_bits.Writer.new()
  for at, number in numbers {
    invariant bits.position() == at * width
    invariant every done in 0..at { bits.number_at(done * width, width) == numbers[done] }

    spec before = bits
    bits.put(number, width)
    prove every done in 0..at { bits.number_at(done * width, width) == numbers[done] } by {
      low_bits.matching_bits_give_same_number(
        bits.out,
        bits.out.size,
        bits.buffer,
        before.out,
        before.out.size,
        before.buffer,
        at * width,
        done * width,
        width,
      )
    }
  }

  spec last = bits
  bits.align()
  prove every at, number in numbers {
    low_bits.number_at(bits.out, at * width, width) == number
  } by {
    low_bits.written_number_reads_back(
      bits.out,
      last.out,
      last.out.size,
      last.buffer,
      at * width,
      width,
    )
  }

  bits.finish()
}

// Whether it's the table that these bytes start with.
pub spec fn Numbers.is_from(self, bytes: [u8]) -> Bool {
  @count == count_in(bytes)
    and @width == width_in(bytes)
    and @bits == format.between(bytes, leb128.end(bytes, 0) + 1, size_in(bytes))
}

pub spec fn Numbers.number(self, position: Int) -> Int {
  low_bits.number_at(@bits, position * @width, @width)
}

pub fn read(edit input: Cursor) -> Numbers fails cursor.Error | Unreadable {
  claim if succeeds {
    result.is_from(old input.rest)
      and size_in(old input.rest) <= old input.rest.size
      and input.rest == (old input.rest)[size_in(old input.rest)..]
  }

  count = u32.of(input.varint()) else fail Unreadable.damaged
  width = Int(input.u8())
  if width > 32 { fail Unreadable.damaged }
  Numbers { count, width, bits: input.bytes((Int(count) * width).ceil_div(8)) }
}

pub inline fn Numbers.at(self, position: Int) -> u32 fails Unreadable {
  claim succeeds == (0 <= position < @count)
  claim if succeeds { result == @number(position) }

  if not (0 <= position < @count) { fail :damaged }
  proof low_bits.field_is_number(
    low_bits.peek_at(@bits, position * @width),
    @bits,
    position * @width,
    0,
    @width,
  )
  u32.wrap(low_bits.peek_at(@bits, position * @width) & ((u64(1) << @width) - 1))
}

// In a table of starts, where this item starts and ends.
pub inline fn Numbers.span(self, position: u32) -> (u32, u32) fails Unreadable {
  claim if succeeds { result.0 <= result.1 and position + 1 < @count }
  claim if succeeds {
    result.0 == @number(position) and result.1 == @number(position + 1)
  }

  (start, end) = (@at(position), @at(Int(position) + 1))
  if start > end { fail :damaged }
  (start, end)
}
