type Way = borrow | skip | keep
type BufferSize = Int where 1 <= it <= 40

fn sealed_file(size: Size) -> List<u8> {
  var file = List.filled_by(size, at => u8.wrap(at * 7))
  file.put_le32(crc.crc32(0, file))
  file
}

fn follow(file: [u8], buffer_size: BufferSize, steps: [(Way, u8)]) {
  var input = Stream.new(buffer_size), at = 0
  for (way, count) in steps {
    match way {
      :borrow => {
        found = input.bytes(count, (offset, edit into) => read_from(file, offset, edit into))
        expect found == file[at..at + count]
      }
      :skip => input.skip(count, (offset, edit into) => read_from(file, offset, edit into))
      :keep => {
        found = input.copy_of(count, (offset, edit into) => read_from(file, offset, edit into))
        expect found == file[at..at + count]
      }
    }

    at += count
  }

  input.finish((offset, edit into) => read_from(file, offset, edit into))
}

test "a stream gives the file's bytes" (buffer_size: BufferSize, steps: List<(Way, u8)>) {
  follow(sealed_file(steps.sum(step => Int(step.1))), buffer_size, steps)
}

test "damage is found even where it's skipped" (buffer_size: BufferSize) {
  good = sealed_file(50)
  expect follow(good + [0], buffer_size, [(:skip, 50)]) fails :damaged
  expect follow(good, buffer_size, [(each(Way.all), 200)]) fails :damaged
  for at in 0..good.size {
    var flipped = copy good
    flipped[at] ^= 1
    expect follow(flipped, buffer_size, [(:skip, 50)]) fails :damaged
    expect follow(good[..at], buffer_size, [(:skip, 50)]) fails :damaged
  }
}
