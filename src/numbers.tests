test "a table gives back its numbers, and no others" (numbers: List<u32>, shift: u8) {
  narrow = numbers.map(number => number >> (shift % 32))
  var bytes = List<u8>()
  put(edit bytes, narrow)

  var input = cursor.new(bytes)
  found = read(edit input)
  expect input.is_at_end() and found.count == narrow.size
  for at, number in narrow { expect found.at(at) == number }
  expect found.at(each(-1, narrow.size)) fails :damaged
}

test "a table, worked by hand" {
  var bytes = List<u8>()
  put(edit bytes, [5, 0, 7])
  expect bytes == [3, 3, 0b11_000_101, 0b1]

  var input = cursor.new(bytes)
  starts = read(edit input)
  expect starts.span(1) == (0, 7)
  expect starts.span(0) fails :damaged
}
