test "a gamma code gives back its number" (number: u32) {
  for sent in [max(number, 1), 1, 2, u32.max_value()] {
    var writer = low_bits.Writer.new()
    put_gamma(edit writer, sent)
    bytes = writer.finish()
    var reader = low_bits.reader(bytes)
    expect read_gamma(edit reader) == sent
  }
}
