test "codes, worked by hand" {
  var writer = Writer.new()
  put_number(edit writer, 0)     // 1
  put_number(edit writer, 5)     // 6 is 110, so two zeros, a one and the bits 10
  put_index(edit writer, 2, 3)   // 10
  put_index(edit writer, 0, 1)   // nothing
  put_number(edit writer, 3, 2)  // 7 is 111, so a one and the bits 11
  expect bits_written(writer) == 11
  expect writer.finish() == [0b10_10_100_1, 0b11_1]
}

test "numbers of every size read back, at every order" {
  for order in 0..=max_bits {
    numbers = List.filled_by(max_bits + 1, bits => 1 << bits).flat_map(n => [n - 1, n])
    var writer = Writer.new()
    for number in numbers { put_number(edit writer, number, order) }
    expect bits_written(writer) == numbers.sum(number => number_bits(number, order))

    bytes = writer.finish()
    var reader = low_bits.reader(bytes)
    for number in numbers { expect read_number(edit reader, order) == number }
  }
}

test "a number that's cut short or too large is refused" (zero_bytes: u8) {
  bytes = List.filled(zero_bytes, u8(0)) + [0x80]
  var reader = low_bits.reader(bytes)
  expect read_number(edit reader) fails :malformed

  huge = List.filled(6, u8(0)) + List.filled(8, u8(0xff))
  reader = low_bits.reader(huge)
  expect read_number(edit reader) fails :malformed
}

test "an index past the last choice is refused" {
  bytes = [u8(0b11_10)]
  var reader = low_bits.reader(bytes)
  expect read_index(edit reader, 3) == 2
  expect read_index(edit reader, 3) fails :malformed
  expect read_index(edit reader, 0) fails :malformed
}
