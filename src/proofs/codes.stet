// Ties the codes in a pack's bits to the arithmetic that's done on a word of them.
part of codes

pub spec fn zeros_in(word: u64) -> Int { word.trailing_zeros() }

pub spec fn code_size(word: u64, order: Order) -> Int { 2 * zeros_in(word) + 1 + order }

// The number whose whole code is at the low end of a word.
pub spec fn code_value(word: u64, order: Order) -> Int {
  require code_size(word, order) <= 64

  bits = zeros_in(word) + order
  (1 << bits) + Int((word >> (zeros_in(word) + 1)) & low_mask(bits)) - (1 << order)
}

pub proof fn zeros_are_bits(word: u64) {
  claim every i in 0..64 {
    if i < zeros_in(word) { not has_bit(word, i) }
  }

  claim zeros_in(word) == 64 or has_bit(word, zeros_in(word))
}

// If the first bits of a word are the data's, they begin with as many zeros.
pub proof fn zeros_match(word: u64, data: [u8], position: Int, valid: Int) {
  require word_matches(word, data, position, 0, valid)
  claim min(zeros_in(word), valid) == min(zeros_at(data, position), valid)

  low_bits.word_at_matches(data, position)
}

pub proof fn code_matches(word: u64, data: [u8], position: Int, valid: Int, order: Order) {
  require word_matches(word, data, position, 0, valid), code_size(word, order) <= valid
  claim code_at(data, position, order).end == position + code_size(word, order)
  claim code_at(data, position, order).value == code_value(word, order)

  zeros_match(word, data, position, valid)
  low_bits.field_is_number(word, data, position, zeros_in(word) + 1, zeros_in(word) + order)
}

proof fn peek_matches(reader: Reader) {
  claim word_matches(reader.peek(), data_of(reader), reader.position, 0, 57)

  unfold low_bits.is_buffer_at(
    reader.peek(),
    data_of(reader),
    reader.position,
    64 - (reader.position & 7),
  )
}

pub proof fn lowest_bit(word: u64) {
  require word != 0
  claim zeros_in(word) < 64 and has_bit(word, zeros_in(word))
  claim every bit in 0..64 {
    if bit < zeros_in(word) { not has_bit(word, bit) }
  }

  claim every bit in 0..64 {
    has_bit(word & (word - 1), bit) == (bit > zeros_in(word) and has_bit(word, bit))
  }
}
