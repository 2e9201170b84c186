// The two ways that a pack stores a number in its bits, which run from the lowest of each byte.
//
// An *index* is one of a known count of choices, and takes the fewest bits that can hold the last.
//
// A *number* has an Exp-Golomb code, which is short if the number is small. To write n with order
// k, take n + 2^k, and say that b bits follow its top bit. Write b - k zeros, a one, and those b
// bits. A higher order suits larger numbers.

must not panic

part proofs/codes

import cursor/low_bits { Reader, Writer, low_mask, number_at, word_at, word_matches }
import ./damaged { Damaged }

const max_bits = 48

pub type Order = Int where 0 <= it <= max_bits

// The largest that a pack needs is the area of a level.
pub type Number = Int where 0 <= it <= 1 << max_bits
pub type Choices = Int where 0 <= it <= 1 << 16

// A field of a pack, and the position of the bit after it.
pub spec data Field { value: Int, end: Int }

// How many zeros begin at a position, up to 64.
pub spec fn zeros_at(data: [u8], position: Int) -> Int {
  claim 0 <= result <= 64

  word_at(data, position).trailing_zeros()
}

// The number whose code begins at a position.
pub spec fn code_at(data: [u8], position: Int, order: Order) -> Field {
  opaque

  claim result.value >= 0 and result.end > position + order

  zeros = zeros_at(data, position)
  (start, bits) = (position + zeros + 1, zeros + order)
  Field { value: (1 << bits) + number_at(data, start, bits) - (1 << order), end: start + bits }
}

// Whether that code is whole, and its number isn't too large.
pub spec fn has_code_at(data: [u8], position: Int, order: Order) -> Bool {
  code = code_at(data, position, order)
  code.end <= 8 * data.size and code.value <= 1 << max_bits
}

pub spec fn index_at(data: [u8], position: Int, count: Choices) -> Field {
  Field { value: number_at(data, position, index_bits(count)), end: position + index_bits(count) }
}

pub spec fn has_index_at(data: [u8], position: Int, count: Choices) -> Bool {
  index = index_at(data, position, count)
  index.end <= 8 * data.size and index.value < count
}

// All the bytes that a reader is over.
pub spec fn data_of(reader: Reader) -> [u8] {
  var at_end = reader
  at_end.skip(reader.remaining()) catch _ {}
  at_end.bytes_read()
}

pub inline fn reader_at(data: [u8], position: Int) -> Reader fails Damaged {
  claim succeeds == (0 <= position <= 8 * data.size)
  claim if succeeds { result.position == position and data_of(result) == data }

  var reader = low_bits.reader(data)
  reader.skip(position) catch _ { fail :malformed }
  reader
}

pub fn bits_written(writer: Writer) -> Int { 8 * writer.out.size + writer.pending }

pub fn index_bits(count: Choices) -> Int {
  claim 0 <= result <= 16

  if count == 0 { 0 } else { (count - 1).bit_width() }
}

pub fn put_index(edit writer: Writer, index: Int, count: Choices) {
  require 0 <= index < count
  claim writer.position() == (old writer).position() + index_bits(count)

  writer.put(index, index_bits(count))
}

pub inline fn read_index(edit reader: Reader, count: Choices) -> Int fails Damaged {
  spec data = data_of(old reader)
  claim data_of(reader) == data
  claim if succeeds { 0 <= result < count }
  claim succeeds == has_index_at(data, old reader.position, count)
  claim if succeeds {
    Field { value: result, end: reader.position } == index_at(data, old reader.position, count)
  }

  index = reader.unsigned(index_bits(count)) catch _ { fail :malformed }
  if index >= count { fail :malformed }
  index
}

// The size of a number's code.
pub spec fn bits_for(number: Int, order: Order) -> Int {
  opaque

  if 0 <= number <= 1 << max_bits { 2 * (number + (1 << order)).bit_width() - 1 - order } else { 0 }
}

pub fn number_bits(number: Number, order: Order) -> Int {
  claim result == bits_for(number, order)

  2 * (number + (1 << order)).bit_width() - 1 - order
}

pub inline fn put_number(edit writer: Writer, number: Number, order: Order = 0) {
  claim writer.position() == (old writer).position() + bits_for(number, order)

  code = number + (1 << order)
  bits = code.bit_width() - 1
  zeros = bits - order

  // A Writer takes at most 32 bits at a time.
  if zeros > 31 { writer.put(0, zeros - 31) }
  writer.put(1 << min(zeros, 31), min(zeros, 31) + 1)
  writer.put(code, min(bits, 32))
  if bits > 32 { writer.put(code >> 32, bits - 32) }
}

pub inline fn read_number(edit reader: Reader, order: Order = 0) -> Number fails Damaged {
  spec data = data_of(old reader)
  claim data_of(reader) == data
  claim succeeds == has_code_at(data, old reader.position, order)
  claim if succeeds {
    Field { value: result, end: reader.position } == code_at(data, old reader.position, order)
  }

  proof {
    zeros_match(reader.peek(), data, reader.position, 57)
    unfold code_at(data, reader.position, order)
  }

  word = reader.peek()
  zeros = Int(word.trailing_zeros())
  bits = zeros + order
  if bits > max_bits + 1 { fail :malformed }

  // Nearly every code lies within the 57 bits that were just loaded.
  reader.skip(zeros + 1) catch _ { fail :malformed }
  rest = if zeros + 1 + bits <= 57 { word >> (zeros + 1) } else { reader.peek() }
  proof peek_matches(reader)
  proof if zeros + 1 + bits <= 57 {
    low_bits.field_is_number(word, data, old reader.position, zeros + 1, bits)
  } else {
    low_bits.field_is_number(rest, data, reader.position, 0, bits)
  }

  reader.skip(bits) catch _ { fail :malformed }
  low = Int(rest & ((u64(1) << bits) - 1))
  Number.of((1 << bits) + low - (1 << order)) else fail :malformed
}
