// The two ways that a pack stores a number in its bits, which run from the lowest of each byte.
//
// An *index* is one of a known count of choices, and takes the fewest bits that can hold the last.
//
// A *number* has an Exp-Golomb code, which is short if the number is small. To write n with order
// k, take n + 2^k, and say that b bits follow its top bit. Write b - k zeros, a one, and those b
// bits. A higher order suits larger numbers.

must not panic

import cursor/low_bits { Reader, Writer }
import ./damaged { Damaged }

const max_bits = 48

pub type Order = Int where 0 <= it <= max_bits

// The largest that a pack needs is the area of a level.
pub type Number = Int where 0 <= it <= 1 << max_bits
pub type Choices = Int where 0 <= it <= 1 << 16

pub fn bits_written(writer: Writer) -> Int { 8 * writer.out.size + writer.pending }

pub fn index_bits(count: Choices) -> Int {
  claim 0 <= result <= 16

  if count == 0 { 0 } else { (count - 1).bit_width() }
}

pub fn put_index(edit writer: Writer, index: Int, count: Choices) {
  require 0 <= index < count

  writer.put(index, index_bits(count))
}

pub inline fn read_index(edit reader: Reader, count: Choices) -> Int fails Damaged {
  claim if succeeds { 0 <= result < count }

  index = reader.unsigned(index_bits(count)) catch _ { fail :malformed }
  if index >= count { fail :malformed }
  index
}

pub fn number_bits(number: Number, order: Order) -> Int {
  2 * (number + (1 << order)).bit_width() - 1 - order
}

pub inline fn put_number(edit writer: Writer, number: Number, order: Order = 0) {
  code = number + (1 << order)
  bits = code.bit_width() - 1
  writer.unary(u32(bits - order))

  // A Writer takes at most 32 bits at a time.
  writer.put(code, min(bits, 32))
  if bits > 32 { writer.put(code >> 32, bits - 32) }
}

pub inline fn read_number(edit reader: Reader, order: Order = 0) -> Number fails Damaged {
  word = reader.peek()
  zeros = Int(word.trailing_zeros())
  bits = zeros + order
  if bits > max_bits + 1 { fail :malformed }

  // Nearly every code lies within the 57 bits that were just loaded.
  reader.skip(zeros + 1) catch _ { fail :malformed }
  rest = if zeros + 1 + bits <= 57 { word >> (zeros + 1) } else { reader.peek() }
  reader.skip(bits) catch _ { fail :malformed }
  low = Int(rest & ((u64(1) << bits) - 1))
  Number.of((1 << bits) + low - (1 << order)) else fail :malformed
}
