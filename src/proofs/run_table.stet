// Why a lookup in the table gives the codes that the bits have.
part of run_table

// What the table has for a head, if it calls the run short.
spec fn is_head_right(table: RunTable, head: Int, kind_count: Int, kind_order: Order) -> Bool {
  require 0 <= head < 1 << head_bits

  word = u64(head)
  rest = word >> table.kind_bits[head]
  table.kind_bits[head] == code_size(word, kind_order)
    and table.kinds[head] == code_value(word, kind_order)
    and table.kinds[head] < kind_count
    and code_size(rest, format.run_order) <= max_length_bits
    and table.run_bits[head] == table.kind_bits[head] + code_size(rest, format.run_order)
}

spec fn is_length_right(table: RunTable, code: Int) -> Bool {
  require 0 <= code < 1 << max_length_bits

  code_size(u64(code), format.run_order) > max_length_bits
    or table.lengths[code] == 1 + code_value(u64(code), format.run_order)
}

pub spec fn RunTable.is_for(self, kind_count: Int, kind_order: Order) -> Bool {
  opaque

  (every head in 0..1 << head_bits {
    @run_bits[head] == 0 or is_head_right(self, head, kind_count, kind_order)
  }) and every code in 0..1 << max_length_bits { is_length_right(self, code) }
}

// A word's own bytes have its codes.
proof fn bytes_match(word: u64, bytes: [u8], position: Int, order: Order) {
  require bytes == word.le_bytes(), 0 <= position <= max_run_bits
  claim if code_at(bytes, position, order).end <= 32 or code_size(word >> position, order) <= 16 {
    code_at(bytes, position, order).end == position + code_size(word >> position, order)
      and code_at(bytes, position, order).value == code_value(word >> position, order)
  }

  low_bits.load_matches(bytes, 0)
  prove bytes.load_le64(0) == word
  zeros_match(word >> position, bytes, position, 64 - position)
  if code_size(word >> position, order) <= 32 {
    code_matches(word >> position, bytes, position, 64 - position, order)
  }
}

pub proof fn RunTable.gives_codes(
  self,
  kind_count: Int,
  kind_order: Order,
  bits: u64,
  data: [u8],
  position: Int,
) {
  spec head = Int(bits & ((1 << head_bits) - 1))
  spec rest = (bits >> @kind_bits[head]) & ((1 << max_length_bits) - 1)
  spec kind = code_at(data, position, kind_order)
  spec length = code_at(data, kind.end, format.run_order)

  require @is_for(kind_count, kind_order), @run_bits[head] != 0
  require word_matches(bits, data, position, 0, max_run_bits)

  claim kind.value == @kinds[head] < kind_count
  claim length.value + 1 == @lengths[Int(rest)] and length.end == position + @run_bits[head]

  unfold @is_for(kind_count, kind_order)
  spec kind_bits = Int(@kind_bits[head])
  code_matches(u64(head), data, position, head_bits, kind_order)
  spec length_bits = @run_bits[head] - kind_bits
  code_matches(rest, data, kind.end, length_bits, format.run_order)
}
