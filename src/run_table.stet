// Decodes a short run by lookups. Where a run begins depends on the one before it, so the tables
// are kept small enough to stay in the fastest cache.

must not panic

part proofs/run_table

import cursor/low_bits { low_mask, word_matches }
import ./codes { Order, code_at, code_matches, code_size, code_value, read_number, zeros_match }
import ./format

// A run's *head* has room for its kind, and for the zeros and the one that begin its length.
pub const head_bits = 11

// A run is *short* if it has a head and its codes fit in these.
pub const max_run_bits = 14
pub const max_length_bits = 7
const longest_short_run = 28

type RunBits = u8 where it <= max_run_bits
type ShortLength = u8 where it <= longest_short_run

pub data RunTable {
  // By the head. `run_bits` is 0 if the run isn't short, or breaks the format.
  run_bits: [RunBits; 1 << head_bits] = [0; 1 << head_bits],
  kind_bits: [RunBits; 1 << head_bits] = [0; 1 << head_bits],
  kinds: [u16; 1 << head_bits] = [0; 1 << head_bits],

  // By the bits that follow the kind.
  lengths: [ShortLength; 1 << max_length_bits] = [0; 1 << max_length_bits],
}

pub fn RunTable.new(kind_count: u16, kind_order: Order) -> RunTable {
  claim result.is_for(kind_count, kind_order)

  var table = RunTable {}
  for head in 0..1 << head_bits {
    invariant every any_head in 0..1 << head_bits {
      table.run_bits[any_head] == 0 or is_head_right(table, any_head, kind_count, kind_order)
    }

    bytes = u64(head).le_bytes()
    var reader = low_bits.reader(bytes)
    kind = read_number(edit reader, kind_order) catch _ { continue }
    kind_bits = reader.position
    _ = read_number(edit reader, format.run_order) catch _ { continue }
    is_short = kind_bits <= reader.position <= min(max_run_bits, kind_bits + max_length_bits)
    if is_short and kind < kind_count {
      proof bytes_match(u64(head), bytes, 0, kind_order)
      proof bytes_match(u64(head), bytes, kind_bits, format.run_order)
      table.run_bits[head] = u8(reader.position)
      table.kind_bits[head] = u8(kind_bits)
      table.kinds[head] = u16(kind)
    }
  }

  for code in 0..1 << max_length_bits {
    invariant every earlier in 0..code { is_length_right(table, earlier) }

    bytes = u64(code).le_bytes()
    proof bytes_match(u64(code), bytes, 0, format.run_order)
    var reader = low_bits.reader(bytes)
    length = 1 + (read_number(edit reader, format.run_order) catch _ { continue })
    if length <= longest_short_run { table.lengths[code] = u8(length) }
  }

  table
}
