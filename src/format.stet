// What the writer and the reader of a pack have to agree on. FORMAT.md describes the whole.

must not panic

import ./codes { Number, Order }

pub const magic = "TMU1"
pub const magic_with_sets = "TMU2"

pub fn has_magic(bytes: [u8]) -> Bool {
  bytes.starts_with(magic) or bytes.starts_with(magic_with_sets)
}

// The orders of the numbers' codes.
pub const shape_gap_order = 1
pub const name_order = 3
pub const side_order = 5
pub const level_bits_order = 12
pub const run_order = 2
pub const pick_count_order = 6

// The values of a *spacing*, which says how a set's picks are stored in a level.
pub const no_picks = 0
pub const no_gaps = 1
pub const first_gap_order = 2

// Suits the average gap between a level's exceptions.
pub fn exception_gap_order(cells: Number, exceptions: Number) -> Order {
  if exceptions == 0 { 0 } else { max((cells / exceptions).bit_width() - 1, 0) }
}
