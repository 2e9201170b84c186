// Writes a level's exceptions over what the rules have painted.

must not panic

import cursor/low_bits { Reader }
import ./codes { Number, Order, index_bits, read_number }
import ./damaged { Damaged }
import ./format
import ./level { Tile, max_side }
import ./pack { Pack }
import ./rule_table { read_tile }

// One load has the bits of two exceptions of this size.
const short_bits = 28

data Progress { left: Number, next: Number }  // `next` is the cell after the last exception

// Returns how many there were. `reader` is over the pack's body.
pub simd fn place_exceptions(pack: Pack, edit reader: Reader, edit tiles: [Tile]) -> Int
    fails Damaged {
  require tiles.size <= max_side * max_side

  count = read_number(edit reader)
  gap_order = format.exception_gap_order(tiles.size, count)
  var progress = Progress { left: count, next: 0 }
  while progress.left > 0 {
    end = place_short(pack, reader.position, gap_order, edit progress, edit tiles)
    reader.skip(end - reader.position) catch _ { fail :malformed }
    if progress.left == 0 { break }

    at = progress.next + read_number(edit reader, gap_order)
    if at >= tiles.size { fail :malformed }
    tiles[at] = read_tile(edit reader, pack.palette)
    progress = Progress { left: progress.left - 1, next: at + 1 }
  }

  count
}

// Stops before a long exception, or near the end of them or of the pack. Returns the bit it's at.
inline fn place_short(
  pack: Pack,
  start: Int,
  gap_order: Order,
  edit progress: Progress,
  edit tiles: [Tile],
) -> Int fails Damaged {
  require start >= 0, tiles.size <= max_side * max_side
  claim progress.left <= old progress.left
  claim if succeeds { result >= start }

  (body, palette) = (pack.body, pack.palette[..])
  tile_bits = index_bits(palette.size)
  fewest_bits = 1 + gap_order + tile_bits
  var position = start
  while progress.left >= 2 and position >> 3 <= body.size - 8 {
    var word = body.load_le64(position >> 3) >> (position & 7)
    for _ in 0..2 {
      zeros = word.trailing_zeros()
      size = 2 * zeros + fewest_bits
      if size > short_bits { return position }

      bits = zeros + gap_order
      rest = word >> (zeros + 1)
      at = progress.next + Int(rest & ((u64(1) << bits) - 1)) + (1 << bits) - (1 << gap_order)
      index = Int((rest >> bits) & ((u64(1) << tile_bits) - 1))
      if at >= tiles.size or index >= palette.size { fail :malformed }
      tiles[at] = palette[index]
      progress = Progress { left: progress.left - 1, next: at + 1 }
      word >>= size
      position += size
    }
  }

  position
}
