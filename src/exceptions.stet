// Reads a level's exceptions, and writes them over what the rules have painted.

must not panic

part proofs/exceptions

import cursor/low_bits { Reader, low_mask, word_matches }
import ./codes {
  Choices, Number, Order, code_at, code_matches, code_size, code_value, data_of, has_code_at,
  index_at, index_bits, read_number,
}
import ./damaged { Damaged }
import ./format
import ./level { Tile, max_side }
import ./meaning { Exceptions, exceptions_at, has_exceptions, nth_exception, with_exceptions }
import ./pack { Pack }
import ./rule_table { read_tile }

// One load has the bits of two exceptions of this size.
const short_bits = 28

// How far a level's exceptions have been read.
pub type Progress {
  cells: Number,
  gap_order: Order,
  pub readonly left: Number,
  next: Number,  // the cell after the last exception
}

// Reads how many exceptions there are, in a level of so many cells.
pub inline fn Progress.start(pack: Pack, edit reader: Reader, cells: Number) -> Progress
    fails Damaged {
  proved require data_of(reader) == pack.body
  spec list = exceptions_at(pack, old reader.position, cells)
  claim data_of(reader) == pack.body
  claim succeeds == has_code_at(pack.body, old reader.position, 0)
  claim if succeeds {
    result.left == list.count and result.is_at(reader.position, pack, list)
  }

  count = read_number(edit reader)
  Progress { cells, gap_order: format.exception_gap_order(cells, count), left: count, next: 0 }
}

// Returns the next exception's cell and tile.
pub inline fn Progress.read_next(
  edit self,
  pack: Pack,
  list: ProofOnly<Exceptions>,
  edit reader: Reader,
) -> (Size, Tile) fails Damaged {
  require @left > 0
  proved require data_of(reader) == pack.body, @is_at(reader.position, pack, list)
  spec exception = nth_exception(pack, list, list.count - old @left)
  claim data_of(reader) == pack.body
  claim if succeeds {
    @left == old @left - 1
      and @is_at(reader.position, pack, list)
      and result.0 == exception.cell
      and result.0 < list.cells
      and pack.palette.get(exception.index) == result.1
  } else {
    not has_exceptions(pack, list, list.count)
  }

  proof next_exception(pack, list, list.count - @left)
  at = @next + read_number(edit reader, @gap_order)
  if at >= @cells { fail :malformed }
  tile = read_tile(edit reader, pack.palette)
  @pass(at)
  (at, tile)
}

inline fn Progress.pass(edit self, cell: Size) {
  require @left > 0, cell < @cells

  (@left, @next) = (@left - 1, cell + 1)
}

// Returns how many there were. `reader` is over the pack's body.
pub simd fn place_exceptions(pack: Pack, edit reader: Reader, edit tiles: [Tile]) -> Int
    fails Damaged {
  require tiles.size <= max_side * max_side
  proved require data_of(reader) == pack.body
  spec list = exceptions_at(pack, old reader.position, tiles.size)
  claim succeeds
    == (has_code_at(pack.body, old reader.position, 0) and has_exceptions(pack, list, list.count))
  claim if succeeds {
    tiles == with_exceptions(old tiles, pack, list, list.count)
      and result == list.count
      and reader.position == nth_exception(pack, list, list.count - 1).end
  }

  var progress = Progress.start(pack, edit reader, tiles.size)
  count = progress.left
  while progress.left > 0 {
    invariant data_of(reader) == pack.body

    // Just the exceptions that have been read are in place.
    invariant tiles == with_exceptions(old tiles, pack, list, list.count - progress.left)

    end = place_short(
      pack,
      proof_only(list),
      proof_only(old tiles),
      reader.position,
      edit progress,
      edit tiles,
    )
    reader.skip(end - reader.position) catch _ { fail :malformed }
    if progress.left == 0 { break }

    (at, tile) = progress.read_next(pack, proof_only(list), edit reader)
    tiles[at] = tile
  }

  count
}

// Does the work of `read_next` faster, for two exceptions at a time. It stops before a long one, or
// near the end of them or of the pack, and returns the bit that it's at.
inline fn place_short(
  pack: Pack,
  list: ProofOnly<Exceptions>,
  ruled: ProofOnly<List<Tile>>,
  start: Int,
  edit progress: Progress,
  edit tiles: [Tile],
) -> Int fails Damaged {
  require start >= 0, tiles.size <= max_side * max_side
  proved require list.cells == tiles.size, progress.is_at(start, pack, list)
  proved require tiles == with_exceptions(ruled, pack, list, list.count - progress.left)
  claim progress.left <= old progress.left
  claim if succeeds {
    result >= start
      and progress.is_at(result, pack, list)
      and tiles == with_exceptions(ruled, pack, list, list.count - progress.left)
  } else {
    not has_exceptions(pack, list, list.count)
  }

  (body, palette, gap_order) = (pack.body, pack.palette[..], progress.gap_order)
  tile_bits = index_bits(palette.size)
  fewest_bits = 1 + gap_order + tile_bits
  var position = start
  while progress.left >= 2 and position >> 3 <= body.size - 8 {
    invariant tiles == with_exceptions(ruled, pack, list, list.count - progress.left)

    var word = body.load_le64(position >> 3) >> (position & 7)
    proof low_bits.shifted_load_matches(body, position)
    for done in 0..2 {
      spec valid = 57 - done * short_bits

      invariant progress.is_at(position, pack, list) and progress.left >= 2 - done
      invariant word_matches(word, body, position, 0, valid) and position + valid <= 8 * body.size

      zeros = word.trailing_zeros()
      size = 2 * zeros + fewest_bits
      if size > short_bits { return position }

      bits = zeros + gap_order
      rest = word >> (zeros + 1)
      at = progress.next + Int(rest & ((u64(1) << bits) - 1)) + (1 << bits) - (1 << gap_order)
      index = Int((rest >> bits) & ((u64(1) << tile_bits) - 1))
      proof {
        short_exception(word, body, position, valid, gap_order, palette.size)
        next_exception(pack, list, list.count - progress.left)
      }

      if at >= tiles.size or index >= palette.size { fail :malformed }
      tiles[at] = palette[index]
      progress.pass(at)
      word >>= size
      position += size
    }
  }

  position
}

// Checks the exceptions of a level of so many cells, without placing them.
pub fn skip_exceptions(pack: Pack, edit reader: Reader, cells: Number) fails Damaged {
  proved require data_of(reader) == pack.body
  spec list = exceptions_at(pack, old reader.position, cells)
  claim succeeds
    == (has_code_at(pack.body, old reader.position, 0) and has_exceptions(pack, list, list.count))
  claim if succeeds {
    reader.position == nth_exception(pack, list, list.count - 1).end
  }

  var progress = Progress.start(pack, edit reader, cells)
  while progress.left > 0 { _ = progress.read_next(pack, proof_only(list), edit reader) }
}
