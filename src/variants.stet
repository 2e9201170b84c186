// Reads the last part of a pack that has sets.

must not panic

import leb128
import cursor/low_bits { Reader }
import ./codes { read_index, read_number }
import ./damaged { Damaged }
import ./level { Tile }
import ./tile_sets { Texture, TextureSide, TileSets, max_listed }

pub fn read_variants(bits: [u8]) -> TileSets fails Damaged {
  var reader = low_bits.reader(bits)
  sets = read_sets(edit reader)
  if reader.remaining() >= 8 { fail :malformed }
  sets
}

fn read_sets(edit reader: Reader) -> TileSets fails Damaged {
  var sets = TileSets(), last_new = i32(-1)
  for _ in 0..=read_number(edit reader) {
    is_texture = read_index(edit reader, 2) == 1
    width = read_side(edit reader)
    height = if is_texture { read_side(edit reader) } else { 1 }
    if width * height > max_listed { fail :malformed }
    tiles = read_listing(edit reader, width * height, edit last_new)
    texture = if is_texture { Texture { width, height } } else { none }
    sets.add(tiles, texture) catch _ { fail :malformed }
  }

  sets
}

fn read_side(edit reader: Reader) -> TextureSide fails Damaged {
  TextureSide.of(read_number(edit reader) + 1) else fail :malformed
}

fn read_listing(edit reader: Reader, count: Size, edit last_new: Tile) -> List<Tile> fails Damaged {
  require count <= max_listed

  var tiles = List<Tile>(), different = List<Tile>()
  for at in 0..count {
    invariant different.size <= at

    if read_index(edit reader, 2) == 1 {
      tiles.push(different[read_index(edit reader, different.size)])
      continue
    }

    step = leb128.from_zigzag(u64(read_number(edit reader)))
    last_new = i32.of(i128(step) + last_new + 1) else fail :malformed
    if different.has(last_new) { fail :malformed }
    different.push(last_new)
    tiles.push(last_new)
  }

  tiles
}
