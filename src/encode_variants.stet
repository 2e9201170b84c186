// Adds the sets to a finished pack.
import crc
import leb128
import cursor/low_bits { Writer }
import ./codes { put_index, put_number }
import ./format
import ./level { Tile }
import ./tile_sets { TileSets }

pub fn add_variants(plain: [u8], sets: TileSets) -> List<u8> {
  require not sets.all.is_empty()

  var writer = Writer.new()
  put_sets(edit writer, sets)

  front_and_body = plain[format.magic.size..plain.size - 4]
  var packed = concat([format.magic_with_sets, front_and_body, writer.finish()])
  packed.put_le32(crc.crc32(0, packed))
  packed
}

fn put_sets(edit writer: Writer, sets: TileSets) {
  put_number(edit writer, sets.all.size - 1)
  var last_new = i32(-1)
  for set in sets.all {
    put_index(edit writer, Int(set.texture is not none), 2)
    if set.texture is some(sides) {
      put_number(edit writer, sides.width - 1)
      put_number(edit writer, sides.height - 1)
    } else {
      put_number(edit writer, set.tiles.size - 1)
    }

    put_listing(edit writer, set.tiles, edit last_new)
  }
}

fn put_listing(edit writer: Writer, tiles: [Tile], edit last_new: Tile) {
  var different = List<Tile>()
  for tile in tiles {
    put_index(edit writer, Int(different.has(tile)), 2)
    if different.find(tile) is some(index) {
      put_index(edit writer, index, different.size)
    } else {
      put_number(edit writer, Int(leb128.zigzag(Int(tile) - last_new - 1)))
      different.push(tile)
      last_new = tile
    }
  }
}
