// Helpers that several modules' tests share.
import crc
import leb128
import random
import cursor/low_bits { Writer }
import ./census { Census }
import ./codes { bits_written, put_index, put_number }
import ./grouping { Grouping }
import ./level { Level, Side }
import ./pack { Pack }
import ./pattern { Kind }
import ./survey { TileId }
import ./tile_sets { Texture, TileSets }
import ./unpack { spare_size, unpack }

// Turns digits into bits, in the order that they're written. Spaces are only for the reader.
pub fn bits(digits: Str) -> List<u8> {
  var bytes = List<u8>()
  for at, digit in digits.replace(" ", "").bytes {
    if at % 8 == 0 { bytes.push(0) }
    if digit == '1' { bytes[at / 8] |= u8(1) << (at % 8) }
  }

  bytes
}

pub fn with_checksum(bytes: [u8]) -> List<u8> { concat([bytes, crc.crc32(0, bytes).le_bytes()]) }

// Builds a pack from the digits of a short front and of a body.
pub fn pack_of(front: Str, body: Str) -> List<u8> {
  with_checksum(concat(["TMU1", [u8(bits(front).size)], bits(front), bits(body)]))
}

// The same, with the digits of its variants.
pub fn pack_with_sets(front: Str, body: Str, variants: Str) -> List<u8> {
  with_checksum(concat(["TMU2", [u8(bits(front).size)], bits(front), bits(body), bits(variants)]))
}

pub data Label { name: Text, width: Side = 1, height: Side = 1 }

// Builds a pack as another program might, with any names and sizes. Each level is one run of zeros.
pub fn flat_pack(labels: [Label]) -> List<u8> {
  var front = Writer.new(), body = Writer.new()
  for number in [1, 0, 1, 0, 0, 0, labels.size] { put_number(edit front, number) }
  for label in labels {
    start = bits_written(body)
    put_number(edit body, 0)
    put_number(edit body, label.width * label.height - 1, 2)
    put_number(edit body, 0)
    put_number(edit front, label.name.size, 3)
    for byte in label.name.bytes { put_index(edit front, byte, 256) }
    put_number(edit front, label.width - 1, 5)
    put_number(edit front, label.height - 1, 5)
    put_number(edit front, bits_written(body) - start, 12)
  }

  var packed = copy "TMU1".bytes
  front_bytes = front.finish()
  leb128.put(edit packed, u64(front_bytes.size))
  with_checksum(concat([packed, front_bytes, body.finish()]))
}

// Unpacks every level as a game might, into arrays that hold leftovers.
pub fn unpack_all(packed: [u8]) -> List<Level> {
  pack = Pack.open(packed)
  pack.levels.map(entry => {
    var tiles = List.filled(entry.width * entry.height, i32(12345))
    var spare = List.filled(spare_size(entry.width), u16(12345))
    _ = unpack(pack, entry, edit tiles, edit spare)
    Level { name: entry.name, width: entry.width, height: entry.height, tiles }
  })
}

// A small level whose few tiles repeat, so that the same patterns come up again and again.
pub data Doodle { width: DoodleSide, height: DoodleSide, first: DoodleTile, rest: List<DoodleTile> }
pub type DoodleSide = Int where 1 <= it <= 20
pub type DoodleTile = Int where 0 <= it < 6
pub const doodle_tiles = [i32(0), 1, 2, -1, 2147483647, -2147483648]

pub fn levels_of(doodles: [Doodle]) -> List<Level> {
  var levels = List<Level>()
  for number, doodle in doodles.first_items(4) {
    motif = [doodle.first] + doodle.rest
    tiles = List.filled_by(doodle.width * doodle.height, at => doodle_tiles[motif[at % motif.size]])
    levels.push(Level { name: "level {number}", width: doodle.width, height: doodle.height, tiles })
  }

  levels
}

// Any grouping of a palette of doodle tiles.
pub fn grouping_of(choices: [DoodleTile; 6], tile_count: Size) -> Grouping {
  Grouping { kinds: List.filled_by(tile_count, tile => u16(choices[tile] % tile_count)) }
}

// Returns the grouping with some tiles in another kind.
pub fn with_moved(grouping: Grouping, tiles: [TileId], into: Kind) -> Grouping {
  var kinds = grouping.kinds
  for tile in tiles { kinds[tile] = into }
  Grouping { kinds }
}

// Small levels of blocks, each with a left edge, and stray tiles. Patterns repeat, often with
// different tiles, so that there are ties, exact rules and exceptions.
pub fn scribbles(edit rng: random.Rng) -> List<Level> {
  (tile_count, noise) = (2 + rng.below(12), 2 + rng.below(40))
  List.filled_by(1 + rng.below(3), number => {
    (width, height) = (1 + rng.below(24), 1 + rng.below(16))
    var tiles = List.filled(width * height, i32(0))
    for _ in 0..rng.below(20) {
      (tile, left, top) = (rng.below(tile_count), rng.below(width), rng.below(height))
      right = min(left + 1 + rng.below(6), width)
      for y in top..min(top + 1 + rng.below(8), height) {
        tiles[y * width + left..y * width + right].fill(i32(tile))
        tiles[y * width + left] = i32((tile + 1) % tile_count)
      }
    }

    for edit tile in tiles {
      if rng.below(noise) == 0 { tile = i32(rng.below(tile_count)) }
    }

    Level { name: "level {number}", width, height, tiles }
  })
}

// Puts most of the scribbles' tiles in sets, along with some that no level uses.
pub fn scribbled_sets(edit rng: random.Rng) -> TileSets {
  var sets = TileSets(), tiles = List.filled_by(16, at => i32(at - 2))
  rng.shuffle(edit tiles)
  while tiles.size >= 6 {
    var listed = tiles.split_off(tiles.size - 2 - rng.below(4)), texture: Texture? = none
    if rng.below(2) == 0 {
      sides = Texture { width: 1 + rng.below(3), height: listed.size + rng.below(2) }
      while listed.size < sides.width * sides.height { listed.push(listed[rng.below(listed.size)]) }
      texture = sides
    }

    sets.add(listed, texture) catch _ { panic("the sets are apart") }
  }

  sets
}

// Changes each tile that's in a set.
pub fn with_set_tiles(levels: [Level], sets: TileSets, choose: fn([i32]) -> i32) -> List<Level> {
  var changed = copy levels
  for edit level in changed {
    for edit tile in level.tiles {
      if sets.all.first_where(set => set.tiles.has(tile)) is some(set) { tile = choose(set.tiles) }
    }
  }

  changed
}

// Every pair of kinds that touch.
pub fn touching(census: Census) -> List<(Kind, Kind)> {
  var pairs = List<(Kind, Kind)>()
  for kind, places in census.borders.places {
    for other, _ in places {
      if kind < other { pairs.push((u16(kind), other)) }
    }
  }

  pairs
}
