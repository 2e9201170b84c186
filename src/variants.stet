// Reads and checks the last part of a pack that has sets. Each cell of a set has the tile that's
// *guessed* for its level, unless a *pick* gives it another. The picks stay in the pack's bits.

must not panic

import leb128
import cursor/low_bits { Reader }
import ./codes { Choices, Number, Order, data_of, read_index, read_number }
import ./damaged { Damaged }
import ./format
import ./level { Coordinate, Tile }
import ./meaning { PickList, guessed_tile, has_picks, nth_pick }
import ./tile_sets { Texture, TextureSide, TileSet, TileSets, max_listed }

// One tile everywhere, or the texture with this column and row of it at the level's top left.
pub type Guess = tile(Tile) | texture(left: u8, top: u8)

// A pack numbers a set's guesses: first its choices, and then the tiles that a texture begins with.
pub fn nth_guess(number: Size, choices: [Tile], set: TileSet) -> Guess {
  require number < choices.size + set.start_count()

  if number < choices.size { return :tile(choices[number]) }
  (start, width) = (number - choices.size, set.sides().width)
  :texture(u8(start % width), u8(start / width))
}

pub inline fn Guess.tile_at(self, set: TileSet, x: Coordinate, y: Coordinate) -> Tile {
  claim result == guessed_tile(self, set, x, y)

  match self {
    :tile(tile) => tile
    :texture(left, top) => set.tile_at(u32(x + left), u32(y + top))
  }
}

// One set's variants in one level.
pub data Picks {
  guess: Guess,
  count: Number = 0,
  gap_order: Order? = none,  // none if the picks skip no cells
  start: Size = 0,           // the bit where the first pick begins
  size: Int = 0,             // how many bits the pack spends on all this
}

pub spec fn Picks.list(self, choices: Choices) -> PickList {
  PickList { start: @start, gap_order: @gap_order, choices }
}

// One set's variants in every level.
pub type Picked {
  pub readonly set: TileSet,
  pub readonly bits: [u8],
  pub readonly choices: List<Tile>,  // the tiles that a pick can name
  lowest: Tile,
  by_level: Map<Int, Picks>,
} where choices.size <= max_listed
  claim every _, picks in @by_level { has_picks(@bits, picks.list(@choices.size), picks.count) }

pub fn Picked.in_level(self, number: Size) -> Picks {
  claim has_picks(@bits, result.list(@choices.size), result.count)

  @by_level.get(number) else Picks { guess: :tile(@lowest) }
}

pub data Variants { sets: TileSets = TileSets(), picked: List<Picked> = [] }
  where picked.size == sets.all.size

// `cells` has the area of each level.
pub fn read_variants(bits: [u8], cells: [Number]) -> Variants fails Damaged {
  var reader = low_bits.reader(bits)
  sets = read_sets(edit reader)
  var picked = List<Picked>()
  for set in sets.all { picked.push(read_picked(edit reader, bits, set, cells)) }
  if reader.remaining() >= 8 { fail :malformed }
  Variants { sets, picked }
}

fn read_sets(edit reader: Reader) -> TileSets fails Damaged {
  var sets = TileSets(), last_new = i32(-1)
  for _ in 0..=read_number(edit reader) {
    is_texture = read_index(edit reader, 2) == 1
    width = read_side(edit reader)
    height = if is_texture { read_side(edit reader) } else { 1 }
    if width * height > max_listed { fail :malformed }
    tiles = read_listing(edit reader, width * height, edit last_new)
    texture = if is_texture { Texture { width, height } } else { none }
    sets.add(tiles, texture) catch _ { fail :malformed }
  }

  sets
}

fn read_side(edit reader: Reader) -> TextureSide fails Damaged {
  TextureSide.of(read_number(edit reader) + 1) else fail :malformed
}

fn read_listing(edit reader: Reader, count: Size, edit last_new: Tile) -> List<Tile> fails Damaged {
  require count <= max_listed

  var tiles = List<Tile>(), different = List<Tile>()
  for at in 0..count {
    invariant different.size <= at

    if read_index(edit reader, 2) == 1 {
      tiles.push(different[read_index(edit reader, different.size)])
      continue
    }

    step = leb128.from_zigzag(u64(read_number(edit reader)))
    last_new = i32.of(i128(step) + last_new + 1) else fail :malformed
    if different.has(last_new) { fail :malformed }
    different.push(last_new)
    tiles.push(last_new)
  }

  tiles
}

fn read_picked(edit reader: Reader, bits: [u8], set: TileSet, cells: [Number]) -> Picked
    fails Damaged {
  proved require data_of(reader) == bits
  claim data_of(reader) == bits

  level_count = read_number(edit reader)
  choices = if level_count > 0 { read_choices(edit reader, set) } else { [] }
  var by_level = Map<Int, Picks>(), next: Size = 0
  for _ in 0..level_count {
    invariant data_of(reader) == bits

    start = reader.position
    level = next + read_number(edit reader)
    if level >= cells.size { fail :malformed }
    picks = read_picks(edit reader, set, choices, cells[level])
    by_level[level] = Picks { ..picks, size: reader.position - start }
    next = level + 1
  }

  Picked { set, bits, choices, lowest: set.lowest(), by_level }
}

fn read_choices(edit reader: Reader, set: TileSet) -> List<Tile> fails Damaged {
  claim if succeeds { 2 <= result.size <= max_listed }

  has_all = read_index(edit reader, 2) == 1
  var choices = List<Tile>()
  for tile in set.different() {
    if has_all or read_index(edit reader, 2) == 1 { choices.push(tile) }
  }

  // With one choice a pick would take no bits, and a tiny pack could take days to check.
  if choices.size < 2 { fail :malformed }
  choices
}

fn read_picks(edit reader: Reader, set: TileSet, choices: [Tile], cells: Number) -> Picks
    fails Damaged {
  require choices.size <= max_listed
  spec bits = data_of(old reader)
  claim data_of(reader) == bits
  claim if succeeds { has_picks(bits, result.list(choices.size), result.count) }

  guess = nth_guess(read_index(edit reader, choices.size + set.start_count()), choices, set)
  spacing = read_number(edit reader)
  if spacing == format.no_picks { return Picks { guess } }
  gap_order = if spacing == format.no_gaps {
    none
  } else {
    some(Order.of(spacing - format.first_gap_order) else fail :malformed)
  }

  count = read_number(edit reader, format.pick_count_order) + 1
  if count > cells { fail :malformed }
  start = reader.position
  var next: Number = 0
  spec list = PickList { start, gap_order, choices: choices.size }
  for done in 0..count {
    invariant data_of(reader) == bits and has_picks(bits, list, done)
    invariant reader.position == nth_pick(bits, list, done - 1).end

    place = next + read_gap(edit reader, gap_order)
    if place >= cells { fail :malformed }
    _ = read_index(edit reader, choices.size)
    next = place + 1
  }

  Picks { guess, count, gap_order, start }
}

// Returns how many of the set's cells come between the last pick and this one.
pub inline fn read_gap(edit reader: Reader, gap_order: Order?) -> Number fails Damaged {
  if gap_order is some(order) { read_number(edit reader, order) } else { 0 }
}
