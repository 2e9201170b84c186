// The sets of tiles that the user has named as variants of one ground.

must not panic

import ./level { Level, Tile }

pub const max_listed = 64
pub const max_sets = 256

pub type TextureSide = Int where 1 <= it <= max_listed
pub type SetNumber = Int where 0 <= it < max_sets

pub data Texture { width: TextureSide, height: TextureSide }

pub inline fn Texture.place_of(self, x: u32, y: u32) -> Size {
  claim result < @width * @height

  Int(y % u32(@height)) * @width + Int(x % u32(@width))
}

// The tiles are as they were listed. With no texture, they appear in any order.
pub data TileSet { tiles: List<Tile>, texture: Texture? = none }
  where 2 <= tiles.size <= max_listed
    and if texture is some(sides) { tiles.size == sides.width * sides.height }

pub fn TileSet.lowest(self) -> Tile {
  claim @tiles.has(result) and every tile in @tiles { result <= tile }

  var lowest = @tiles[0]
  for tile in @tiles { lowest = min(lowest, tile) }
  lowest
}

// Each tile once, in the order that they're first listed.
pub fn TileSet.different(self) -> List<Tile> {
  claim result.size <= @tiles.size

  var different = List<Tile>()
  for tile in @tiles { different.push_unique(tile) }
  different
}

// The listed tile at some place, if the listing is repeated from the top left.
pub inline fn TileSet.tile_at(self, x: u32, y: u32) -> Tile { @tiles[@sides().place_of(x, y)] }

// A set that isn't a texture is listed as one row.
pub inline fn TileSet.sides(self) -> Texture {
  @texture else Texture { width: @tiles.size, height: 1 }
}

// How many tiles a texture may begin with.
pub fn TileSet.start_count(self) -> Size {
  if @texture is none { 0 } else { @tiles.size }
}

pub type BadSet =
  | too_few_tiles
  | too_many_tiles
  | wrong_count(found: Int, expected: Int)
  | listed_twice(Tile)
  | in_two_sets(Tile)
  | too_many_sets

pub BadSet is Shown {
  fn text(self) -> LogLine {
    match self {
      :too_few_tiles => "a set needs at least two different tiles"
      :too_many_tiles => "a set can't list more than {max_listed} tiles"
      :wrong_count(found, expected) => "expected {expected} tiles, but found {found}"
      :listed_twice(tile) => "tile {tile} is listed twice, which only a texture may do"
      :in_two_sets(tile) => "tile {tile} is already in another set"
      :too_many_sets => "there can't be more than {max_sets} sets"
    }
  }
}

pub type TileSets { pub readonly all: List<TileSet> = [], numbers: Map<Tile, SetNumber> = Map() }
  where all.size <= max_sets
  // A tile's number is that of the set that lists it, so no tile is in two.
  claim every tile, number in @numbers { number < @all.size and @all[number].tiles.has(tile) }
  claim every number, set in @all {
    every tile in set.tiles { @numbers.get(tile) == number }
  }

pub fn TileSets.new() -> TileSets { TileSets {} }

spec fn TileSets.may_add(self, tiles: [Tile], texture: Texture?) -> Bool {
  @all.size < 256
    and tiles.size <= 64
    and (any tile in tiles { tile != tiles[0] })
    and (every set in @all {
      every tile in tiles { not set.tiles.has(tile) }
    })
    and if texture is some(sides) {
      tiles.size == sides.width * sides.height
    } else {
      every at, tile in tiles { not tiles[..at].has(tile) }
    }
}

pub fn TileSets.add(edit self, tiles: [Tile], texture: Texture?) fails BadSet {
  claim succeeds == (old self).may_add(tiles, texture)
  claim if succeeds { @all == old @all + [TileSet { tiles, texture }] }

  number = SetNumber.of(@all.size) else fail :too_many_sets
  if tiles.size > max_listed { fail :too_many_tiles }
  if texture is some(sides) and tiles.size != sides.width * sides.height {
    fail :wrong_count(tiles.size, sides.width * sides.height)
  }

  if tiles.all(tile => tile == tiles[0]) { fail :too_few_tiles }
  for at, tile in tiles {
    if @numbers.has(tile) { fail :in_two_sets(tile) }
    if texture is none and tiles[..at].has(tile) { fail :listed_twice(tile) }
  }

  for tile in tiles { @numbers[tile] = number }
  @all.push(TileSet { tiles, texture })
}

// The set that a tile is in.
pub inline fn TileSets.number_of(self, tile: Tile) -> SetNumber? { @numbers.get(tile) }

// Whether `plain` is the lowest of the tile's set, or is the tile itself if that's in none.
pub spec fn TileSets.is_plain_of(self, plain: Tile, tile: Tile) -> Bool {
  (plain == tile or any set in @all { set.tiles.has(tile) }) and every set in @all {
    if set.tiles.has(tile) {
      set.tiles.has(plain) and every other in set.tiles { plain <= other }
    }
  }
}

pub fn TileSets.plain_tile(self, tile: Tile) -> Tile {
  claim @is_plain_of(result, tile)

  if @number_of(tile) is some(number) { @all[number].lowest() } else { tile }
}

// Whether two lists of levels have the same names and sizes.
pub spec fn are_alike(ours: [Level], theirs: [Level]) -> Bool {
  ours.size == theirs.size and every at, level in ours {
    level.name == theirs[at].name
      and level.width == theirs[at].width
      and level.height == theirs[at].height
  }
}

// Replaces each tile of a set by the set's lowest.
pub fn TileSets.plain_levels(self, levels: [Level]) -> List<Level> {
  claim are_alike(result, levels)
  claim every at, level in levels {
    every cell, tile in level.tiles { @is_plain_of(result[at].tiles[cell], tile) }
  }

  lowest = @all.map(set => set.lowest())
  levels.map(level => Level {
    name: level.name,
    width: level.width,
    height: level.height,
    tiles: level.tiles.map(tile => if @number_of(tile) is some(number) {
      lowest[number]
    } else {
      tile
    }),
  })
}

// Swapping tiles for others of their sets doesn't change the plain levels.
pub proof fn swaps_are_hidden(sets: TileSets, levels: [Level], swapped: [Level]) {
  require are_alike(levels, swapped)
  require every at, level in levels {
    every cell, tile in level.tiles {
      other = swapped[at].tiles[cell]
      tile == other or any set in sets.all { set.tiles.has(tile) and set.tiles.has(other) }
    }
  }

  claim sets.plain_levels(levels) == sets.plain_levels(swapped)
}
