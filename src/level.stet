// A level, as a game holds it in memory.

pub const max_side = 1 << 24

pub type Tile = i32
pub type Side = Int where 1 <= it <= max_side
pub type Coordinate = Int where 0 <= it < max_side

// The tiles are stored row by row, from the top left.
pub data Level { name: Text, width: Side, height: Side, tiles: List<Tile> }
  where tiles.size == width * height
