// Which terrain kind each tile belongs to.
import ./pattern { Kind, Pattern, outside }
import ./survey { TileId, Window }

// There are as many kind numbers as tiles, but a merge leaves one of them unused.
pub data Grouping { kinds: List<Kind> }

// Gives every tile a kind of its own.
pub fn Grouping.apart(tile_count: Size) -> Grouping {
  Grouping { kinds: List.filled_by(tile_count, tile => u16(tile)) }
}

// Returns this grouping with the given tiles in another kind.
pub fn Grouping.with_moved(self, tiles: [TileId], into: Kind) -> Grouping {
  var kinds = @kinds
  for tile in tiles { kinds[tile] = into }
  Grouping { kinds }
}

// Returns the tiles of each kind number, in rising order.
pub fn Grouping.members(self) -> List<List<TileId>> {
  var members = List.filled(@kinds.size, List<TileId>())
  for tile, kind in @kinds { members[kind].push(u16(tile)) }
  members
}

pub inline fn Grouping.kind_of(self, tile: TileId) -> Kind {
  if tile == outside { outside } else { @kinds[tile] }
}

pub inline fn Grouping.pattern_of(self, window: Window) -> Pattern {
  var pattern = [outside; 9]
  for place in 0..9 { pattern[place] = @kind_of(window.tiles[place]) }
  pattern
}

test "moving tiles changes their kind wherever they appear" {
  grouping = Grouping.apart(4).with_moved([0, 3], 2)
  window = Window { tiles: [outside, 0, 1, outside, 2, 3, outside, 1, 0], cells: 1, id: 0 }
  expect grouping.members() == [[], [1], [0, 2, 3], []]
  expect grouping.pattern_of(window) == [outside, 2, 1, outside, 2, 2, outside, 1, 2]
}
