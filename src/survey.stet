// Reads the levels once, and keeps what doesn't depend on how the tiles are grouped. The search
// tries thousands of groupings, and levels repeat themselves, so it counts *windows*, the distinct
// 3 by 3 blocks of tiles, in place of cells.
import ./level { Level, Side, Tile }
import ./pattern { outside }
import ./window_table { WindowTable }

// A tile's position in the palette. `outside` is never one.
pub type TileId = u16
pub const max_tiles = Int(outside)

// A block of tiles in reading order, and how many cells are at the center of one like it.
pub data Window { tiles: [TileId; 9], cells: Size, id: u32 }

// A level with each cell replaced by the id of its window.
pub data SurveyedLevel { name: Text, width: Side, height: Side, windows: List<u32> }

pub data Survey {
  palette: List<Tile>,             // every tile that's used, in rising order
  windows_of: List<List<Window>>,  // by the tile at their center
  window_count: Size,
  levels: List<SurveyedLevel>,
}

pub type TooManyTiles {}

pub TooManyTiles is Shown {
  fn text(self) -> LogLine { "the levels use more than {max_tiles} different tiles" }
}

pub fn Survey.of(levels: [Level]) -> Survey fails TooManyTiles {
  palette = find_palette(levels)
  var ids = TileIds(palette), found = WindowTable()
  surveyed = levels.map(level => survey_level(level, edit ids, edit found))

  var counts = List<Size>.filled(palette.size, 0)
  for block in found.blocks { counts[block.tile()] += 1 }
  var windows_of = List.filled(palette.size, List<Window>())
  for tile, edit windows in windows_of { windows.reserve_exact(counts[tile]) }
  for id, block in found.blocks {
    windows_of[block.tile()].push(Window { tiles: block.tiles(), cells: block.cells, id: u32(id) })
  }

  Survey { palette, windows_of, window_count: found.blocks.size, levels: surveyed }
}

// Tiles are usually small numbers, so a table by their low bits saves nearly every hash.
const recent_count = 4096

inline fn recent_place(tile: Tile) -> Int { Int(tile) & (recent_count - 1) }

fn find_palette(levels: [Level]) -> List<Tile> fails TooManyTiles {
  var used = Set<Tile>(), recent = List<Tile?>.filled(recent_count, none)
  for level in levels {
    for tile in level.tiles {
      if recent[recent_place(tile)] == tile { continue }
      recent[recent_place(tile)] = tile
      used.add(tile)
    }
  }

  if used.size > max_tiles { fail TooManyTiles {} }
  used.keys().sorted()
}

// Each entry of `recent` is some tile and its id.
data TileIds { all: Map<Tile, TileId>, recent: List<(Tile, TileId)> }

fn TileIds.new(palette: [Tile]) -> TileIds {
  var all = Map<Tile, TileId>()
  for id, tile in palette { all[tile] = u16(id) }
  TileIds { all, recent: List.filled(recent_count, (palette.first() else 0, u16(0))) }
}

fn TileIds.translate(edit self, tiles: [Tile], edit ids: [TileId]) {
  require ids.size == tiles.size

  for x, tile in tiles {
    edit recent = @recent[recent_place(tile)]
    if recent.0 != tile {
      recent = (tile, @all.get(tile) else panic("the palette has every tile"))
    }

    ids[x] = recent.1
  }
}

fn survey_level(level: Level, edit ids: TileIds, edit found: WindowTable) -> SurveyedLevel {
  // A frame of `outside` gives every cell eight neighbors.
  width = level.width
  var above = List.filled(width + 2, outside), row = copy above, below = copy above
  var windows = List.filled(level.tiles.size, u32(0))
  ids.translate(level.tiles[..width], edit below[1..=width])
  for y in 0..level.height {
    swap(edit above, edit row)
    swap(edit row, edit below)
    if y + 1 == level.height {
      below.fill(outside)
    } else {
      ids.translate(level.tiles.chunk(y + 1, width), edit below[1..=width])
    }

    found.add_row(above, row, below, edit windows.chunk(y, width))
  }

  SurveyedLevel { name: level.name, width, height: level.height, windows }
}
