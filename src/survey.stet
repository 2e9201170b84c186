// Reads the levels once, and keeps what doesn't depend on how the tiles are grouped. The search
// tries thousands of groupings, and levels repeat themselves, so it counts *windows*, the distinct
// 3 by 3 blocks of tiles, in place of cells.
import ./level { Level, Side, Tile }
import ./pattern { center, outside }

// A tile's position in the palette. `outside` is never one.
pub type TileId = u16
pub const max_tiles = Int(outside)

// A block of tiles in reading order, and how many cells are at the center of one like it.
pub data Window { tiles: [TileId; 9], cells: Size, id: u32 }

// A level with each cell replaced by the id of its window.
pub data SurveyedLevel { name: Text, width: Side, height: Side, windows: List<u32> }

pub data Survey {
  palette: List<Tile>,             // every tile that's used, in rising order
  windows_of: List<List<Window>>,  // by the tile at their center
  window_count: Size,
  levels: List<SurveyedLevel>,
}

pub type TooManyTiles {}

pub TooManyTiles is Shown {
  fn text(self) -> LogLine { "the levels use more than {max_tiles} different tiles" }
}

pub fn Survey.of(levels: [Level]) -> Survey fails TooManyTiles {
  var used = Set<Tile>()
  for level in levels { used.extend(level.tiles) }
  if used.size > max_tiles { fail TooManyTiles {} }

  palette = used.keys().sorted()
  var ids = Map<Tile, TileId>()
  for id, tile in palette { ids[tile] = u16(id) }

  var found = Map<[TileId; 9], Window>()
  surveyed = levels.map(level => survey_level(level, ids, edit found))

  var windows_of = List.filled(palette.size, List<Window>())
  for tiles, window in found { windows_of[tiles[center]].push(window) }
  Survey { palette, windows_of, window_count: found.size, levels: surveyed }
}

fn survey_level(
  level: Level,
  ids: Map<Tile, TileId>,
  edit found: Map<[TileId; 9], Window>,
) -> SurveyedLevel {
  // A frame of `outside` gives every cell eight neighbors.
  stride = level.width + 2
  var framed = List.filled(stride * (level.height + 2), outside)
  for y in 0..level.height {
    for x, tile in level.tiles.chunk(y, level.width) {
      framed[(y + 1) * stride + x + 1] = ids.get(tile) else panic("the palette has every tile")
    }
  }

  var windows = List<u32>()
  for y in 0..level.height {
    for x in 0..level.width {
      var tiles = [outside; 9]
      for place in 0..9 {
        tiles[place] = framed[(y + place / 3) * stride + x + place % 3]
      }

      edit window = found.get_or_insert(tiles, Window { tiles, cells: 0, id: u32(found.size) })
      window.cells += 1
      windows.push(window.id)
    }
  }

  SurveyedLevel { name: level.name, width: level.width, height: level.height, windows }
}
