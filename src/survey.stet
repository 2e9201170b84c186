// Reads the levels once, and keeps what doesn't depend on how the tiles are grouped. The search
// tries thousands of groupings, and levels repeat themselves, so it counts *windows*, the distinct
// 3 by 3 blocks of tiles, in place of cells.
part proofs/survey

import ./level { Level, Side, Tile }
import ./pattern { center, outside, west }
import ./window_table {
  Block, WindowTable, are_distinct, are_ids_of, blocks_along, cells_with, counts_more, extends,
  tiles_in,
}

// A tile's position in the palette. `outside` is never one.
pub type TileId = u16
pub const max_tiles = Int(outside)

// A block of tiles in reading order, and how many cells are at the center of one like it.
pub data Window { tiles: [TileId; 9], cells: Size, id: u32 }

// A level with each cell replaced by the id of its window.
pub data SurveyedLevel { name: Text, width: Side, height: Side, windows: List<u32> }

pub data Survey {
  palette: List<Tile>,               // every tile that's used, in rising order
  windows_of: List<List<Window>>,    // by the tile at their center
  windows: ProofOnly<List<Window>>,  // the same, by their ids
  window_count: Size,
  levels: List<SurveyedLevel>,
}

// A tile's position in a palette.
pub spec fn id_of(tile: Tile, palette: [Tile]) -> TileId {
  if palette.find(tile) is some(id) and id < outside { u16(id) } else { outside }
}

pub spec fn id_near(level: Level, palette: [Tile], x: Int, y: Int) -> TileId {
  cell = y * level.width + x
  is_inside = 0 <= x < level.width and 0 <= y < level.height
  if is_inside and level.tiles.get(cell) is some(tile) { id_of(tile, palette) } else { outside }
}

pub spec fn block_at(level: Level, palette: [Tile], x: Int, y: Int) -> [TileId; 9] {
  opaque

  [
    id_near(level, palette, x - 1, y - 1),
    id_near(level, palette, x, y - 1),
    id_near(level, palette, x + 1, y - 1),
    id_near(level, palette, x - 1, y),
    id_near(level, palette, x, y),
    id_near(level, palette, x + 1, y),
    id_near(level, palette, x - 1, y + 1),
    id_near(level, palette, x, y + 1),
    id_near(level, palette, x + 1, y + 1),
  ]
}

// The block of tiles around each of a level's cells.
pub spec fn blocks_in(level: Level, palette: [Tile]) -> [[TileId; 9]] {
  range_list(0, level.tiles.size)
    .map(cell => block_at(level, palette, cell % level.width, cell / level.width))
}

pub spec fn all_blocks(levels: [Level], palette: [Tile]) -> [[TileId; 9]] {
  levels.flat_map(level => blocks_in(level, palette))
}

pub spec fn cells_like(windows: [Window], tiles: [TileId; 9]) -> Int {
  windows.sum(window => if window.tiles == tiles { Int(window.cells) } else { 0 })
}

// Whether the palette rises and has every tile, and the windows count each cell just once.
pub spec fn Survey.is_of(self, levels: [Level]) -> Bool {
  is_palette_of(@palette, levels)
    and @windows_of.size == @palette.size
    and every tile, windows in @windows_of {
      every tiles: [TileId; 9] {
        cells_like(windows, tiles)
          == if tiles[center] == tile { all_blocks(levels, @palette).count_of(tiles) } else { 0 }
      }
    }
}

pub spec fn is_palette_of(palette: [Tile], levels: [Level]) -> Bool {
  palette.size <= max_tiles
    and (every later in 0..palette.size {
      every at in 0..later { palette[at] < palette[later] }
    })
    and every level in levels {
      every tile in level.tiles { palette.has(tile) }
    }
}

// Whether its parts agree with each other.
pub spec fn Survey.is_sound(self) -> Bool {
  @windows_of.size == @palette.size <= max_tiles
    and @window_count == @windows.size
    and are_windows(@windows, @palette.size)
    and (every tile, windows in @windows_of {
      windows == @windows.filter(window => window.tiles[center] == tile)
    })
    and every level in @levels { level.fits(@windows) }
}

// Whether each has its id, some cells, and a block of the palette's tiles that no other has.
pub spec fn are_windows(windows: [Window], tile_count: Int) -> Bool {
  every id, window in windows {
    window.id == id
      and window.cells > 0
      and is_block(window.tiles, tile_count)
      and every earlier in 0..id { windows[earlier].tiles != window.tiles }
  }
}

pub spec fn is_block(tiles: [TileId; 9], tile_count: Int) -> Bool {
  tiles[center] < tile_count and every tile in tiles { tile < tile_count or tile == outside }
}

// Whether each cell has a window, which agrees with the one to its west.
pub spec fn SurveyedLevel.fits(self, windows: [Window]) -> Bool {
  @windows.size == @width * @height
    and (every id in @windows { id < windows.size })
    and every cell, id in @windows {
      windows[id].tiles[west]
        == if cell % @width == 0 { outside } else { windows[@windows[cell - 1]].tiles[center] }
    }
}

pub type TooManyTiles {}

pub TooManyTiles is Shown {
  fn text(self) -> LogLine { "the levels use more than {max_tiles} different tiles" }
}

pub fn Survey.of(levels: [Level]) -> Survey fails TooManyTiles {
  claim if succeeds { result.is_of(levels) and result.is_sound() }

  palette = find_palette(levels)
  var ids = TileIds(palette), found = WindowTable(), surveyed = List<SurveyedLevel>()
  for at, level in levels {
    // The table has counted each cell of the earlier levels just once.
    invariant ids.palette == palette
      and counts_more(found.blocks, [], all_blocks(levels[..at], palette))
    invariant found.is_sound() and surveyed.size == at

    surveyed.push(survey_level(level, edit ids, edit found))
  }

  windows_of = sort_by_tile(found.blocks, palette.size)
  proof blocks_are_windows(found.blocks, levels, palette)
  prove every at, level in surveyed { level.fits(windows_from(found.blocks)) } by {
    level_fits(level, levels[at], found.blocks, palette)
  }

  windows: ProofOnly<List<Window>> = proof_only(windows_from(found.blocks))
  Survey { palette, windows_of, windows, window_count: found.blocks.size, levels: surveyed }
}

fn sort_by_tile(blocks: [Block], tile_count: Size) -> List<List<Window>> {
  claim result.size == tile_count and are_sorted_from(result, blocks)
  claim every tile, windows in result {
    windows == windows_from(blocks).filter(window => window.tiles[center] == tile)
  }

  var counts = List<Size>.filled(tile_count, 0)
  for block in blocks { counts[block.tile()] += 1 }
  var windows_of = List.filled(tile_count, List<Window>())
  for tile, edit windows in windows_of { windows.reserve_exact(counts[tile]) }
  for id, block in blocks {
    invariant windows_of.size == tile_count and are_sorted_from(windows_of, blocks[..id])
    invariant every tile, windows in windows_of {
      windows == windows_from(blocks)[..id].filter(window => window.tiles[center] == tile)
    }

    windows_of[block.tile()].push(Window { tiles: block.tiles(), cells: block.cells, id: u32(id) })
  }

  windows_of
}

// Tiles are usually small numbers, so a table by their low bits saves nearly every hash.
const recent_count = 4096

inline fn recent_place(tile: Tile) -> Int { Int(tile) & (recent_count - 1) }

fn find_palette(levels: [Level]) -> List<Tile> fails TooManyTiles {
  claim if succeeds { is_palette_of(result, levels) }

  var used = Set<Tile>(), recent = List<Tile?>.filled(recent_count, none)
  for at, level in levels {
    invariant every entry in recent {
      if entry is some(tile) { used.has(tile) }
    }

    invariant every earlier in levels[..at] {
      every tile in earlier.tiles { used.has(tile) }
    }

    spec before = used
    for done, tile in level.tiles {
      invariant every entry in recent {
        if entry is some(other) { used.has(other) }
      }

      invariant used.has_all(before) and every other in level.tiles[..done] { used.has(other) }

      if recent[recent_place(tile)] == tile { continue }
      recent[recent_place(tile)] = tile
      used.add(tile)
    }
  }

  if used.size > max_tiles { fail TooManyTiles {} }
  used.keys().sorted()
}

// Finds tiles in a palette.
pub type TileIds {
  pub readonly palette: ProofOnly<List<Tile>>,
  all: Map<Tile, TileId>,
  recent: List<(Tile, TileId)>,
}
  claim every tile, id in @all { id == id_of(tile, @palette) }
  claim @palette.is_empty() or every entry in @recent { entry.1 == id_of(entry.0, @palette) }

pub fn TileIds.new(palette: [Tile]) -> TileIds {
  proved require is_palette_of(palette, [])
  claim result.palette == palette

  var all = Map<Tile, TileId>()
  for id, tile in palette { all[tile] = u16(id) }

  recent = List.filled(recent_count, (palette.first() else 0, u16(0)))
  TileIds { palette: proof_only(palette), all, recent }
}

pub fn TileIds.translate(edit self, tiles: [Tile], edit ids: [TileId]) {
  require ids.size == tiles.size
  proved require not @palette.is_empty()
  claim @palette == old @palette
  claim every x, tile in tiles { ids[x] == id_of(tile, @palette) }

  for x, tile in tiles {
    edit recent = @recent[recent_place(tile)]
    if recent.0 != tile {
      recent = (tile, @all.get(tile) else panic("the palette has every tile"))
    }

    ids[x] = recent.1
  }
}

fn survey_level(level: Level, edit ids: TileIds, edit found: WindowTable) -> SurveyedLevel {
  spec palette = old ids.palette
  proved require not ids.palette.is_empty(), found.is_sound()
  claim ids.palette == palette and found.is_sound() and extends(found.blocks, old found.blocks)
  claim is_surveyed(result, level, found.blocks, palette)
  claim counts_more(found.blocks, old found.blocks, blocks_in(level, palette))

  // A frame of `outside` gives every cell eight neighbors.
  width = level.width
  var above = List.filled(width + 2, outside), row = copy above, below = copy above
  var windows = List.filled(level.tiles.size, u32(0))
  ids.translate(level.tiles[..width], edit below[1..=width])
  for y in 0..level.height {
    invariant above[0] == outside and above[width + 1] == outside
    invariant counts_more(found.blocks, old found.blocks, blocks_in(level, palette)[..y * width])
    invariant are_ids_of(windows[..y * width], found.blocks, blocks_in(level, palette)[..y * width])

    swap(edit above, edit row)
    swap(edit row, edit below)
    if y + 1 == level.height {
      below.fill(outside)
    } else {
      ids.translate(level.tiles.chunk(y + 1, width), edit below[1..=width])
    }

    proof next_row(level, palette, y, above, row, below)
    found.add_row(above, row, below, edit windows.chunk(y, width))
  }

  SurveyedLevel { name: level.name, width, height: level.height, windows }
}
