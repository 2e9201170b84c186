// What the survey holds partway through the levels.
part of survey

// Whether a row of ids has a level's row, between cells of margin.
spec fn is_row(row: [TileId], level: Level, palette: [Tile], y: Int) -> Bool {
  row.size == level.width + 2 and every at, id in row { id == id_near(level, palette, at - 1, y) }
}

proof fn next_row(
  level: Level,
  palette: [Tile],
  y: Int,
  above: [TileId],
  row: [TileId],
  below: [TileId],
) {
  spec (first, blocks) = (y * level.width, blocks_in(level, palette))

  require 0 <= y < level.height, is_row(row, level, palette, y)
  require is_row(above, level, palette, y - 1), is_row(below, level, palette, y + 1)

  claim blocks[..(y + 1) * level.width] == blocks[..first] + blocks_along(above, row, below)
}

spec fn are_sorted_from(windows_of: [List<Window>], blocks: [Block]) -> Bool {
  every tile, windows in windows_of {
    every tiles: [TileId; 9] {
      cells_like(windows, tiles)
        == if tiles[center] == tile { cells_with(blocks, tiles) } else { 0 }
    }
  }
}

spec fn windows_from(blocks: [Block]) -> [Window] {
  range_list(0, blocks.size).map(id => Window {
    tiles: tiles_in(blocks[id].columns),
    cells: blocks[id].cells,
    id: u32.wrap(id),
  })
}

spec fn is_surveyed(
  surveyed: SurveyedLevel,
  level: Level,
  blocks: [Block],
  palette: [Tile],
) -> Bool {
  surveyed.width == level.width
    and surveyed.height == level.height
    and are_ids_of(surveyed.windows, blocks, blocks_in(level, palette))
}

proof fn cell_has_block(level: Level, palette: [Tile], cell: Int) {
  spec tiles = blocks_in(level, palette)[cell]

  require 0 <= cell < level.tiles.size

  claim tiles[center] == id_of(level.tiles[cell], palette)
  claim tiles[west]
    == if cell % level.width == 0 { outside } else { id_of(level.tiles[cell - 1], palette) }
  claim every tile in tiles { tile < palette.size or tile == outside }

  prove cell / level.width < level.height
}

pub proof fn all_are_blocks(levels: [Level], palette: [Tile]) {
  decreases levels.size
  require is_palette_of(palette, levels)
  claim every tiles in all_blocks(levels, palette) { is_block(tiles, palette.size) }

  if levels.last() is some(level) {
    all_are_blocks(levels[..levels.size - 1], palette)
    prove every cell in 0..level.tiles.size {
      is_block(blocks_in(level, palette)[cell], palette.size)
    }
  }
}

proof fn blocks_are_windows(blocks: [Block], levels: [Level], palette: [Tile]) {
  require are_distinct(blocks), blocks.size <= u32.max_value(), is_palette_of(palette, levels)
  require counts_more(blocks, [], all_blocks(levels, palette))
  claim are_windows(windows_from(blocks), palette.size)

  all_are_blocks(levels, palette)
}

proof fn level_fits(surveyed: SurveyedLevel, level: Level, blocks: [Block], palette: [Tile]) {
  spec seen = blocks_in(level, palette)

  require is_surveyed(surveyed, level, blocks, palette)

  claim surveyed.fits(windows_from(blocks))

  prove every cell in 0..level.tiles.size {
    seen[cell][west] == if cell % level.width == 0 { outside } else { seen[cell - 1][center] }
  } by {
    if cell > 0 { cell_has_block(level, palette, cell - 1) }
  }
}

// A tile's list has just the windows with that tile at their center.
pub proof fn Survey.lists_windows(self, tile: Int) {
  require @is_sound(), 0 <= tile < @palette.size
  claim every window in @windows_of[tile] {
    window.tiles[center] == tile and @windows.get(window.id) == window
  }

  claim every window in @windows {
    if window.tiles[center] == tile { @windows_of[tile].has(window) }
  }

  claim every later in 0..@windows_of[tile].size {
    every at in 0..later { @windows_of[tile][at].id < @windows_of[tile][later].id }
  }
}

// Whether each tile's list has just the windows with that tile at their center.
pub spec fn are_listed(windows_of: [List<Window>], windows: [Window]) -> Bool {
  (every window in windows {
    windows_of.get(window.tiles[center]) is some(of_tile) and of_tile.has(window)
  })
    and every tile, of_tile in windows_of {
      every window in of_tile {
        window.tiles[center] == tile and windows.get(window.id) == window
      }
    }
}

pub proof fn Survey.lists_all_windows(self) {
  require @is_sound()
  claim are_listed(@windows_of, @windows)
}
