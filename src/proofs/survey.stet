// What the survey holds partway through the levels.
part of survey

// Whether a row of ids has a level's row, between cells of margin.
spec fn is_row(row: [TileId], level: Level, palette: [Tile], y: Int) -> Bool {
  row.size == level.width + 2 and every at, id in row { id == id_near(level, palette, at - 1, y) }
}

proof fn next_row(
  level: Level,
  palette: [Tile],
  y: Int,
  above: [TileId],
  row: [TileId],
  below: [TileId],
) {
  spec (first, blocks) = (y * level.width, blocks_in(level, palette))

  require 0 <= y < level.height, is_row(row, level, palette, y)
  require is_row(above, level, palette, y - 1), is_row(below, level, palette, y + 1)

  claim blocks[..(y + 1) * level.width] == blocks[..first] + blocks_along(above, row, below)

  prove first + level.width <= blocks.size
  prove every x in 0..level.width { blocks[first + x] == block_in(above, row, below, x) } by {
    prove (first + x) / level.width == y and (first + x) % level.width == x
    unfold block_at(level, palette, x, y)
  }

  prove blocks[first..first + level.width] == blocks_along(above, row, below)
}

spec fn are_sorted_from(windows_of: [List<Window>], blocks: [Block]) -> Bool {
  every tile, windows in windows_of {
    every tiles: [TileId; 9] {
      cells_like(windows, tiles)
        == if tiles[center] == tile { cells_with(blocks, tiles) } else { 0 }
    }
  }
}
