// Why counting windows of tile ids comes to the same as counting the levels' cells.
part of recount

// Whether a level's terrain gives each cell its tile's kind.
spec fn has_terrain(
  pack: Pack,
  entry: Entry,
  level: Level,
  kinds: [Kind],
  palette: [Tile],
) -> Bool {
  entry.width == level.width and entry.height == level.height and every cell, tile in level.tiles {
    kinds.get(id_of(tile, palette)) is some(kind)
      and kind != outside
      and kind == kind_at(pack, entry.start, cell)
  }
}

spec fn cell_under(kinds: [Kind], palette: [Tile], tiles: [TileId; 9]) -> Cell {
  Cell { pattern: pattern_under(kinds, tiles), tile: palette.get(tiles[center]) else 0 }
}

spec fn cells_under(kinds: [Kind], palette: [Tile], blocks: [[TileId; 9]]) -> [Cell] {
  blocks.map(tiles => cell_under(kinds, palette, tiles))
}

proof fn cell_is_block(
  pack: Pack,
  entry: Entry,
  level: Level,
  kinds: [Kind],
  palette: [Tile],
  x: Int,
  y: Int,
) {
  require has_terrain(pack, entry, level, kinds, palette), kinds.size <= outside
  claim pattern_at(pack, entry, x, y) == pattern_under(kinds, block_at(level, palette, x, y))
}

proof fn center_is_tile(level: Level, palette: [Tile], cell: Int) {
  spec id = blocks_in(level, palette)[cell][center]

  require 0 <= cell < level.tiles.size, palette.size <= outside, palette.has(level.tiles[cell])

  claim palette.get(id) == level.tiles[cell]

  prove cell / level.width < level.height
}

proof fn cells_are_blocks(pack: Pack, levels: [Level], kinds: [Kind], palette: [Tile], count: Int) {
  decreases count
  require 0 <= count <= levels.size, pack.levels.size == levels.size
  require is_palette_of(palette, levels), kinds.size == palette.size
  require every at in 0..levels.size {
    has_terrain(pack, pack.levels[at], levels[at], kinds, palette)
  }

  claim cells_of(pack, levels[..count])
    == cells_under(kinds, palette, all_blocks(levels[..count], palette))

  if count > 0 {
    spec (entry, level) = (pack.levels[count - 1], levels[count - 1])
    cells_are_blocks(pack, levels, kinds, palette, count - 1)
    prove every cell in 0..level.tiles.size {
      level_cells(pack, entry, level)[cell]
        == cell_under(kinds, palette, blocks_in(level, palette)[cell])
    } by {
      cell_is_block(pack, entry, level, kinds, palette, cell % level.width, cell / level.width)
      center_is_tile(level, palette, cell)
    }
  }
}

// If windows have as many cells of each block as a list has, they have as many of any sort of
// block.
proof fn windows_count_blocks(
  windows: [Window],
  blocks: [[TileId; 9]],
  is_wanted: fn([TileId; 9]) -> Bool,
) {
  decreases windows.size
  require every tiles: [TileId; 9] {
    if is_wanted(tiles) { cells_like(windows, tiles) == blocks.count_of(tiles) }
  }

  claim windows.sum(window => if is_wanted(window.tiles) { Int(window.cells) } else { 0 })
    == blocks.count(is_wanted)

  if windows.last() is some(last) {
    spec other_windows = windows.filter(window => window.tiles != last.tiles)
    spec other_blocks = blocks.filter(tiles => tiles != last.tiles)
    prove every tiles: [TileId; 9] {
      cells_like(other_windows, tiles)
        == if tiles == last.tiles { 0 } else { cells_like(windows, tiles) }
    }

    prove every tiles: [TileId; 9] {
      other_blocks.count_of(tiles) == if tiles == last.tiles { 0 } else { blocks.count_of(tiles) }
    }

    windows_count_blocks(other_windows, other_blocks, is_wanted)
    prove blocks.count(is_wanted)
      == other_blocks.count(is_wanted)
        + if is_wanted(last.tiles) { blocks.count_of(last.tiles) } else { 0 }
  } else {
    prove every tiles in blocks { not is_wanted(tiles) }
  }
}

// Whether each tile has a vote for each of its cells.
spec fn are_votes(uses: [Uses], cells: [Cell], kind: Int, palette: [Tile]) -> Bool {
  every situation: Situation {
    (every id: TileId {
      votes(uses, situation, id)
        == if id < palette.size { times(cells, kind, situation, palette[id]) } else { 0 }
    })
      and every tile: Tile {
        palette.has(tile) or times(cells, kind, situation, tile) == 0
      }
  }
}

proof fn tile_has_votes(
  survey: Survey,
  levels: [Level],
  grouping: Grouping,
  kind: Int,
  tiles: [TileId],
  uses: [Uses],
  situation: Situation,
  id: TileId,
) {
  spec (palette, kinds, blocks) =
    (survey.palette, grouping.kinds, all_blocks(levels, survey.palette))

  require survey.is_of(levels),
    kinds.size == palette.size,
    are_members(tiles, kinds, kind),
    id < palette.size
  require are_uses(uses, tiles, survey.windows_of, grouping)

  claim votes(uses, situation, id)
    == times(cells_under(kinds, palette, blocks), kind, situation, palette[id])

  all_are_blocks(levels, palette)
  prove times(cells_under(kinds, palette, blocks), kind, situation, palette[id])
    == blocks.count(block => kinds[id] == kind and is_vote(block, kinds, situation, id))
  if tiles.find(id) is some(at) {
    spec windows = survey.windows_of[id]
    votes_of_one(uses, at, situation)
    windows_count_blocks(windows, blocks, block => is_vote(block, kinds, situation, id))
    prove every window in windows { window.cells == 0 or window.tiles[center] == id } by {
      prove cells_like(windows, window.tiles) >= window.cells
    }

    prove cells_in(uses[at].sightings, situation)
      == windows.sum(window => if is_vote(window.tiles, kinds, situation, id) {
        Int(window.cells)
      } else {
        0
      })
  }
}

spec fn is_vote(block: [TileId; 9], kinds: [Kind], situation: Situation, id: TileId) -> Bool {
  block[center] == id and situation.covers(pattern_under(kinds, block))
}

proof fn votes_are_cells(
  survey: Survey,
  levels: [Level],
  grouping: Grouping,
  kind: Int,
  tiles: [TileId],
  uses: [Uses],
) {
  spec (palette, kinds) = (survey.palette, grouping.kinds)
  spec cells = cells_under(kinds, palette, all_blocks(levels, palette))

  require survey.is_of(levels), kinds.size == palette.size, are_members(tiles, kinds, kind)
  require are_uses(uses, tiles, survey.windows_of, grouping)

  claim are_votes(uses, cells, kind, palette)

  all_are_blocks(levels, palette)
  prove every situation: Situation {
    every id: TileId {
      if id < palette.size {
        votes(uses, situation, id) == times(cells, kind, situation, palette[id])
      }
    }
  } by {
    tile_has_votes(survey, levels, grouping, kind, tiles, uses, situation, id)
  }
}

// Whether the table has just these rules for a kind.
spec fn stores(rules: RuleTable, learned: KindRules, kind: Int, palette: [Tile]) -> Bool {
  0 <= kind < rules.by_shape.size
    and (every shape, id in learned.by_shape {
      palette.get(id) == rules.by_shape[kind][shape].tile
    })
    and every pattern: Pattern {
      pattern[center] != kind
        or if learned.exact.get(pattern) is some(id) {
          id < palette.size and rules.exact.get(pattern) == palette[id]
        } else {
          not rules.exact.has(pattern)
        }
    }
}

proof fn winner_carries_over(
  uses: [Uses],
  cells: [Cell],
  kind: Int,
  palette: [Tile],
  situation: Situation,
  id: TileId,
) {
  require are_votes(uses, cells, kind, palette), is_palette_of(palette, []), id < palette.size
  claim if every rival: TileId { outvotes(uses, situation, id, rival) } {
    is_commonest(cells, kind, situation, palette[id])
  }
}

proof fn rules_carry_over(
  rules: RuleTable,
  learned: KindRules,
  kind: Int,
  uses: [Uses],
  cells: [Cell],
  palette: [Tile],
) {
  require stores(rules, learned, kind, palette), learned.follow_votes(uses)
  require are_votes(uses, cells, kind, palette), is_palette_of(palette, [])
  claim are_commonest_for(rules, cells, kind)

  prove every shape in 0..shape_count {
    is_commonest(cells, kind, :shape(shape), rules.by_shape[kind][shape].tile)
  } by {
    winner_carries_over(uses, cells, kind, palette, :shape(shape), learned.by_shape[shape])
  }

  prove every pattern, id in learned.exact {
    if pattern[center] == kind { is_commonest(cells, kind, :pattern(pattern), palette[id]) }
  } by {
    winner_carries_over(uses, cells, kind, palette, :pattern(pattern), id)
  }

  prove every pattern: Pattern {
    every at in 0..palette.size {
      votes(uses, :pattern(pattern), u16(at)) == times(cells, kind, :pattern(pattern), palette[at])
    }
  }
}
