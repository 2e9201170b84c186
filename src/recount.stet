// Checks the rules that a finished pack holds. It takes the kinds from the pack's own terrain and
// learns their rules again, so nothing rests on the search, or on how the rules were stored.
part proofs/recount

import parallel
import ./grouping { Grouping, are_members, pattern_under }
import ./learn {
  KindRules, Situation, Uses, are_uses, cells_in, learn, outvotes, uses_of, votes, votes_of_one,
}
import ./level { Level, Tile }
import ./meaning { kind_at, pattern_at }
import ./pack { Entry, Pack }
import ./pattern { Kind, Pattern, center, outside, shape_count, shape_of }
import ./rule_table { RuleTable }
import ./survey {
  Survey, TileId, TileIds, Window, all_are_blocks, all_blocks, block_at, blocks_in, cells_like,
  id_of, is_palette_of,
}
import ./terrain { Terrain, overrun }

// A level's tile, and the kinds that the pack's terrain has around it.
pub spec data Cell { pattern: Pattern, tile: Tile }

pub spec fn cells_of(pack: Pack, levels: [Level]) -> [Cell] {
  last = levels.size - 1
  if not 0 <= last < pack.levels.size { return [] }
  cells_of(pack, levels[..last]) + level_cells(pack, pack.levels[last], levels[last])
}

spec fn level_cells(pack: Pack, entry: Entry, level: Level) -> [Cell] {
  range_list(0, level.tiles.size).map(cell => Cell {
    pattern: pattern_at(pack, entry, cell % level.width, cell / level.width),
    tile: level.tiles[cell],
  })
}

// How many cells of a kind have this tile in some situation.
spec fn times(cells: [Cell], kind: Int, situation: Situation, tile: Tile) -> Int {
  cells.count(
    cell => cell.pattern[center] == kind and situation.covers(cell.pattern) and cell.tile == tile
  )
}

// Whether every other tile that's seen there is rarer, or is as common and has a higher number.
spec fn is_commonest(cells: [Cell], kind: Int, situation: Situation, tile: Tile) -> Bool {
  every rival: Tile {
    (ours, theirs) = (times(cells, kind, situation, tile), times(cells, kind, situation, rival))
    theirs == 0 or ours > theirs or (ours == theirs and tile <= rival)
  }
}

// Each of a kind's rules names the commonest tile. A pattern has an exact rule just if one paints
// at least three more cells correctly than its shape's rule does.
spec fn are_commonest_for(rules: RuleTable, cells: [Cell], kind: Int) -> Bool {
  require 0 <= kind < rules.by_shape.size

  by_shape = rules.by_shape[kind]
  (every shape in 0..shape_count {
    is_commonest(cells, kind, :shape(shape), by_shape[shape].tile)
  })
    and every pattern: Pattern {
      hits = times(cells, kind, :pattern(pattern), by_shape[shape_of(pattern)].tile)
      pattern[center] != kind
        or if rules.exact.get(pattern) is some(tile) {
          is_commonest(cells, kind, :pattern(pattern), tile)
            and times(cells, kind, :pattern(pattern), tile) >= hits + 3
        } else {
          every tile: Tile { times(cells, kind, :pattern(pattern), tile) < hits + 3 }
        }
    }
}

pub spec fn has_commonest_rules(pack: Pack, levels: [Level]) -> Bool {
  pack.levels.size == levels.size and every kind in 0..pack.rules.by_shape.size {
    are_commonest_for(pack.rules, cells_of(pack, levels), kind)
  }
}

pub fn passes_recount(pack: Pack, levels: [Level], survey: Survey) -> Bool {
  proved require survey.is_of(levels)
  claim if result { has_commonest_rules(pack, levels) }

  grouping = find_grouping(pack, levels, survey.palette) else return false
  members = grouping.members()
  kind_count = pack.rules.by_shape.size
  if kind_count > members.size or members[..kind_count].any(tiles => tiles.is_empty()) {
    return false
  }

  learned =
    parallel.map(members[..kind_count], tiles => learn(uses_of(tiles, survey.windows_of, grouping)))
  if not are_stored(pack.rules, learned, survey.palette) { return false }
  prove every kind in 0..kind_count {
    are_commonest_for(pack.rules, cells_of(pack, levels), kind)
  } by {
    spec uses = uses_of(members[kind], survey.windows_of, grouping)
    votes_are_cells(survey, levels, grouping, kind, members[kind], uses)
    rules_carry_over(pack.rules, learned[kind], kind, uses, cells_of(pack, levels), survey.palette)
  }

  true
}

// Returns each tile's kind, or none if the terrain gives a tile two kinds, or doesn't fit the
// levels.
fn find_grouping(pack: Pack, levels: [Level], palette: [Tile]) -> Grouping? {
  proved require is_palette_of(palette, levels)
  claim if result is some(grouping) {
    grouping.kinds.size == palette.size
      and pack.levels.size == levels.size
      and cells_of(pack, levels)
        == cells_under(grouping.kinds, palette, all_blocks(levels, palette))
  }

  if pack.levels.size != levels.size { return none }
  var ids = TileIds(palette), kinds = List.filled(palette.size, outside)
  for at, level in levels {
    if not note_kinds(pack, pack.levels[at], level, edit ids, edit kinds) { return none }
  }

  proof cells_are_blocks(pack, levels, kinds, palette, levels.size)
  Grouping { kinds }
}

// A tile that hasn't been seen yet has `outside` for its kind. Returns whether the level fits.
fn note_kinds(
  pack: Pack,
  entry: Entry,
  level: Level,
  edit ids: TileIds,
  edit kinds: [Kind],
) -> Bool {
  spec palette = old ids.palette
  proved require not ids.palette.is_empty()
  claim ids.palette == palette
  claim every id, kind in old kinds { kind == outside or kinds[id] == kind }
  claim if result { has_terrain(pack, entry, level, kinds, palette) }

  if entry.width != level.width or entry.height != level.height { return false }
  cells = level.tiles.size
  var terrain = Terrain.open(entry), row = List.filled(cells + overrun, u16(0))
  terrain.read_row(pack, edit row) catch _ { return false }
  var tiles = List.filled(cells, u16(0))
  ids.translate(level.tiles, edit tiles)
  for cell, tile in tiles {
    if kinds[tile] == row[cell] { continue }
    if kinds[tile] != outside { return false }
    kinds[tile] = row[cell]
  }

  true
}

// Whether the table has just these rules, which are in the order of their kinds.
fn are_stored(rules: RuleTable, learned: [KindRules], palette: [Tile]) -> Bool {
  require learned.size == rules.by_shape.size
  claim if result {
    every kind, of_kind in learned { stores(rules, of_kind, kind, palette) }
  }

  rules.exact.all((pattern, _) => learned[pattern[center]].exact.has(pattern))
    and every kind, of_kind in learned {
      of_kind.exact.all((pattern, tile) => rules.exact.get(pattern) == palette[tile])
        and every shape, rule in rules.by_shape[kind] {
          rule.tile == palette[of_kind.by_shape[shape]]
        }
    }
}
