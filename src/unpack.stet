// Unpacks a level into the game's own array. It keeps three rows of terrain, paints the middle one
// by the rules, and moves down. Last, it writes the exceptions over what it painted.

must not panic

import cursor/low_bits { Reader }
import ./codes { read_number }
import ./damaged { Damaged }
import ./format
import ./level { Side, Tile, max_side }
import ./pack { Entry, Pack }
import ./pattern { Kind, Pattern, mask_of, outside, shape_by_mask }
import ./rule_table { RuleTable, read_tile }
import ./terrain { Terrain }

// The spare memory is three rows of kinds and one of masks, each with a cell more at both ends.
pub fn spare_size(width: Side) -> Size { 4 * (width + 2) }

// Fills `tiles` row by row, and returns how many of them were exceptions. What `tiles` and `spare`
// held before doesn't matter, and if it fails, neither holds anything useful.
pub fn unpack(pack: Pack, entry: Entry, edit tiles: [Tile], edit spare: [Kind]) -> Int
    fails Damaged {
  require tiles.size == entry.width * entry.height, spare.size >= spare_size(entry.width)
  claim never allocates
  claim terminates

  var terrain = Terrain.open(pack, entry)
  n = entry.width + 2
  paint(
    pack.rules,
    entry,
    edit terrain,
    edit tiles,
    edit spare[..n],
    edit spare[n..2 * n],
    edit spare[2 * n..3 * n],
    edit spare[3 * n..4 * n],
  )

  var reader = terrain.finish()
  exceptions = place_exceptions(edit reader, pack.palette, edit tiles)
  if reader.position != entry.end { fail :malformed }
  exceptions
}

fn paint(
  rules: RuleTable,
  entry: Entry,
  edit terrain: Terrain,
  edit tiles: [Tile],
  edit above: [Kind],
  edit row: [Kind],
  edit below: [Kind],
  edit masks: [u16],
) fails Damaged {
  require tiles.size == entry.width * entry.height, terrain.kind_count == rules.by_shape.size
  require row.size == entry.width + 2,
    above.size == row.size,
    below.size == row.size,
    masks.size == row.size

  width = entry.width
  row.fill(outside)
  below.fill(outside)
  terrain.read_row(edit below[1..width + 1])
  for y in 0..entry.height {
    invariant y == entry.height or every x in 1..width + 1 { below[x] < rules.by_shape.size }

    above.copy_from(row)
    row.copy_from(below)
    is_last = y == entry.height - 1
    if is_last { below.fill(outside) } else { terrain.read_row(edit below[1..width + 1]) }

    edit out = tiles[y * width..(y + 1) * width]
    if y == 0 or is_last {
      for x in 0..width { out[x] = rules.tile_for(pattern_at(above, row, below, x)) }
    } else {
      find_masks(above, row, below, edit masks)
      paint_inner_row(rules, above, row, below, masks, edit out)
    }
  }
}

// The rows have a cell of margin, so the pattern of the level's column x starts at x.
inline fn pattern_at(above: [Kind], row: [Kind], below: [Kind], x: Int) -> Pattern {
  require 0 <= x < row.size - 2, above.size == row.size, below.size == row.size

  [
    above[x],
    above[x + 1],
    above[x + 2],
    row[x],
    row[x + 1],
    row[x + 2],
    below[x],
    below[x + 1],
    below[x + 2],
  ]
}

simd fn find_masks(above: [Kind], row: [Kind], below: [Kind], edit masks: [u16]) {
  require above.size == row.size, below.size == row.size, masks.size == row.size

  for x in 0..row.size - 2 { masks[x] = mask_of(pattern_at(above, row, below, x)) }
}

// Paints a row that's neither the first nor the last, so that only its ends touch the outside.
fn paint_inner_row(
  rules: RuleTable,
  above: [Kind],
  row: [Kind],
  below: [Kind],
  masks: [u16],
  edit out: [Tile],
) {
  require out.size > 0, row.size == out.size + 2
  require above.size == row.size, below.size == row.size, masks.size == row.size
  proved require every x in 1..out.size + 1 { row[x] < rules.by_shape.size }

  last = out.size - 1
  for x in 1..last {
    rule = rules.by_shape[row[x + 1]][shape_by_mask[u8.wrap(masks[x])]]
    out[x] = if rule.has_inner_exact {
      rules.tile_for(pattern_at(above, row, below, x))
    } else {
      rule.tile
    }
  }

  out[0] = rules.tile_for(pattern_at(above, row, below, 0))
  out[last] = rules.tile_for(pattern_at(above, row, below, last))
}

fn place_exceptions(edit reader: Reader, palette: [Tile], edit tiles: [Tile]) -> Int fails Damaged {
  require palette.size <= outside, tiles.size <= max_side * max_side

  count = read_number(edit reader)
  gap_order = format.exception_gap_order(tiles.size, count)
  var next = 0
  for _ in 0..count {
    position = next + read_number(edit reader, gap_order)
    if position >= tiles.size { fail :malformed }
    tiles[position] = read_tile(edit reader, palette)
    next = position + 1
  }

  count
}
