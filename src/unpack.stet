// Unpacks a level into the game's own array. It keeps four rows of terrain. While it paints the
// second by the rules, it reads the fourth, and then it moves down. Last, it writes the exceptions
// over what it painted, and turns the cells of each set into their variants.

must not panic

part proofs/unpack

import cursor/low_bits { Reader }
import ./damaged { Damaged }
import ./exceptions { place_exceptions, skip_exceptions }
import ./level { Side, Tile }
import ./meaning { exceptions_of, has_runs, is_valid, kind_near, pattern_at, ruled_tiles, tiles_of }
import ./pack { Entry, Pack }
import ./painter { Painter, Strip, paint_untabled, strip_reach, strip_size }
import ./pattern { Kind, outside }
import ./terrain { Place, Terrain, overrun, skip_terrain }
import ./vary { vary }

// The spare memory is four rows of kinds.
pub fn spare_size(width: Side) -> Size { 4 * row_size(width) }

// A row has a cell of margin, whole strips, and room for a run to be written past its end.
fn row_size(width: Side) -> Size { 1 + width.ceil_div(strip_size) * strip_size + overrun }

// Fills `tiles` row by row, and returns how many of them were exceptions. What `tiles` and `spare`
// held before doesn't matter, and if it fails, neither holds anything useful.
pub fn unpack(pack: Pack, entry: Entry, edit tiles: [Tile], edit spare: [Kind]) -> Int
    fails Damaged {
  require tiles.size == entry.width * entry.height, spare.size >= spare_size(entry.width)

  // It gives the tiles that the format says, and refuses just the levels that break the format.
  // Neither depends on what `tiles` and `spare` held before.
  claim succeeds == is_valid(pack, entry)
  claim if succeeds { tiles == tiles_of(pack, entry) }
  claim if succeeds { result == exceptions_of(pack, entry).count }
  claim never allocates
  claim terminates

  var reader = paint_by_rules(pack, entry, edit tiles, edit spare)
  exceptions = place_exceptions(pack, edit reader, edit tiles)
  if reader.position != entry.end { fail :malformed }
  if not pack.variants.picked.is_empty() { vary(pack.variants, entry, edit tiles) }
  exceptions
}

// Gives every cell its rule's tile, and returns a reader of the level's exceptions.
pub inline fn paint_by_rules(
  pack: Pack,
  entry: Entry,
  edit tiles: [Tile],
  edit spare: [Kind],
) -> Reader fails Damaged {
  require tiles.size == entry.width * entry.height, spare.size >= spare_size(entry.width)

  var terrain = Terrain.open(entry)
  n = row_size(entry.width)
  paint(
    pack,
    entry,
    edit terrain,
    edit tiles,
    edit spare[..n],
    edit spare[n..2 * n],
    edit spare[2 * n..3 * n],
    edit spare[3 * n..4 * n],
  )

  terrain.finish(pack)
}

// Refuses just the levels that `unpack` would. It needs no array, and its time goes by the level's
// bits and not its cells.
pub fn check_level(pack: Pack, entry: Entry) fails Damaged {
  claim succeeds == is_valid(pack, entry)
  claim never allocates
  claim terminates

  cells = entry.width * entry.height
  var reader = skip_terrain(pack, entry.start, cells)
  skip_exceptions(pack, edit reader, cells)
  if reader.position != entry.end { fail :malformed }
}

// The row to paint, between its neighbors.
data Rows { above: [Kind], row: [Kind], below: [Kind], width: Side }
  where row.size == row_size(width) and above.size == row.size and below.size == row.size

simd fn paint(
  pack: Pack,
  entry: Entry,
  edit terrain: Terrain,
  edit tiles: [Tile],
  edit a: [Kind],
  edit b: [Kind],
  edit c: [Kind],
  edit d: [Kind],
) fails Damaged {
  require tiles.size == entry.width * entry.height
  require a.size == row_size(entry.width), b.size == a.size, c.size == a.size, d.size == a.size
  proved require is_past_rows(terrain, pack, entry, 0)
  claim succeeds == has_runs(pack, entry.start, entry.height * entry.width)
  claim if succeeds { is_past_rows(terrain, pack, entry, entry.height) }
  claim if succeeds { tiles == ruled_tiles(pack, entry) }

  width = entry.width
  a.fill(outside)
  read_framed_row(pack, entry, 0, edit terrain, edit b)
  read_framed_row(pack, entry, 1, edit terrain, edit c)

  var painter = Painter.new()
  for y in 0..entry.height {
    invariant every cell in 0..y * width { tiles[cell] == ruled_tiles(pack, entry)[cell] }
    invariant match y % 4 {
      0 => are_around(a, b, c, pack, entry, y)
      1 => are_around(b, c, d, pack, entry, y)
      2 => are_around(c, d, a, pack, entry, y)
      else => are_around(d, a, b, pack, entry, y)
    }

    proof row_of_cells(pack, entry, y)
    edit out = tiles[y * width..]

    // The rows take turns, so that none has to be copied.
    match y % 4 {
      0 => step(pack, entry, y, rows(a, b, c, width), edit d, edit terrain, edit painter, edit out)
      1 => step(pack, entry, y, rows(b, c, d, width), edit a, edit terrain, edit painter, edit out)
      2 => step(pack, entry, y, rows(c, d, a, width), edit b, edit terrain, edit painter, edit out)
      else =>
        step(pack, entry, y, rows(d, a, b, width), edit c, edit terrain, edit painter, edit out)
    }
  }
}

inline fn rows(above: [Kind], row: [Kind], below: [Kind], width: Side) -> Rows {
  require row.size == row_size(width), above.size == row.size, below.size == row.size

  Rows { above, row, below, width }
}

// A row that's below the level has no cells.
inline fn cells_in_row(entry: Entry, y: Size) -> Size {
  if y < entry.height { entry.width } else { 0 }
}

inline fn read_framed_row(
  pack: Pack,
  entry: Entry,
  y: Size,
  edit terrain: Terrain,
  edit row: [Kind],
) fails Damaged {
  require row.size == row_size(entry.width)
  proved require is_past_rows(terrain, pack, entry, y)
  claim if succeeds {
    is_past_rows(terrain, pack, entry, y + 1) and is_row(row, pack, entry, y)
  }

  claim if fails { not has_runs(pack, entry.start, entry.height * entry.width) }

  cells = cells_in_row(entry, y)
  proof next_row(pack, entry, y)
  terrain.read_row(pack, edit row[1..1 + cells + overrun])
  frame(edit row, cells)
}

// Puts the outside around a row's cells.
inline fn frame(edit row: [Kind], cells: Size) {
  require cells + 2 <= row.size

  if cells == 0 { row.fill(outside) } else { (row[0], row[cells + 1]) = (outside, outside) }
}

// Paints a row at the start of `out`, and reads `next`, the one that's two below it.
simd fn step(
  pack: Pack,
  entry: Entry,
  y: Size,
  rows: Rows,
  edit next: [Kind],
  edit terrain: Terrain,
  edit painter: Painter,
  edit out: [Tile],
) fails Damaged {
  require next.size == rows.row.size,
    out.size >= rows.width,
    rows.width == entry.width,
    y < entry.height
  proved require are_around(rows.above, rows.row, rows.below, pack, entry, y)
  proved require is_past_rows(terrain, pack, entry, y + 2)
  claim if succeeds {
    is_past_rows(terrain, pack, entry, y + 3) and is_row(next, pack, entry, y + 2)
  }

  claim if fails { not has_runs(pack, entry.start, entry.height * entry.width) }
  claim if succeeds { is_painted(out, pack, entry, y, entry.width) }

  next_width = cells_in_row(entry, y + 2)
  proof next_row(pack, entry, y + 2)
  edit cells = next[1..1 + next_width + overrun]
  tables = pack.paint_tables
  var reading = terrain  // A local stays in registers.
  reading.begin_row(proof_only(pack), edit cells)
  for start in 0..rows.width by strip_size {
    invariant reading.is_within_row(pack, cells) and reading.place == terrain.place
    invariant is_painted(out, pack, entry, y, min(start, entry.width))

    strip = Strip {
      above: rows.above[start..start + strip_reach],
      row: rows.row[start..start + strip_reach],
      below: rows.below[start..start + strip_reach],
      size: min(rows.width - start, strip_size),
    }

    proof strip_is_framed(rows, strip, start, pack, entry, y)

    // The painter writes past a strip's end, over cells that it will come to later.
    if start + strip_size > out.size {
      paint_last(pack, strip, edit painter, edit out[start..start + strip.size])
      continue
    }

    edit strip_out = out[start..start + strip_size]
    painter.paint(proof_only(pack.rules), tables, strip, edit strip_out, () => {
      invariant reading.is_within_row(pack, cells) and reading.place == terrain.place

      _ = reading.read_some(pack, edit cells)
    })

    paint_untabled(pack.rules, tables.tabled_kinds, strip, edit strip_out)
  }

  reading.finish_row(pack, edit cells)
  terrain = reading
  frame(edit next, next_width)
}

// Paints a strip that's too near the end of the game's array to be painted in place.
simd fn paint_last(pack: Pack, strip: Strip, edit painter: Painter, edit out: [Tile])
    fails Damaged {
  require out.size == strip.size
  proved require strip.is_framed(), strip.has_kinds_below(pack.rules.by_shape.size)
  claim never fails
  claim every x in 0..strip.size { out[x] == pack.rules.ruled_tile(strip.pattern(x)) }

  var tiles = [i32(0); strip_size]
  painter.paint(proof_only(pack.rules), pack.paint_tables, strip, edit tiles, () => {})
  paint_untabled(pack.rules, pack.paint_tables.tabled_kinds, strip, edit tiles)
  out.copy_from(tiles[..strip.size])
}
