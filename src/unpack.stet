// Unpacks a level into the game's own array. It keeps four rows of terrain. While it paints the
// second by the rules, it reads the fourth, and then it moves down. Last, it writes the exceptions
// over what it painted.

must not panic

import ./damaged { Damaged }
import ./exceptions { place_exceptions }
import ./level { Side, Tile }
import ./pack { Entry, Pack }
import ./painter { Painter, Strip, paint_untabled, strip_reach, strip_size }
import ./pattern { Kind, outside }
import ./terrain { Terrain, overrun }

// The spare memory is four rows of kinds.
pub fn spare_size(width: Side) -> Size { 4 * row_size(width) }

// A row has a cell of margin, whole strips, and room for a run to be written past its end.
fn row_size(width: Side) -> Size { 1 + width.ceil_div(strip_size) * strip_size + overrun }

// Fills `tiles` row by row, and returns how many of them were exceptions. What `tiles` and `spare`
// held before doesn't matter, and if it fails, neither holds anything useful.
pub fn unpack(pack: Pack, entry: Entry, edit tiles: [Tile], edit spare: [Kind]) -> Int
    fails Damaged {
  require tiles.size == entry.width * entry.height, spare.size >= spare_size(entry.width)
  claim never allocates
  claim terminates

  var terrain = Terrain.open(entry)
  n = row_size(entry.width)
  paint(
    pack,
    entry,
    edit terrain,
    edit tiles,
    edit spare[..n],
    edit spare[n..2 * n],
    edit spare[2 * n..3 * n],
    edit spare[3 * n..4 * n],
  )

  var reader = terrain.finish(pack)
  exceptions = place_exceptions(pack, edit reader, edit tiles)
  if reader.position != entry.end { fail :malformed }
  exceptions
}

// The row to paint, between its neighbors.
data Rows { above: [Kind], row: [Kind], below: [Kind], width: Side }
  where row.size == row_size(width) and above.size == row.size and below.size == row.size

simd fn paint(
  pack: Pack,
  entry: Entry,
  edit terrain: Terrain,
  edit tiles: [Tile],
  edit a: [Kind],
  edit b: [Kind],
  edit c: [Kind],
  edit d: [Kind],
) fails Damaged {
  require tiles.size == entry.width * entry.height
  require a.size == row_size(entry.width), b.size == a.size, c.size == a.size, d.size == a.size

  width = entry.width
  a.fill(outside)
  terrain.read_row(pack, edit b[1..1 + width + overrun])
  frame(edit b, width)
  second_width = if entry.height > 1 { width } else { 0 }
  terrain.read_row(pack, edit c[1..1 + second_width + overrun])
  frame(edit c, second_width)

  var painter = Painter.new()
  for y in 0..entry.height {
    edit out = tiles[y * width..]
    has_next = y + 2 < entry.height

    // The rows take turns, so that none has to be copied.
    match y % 4 {
      0 => step(pack, rows(a, b, c, width), has_next, edit d, edit terrain, edit painter, edit out)
      1 => step(pack, rows(b, c, d, width), has_next, edit a, edit terrain, edit painter, edit out)
      2 => step(pack, rows(c, d, a, width), has_next, edit b, edit terrain, edit painter, edit out)
      else =>
        step(pack, rows(d, a, b, width), has_next, edit c, edit terrain, edit painter, edit out)
    }
  }
}

inline fn rows(above: [Kind], row: [Kind], below: [Kind], width: Side) -> Rows {
  require row.size == row_size(width), above.size == row.size, below.size == row.size

  Rows { above, row, below, width }
}

// Puts the outside around a row's cells. A row that's below the level has none.
inline fn frame(edit row: [Kind], cells: Size) {
  require cells + 2 <= row.size

  if cells == 0 { row.fill(outside) } else { (row[0], row[cells + 1]) = (outside, outside) }
}

// Paints a row at the start of `out`, and reads `next`, the one that's two below it.
simd fn step(
  pack: Pack,
  rows: Rows,
  has_next: Bool,
  edit next: [Kind],
  edit terrain: Terrain,
  edit painter: Painter,
  edit out: [Tile],
) fails Damaged {
  require next.size == rows.row.size, out.size >= rows.width

  next_width = if has_next { rows.width } else { 0 }
  edit cells = next[1..1 + next_width + overrun]
  (body, tables) = (pack.body, pack.paint_tables)
  var reading = terrain  // A local stays in registers.
  reading.begin_row(edit cells)
  for start in 0..rows.width by strip_size {
    strip = Strip {
      above: rows.above[start..start + strip_reach],
      row: rows.row[start..start + strip_reach],
      below: rows.below[start..start + strip_reach],
      size: min(rows.width - start, strip_size),
    }

    // The painter writes past a strip's end, over cells that it will come to later.
    if start + strip_size > out.size {
      paint_last(pack, strip, edit painter, edit out[start..start + strip.size])
      continue
    }

    edit strip_out = out[start..start + strip_size]
    painter.paint(tables, strip, edit strip_out, () => {
      _ = reading.read_some(body, pack.runs, edit cells)
    })

    paint_untabled(pack.rules, tables.tabled_kinds, strip, edit strip_out)
  }

  reading.finish_row(pack, edit cells)
  terrain = reading
  frame(edit next, next_width)
}

// Paints a strip that's too near the end of the game's array to be painted in place.
simd fn paint_last(pack: Pack, strip: Strip, edit painter: Painter, edit out: [Tile])
    fails Damaged {
  require out.size == strip.size

  var tiles = [i32(0); strip_size]
  painter.paint(pack.paint_tables, strip, edit tiles, () => {})
  paint_untabled(pack.rules, pack.paint_tables.tabled_kinds, strip, edit tiles)
  out.copy_from(tiles[..strip.size])
}
