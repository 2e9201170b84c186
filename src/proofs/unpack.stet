// What the spare rows hold as the unpacker moves down a level.
part of unpack

spec fn is_past_rows(terrain: Terrain, pack: Pack, entry: Entry, count: Int) -> Bool {
  cells = min(count, entry.height) * entry.width
  terrain.is_between_rows(pack)
    and terrain.place == Place { start: entry.start, row_start: cells }
    and has_runs(pack, entry.start, cells)
}

// Whether a spare row has a row's kinds, between cells of margin.
spec fn is_row(row: [Kind], pack: Pack, entry: Entry, y: Int) -> Bool {
  row.size >= entry.width + 2 and every at in 0..entry.width + 2 {
    row[at] == kind_near(pack, entry, at - 1, y)
      and if 0 <= y < entry.height and 1 <= at <= entry.width { row[at] < pack.rules.by_shape.size }
  }
}

spec fn are_around(
  above: [Kind],
  row: [Kind],
  below: [Kind],
  pack: Pack,
  entry: Entry,
  y: Int,
) -> Bool {
  is_row(above, pack, entry, y - 1)
    and is_row(row, pack, entry, y)
    and is_row(below, pack, entry, y + 1)
}

proof fn next_row(pack: Pack, entry: Entry, y: Size) {
  spec cells = min(y + 1, entry.height) * entry.width
  claim cells == min(y, entry.height) * entry.width + cells_in_row(entry, y)
  claim if has_runs(pack, entry.start, entry.height * entry.width) {
    has_runs(pack, entry.start, cells)
  }
}

proof fn strip_is_framed(rows: Rows, strip: Strip, start: Size, pack: Pack, entry: Entry, y: Size) {
  require are_around(rows.above, rows.row, rows.below, pack, entry, y), y < entry.height
  require start + strip.size <= entry.width, start + strip_reach <= rows.row.size
  require strip.above == rows.above[start..start + strip_reach]
  require strip.row == rows.row[start..start + strip_reach]
  require strip.below == rows.below[start..start + strip_reach]
  claim strip.is_framed() and strip.has_kinds_below(pack.rules.by_shape.size)
  claim every x in start..start + strip.size {
    strip.pattern(x - start) == pattern_at(pack, entry, x, y)
  }
}

// Whether the first cells of a row have their rules' tiles.
spec fn is_painted(out: [Tile], pack: Pack, entry: Entry, y: Int, count: Int) -> Bool {
  count <= out.size and every x in 0..count {
    out[x] == pack.rules.ruled_tile(pattern_at(pack, entry, x, y))
  }
}

proof fn row_of_cells(pack: Pack, entry: Entry, y: Size) {
  spec first = y * entry.width

  require y < entry.height

  claim first + entry.width <= entry.width * entry.height
  claim every cell in first..first + entry.width {
    ruled_tiles(pack, entry)[cell]
      == pack.rules.ruled_tile(pattern_at(pack, entry, cell - first, y))
  }
}
