// Why counting a stretch of cells at a time counts each cell once.
part of window_table

pub spec fn tiles_in(columns: [u64; 3]) -> [u16; 9] {
  [a, b, c] = columns
  [
    u16.wrap(a),
    u16.wrap(b),
    u16.wrap(c),
    u16.wrap(a >> 16),
    u16.wrap(b >> 16),
    u16.wrap(c >> 16),
    u16.wrap(a >> 32),
    u16.wrap(b >> 32),
    u16.wrap(c >> 32),
  ]
}

// Whether the counts have grown by just these blocks.
pub spec fn counts_more(blocks: [Block], before: [Block], seen: [[u16; 9]]) -> Bool {
  every tiles: [u16; 9] {
    cells_with(blocks, tiles) == cells_with(before, tiles) + seen.count_of(tiles)
  }
}

// Whether the table finds each block, and has none twice or with no cells.
pub spec fn WindowTable.is_sound(self) -> Bool {
  finds_all(@slots, @blocks) and are_distinct(@blocks)
}

spec fn finds_all(slots: [u32], blocks: [Block]) -> Bool {
  0 < slots.size <= 1 << 56
    and blocks.size <= u32.max_value()
    and every id, block in blocks { finds(slots, home_of(block.columns, slots.size), id + 1) }
}

pub spec fn are_distinct(blocks: [Block]) -> Bool {
  every id, block in blocks {
    block.cells > 0
      and (every column in block.columns { column < 1 << 48 })
      and every earlier in 0..id { blocks[earlier].columns != block.columns }
  }
}

pub proof fn tiles_differ(first: [u64; 3], second: [u64; 3]) {
  require every k in 0..3 { first[k] < 1 << 48 and second[k] < 1 << 48 }
  claim if tiles_in(first) == tiles_in(second) { first == second }
}

pub spec fn extends(blocks: [Block], before: [Block]) -> Bool {
  before.size <= blocks.size and every id, block in before { blocks[id].columns == block.columns }
}

// Whether each id is that of its cell's block.
pub spec fn are_ids_of(ids: [u32], blocks: [Block], seen: [[u16; 9]]) -> Bool {
  ids.size == seen.size
    and every x, id in ids { id < blocks.size and tiles_in(blocks[id].columns) == seen[x] }
}

spec fn columns_from(columns: [u64; batch_size + 2], x: Int) -> [u64; 3] {
  if 0 <= x < batch_size { [columns[x], columns[x + 1], columns[x + 2]] } else { [0; 3] }
}

spec fn tiles_from(columns: [u64; batch_size + 2], x: Int) -> [u16; 9] {
  tiles_in(columns_from(columns, x))
}

spec fn batch_of(columns: [u64; batch_size + 2], size: Int) -> [[u16; 9]] {
  range_list(0, size).map(x => tiles_from(columns, x))
}

// Whether some cells in a row have one block.
spec fn is_stretch(columns: [u64; batch_size + 2], start: Int, end: Int, size: Int) -> Bool {
  0 <= start < end <= size <= batch_size
    and (end == start + 1 or every x in start..end + 2 { columns[x] == columns[start] })
}

proof fn count_stretch(seen: [[u16; 9]], start: Int, end: Int) {
  decreases end
  require 0 <= start < end <= seen.size, every x in start..end { seen[x] == seen[start] }
  claim every tiles: [u16; 9] {
    seen[..end].count_of(tiles)
      == seen[..start].count_of(tiles) + if seen[start] == tiles { end - start } else { 0 }
  }

  if end > start + 1 { count_stretch(seen, start, end - 1) }
}

proof fn columns_are_block(
  columns: [u64; batch_size + 2],
  x: Int,
  above: [u16],
  row: [u16],
  below: [u16],
  at: Int,
) {
  require 0 <= x < batch_size,
    0 <= at < row.size - 2,
    above.size == row.size,
    below.size == row.size
  require every k in 0..3 {
    columns[x + k] == column_of(above[at + k], row[at + k], below[at + k])
  }

  claim tiles_from(columns, x) == block_in(above, row, below, at)
}
