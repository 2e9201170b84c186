// Counts the distinct 3 by 3 blocks of tiles, and numbers them as they first appear.
part proofs/window_table

import ./probing { all_are_passed, entering, finds, is_passed }

// Each column has its three tiles, from the top in the lowest 16 bits.
pub data Block { columns: [u64; 3], cells: Size }

pub fn Block.tile(self) -> u16 { u16.wrap(@columns[1] >> 16) }

// In reading order.
pub inline fn Block.tiles(self) -> [u16; 9] {
  claim result == tiles_in(@columns)

  var tiles = [u16(0); 9]
  for place in 0..9 {
    tiles[place] = u16.wrap(@columns[place % 3] >> (16 * (place / 3)))
  }

  tiles
}

inline fn hash_of(first: u64, second: u64, third: u64) -> u64 {
  mixed = (first *% 0x9e37_79b9_7f4a_7c15).rotate_left(21)
    +% (second *% 0xa409_3822_299f_31d1).rotate_left(42)
    +% third
  (mixed ^ (mixed >> 29)) *% 0xd6e8_feb8_6659_fd93
}

pub type WindowTable {
  pub readonly blocks: List<Block>,
  slots: List<u32>,  // a hash table of places in `blocks`, plus 1

  // For one batch of cells.
  columns: [u64; batch_size + 2] = [0; batch_size + 2],
  starts: [Int; batch_size + 1] = [0; batch_size + 1],  // of the stretches that have one block
  homes: [Int; batch_size] = [0; batch_size],
}

// A lookup waits for memory twice, so each of a batch's is fetched while the others are.
const batch_size = 256

// How many cells with this block have been counted.
pub spec fn cells_with(blocks: [Block], tiles: [u16; 9]) -> Int {
  blocks.sum(block => if tiles_in(block.columns) == tiles { Int(block.cells) } else { 0 })
}

// The block around each cell of a row.
pub spec fn blocks_along(above: [u16], row: [u16], below: [u16]) -> [[u16; 9]] {
  require above.size == row.size, below.size == row.size

  range_list(0, row.size - 2).map(x => block_in(above, row, below, x))
}

pub spec fn block_in(a: [u16], b: [u16], c: [u16], x: Int) -> [u16; 9] {
  if not 0 <= x < min(a.size, min(b.size, c.size)) - 2 { return [0; 9] }
  [a[x], a[x + 1], a[x + 2], b[x], b[x + 1], b[x + 2], c[x], c[x + 1], c[x + 2]]
}

pub fn WindowTable.new() -> WindowTable {
  claim result.blocks.is_empty() and result.is_sound()

  WindowTable { blocks: [], slots: List.filled(4 * batch_size, u32(0)) }
}

inline fn home_of(columns: [u64; 3], slot_count: Size) -> Int {
  Int(hash_of(columns[0], columns[1], columns[2]).mul_high(u64(slot_count)))
}

// Sets each cell's id. The three rows have a cell of margin at both ends.
pub simd fn WindowTable.add_row(
  edit self,
  above: [u16],
  row: [u16],
  below: [u16],
  edit ids: [u32],
) {
  require row.size == ids.size + 2, above.size == row.size, below.size == row.size
  spec seen = blocks_along(above, row, below)
  proved require @is_sound()
  claim @is_sound() and extends(@blocks, old @blocks)
  claim counts_more(@blocks, old @blocks, seen) and are_ids_of(ids, @blocks, seen)

  var first = 0
  while first < ids.size {
    invariant 0 <= first <= ids.size and counts_more(@blocks, old @blocks, seen[..first])
    invariant @is_sound()
      and extends(@blocks, old @blocks)
      and are_ids_of(ids[..first], @blocks, seen[..first])

    size = min(ids.size - first, batch_size)
    if 2 * (@blocks.size + size) > @slots.size { @grow() }
    for x in 0..size + 2 {
      at = first + x
      @columns[x] = column_of(above[at], row[at], below[at])
    }

    prove every x in 0..size { tiles_from(@columns, x) == seen[first + x] } by {
      columns_are_block(@columns, x, above, row, below, first + x)
    }

    prove batch_of(@columns, size) == seen[first..first + size]
    @add_batch(edit ids[first..first + size])
    first += size
  }
}

inline fn column_of(above: u16, middle: u16, below: u16) -> u64 {
  u64(above) | (u64(middle) << 16) | (u64(below) << 32)
}

inline fn WindowTable.add_batch(edit self, edit ids: [u32]) {
  require 1 <= ids.size <= batch_size
  spec seen = batch_of(old @columns, ids.size)
  proved require @is_sound(), every x in 0..ids.size + 2 { @columns[x] < 1 << 48 }
  claim @is_sound() and extends(@blocks, old @blocks)
  claim counts_more(@blocks, old @blocks, seen) and are_ids_of(ids, @blocks, seen)

  count = @find_stretches(ids.size)
  for at in 0..count {
    x = @starts[at]
    @homes[at] = home_of([@columns[x], @columns[x + 1], @columns[x + 2]], @slots.size)
    @slots.prefetch(@homes[at])
  }

  for home in @homes[..count] { @blocks.prefetch(max(Int(@slots[home]) - 1, 0)) }
  for at in 0..count {
    invariant counts_more(@blocks, old @blocks, seen[..@starts[at]])
    invariant are_ids_of(ids[..@starts[at]], @blocks, seen[..@starts[at]])

    (x, end) = (@starts[at], @starts[at + 1])
    prove every other in x..end { seen[other] == seen[x] }
    proof count_stretch(seen, x, end)
    id = @count_cells([@columns[x], @columns[x + 1], @columns[x + 2]], @homes[at], end - x)
    ids[x] = id
    if end > x + 1 { ids[x..end].fill(id) }
  }
}

// Sets `starts`, and returns how many stretches there are.
inline fn WindowTable.find_stretches(edit self, size: Int) -> Int {
  require 1 <= size <= batch_size
  claim 1 <= result <= size and @starts[0] == 0 and @starts[result] == size
  claim every at in 0..result { is_stretch(@columns, @starts[at], @starts[at + 1], size) }

  var count = 1
  @starts[0] = 0
  for x in 1..size {
    invariant is_stretch(@columns, @starts[count - 1], x, size)

    column = @columns[x]
    @starts[count] = x
    count += Int(
      (@columns[x - 1] ^ column) | (@columns[x + 1] ^ column) | (@columns[x + 2] ^ column) != 0
    )
  }

  @starts[count] = size
  count
}

// Returns the block's place.
inline fn WindowTable.count_cells(edit self, columns: [u64; 3], home: Int, cells: Size) -> u32 {
  proved require @is_sound(), home == home_of(columns, @slots.size), cells > 0
  proved require every column in columns { column < 1 << 48 }
  claim @is_sound() and extends(@blocks, old @blocks) and @slots.size == old @slots.size
  claim result < @blocks.size and @blocks[result].columns == columns
  claim every tiles: [u16; 9] {
    cells_with(@blocks, tiles)
      == cells_with(old @blocks, tiles) + if tiles == tiles_in(columns) { cells } else { 0 }
  }

  var at = home
  while @slots[at] != 0 {
    invariant every slot, entry in @slots {
      if is_passed(slot, home, at) { @blocks.get(Int(entry) - 1)?.columns != columns }
    }

    id = @slots[at] - 1
    if @blocks[id].columns == columns {
      @blocks[id].cells += cells
      return id
    }

    at = if at + 1 == @slots.size { 0 } else { at + 1 }
  }

  proof all_are_passed(@slots, home, at)

  @blocks.push(Block { columns, cells })
  entry = u32(@blocks.size)
  proof entering(@slots, home, at, entry)
  @slots[at] = entry
  entry - 1
}

fn WindowTable.grow(edit self) {
  proved require @slots.size > 0
  claim finds_all(@slots, @blocks)

  @slots = List.filled(4 * @slots.size, u32(0))
  for id, block in @blocks {
    home = home_of(block.columns, @slots.size)
    var at = home
    while @slots[at] != 0 {
      at = if at + 1 == @slots.size { 0 } else { at + 1 }
    }

    entry = u32(id + 1)
    proof entering(@slots, home, at, entry)
    @slots[at] = entry
  }
}
