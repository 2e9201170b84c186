// Chooses the tiles for a strip of a row, in three passes. Vector code gives every cell its kind's
// inner tile, and lists the cells at edges. Those look up their shapes' tiles. Then the *suspects*,
// the few edges that have an exact rule's hash, are compared with that rule.
//
// The rows of kinds have a cell of margin, so the pattern of the strip's cell x starts at x.

must not panic

part proofs/painter

import masks
import ./damaged { Damaged }
import ./level { Tile }
import ./paint_tables {
  PaintTables, all_alike, common_kinds, has_twin, hash_of, mix, shape_tile, sum_of_neighbor,
}
import ./pattern { Kind, Pattern, center, mask_of, outside }
import ./rule_table { RuleTable }

// A byte can name any cell of a strip.
pub const strip_size = 256
pub type StripSize = Int where 1 <= it <= strip_size

// How many kinds may be read from each row, however short the strip is.
pub const strip_reach = strip_size + 8

const lanes = 32
type Lanes = [u16; lanes]

// The bits of a mask for the neighbors on each side.
const north_bits: u16 = 0b0000_0111
const south_bits: u16 = 0b1110_0000
const west_bits: u16 = 0b0010_1001
const east_bits: u16 = 0b1001_0100

// The kinds of a strip's cells, and of those above and below them.
pub data Strip { above: [Kind], row: [Kind], below: [Kind], size: StripSize }
  where above.size == strip_reach and row.size == strip_reach and below.size == strip_reach

pub spec fn Strip.pattern(self, x: Int) -> Pattern {
  require 0 <= x < strip_size

  (a, b, c) = (@above, @row, @below)
  [a[x], a[x + 1], a[x + 2], b[x], b[x + 1], b[x + 2], c[x], c[x + 1], c[x + 2]]
}

// Whether the outside only comes in whole sides, as it does around a level.
pub spec fn Strip.is_framed(self) -> Bool {
  (every x in 1..@size + 1 { @row[x] != outside }) and every x in 0..@size + 2 {
    (@above[x] == outside) == (@above[1] == outside or @row[x] == outside)
      and (@below[x] == outside) == (@below[1] == outside or @row[x] == outside)
  }
}

pub spec fn Strip.has_kinds_below(self, count: Int) -> Bool {
  every x in 1..@size + 1 { @row[x] < count }
}

// What one pass leaves for the next. The lists have room for 8 bytes to be stored at their ends.
pub type Painter {
  keys: [u16; strip_size] = [0; strip_size],
  hashes: [u16; strip_size] = [0; strip_size],
  edges: [u8; strip_size + 8] = [0; strip_size + 8],     // cells
  suspects: [u8; strip_size + 8] = [0; strip_size + 8],  // places in `edges`
}

pub fn Painter.new() -> Painter { Painter {} }

// Paints the strip at the start of `out`, and may write anything after it. It calls `meanwhile`
// once for each vector, so that work which mostly waits for its own results can overlap with this.
pub inline fn Painter.paint(
  edit self,
  rules: ProofOnly<RuleTable>,
  tables: PaintTables,
  strip: Strip,
  edit out: [Tile],
  meanwhile: fn(),
) {
  require out.size == strip_size
  proved require tables.is_for(rules), strip.is_framed()
  claim every x in 0..strip.size {
    if strip.row[x + 1] < tables.tabled_kinds { out[x] == rules.ruled_tile(strip.pattern(x)) }
  }

  edges = @find_edges(tables, strip, edit out, meanwhile)

  // In a shape, the outside counts as the cell's own kind.
  if strip.row[0] == outside { @keys[0] |= west_bits }
  if strip.row[strip.size + 1] == outside { @keys[strip.size - 1] |= east_bits }
  prove every x in 0..strip.size { @keys[x] == closed_key(strip.pattern(x)) }
  suspects = @paint_edges(tables, edges, edit out)
  spec shaped = out
  @paint_suspects(tables, strip, suspects, edit out)
  prove every x in 0..strip.size {
    if strip.row[x + 1] < tables.tabled_kinds { out[x] == rules.ruled_tile(strip.pattern(x)) }
  } by {
    hashes_agree(strip.pattern(x))
    key_has_shape(strip.pattern(x))
    prove shaped[x] == shape_tile(rules, @keys[x]) or not is_edge(tables, strip.pattern(x))
    if not is_edge(tables, strip.pattern(x)) {
      skipped_cell_has_inner_tile(rules, tables, strip.pattern(x))
    }
  }
}

// Returns how many edges it listed.
inline fn Painter.find_edges(
  edit self,
  tables: PaintTables,
  strip: Strip,
  edit out: [Tile],
  meanwhile: fn(),
) -> Int {
  require out.size == strip_size
  proved require strip.is_framed()
  claim 0 <= result <= strip_size
  claim every x in 0..strip.size { @has_scanned(tables, strip, out, x) }
  claim every x in 0..strip.size {
    if is_edge(tables, strip.pattern(x)) { lists(@edges, result, x) }
  }

  outside_bits = (if strip.above[1] == outside { north_bits } else { 0 })
    | (if strip.below[1] == outside { south_bits } else { 0 })
  (inner_tiles, ignored) = (copy tables.inner_tiles, copy tables.ignored)

  var count = 0, at = 0, offsets = u64(0)
  while at < strip.size {
    // A cell is listed at most once, so the list never gets ahead of the cells.
    invariant at % lanes == 0 and 0 <= count <= at <= strip_size
    invariant offsets == offsets_from(at)
    invariant every x in 0..min(at, strip.size) { @has_scanned(tables, strip, out, x) }
    invariant every x in 0..min(at, strip.size) {
      if is_edge(tables, strip.pattern(x)) { lists(@edges, count, x) }
    }

    meanwhile()
    (keys, hashes) = describe(strip, at)
    @note(at, keys, outside_bits, hashes)
    paint_inner(inner_tiles, strip, at, edit out)
    unalike = find_unalike(ignored, load(strip.row, at + 1), keys)
    found = unalike & first_lanes[strip.size - at]
    prove every k in 0..min(lanes, strip.size - at) {
      keys[k] | outside_bits == open_key(strip.pattern(at + k))
    } by {
      key_is_open(strip, at + k, outside_bits)
    }

    prove every x in at..min(at + lanes, strip.size) { @has_scanned(tables, strip, out, x) }
    prove every k in 0..min(lanes, strip.size - at) {
      if is_edge(tables, strip.pattern(at + k)) { (found >> k) & 1 == 1 }
    } by {
      unfold is_edge(tables, strip.pattern(at + k))
      lane_is_kept(unalike, strip.size - at, k)
    }

    for part in 0..lanes / 8 {
      invariant offsets == offsets_from(at + 8 * part) and 0 <= count <= at + 8 * part
      invariant every x in 0..min(at + 8 * part, strip.size) {
        if is_edge(tables, strip.pattern(x)) { lists(@edges, count, x) }
      }

      append_bits(edit @edges, edit count, u8.wrap(found >> (8 * part)), edit offsets)
    }

    at += lanes
  }

  // The next pass takes eight at a time, so it may paint cell 0 again.
  @edges.store_le64(count, 0)
  count
}

// Returns the keys and the hashes of a vector of cells.
inline fn describe(strip: Strip, at: Int) -> (Lanes, Lanes) {
  require 0 <= at <= strip_size - lanes
  claim every k in 0..lanes { result.0[k] == key_of(strip.pattern(at + k)) }
  claim every k in 0..lanes { result.1[k] == edge_hash(strip.pattern(at + k)) }

  kinds = load(strip.row, at + 1)
  var keys = [u16(0); lanes], sums = [[u16(0); lanes]; 2], hashes = [u16(0); lanes]
  for k in 0..lanes { keys[k] = kinds[k] <<% 8 }
  compare(0, load(strip.above, at), kinds, edit keys, edit sums)
  compare(1, load(strip.above, at + 1), kinds, edit keys, edit sums)
  compare(2, load(strip.above, at + 2), kinds, edit keys, edit sums)
  compare(3, load(strip.row, at), kinds, edit keys, edit sums)
  compare(4, load(strip.row, at + 2), kinds, edit keys, edit sums)
  compare(5, load(strip.below, at), kinds, edit keys, edit sums)
  compare(6, load(strip.below, at + 1), kinds, edit keys, edit sums)
  compare(7, load(strip.below, at + 2), kinds, edit keys, edit sums)
  for k in 0..lanes { hashes[k] = mix(keys[k], sums[0][k], sums[1][k]) }
  (keys, hashes)
}

inline fn Painter.note(edit self, at: Int, keys: Lanes, outside_bits: u16, hashes: Lanes) {
  require 0 <= at <= strip_size - lanes
  claim every x in 0..at {
    @keys[x] == (old @keys)[x] and @hashes[x] == (old @hashes)[x]
  }

  claim every x in at..at + lanes {
    @keys[x] == keys[x - at] | outside_bits and @hashes[x] == hashes[x - at]
  }

  for k in 0..lanes { @keys[at + k] = keys[k] | outside_bits }
  for k in 0..lanes { @hashes[at + k] = hashes[k] }
}

// A cell of an uncommon kind gets the wrong tile here, but it's always listed as an edge.
inline fn paint_inner(inner_tiles: [Tile; 16], strip: Strip, at: Int, edit out: [Tile]) {
  require 0 <= at <= strip_size - lanes, out.size == strip_size
  claim every x in 0..at + lanes {
    out[x] == if x < at { (old out)[x] } else { inner_tiles[strip.row[x + 1] & 15] }
  }

  for half in 0..2 {
    invariant every x in 0..at + 16 * half {
      out[x] == if x < at { (old out)[x] } else { inner_tiles[strip.row[x + 1] & 15] }
    }

    var wide = [u32(0); 16], inner = [i32(0); 16]
    for k in 0..16 { wide[k] = strip.row[at + 1 + 16 * half + k] }
    for k in 0..16 { inner[k] = inner_tiles[Int(wide[k] & 15)] }
    prove every k in 0..16 {
      inner[k] == inner_tiles[strip.row[at + 1 + 16 * half + k] & 15]
    }

    for k in 0..16 { out[at + 16 * half + k] = inner[k] }
  }
}

// Has a bit for each cell that's at an edge.
inline fn find_unalike(ignored: [u16; 16], kinds: Lanes, keys: Lanes) -> u32 {
  claim every k in 0..lanes {
    if (keys[k] & 0xff) | ignored[min(kinds[k], common_kinds)] != all_alike {
      (result >> k) & 1 == 1
    }
  }

  var common = [u16(0); lanes], alike = [u16(0); lanes]
  for k in 0..lanes { common[k] = min(kinds[k], common_kinds) }
  for k in 0..lanes { alike[k] = (keys[k] & 0xff) | ignored[Int(common[k] & 15)] }
  prove every k in 0..lanes {
    alike[k] == (keys[k] & 0xff) | ignored[min(kinds[k], common_kinds)]
  }

  masks.bitmask_x32(k => alike[k] != all_alike)
}

inline fn load(row: [Kind], at: Int) -> Lanes {
  require 0 <= at <= row.size - lanes
  claim every k in 0..lanes { result[k] == row[at + k] }

  var kinds = [u16(0); lanes]
  for k in 0..lanes { kinds[k] = row[at + k] }
  kinds
}

// Adds one of the eight neighbors to the keys and the sums.
inline fn compare(
  bit: Int,
  neighbors: Lanes,
  kinds: Lanes,
  edit keys: Lanes,
  edit sums: [Lanes; 2],
) {
  require 0 <= bit < 8
  claim every k in 0..lanes {
    keys[k] == (old keys)[k] +% bit_if(neighbors[k] == kinds[k], u16(1) << bit)
      and sums[sum_of_neighbor[bit]][k] == (old sums)[sum_of_neighbor[bit]][k] +% neighbors[k]
      and sums[1 - sum_of_neighbor[bit]][k] == (old sums)[1 - sum_of_neighbor[bit]][k]
  }

  sum = sum_of_neighbor[bit]
  for k in 0..lanes {
    keys[k] = if neighbors[k] == kinds[k] { keys[k] +% (u16(1) << bit) } else { keys[k] }
    sums[sum][k] = sums[sum][k] +% neighbors[k]
  }
}

// Returns how many suspects it listed.
inline fn Painter.paint_edges(edit self, tables: PaintTables, edges: Int, edit out: [Tile]) -> Int {
  require 0 <= edges <= strip_size, out.size == strip_size
  claim 0 <= result <= strip_size
  claim every x in 0..strip_size {
    (out[x] == (old out)[x] and not lists(@edges, edges, x)) or @has_shaped(tables, out, result, x)
  }

  (tiles, is_suspect) = (tables.tiles[..1 << 16], tables.is_suspect[..1 << 16])
  var count = 0, at = 0, offsets = u64(0)
  while at < edges {
    invariant at % 8 == 0 and 0 <= count <= at <= strip_size
    invariant offsets == offsets_from(at)

    var found = 0
    for k in reverse 0..8 {
      x = @edges[at + k]
      out[x] = tiles[@keys[x]]
      found = 2 * found + Int(is_suspect[@hashes[x]])
    }

    prove every k in 0..8 {
      if is_suspect[@hashes[@edges[at + k]]] { (u8(found) >> k) & 1 == 1 }
    }

    append_bits(edit @suspects, edit count, u8(found), edit offsets)
    at += 8
  }

  count
}

inline fn Painter.paint_suspects(
  self,
  tables: PaintTables,
  strip: Strip,
  suspects: Int,
  edit out: [Tile],
) {
  require 0 <= suspects <= strip_size, out.size == strip_size
  claim every x in 0..strip_size {
    has_exact_tile(tables, strip, out, x)
      or (out[x] == (old out)[x] and not @is_due(tables, strip, suspects, x))
  }

  (exact, first_rule) = (tables.exact[..], tables.first_rule[..1 << 16])
  for place in @suspects[..suspects] {
    x = Int(@edges[place])
    var at = Int(first_rule[@hashes[x]]), tile = out[x]
    while at < exact.size {
      invariant is_exact_tile(tables, strip.pattern(x), tile)
        or (tile == out[x] and every passed in first_rule[@hashes[x]]..min(at, exact.size) {
          exact[passed].cells() != strip.pattern(x)
        })

      rule = exact[at]
      var same = u32(0)
      for k in 0..8 {
        is_same = (strip.above[x + k] == rule.pattern[k])
          & (strip.row[x + k] == rule.pattern[3 + k])
          & (strip.below[x + k] == rule.pattern[6 + k])
        same |= if is_same { u32(1) << k } else { 0 }
      }

      prove (same & 0b111 == 0b111) == (rule.cells() == strip.pattern(x))

      // Loading this first lets the choice be made without a branch.
      rules_tile = rule.tile
      tile = if same & 0b111 == 0b111 { rules_tile } else { tile }
      if rule.pattern[has_twin] == 0 { break }
      at += 1
    }

    out[x] = tile
  }
}

// Paints the cells of the kinds that the tables leave out.
pub inline fn paint_untabled(rules: RuleTable, tabled_kinds: Size, strip: Strip, edit out: [Tile])
    fails Damaged {
  require out.size == strip_size
  proved require strip.has_kinds_below(rules.by_shape.size)
  claim never fails
  claim every x in 0..strip.size {
    out[x]
      == if strip.row[x + 1] < tabled_kinds {
        (old out)[x]
      } else {
        rules.ruled_tile(strip.pattern(x))
      }
  }

  if tabled_kinds == rules.by_shape.size { return }
  for x in 0..strip.size {
    if strip.row[x + 1] < tabled_kinds { continue }
    var pattern: Pattern = [outside; 9]
    for k in 0..3 {
      pattern[k] = strip.above[x + k]
      pattern[3 + k] = strip.row[x + k]
      pattern[6 + k] = strip.below[x + k]
    }

    if pattern[center] >= rules.by_shape.size { fail :malformed }
    out[x] = rules.tile_for(pattern)
  }
}

// Appends the places of a byte's set bits to a list, with no branch. Each byte of `offsets` is the
// place of its first bit.
inline fn append_bits(
  edit list: [u8; strip_size + 8],
  edit count: Int,
  bits: u8,
  edit offsets: u64,
) {
  require 0 <= count <= strip_size
  spec first = Int(old offsets & 0xff)
  proved require offsets == offsets_from(first), first <= 248
  claim old count <= count <= old count + 8
  claim offsets == offsets_from(first + 8)
  claim every x in 0..strip_size {
    if lists(old list, old count, x)
        or (first <= x < first + 8 and (bits >> (x - first)) & 1 == 1) {
      lists(list, count, x)
    }
  }

  list.store_le64(count, set_bits[bits] +% offsets)
  prove every bit in 0..8 {
    if (bits >> bit) & 1 == 1 {
      rank_of(bits, bit) < bits.count_ones() and list[count + rank_of(bits, bit)] == first + bit
    }
  } by {
    set_bit_is_listed(bits, first, bit)
  }

  count += bits.count_ones()
  offsets = offsets +% 0x0808_0808_0808_0808
}

// For each byte, the places of its set bits, a byte each.
const set_bits: [u64; 256] = list_set_bits()

fn list_set_bits() -> [u64; 256] {
  var lists = [u64(0); 256]
  for byte in 0..256 {
    for bit in reverse 0..8 {
      if (byte >> bit) & 1 == 1 { lists[byte] = (lists[byte] <<% 8) | u64(bit) }
    }
  }

  lists
}

// By how many of a strip's cells are left, a mask of the lanes that have one.
const first_lanes: [u32; strip_size + 1] = list_first_lanes()

fn list_first_lanes() -> [u32; strip_size + 1] {
  var lanes_by_count = [u32.max_value(); strip_size + 1]
  for count in 0..lanes { lanes_by_count[count] = (u32(1) << count) - 1 }
  lanes_by_count
}
