// What each of the painter's passes leaves for the next.
part of painter

// A pattern's kind times 256, plus a mask of the neighbors that have the same kind.
spec fn key_of(p: Pattern) -> u16 {
  (p[4] <<% 8)
    +% bit_if(p[0] == p[4], 1)
    +% bit_if(p[1] == p[4], 2)
    +% bit_if(p[2] == p[4], 4)
    +% bit_if(p[3] == p[4], 8)
    +% bit_if(p[5] == p[4], 16)
    +% bit_if(p[6] == p[4], 32)
    +% bit_if(p[7] == p[4], 64)
    +% bit_if(p[8] == p[4], 128)
}

spec fn bit_if(is_set: Bool, bits: u16) -> u16 {
  if is_set { bits } else { 0 }
}

spec fn is_edge(tables: PaintTables, p: Pattern) -> Bool {
  opaque

  (key_of(p) & 0xff) | tables.ignored[min(p[center], common_kinds)] != all_alike
}

spec fn edge_hash(p: Pattern) -> u16 {
  opaque

  mix(key_of(p), p[0] +% p[1] +% p[5] +% p[6], p[2] +% p[3] +% p[7] +% p[8])
}

// The key by which the first pass leaves a cell, before the level's sides are put in.
spec fn open_key(p: Pattern) -> u16 {
  opaque

  key_of(p) | bit_if(p[1] == outside, north_bits) | bit_if(p[7] == outside, south_bits)
}

spec fn lists(list: [u8; strip_size + 8], count: Int, x: Int) -> Bool {
  any at in 0..min(count, strip_size + 8) { list[at] == x }
}

// What the first pass does for a cell, apart from listing it.
spec fn Painter.has_scanned(self, tables: PaintTables, strip: Strip, out: [Tile], x: Int) -> Bool {
  0 <= x < min(strip_size, out.size)
    and @keys[x] == open_key(strip.pattern(x))
    and @hashes[x] == edge_hash(strip.pattern(x))
    and out[x] == tables.inner_tiles[strip.row[x + 1] & 15]
}

spec fn is_suspected(painter: Painter, suspects: Int, x: Int) -> Bool {
  any at in 0..min(suspects, strip_size) { painter.edges[painter.suspects[at]] == x }
}

// What the second pass does for an edge.
spec fn Painter.has_shaped(self, tables: PaintTables, out: [Tile], suspects: Int, x: Int) -> Bool {
  0 <= x < min(strip_size, out.size)
    and out[x] == tables.tiles[@keys[x]]
    and if tables.is_suspect[@hashes[x]] { is_suspected(self, suspects, x) }
}

spec fn is_exact_tile(tables: PaintTables, pattern: Pattern, tile: Tile) -> Bool {
  any rule in tables.exact { rule.cells() == pattern and rule.tile == tile }
}

spec fn has_exact_tile(tables: PaintTables, strip: Strip, out: [Tile], x: Int) -> Bool {
  0 <= x < min(strip_size, out.size) and is_exact_tile(tables, strip.pattern(x), out[x])
}

// Whether the third pass has to give a cell an exact rule's tile.
spec fn Painter.is_due(self, tables: PaintTables, strip: Strip, suspects: Int, x: Int) -> Bool {
  0 <= x < strip_size
    and is_suspected(self, suspects, x)
    and @hashes[x] == hash_of(strip.pattern(x))
    and tables.finds(strip.pattern(x))
}

spec fn offsets_from(first: Int) -> u64 { u64.wrap(first) *% 0x0101_0101_0101_0101 }

// The place of a set bit in its byte's list.
spec fn rank_of(bits: u8, bit: Int) -> Int {
  require 0 <= bit < 8

  (bits & ((u8(1) << bit) - 1)).count_ones()
}

proof fn set_bits_are_listed(bits: u8, bit: Int) {
  require 0 <= bit < 8, (bits >> bit) & 1 == 1
  claim set_bits[bits] & 0xf8f8_f8f8_f8f8_f8f8 == 0
  claim byte_of(set_bits[bits], rank_of(bits, bit)) == bit
}

proof fn offsets_add(word: u64, first: Int) {
  require word & 0xf8f8_f8f8_f8f8_f8f8 == 0, 0 <= first <= 248
  claim every k in 0..8 {
    byte_of(word +% offsets_from(first), k) == byte_of(word, k) + first
  }
}

proof fn set_bit_is_listed(bits: u8, first: Int, bit: Int) {
  require 0 <= bit < 8, (bits >> bit) & 1 == 1, 0 <= first <= 248
  claim rank_of(bits, bit) < bits.count_ones()
  claim byte_of(set_bits[bits] +% offsets_from(first), rank_of(bits, bit)) == first + bit

  set_bits_are_listed(bits, bit)
  offsets_add(set_bits[bits], first)
}

proof fn hashes_agree(p: Pattern) {
  claim edge_hash(p) == hash_of(p)

  unfold edge_hash(p)
}

// Whether the outside only comes in whole sides.
spec fn is_framed(p: Pattern) -> Bool {
  p[4] != outside
    and (p[0] == outside) == (p[1] == outside or p[3] == outside)
    and (p[2] == outside) == (p[1] == outside or p[5] == outside)
    and (p[6] == outside) == (p[7] == outside or p[3] == outside)
    and (p[8] == outside) == (p[7] == outside or p[5] == outside)
}

spec fn closed_key(p: Pattern) -> u16 {
  open_key(p) | bit_if(p[3] == outside, west_bits) | bit_if(p[5] == outside, east_bits)
}

proof fn key_has_shape(p: Pattern) {
  require is_framed(p), p[center] < 256
  claim closed_key(p) == 256 * p[center] + mask_of(p)
}

// A cell that isn't an edge needs nothing but its kind's inner tile.
proof fn skipped_cell_has_inner_tile(rules: RuleTable, tables: PaintTables, p: Pattern) {
  require tables.is_for(rules), not is_edge(tables, p)
  claim tables.inner_tiles[p[center] & 15] == rules.ruled_tile(p)
}

proof fn key_is_open(strip: Strip, x: Int, outside_bits: u16) {
  require strip.is_framed(), 0 <= x < strip.size
  require outside_bits
    == bit_if(strip.above[1] == outside, north_bits) | bit_if(strip.below[1] == outside, south_bits)
  claim key_of(strip.pattern(x)) | outside_bits == open_key(strip.pattern(x))

  prove (strip.above[x + 1] == outside) == (strip.above[1] == outside)
}

proof fn lane_is_kept(found: u32, count: Int, k: Int) {
  require 0 <= k < min(count, lanes), count <= strip_size
  claim if (found >> k) & 1 == 1 { ((found & first_lanes[count]) >> k) & 1 == 1 }
}
