// The rule table again, laid out for the painter's vector code and lookups.
//
// A cell's *key* is its kind times 256, plus a mask of the neighbors that have the same kind. Its
// *hash* mixes the key with two sums of the neighbors' kinds.

must not panic

part proofs/paint_tables

import ./level { Tile }
import ./pattern { Kind, Pattern, center, neighbors, shape_by_mask }
import ./rule_table { RuleTable }

// A pack numbers its kinds by their runs, so the tables only have to cover the first ones.
pub const common_kinds = 15
const max_tabled_kinds = 256

// Which sum each neighbor goes into. Opposite neighbors are in different ones.
pub const sum_of_neighbor = [0, 0, 1, 1, 0, 0, 1, 1]

// Values for `ignored`, which is ORed with a mask. The cell is skipped if that gives `all_alike`.
pub const all_alike: u16 = 0xff
const ignore_nothing: u16 = 0x100

// The pattern is padded, so that each of its rows can be loaded as a vector.
pub data ExactRule { pattern: [Kind; 14], tile: Tile }

// In the padding: 1 if the next rule has the same hash.
pub const has_twin = 13

pub type PaintTables {
  pub readonly tabled_kinds: Size,  // cells of later kinds have to ask the rule table

  // For each common kind, its *inner* tile, away from its edges, and whether its edges have it too.
  pub readonly inner_tiles: [Tile; common_kinds + 1],
  pub readonly ignored: [u16; common_kinds + 1],

  pub readonly tiles: List<Tile>,       // the shapes' rules, by key
  pub readonly is_suspect: List<Bool>,  // by hash: whether an exact rule has it
  pub readonly first_rule: List<u16>,   // by hash: where those rules begin
  pub readonly exact: List<ExactRule>,  // in the order of their hashes
} where tiles.size == 1 << 16 and is_suspect.size == 1 << 16 and first_rule.size == 1 << 16

pub fn PaintTables.new(rules: RuleTable) -> PaintTables {
  claim result.is_for(rules)

  tabled_kinds = count_tabled_kinds(rules)
  (inner_tiles, ignored) = list_common_kinds(rules, min(tabled_kinds, common_kinds))
  tiles = list_shape_tiles(rules, tabled_kinds)
  hashed = hash_exact_rules(rules, tabled_kinds)
  var is_suspect = List.filled(1 << 16, false), first_rule = List.filled(1 << 16, u16(0))
  var exact = List<ExactRule>()
  for at, (hash, pattern, tile) in hashed.first_items(1 << 16) {
    invariant is_suspect.size == 1 << 16 and first_rule.size == 1 << 16 and exact.size == at
    invariant every i in 0..at { lays_out(exact[i], hashed, i) }
    invariant every i in 0..at { is_suspect[hashed[i].0] and first_rule[hashed[i].0] <= i }
    invariant every h in 0..1 << 16 {
      if is_suspect[h] { first_rule[h] < at and hashed[first_rule[h]].0 == h }
    }

    if not is_suspect[hash] { (is_suspect[hash], first_rule[hash]) = (true, u16(at)) }
    var padded = [u16(0); 14]
    padded[..9].copy_from(pattern)
    if hashed.get(at + 1) is some(next) and next.0 == hash { padded[has_twin] = 1 }
    exact.push(ExactRule { pattern: padded, tile })
  }

  tables = PaintTables { tabled_kinds, inner_tiles, ignored, tiles, is_suspect, first_rule, exact }
  prove every i in 0..hashed.size { tables.leads_to(hashed[i].0, i) }

  tables
}

// Returns `inner_tiles` and `ignored`.
fn list_common_kinds(
  rules: RuleTable,
  count: Size,
) -> ([Tile; common_kinds + 1], [u16; common_kinds + 1]) {
  require count <= common_kinds, count <= rules.by_shape.size
  claim every kind in 0..common_kinds + 1 { may_skip(rules, kind, result.0[kind], result.1[kind]) }

  var inner_tiles = [i32(0); common_kinds + 1], ignored = [ignore_nothing; common_kinds + 1]
  for kind in 0..count {
    by_shape = rules.by_shape[kind]
    inner_tiles[kind] = rules.tile_for([u16(kind); 9])
    has_one_tile = by_shape.all(rule => rule.tile == by_shape[0].tile and not rule.has_exact)
    ignored[kind] = if has_one_tile { all_alike } else { 0 }
  }

  (inner_tiles, ignored)
}

fn list_shape_tiles(rules: RuleTable, tabled_kinds: Size) -> List<Tile> {
  require tabled_kinds <= max_tabled_kinds, tabled_kinds <= rules.by_shape.size
  claim result.size == 1 << 16
  claim every key in 0..256 * tabled_kinds { result[key] == shape_tile(rules, key) }

  var tiles = List.filled(1 << 16, i32(0))
  for kind in 0..tabled_kinds {
    by_shape = rules.by_shape[kind]
    for mask in 0..256 {
      tiles[256 * kind + mask] = by_shape[shape_by_mask[mask]].tile
    }
  }

  tiles
}

// Returns the tabled kinds' exact rules, in the order of their hashes.
fn hash_exact_rules(rules: RuleTable, tabled_kinds: Size) -> List<(u16, Pattern, Tile)> {
  claim result.size <= rules.exact.size and (tabled_kinds > 0 or result.size == 0)
  claim every j in 0..result.size {
    every i in 0..j { result[i].0 <= result[j].0 }
  }

  claim every rule in result {
    rule.0 == hash_of(rule.1) and rules.exact.get(rule.1) == rule.2
  }

  claim every pattern, _ in rules.exact {
    if pattern[center] < tabled_kinds {
      any rule in result { rule.1 == pattern }
    }
  }

  var hashed = List<(u16, Pattern, Tile)>()
  for pattern, tile in rules.exact {
    if pattern[center] < tabled_kinds { hashed.push((hash_of(pattern), pattern, tile)) }
  }

  hashed.sort_by_int(rule => rule.0)
  hashed
}

// A key has a byte for the kind, and `first_rule` has 16 bits for a rule.
fn count_tabled_kinds(rules: RuleTable) -> Size {
  claim result <= min(rules.by_shape.size, max_tabled_kinds)
  claim result == 0 or rules.exact.size <= 1 << 16

  if rules.exact.size > 1 << 16 { 0 } else { min(rules.by_shape.size, max_tabled_kinds) }
}

pub inline fn mix(key: u16, first_sum: u16, second_sum: u16) -> u16 {
  key +% first_sum *% 0x9e37 +% second_sum *% 0x3c6b
}

pub fn hash_of(pattern: Pattern) -> u16 {
  var key = pattern[center] <<% 8, sums = [u16(0); 2]
  for bit in 0..8 {
    neighbor = pattern[neighbors[bit]]
    if neighbor == pattern[center] { key +%= u16(1) << bit }
    sums[sum_of_neighbor[bit]] = sums[sum_of_neighbor[bit]] +% neighbor
  }

  mix(key, sums[0], sums[1])
}
