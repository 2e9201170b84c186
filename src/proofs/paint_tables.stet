// What it means for the painter's tables to have the rules.
part of paint_tables

pub spec fn PaintTables.is_for(self, rules: RuleTable) -> Bool {
  @tabled_kinds <= min(rules.by_shape.size, max_tabled_kinds)
    and (every kind in 0..common_kinds + 1 {
      may_skip(rules, kind, @inner_tiles[kind], @ignored[kind])
    })
    and (every key in 0..256 * @tabled_kinds { @tiles[key] == shape_tile(rules, key) })
    and (every rule in @exact { rules.exact.get(rule.cells()) == rule.tile })
    and every pattern, _ in rules.exact {
      if pattern[center] < @tabled_kinds { @finds(pattern) }
    }
}

// Whether the cells that a kind's `ignored` lets the painter skip all have its inner tile.
pub spec fn may_skip(rules: RuleTable, kind: Int, inner_tile: Tile, ignored: u16) -> Bool {
  if ignored == ignore_nothing { return true }
  if not 0 <= kind < min(common_kinds, rules.by_shape.size) { return false }
  if ignored == 0 { return inner_tile == rules.ruled_tile([u16(kind); 9]) }
  ignored == all_alike
    and every rule in rules.by_shape[kind] { rule.tile == inner_tile and not rule.has_exact }
}

pub spec fn shape_tile(rules: RuleTable, key: Int) -> Tile {
  if not 0 <= key < 256 * rules.by_shape.size { return 0 }
  rules.by_shape[key / 256][shape_by_mask[key % 256]].tile
}

pub spec fn ExactRule.cells(self) -> Pattern {
  p = @pattern
  [p[0], p[1], p[2], p[3], p[4], p[5], p[6], p[7], p[8]]
}

// Whether following the twins from a hash's first rule gets to the rule at this place.
pub spec fn PaintTables.leads_to(self, hash: u16, place: Int) -> Bool {
  @is_suspect[hash]
    and @first_rule[hash] <= place < @exact.size
    and every at in @first_rule[hash]..place { @exact[at].pattern[has_twin] != 0 }
}

pub spec fn PaintTables.finds(self, pattern: Pattern) -> Bool {
  any place in 0..@exact.size {
    @exact[place].cells() == pattern and @leads_to(hash_of(pattern), place)
  }
}

spec fn lays_out(rule: ExactRule, hashed: [(u16, Pattern, Tile)], at: Int) -> Bool {
  0 <= at < hashed.size
    and rule.cells() == hashed[at].1
    and rule.tile == hashed[at].2
    and (rule.pattern[has_twin] != 0 or at + 1 == hashed.size or hashed[at + 1].0 != hashed[at].0)
}
