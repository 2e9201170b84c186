// The shared rule table, as a game holds it while it unpacks levels.

must not panic

import cursor/low_bits { Reader }
import ./codes { read_index, read_number }
import ./damaged { Damaged }
import ./format
import ./level { Tile }
import ./pattern { Kind, Pattern, center, neighbors, outside, shape_count, shape_of }

pub data ShapeRule {
  tile: Tile,
  has_exact: Bool = false,  // some pattern of this shape has an exact rule
}

pub type RuleTable {
  pub readonly by_shape: List<[ShapeRule; shape_count]>,  // by kind
  pub readonly exact: Map<Pattern, Tile>,
}
  claim is_marked(@by_shape, @exact)

// Whether each exact rule is noted in its shape's.
spec fn is_marked(by_shape: [[ShapeRule; shape_count]], exact: Map<Pattern, Tile>) -> Bool {
  every pattern, _ in exact {
    pattern[center] < by_shape.size and by_shape[pattern[center]][shape_of(pattern)].has_exact
  }
}

// The tile of a pattern's exact rule, or else of its shape's.
pub spec fn RuleTable.ruled_tile(self, pattern: Pattern) -> Tile {
  if pattern[center] >= @by_shape.size { return 0 }
  @exact.get(pattern) else @by_shape[pattern[center]][shape_of(pattern)].tile
}

pub fn RuleTable.tile_for(self, pattern: Pattern) -> Tile {
  require pattern[center] < @by_shape.size
  claim result == @ruled_tile(pattern)

  rule = @by_shape[pattern[center]][shape_of(pattern)]
  if rule.has_exact { @exact.get(pattern) else rule.tile } else { rule.tile }
}

pub fn read_rule_table(edit reader: Reader, kind_count: u16, palette: [Tile]) -> RuleTable
    fails Damaged {
  require palette.size <= outside
  claim if succeeds { result.by_shape.size == kind_count }

  var by_shape = List<[ShapeRule; shape_count]>(), exact = Map<Pattern, Tile>()
  for kind in 0..Int(kind_count) {
    invariant by_shape.size == kind and is_marked(by_shape, exact)

    var rules = read_shape_rules(edit reader, palette)
    for _ in 0..read_number(edit reader) {
      invariant is_marked(by_shape + [rules], exact)

      pattern = read_pattern(edit reader, u16(kind), kind_count)
      exact[pattern] = read_tile(edit reader, palette)
      rules[shape_of(pattern)].has_exact = true
    }

    by_shape.push(rules)
  }

  RuleTable { by_shape, exact }
}

pub inline fn read_tile(edit reader: Reader, palette: [Tile]) -> Tile fails Damaged {
  require palette.size <= outside

  palette[read_index(edit reader, palette.size)]
}

fn read_shape_rules(edit reader: Reader, palette: [Tile]) -> [ShapeRule; shape_count]
    fails Damaged {
  require palette.size <= outside

  var rules = [ShapeRule { tile: read_tile(edit reader, palette) }; shape_count], next = 0
  for _ in 0..read_number(edit reader) {
    shape = next + read_number(edit reader, format.shape_gap_order)
    if shape >= shape_count { fail :malformed }
    rules[shape].tile = read_tile(edit reader, palette)
    next = shape + 1
  }

  rules
}

fn read_pattern(edit reader: Reader, kind: Kind, kind_count: u16) -> Pattern fails Damaged {
  claim if succeeds { result[center] == kind }

  var pattern = [kind; 9], last_named = outside
  for place in neighbors {
    if read_index(edit reader, 2) == 0 { continue }
    if read_index(edit reader, 2) == 1 {
      number = read_index(edit reader, Int(kind_count) + 1)
      last_named = if number == kind_count { outside } else { u16(number) }
    }

    pattern[place] = last_named
  }

  pattern
}
