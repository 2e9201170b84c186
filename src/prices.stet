// Guesses how many bits one kind adds to the pack. A merge mostly affects just its own two kinds,
// so this ranks merges without sizing a pack for each. A bad guess can only cost time or miss a
// gain.
import ./codes { index_bits }
import ./groups { Vote }
import ./learn { min_exact_gain }
import ./pattern { Pattern }
import ./survey { TileId }
import ./view { View }

// Typical sizes in bits, leaving out any index of a tile or code of a kind.
const kind_header_bits = 4
const shape_rule_bits = 3
const exact_rule_bits = 26
const exception_bits = 8

pub inline fn has_exact_rule(vote: Vote) -> Bool { vote.top.cells - vote.hits >= min_exact_gain }

// A group's or a pool's vote, and the tile of its shape.
pub data Verdict { vote: Vote, shapes_tile: TileId }

// The tile that the rules give its cells.
pub inline fn Verdict.painted(self) -> TileId {
  if has_exact_rule(@vote) { @vote.top.tile } else { @shapes_tile }
}

// Whether it has the rule that counting afresh would give a pattern.
pub spec fn Verdict.is_of(self, view: View, pattern: Pattern) -> Bool {
  has_exact_rule(@vote) == view.has_exact_rule(pattern) and @painted() == view.painted(pattern)
}

pub proof fn Verdict.follows_votes(self, view: View, pattern: Pattern) {
  require view.is_sound(), @shapes_tile == view.tile_for_shape_of(pattern)
  require @vote.is_over(tile => view.votes(:pattern(pattern), tile), @shapes_tile)
  claim @is_of(view, pattern)

  view.rule_follows_votes(pattern)
}

pub data RulePrices { tile_bits: u8 }

pub fn RulePrices.new(tile_count: Size) -> RulePrices {
  RulePrices { tile_bits: u8(index_bits(tile_count)) }
}

pub inline fn RulePrices.of_exceptions(self, cells: Int) -> Int {
  cells * (exception_bits + Int(@tile_bits))
}

// What a group's exact rule and exceptions cost. More cells never make it less.
pub inline fn RulePrices.of_group(self, vote: Vote) -> Int {
  if has_exact_rule(vote) {
    exact_rule_bits + Int(@tile_bits) + @of_exceptions(vote.cells - vote.top.cells)
  } else {
    @of_exceptions(vote.cells - vote.hits)
  }
}

// What it would cost if its shape's tile were none of its own.
pub inline fn RulePrices.of_orphan(self, vote: Vote) -> Int { @of_group(Vote { ..vote, hits: 0 }) }

// What it would cost if all of its cells had one tile.
pub inline fn RulePrices.of_one_tile_orphan(self, cells: Int) -> Int {
  (rule, exceptions) = (exact_rule_bits + Int(@tile_bits), @of_exceptions(cells))
  if cells >= min_exact_gain { rule } else { exceptions }
}

// What a kind costs, apart from its groups and its runs.
pub fn RulePrices.of_shapes(self, listed_shapes: Int) -> Int {
  kind_header_bits + Int(@tile_bits) + listed_shapes * (shape_rule_bits + Int(@tile_bits))
}

// `runs` are counted as if each row began a new one.
pub data Cost { rule_bits: Int, runs: Int }

pub data RunPrices {
  run_bits: F64,    // what a run costs, apart from its kind's code
  total_runs: Int,  // the greater a kind's share of these, the shorter its code
}

pub fn RunPrices.bits(self, cost: Cost) -> F64 {
  runs = F64(cost.runs)
  F64(cost.rule_bits) + runs * (@run_bits + (F64(@total_runs) / runs).log2())
}
