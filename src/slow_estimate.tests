// The estimate of prices.stet, from rules that are learned afresh.
import ./encode { count_runs }
import ./grouping { Grouping }
import ./learn { learn, uses_of }
import ./survey { TileId, Window }

// Typical sizes in bits, leaving out any index of a tile or code of a kind.
const kind_header_bits = 4.0
const shape_rule_bits = 3.0
const exact_rule_bits = 26.0
const exception_bits = 8.0

pub data Prices {
  run_bits: F64,    // what a run costs, apart from its kind's code
  total_runs: Int,  // the greater a kind's share of these, the shorter its code
}

pub fn estimate_bits(
  tiles: [TileId],
  windows_of: [List<Window>],
  grouping: Grouping,
  prices: Prices,
) -> F64 {
  if tiles.is_empty() { return 0.0 }

  uses = uses_of(tiles, windows_of, grouping)
  rules = learn(uses)
  runs = F64(count_runs(uses))
  tile_bits = F64((windows_of.size - 1).bit_width())
  listed_shapes = rules.by_shape.count(tile => tile != rules.usual)

  kind_header_bits
    + tile_bits
    + F64(listed_shapes) * (shape_rule_bits + tile_bits)
    + F64(rules.exact.size) * (exact_rule_bits + tile_bits)
    + F64(rules.misses) * (exception_bits + tile_bits)
    + runs * (prices.run_bits + (F64(prices.total_runs) / runs).log2())
}
