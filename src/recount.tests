import ./encode { encode }

fn level_of(row: List<i32>) -> Level { Level { name: "a", width: row.size, height: 1, tiles: row } }

// Whether the rules that were packed for one row are right for another. Tiles 2 and 3 are one kind.
fn suits(packed_row: List<i32>, row: List<i32>) -> Bool {
  packed = encode(Survey.of([level_of(packed_row)]), Grouping { kinds: [0, 1, 2, 2] })
  levels = [level_of(row)]
  passes_recount(Pack.open(packed), levels, Survey.of(levels))
}

// Puts each of some tiles between two of tile 0, and each of the others between two of tile 1.
fn between(zeros: [i32], ones: [i32]) -> List<i32> {
  zeros.flat_map(tile => [i32(0), tile, 0]) + ones.flat_map(tile => [i32(1), tile, 1])
}

test "a recount notices a shape's rule for a rarer tile, or for the higher of two that tie" {
  packed = between([3, 3, 3], [2])
  expect suits(packed, packed) and suits(packed, between([3, 2, 3], [3]))
  expect not suits(packed, between([2, 2, 2], [3]))
  expect not suits(packed, between([3, 2, 3], [2]))
}

test "a recount notices an exact rule that's missing, or isn't worth having" {
  zeros = [i32(2); 9]
  (with_rule, without) = (between(zeros, [3, 3, 3]), between(zeros, [3, 3, 2]))
  expect suits(with_rule, with_rule) and suits(without, without)
  expect not suits(with_rule, without) and not suits(without, with_rule)
}

test "a recount notices terrain that doesn't fit the levels" {
  packed = between([2, 2], [3])
  expect not suits(packed, between([2, 0], [3]) + [i32(2)])
  expect not suits(packed, between([2, 0], [3]))
  expect not suits(packed, [0, 2, 0, 0, 2, 1, 1, 3, 1])
}
