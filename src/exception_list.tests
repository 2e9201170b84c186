import random
import ./packer { pack_levels }
import ./samples { pack_of, pack_with_sets, scribbled_sets, scribbles, with_set_tiles }
import ./slow_reader { slow_shape, read_slowly }
import ./tile_sets { TileSets }

fn rows_by_level(packed: [u8]) -> List<List<Row>> {
  pack = Pack.open(packed)
  pack.levels.map(entry => rows_of(pack, entry))
}

test "the rows are the cells whose plain tile isn't their rule's" (seed: u64, has_sets: Bool) {
  set_time_limit(120s)
  var rng = random.new(seed)
  levels = scribbles(edit rng)
  sets = if has_sets { scribbled_sets(edit rng) } else { TileSets() }
  packed = pack_levels(levels, sets)
  pack = read_slowly(packed)

  var wanted = List.filled(levels.size, List<Row>())
  for number, plain in with_set_tiles(levels, sets, tiles => tiles.sorted()[0]) {
    for y in 0..plain.height {
      for x in 0..plain.width {
        at = y * plain.width + x
        pattern = pack.levels[number].pattern(at)
        ruled = pack.exact_rules.get(pattern) else pack.shape_rules[pattern[4]][slow_shape(pattern)]
        if plain.tiles[at] == ruled { continue }
        tile = levels[number].tiles[at]
        wanted[number].push(Row { x: u32(x), y: u32(y), tile, expected: i32(ruled) })
      }
    }
  }

  expect rows_by_level(packed) == wanted
}

// Tiles 0 and 1 are one kind, whose rules all give 1. One level of 3 by 2 takes 17 bits.
const front = "011 1 1  010 1  1 1 1  010 1100 10000110 101000 110000 1100010000000"

// The second cell is an exception with tile 1, and the fifth is one with tile 0.
const body = "1 01100  011 11 1 0100 0"

test "a hand-made exception is listed though it names its rule's tile" {
  expect rows_by_level(pack_of(front, body))
    == [[Row { x: 1, y: 0, tile: 1, expected: 1 }, Row { x: 1, y: 1, tile: 0, expected: 1 }]]
}

test "a set's lowest tile is expected, though a hand-made rule names another" {
  // The set is -1 and 1. It has five cells, which are all 1, and a spare sixth pick of -1.
  variants = "1  0 010 0 010 0 011  010 1  1 0 010 1101000 1 1 1 1 1 0"
  expect rows_by_level(pack_with_sets(front, body, variants))
    == [[Row { x: 1, y: 0, tile: 1, expected: -1 }, Row { x: 1, y: 1, tile: 0, expected: -1 }]]
}

test "a name is quoted just if it has a comma, a double quote, a CR or an LF" {
  bare = each("a.csv", " a b ", "a;b\tc", "it's", "=a", "ç", "\u{feff}a")
  expect csv_field(bare) == bare
  expect csv_field("a,b") == `"a,b"`
  expect csv_field(`"a""`) == `"""a"""""`
  expect csv_field("a\rb") == "\"a\rb\"" and csv_field("a\n") == "\"a\n\""
}
