// Compares the real reader with the slow one, on packs that are made up without the packer. They
// have what a search would seldom give: any order of codes, many kinds, and crowds of exact rules.
import leb128
import random
import cursor/low_bits { Writer }
import ./codes { bits_written, put_index, put_number }
import ./level { Level }
import ./samples { unpack_all, with_checksum }
import ./slow_reader { SlowLevel, read_slowly }

data Recipe { width: Int, height: Int, kinds: Int, kind_order: Int, longest_run: Int, rules: Int }

fn put_rule(edit front: Writer, pattern: [Int], tile: Int, kinds: Int) {
  for kind in pattern[..4] + pattern[5..] {
    front.put(0b11, 2)
    put_index(edit front, if kind == -1 { kinds } else { kind }, kinds + 1)
  }

  put_index(edit front, tile, kinds)
}

// Half of the exact rules are for patterns in the level. The rest are like those, with two
// neighbors swapped, which often leaves the hash the same.
fn put_rules(edit front: Writer, recipe: Recipe, terrain: SlowLevel, edit rng: random.Rng) {
  var patterns = List.filled(recipe.kinds, List<List<Int>>())
  for _ in 0..recipe.rules {
    var pattern = terrain.pattern(rng.below(terrain.kinds.size))
    if rng.below(2) == 0 { pattern.swap(rng.below(4), 5 + rng.below(4)) }
    patterns[pattern[4]].push(pattern)
  }

  for of_kind in patterns {
    put_index(edit front, rng.below(recipe.kinds), recipe.kinds)
    shapes = if rng.below(3) == 0 { 0 } else { 23 }
    put_number(edit front, shapes)
    for _ in 0..shapes {
      put_number(edit front, rng.below(2), 1)
      put_index(edit front, rng.below(recipe.kinds), recipe.kinds)
    }

    put_number(edit front, of_kind.size)
    for pattern in of_kind {
      put_rule(edit front, pattern, rng.below(recipe.kinds), recipe.kinds)
    }
  }
}

// Returns the cells' kinds.
fn put_body(edit body: Writer, recipe: Recipe, edit rng: random.Rng) -> List<Int> {
  cells = recipe.width * recipe.height
  var kinds = List<Int>()
  while kinds.size < cells {
    kind = rng.below(1 + rng.below(recipe.kinds))
    length = min(1 + rng.below(1 + rng.below(recipe.longest_run)), cells - kinds.size)
    put_number(edit body, kind, recipe.kind_order)
    put_number(edit body, length - 1, 2)
    kinds.grow_by(length, kind)
  }

  crowded = rng.below(1 + cells / 8)
  exceptions =
    List.filled_by(cells, at => at).filter(at => rng.below(if at < crowded { 2 } else { 300 }) == 0)
  put_number(edit body, exceptions.size)
  var next = 0
  for at in exceptions {
    put_number(edit body, at - next, (cells / exceptions.size).bit_width() - 1)
    put_index(edit body, rng.below(recipe.kinds), recipe.kinds)
    next = at + 1
  }

  kinds
}

// The pack has one level, and as many tiles as kinds.
fn make_up_pack(recipe: Recipe, seed: u64) -> List<u8> {
  var rng = random.new(seed), front = Writer.new(), body = Writer.new()
  kinds = put_body(edit body, recipe, edit rng)
  tiles = List.filled(kinds.size, i32(0))
  level = Level { name: "", width: recipe.width, height: recipe.height, tiles }

  put_number(edit front, recipe.kinds)
  for _ in 0..recipe.kinds { put_number(edit front, rng.below(1000)) }
  put_number(edit front, recipe.kinds)
  put_number(edit front, recipe.kind_order)
  put_rules(edit front, recipe, SlowLevel { level, kinds }, edit rng)
  for (number, order) in [(1, 0), (0, 3), (recipe.width - 1, 5), (recipe.height - 1, 5)] {
    put_number(edit front, number, order)
  }

  put_number(edit front, bits_written(body), 12)
  var packed = copy "TMU1".bytes
  front_bytes = front.finish()
  leb128.put(edit packed, u64(front_bytes.size))
  with_checksum(packed + front_bytes + body.finish())
}

fn check_readers_agree(recipe: Recipe, seed: u64) {
  packed = make_up_pack(recipe, seed)
  expect unpack_all(packed) == read_slowly(packed).levels.map(found => found.level)
}

test "any valid pack unpacks as the format says" (seed: u64) {
  var rng = random.new(seed)
  recipe = Recipe {
    width: 1 + rng.below(1 + rng.below(300)),
    height: 1 + rng.below(7),
    kinds: 1 + rng.below(1 + rng.below(70)),
    kind_order: rng.below(1 + rng.below(12)),
    longest_run: 1 + rng.below(1 + rng.below(400)),
    rules: rng.below(200),
  }

  check_readers_agree(recipe, seed)
}

test "levels unpack at the sizes where vectors, strips and tables end" {
  set_time_limit(120s)
  width = each(1, 31, 32, 33, 255, 256, 257, 513)
  recipe = Recipe {
    width,
    height: each(1, 2, 6),
    kinds: each(3, 17),
    kind_order: 1,
    longest_run: 40,
    rules: 99,
  }

  check_readers_agree(recipe, 1)
}

test "kinds and exact rules that the tables have no room for still unpack" {
  set_time_limit(120s)
  (kinds, height, rules) = each((256, 9, 999), (300, 9, 999), (40, 200, 110_000))
  packed =
    make_up_pack(Recipe { width: 300, height, kinds, kind_order: 4, longest_run: 3, rules }, 1)
  slow = read_slowly(packed)
  expect (slow.exact_rules.size > 1 << 16) == (kinds == 40)
  expect unpack_all(packed) == slow.levels.map(found => found.level)
}
