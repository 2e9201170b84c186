// Checks finished packs against the slow reader.
import random
import ./encode { encode }
import ./samples {
  Doodle, DoodleTile, grouping_of, levels_of, scribbled_sets, scribbles, unpack_all, with_checksum,
  with_set_tiles,
}
import ./sets_file
import ./slow_reader { slow_shape, read_slowly }
import ./usable { open_usable }
import ./worlds { Style, paint_world }

// The lower tile wins a tie.
fn is_commonest(tile: Int, counts: Map<Int, Int>) -> Bool {
  cells = counts.get(tile) else 0
  counts.all((rival, count) => count < cells or (count == cells and tile <= rival))
}

// Counts the tiles afresh, cell by cell, and compares them with the rules that the pack holds.
fn check_pack(packed: [u8], levels: [Level]) {
  pack = read_slowly(packed)
  expect pack.levels.map(found => found.level) == levels

  var by_shape = Map<(Int, Int), Map<Int, Int>>(), by_pattern = Map<List<Int>, Map<Int, Int>>()
  for found in pack.levels {
    for at, tile in found.level.tiles {
      pattern = found.pattern(at)
      by_shape.get_or_insert((pattern[4], slow_shape(pattern)), Map()).increment(tile)
      by_pattern.get_or_insert(pattern, Map()).increment(tile)
    }
  }

  for (kind, shape), counts in by_shape {
    expect is_commonest(pack.shape_rules[kind][shape], counts)
  }

  for pattern, _ in pack.exact_rules { expect by_pattern.has(pattern) }
  for pattern, counts in by_pattern {
    shapes_tile = pack.shape_rules[pattern[4]][slow_shape(pattern)]
    is_worth_a_rule = counts.any((_, count) => count >= (counts.get(shapes_tile) else 0) + 3)
    expect pack.exact_rules.has(pattern) == is_worth_a_rule
    if pack.exact_rules.get(pattern) is some(tile) { expect is_commonest(tile, counts) }
  }
}

test "each rule names the commonest tile, however the tiles are grouped" (
  doodles: List<Doodle>,
  choices: [DoodleTile; 6],
) {
  levels = levels_of(doodles)
  survey = Survey.of(levels)
  check_pack(encode(survey, grouping_of(choices, survey.palette.size)), levels)
}

test "each rule names the commonest tile, in painted worlds" {
  set_time_limit(120s)
  levels = paint_world(each(Style.all), 3, 2)
  check_pack(pack_levels(levels), levels)
}

// Someone who forges a pack can mend its checksum, so the reader has to check everything else. This
// flips each bit in turn, and whatever is accepted has to unpack as the format says.
fn check_forgeries(packed: [u8], is_accepted: fn([u8]) -> Bool) {
  var accepted = 0
  for bit in 0..8 * (packed.size - 4) {
    var contents = copy packed[..packed.size - 4]
    contents[bit / 8] ^= u8(1) << (bit % 8)
    forged = with_checksum(contents)
    if not is_accepted(forged) { continue }
    expect unpack_all(forged) == read_slowly(forged).levels.map(found => found.level)
    accepted += 1
  }

  expect accepted > 0
}

test "a forged pack is refused, or unpacks as the format says" {
  set_time_limit(120s)
  shores = [i32(-9), 20, -9].repeat(6) + [i32(5), 30, 5].repeat(3) + [i32(5), 31, 20]
  levels = [
    Level { name: "a", width: 30, height: 4, tiles: shores.repeat(4) },
    Level { name: "b", width: 2, height: 2, tiles: [5, 20, 30, -9] },
  ]
  packed = encode(Survey.of(levels), grouping_of([0, 1, 2, 2, 2, 0], 5))
  check_forgeries(packed, forged => {
    _ = unpack_all(forged) catch _ { return false }
    true
  })
}

test "levels come back, though their variants don't fit their sets" (seed: u64) {
  set_time_limit(120s)
  var rng = random.new(seed)
  (levels, sets) = (scribbles(edit rng), scribbled_sets(edit rng))
  packed = pack_levels(levels, sets)
  expect unpack_all(packed) == levels
  expect read_slowly(packed).levels.map(found => found.level) == levels
}

test "whichever variants the cells have, the rest is the plain levels' pack" (seed: u64) {
  set_time_limit(120s)
  var rng = random.new(seed)
  (levels, sets) = (scribbles(edit rng), scribbled_sets(edit rng))
  plain = pack_levels(with_set_tiles(levels, sets, tiles => tiles.sorted()[0]))
  swapped = with_set_tiles(levels, sets, tiles => tiles[rng.below(tiles.size)])
  for varied in [levels, swapped] {
    expect pack_levels(varied, sets)[4..].starts_with(plain[4..plain.size - 4])
  }
}

test "a forged pack with sets is refused by the check, or unpacks as the format says" {
  set_time_limit(120s)
  levels = [
    Level { name: "a", width: 9, height: 4, tiles: [i32(1), 2, 3, 3, 1, 7, 8, 20, 7].repeat(4) },
    Level { name: "b", width: 2, height: 2, tiles: [2, 2, 21, 1] },
    Level {
      name: "c",
      width: 20,
      height: 2,
      tiles: ([i32(2)].repeat(17) + [i32(1), 2, 3]).repeat(2),
    },
    Level { name: "d", width: 9, height: 3, tiles: [i32(8), 7].repeat(13) + [i32(7)] },
  ]
  packed = pack_levels(levels, sets_file.parse("random 3,0,1,2\nrepeat 2x2 7,8,8,7\nrandom 20,21"))
  check_forgeries(packed, forged => {
    _ = open_usable(forged) catch _ { return false }
    true
  })
}
