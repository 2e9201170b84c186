import ./encode { encode }
import ./grouping { Grouping }
import ./level { Level }
import ./samples { pack_of, with_checksum }
import ./survey { Survey }

// Tiles 20 and 30 are one kind, which is 30 between fives and otherwise 20.
fn sample() -> List<u8> {
  row = [i32(-9), 20, -9].repeat(6) + [i32(5), 30, 5].repeat(3)
  levels = [
    Level { name: "first", width: row.size, height: 1, tiles: row },
    Level { name: "ç", width: 1, height: 2, tiles: [5, 5] },
  ]
  encode(Survey.of(levels), Grouping { kinds: [0, 1, 2, 2] })
}

test "a pack's palette, directory and rules read back" {
  packed = sample()
  pack = Pack.open(packed)
  expect pack.palette == [-9, 5, 20, 30]
  expect pack.levels.map(entry => (entry.name, entry.width, entry.height))
    == [("first", 27, 1), ("ç", 1, 2)]

  // By their runs, the kinds are numbered 20 and 30, then -9, and then 5.
  o = outside
  expect pack.rules.tile_for([o, o, o, 1, 0, 1, o, o, o]) == 20
  expect pack.rules.tile_for([o, o, o, 2, 0, 2, o, o, o]) == 30
  expect pack.rules.tile_for([o, o, o, 2, 0, 1, o, o, o]) == 20
  expect pack.rules.tile_for([2; 9]) == 5
}

fn refusal(packed: [u8]) -> Damaged? {
  _ = Pack.open(packed) catch problem { return problem }
  none
}

test "a pack with any bit flipped, or cut short anywhere, is refused" {
  packed = sample()
  for at in 0..packed.size {
    problem: Damaged = if at < 4 { :not_a_pack } else { :bad_checksum }
    expect refusal(packed[..at]) == problem
    for bit in 0..8 {
      var flipped = copy packed
      flipped[at] ^= u8(1) << bit
      expect refusal(flipped) == problem
    }
  }
}

test "a front that breaks the format is refused, even with the right checksum" {
  expect Pack.open(pack_of("1 1 1 1", "")).levels.is_empty()
  expect Pack.open(pack_of("1 1 1 1", "1")) fails :malformed  // a body that no level uses
  expect Pack.open(pack_of("1 1 1 1 0000 00000000", "")) fails :malformed  // a spare byte
  expect Pack.open(pack_of("1 010 1 1 1 1", "")) fails :malformed  // more kinds than tiles
  expect Pack.open(pack_of("010 1 010 1 010 0000 1 10001 1 1", "")) fails :malformed  // shape 47
  expect Pack.open(with_checksum("TMU1\t")) fails :malformed  // a front that isn't there
}
