import ./level { Level }
import ./pack { Pack }
import ./packer { pack_levels }
import ./samples { pack_with_sets }
import ./sets_file

// Opens a pack of no levels.
fn sets_in(variants: Str) -> Text {
  packed = pack_with_sets("1 1 1 1", "", variants)
  sets_file.format(Pack.open(packed).sets)
}

test "sets, worked by hand from FORMAT.md" {
  expect sets_in("010  0 010 0 011 0 00100  1 1 011 0 00110 0 1 1 0")
    == "random 1,0\nrepeat 1x3 3,4,3\n"
}

test "sets that break the format are refused" {
  expect sets_in("1  0 010 01 01") == "random 0,1\n"
  expect sets_in(
    each(
      "",                                  // no sets
      "1  0 010 01 01 00000000",           // a spare byte
      "1  0 1 01",                         // one tile
      "1  1 010 1 01 1",                   // one tile, twice
      "1  0 011 01 01 1 0",                // a tile twice, though it isn't a texture
      "1  1 011 1 01 01 0 010",            // a new tile that isn't new
      "1  1 010 1 1 01",                   // an earlier tile before the first
      "010  0 010 01 01  0 010 0 010 01",  // a tile in two sets
      "1  0 0000001100000" + " 01".repeat(65),
      "1  1 0001100 0001000" + " 01".repeat(72),
      "1  0 010 0 {"0".repeat(31)}{"1".repeat(32)} 01",  // the highest tile, and the next
    )
  ) fails Damaged.malformed
}

test "the most sets come back, with the lowest and highest tiles" {
  text = "repeat 8x8 {"2147483647,-2147483648,".repeat(31)}-1,2147483647\n"
    + List.filled_by(255, at => "random {at + 1000},{at}\n").join("")
  level = Level { name: "a", width: 1, height: 1, tiles: [0] }
  packed = pack_levels([level], sets_file.parse(text))
  expect sets_file.format(Pack.open(packed).sets) == text
}
