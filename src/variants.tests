import ./level { Level }
import ./pack { Pack }
import ./packer { pack_levels }
import ./samples { pack_with_sets, unpack_all }
import ./sets_file

// Opens a pack of no levels.
fn sets_in(variants: Str) -> Text {
  packed = pack_with_sets("1 1 1 1", "", variants)
  sets_file.format(Pack.open(packed).variants.sets)
}

test "sets, worked by hand from FORMAT.md" {
  expect sets_in("010  0 010 0 011 0 00100  1 1 011 0 00110 0 1 1 0  1 1")
    == "random 1,0\nrepeat 1x3 3,4,3\n"
}

test "sets that break the format are refused" {
  expect sets_in("1  0 010 01 01  1") == "random 0,1\n"
  expect sets_in(
    each(
      "",                                       // no sets
      "1  0 010 01 01  1 00000000",             // a spare byte
      "1  0 1 01  1",                           // one tile
      "1  1 010 1 01 1  1",                     // one tile, twice
      "1  0 011 01 01 1 0  1",                  // a tile twice, though it isn't a texture
      "1  1 011 1 01 01 0 010  1",              // a new tile that isn't new
      "1  1 010 1 1 01  1",                     // an earlier tile before the first
      "010  0 010 01 01  0 010 0 010 01  1 1",  // a tile in two sets
      "1  0 0000001100000" + " 01".repeat(65) + " 1",
      "1  1 0001100 0001000" + " 01".repeat(72) + " 1",
      "1  0 010 0 {"0".repeat(31)}{"1".repeat(32)} 01  1",  // the highest tile, and the next
    )
  ) fails Damaged.malformed
}

test "the most sets come back, with the lowest and highest tiles" {
  text = "repeat 8x8 {"2147483647,-2147483648,".repeat(31)}-1,2147483647\n"
    + List.filled_by(255, at => "random {at + 1000},{at}\n").join("")
  level = Level { name: "a", width: 1, height: 1, tiles: [0] }
  packed = pack_levels([level], sets_file.parse(text))
  expect sets_file.format(Pack.open(packed).variants.sets) == text
}

// One level of 3 by 2, whose plain tiles are all 0.
fn tiles_with(variants: Str) -> List<Tile> {
  front = "010 1 010 1 1 1  010 1100 10000110 101000 110000 1111000000000"
  unpack_all(pack_with_sets(front, "1 01100 1", variants))[0].tiles
}

// Tiles 0, 1 and 2, in any order.
const three = "1  0 011 01 01 01"

test "picks, worked by hand from FORMAT.md" {
  expect tiles_with("{three}  1") == [0, 0, 0, 0, 0, 0]
  expect tiles_with("{three}  010 1  1 01 1") == [2, 2, 2, 2, 2, 2]
  expect tiles_with("{three}  010 1  1 10 010 1010000 01 00 01") == [2, 0, 2, 1, 1, 1]
  expect tiles_with("{three}  010 0 011  1 0 010 1101000 0 1 1 0 0 1") == [1, 2, 2, 1, 1, 2]
  expect tiles_with("{three}  010 1  1 10 011 1100000 010 01 00100 00") == [1, 2, 1, 1, 1, 0]
}

test "a texture, worked by hand from FORMAT.md" {
  texture = "1  1 010 010 01 01 01 01"
  expect tiles_with("{texture}  010 1  1 001 1") == [0, 1, 0, 2, 3, 2]
  expect tiles_with("{texture}  010 1  1 101 1") == [1, 0, 1, 3, 2, 3]
  expect tiles_with("{texture}  010 1  1 011 011 1000000 011 10") == [2, 3, 1, 0, 1, 0]
}

test "picks that break the format are refused" {
  picks = each(
    "010 1  010 01 1",                                     // a second level
    "011 1  1 01 1  1 01 1",                               // the same
    "010 0 010  1 1",                                      // one choice
    "010 1  1 11 1",                                       // a fourth choice is guessed
    "010 1  1 10 010 1010000 01 11 01",                    // or picked
    "010 0 011  1 0 010 1011000 0 1 1 0 0 1 1",            // seven picks
    "010 1  1 10 011 1100000 010 01 00110 00",             // a pick for a seventh cell
    "010 1  1 10 00000100101 1000000 1 {"0".repeat(51)}",  // gaps of order 49
  )
  expect tiles_with("{three} {picks}") fails Damaged.malformed
}
