// What variants add to a game of twelve levels of 64 by 48.
import random
import ./packer { pack_levels }
import ./samples { unpack_all }
import ./sets_file

const width = 64
const height = 48

// Grass, with a court of 16 by 25 that's somewhere else in each level. That's 4,800 cells in all.
fn game(court_tile: fn(Int, Int, Int) -> Int) -> List<Level> {
  List.filled_by(12, number => {
    tiles = List.filled_by(width * height, at => {
      (x, y) = (at % width, at / width)
      is_court = 0 <= x - 3 * number < 16 and 0 <= y - number < 25
      i32(if is_court { court_tile(number, x, y) } else { 1 })
    })

    Level { name: "level{number}.csv", width, height, tiles }
  })
}

// How many bits each cell of the courts adds, if their one set's lowest tile is 46.
fn bits_per_cell(levels: [Level], sets: Str) -> F64 {
  packed = pack_levels(levels, sets_file.parse(sets))
  expect unpack_all(packed) == levels
  F64(8 * (packed.size - pack_levels(game((_, _, _) => 46)).size)) / 4800.0
}

test "four tiles that are picked evenly take 2.1 bits, even from a larger set" {
  var rng = random.new(each(u64(1), 2, 3))
  levels = game((_, _, _) => 46 + rng.below(4))
  expect bits_per_cell(levels, each("random 46,47,48,49", "random 50,49,48,47,46")) <= 2.1
}

test "four tiles take 0.8 bits if nine cells in ten have the same one, whichever that is" {
  var rng = random.new(each(u64(1), 2, 3))
  (first, step) = (each(0..4), each(0, 1))
  levels = game((number, _, _) => {
    46 + (first + step * number + if rng.below(10) == 0 { 1 + rng.below(3) } else { 0 }) % 4
  })

  expect bits_per_cell(levels, "random 46,47,48,49") <= 0.8
}

test "nine cells in ten take 0.8 bits, even if the others are evenly spaced" {
  levels = game((_, x, y) => if (16 * y + x) % 10 == 0 { 46 + y % 3 } else { 49 })
  expect bits_per_cell(levels, "random 46,47,48,49") <= 0.8
}
