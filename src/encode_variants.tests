// What variants add to a game's pack.
import random
import ./packer { pack_levels }
import ./samples { unpack_all }
import ./sets_file

const width = 64
const height = 48

// Grass, with a court of 16 by 25 that's somewhere else in each level. That's 4,800 cells in all.
fn game(court_tile: fn(Int, Int, Int) -> Int) -> List<Level> {
  List.filled_by(12, number => {
    tiles = List.filled_by(width * height, at => {
      (x, y) = (at % width, at / width)
      is_court = 0 <= x - 3 * number < 16 and 0 <= y - number < 25
      i32(if is_court { court_tile(number, x, y) } else { 1 })
    })

    Level { name: "level{number}.csv", width, height, tiles }
  })
}

// How many bits each cell of the courts adds, if their one set's lowest tile is 46.
fn bits_per_cell(levels: [Level], sets: Str) -> F64 {
  packed = pack_levels(levels, sets_file.parse(sets))
  expect unpack_all(packed) == levels
  F64(8 * (packed.size - pack_levels(game((_, _, _) => 46)).size)) / 4800.0
}

test "four tiles that are picked evenly take 2.1 bits, even from a larger set" {
  var rng = random.new(each(u64(1), 2, 3))
  levels = game((_, _, _) => 46 + rng.below(4))
  expect bits_per_cell(levels, each("random 46,47,48,49", "random 50,49,48,47,46")) <= 2.1
}

test "four tiles take 0.8 bits if nine cells in ten have the same one, whichever that is" {
  var rng = random.new(each(u64(1), 2, 3))
  (first, step) = (each(0..4), each(0, 1))
  levels = game((number, _, _) => {
    46 + (first + step * number + if rng.below(10) == 0 { 1 + rng.below(3) } else { 0 }) % 4
  })

  expect bits_per_cell(levels, "random 46,47,48,49") <= 0.8
}

test "nine cells in ten take 0.8 bits, even if the others are evenly spaced" {
  levels = game((_, x, y) => if (16 * y + x) % 10 == 0 { 46 + y % 3 } else { 49 })
  expect bits_per_cell(levels, "random 46,47,48,49") <= 0.8
}

table Floor | width: Int | height: Int | tile_count: Int {
  checkers  | 2          | 2           | 2
  stripes   | 1          | 3           | 3
  planks    | 5          | 3           | 4
  long      | 64         | 1           | 7
  mosaic    | 8          | 8           | 64
}

fn Floor.tile(self, x: Int, y: Int) -> Int {
  (column, row) = (x % @width, y % @height)
  46 + (if self is :checkers { column + row } else { row * @width + column }) % @tile_count
}

fn Floor.line(self) -> Text {
  tiles = List.filled_by(@width * @height, at => "{@tile(at % @width, at / @width)}")
  "repeat {@width}x{@height} {tiles.join(",")}"
}

test "an unbroken texture takes 0.1 bits, wherever it begins in each level" {
  floor = each(Floor.all)
  levels = game((number, x, y) => floor.tile(x + 7 * number, y + number / 2))
  expect bits_per_cell(levels, floor.line()) <= 0.1
}

test "a few breaks in a texture are cheap" {
  var rng = random.new(1)
  levels = game((number, x, y) => Floor.planks.tile(x + number + Int(rng.below(100) == 0), y))
  expect bits_per_cell(levels, Floor.planks.line()) <= 0.2
}

test "a texture that's broken everywhere takes 0.1 bits more than a random set" {
  set_time_limit(120s)
  (floor, spread) = (each(Floor.all), each(1, 10))
  var rng = random.new(1)
  levels =
    game((_, _, _) => if rng.below(spread) == 0 { 46 + rng.below(floor.tile_count) } else { 47 })
  tiles = List.filled_by(floor.tile_count, at => "{46 + at}").join(",")
  expect bits_per_cell(levels, floor.line()) <= bits_per_cell(levels, "random {tiles}") + 0.1
}

test "one level may mix all three" {
  var rng = random.new(1)
  level = Level {
    name: "a",
    width: 120,
    height: 50,
    tiles: List.filled_by(6000, at => i32(match at % 120 / 40 {
      0 => 10 + rng.below(4)
      1 => if rng.below(10) == 0 { 20 + rng.below(3) } else { 23 }
      else => Floor.checkers.tile(at + 1, at / 120)
    })),
  }

  sets = sets_file.parse("random 10,11,12,13\nrandom 20,21,22,23\n{Floor.checkers.line()}")
  packed = pack_levels([level], sets)
  expect unpack_all(packed) == [level]
  expect 8 * (packed.size - pack_levels(sets.plain_levels([level])).size) <= 4200 + 1600 + 200
}

table Ground | cell_bits: F64 {
  even       | 2.1
  lopsided   | 0.8
  textured   | 0.1
}

// The most bits that README.md lets one set add to the plain levels' pack.
fn allowed_bits(ground: Ground, levels: [Level], sets: TileSets) -> F64 {
  cells = levels.sum(level => level.tiles.count(tile => sets.number_of(tile) is not none))
  listed = sets.all[0].tiles
  tile_bytes = if listed.all(tile => 0 <= tile <= 1000) { 3 } else { 9 }
  ground.cell_bits * F64(cells) + F64(8 * (3 * levels.size + 3 + tile_bytes * listed.size))
}

fn check_limit(ground: Ground, levels: [Level], line: Str) {
  sets = sets_file.parse(line)
  added = pack_levels(levels, sets).size - pack_levels(sets.plain_levels(levels)).size
  expect F64(8 * added) <= allowed_bits(ground, levels, sets)
}

// Grass, with one small patch in each level.
fn patches(
  level_count: Size,
  sides: (Int, Int),
  patch_tile: fn(Int, Int, Int) -> Int,
) -> List<Level> {
  List.filled_by(level_count, number => {
    tiles = List.filled_by(width * height, at => {
      (x, y) = (at % width, at / width)
      is_patch = 0 <= x - number % 12 < sides.0 and 0 <= y - number % 7 < sides.1
      i32(if is_patch { patch_tile(number, x, y) } else { 1 })
    })

    Level { name: "level{number}.csv", width, height, tiles }
  })
}

test "small patches of a large texture keep to the limit" {
  tiles = List.filled_by(64, at => "{46 + 32 * (at / 8) + at % 8}").join(",")
  levels =
    patches(12, (16, 16), (number, x, y) => 46 + 32 * ((y + number) % 8) + (x + 3 * number) % 8)
  check_limit(:textured, levels, "repeat 8x8 {tiles}")
}

test "small patches of a checkerboard keep to the limit, in a hundred levels" {
  levels = patches(100, (8, 6), (number, x, y) => Floor.checkers.tile(x + number, y))
  check_limit(:textured, levels, Floor.checkers.line())
}

test "small patches of four tiles keep to the limit, in a hundred levels" {
  var rng = random.new(1)
  ground = each(Ground.even, Ground.lopsided)
  levels = patches(100, (10, 10), (_, _, _) => {
    if ground is :even {
      46 + rng.below(4)
    } else if rng.below(10) == 0 {
      [46, 48, 49][rng.below(3)]
    } else {
      47
    }
  })

  check_limit(ground, levels, "random 46,47,48,49")
}

// Gives the set's cells their tiles, in reading order through the whole game. For `lopsided`, just
// one cell in ten may differ, and those are spread evenly, bunched or anywhere.
fn draw_picks(ground: Ground, cells: Size, edit rng: random.Rng) -> List<Int> {
  if ground is :even { return List.filled_by(cells, _ => rng.below(4)) }
  var picks = List.filled(cells, 0)
  step = 1 + rng.below(10)
  for miss in 0..cells / 10 { picks[miss * step] = 1 + rng.below(3) }
  if rng.below(2) == 0 { rng.shuffle(edit picks) }
  picks
}

test "any number of levels, with few cells or many, keep to the limit" (ground: Ground, seed: u64) {
  set_time_limit(120s)
  var rng = random.new(seed)
  (across, down) = if ground is :textured { (2 + rng.below(7), 1 + rng.below(8)) } else { (4, 1) }
  (lowest, span) = if rng.below(2) == 0 { (0, 1001) } else { (-(1 << 31), 1 << 32) }
  var listed = List<i32>()
  while listed.size <= across * down { listed.push_unique(i32(lowest + rng.below(span))) }
  grass = listed.pop() else panic("there's one to spare")

  // Some levels are all of the set, and the rest have none of it.
  (most_cells, rarity) = (1 << rng.below(10), 1 + rng.below(3))
  var levels = List.filled_by(1 + rng.below(1 << rng.below(8)), number => {
    (columns, rows) = (1 + rng.below(most_cells.isqrt()), 1 + rng.below(most_cells.isqrt()))
    tile = if rng.below(rarity) == 0 { listed[0] } else { grass }
    Level {
      name: "{number}",
      width: columns,
      height: rows,
      tiles: List.filled(columns * rows, tile),
    }
  })

  var picks =
    draw_picks(ground, levels.sum(level => level.tiles.count(tile => tile != grass)), edit rng)
  for edit level in levels {
    if level.tiles[0] == grass { continue }
    (left, top) = (rng.below(across), rng.below(down))
    for at, edit tile in level.tiles {
      (column, row) = ((left + at % level.width) % across, (top + at / level.width) % down)
      tile = listed[
        if ground is :textured {
          row * across + column
        } else {
          picks.pop() else panic("each cell has one")
        }
      ]
    }
  }

  tiles = listed.map(tile => "{tile}").join(",")
  check_limit(
    ground,
    levels,
    if ground is :textured { "repeat {across}x{down} {tiles}" } else { "random {tiles}" },
  )
}
