// What variants add to a game's pack.
import random
import ./packer { pack_levels }
import ./samples { unpack_all, with_set_tiles }
import ./sets_file

const width = 64
const height = 48

// Each level is grass with one patch. From level to level, the patch moves `step` cells to the
// right and one down, and it starts again after 12 steps and after `rows` rows.
table Game | level_count: Size | across: Int | down: Int | step: Int | rows: Int {
  courts   | 12                | 16          | 25        | 3         | 12
  yards    | 12                | 16          | 16        | 1         | 7
  lawns    | 100               | 10          | 10        | 1         | 7
  porches  | 100               | 8           | 6         | 1         | 7
}

// `patch_tile` gets the level's number, and the cell's x and y.
fn Game.paint(self, patch_tile: fn(Int, Int, Int) -> Int) -> List<Level> {
  List.filled_by(@level_count, number => {
    (left, top) = (@step * (number % 12), number % @rows)
    tiles = List.filled_by(width * height, at => {
      (x, y) = (at % width, at / width)
      is_patch = 0 <= x - left < @across and 0 <= y - top < @down
      i32(if is_patch { patch_tile(number, x, y) } else { 1 })
    })

    Level { name: "level{number}.csv", width, height, tiles }
  })
}

table Floor | width: Int | height: Int | tile_count: Int {
  checkers  | 2          | 2           | 2
  stripes   | 1          | 3           | 3
  planks    | 5          | 3           | 4
  long      | 64         | 1           | 7
  mosaic    | 8          | 8           | 64
}

fn Floor.tile(self, x: Int, y: Int) -> Int {
  (column, row) = (x % @width, y % @height)
  46 + (if self is :checkers { column + row } else { row * @width + column }) % @tile_count
}

fn Floor.line(self) -> Text {
  tiles = List.filled_by(@width * @height, at => "{@tile(at % @width, at / @width)}")
  "repeat {@width}x{@height} {tiles.join(",")}"
}

table Ground | cell_bits: F64 {
  even       | 2.1
  lopsided   | 0.8
  textured   | 0.1
}

// Gives the set's cells their tiles, in reading order through the whole game. For `lopsided`, just
// one cell in ten may differ, and those are spread evenly, bunched or anywhere.
fn draw_picks(ground: Ground, cells: Size, edit rng: random.Rng) -> List<Int> {
  if ground is :even { return List.filled_by(cells, _ => rng.below(4)) }
  var picks = List.filled(cells, 0)
  step = 1 + rng.below(10)
  for miss in 0..cells / 10 { picks[miss * step] = 1 + rng.below(3) }
  if rng.below(2) == 0 { rng.shuffle(edit picks) }
  picks
}

// The bits that some sets add to the plain levels' pack, and how many cells are in those sets.
data Added { bits: F64, cells: F64 }

// Also checks that the levels come back.
fn measure(levels: [Level], lines: Str) -> Added {
  sets = sets_file.parse(lines)
  packed = pack_levels(levels, sets)
  expect unpack_all(packed) == levels
  plain = pack_levels(with_set_tiles(levels, sets, tiles => tiles.sorted()[0]))
  cells = levels.sum(level => level.tiles.count(tile => sets.number_of(tile) is not none))
  Added { bits: F64(8 * (packed.size - plain.size)), cells: F64(cells) }
}

// A bound on this is tighter than README.md's limit, since it allows nothing for the levels or for
// listing the set. The courts have enough cells to meet it.
fn Added.per_cell(self) -> F64 { @bits / @cells }

// Checks the limit that README.md gives for one set.
fn check_limit(ground: Ground, levels: [Level], line: Str) {
  added = measure(levels, line)
  listed = sets_file.parse(line).all[0].tiles
  tile_bytes = if listed.all(tile => 0 <= tile <= 1000) { 3 } else { 9 }
  spare_bytes = 3 * levels.size + 3 + tile_bytes * listed.size
  expect added.bits <= ground.cell_bits * added.cells + F64(8 * spare_bytes)
}

test "four tiles that are picked evenly take 2.1 bits, even from a larger set" {
  var rng = random.new(each(u64(1), 2, 3))
  levels = Game.courts.paint((_, _, _) => 46 + rng.below(4))
  expect measure(levels, each("random 46,47,48,49", "random 50,49,48,47,46")).per_cell() <= 2.1
}

test "four tiles take 0.8 bits if nine cells in ten have the same one, whichever that is" {
  var rng = random.new(each(u64(1), 2, 3))
  (first, step) = (each(0..4), each(0, 1))
  levels = Game.courts.paint((number, _, _) => {
    46 + (first + step * number + if rng.below(10) == 0 { 1 + rng.below(3) } else { 0 }) % 4
  })

  expect measure(levels, "random 46,47,48,49").per_cell() <= 0.8
}

test "nine cells in ten take 0.8 bits, even if the others are evenly spaced" {
  levels = Game.courts.paint((_, x, y) => if (16 * y + x) % 10 == 0 { 46 + y % 3 } else { 49 })
  expect measure(levels, "random 46,47,48,49").per_cell() <= 0.8
}

test "an unbroken texture takes 0.1 bits, wherever it begins in each level" {
  floor = each(Floor.all)
  levels = Game.courts.paint((number, x, y) => floor.tile(x + 7 * number, y + number / 2))
  expect measure(levels, floor.line()).per_cell() <= 0.1
}

test "a few breaks in a texture are cheap" {
  var rng = random.new(1)
  levels =
    Game.courts.paint((number, x, y) => Floor.planks.tile(x + number + Int(rng.below(100) == 0), y))
  expect measure(levels, Floor.planks.line()).per_cell() <= 0.2
}

test "a texture that's broken everywhere takes 0.1 bits more than a random set" {
  set_time_limit(120s)
  (floor, spread) = (each(Floor.all), each(1, 10))
  var rng = random.new(1)
  levels = Game.courts.paint((_, _, _) => if rng.below(spread) == 0 {
    46 + rng.below(floor.tile_count)
  } else {
    47
  })

  tiles = List.filled_by(floor.tile_count, at => "{46 + at}").join(",")
  expect measure(levels, floor.line()).per_cell()
    <= measure(levels, "random {tiles}").per_cell() + 0.1
}

test "one level may mix all three" {
  var rng = random.new(1)
  level = Level {
    name: "a",
    width: 120,
    height: 50,
    tiles: List.filled_by(6000, at => i32(match at % 120 / 40 {
      0 => 10 + rng.below(4)
      1 => if rng.below(10) == 0 { 20 + rng.below(3) } else { 23 }
      else => Floor.checkers.tile(at + 1, at / 120)
    })),
  }

  lines = "random 10,11,12,13\nrandom 20,21,22,23\n{Floor.checkers.line()}"
  expect measure([level], lines).bits <= 4200.0 + 1600.0 + 200.0
}

test "small patches of a large texture keep to the limit" {
  tiles = List.filled_by(64, at => "{46 + 32 * (at / 8) + at % 8}").join(",")
  levels = Game.yards.paint((number, x, y) => 46 + 32 * ((y + number) % 8) + (x + 3 * number) % 8)
  check_limit(:textured, levels, "repeat 8x8 {tiles}")
}

test "small patches of a checkerboard keep to the limit, in a hundred levels" {
  levels = Game.porches.paint((number, x, y) => Floor.checkers.tile(x + number, y))
  check_limit(:textured, levels, Floor.checkers.line())
}

test "small patches of four tiles keep to the limit, in a hundred levels" {
  var rng = random.new(1)
  ground = each(Ground.even, Ground.lopsided)
  levels = Game.lawns.paint((_, _, _) => {
    if ground is :even {
      46 + rng.below(4)
    } else if rng.below(10) == 0 {
      [46, 48, 49][rng.below(3)]
    } else {
      47
    }
  })

  check_limit(ground, levels, "random 46,47,48,49")
}

test "any number of levels, with few cells or many, keep to the limit" (ground: Ground, seed: u64) {
  set_time_limit(120s)
  var rng = random.new(seed)
  (across, down) = if ground is :textured { (2 + rng.below(7), 1 + rng.below(8)) } else { (4, 1) }
  (lowest, span) = if rng.below(2) == 0 { (0, 1001) } else { (-(1 << 31), 1 << 32) }
  var listed = List<i32>()
  while listed.size <= across * down { listed.push_unique(i32(lowest + rng.below(span))) }
  grass = listed.pop() else panic("there's one to spare")

  // Some levels are all of the set, and the rest have none of it.
  (most_cells, rarity) = (1 << rng.below(10), 1 + rng.below(3))
  var levels = List.filled_by(1 + rng.below(1 << rng.below(8)), number => {
    (columns, rows) = (1 + rng.below(most_cells.isqrt()), 1 + rng.below(most_cells.isqrt()))
    tile = if rng.below(rarity) == 0 { listed[0] } else { grass }
    Level {
      name: "{number}",
      width: columns,
      height: rows,
      tiles: List.filled(columns * rows, tile),
    }
  })

  var picks =
    draw_picks(ground, levels.sum(level => level.tiles.count(tile => tile != grass)), edit rng)
  for edit level in levels {
    if level.tiles[0] == grass { continue }
    (left, top) = (rng.below(across), rng.below(down))
    for at, edit tile in level.tiles {
      (column, row) = ((left + at % level.width) % across, (top + at / level.width) % down)
      tile = listed[
        if ground is :textured {
          row * across + column
        } else {
          picks.pop() else panic("each cell has one")
        }
      ]
    }
  }

  tiles = listed.map(tile => "{tile}").join(",")
  check_limit(
    ground,
    levels,
    if ground is :textured { "repeat {across}x{down} {tiles}" } else { "random {tiles}" },
  )
}
