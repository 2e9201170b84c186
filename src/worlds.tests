// Paints levels as a game's editor would, so that a test knows the terrain beneath them. A tile's
// hundreds are its terrain, and the rest is its edge or corner.
import random
import ./level { Level }

pub type Style =
  | corners   // 47 tiles for each terrain
  | sides     // 16 tiles, which ignore the corners
  | backdrop  // terrain 0 is a single tile, as grass often is
  | fenced    // the level's border gets edges too
  | shores    // terrain 1 has other edges wherever it touches terrain 2

const terrain_count = 3
const width = 60
const height = 40

// About one cell in 200 is an oddity, placed by hand.
pub fn paint_world(style: Style, level_count: Size, seed: u64) -> List<Level> {
  var rng = random.new(seed), looks = List<[Bool; 8]>(), levels = List<Level>()
  for number in 0..level_count {
    ground = draw_terrain(edit rng)
    var tiles = List<i32>()
    for at, kind in ground {
      edge = edge_at(ground, at % width, at / width, style, edit looks)
      tiles.push(i32(100 * kind + if rng.below(200) == 0 { 99 } else { edge }))
    }

    levels.push(Level { name: "level{number}.csv", width, height, tiles })
  }

  levels
}

fn draw_terrain(edit rng: random.Rng) -> List<Int> {
  var ground = List.filled(width * height, 0)
  for _ in 0..width * height / 80 {
    (kind, left, top) = (rng.below(terrain_count), rng.below(width), rng.below(height))
    (right, bottom) = (min(left + 3 + rng.below(9), width), min(top + 3 + rng.below(6), height))
    for y in top..bottom { ground[y * width + left..y * width + right].fill(kind) }
  }

  ground
}

// Floor and rock, with no oddities. The rock begins as noise, in some share of the cells.
pub fn paint_caves(style: Style, level_count: Size, edit rng: random.Rng) -> List<Level> {
  (rock_percent, smoothings) = (42 + rng.below(14), 3 + rng.below(4))
  var looks = List<[Bool; 8]>()
  List.filled_by(level_count, number => {
    var ground = List.filled_by(width * height, _ => Int(rng.below(100) < rock_percent))
    for _ in 0..smoothings { ground = smoothed(ground) }
    tiles = List.filled_by(
      ground.size,
      at => i32(100 * ground[at] + edge_at(ground, at % width, at / width, style, edit looks)),
    )

    Level { name: "level{number}.csv", width, height, tiles }
  })
}

// Each cell goes with most of the nine around it. It's all rock outside.
fn smoothed(ground: [Int]) -> List<Int> {
  List.filled_by(ground.size, at => {
    var rock = 0
    for place in 0..9 {
      (x, y) = (at % width + place % 3 - 1, at / width + place / 3 - 1)
      rock += if 0 <= x < width and 0 <= y < height { ground[y * width + x] } else { 1 }
    }

    Int(rock > 4)
  })
}

// Edges are numbered as they first come up.
fn edge_at(ground: [Int], x: Int, y: Int, style: Style, edit looks: List<[Bool; 8]>) -> Int {
  kind = ground[y * width + x]
  if style is :backdrop and kind == 0 { return 0 }

  var around = [if style is :fenced { -1 } else { kind }; 9], same = [false; 9]
  for place in 0..9 {
    (column, row) = (x + place % 3 - 1, y + place / 3 - 1)
    if 0 <= column < width and 0 <= row < height { around[place] = ground[row * width + column] }
    same[place] = around[place] == kind or (style is :sides and place % 2 == 0)
  }

  [nw, n, ne, w, _, e, sw, s, se] = same
  look = [n, w, e, s, n and w and nw, n and e and ne, s and w and sw, s and e and se]
  if not looks.has(look) { looks.push(look) }
  edge = looks.find(look) else panic("it was just added")
  if style is :shores and kind == 1 and around.has(2) { edge + 50 } else { edge }
}
