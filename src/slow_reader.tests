// A slow reader of valid packs, written from FORMAT.md. It shares no code with the real one. The
// outside is kind -1.
import ./level { Level }

pub data SlowLevel { level: Level, kinds: List<Int> }

pub data SlowPack {
  shape_rules: List<List<Int>>,  // by kind, and then by shape
  exact_rules: Map<List<Int>, Int>,
  levels: List<SlowLevel>,
}

data Bits { bytes: [u8], at: Int = 0 }

fn Bits.field(edit self, size: Int) -> Int {
  var value = 0
  for place in 0..size {
    value += Int((@bytes[@at / 8] >> (@at % 8)) & 1) << place
    @at += 1
  }

  value
}

fn Bits.index(edit self, count: Int) -> Int {
  var size = 0
  while 1 << size < count { size += 1 }
  @field(size)
}

fn Bits.number(edit self, order: Int) -> Int {
  var size = order
  while @field(1) == 0 { size += 1 }
  (1 << size) + @field(size) - (1 << order)
}

pub fn SlowLevel.pattern(self, at: Int) -> List<Int> {
  (width, height) = (@level.width, @level.height)
  List.filled_by(9, place => {
    (x, y) = (at % width + place % 3 - 1, at / width + place / 3 - 1)
    if 0 <= x < width and 0 <= y < height { @kinds[y * width + x] } else { -1 }
  })
}

fn mask(joined: [Bool]) -> Int {
  [nw, n, ne, w, e, sw, s, se] = joined else panic("there are eight neighbors")
  var total = 0
  for bit, is_set in [nw and n and w, n, ne and n and e, w, e, sw and s and w, s, se and s and e] {
    if is_set { total += 1 << bit }
  }

  total
}

const masks: List<Int> = Set.of(
  List.filled_by(256, n => mask(List.filled_by(8, bit => (n >> bit) & 1 == 1)))
)
  .keys()
  .sorted()

pub fn slow_shape(pattern: [Int]) -> Int {
  joined = (pattern[..4] + pattern[5..]).map(kind => kind == pattern[4] or kind == -1)
  masks.find(mask(joined)) else panic("every mask is listed")
}

fn read_neighbors(edit front: Bits, kind: Int, kind_count: Int) -> List<Int> {
  var pattern = List<Int>(), last = -1
  for place in 0..9 {
    if place == 4 or front.field(1) == 0 {
      pattern.push(kind)
      continue
    }

    if front.field(1) == 1 { last = front.index(kind_count + 1) }
    if last == kind_count { last = -1 }
    pattern.push(last)
  }

  pattern
}

pub fn read_slowly(packed: [u8]) -> SlowPack {
  var header = Bits { bytes: packed[4..] }, front_size = 0
  for group in 0..8 {
    front_size += header.field(7) << (7 * group)
    if header.field(1) == 0 { break }
  }

  var front = Bits { bytes: packed[4 + header.at / 8..] }, palette = List<Int>()
  var body = Bits { bytes: front.bytes[front_size..] }
  for _ in 0..front.number(0) {
    n = front.number(0)
    palette.push(
      if palette.last() is some(last) {
        last + n + 1
      } else if n % 2 == 0 {
        n / 2
      } else {
        -(n + 1) / 2
      }
    )
  }

  var pack = SlowPack { shape_rules: [], exact_rules: Map(), levels: [] }
  kind_count = front.number(0)
  kind_order = front.number(0)
  for kind in 0..kind_count {
    var by_shape = List.filled(47, palette[front.index(palette.size)]), shape = -1
    for _ in 0..front.number(0) {
      shape += front.number(1) + 1
      by_shape[shape] = palette[front.index(palette.size)]
    }

    pack.shape_rules.push(by_shape)
    for _ in 0..front.number(0) {
      pattern = read_neighbors(edit front, kind, kind_count)
      pack.exact_rules[pattern] = palette[front.index(palette.size)]
    }
  }

  for _ in 0..front.number(0) {
    var name = List<u8>()
    for _ in 0..front.number(3) { name.push(u8(front.field(8))) }
    width = front.number(5) + 1
    height = front.number(5) + 1
    _ = front.number(12)
    level = Level {
      name: name.utf8_lossy(),
      width,
      height,
      tiles: List.filled(width * height, i32(0)),
    }

    pack.levels.push(read_level(edit body, level, pack, palette, kind_order))
  }

  if packed.starts_with("TMU2") {
    var variants = Bits { bytes: body.bytes[body.at.ceil_div(8)..] }
    for set in read_sets(edit variants) { read_varied(edit variants, set, edit pack.levels) }
  }

  pack
}

// Its width is 0 unless it's a texture.
data SlowSet { tiles: List<Int>, width: Int }

fn read_sets(edit bits: Bits) -> List<SlowSet> {
  var sets = List<SlowSet>(), from = 0
  for _ in 0..=bits.number(0) {
    is_texture = bits.field(1) == 1
    width = bits.number(0) + 1
    var tiles = List<Int>()
    for _ in 0..if is_texture { width * (bits.number(0) + 1) } else { width } {
      so_far = Set.of(tiles).keys()
      if bits.field(1) == 1 {
        tiles.push(so_far[bits.index(so_far.size)])
        continue
      }

      n = bits.number(0)
      tile = from + if n % 2 == 0 { n / 2 } else { -(n + 1) / 2 }
      tiles.push(tile)
      from = tile + 1
    }

    sets.push(SlowSet { tiles, width: if is_texture { width } else { 0 } })
  }

  sets
}

fn read_varied(edit bits: Bits, set: SlowSet, edit levels: [SlowLevel]) {
  for edit found in levels {
    for edit tile in found.level.tiles {
      if set.tiles.has(tile) { tile = i32(set.tiles.sorted()[0]) }
    }
  }

  count = bits.number(0)
  var choices = Set.of(set.tiles).keys(), number = -1
  if count > 0 and bits.field(1) == 0 { choices.retain(_ => bits.field(1) == 1) }
  for _ in 0..count {
    number += bits.number(0) + 1
    guess = bits.index(choices.size + if set.width > 0 { set.tiles.size } else { 0 })
    spacing = bits.number(0)
    var picks = Map<Int, Int>(), place = -1
    for _ in 0..if spacing == 0 { 0 } else { bits.number(6) + 1 } {
      place += 1 + if spacing == 1 { 0 } else { bits.number(spacing - 2) }
      picks[place] = choices[bits.index(choices.size)]
    }

    edit level = levels[number].level
    cells = List.filled_by(level.tiles.size, at => at).filter(at => set.tiles.has(level.tiles[at]))
    for nth, at in cells {
      guessed = choices.get(guess)
        else texture_tile(set, guess - choices.size, at % level.width, at / level.width)
      level.tiles[at] = i32(picks.get(nth) else guessed)
    }
  }
}

fn texture_tile(set: SlowSet, start: Int, x: Int, y: Int) -> Int {
  rows = set.tiles.chunks(set.width).list()
  rows[(y + start / set.width) % rows.size][(x + start) % set.width]
}

fn read_level(
  edit body: Bits,
  blank: Level,
  pack: SlowPack,
  palette: [Int],
  kind_order: Int,
) -> SlowLevel {
  cells = blank.tiles.size
  var found = SlowLevel { level: blank, kinds: [] }
  while found.kinds.size < cells {
    kind = body.number(kind_order)
    found.kinds.grow_by(body.number(2) + 1, kind)
  }

  for at in 0..cells {
    pattern = found.pattern(at)
    tile = pack.exact_rules.get(pattern) else pack.shape_rules[pattern[4]][slow_shape(pattern)]
    found.level.tiles[at] = i32(tile)
  }

  exceptions = body.number(0)
  var at = -1, order = 0
  while exceptions > 0 and exceptions * (2 << order) <= cells { order += 1 }
  for _ in 0..exceptions {
    at += body.number(order) + 1
    found.level.tiles[at] = i32(palette[body.index(palette.size)])
  }

  found
}
