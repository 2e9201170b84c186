// Adds the sets, and the variant in each of their cells, to the pack of the plain levels.
import crc
import leb128
import cursor/low_bits { Writer }
import ./codes { Number, Order, index_bits, number_bits, put_index, put_number }
import ./format
import ./level { Level, Tile }
import ./tile_sets { TileSet, TileSets }
import ./variants { nth_guess }

// The cells that one set has in a level, in reading order. A cell's *spot* is where it falls in the
// set's listing, if that's repeated from the level's top left.
data Cells { level: Size, tiles: List<Tile> = [], spots: List<u8> = [] }

// Whether a pack has all of another's bytes between the magic number and the checksum.
pub spec fn has_front_and_body(packed: [u8], plain: [u8]) -> Bool {
  packed.size >= plain.size and every at in 4..plain.size - 4 { packed[at] == plain[at] }
}

pub fn add_variants(plain: [u8], sets: TileSets, levels: [Level]) -> List<u8> {
  require not sets.all.is_empty()
  claim has_front_and_body(result, plain)

  var writer = Writer.new()
  put_sets(edit writer, sets)
  for number, found in find_cells(sets, levels) { put_picked(edit writer, sets.all[number], found) }

  front_and_body = plain[format.magic.size..plain.size - 4]
  var packed = concat([format.magic_with_sets, front_and_body, writer.finish()])
  packed.put_le32(crc.crc32(0, packed))
  packed
}

fn put_sets(edit writer: Writer, sets: TileSets) {
  put_number(edit writer, sets.all.size - 1)
  var last_new = i32(-1)
  for set in sets.all {
    put_index(edit writer, Int(set.texture is not none), 2)
    if set.texture is some(sides) {
      put_number(edit writer, sides.width - 1)
      put_number(edit writer, sides.height - 1)
    } else {
      put_number(edit writer, set.tiles.size - 1)
    }

    put_listing(edit writer, set.tiles, edit last_new)
  }
}

fn put_listing(edit writer: Writer, tiles: [Tile], edit last_new: Tile) {
  var different = List<Tile>()
  for tile in tiles {
    put_index(edit writer, Int(different.has(tile)), 2)
    if different.find(tile) is some(index) {
      put_index(edit writer, index, different.size)
    } else {
      put_number(edit writer, Int(leb128.zigzag(Int(tile) - last_new - 1)))
      different.push(tile)
      last_new = tile
    }
  }
}

// For each set, returns its cells in the levels where they aren't all plain.
fn find_cells(sets: TileSets, levels: [Level]) -> List<List<Cells>> {
  var by_set = List.filled(sets.all.size, List<Cells>())
  for at, level in levels {
    for cell, tile in level.tiles {
      number = sets.number_of(tile) else continue
      spot = sets.all[number].sides().place_of(u32(cell % level.width), u32(cell / level.width))
      edit found = by_set[number]
      if found.last()?.level != at { found.push(Cells { level: at }) }
      edit cells = found[found.size - 1]
      cells.tiles.push(tile)
      cells.spots.push(u8(spot))
    }
  }

  for number, edit found in by_set {
    lowest = sets.all[number].lowest()
    found.retain(cells => cells.tiles.any(tile => tile != lowest))
  }

  by_set
}

fn put_picked(edit writer: Writer, set: TileSet, found: [Cells]) {
  put_number(edit writer, found.size)
  if found.is_empty() { return }

  choices = put_choices(edit writer, set, found)
  var next = 0
  for cells in found {
    put_number(edit writer, cells.level - next)
    put_picks(edit writer, set, choices, cells)
    next = cells.level + 1
  }
}

// Leaves out the tiles that no cell needs, which may shorten every pick.
fn put_choices(edit writer: Writer, set: TileSet, found: [Cells]) -> List<Tile> {
  different = set.different()
  used = different.filter(tile => found.any(cells => cells.tiles.has(tile)))
  has_all = used.size == different.size or used.size < 2
  put_index(edit writer, Int(has_all), 2)
  if has_all { return different }
  for tile in different { put_index(edit writer, Int(used.has(tile)), 2) }
  used
}

fn put_picks(edit writer: Writer, set: TileSet, choices: [Tile], cells: Cells) {
  plans = best_guesses(set, choices, cells).map(guess => plan_picks(set, choices, cells, guess))
  plan = plans.min_by(plan => plan.bits) else panic("there's a guess")

  put_index(edit writer, plan.guess, choices.size + set.start_count())
  if plan.count == 0 { return put_number(edit writer, format.no_picks) }
  put_number(edit writer, spacing_of(plan.gap_order))
  put_number(edit writer, plan.count - 1, format.pick_count_order)
  if plan.gap_order is some(order) {
    each_miss(cells, tiles_by_spot(set, choices, plan.guess), (gap, tile) => {
      put_number(edit writer, gap, order)
      put_index(edit writer, choice_of(tile, choices), choices.size)
    })
  } else {
    for tile in cells.tiles {
      put_index(edit writer, choice_of(tile, choices), choices.size)
    }
  }
}

fn choice_of(tile: Tile, choices: [Tile]) -> Int {
  choices.find(tile) else panic("each tile that's used is a choice")
}

fn spacing_of(gap_order: Order?) -> Number {
  if gap_order is some(order) { format.first_gap_order + order } else { format.no_gaps }
}

// Returns the numbers of the guesses that are right most often: a tile, and for a texture, a start.
// So a texture that's broken everywhere is stored as a random set would be.
fn best_guesses(set: TileSet, choices: [Tile], cells: Cells) -> List<Size> {
  var counts = Map<(u8, Tile), Int>()
  for place, tile in cells.tiles { counts.increment((cells.spots[place], tile)) }
  hits = List.filled_by(choices.size + set.start_count(), guess => {
    var right = 0
    for spot, tile in tiles_by_spot(set, choices, guess) {
      right += counts.get((u8(spot), tile)) else 0
    }

    right
  })

  var best: List<Size> = [hits[..choices.size].find_max_by(n => n) else panic("there are choices")]
  if hits[choices.size..].find_max_by(n => n) is some(start) { best.push(choices.size + start) }
  best
}

fn tiles_by_spot(set: TileSet, choices: [Tile], guess_number: Size) -> List<Tile> {
  (guess, width) = (nth_guess(guess_number, choices, set), set.sides().width)
  List.filled_by(set.tiles.size, spot => guess.tile_at(set, spot % width, spot / width))
}

// One way to store some cells. With no gaps, every cell has a pick.
data Plan { guess: Size, gap_order: Order?, count: Number, bits: Int }

// Returns the plan with this guess that takes the fewest bits.
fn plan_picks(set: TileSet, choices: [Tile], cells: Cells, guess: Size) -> Plan {
  var gaps = Map<Number, Int>()
  each_miss(cells, tiles_by_spot(set, choices, guess), (gap, _) => gaps.increment(gap))
  misses = gaps.values().sum()
  if misses == 0 { return Plan { guess, gap_order: none, count: 0, bits: 0 } }

  choice_bits = index_bits(choices.size)
  var plans: List<Plan> = [
    priced_plan(guess, none, cells.tiles.size, cells.tiles.size * choice_bits),
  ]
  for order in 0..=cells.tiles.size.bit_width() {
    gap_bits = gaps.entry_list().sum(gap => gap.value * number_bits(gap.key, order))
    plans.push(priced_plan(guess, order, misses, gap_bits + misses * choice_bits))
  }

  plans.min_by(plan => plan.bits) else panic("there are plans")
}

fn priced_plan(guess: Size, gap_order: Order?, count: Number, pick_bits: Int) -> Plan {
  head_bits =
    number_bits(spacing_of(gap_order), 0) + number_bits(count - 1, format.pick_count_order)
  Plan { guess, gap_order, count, bits: head_bits + pick_bits }
}

// Passes on each tile that the guess gets wrong, and how many it got right since the last.
fn each_miss(cells: Cells, by_spot: [Tile], handle: fn(Number, Tile)) {
  var next = 0
  for place, tile in cells.tiles {
    if tile == by_spot[cells.spots[place]] { continue }
    handle(place - next, tile)
    next = place + 1
  }
}
