// What a level's bits mean. This is the second half of FORMAT.md, for the unpacker's claims to use.
// Cells are numbered row by row, and `start` is the bit of the body where the level begins.
import ./codes { Choices, Field, Order, code_at, has_code_at, has_index_at, index_at }
import ./format
import ./level { Tile }
import ./pack { Entry, Pack }
import ./pattern { Kind, Pattern, outside }
import ./tile_sets { TileSet, TileSets }
import ./variants { Guess, Picked, Picks, Variants }

// Whether a level's bits follow the format. Its variants were checked as the pack was opened.
pub spec fn is_valid(pack: Pack, entry: Entry) -> Bool {
  cells = entry.width * entry.height
  last_run = run_over(pack, entry.start, cells - 1)
  list = exceptions_at(pack, last_run.end, cells)
  has_runs(pack, entry.start, cells)
    and last_run.cells == cells
    and has_code_at(pack.body, last_run.end, 0)
    and has_exceptions(pack, list, list.count)
    and nth_exception(pack, list, list.count - 1).end == entry.end
}

// A valid level's tiles.
pub spec fn tiles_of(pack: Pack, entry: Entry) -> [Tile] {
  plain = plain_tiles_of(pack, entry)
  range_list(0, plain.size).map(cell => varied_tile(pack.variants, entry, plain, cell))
}

// Its tiles before any variants. An exception wins, and otherwise the rules choose.
pub spec fn plain_tiles_of(pack: Pack, entry: Entry) -> [Tile] {
  cells = entry.width * entry.height
  list = exceptions_at(pack, run_over(pack, entry.start, cells - 1).end, cells)
  with_exceptions(ruled_tiles(pack, entry), pack, list, list.count)
}

pub spec fn ruled_tiles(pack: Pack, entry: Entry) -> [Tile] {
  range_list(0, entry.width * entry.height).map(cell => {
    pack.rules.ruled_tile(pattern_at(pack, entry, cell % entry.width, cell / entry.width))
  })
}

pub spec fn pattern_at(pack: Pack, entry: Entry, x: Int, y: Int) -> Pattern {
  opaque

  [
    kind_near(pack, entry, x - 1, y - 1),
    kind_near(pack, entry, x, y - 1),
    kind_near(pack, entry, x + 1, y - 1),
    kind_near(pack, entry, x - 1, y),
    kind_near(pack, entry, x, y),
    kind_near(pack, entry, x + 1, y),
    kind_near(pack, entry, x - 1, y + 1),
    kind_near(pack, entry, x, y + 1),
    kind_near(pack, entry, x + 1, y + 1),
  ]
}

// `cells` counts from the start of the level to the end of the run, and `end` is the next bit.
pub spec data Run { kind: Int, cells: Int, end: Int }

// The run whose codes begin at a position, after some cells.
pub spec fn run_at(pack: Pack, position: Int, cells: Int) -> Run {
  kind = code_at(pack.body, position, pack.kind_order)
  length = code_at(pack.body, kind.end, format.run_order)
  Run { kind: kind.value, cells: cells + length.value + 1, end: length.end }
}

pub spec fn has_run_at(pack: Pack, position: Int) -> Bool {
  kind = code_at(pack.body, position, pack.kind_order)
  has_code_at(pack.body, position, pack.kind_order)
    and kind.value < pack.rules.by_shape.size
    and has_code_at(pack.body, kind.end, format.run_order)
}

// The run that a cell is in.
pub spec fn run_over(pack: Pack, start: Int, cell: Int) -> Run {
  decreases cell + 1

  if cell < 0 { return Run { kind: 0, cells: 0, end: start } }
  last = run_over(pack, start, cell - 1)
  if cell < last.cells { last } else { run_at(pack, last.end, cell) }
}

// Whether the runs over the first cells follow the format.
pub spec fn has_runs(pack: Pack, start: Int, cells: Int) -> Bool {
  decreases cells

  if cells <= 0 { return true }
  last = run_over(pack, start, cells - 2)
  has_runs(pack, start, cells - 1) and (cells <= last.cells or has_run_at(pack, last.end))
}

pub spec fn kind_at(pack: Pack, start: Int, cell: Int) -> Int { run_over(pack, start, cell).kind }

// The kind at any place in or around a level.
pub spec fn kind_near(pack: Pack, entry: Entry, x: Int, y: Int) -> Kind {
  if not (0 <= x < entry.width and 0 <= y < entry.height) { return outside }
  kind = kind_at(pack, entry.start, y * entry.width + x)
  if 0 <= kind < outside { u16(kind) } else { outside }
}

// The exceptions of a level of so many cells. `start` is the bit where the first begins.
pub spec data Exceptions { cells: Int, count: Int, gap_order: Order, start: Int }

pub spec fn exceptions_at(pack: Pack, position: Int, cells: Int) -> Exceptions {
  count = code_at(pack.body, position, 0)
  fits = 0 <= cells <= 1 << 48 and count.value <= 1 << 48
  gap_order = if fits { format.exception_gap_order(cells, count.value) } else { 0 }
  Exceptions { cells, count: count.value, gap_order, start: count.end }
}

pub spec fn exceptions_of(pack: Pack, entry: Entry) -> Exceptions {
  cells = entry.width * entry.height
  exceptions_at(pack, run_over(pack, entry.start, cells - 1).end, cells)
}

// `index` is its tile's place in the palette.
pub spec data Exception { cell: Int, index: Int, end: Int }

pub spec fn nth_exception(pack: Pack, list: Exceptions, n: Int) -> Exception {
  decreases n + 1

  if n < 0 { return Exception { cell: -1, index: 0, end: list.start } }
  last = nth_exception(pack, list, n - 1)
  gap = code_at(pack.body, last.end, list.gap_order)
  index = index_at(pack.body, gap.end, pack.palette.size)
  Exception { cell: last.cell + 1 + gap.value, index: index.value, end: index.end }
}

// Whether the first exceptions follow the format.
pub spec fn has_exceptions(pack: Pack, list: Exceptions, count: Int) -> Bool {
  decreases count

  if count <= 0 { return true }
  position = nth_exception(pack, list, count - 2).end
  has_exceptions(pack, list, count - 1)
    and has_code_at(pack.body, position, list.gap_order)
    and has_index_at(pack.body, code_at(pack.body, position, list.gap_order).end, pack.palette.size)
    and nth_exception(pack, list, count - 1).cell < list.cells
}

// Writes the first exceptions over some tiles.
pub spec fn with_exceptions(tiles: [Tile], pack: Pack, list: Exceptions, count: Int) -> [Tile] {
  decreases count
  claim result.size == tiles.size

  if count <= 0 { return tiles }
  before = with_exceptions(tiles, pack, list, count - 1)
  last = nth_exception(pack, list, count - 1)
  if 0 <= last.cell < tiles.size and pack.palette.get(last.index) is some(tile) {
    before.with_item_at(last.cell, tile)
  } else {
    before
  }
}

// A cell's real tile. One that's in no set keeps its plain tile.
pub spec fn varied_tile(variants: Variants, entry: Entry, plain: [Tile], cell: Int) -> Tile {
  tile = plain.get(cell) else return 0
  number = variants.sets.number_of(tile) else return tile
  picked = variants.picked.get(number) else return 0
  place = place_in_set(variants.sets, number, plain, cell)
  picked_tile(picked, entry.number, place, cell % entry.width, cell / entry.width)
}

// How many of a set's cells come before this one.
pub spec fn place_in_set(sets: TileSets, number: Int, plain: [Tile], cell: Int) -> Int {
  decreases cell
  claim 0 <= result <= max(cell, 0)

  if not 0 < cell <= plain.size { return 0 }
  is_in_set = sets.number_of(plain[cell - 1]) is some(found) and found == number
  place_in_set(sets, number, plain, cell - 1) + Int(is_in_set)
}

// The tile at a place among a set's cells. A pick wins, and otherwise it's the guess.
pub spec fn picked_tile(picked: Picked, level: Size, place: Int, x: Int, y: Int) -> Tile {
  picks = picked.in_level(level)
  n = picks_before(picked, picks, place)
  pick = nth_pick(picked.bits, picks.list(picked.choices.size), n)
  if n < picks.count and pick.place == place {
    picked.choices.get(pick.choice) else 0
  } else {
    guessed_tile(picks.guess, picked.set, x, y)
  }
}

pub spec fn guessed_tile(guess: Guess, set: TileSet, x: Int, y: Int) -> Tile {
  (width, height) = if set.texture is some(sides) {
    (sides.width, sides.height)
  } else {
    (set.tiles.size, 1)
  }

  match guess {
    :tile(tile) => tile
    :texture(left, top) => set.tiles.get((y + top) % height * width + (x + left) % width) else 0
  }
}

// Where some picks begin, and how they're coded.
pub spec data PickList { start: Int, gap_order: Order?, choices: Choices }

// `place` counts the cells of the pick's set.
pub spec data Pick { place: Int, choice: Int, end: Int }

spec fn gap_at(bits: [u8], position: Int, order: Order?) -> Field {
  if order is some(known) {
    code_at(bits, position, known)
  } else {
    Field { value: 0, end: position }
  }
}

pub spec fn nth_pick(bits: [u8], list: PickList, n: Int) -> Pick {
  decreases n + 1
  claim result.end >= list.start

  if n < 0 { return Pick { place: -1, choice: 0, end: list.start } }
  last = nth_pick(bits, list, n - 1)
  gap = gap_at(bits, last.end, list.gap_order)
  choice = index_at(bits, gap.end, list.choices)
  Pick { place: last.place + 1 + gap.value, choice: choice.value, end: choice.end }
}

// Whether the first picks' codes follow the format.
pub spec fn has_picks(bits: [u8], list: PickList, count: Int) -> Bool {
  every n in 0..count { has_pick_at(bits, list, nth_pick(bits, list, n - 1).end) }
}

pub spec fn has_pick_at(bits: [u8], list: PickList, position: Int) -> Bool {
  (if list.gap_order is some(order) { has_code_at(bits, position, order) })
    and has_index_at(bits, gap_at(bits, position, list.gap_order).end, list.choices)
}

// How many picks went to the set's cells before a place.
pub spec fn picks_before(picked: Picked, picks: Picks, place: Int) -> Int {
  decreases place
  claim 0 <= result <= picks.count

  if place <= 0 { return 0 }
  n = picks_before(picked, picks, place - 1)
  pick = nth_pick(picked.bits, picks.list(picked.choices.size), n)
  if n < picks.count and pick.place == place - 1 { n + 1 } else { n }
}
