// Writes the complete pack for one grouping of the tiles.
part proofs/encode

import crc
import leb128
import parallel
import cursor/low_bits { Writer }
import ./codes { Order, bits_written, number_bits, put_index, put_number }
import ./format
import ./grouping { Grouping, are_members }
import ./learn {
  KindRules, Situation, Uses, are_uses, cells_in, gain, is_usual, learn, min_exact_gain, outvotes,
  uses_of, votes, votes_of_one,
}
import ./level { Tile }
import ./pattern { Kind, Pattern, center, neighbors, outside, shape_of, west }
import ./sums { have_no_repeats, sum_by_keys }
import ./survey { Survey, SurveyedLevel, TileId }
import ./view { View, patterns_are_under, view_of }

data LearnedKind { kind: Kind, uses: List<Uses>, rules: KindRules, runs: Int }

// All that the writer needs to know about the cell at the center of a window.
data Cell { kind: Kind, tile: TileId, is_exception: Bool }

pub fn encode(survey: Survey, grouping: Grouping) -> List<u8> {
  proved require survey.is_sound()

  kinds = learn_kinds(survey, grouping)
  kind_order = best_kind_order(kinds.map(learned => learned.runs))
  cells = describe_cells(kinds, survey.window_count)

  var front = Writer.new(), body = Writer.new()
  put_palette(edit front, survey.palette)
  put_number(edit front, kinds.size)
  put_number(edit front, kind_order)
  put_rule_table(edit front, kinds, survey.palette.size)
  put_number(edit front, survey.levels.size)
  for level in survey.levels {
    start = bits_written(body)
    put_level(edit body, level.windows, cells, kind_order, survey.palette.size)
    put_name_and_sides(edit front, level)
    put_number(edit front, bits_written(body) - start, format.level_bits_order)
  }

  var packed = copy format.magic.bytes
  front_bytes = front.finish()
  leb128.put(edit packed, u64(front_bytes.size))
  packed.append(front_bytes)
  packed.append(body.finish())
  packed.put_le32(crc.crc32(0, packed))
  packed
}

// Counts a kind's runs as if each row began a new one.
pub fn count_runs(kind: [Uses]) -> Int {
  claim result == kind.sum(uses => beginnings_in(uses))

  kind.sum(uses => {
    uses.sightings.sum(seen => if seen.pattern[west] == seen.pattern[center] {
      0
    } else {
      seen.cells
    })
  })
}

// Returns the kinds in the order that the pack numbers them.
fn learn_kinds(survey: Survey, grouping: Grouping) -> List<LearnedKind> {
  spec view = view_of(survey, grouping.kinds)
  require grouping.kinds.size == survey.palette.size
  proved require survey.is_sound()
  claim view.is_sound() and view.is_ranking(result.map(learned => learned.kind))
  claim every learned in result { learned.is_of(survey, grouping) }

  members = grouping.members()
  var used = List<Kind>()
  for kind, tiles in members {
    invariant every any_kind: Kind {
      used.count_of(any_kind) == Int(any_kind < kind and view.has_kind(any_kind))
    }

    if not tiles.is_empty() { used.push(u16(kind)) }
  }

  var kinds = parallel.map(used, kind => learn_kind(survey, grouping, kind, members[kind]))
  spec unsorted = kinds
  prove unsorted.map(learned => learned.kind) == used
  prove every learned in kinds { learned.is_of(survey, grouping) }
  kinds.sort_by(learned => (-learned.runs, learned.rules.usual))
  proof permutation_map(kinds, unsorted, learned => learned.kind)
  proof sorted_is_ranking(view, used, kinds.map(learned => learned.kind))
  kinds
}

fn learn_kind(survey: Survey, grouping: Grouping, kind: Kind, tiles: [TileId]) -> LearnedKind {
  spec view = view_of(survey, grouping.kinds)
  claim result.kind == kind
  claim if survey.is_sound() and view.is_sound() and are_members(tiles, grouping.kinds, kind) {
    result.is_of(survey, grouping)
  }

  uses = uses_of(tiles, survey.windows_of, grouping)
  rules = learn(uses)
  proof if survey.is_sound() and view.is_sound() and are_members(tiles, grouping.kinds, kind) {
    prove uses.map(of_tile => of_tile.tile) == tiles
    uses_have_votes(survey, grouping, kind, tiles, uses)
    rules_are_views(rules, uses, view, kind)
    runs_are_views(survey, grouping, kind, tiles, uses)
  }

  LearnedKind { kind, rules, runs: count_runs(uses), uses }
}

// `runs` has each kind's, in the pack's order.
pub fn best_kind_order(runs: [Int]) -> Order {
  var from_here = List.filled(runs.size + 1, 0)
  for number in reverse 0..runs.size { from_here[number] = from_here[number + 1] + runs[number] }

  // A code grows by two bits at each number that's 2^order short of a power of two.
  var bits_by_order = [0; 16]
  for order, edit bits in bits_by_order {
    bits = (order + 1) * from_here[0]
    for power in order + 1..=17 {
      if from_here.get((1 << power) - (1 << order)) is some(longer) { bits += 2 * longer }
    }
  }

  bits_by_order.find_min_by(bits => bits) else panic("the array isn't empty")
}

// The size of a pack in bytes.
pub fn pack_size(front_bits: Int, body_bits: Int) -> Int {
  front = front_bits.ceil_div(8)
  format.magic.size + front.bit_width().ceil_div(7) + front + body_bits.ceil_div(8) + 4
}

// The bits of the front that don't depend on the grouping.
pub fn fixed_front_bits(survey: Survey) -> Int {
  var front = Writer.new()
  put_palette(edit front, survey.palette)
  put_number(edit front, survey.levels.size)
  for level in survey.levels { put_name_and_sides(edit front, level) }
  bits_written(front)
}

fn describe_cells(kinds: [LearnedKind], window_count: Size) -> List<Cell> {
  var cells = List.filled(window_count, Cell { kind: 0, tile: 0, is_exception: false })
  for number, learned in kinds {
    for uses in learned.uses {
      for sighting in uses.sightings {
        is_exception = learned.rules.tile_for(sighting) != uses.tile
        cells[sighting.window] = Cell { kind: u16(number), tile: uses.tile, is_exception }
      }
    }
  }

  cells
}

fn put_palette(edit writer: Writer, palette: [Tile]) {
  put_number(edit writer, palette.size)
  for at, tile in palette {
    code = if at == 0 { Int(leb128.zigzag(tile)) } else { Int(tile) - palette[at - 1] - 1 }
    put_number(edit writer, code)
  }
}

fn put_rule_table(edit writer: Writer, kinds: [LearnedKind], tile_count: Size) {
  var numbers = Map.of_pairs([(outside, kinds.size)])
  for number, learned in kinds { numbers[learned.kind] = number }

  for learned in kinds {
    put_shape_rules(edit writer, learned.rules, tile_count)
    put_number(edit writer, learned.rules.exact.size)
    for pattern, tile in learned.rules.exact {
      put_neighbors(edit writer, pattern, numbers)
      put_index(edit writer, tile, tile_count)
    }
  }
}

fn put_shape_rules(edit writer: Writer, rules: KindRules, tile_count: Size) {
  put_index(edit writer, rules.usual, tile_count)
  put_number(edit writer, rules.by_shape.count(tile => tile != rules.usual))
  var next = 0
  for shape, tile in rules.by_shape {
    if tile == rules.usual { continue }
    put_number(edit writer, shape - next, format.shape_gap_order)
    put_index(edit writer, tile, tile_count)
    next = shape + 1
  }
}

// `numbers` has the pack's number for each kind, and for the outside.
fn put_neighbors(edit writer: Writer, pattern: Pattern, numbers: Map<Kind, Int>) {
  var last_named = outside
  for place in neighbors {
    kind = pattern[place]
    if kind == pattern[center] {
      writer.put(0b0, 1)
    } else if kind == last_named {
      writer.put(0b01, 2)
    } else {
      writer.put(0b11, 2)
      put_index(edit writer, numbers.get(kind) else panic("every kind has a number"), numbers.size)
      last_named = kind
    }
  }
}

fn put_name_and_sides(edit writer: Writer, level: SurveyedLevel) {
  put_number(edit writer, level.name.size, format.name_order)
  for byte in level.name.bytes { writer.put(byte, 8) }
  put_number(edit writer, level.width - 1, format.side_order)
  put_number(edit writer, level.height - 1, format.side_order)
}

fn put_level(
  edit writer: Writer,
  windows: [u32],
  cells: [Cell],
  kind_order: Order,
  tile_count: Size,
) {
  var exceptions = List<Int>(), at = 0
  while at < windows.size {
    start = at
    kind = cells[windows[at]].kind
    while at < windows.size and cells[windows[at]].kind == kind {
      if cells[windows[at]].is_exception { exceptions.push(at) }
      at += 1
    }

    put_number(edit writer, kind, kind_order)
    put_number(edit writer, at - start - 1, format.run_order)
  }

  put_number(edit writer, exceptions.size)
  gap_order = format.exception_gap_order(windows.size, exceptions.size)
  var next = 0
  for position in exceptions {
    put_number(edit writer, position - next, gap_order)
    put_index(edit writer, cells[windows[position]].tile, tile_count)
    next = position + 1
  }
}
