// Writes the complete pack for one grouping of the tiles.
part proofs/encode, proofs/encode_size

import crc
import leb128
import parallel
import cursor/low_bits { Writer }
import ./codes { Order, bits_for, bits_written, number_bits, put_index, put_number }
import ./format
import ./grouping { Grouping, are_members }
import ./learn {
  KindRules, Situation, Uses, are_uses, cells_in, gain, is_usual, learn, min_exact_gain, outvotes,
  uses_of, votes,
}
import ./level { Tile }
import ./pattern { Kind, Pattern, center, neighbors, outside, west }
import ./sizes {
  best_order, best_order_below, bits_at_order, code_bits, exact_bits, exact_count, exceptions_in,
  fixed_bits, flag_bits, framed_bytes, gap_bits, gap_order_for, gap_start, is_pack_size, kinds_in,
  kinds_named, label_bits, last_other, level_bits, listed_shapes, listing_bits, marked_bits,
  names_in, pack_bytes, palette_bits, palette_code, rule_bits, run_ends, runs_ended, shape_bits,
  width_of,
}
import ./sums { sum_by_keys, sum_in_any_order }
import ./survey { Survey, SurveyedLevel, TileId, Window }
import ./view { View, patterns_are_under, sorted_is_ranking, view_of }

data LearnedKind { kind: Kind, uses: List<Uses>, rules: KindRules, runs: Int }

// All that the writer needs to know about the cell at the center of a window.
data Cell { kind: Kind, tile: TileId, is_exception: Bool }

pub fn encode(survey: Survey, grouping: Grouping) -> List<u8> {
  spec view = view_of(survey, grouping.kinds)
  proved require survey.is_sound()
  claim is_pack_size(survey, grouping.kinds, result.size)

  kinds = learn_kinds(survey, grouping)
  spec ranking = kinds.map(learned => learned.kind)
  kind_order = best_kind_order(kinds.map(learned => learned.runs))
  prove kinds.map(learned => learned.runs) == ranking.map(kind => view.runs(kind))
  cells = describe_cells(kinds, survey.window_count)
  proof cells_are_views(cells, kinds, survey, grouping)
  proof table_is_views(kinds, view, width_of(kinds.size + 1))

  var front = Writer.new(), body = Writer.new()
  put_palette(edit front, survey.palette)
  put_number(edit front, kinds.size)
  put_number(edit front, kind_order)
  put_rule_table(edit front, kinds, survey.palette.size)
  put_number(edit front, survey.levels.size)
  spec before_levels = front.position()
  for at, level in survey.levels {
    invariant body.position()
      == survey.levels[..at].sum(done => level_bits(view, ranking, kind_order, done))
    invariant front.position()
      == before_levels
        + survey.levels[..at].sum(done => label_bits(done))
        + survey.levels[..at].sum(
          done => bits_for(level_bits(view, ranking, kind_order, done), format.level_bits_order)
        )

    proof level_is_views(level, cells, view, ranking, kind_order)
    start = bits_written(body)
    put_level(edit body, level.windows, cells, kind_order, survey.palette.size)
    put_name_and_sides(edit front, level)
    put_number(edit front, bits_written(body) - start, format.level_bits_order)
  }

  prove pack_bytes(survey, view, ranking) == framed_bytes(front.position(), body.position()) by {
    unfold pack_bytes(survey, view, ranking)
  }

  frame(front, body)
}

fn frame(take front: Writer, take body: Writer) -> List<u8> {
  claim result.size == framed_bytes(front.position(), body.position())

  var packed = copy format.magic.bytes
  front_bytes = front.finish()
  leb128.put(edit packed, u64(front_bytes.size))
  packed.append(front_bytes)
  packed.append(body.finish())
  packed.put_le32(crc.crc32(0, packed))
  packed
}

// Counts a kind's runs as if each row began a new one.
pub fn count_runs(kind: [Uses]) -> Int {
  claim result == kind.sum(uses => beginnings_in(uses))

  kind.sum(uses => {
    uses.sightings.sum(seen => if seen.pattern[west] == seen.pattern[center] {
      0
    } else {
      seen.cells
    })
  })
}

// Returns the kinds in the order that the pack numbers them.
fn learn_kinds(survey: Survey, grouping: Grouping) -> List<LearnedKind> {
  spec view = view_of(survey, grouping.kinds)
  require grouping.kinds.size == survey.palette.size
  proved require survey.is_sound()
  claim view.is_sound() and view.is_ranking(result.map(learned => learned.kind))
  claim every learned in result { learned.is_of(survey, grouping) }

  members = grouping.members()
  var used = List<Kind>()
  for kind, tiles in members {
    invariant every any_kind: Kind {
      used.count_of(any_kind) == Int(any_kind < kind and view.has_kind(any_kind))
    }

    if not tiles.is_empty() { used.push(u16(kind)) }
  }

  var kinds = parallel.map(used, kind => learn_kind(survey, grouping, kind, members[kind]))
  spec unsorted = kinds
  prove unsorted.map(learned => learned.kind) == used
  prove every learned in kinds { learned.is_of(survey, grouping) }
  kinds.sort_by(learned => (-learned.runs, learned.rules.usual))
  proof permutation_map(kinds, unsorted, learned => learned.kind)
  proof sorted_is_ranking(view, used, kinds.map(learned => learned.kind))
  kinds
}

fn learn_kind(survey: Survey, grouping: Grouping, kind: Kind, tiles: [TileId]) -> LearnedKind {
  proved require are_members(tiles, grouping.kinds, kind)
  spec view = view_of(survey, grouping.kinds)
  claim result.kind == kind
  claim if survey.is_sound() and view.is_sound() { result.is_of(survey, grouping) }

  uses = uses_of(tiles, survey.windows_of, grouping)
  rules = learn(uses)
  proof if survey.is_sound() and view.is_sound() {
    uses_have_votes(survey, grouping, kind, tiles, uses)
    rules_are_views(rules, uses, view, kind)
    runs_are_views(survey, grouping, kind, tiles, uses)
  }

  LearnedKind { kind, rules, runs: count_runs(uses), uses }
}

// `runs` has each kind's, in the pack's order.
pub fn best_kind_order(runs: [Int]) -> Order {
  claim result == best_order(runs)

  var from_here = List.filled(runs.size + 1, 0)
  for number in reverse 0..runs.size {
    invariant every later in number..runs.size + 1 { from_here[later] == runs[later..].sum() }

    from_here[number] = from_here[number + 1] + runs[number]
  }

  // A code grows by two bits at each number that's 2^order short of a power of two.
  var best: Order = 0, fewest_bits = 0
  for order in 0..16 {
    invariant best == best_order_below(runs, order)
      and (order == 0 or fewest_bits == bits_at_order(runs, best, 17))

    var bits = (order + 1) * from_here[0]
    for power in order + 1..18 {
      invariant bits == bits_at_order(runs, order, power - 1)

      if from_here.get((1 << power) - (1 << order)) is some(longer) { bits += 2 * longer }
    }

    if order == 0 or bits < fewest_bits { (best, fewest_bits) = (order, bits) }
  }

  best
}

// The size of a pack in bytes.
pub fn pack_size(front_bits: Int, body_bits: Int) -> Int {
  require front_bits > 0, body_bits >= 0
  claim result == framed_bytes(front_bits, body_bits)

  front = front_bits.ceil_div(8)
  proof leb128_size(front)
  format.magic.size + front.bit_width().ceil_div(7) + front + body_bits.ceil_div(8) + 4
}

// The bits of the front that don't depend on the grouping.
pub fn fixed_front_bits(survey: Survey) -> Int {
  claim result == fixed_bits(survey)

  var front = Writer.new()
  put_palette(edit front, survey.palette)
  put_number(edit front, survey.levels.size)
  spec start = front.position()
  for at, level in survey.levels {
    invariant front.position() == start + survey.levels[..at].sum(done => label_bits(done))

    put_name_and_sides(edit front, level)
  }

  bits_written(front)
}

fn describe_cells(kinds: [LearnedKind], window_count: Size) -> List<Cell> {
  claim result.size == window_count
  claim every learned in kinds {
    every uses in learned.uses { are_described(uses.sightings, result, kinds) }
  }

  var cells = List.filled(window_count, Cell { kind: 0, tile: 0, is_exception: false })
  for number, learned in kinds {
    spec before_kind = cells
    for at, uses in learned.uses {
      invariant keeps_described(cells, before_kind, kinds)
      invariant every done in learned.uses[..at] { are_described(done.sightings, cells, kinds) }

      spec before_tile = cells
      for place, sighting in uses.sightings {
        invariant keeps_described(cells, before_tile, kinds)
          and are_described(uses.sightings[..place], cells, kinds)

        is_exception = learned.rules.tile_for(sighting) != uses.tile
        cells[sighting.window] = Cell { kind: u16(number), tile: uses.tile, is_exception }
        proof is_one_of(cells[sighting.window], kinds, at, place)
      }
    }
  }

  cells
}

fn put_palette(edit writer: Writer, palette: [Tile]) {
  claim writer.position() == (old writer).position() + palette_bits(palette)

  put_number(edit writer, palette.size)
  spec start = writer.position()
  for at, tile in palette {
    invariant writer.position()
      == start + range_list(0, at).sum(done => bits_for(palette_code(palette, done), 0))

    code = if at == 0 { Int(leb128.zigzag(tile)) } else { Int(tile) - palette[at - 1] - 1 }
    put_number(edit writer, code)
  }
}

fn put_rule_table(edit writer: Writer, kinds: [LearnedKind], tile_count: Size) {
  spec tile_bits = width_of(tile_count)
  spec kind_bits = width_of(kinds.size + 1)
  claim writer.position()
    == (old writer).position()
      + kinds.sum(learned => kind_rule_bits(learned.rules, tile_bits, kind_bits))

  var numbers = Map.of_pairs([(outside, kinds.size)])
  for number, learned in kinds { numbers[learned.kind] = number }

  for at, learned in kinds {
    invariant writer.position()
      == (old writer).position()
        + kinds[..at].sum(done => kind_rule_bits(done.rules, tile_bits, kind_bits))

    put_shape_rules(edit writer, learned.rules, tile_count)
    put_number(edit writer, learned.rules.exact.size)
    put_exact_rules(edit writer, learned.rules, numbers, kinds.size, tile_count)
  }
}

fn put_exact_rules(
  edit writer: Writer,
  rules: KindRules,
  numbers: Map<Kind, Int>,
  kind_count: Size,
  tile_count: Size,
) {
  claim writer.position()
    == (old writer).position() + rules.exact.entry_list()
      .sum(rule => exact_rule_bits(rule.key, width_of(tile_count), width_of(kind_count + 1)))

  for pattern, tile in rules.exact {
    put_neighbors(edit writer, pattern, numbers, kind_count)
    put_index(edit writer, tile, tile_count)
  }
}

fn put_shape_rules(edit writer: Writer, rules: KindRules, tile_count: Size) {
  spec listed = listed_in(rules)
  spec tile_bits = width_of(tile_count)
  claim writer.position() == (old writer).position() + listing_bits(listed, tile_bits)

  prove rules.by_shape.count(tile => tile != rules.usual) == listed.count_of(true)
  put_index(edit writer, rules.usual, tile_count)
  put_number(edit writer, rules.by_shape.count(tile => tile != rules.usual))
  spec start = writer.position()
  var next = 0
  for shape, tile in rules.by_shape {
    invariant next == gap_start(listed, shape)
    invariant writer.position()
      == start
        + gap_bits(listed, shape, format.shape_gap_order)
        + listed[..shape].count_of(true) * tile_bits

    if tile == rules.usual { continue }
    put_number(edit writer, shape - next, format.shape_gap_order)
    put_index(edit writer, tile, tile_count)
    next = shape + 1
  }
}

// `numbers` has the pack's number for each kind, and for the outside.
fn put_neighbors(edit writer: Writer, pattern: Pattern, numbers: Map<Kind, Int>, kind_count: Size) {
  spec start = (old writer).position()
  spec kind_bits = width_of(kind_count + 1)
  claim writer.position() == start + flag_bits(pattern, 8) + names_in(pattern, 8) * kind_bits

  var last_named = outside
  for done, place in neighbors {
    invariant last_named == last_other(pattern, done)

    kind = pattern[place]
    if kind == pattern[center] {
      writer.put(0b0, 1)
    } else if kind == last_named {
      writer.put(0b01, 2)
    } else {
      writer.put(0b11, 2)
      put_index(
        edit writer,
        numbers.get(kind) else panic("every kind has a number"),
        kind_count + 1,
      )
      last_named = kind
    }
  }
}

fn put_name_and_sides(edit writer: Writer, level: SurveyedLevel) {
  claim writer.position() == (old writer).position() + label_bits(level)

  put_number(edit writer, level.name.size, format.name_order)
  spec start = writer.position()
  for at, byte in level.name.bytes {
    invariant writer.position() == start + 8 * at

    writer.put(byte, 8)
  }

  put_number(edit writer, level.width - 1, format.side_order)
  put_number(edit writer, level.height - 1, format.side_order)
}

fn put_level(
  edit writer: Writer,
  windows: [u32],
  cells: [Cell],
  kind_order: Order,
  tile_count: Size,
) {
  claim writer.position()
    == (old writer).position()
      + written_level_bits(windows, cells, kind_order, width_of(tile_count))

  exceptions = put_runs(edit writer, windows, cells, kind_order)
  put_number(edit writer, exceptions.size)
  gap_order = format.exception_gap_order(windows.size, exceptions.size)
  spec marks = marks_in(windows, cells)
  spec start = writer.position()
  var next = 0
  for done, position in exceptions {
    invariant writer.position()
      == start + listed_gap_bits(exceptions[..done], gap_order) + done * width_of(tile_count)
    invariant next == after_last(exceptions[..done])

    put_number(edit writer, position - next, gap_order)
    put_index(edit writer, cells[windows[position]].tile, tile_count)
    next = position + 1
  }

  proof listed_gaps(marks, marks.size, gap_order)
}

// Returns the cells that are exceptions.
fn put_runs(edit writer: Writer, windows: [u32], cells: [Cell], kind_order: Order) -> List<Int> {
  spec numbers = numbers_in(windows, cells)
  spec marks = marks_in(windows, cells)
  claim writer.position() == (old writer).position() + run_bits(numbers, windows.size, kind_order)
  claim result == marked(marks, windows.size)

  var exceptions = List<Int>(), at = 0
  while at < windows.size {
    start = at
    kind = cells[windows[at]].kind
    while at < windows.size and cells[windows[at]].kind == kind {
      invariant start <= at <= windows.size and exceptions == marked(marks, at)

      if cells[windows[at]].is_exception { exceptions.push(at) }
      at += 1
    }

    proof one_run(numbers, start, at, kind_order)
    put_number(edit writer, kind, kind_order)
    put_number(edit writer, at - start - 1, format.run_order)
  }

  exceptions
}
