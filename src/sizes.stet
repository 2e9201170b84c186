// How large a grouping's pack is, part by part, for claims to use. `encode` writes a pack of this
// size, and the ledger keeps the same size up to date.
import leb128
import ./codes { Order, bits_for, index_bits }
import ./format
import ./level { Tile }
import ./pattern { Kind, Pattern, center, neighbors, outside, shape_count }
import ./survey { Survey, SurveyedLevel }
import ./view { View, view_of }

pub spec fn is_pack_size(survey: Survey, kinds: [Kind], size: Int) -> Bool {
  view = view_of(survey, kinds)
  any ranking: List<Kind> {
    view.is_ranking(ranking) and size == pack_bytes(survey, view, ranking)
  }
}

pub proof fn pack_has_one_size(survey: Survey, kinds: [Kind], first: Int, second: Int) {
  spec view = view_of(survey, kinds)

  require is_pack_size(survey, kinds, first), is_pack_size(survey, kinds, second)

  claim first == second

  prove every one: List<Kind> {
    every other: List<Kind> {
      if view.is_ranking(one) and view.is_ranking(other) { one == other }
    }
  } by {
    view.has_one_ranking(one, other)
  }
}

pub spec fn pack_bytes(survey: Survey, view: View, ranking: [Kind]) -> Int {
  opaque

  order = best_order(ranking.map(kind => view.runs(kind)))
  front = fixed_bits(survey)
    + bits_for(ranking.size, 0)
    + bits_for(order, 0)
    + rule_bits(view, ranking)
    + kinds_named(view) * width_of(ranking.size + 1)
    + survey.levels.sum(
      level => bits_for(level_bits(view, ranking, order, level), format.level_bits_order)
    )
  framed_bytes(front, survey.levels.sum(level => level_bits(view, ranking, order, level)))
}

pub spec fn framed_bytes(front_bits: Int, body_bits: Int) -> Int {
  front = max((front_bits + 7) / 8, 0)
  format.magic.size + leb128.encoding(front).size + front + (body_bits + 7) / 8 + 4
}

// The bits of an index among so many choices.
pub spec fn width_of(count: Int) -> Int {
  if 0 <= count <= 1 << 16 { index_bits(count) } else { 0 }
}

// The bits of the front that don't depend on the grouping.
pub spec fn fixed_bits(survey: Survey) -> Int {
  palette_bits(survey.palette)
    + bits_for(survey.levels.size, 0)
    + survey.levels.sum(level => label_bits(level))
}

pub spec fn palette_bits(palette: [Tile]) -> Int {
  bits_for(palette.size, 0)
    + range_list(0, palette.size).sum(at => bits_for(palette_code(palette, at), 0))
}

pub spec fn palette_code(palette: [Tile], at: Int) -> Int {
  require 0 <= at < palette.size

  if at == 0 { leb128.zigzag(palette[0]) } else { palette[at] - palette[at - 1] - 1 }
}

pub spec fn label_bits(level: SurveyedLevel) -> Int {
  bits_for(level.name.size, format.name_order)
    + 8 * level.name.size
    + bits_for(level.width - 1, format.side_order)
    + bits_for(level.height - 1, format.side_order)
}

// The first order that gives the codes of all the runs' kinds the fewest bits.
pub spec fn best_order(runs: [Int]) -> Order {
  opaque

  best_order_below(runs, 16)
}

pub spec fn best_order_below(runs: [Int], end: Int) -> Order {
  decreases end
  require end <= 16

  if end <= 1 { return 0 }
  best = best_order_below(runs, end - 1)
  if bits_at_order(runs, end - 1, 17) < bits_at_order(runs, best, 17) { end - 1 } else { best }
}

// A code grows by two bits at each number that's 2^order short of a power of two.
pub spec fn bits_at_order(runs: [Int], order: Order, last_power: Int) -> Int {
  decreases last_power

  if last_power <= order { return (order + 1) * runs.sum() }
  first_longer = (1 << last_power) - (1 << order)
  bits_at_order(runs, order, last_power - 1)
    + if 0 <= first_longer <= runs.size { 2 * runs[first_longer..].sum() } else { 0 }
}

// The bits of the rule table, apart from the indexes of kinds.
pub spec fn rule_bits(view: View, ranking: [Kind]) -> Int {
  ranking.sum(kind => shape_bits(view, kind) + bits_for(exact_count(view, kind), 0))
    + view.exact_rules().sum(pattern => exact_bits(pattern, width_of(view.kinds.size)))
}

pub spec fn exact_count(view: View, kind: Int) -> Int {
  view.exact_rules().sum(pattern => Int(pattern[center] == kind))
}

// How many indexes of kinds the rule table has.
pub spec fn kinds_named(view: View) -> Int {
  view.exact_rules().sum(pattern => names_in(pattern, 8))
}

pub spec fn listed_shapes(view: View, kind: Int) -> [Bool] {
  range_list(0, shape_count).map(shape => view.shape_tile(kind, shape) != view.usual(kind))
}

pub spec fn shape_bits(view: View, kind: Int) -> Int {
  listing_bits(listed_shapes(view, kind), width_of(view.kinds.size))
}

pub spec fn listing_bits(listed: [Bool], tile_bits: Int) -> Int {
  tile_bits + marked_bits(listed, format.shape_gap_order, tile_bits)
}

// A count of the marks, and then a gap and a tile for each.
pub spec fn marked_bits(marks: [Bool], order: Order, tile_bits: Int) -> Int {
  count = marks.count_of(true)
  bits_for(count, 0) + gap_bits(marks, marks.size, order) + count * tile_bits
}

pub spec fn exact_bits(pattern: Pattern, tile_bits: Int) -> Int {
  flag_bits(pattern, 8) + tile_bits
}

// The bits that say how each of the first neighbors is named.
pub spec fn flag_bits(pattern: Pattern, count: Int) -> Int {
  decreases count
  require count <= 8

  if count <= 0 { return 0 }
  flag_bits(pattern, count - 1)
    + if pattern[neighbors[count - 1]] == pattern[center] { 1 } else { 2 }
}

pub spec fn last_other(pattern: Pattern, count: Int) -> Kind {
  decreases count
  require count <= 8

  if count <= 0 { return outside }
  kind = pattern[neighbors[count - 1]]
  if kind == pattern[center] { last_other(pattern, count - 1) } else { kind }
}

pub spec fn names_in(pattern: Pattern, count: Int) -> Int {
  decreases count
  require count <= 8

  if count <= 0 { return 0 }
  names_in(pattern, count - 1) + Int(last_other(pattern, count) != last_other(pattern, count - 1))
}

pub spec fn level_bits(
  view: View,
  ranking: [Kind],
  kind_order: Order,
  level: SurveyedLevel,
) -> Int {
  opaque

  kinds = kinds_in(view, level)
  exceptions = exceptions_in(view, level)
  gap_order = gap_order_for(exceptions.size, exceptions.count_of(true))
  code_bits(kinds, kinds.size, ranking, kind_order)
    + gap_bits(run_ends(kinds), kinds.size, format.run_order)
    + marked_bits(exceptions, gap_order, width_of(view.kinds.size))
}

pub spec fn gap_order_for(cells: Int, marks: Int) -> Order {
  if 0 <= cells <= 1 << 48 and 0 <= marks <= 1 << 48 {
    format.exception_gap_order(cells, marks)
  } else {
    0
  }
}

pub spec fn kinds_in(view: View, level: SurveyedLevel) -> [Kind] {
  level.windows.map(id => if id < view.windows.size {
    view.pattern(view.windows[id])[center]
  } else {
    outside
  })
}

pub spec fn exceptions_in(view: View, level: SurveyedLevel) -> [Bool] {
  level.windows.map(id => id < view.windows.size and view.is_exception(view.windows[id]))
}

// Marks the last cell of each run.
pub spec fn run_ends(kinds: [Kind]) -> [Bool] {
  range_list(0, kinds.size).map(cell => cell + 1 == kinds.size or kinds[cell + 1] != kinds[cell])
}

// How many of a kind's runs end in the first cells.
pub spec fn runs_ended(kinds: [Kind], cells: Int, kind: Int) -> Int {
  decreases cells
  require cells <= kinds.size
  claim result >= 0

  if cells <= 0 { return 0 }
  runs_ended(kinds, cells - 1, kind) + Int(kinds[cells - 1] == kind and run_ends(kinds)[cells - 1])
}

// The bits of those runs' kinds.
pub spec fn code_bits(kinds: [Kind], cells: Int, ranking: [Kind], order: Order) -> Int {
  require cells <= kinds.size

  range_list(0, ranking.size)
    .sum(number => bits_for(number, order) * runs_ended(kinds, cells, ranking[number]))
}

// The cell after the last mark that's before `end`.
pub spec fn gap_start(marks: [Bool], end: Int) -> Int {
  decreases end
  require end <= marks.size
  claim 0 <= result <= max(end, 0) and (result == 0 or marks[result - 1])
  claim every cell in result..end { not marks[cell] }

  if end <= 0 { 0 } else if marks[end - 1] { end } else { gap_start(marks, end - 1) }
}

// The bits of the gaps before the marks that are before `end`.
pub spec fn gap_bits(marks: [Bool], end: Int, order: Order) -> Int {
  decreases end
  require end <= marks.size

  if end <= 0 { return 0 }
  gap_bits(marks, end - 1, order)
    + if marks[end - 1] { bits_for(end - 1 - gap_start(marks, end - 1), order) } else { 0 }
}

pub proof fn no_gaps(marks: [Bool], end: Int, order: Order) {
  require 0 <= end <= marks.size, every is_marked in marks { not is_marked }
  claim gap_bits(marks, end, order) == 0
}
