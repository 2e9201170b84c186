// Why the bits that are written add up to the size in sizes.stet.
part of encode

proof fn leb128_size(n: Int) {
  decreases n
  require 0 < n <= Int.max_value()
  claim leb128.encoding(n).size == (n.bit_width() + 6) / 7

  if n >= 128 {
    leb128_size(n / 128)
    prove (n / 128).bit_width() == n.bit_width() - 7
  }
}

spec fn listed_in(rules: KindRules) -> [Bool] { rules.by_shape.map(tile => tile != rules.usual) }

spec fn exact_rule_bits(pattern: Pattern, tile_bits: Int, kind_bits: Int) -> Int {
  exact_bits(pattern, tile_bits) + names_in(pattern, 8) * kind_bits
}

spec fn kind_rule_bits(rules: KindRules, tile_bits: Int, kind_bits: Int) -> Int {
  listing_bits(listed_in(rules), tile_bits)
    + bits_for(rules.exact.size, 0)
    + rules.exact.entry_list().sum(rule => exact_rule_bits(rule.key, tile_bits, kind_bits))
}

spec fn exact_bits_of_kind(view: View, kind: Kind, kind_bits: Int) -> Int {
  view.exact_rules().sum(pattern => if identical(pattern[center], kind) {
    exact_rule_bits(pattern, width_of(view.kinds.size), kind_bits)
  } else {
    0
  })
}

proof fn kind_is_views(rules: KindRules, view: View, kind: Kind, kind_bits: Int) {
  spec tile_bits = width_of(view.kinds.size)

  require are_rules_of(rules, view, kind)

  claim kind_rule_bits(rules, tile_bits, kind_bits)
    == shape_bits(view, kind)
      + bits_for(exact_count(view, kind), 0)
      + exact_bits_of_kind(view, kind, kind_bits)

  spec patterns = rules.exact.entry_list().map(rule => rule.key)
  spec wanted = view.exact_rules().filter(pattern => pattern[center] == kind)
  prove listed_in(rules) == listed_shapes(view, kind)
  prove every pattern: Pattern { patterns.count_of(pattern) == Int(rules.exact.has(pattern)) }
  sum_in_any_order(patterns, wanted, pattern => exact_rule_bits(pattern, tile_bits, kind_bits))
  prove wanted.size == exact_count(view, kind)
}

proof fn table_is_views(kinds: [LearnedKind], view: View, kind_bits: Int) {
  spec (ranking, tile_bits) = (kinds.map(learned => learned.kind), width_of(view.kinds.size))

  require view.is_ranking(ranking),
    every learned in kinds { are_rules_of(learned.rules, view, learned.kind) }

  claim kinds.sum(learned => kind_rule_bits(learned.rules, tile_bits, kind_bits))
    == rule_bits(view, ranking) + kinds_named(view) * kind_bits

  prove every learned in kinds {
    kind_rule_bits(learned.rules, tile_bits, kind_bits)
      == shape_bits(view, learned.kind)
        + bits_for(exact_count(view, learned.kind), 0)
        + exact_bits_of_kind(view, learned.kind, kind_bits)
  } by {
    kind_is_views(learned.rules, view, learned.kind, kind_bits)
  }

  prove every pattern in view.exact_rules() { ranking.count_of(pattern[center]) > 0 } by {
    view.rule_has_window(pattern)
  }

  sum_by_keys(
    view.exact_rules(),
    pattern => pattern[center],
    ranking,
    pattern => exact_rule_bits(pattern, tile_bits, kind_bits),
  )
  prove ranking.sum(kind => exact_bits_of_kind(view, kind, kind_bits))
    == view.exact_rules().sum(pattern => exact_rule_bits(pattern, tile_bits, kind_bits))
  exact_bits_split(view.exact_rules(), tile_bits, kind_bits)
}

proof fn exact_bits_split(patterns: [Pattern], tile_bits: Int, kind_bits: Int) {
  claim patterns.sum(pattern => exact_rule_bits(pattern, tile_bits, kind_bits))
    == patterns.sum(pattern => exact_bits(pattern, tile_bits))
      + patterns.sum(pattern => names_in(pattern, 8)) * kind_bits
}

// Whether a cell was described from some sighting of this window.
spec fn describes(cell: Cell, kinds: [LearnedKind], window: Int) -> Bool {
  opaque

  kinds.get(cell.kind) is some(learned) and any uses in learned.uses {
    any seen in uses.sightings {
      seen.window == window and cell.is_exception == (learned.rules.tile_for(seen) != uses.tile)
    }
  }
}

proof fn is_one_of(cell: Cell, kinds: [LearnedKind], at: Int, place: Int) {
  spec learned = kinds[cell.kind]
  spec seen = learned.uses[at].sightings[place]

  require cell.kind < kinds.size,
    0 <= at < learned.uses.size,
    0 <= place < learned.uses[at].sightings.size
  require cell.is_exception == (learned.rules.tile_for(seen) != learned.uses[at].tile)

  claim describes(cell, kinds, seen.window)
}

spec fn are_described(sightings: [learn.Sighting], cells: [Cell], kinds: [LearnedKind]) -> Bool {
  every seen in sightings {
    seen.window < cells.size and describes(cells[seen.window], kinds, seen.window)
  }
}

spec fn keeps_described(cells: [Cell], before: [Cell], kinds: [LearnedKind]) -> Bool {
  cells.size == before.size and every id, cell in before {
    if describes(cell, kinds, id) { describes(cells[id], kinds, id) }
  }
}

spec fn is_cell_of(cell: Cell, window: Window, view: View, ranking: [Kind]) -> Bool {
  ranking.get(cell.kind) == view.pattern(window)[center]
    and cell.is_exception == view.is_exception(window)
}

proof fn sighting_is_window(
  learned: LearnedKind,
  survey: Survey,
  grouping: Grouping,
  at: Int,
  place: Int,
) {
  spec view = view_of(survey, grouping.kinds)
  spec seen = learned.uses[at].sightings[place]

  require survey.is_sound(), view.is_sound(), learned.is_of(survey, grouping)
  require 0 <= at < learned.uses.size, 0 <= place < learned.uses[at].sightings.size

  claim view.windows.get(seen.window) is some(window)
    and view.pattern(window)[center] == learned.kind
    and view.is_exception(window) == (learned.rules.tile_for(seen) != learned.uses[at].tile)

  spec window = survey.windows_of[learned.uses[at].tile][place]
  prove view.windows.has(window) and window.tiles[center] == learned.uses[at].tile
  prove learned.uses.map(uses => uses.tile)[at] == learned.uses[at].tile
  unfold view.pattern(window)
  unfold view.painted(seen.pattern)
}

proof fn cell_is_views(
  cells: [Cell],
  kinds: [LearnedKind],
  survey: Survey,
  grouping: Grouping,
  id: Int,
) {
  spec (view, ranking) = (view_of(survey, grouping.kinds), kinds.map(learned => learned.kind))
  spec window = view.windows[id]

  require survey.is_sound(), view.is_sound(), view.is_ranking(ranking), 0 <= id < view.windows.size
  require every learned in kinds { learned.is_of(survey, grouping) }
  require every learned in kinds {
    every uses in learned.uses { are_described(uses.sightings, cells, kinds) }
  }

  claim id < cells.size and is_cell_of(cells[id], window, view, ranking)

  spec tile = window.tiles[center]
  prove ranking.has(view.kinds[tile]) and survey.windows_of[tile].has(window)
  if ranking.find(view.kinds[tile]) is some(number) {
    if kinds[number].uses.map(uses => uses.tile).find(tile) is some(at)
        and survey.windows_of[tile].find(window) is some(place) {
      prove kinds[number].uses[at].sightings[place].window == id
    }
  }

  prove id < cells.size and describes(cells[id], kinds, id)
  spec learned = kinds[cells[id].kind]
  prove every at, uses in learned.uses {
    every place, seen in uses.sightings {
      if seen.window == id {
        view.pattern(window)[center] == learned.kind
          and view.is_exception(window) == (learned.rules.tile_for(seen) != uses.tile)
      }
    }
  } by {
    sighting_is_window(learned, survey, grouping, at, place)
  }
}

proof fn cells_are_views(cells: [Cell], kinds: [LearnedKind], survey: Survey, grouping: Grouping) {
  spec (view, ranking) = (view_of(survey, grouping.kinds), kinds.map(learned => learned.kind))

  require survey.is_sound(), view.is_sound(), view.is_ranking(ranking)
  require every learned in kinds { learned.is_of(survey, grouping) }
  require every learned in kinds {
    every uses in learned.uses { are_described(uses.sightings, cells, kinds) }
  }

  claim every id, window in view.windows {
    id < cells.size and is_cell_of(cells[id], window, view, ranking)
  } by {
    cell_is_views(cells, kinds, survey, grouping, id)
  }
}

spec fn numbers_in(windows: [u32], cells: [Cell]) -> [Kind] {
  windows.map(id => cells.get(id)?.kind else 0)
}

spec fn marks_in(windows: [u32], cells: [Cell]) -> [Bool] {
  windows.map(id => cells.get(id)?.is_exception else false)
}

// The bits of the kinds of the runs that end in the first cells.
spec fn number_code_bits(numbers: [Kind], end: Int, order: Order) -> Int {
  decreases end
  require end <= numbers.size

  if end <= 0 { return 0 }
  number_code_bits(numbers, end - 1, order)
    + if run_ends(numbers)[end - 1] { bits_for(numbers[end - 1], order) } else { 0 }
}

spec fn run_bits(numbers: [Kind], end: Int, order: Order) -> Int {
  require end <= numbers.size

  number_code_bits(numbers, end, order) + gap_bits(run_ends(numbers), end, format.run_order)
}

spec fn written_level_bits(windows: [u32], cells: [Cell], order: Order, tile_bits: Int) -> Int {
  marks = marks_in(windows, cells)
  run_bits(numbers_in(windows, cells), windows.size, order)
    + marked_bits(marks, gap_order_for(marks.size, marks.count_of(true)), tile_bits)
}

proof fn one_run(numbers: [Kind], start: Int, end: Int, order: Order) {
  require 0 <= start < end <= numbers.size, gap_start(run_ends(numbers), start) == start
  require every cell in start..end { numbers[cell] == numbers[start] }
  require end == numbers.size or numbers[end] != numbers[start]
  claim gap_start(run_ends(numbers), end) == end
  claim run_bits(numbers, end, order)
    == run_bits(numbers, start, order)
      + bits_for(numbers[start], order)
      + bits_for(end - start - 1, format.run_order)

  prove every cell in start..end {
    gap_start(run_ends(numbers), cell) == start
      and run_bits(numbers, cell, order) == run_bits(numbers, start, order)
  }
}

// The marked cells that are before `end`.
spec fn marked(marks: [Bool], end: Int) -> [Int] {
  decreases end
  require end <= marks.size

  if end <= 0 {
    []
  } else if marks[end - 1] {
    marked(marks, end - 1) + [end - 1]
  } else {
    marked(marks, end - 1)
  }
}

spec fn after_last(cells: [Int]) -> Int { (cells.last() else -1) + 1 }

spec fn listed_gap_bits(cells: [Int], order: Order) -> Int {
  last = cells.last() else return 0
  earlier = cells[..cells.size - 1]
  listed_gap_bits(earlier, order) + bits_for(last - after_last(earlier), order)
}

proof fn listed_gaps(marks: [Bool], end: Int, order: Order) {
  decreases end
  require 0 <= end <= marks.size
  claim after_last(marked(marks, end)) == gap_start(marks, end)
  claim listed_gap_bits(marked(marks, end), order) == gap_bits(marks, end, order)
  claim marked(marks, end).size == marks[..end].count_of(true)

  if end > 0 { listed_gaps(marks, end - 1, order) }
}

proof fn codes_by_kind(numbers: [Kind], kinds: [Kind], end: Int, ranking: [Kind], order: Order) {
  decreases end
  require 0 <= end <= kinds.size, numbers.size == kinds.size, run_ends(numbers) == run_ends(kinds)
  require every cell, number in numbers { ranking.get(number) == kinds[cell] }
  require every later in 0..ranking.size {
    every at in 0..later { ranking[at] != ranking[later] }
  }

  claim number_code_bits(numbers, end, order) == code_bits(kinds, end, ranking, order)

  if end > 0 {
    codes_by_kind(numbers, kinds, end - 1, ranking, order)
    sum_differs_at(
      range_list(0, ranking.size),
      numbers[end - 1],
      number => bits_for(number, order) * runs_ended(kinds, end, ranking.get(number) else 0),
      number => bits_for(number, order) * runs_ended(kinds, end - 1, ranking.get(number) else 0),
    )
  }
}

proof fn level_is_views(
  level: SurveyedLevel,
  cells: [Cell],
  view: View,
  ranking: [Kind],
  order: Order,
) {
  require level.fits(view.windows), view.is_ranking(ranking)
  require every id, window in view.windows {
    id < cells.size and is_cell_of(cells[id], window, view, ranking)
  }

  claim written_level_bits(level.windows, cells, order, width_of(view.kinds.size))
    == level_bits(view, ranking, order, level)

  spec (numbers, kinds) = (numbers_in(level.windows, cells), kinds_in(view, level))
  prove marks_in(level.windows, cells) == exceptions_in(view, level)
  prove every cell, number in numbers { ranking.get(number) == kinds[cell] }
  prove every later in 0..ranking.size {
    every at in 0..later { ranking[at] != ranking[later] }
  }

  codes_by_kind(numbers, kinds, kinds.size, ranking, order)
}
