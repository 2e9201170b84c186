// The rules and the exceptions that a grouping leads to, for claims to use. They're defined by
// counting afresh, so that the writer of a pack and the search's ledger can both be held to them.
import ./grouping { are_apart, pattern_under }
import ./learn { Situation, min_exact_gain }
import ./pattern { Kind, Pattern, center, outside, shape_of, west }
import ./survey { Survey, Window, are_windows }

// The levels' windows, as they look with each tile in some kind.
pub spec data View { windows: List<Window>, kinds: List<Kind> }

pub spec fn view_of(survey: Survey, kinds: [Kind]) -> View {
  View { windows: survey.windows, kinds }
}

pub spec fn View.is_sound(self) -> Bool {
  @kinds.size <= outside
    and are_windows(@windows, @kinds.size)
    and every kind in @kinds { kind < @kinds.size }
}

pub spec fn View.pattern(self, window: Window) -> Pattern {
  opaque

  claim result[center] == pattern_under(@kinds, window.tiles)[center]

  pattern_under(@kinds, window.tiles)
}

// How many cells have a tile in some situation.
pub spec fn View.votes(self, situation: Situation, tile: Int) -> Int {
  opaque

  claim result >= 0

  @windows.sum(window => @votes_in(window, situation, tile))
}

pub spec fn View.votes_in(self, window: Window, situation: Situation, tile: Int) -> Int {
  if window.tiles[center] == tile and situation.covers(@pattern(window)) { window.cells } else { 0 }
}

// The lower tile wins a tie.
pub spec fn View.beats(self, situation: Situation, tile: Int, rival: Int) -> Bool {
  (ours, theirs) = (@votes(situation, tile), @votes(situation, rival))
  ours > theirs or (ours == theirs and tile <= rival)
}

pub spec fn View.is_winner(self, kind: Int, situation: Situation, tile: Int) -> Bool {
  @kinds.get(tile) == kind and every rival in 0..@kinds.size {
    if @kinds[rival] == kind { @beats(situation, tile, rival) }
  }
}

// The commonest of a kind's tiles that are below `end`, or -1.
spec fn View.winner_below(self, kind: Int, situation: Situation, end: Int) -> Int {
  decreases end
  require end <= @kinds.size
  claim result == -1 or (0 <= result < end and @kinds[result] == kind)
  claim every rival in 0..end {
    if @kinds[rival] == kind { result >= 0 and @beats(situation, result, rival) }
  }

  if end <= 0 { return -1 }
  best = @winner_below(kind, situation, end - 1)
  is_better = best == -1 or not @beats(situation, best, end - 1)
  if @kinds[end - 1] == kind and is_better { end - 1 } else { best }
}

pub spec fn View.has_kind(self, kind: Int) -> Bool {
  any its_kind in @kinds { its_kind == kind }
}

pub spec fn View.winner(self, kind: Int, situation: Situation) -> Int {
  opaque

  claim if @has_kind(kind) { @is_winner(kind, situation, result) } else { result == -1 }

  @winner_below(kind, situation, @kinds.size)
}

pub spec fn View.usual(self, kind: Int) -> Int { @winner(kind, :anywhere) }

pub spec fn View.shape_tile(self, kind: Int, shape: Int) -> Int {
  winner = @winner(kind, :shape(shape))
  if @votes(:shape(shape), winner) > 0 { winner } else { @usual(kind) }
}

pub spec fn View.tile_for_shape_of(self, pattern: Pattern) -> Int {
  opaque

  @shape_tile(pattern[center], shape_of(pattern))
}

pub spec fn View.has_exact_rule(self, pattern: Pattern) -> Bool {
  opaque

  top = @votes(:pattern(pattern), @winner(pattern[center], :pattern(pattern)))
  top - @votes(:pattern(pattern), @shape_tile(pattern[center], shape_of(pattern))) >= min_exact_gain
}

// The tile that the rules give a pattern.
pub spec fn View.painted(self, pattern: Pattern) -> Int {
  opaque

  if @has_exact_rule(pattern) {
    @winner(pattern[center], :pattern(pattern))
  } else {
    @shape_tile(pattern[center], shape_of(pattern))
  }
}

pub spec fn View.is_exception(self, window: Window) -> Bool {
  @painted(@pattern(window)) != window.tiles[center]
}

// The patterns of the first windows that have exact rules, each once.
spec fn View.exact_rules_among(self, count: Int) -> [Pattern] {
  decreases count
  require count <= @windows.size
  claim every pattern: Pattern {
    result.count_of(pattern)
      == Int(@has_exact_rule(pattern) and any at in 0..count { @pattern(@windows[at]) == pattern })
  }

  if count <= 0 { return [] }
  (earlier, pattern) = (@exact_rules_among(count - 1), @pattern(@windows[count - 1]))
  if @has_exact_rule(pattern) and earlier.count_of(pattern) == 0 {
    earlier + [pattern]
  } else {
    earlier
  }
}

pub spec fn View.exact_rules(self) -> [Pattern] {
  opaque

  claim every pattern: Pattern { result.count_of(pattern) == Int(@has_exact_rule(pattern)) } by {
    @rule_has_window(pattern)
  }

  @exact_rules_among(@windows.size)
}

// A kind's runs, counted as if each row began a new one.
pub spec fn View.runs(self, kind: Int) -> Int {
  opaque

  @windows.sum(window => if @pattern(window)[center] == kind { @beginnings(window) } else { 0 })
}

pub spec fn View.beginnings(self, window: Window) -> Int {
  if @pattern(window)[west] == @pattern(window)[center] { 0 } else { window.cells }
}

// Whether a pack gives one kind a lower number than another.
pub spec fn View.precedes(self, first: Int, second: Int) -> Bool {
  @runs(first) > @runs(second) or (@runs(first) == @runs(second) and @usual(first) < @usual(second))
}

// Whether these are all the kinds, in the order that a pack numbers them.
pub spec fn View.is_ranking(self, ranking: [Kind]) -> Bool {
  (every kind: Kind { ranking.count_of(kind) == Int(@has_kind(kind)) })
    and every later in 0..ranking.size {
      every at in 0..later { @precedes(ranking[at], ranking[later]) }
    }
}

pub proof fn View.has_one_ranking(self, first: [Kind], second: [Kind]) {
  require @is_ranking(first), @is_ranking(second)
  claim first == second

  permutation_sorted(first, second, (a, b) => @precedes(a, b))
}

pub proof fn sorted_is_ranking(view: View, used: [Kind], sorted: [Kind]) {
  require is_permutation(sorted, used),
    every kind: Kind { used.count_of(kind) == Int(view.has_kind(kind)) }
  require every later in 0..sorted.size {
    every at in 0..later { not view.precedes(sorted[later], sorted[at]) }
  }

  claim view.is_ranking(sorted)
}

// A tile only has votes where some window gives it them.
pub proof fn View.votes_have_window(self, situation: Situation, tile: Int) {
  claim (@votes(situation, tile) > 0)
    == any window in @windows { @votes_in(window, situation, tile) > 0 }
}

pub proof fn View.rule_has_window(self, pattern: Pattern) {
  claim if @has_exact_rule(pattern) {
    @has_kind(pattern[center]) and any window in @windows { @pattern(window) == pattern }
  }
}

pub proof fn View.voter_has_kind(self, pattern: Pattern, tile: Int) {
  require @is_sound()
  claim if @votes(:pattern(pattern), tile) > 0 { @kinds.get(tile) == pattern[center] }
}

// An exact rule names the commonest tile, if that's common enough, whatever kinds the tiles are of.
pub proof fn View.rule_follows_votes(self, pattern: Pattern) {
  spec hits = @votes(:pattern(pattern), @tile_for_shape_of(pattern))

  require @is_sound()

  claim if @has_exact_rule(pattern) {
    @votes(:pattern(pattern), @painted(pattern)) - hits >= min_exact_gain
      and every tile: Int { @beats(:pattern(pattern), @painted(pattern), tile) }
  } else {
    @painted(pattern) == @tile_for_shape_of(pattern)
      and every tile: Int { @votes(:pattern(pattern), tile) - hits < min_exact_gain }
  }

  prove every tile: Int {
    @votes(:pattern(pattern), tile) == 0 or @kinds.get(tile) == pattern[center]
  }
}

// A shape that has cells has its own commonest tile.
pub proof fn View.shape_tile_wins(self, pattern: Pattern) {
  require @is_sound(), any window in @windows { @pattern(window) == pattern }
  claim @tile_for_shape_of(pattern) == @winner(pattern[center], :shape(shape_of(pattern)))

  if @windows.first_where(window => @pattern(window) == pattern) is some(window) {
    prove @kinds.get(window.tiles[center]) == pattern[center] and @has_kind(pattern[center])
    @votes_have_window(:shape(shape_of(pattern)), window.tiles[center])
    prove @votes(:shape(shape_of(pattern)), window.tiles[center]) > 0
  }
}

// While every tile is a kind of its own, a window's pattern is its tiles.
pub proof fn View.sees_tiles(self) {
  require @is_sound(), are_apart(@kinds)
  claim every window in @windows { @pattern(window) == window.tiles }
}

// And it has no exact rules or exceptions.
pub proof fn View.starts_without_misses(self, pattern: Pattern) {
  require @is_sound(), are_apart(@kinds)
  claim not @has_exact_rule(pattern)
    and (not @has_kind(pattern[center]) or @painted(pattern) == pattern[center])
}

pub proof fn patterns_are_under(view: View) {
  claim every window: Window {
    view.pattern(window) == pattern_under(view.kinds, window.tiles)
  }
}
