// The kinds in the order that a pack numbers them, and what their numbers take in each level.
import ./census { is_listed }
import ./codes { Order, bits_for, index_bits, number_bits }
import ./encode { best_kind_order }
import ./format
import ./grouping { are_apart }
import ./groups { Tally }
import ./joining { Joining }
import ./marks { LevelRuns, have_runs, is_start, runs_in }
import ./pattern { Kind, shape_count, west }
import ./sizes {
  best_order, code_bits, gap_bits, gap_start, kinds_in, listed_shapes, runs_ended, shape_bits,
  width_of,
}
import ./standings { are_leaders }
import ./survey { Survey, TileId }
import ./view { View, sorted_is_ranking }

// Each trial copies all of these, so they're kept to 16 bytes.
pub data Ranked { kind: Kind, usual: TileId, runs: Size, shape_bits: u16, code_bits: u8 = 0 }

fn Ranked.key(self) -> (Int, TileId) { (-@runs, @usual) }

pub spec fn Ranked.is_of(self, view: View) -> Bool {
  @usual == view.usual(@kind)
    and @runs == view.runs(@kind)
    and @shape_bits == shape_bits(view, @kind)
}

pub data Ranking {
  kinds: List<Ranked>,
  order: Order = 0,
  code_bits: List<Int>,  // by level
}

pub spec fn labels_of(kinds: [Ranked]) -> [Kind] { kinds.map(ranked => ranked.kind) }

spec fn are_ranked(kinds: [Ranked], view: View) -> Bool {
  view.is_ranking(labels_of(kinds)) and every ranked in kinds { ranked.is_of(view) }
}

spec fn coded(kinds: [Ranked], runs_of: [List<LevelRuns>], level: Int) -> Int {
  kinds.sum(ranked => ranked.coded(runs_of, level))
}

spec fn Ranked.coded(self, runs_of: [List<LevelRuns>], level: Int) -> Int {
  if runs_of.get(@kind) is some(counts) { @code_bits * runs_in(counts, level) } else { 0 }
}

spec fn Ranking.has_bits(self, runs_of: [List<LevelRuns>]) -> Bool {
  every level, bits in @code_bits { bits == coded(@kinds, runs_of, level) }
}

spec fn Ranking.has_codes(self) -> Bool {
  @order == best_order(@kinds.map(ranked => ranked.runs))
    and every number, ranked in @kinds { ranked.code_bits == bits_for(number, @order) }
}

// Whether it ranks a grouping's kinds, and has the bits of these runs' codes.
pub spec fn Ranking.is_of(self, view: View, runs_of: [List<LevelRuns>]) -> Bool {
  opaque

  are_ranked(@kinds, view) and @has_bits(runs_of) and @has_codes()
}

// Starts with every tile in a kind of its own.
pub fn Ranking.new(survey: Survey, view: ProofOnly<View>, runs_of: [List<LevelRuns>]) -> Ranking {
  proved require survey.is_sound(), is_start(view, survey)
  claim result.code_bits.size == survey.levels.size and result.is_of(view, runs_of)

  var kinds = List.filled_by(survey.palette.size, tile => Ranked.alone(survey, u16(tile), view))
  spec unsorted = kinds
  prove every kind: Kind {
    labels_of(unsorted).count_of(kind) == Int(view.has_kind(kind))
  } by {
    prove labels_of(unsorted) == view.kinds
  }

  kinds.sort_by(ranked => ranked.key())
  prove every ranked in kinds { ranked.is_of(view) and ranked.code_bits == 0 }
  proof permutation_map(kinds, unsorted, ranked => ranked.kind)
  var ranking = Ranking { kinds, code_bits: List.filled(survey.levels.size, 0) }
  ranking.assign_codes(runs_of, view)
  ranking
}

fn Ranked.alone(survey: Survey, tile: TileId, view: ProofOnly<View>) -> Ranked {
  proved require survey.is_sound(), is_start(view, survey), tile < survey.palette.size
  claim result.kind == tile and result.code_bits == 0 and result.is_of(view)

  runs = survey.windows_of[tile].sum(window => if window.tiles[west] == tile {
    0
  } else {
    Int(window.cells)
  })

  prove view.is_sound() and view.kinds[tile] == tile and view.has_kind(tile)
  prove runs == view.runs(tile) by { view.sees_tiles() }

  Ranked {
    kind: tile,
    usual: tile,
    runs,
    shape_bits: u16(index_bits(survey.palette.size) + number_bits(0, 0)),
  }
}

// Gives each kind the code for its rank.
fn Ranking.assign_codes(edit self, runs_of: [List<LevelRuns>], view: ProofOnly<View>) {
  proved require are_ranked(@kinds, view), @has_bits(runs_of)
  claim are_ranked(@kinds, view)
    and @has_bits(runs_of)
    and @has_codes()
    and @code_bits.size == old @code_bits.size

  @order = best_kind_order(@kinds.map(ranked => ranked.runs))
  for number in 0..@kinds.size {
    bits = number_bits(number, @order)
    if bits == @kinds[number].code_bits { continue }
    add_bits(runs_of[@kinds[number].kind], bits - @kinds[number].code_bits, edit @code_bits)
    @kinds[number].code_bits = u8(bits)
  }

  prove labels_of(@kinds) == labels_of(old @kinds)
    and @kinds.map(ranked => ranked.runs) == (old @kinds).map(ranked => ranked.runs)
}

inline fn add_bits(counts: [LevelRuns], each: Int, edit code_bits: [Int]) {
  claim every level, bits in code_bits {
    bits == (old code_bits)[level] + each * runs_in(counts, level)
  }

  for count in counts { code_bits[count.level] += each * count.runs }
}

// Takes a kind out, with the bits of its codes, and returns its runs.
fn Ranking.remove(edit self, kind: Kind, runs_of: [List<LevelRuns>], view: ProofOnly<View>) -> Int {
  proved require @has_bits(runs_of), are_in_order(@kinds, view)
  claim @has_bits(runs_of)
    and are_in_order(@kinds, view)
    and @code_bits.size == old @code_bits.size
    and result == view.runs(kind)
  claim every other: Kind {
    labels_of(@kinds).count_of(other) == labels_of(old @kinds).count_of(other) - Int(other == kind)
  }

  at = @kinds.find_where(ranked => ranked.kind == kind)
    else panic("only kinds that have tiles are merged")
  ranked = @kinds.remove(at)
  add_bits(runs_of[kind], -Int(ranked.code_bits), edit @code_bits)
  ranked.runs
}

spec fn are_in_order(kinds: [Ranked], view: View) -> Bool {
  every later, ranked in kinds {
    ranked.is_of(view) and every at in 0..later { kinds[at].key() < ranked.key() }
  }
}

// Returns the ranking without a merge's two kinds, and the runs that they have.
pub fn Ranking.without(
  self,
  from: Kind,
  into: Kind,
  runs_of: [List<LevelRuns>],
  view: ProofOnly<View>,
) -> (Ranking, Int) {
  proved require @is_of(view, runs_of), from != into
  claim result.1 == view.runs(from) + view.runs(into) and result.0.code_bits.size == @code_bits.size
  claim result.0.awaits(Joining { before: view, from, into }, runs_of)

  var rest = copy self
  runs = rest.remove(from, runs_of, view) + rest.remove(into, runs_of, view)
  (rest, runs)
}

// Whether it ranks all the kinds that a merge leaves alone.
pub spec fn Ranking.awaits(self, joining: Joining, runs_of: [List<LevelRuns>]) -> Bool {
  @has_bits(runs_of) and are_in_order(@kinds, joining.before) and every kind: Kind {
    labels_of(@kinds).count_of(kind)
      == Int(joining.before.has_kind(kind) and not joining.takes(kind))
  }
}

// Puts in the kind that a merge makes. `runs_of` has its runs, and `unjoined` is how that was
// before.
pub fn Ranking.add(
  edit self,
  merged: Ranked,
  runs_of: [List<LevelRuns>],
  unjoined: ProofOnly<List<List<LevelRuns>>>,
  joining: ProofOnly<Joining>,
) {
  spec after = joining.after()
  proved require joining.is_sound(),
    @awaits(joining, unjoined),
    merged.kind == joining.into,
    merged.is_of(after),
    merged.code_bits == 0
  proved require runs_of.size == unjoined.size,
    every kind, counts in runs_of { joining.takes(kind) or counts == unjoined[kind] }
  claim @code_bits.size == old @code_bits.size and @is_of(after, runs_of)

  prove every at, ranked in @kinds {
    joining.before.has_kind(ranked.kind) and not joining.takes(ranked.kind)
  } by {
    prove labels_of(@kinds)[at] == ranked.kind and labels_of(@kinds).count_of(ranked.kind) > 0
  }

  prove every ranked in @kinds { ranked.is_of(after) } by { joining.keeps_other_kind(ranked.kind) }

  prove @has_bits(runs_of)
  insert_in_order(edit @kinds, merged, proof_only(after))
  @assign_codes(runs_of, proof_only(after))
}

inline fn insert_in_order(edit kinds: List<Ranked>, merged: Ranked, view: ProofOnly<View>) {
  proved require are_in_order(kinds, view),
    merged.is_of(view),
    every ranked in kinds { ranked.usual != merged.usual }
  claim are_in_order(kinds, view)
    and any at in 0..kinds.size { kinds == (old kinds)[..at] + [merged] + (old kinds)[at..] }

  place = kinds.partition_point(other => other.key() < merged.key())

  kinds.insert(place, merged)
}

// The bits of the shapes' rules of the kind that a merge makes.
pub fn shape_rule_bits(
  usual: Tally,
  leaders: [Tally; shape_count],
  tile_bits: Int,
  joining: ProofOnly<Joining>,
) -> Int {
  spec listed = listed_shapes(joining.after(), joining.into)
  proved require are_leaders(usual, leaders, joining),
    tile_bits == width_of(joining.before.kinds.size)
  claim result == shape_bits(joining.after(), joining.into)

  var gaps = 0, count = 0, next = 0
  for shape, leader in leaders {
    invariant count == listed[..shape].count_of(true) and next == gap_start(listed, shape)
    invariant gaps == gap_bits(listed, shape, format.shape_gap_order)

    prove listed[shape] == is_listed(leader, usual)
    if not is_listed(leader, usual) { continue }
    gaps += number_bits(shape - next, format.shape_gap_order)
    (count, next) = (count + 1, shape + 1)
  }

  tile_bits + number_bits(count, 0) + gaps + count * tile_bits
}

pub proof fn Ranking.needs_no_other_runs(self, view: View, runs_of: [List<LevelRuns>], gone: Kind) {
  require @is_of(view, runs_of), not view.has_kind(gone), gone < runs_of.size
  claim @is_of(view, runs_of.with_item_at(gone, []))

  prove every at, ranked in @kinds { ranked.kind != gone } by {
    prove labels_of(@kinds)[at] == ranked.kind and labels_of(@kinds).count_of(ranked.kind) > 0
  }
}

// What a ranking stands for in the size of a pack.
pub proof fn Ranking.has_sizes(self, survey: Survey, view: View, runs_of: [List<LevelRuns>]) {
  spec labels = labels_of(@kinds)

  require @is_of(view, runs_of),
    @code_bits.size == survey.levels.size,
    have_runs(runs_of, survey, view),
    view.is_sound()

  claim view.is_ranking(labels)
    and every ranked in @kinds { ranked.kind < view.kinds.size and ranked.is_of(view) }
  claim @order == best_order(labels.map(kind => view.runs(kind)))
  claim every at, level in survey.levels {
    @code_bits[at] == code_bits(kinds_in(view, level), level.windows.size, labels, @order)
  } by {
    codes_add_up(@kinds, runs_of, at, kinds_in(view, level), @order, @kinds.size)
  }

  unfold @is_of(view, runs_of)
}

proof fn codes_add_up(
  ranking: [Ranked],
  runs_of: [List<LevelRuns>],
  level: Int,
  kinds: [Kind],
  order: Order,
  count: Int,
) {
  decreases count
  require 0 <= count <= ranking.size
  require every number, ranked in ranking {
    ranked.code_bits == bits_for(number, order)
      and ranked.kind < runs_of.size
      and runs_in(runs_of[ranked.kind], level) == runs_ended(kinds, kinds.size, ranked.kind)
  }

  claim coded(ranking[..count], runs_of, level) == range_list(0, count).sum(
    number => bits_for(number, order) * runs_ended(kinds, kinds.size, labels_of(ranking)[number])
  )

  if count > 0 {
    codes_add_up(ranking, runs_of, level, kinds, order, count - 1)
  }
}
