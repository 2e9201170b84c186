// A set of marked cells, and how many bits each level takes to code the gaps before its marks. A
// pack has two such sets: the last cells of the runs, and the exceptions. Changes are on trial
// until they're kept or undone.
part proofs/gaps

import ./codes { Order, bits_for, lowest_bit, number_bits }
import ./format
import ./sizes { gap_bits, gap_order_for, gap_start, no_gaps }

// Gives every cell of every level a *position*. Each level begins a new word of 64.
pub type Layout { pub readonly levels: List<Extent>, level_of_word: List<u32> }
  claim every level, extent in @levels {
    extent.start % 64 == 0
      and extent.start + extent.cells <= 64 * @level_of_word.size
      and every word in extent.start / 64..(extent.start + extent.cells + 63) / 64 {
        @level_of_word[word] == level
      }
  }

pub data Extent { start: Size, cells: Size }

pub fn Layout.new(cell_counts: [Size]) -> Layout {
  claim result.levels.map(extent => extent.cells) == cell_counts

  var layout = Layout { levels: [], level_of_word: [] }
  for cells in cell_counts { layout.add(cells) }
  layout
}

fn Layout.add(edit self, cells: Size) {
  claim @levels == old @levels + [Extent { start: (old self).size(), cells }]

  level = u32(@levels.size)
  @levels.push(Extent { start: 64 * @level_of_word.size, cells })
  @level_of_word.grow_by(cells.ceil_div(64), level)
}

pub spec fn Layout.size(self) -> Int { 64 * @level_of_word.size }

// The level that a position's word belongs to, or -1.
pub spec fn Layout.level_at(self, position: Int) -> Int {
  if 0 <= position < @size() { @level_of_word[position / 64] } else { -1 }
}

pub spec fn Layout.has_cell(self, position: Int) -> Bool {
  @levels.get(@level_at(position)) is some(extent)
    and extent.start <= position < extent.start + extent.cells
}

pub proof fn Layout.has_cells(self) {
  claim every at, extent in @levels {
    every cell in 0..extent.cells {
      @level_at(extent.start + cell) == at and extent.start + cell < @size()
    }
  }
}

pub inline fn Layout.level_of(self, position: Size) -> Int { @level_of_word[position >> 6] }

inline fn Extent.first_word(self) -> Int { @start >> 6 }

inline fn Extent.end_word(self) -> Int { (@start + @cells + 63) >> 6 }

// `effort` is the work that has been spent on keeping `bits` up to date in this trial.
pub data LevelGaps { marks: Int = 0, bits: Int = 0, order: Order = 0, effort: Int = 0 }

// A flip takes about as long as counting this many words afresh.
const flip_effort = 2

pub type Gaps {
  pub readonly fixed_order: Order?,  // otherwise it's chosen as for exceptions
  pub readonly levels: List<LevelGaps>,
  words: List<u64>,
  kept_levels: List<LevelGaps>,
  flipped: List<Size> = [],
}

pub spec fn Gaps.has(self, position: Int) -> Bool { is_set(@words, position) }

pub spec fn Gaps.marks(self, extent: Extent) -> [Bool] { marks_of(@words, extent) }

// Whether it has the count, the order and the bits of these marks.
pub spec fn LevelGaps.counts(self, marks: [Bool], fixed_order: Order?) -> Bool {
  @marks == marks.count_of(true)
    and @order == (fixed_order else gap_order_for(marks.size, @marks))
    and @bits == gap_bits(marks, marks.size, @order)
}

pub spec fn Gaps.is_sound(self, layout: Layout) -> Bool {
  64 * @words.size == layout.size()
    and @levels.size == layout.levels.size
    and (every extent in layout.levels { extent.is_padded_in(@words) })
    and every at, level in @levels { level.follows(@marks(layout.levels[at]), @fixed_order) }
}

// Whether every level's bits are up to date.
pub spec fn Gaps.is_settled(self, layout: Layout) -> Bool {
  @is_sound(layout)
    and every at, level in @levels { level.counts(@marks(layout.levels[at]), @fixed_order) }
}

// The gaps as they were last kept.
pub spec fn Gaps.as_kept(self) -> Gaps {
  Gaps { ..self, levels: @kept_levels, words: unflipped(@words, @flipped), flipped: [] }
}

pub spec fn Gaps.is_kept(self) -> Bool { identical(self, @as_kept()) }

pub fn Gaps.new(layout: Layout, fixed_order: Order?) -> Gaps {
  claim result.is_kept() and result.is_settled(layout) and result.fixed_order == fixed_order
  claim every position in 0..layout.size() { not result.has(position) }

  levels = List.filled(layout.levels.size, LevelGaps { order: fixed_order else 0 })
  words = List.filled(layout.level_of_word.size, u64(0))
  prove every extent in layout.levels {
    gap_bits(marks_of(words, extent), extent.cells, fixed_order else 0) == 0
  } by {
    no_gaps(marks_of(words, extent), extent.cells, fixed_order else 0)
  }

  Gaps { fixed_order, levels, words, kept_levels: levels }
}

pub spec fn Gaps.is_flipped(self, was: Gaps, layout: Layout, positions: [Size]) -> Bool {
  every position in 0..layout.size() {
    @has(position) == (was.has(position) != (positions.count_of(position) % 2 == 1))
  }
}

// Marks each of some cells, or unmarks it. Call `settle` before reading the levels' bits.
pub inline fn Gaps.flip_all(edit self, layout: Layout, positions: [Size]) {
  proved require @is_sound(layout), every position in positions { layout.has_cell(position) }
  claim @is_sound(layout) and identical(@as_kept(), (old self).as_kept())
  claim @is_flipped(old self, layout, positions)

  for position in positions { @flip(layout, position) }
}

pub inline fn Gaps.flip(edit self, layout: Layout, position: Size) {
  proved require @is_sound(layout), layout.has_cell(position)
  claim @is_sound(layout) and identical(@as_kept(), (old self).as_kept())
  claim every other in 0..layout.size() {
    @has(other) == ((old self).has(other) != (other == position))
  }

  @toggle(position)
  at = layout.level_of(position)
  proof flip_changes_marks(@words, old @words, layout, position, at)
  @levels[at].follow(@words, proof_only(old @words), layout.levels[at], position)
}

inline fn Gaps.toggle(edit self, position: Size) {
  claim identical(@as_kept(), (old self).as_kept()) and is_flipped_at(@words, old @words, position)

  @words[position >> 6] ^= u64(1) << (position & 63)
  @flipped.push(position)
  proof flipping_twice((old @words)[position >> 6], u64(1) << (position & 63))
}

// Follows a flip, which has changed the words from `was`.
inline fn LevelGaps.follow(
  edit self,
  words: [u64],
  was: ProofOnly<List<u64>>,
  extent: Extent,
  position: Size,
) {
  proved require is_flipped_at(words, was, position), extent.is_padded_in(words), @effort >= 0
  proved require extent.start <= position < extent.start + extent.cells
  claim @marks == old @marks + if is_set(words, position) { 1 } else { -1 }
  claim @effort > 0 and @effort >= old @effort and @order == old @order
  claim @effort > extent.cells / 32
    or @bits - old @bits
      == gap_bits(marks_of(words, extent), extent.cells, @order)
        - gap_bits(marks_of(was, extent), extent.cells, @order)

  sign = 2 * Int((words[position >> 6] >> (position & 63)) & 1) - 1
  @marks += sign

  // After enough flips, it's quicker to count the whole level again.
  if is_given_up(self, extent) { return }
  before = previous_mark(words, extent, position)
  after = next_mark(words, extent, position)
  var bits = number_bits(position - before - 1, @order)
  if after is some(next) {
    bits += number_bits(next - position - 1, @order) - number_bits(next - before - 1, @order)
  }

  proof flip_changes_gaps(words, was, extent, position, before, after, @order)
  @bits += sign * bits
  @effort += flip_effort + (((after else extent.start + extent.cells) - before) >> 6)
}

inline fn is_given_up(level: LevelGaps, extent: Extent) -> Bool { level.effort > extent.cells >> 5 }

// Returns the position before the level if there's none.
inline fn previous_mark(words: [u64], extent: Extent, position: Size) -> Int {
  proved require extent.start % 64 == 0, extent.start <= position
  claim is_previous(words, extent, position, result)

  var at = position >> 6, word = words[at] & ((u64(1) << (position & 63)) - 1)
  while word == 0 and at > extent.first_word() {
    invariant every bit in 0..64 {
      has_bit(word, bit) == (64 * at + bit < position and is_set(words, 64 * at + bit))
    }

    invariant every later in 64 * at + 64..position { not is_set(words, later) }

    at -= 1
    word = words[at]
  }

  proof highest_bit(word)

  64 * at + word.bit_width() - 1
}

inline fn next_mark(words: [u64], extent: Extent, position: Size) -> Int? {
  proved require extent.is_padded_in(words), position < extent.start + extent.cells
  claim is_next(words, extent, position, result)

  var at = position >> 6, word = words[at] & (~u64(1) <<% (position & 63))
  while word == 0 {
    invariant position / 64 <= at < extent.end_word()
    invariant every bit in 0..64 {
      has_bit(word, bit) == (64 * at + bit > position and is_set(words, 64 * at + bit))
    }

    invariant every earlier in position + 1..64 * at { not is_set(words, earlier) }

    at += 1
    if at == extent.end_word() { return none }
    word = words[at]
  }

  64 * at + word.trailing_zeros()
}

pub simd fn Gaps.settle(edit self, layout: Layout) {
  proved require @is_sound(layout)
  claim identical(@as_kept(), (old self).as_kept()) and @is_settled(layout)
  claim every position in 0..layout.size() { @has(position) == (old self).has(position) }

  for at, edit level in @levels {
    invariant @levels.size == layout.levels.size

    if level.effort == 0 { continue }
    extent = layout.levels[at]
    order = @fixed_order else format.exception_gap_order(extent.cells, level.marks)
    if order != level.order or is_given_up(level, extent) {
      level.order = order
      level.bits = count_bits(@words, extent, order)
    }
  }
}

inline fn count_bits(words: [u64], extent: Extent, order: Order) -> Int {
  spec marks = marks_of(words, extent)
  proved require extent.is_padded_in(words)
  claim result == gap_bits(marks, marks.size, order)

  var bits = 0, next = 0
  for at, word in words[extent.first_word()..extent.end_word()] {
    invariant has_counted(marks, 64 * at, bits, next, order)

    prove every bit in 0..64 {
      has_bit(word, bit) == (64 * at + bit < marks.size and marks[64 * at + bit])
    }

    var left = word
    while left != 0 {
      invariant has_counted(marks, max(64 * at, next), bits, next, order) and next <= 64 * at + 64
      invariant every bit in 0..64 {
        has_bit(left, bit) == (64 * at + bit >= next and has_bit(word, bit))
      }

      position = 64 * at + left.trailing_zeros()
      proof lowest_bit(left)

      proof skip_gap(marks, next, position, order)
      bits += number_bits(position - next, order)
      next = position + 1
      left &= left - 1
    }
  }

  bits
}

pub fn Gaps.keep(edit self, layout: ProofOnly<Layout>) {
  proved require @is_settled(layout)
  claim @is_kept() and @is_settled(layout)
  claim every position in 0..layout.size() { @has(position) == (old self).has(position) }

  for edit level in @levels { level.effort = 0 }
  @kept_levels.copy_from(@levels)
  @flipped = []
}

pub fn Gaps.undo(edit self) {
  claim identical(self, (old self).as_kept())

  @levels.copy_from(@kept_levels)
  flipped = @flipped.take()
  for position in reverse flipped { @words[position >> 6] ^= u64(1) << (position & 63) }
}
