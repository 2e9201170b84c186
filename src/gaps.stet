// A set of marked cells, and how many bits each level takes to code the gaps before its marks. A
// pack has two such sets: the last cells of the runs, and the exceptions. Changes are on trial
// until they're kept or undone.
import ./codes { Order, number_bits }
import ./format

// Gives every cell of every level a *position*. Each level begins a new word of 64.
pub type Layout { pub readonly levels: List<Extent>, level_of_word: List<u32> }

pub data Extent { start: Size, cells: Size }

pub fn Layout.new(cell_counts: [Size]) -> Layout {
  var layout = Layout { levels: [], level_of_word: [] }
  for level, cells in cell_counts {
    layout.levels.push(Extent { start: 64 * layout.level_of_word.size, cells })
    layout.level_of_word.grow_by(cells.ceil_div(64), u32(level))
  }

  layout
}

pub inline fn Layout.level_of(self, position: Size) -> Int { @level_of_word[position >> 6] }

inline fn Extent.first_word(self) -> Int { @start >> 6 }

inline fn Extent.end_word(self) -> Int { (@start + @cells + 63) >> 6 }

// `effort` is the work that has been spent on keeping `bits` up to date in this trial.
pub data LevelGaps { marks: Int = 0, bits: Int = 0, order: Order = 0, effort: Int = 0 }

// A flip takes about as long as counting this many words afresh.
const flip_effort = 2

pub type Gaps {
  fixed_order: Order?,  // otherwise it's chosen as for exceptions
  pub readonly levels: List<LevelGaps>,
  words: List<u64>,
  kept_levels: List<LevelGaps>,
  flipped: List<Size> = [],
}

// The words as they were before these flips.
spec fn unflipped(words: [u64], flipped: [Size]) -> [u64] {
  claim result.size == words.size

  position = flipped.last() else return words
  word = words.get(position >> 6) else return words
  before = words.with_item_at(position >> 6, word ^ (u64(1) << (position & 63)))
  unflipped(before, flipped[..flipped.size - 1])
}

proof fn flipping_twice(word: u64, bit: u64) { claim word ^ bit ^ bit == word }

// The gaps as they were last kept.
pub spec fn Gaps.as_kept(self) -> Gaps {
  Gaps { ..self, levels: @kept_levels, words: unflipped(@words, @flipped), flipped: [] }
}

pub spec fn Gaps.is_kept(self) -> Bool { identical(self, @as_kept()) }

pub fn Gaps.new(layout: Layout, fixed_order: Order?) -> Gaps {
  claim result.is_kept()

  levels = List.filled(layout.levels.size, LevelGaps { order: fixed_order else 0 })
  words = List.filled(layout.level_of_word.size, u64(0))
  Gaps { fixed_order, levels, words, kept_levels: levels }
}

// Marks a cell, or unmarks it. Call `settle` before reading the levels' bits.
pub inline fn Gaps.flip(edit self, layout: Layout, position: Size) {
  claim identical(@as_kept(), (old self).as_kept())

  @words[position >> 6] ^= u64(1) << (position & 63)
  @flipped.push(position)
  proof flipping_twice((old @words)[position >> 6], u64(1) << (position & 63))
  sign = 2 * Int((@words[position >> 6] >> (position & 63)) & 1) - 1
  extent = layout.levels[layout.level_of(position)]
  edit level = @levels[layout.level_of(position)]
  level.marks += sign

  // After enough flips, it's quicker to count the whole level again.
  if is_given_up(level, extent) { return }
  before = previous_mark(@words, extent, position)
  after = next_mark(@words, extent, position)
  var bits = number_bits(position - before - 1, level.order)
  if after is some(next) {
    bits += number_bits(next - position - 1, level.order)
      - number_bits(next - before - 1, level.order)
  }

  level.bits += sign * bits
  level.effort += flip_effort + (((after else extent.start + extent.cells) - before) >> 6)
}

inline fn is_given_up(level: LevelGaps, extent: Extent) -> Bool { level.effort > extent.cells >> 5 }

// Returns the position before the level if there's none.
inline fn previous_mark(words: [u64], extent: Extent, position: Size) -> Int {
  var at = position >> 6, word = words[at] & ((u64(1) << (position & 63)) - 1)
  while word == 0 and at > extent.first_word() {
    at -= 1
    word = words[at]
  }

  64 * at + word.bit_width() - 1
}

inline fn next_mark(words: [u64], extent: Extent, position: Size) -> Int? {
  var at = position >> 6, word = words[at] & (~u64(1) <<% (position & 63))
  while word == 0 {
    at += 1
    if at == extent.end_word() { return none }
    word = words[at]
  }

  64 * at + word.trailing_zeros()
}

pub simd fn Gaps.settle(edit self, layout: Layout) {
  claim identical(@as_kept(), (old self).as_kept())

  for at, edit level in @levels {
    if level.effort == 0 { continue }
    extent = layout.levels[at]
    order = @fixed_order else format.exception_gap_order(extent.cells, level.marks)
    if order != level.order or is_given_up(level, extent) {
      level.order = order
      level.bits = count_bits(@words[extent.first_word()..extent.end_word()], order)
    }
  }
}

inline fn count_bits(words: [u64], order: Order) -> Int {
  var bits = 0, next = 0
  for at, word in words {
    var left = word
    while left != 0 {
      position = 64 * at + left.trailing_zeros()
      bits += number_bits(position - next, order)
      next = position + 1
      left &= left - 1
    }
  }

  bits
}

pub fn Gaps.keep(edit self) {
  claim @is_kept()

  for edit level in @levels { level.effort = 0 }
  @kept_levels.copy_from(@levels)
  @flipped = []
}

pub fn Gaps.undo(edit self) {
  claim identical(self, (old self).as_kept())

  @levels.copy_from(@kept_levels)
  flipped = @flipped.take()
  for at, position in reverse flipped {
    invariant unflipped(@words, flipped[..at]) == unflipped(old @words, flipped)

    @words[position >> 6] ^= u64(1) << (position & 63)
  }
}
