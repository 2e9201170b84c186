// Why a flip changes just the gaps next to it, and how it's undone.
part of gaps

spec fn is_set(words: [u64], position: Int) -> Bool {
  position >= 0 and words.get(position / 64) is some(word) and has_bit(word, position % 64)
}

spec fn marks_of(words: [u64], extent: Extent) -> [Bool] {
  opaque

  claim result.size == extent.cells
    and every cell, is_marked in result { is_marked == is_set(words, extent.start + cell) }

  range_list(0, extent.cells).map(cell => is_set(words, extent.start + cell))
}

// Whether the words have the level, and no marks in the rest of its last word.
spec fn Extent.is_padded_in(self, words: [u64]) -> Bool {
  end = 64 * ((@start + @cells + 63) / 64)
  @start % 64 == 0
    and end <= 64 * words.size
    and every position in @start + @cells..end { not is_set(words, position) }
}

// Whether it has the count of these marks, and their bits too, unless it has given those up.
spec fn LevelGaps.follows(self, marks: [Bool], fixed_order: Order?) -> Bool {
  @marks == marks.count_of(true)
    and @effort >= 0
    and (@effort > marks.size / 32 or @bits == gap_bits(marks, marks.size, @order))
    and (@effort > 0 or @counts(marks, fixed_order))
}

proof fn highest_bit(word: u64) {
  claim word == 0 or has_bit(word, word.bit_width() - 1)
  claim every bit in 0..64 {
    if bit >= word.bit_width() { not has_bit(word, bit) }
  }
}

// The bits of the first gaps, with and without one mark. The next mark is at `next`, or there's
// none and that's the end.
proof fn one_more_mark(marks: [Bool], cell: Int, next: Int, end: Int, order: Order) {
  decreases end

  spec more = marks.with_item_at(cell, true)
  spec start = gap_start(marks, cell)

  require 0 <= cell < next <= marks.size, 0 <= end <= marks.size, next == marks.size or marks[next]
  require every between in cell..next { not marks[between] }

  claim gap_start(more, end) == if cell < end <= next { cell + 1 } else { gap_start(marks, end) }
  claim gap_bits(more, end, order) - gap_bits(marks, end, order)
    == (if end > cell { bits_for(cell - start, order) } else { 0 })
      + if end > next {
        bits_for(next - cell - 1, order) - bits_for(next - start, order)
      } else {
        0
      }

  if end > 0 { one_more_mark(marks, cell, next, end - 1, order) }
}

// How many bits a mark adds. `before` and `after` are the positions of its neighbors.
spec fn added_bits(before: Int, position: Int, after: Int?, order: Order) -> Int {
  bits_for(position - before - 1, order)
    + if after is some(next) {
      bits_for(next - position - 1, order) - bits_for(next - before - 1, order)
    } else {
      0
    }
}

spec fn is_previous(words: [u64], extent: Extent, position: Int, before: Int) -> Bool {
  extent.start - 1 <= before < position
    and (before < extent.start or is_set(words, before))
    and every between in before + 1..position { not is_set(words, between) }
}

spec fn is_next(words: [u64], extent: Extent, position: Int, after: Int?) -> Bool {
  end = extent.start + extent.cells
  (if after is some(next) { position < next < end and is_set(words, next) })
    and every between in position + 1..(after else end) { not is_set(words, between) }
}

spec fn is_flipped_at(words: [u64], was: [u64], position: Int) -> Bool {
  words.size == was.size and every other in 0..64 * words.size {
    is_set(words, other) == (is_set(was, other) != (other == position))
  }
}

proof fn flip_changes_gaps(
  words: [u64],
  was: [u64],
  extent: Extent,
  position: Int,
  before: Int,
  after: Int?,
  order: Order,
) {
  spec marks = marks_of(words, extent)
  spec old_marks = marks_of(was, extent)
  spec added = added_bits(before, position, after, order)

  require is_flipped_at(words, was, position),
    extent.start <= position < extent.start + extent.cells <= 64 * words.size
  require is_previous(words, extent, position, before), is_next(words, extent, position, after)

  claim gap_bits(marks, extent.cells, order)
    == gap_bits(old_marks, extent.cells, order)
      + if is_set(words, position) { added } else { -added }

  spec cell = position - extent.start
  spec (fewer, more) = if is_set(words, position) { (old_marks, marks) } else { (marks, old_marks) }
  prove more == fewer.with_item_at(cell, true)
  prove gap_start(fewer, cell) == before + 1 - extent.start

  one_more_mark(
    fewer,
    cell,
    (after else extent.start + extent.cells) - extent.start,
    extent.cells,
    order,
  )
}

proof fn flip_changes_marks(words: [u64], was: [u64], layout: Layout, position: Int, level: Int) {
  spec extent = layout.levels[level]

  require 0 <= level < layout.levels.size, extent.start <= position < extent.start + extent.cells
  require is_flipped_at(words, was, position),
    every other in layout.levels { other.is_padded_in(was) }

  claim every other in layout.levels { other.is_padded_in(words) }
  claim every at, other in layout.levels {
    at == level or marks_of(words, other) == marks_of(was, other)
  }

  claim marks_of(words, extent).count_of(true)
    == marks_of(was, extent).count_of(true) + if is_set(words, position) { 1 } else { -1 }

  prove marks_of(words, extent)
    == marks_of(was, extent).with_item_at(position - extent.start, is_set(words, position))
}

// The bits of the gaps before the marks that are below a position.
spec fn has_counted(marks: [Bool], position: Int, bits: Int, next: Int, order: Order) -> Bool {
  0 <= next <= min(position, marks.size)
    and gap_start(marks, next) == next
    and bits == gap_bits(marks, next, order)
    and every cell in next..min(position, marks.size) { not marks[cell] }
}

proof fn skip_gap(marks: [Bool], start: Int, end: Int, order: Order) {
  require 0 <= start <= end <= marks.size, every cell in start..end { not marks[cell] }
  claim gap_start(marks, end) == gap_start(marks, start)
    and gap_bits(marks, end, order) == gap_bits(marks, start, order)
}

// The words as they were before these flips.
spec fn unflipped(words: [u64], flipped: [Size]) -> [u64] {
  claim result.size == words.size

  position = flipped.last() else return words
  word = words.get(position >> 6) else return words
  before = words.with_item_at(position >> 6, word ^ (u64(1) << (position & 63)))
  unflipped(before, flipped[..flipped.size - 1])
}

proof fn flipping_twice(word: u64, bit: u64) { claim word ^ bit ^ bit == word }
