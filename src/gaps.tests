import random

fn slow_bits(marks: [Bool], fixed_order: Order?) -> Int {
  order =
    fixed_order else format.exception_gap_order(marks.size, marks.count(is_marked => is_marked))
  var bits = 0, gap = 0
  for is_marked in marks {
    if is_marked { bits += number_bits(gap, order) }
    gap = if is_marked { 0 } else { gap + 1 }
  }

  bits
}

test "a level's bits are those of its gaps, through flips that are kept or undone" (seed: u64) {
  var rng = random.new(seed)
  fixed_order: Order? = if rng.below(2) == 0 { 2 } else { none }
  sizes = List<Size>.filled_by(3, _ => 1 + rng.below(1 + rng.below(2000)))
  layout = Layout(sizes)
  var gaps = Gaps(layout, fixed_order), kept = sizes.map(size => List.filled(size, false))
  for _ in 0..12 {
    var marks = kept
    for _ in 0..rng.below(1 + rng.below(60)) {
      level = rng.below(3)
      cell = rng.below(1 + rng.below(sizes[level]))
      marks[level][cell] = not marks[level][cell]
      gaps.flip(layout, layout.levels[level].start + cell)
    }

    gaps.settle(layout)
    expect gaps.levels.map(level => level.bits) == marks.map(level => slow_bits(level, fixed_order))
    if rng.below(3) == 0 {
      gaps.undo()
    } else {
      gaps.keep(proof_only(layout))
      kept = marks
    }
  }
}
