// Kind 1 is in the center, and wherever the mask has a bit.
fn pattern_with(mask: Int) -> Pattern {
  var pattern: Pattern = [1; 9]
  for bit, place in [0, 1, 2, 3, 5, 6, 7, 8] {
    if (mask >> bit) & 1 == 0 { pattern[place] = 2 }
  }

  pattern
}

// What an artist would draw: which sides are joined, and which corners are filled in.
fn look(pattern: Pattern) -> [Bool; 8] {
  [nw, n, ne, w, _, e, sw, s, se] = pattern.map(kind => kind == 1) else panic("there are nine")
  [n, w, e, s, n and w and nw, n and e and ne, s and w and sw, s and e and se]
}

test "two patterns have the same shape exactly when they'd be drawn alike" {
  patterns = List.filled_by(256, pattern_with)
  shapes = patterns.map(pattern => shape_of(pattern))
  looks = patterns.map(look)
  expect Set.of(shapes).size == shape_count
  for a in 0..256 {
    for b in 0..a { expect (shapes[a] == shapes[b]) == (looks[a] == looks[b]) }
  }
}

test "terrain runs on past the border" {
  expect shape_of([outside, outside, outside, outside, 1, 1, outside, 1, 1]) == shape_count - 1
  expect shape_of([outside, outside, outside, 2, 1, 1, 2, 1, 1])
    == shape_of([2, 1, 1, 2, 1, 1, 2, 1, 1])
}
