import ./samples { with_moved }

test "moving tiles changes their kind wherever they appear" {
  grouping = with_moved(Grouping.apart(4), [0, 3], 2)
  window = Window { tiles: [outside, 0, 1, outside, 2, 3, outside, 1, 0], cells: 1, id: 0 }
  expect grouping.members() == [[], [1], [0, 2, 3], []]
  expect grouping.pattern_of(window) == [outside, 2, 1, outside, 2, 2, outside, 1, 2]
}
