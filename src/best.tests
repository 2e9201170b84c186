import ./level { Level }

test "a grouping is adopted if the pack gets smaller, and not if it ties or grows" {
  // Tile 2 is the left edge of tile 1.
  tiles = [i32(0), 0, 0, 0, 2, 1, 1, 1].repeat(20)
  survey = Survey.of([Level { name: "a", width: 8, height: 20, tiles }])
  var best = Best.new(survey)
  expect best.offer(Grouping { kinds: [0, 1, 1] })

  packed = copy best.packed
  expect not best.offer(Grouping { kinds: [0, 2, 2] })
  expect not best.offer(Grouping { kinds: [0, 0, 0] })
  expect best.packed == packed and best.grouping.kinds == [0, 1, 1]
}
