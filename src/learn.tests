import ./level { Level }
import ./pattern { outside }
import ./samples { with_moved }
import ./survey { Survey }

fn rules_for(tiles: [TileId], row: List<i32>) -> KindRules {
  survey = Survey.of([Level { name: "a", width: row.size, height: 1, tiles: row }])
  grouping = with_moved(Grouping.apart(survey.palette.size), tiles, tiles[0])
  learn(uses_of(tiles, survey.windows_of, grouping))
}

test "a shape's rule names its commonest tile, and the lower tile wins a tie" {
  // Tile 0 is another kind. 2 is the usual left edge, and 3 is as common a right edge as 4.
  rules = rules_for([1, 2, 3, 4], [0, 2, 1, 1, 4, 0, 2, 1, 3, 0, 1, 1, 1])
  o = outside
  expect rules.usual == 1 and rules.exact.is_empty() and rules.misses == 2
  expect rules.by_shape[shape_of([o, o, o, 0, 1, 1, o, o, o])] == 2
  expect rules.by_shape[shape_of([o, o, o, 1, 1, 0, o, o, o])] == 3
  expect rules.by_shape[shape_of([0, 0, 0, 0, 1, 0, 0, 0, 0])] == 1
}

test "a pattern gets an exact rule once that paints three more cells correctly" {
  // Between tiles of kind 0 the tile is 2. Between those of kind 1 it's 2 once, and otherwise 3.
  times = each(3, 4)
  row = [i32(0), 2, 0].repeat(9) + [i32(1), 2, 1] + [i32(1), 3, 1].repeat(times)
  rules = rules_for([2, 3], row)
  o = outside
  if times == 3 {
    expect rules.exact.is_empty() and rules.misses == 3
  } else {
    expect rules.exact == Map.of_pairs([([o, o, o, 1, 2, 1, o, o, o], u16(3))])
    expect rules.misses == 1
  }
}

type FewTiles = i32 where 0 <= it < 4

test "misses are the cells that the rules get wrong" (row: List<FewTiles>, times: u8) {
  tiles = ([i32(0), 1, 2, 3] + row.map(tile => i32(tile))).repeat(1 + times % 4)
  survey = Survey.of([Level { name: "a", width: tiles.size, height: 1, tiles }])
  kind = uses_of([2, 3], survey.windows_of, with_moved(Grouping.apart(4), [3], 2))
  rules = learn(kind)
  expect rules.misses == kind.sum(uses => {
    uses.sightings.sum(seen => if rules.tile_for(seen) == uses.tile { 0 } else { seen.cells })
  })
}
