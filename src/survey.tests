import random
import ./samples { Doodle, levels_of, scribbles }
import ./slow_survey { slow_survey }
import ./worlds { paint_world }

test "cells with the same surroundings share a window" {
  levels = [
    Level { name: "a", width: 5, height: 1, tiles: [7, 7, 7, 7, -1] },
    Level { name: "b", width: 1, height: 2, tiles: [-1, 7] },
  ]
  survey = Survey.of(levels)
  o = outside
  expect survey.palette == [-1, 7] and survey.window_count == 6
  expect survey.levels.map(level => level.windows) == [[0, 1, 1, 2, 3], [4, 5]]
  expect survey.windows_of[0] == [
    Window { tiles: [o, o, o, 1, 0, o, o, o, o], cells: 1, id: 3 },
    Window { tiles: [o, o, o, o, 0, o, o, 1, o], cells: 1, id: 4 },
  ]
  expect survey.windows_of[1].map(window => window.cells) == [1, 2, 1, 1]
}

test "more tiles than a pack can name are refused" {
  level = Level { name: "a", width: 256, height: 256, tiles: List.filled_by(1 << 16, n => i32(n)) }
  expect Survey.of([level]) fails TooManyTiles {}
}

// Code can't compare the field that's only for proofs.
fn check_same_as_slow(levels: [Level]) {
  (survey, slow) = (Survey.of(levels), slow_survey(levels))
  expect survey.palette == slow.palette and survey.windows_of == slow.windows_of
  expect survey.window_count == slow.window_count and survey.levels == slow.levels
}

test "the survey is the slow one" (doodles: List<Doodle>, seed: u64) {
  var rng = random.new(seed)
  levels = levels_of(doodles) + scribbles(edit rng)
  check_same_as_slow(levels)
}

test "the survey of wide levels, and of tiles with the same low bits, is the slow one" {
  width = each(255, 256, 257, 700)
  tiles = List.filled_by(4 * width, at => i32(at * at / 999 % 7 * 4096 - 8192))
  levels = paint_world(:corners, 2, 1) + [Level { name: "a", width, height: 4, tiles }]
  check_same_as_slow(levels)
}
