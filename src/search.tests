import random
import ./level { Level }
import ./level_csv
import ./pack { Pack }
import ./packer { unpack_level }
import ./samples { Doodle, levels_of, scribbles, unpack_all }
import ./slow_search { SlowBest, slow_search }
import ./worlds { Style, paint_caves, paint_world }

const lakes: [u8] = embed "../examples/lakes.csv"
const meadow: [u8] = embed "../examples/meadow.csv"
const ruins: [u8] = embed "../examples/ruins.csv"

// Counts the cells of each terrain in each kind, as (terrain, kind).
fn overlap(survey: Survey, grouping: Grouping) -> Map<(Int, u16), Int> {
  var cells = Map<(Int, u16), Int>()
  for id, tile in survey.palette {
    cells.get_or_insert((Int(tile) / 100, grouping.kinds[id]), 0) += survey.windows_of[id].sum(
      window => window.cells
    )
  }

  cells
}

test "the search finds the terrain beneath the edges and corners" {
  set_time_limit(120s)
  levels = paint_world(each(Style.all), 6, 1)
  survey = Survey.of(levels)
  best = search(survey)
  expect unpack_all(best.packed) == levels

  // Each terrain is a kind of its own, apart from a few rare tiles.
  largest = overlap(survey, best.grouping).entry_list().sorted_by(entry => -entry.value)[..3]
  expect Set.of(largest.map(entry => entry.key.0)).size == 3
  expect Set.of(largest.map(entry => entry.key.1)).size == 3
  expect largest.sum(entry => entry.value) * 100 >= levels.sum(level => level.tiles.size) * 99
}

// One small level may miss the 5%, as some of 40 by 30 do, so these are the same games every time.
test "caves pack within 5% of their true kinds' size, whatever their tiles' numbers" {
  set_time_limit(120s)
  (style, level_count) = (each(Style.sides, Style.corners), each(1, 3, 12))
  var rng = random.new(u64(each(1..=10))), numbers = List.filled_by(200, tile => i32(tile))
  var levels = paint_caves(style, level_count, edit rng)
  rng.shuffle(edit numbers)
  for edit level in levels {
    for edit tile in level.tiles { tile = numbers[tile] }
  }

  survey = Survey.of(levels)
  terrains = survey.palette.map(tile => u16((numbers.find(tile) else panic("it's there")) / 100))
  packed = search(survey).packed
  expect packed.size * 100 <= encode(survey, Grouping { kinds: terrains }).size * 105

  pack = Pack.open(packed)
  exceptions = pack.levels.sum(entry => unpack_level(pack, entry).exceptions)
  if style is :sides { expect exceptions <= level_count }
}

test "grass with no edges doesn't swallow the shores of a few small levels" {
  levels = [("lakes", lakes), ("meadow", meadow), ("ruins", ruins)].map(
    ((name, text)) => level_csv.parse(name, text)
  )
  survey = Survey.of(levels)
  kinds = search(survey).grouping.kinds
  grass = kinds[survey.palette.find(46) else panic("the grass is tile 46")]
  for id, tile in survey.palette {
    is_common = survey.windows_of[id].sum(window => window.cells) >= 5
    if tile >= 100 and is_common { expect kinds[id] != grass }
  }
}

test "terrains that a rule can't tell apart stay apart" {
  // Merging these stripes would save a few runs, and make half of the cells exceptions.
  tiles = List.filled_by(400, at => i32(at % 20 / 10))
  survey = Survey.of([Level { name: "a", width: 20, height: 20, tiles }])
  expect search(survey).grouping == Grouping.apart(2)
}

test "the search loses nothing, and never makes a pack larger" (doodles: List<Doodle>) {
  levels = levels_of(doodles)
  survey = Survey.of(levels)
  best = search(survey)
  apart = Grouping.apart(survey.palette.size)
  expect unpack_all(best.packed) == levels
  expect best.grouping == apart or best.packed.size < encode(survey, apart).size
}

test "the slow search adopts a grouping if the pack gets smaller, and not if it ties or grows" {
  // Tile 2 is the left edge of tile 1.
  tiles = [i32(0), 0, 0, 0, 2, 1, 1, 1].repeat(20)
  survey = Survey.of([Level { name: "a", width: 8, height: 20, tiles }])
  var best = SlowBest.new(survey)
  expect best.offer(Grouping { kinds: [0, 1, 1] })

  packed = copy best.packed
  expect not best.offer(Grouping { kinds: [0, 2, 2] })
  expect not best.offer(Grouping { kinds: [0, 0, 0] })
  expect best.packed == packed and best.grouping.kinds == [0, 1, 1]
}

fn check_same_as_slow(levels: [Level]) {
  survey = Survey.of(levels)
  (found, slow) = (search(survey), slow_search(survey))
  expect found.grouping == slow.grouping and found.packed == slow.packed
}

test "the search makes the slow search's pack" (seed: u64) {
  var rng = random.new(seed)
  check_same_as_slow(scribbles(edit rng))
}

test "the search makes the slow search's pack of painted worlds" {
  set_time_limit(120s)
  check_same_as_slow(paint_world(each(Style.all), 2, 4))
}

test "the search makes the slow search's pack of caves" {
  set_time_limit(120s)
  var rng = random.new(1)
  check_same_as_slow(paint_caves(each(Style.sides, Style.corners), 2, edit rng))
}

test "the search makes the slow search's pack of the examples" {
  check_same_as_slow([lakes, meadow, ruins].map(text => level_csv.parse("a", text)))
}
