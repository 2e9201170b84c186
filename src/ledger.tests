import random
import ./encode { encode }
import ./grouping { Grouping }
import ./groups { number_windows }
import ./level { Level }
import ./samples { scribbles, touching, with_moved }
import ./worlds { Style, paint_world }

// Makes merges at random, good or bad, until `count` have been made or there's one kind.
fn check_sizes(levels: [Level], count: Int, edit rng: random.Rng) {
  survey = Survey.of(levels)
  numbers = number_windows(survey)
  places = Places.of(survey, numbers)
  var census = Census.of(survey, numbers), trial = Trial.new(survey.palette.size)
  var ledger = Ledger(survey, places)
  expect ledger.size == encode(survey, Grouping.apart(survey.palette.size)).size
  for _ in 0..count {
    (first, second) = rng.choice(touching(census)) else return
    grouping = Grouping { kinds: census.standings.kind_of }
    merged = with_moved(grouping, census.standings.kinds[second].tiles, first)
    size = encode(survey, merged).size
    _ = trial.begin(census, first, second)
    _ = trial.weigh(census)
    trial.extend_to_neighbors(census)

    // A merge that only ties is refused, and leaves no trace.
    before = ledger.size
    expect not ledger.enter(places, census, trial, size) and ledger.size == before
    if rng.below(3) == 0 { continue }
    expect ledger.enter(places, census, trial, size + 1) and ledger.size == size
    census.merge(trial)
  }
}

test "the ledger has the written pack's size, through any merges" (seed: u64) {
  var rng = random.new(seed)
  check_sizes(scribbles(edit rng), 99, edit rng)
}

test "the ledger has the written pack's size, in painted worlds" {
  set_time_limit(120s)
  var rng = random.new(1)
  check_sizes(paint_world(each(Style.all), 2, 3), 999, edit rng)
}

test "the ledger follows long spans, and runs that go on into the next row" {
  var rng = random.new(each(u64(1), 2, 3))
  tiles = List.filled_by(2400, at => i32(at / 700 + Int(at % 301 == 0)))
  width = each(1, 600, 2400)
  check_sizes([Level { name: "a", width, height: 2400 / width, tiles }], 99, edit rng)
}
