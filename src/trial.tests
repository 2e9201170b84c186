import random
import ./grouping { Grouping }
import ./groups { number_windows }
import ./prices { RunPrices }
import ./samples { scribbles, touching, with_moved }
import ./slow_estimate { Prices, estimate_bits }
import ./survey { Survey }

const run_prices = RunPrices { run_bits: 3.0, total_runs: 9999 }

fn slow_bits(survey: Survey, grouping: Grouping, kind: Kind) -> F64 {
  slow_prices = Prices { run_bits: run_prices.run_bits, total_runs: run_prices.total_runs }
  estimate_bits(grouping.members()[kind], survey.windows_of, grouping, slow_prices)
}

test "through any merges, trials and the census agree with learning afresh" (seed: u64) {
  var rng = random.new(seed)
  survey = Survey.of(scribbles(edit rng))
  var census = Census.of(survey, number_windows(survey))
  var trial = Trial.new(survey.palette.size)
  while rng.choice(touching(census)) is some((first, second)) {
    grouping = Grouping { kinds: census.standings.kind_of }
    merged = with_moved(grouping, census.standings.kinds[second].tiles, first)
    floors = [trial.begin(census, first, second), trial.least_cost(census)]
    cost = trial.weigh(census)
    expect floors.all(floor => floor.rule_bits <= cost.rule_bits and floor.runs == cost.runs)
    expect run_prices.bits(cost) == slow_bits(survey, merged, first)
    if rng.below(2) == 0 { continue }

    trial.extend_to_neighbors(census)
    census.merge(trial)
    for kind in Set.of(census.standings.kind_of) {
      expect run_prices.bits(census.cost(kind))
        == slow_bits(survey, Grouping { kinds: census.standings.kind_of }, kind)
    }
  }
}
