// The exact size of the complete pack, without writing it. This follows encode.stet bit for bit,
// and changes only what a merge changes.
import ./census { Census }
import ./changes { Changes, ExactSizes }
import ./codes { index_bits, number_bits }
import ./encode { fixed_front_bits, pack_size }
import ./format
import ./gaps { Gaps }
import ./grouping { Grouping }
import ./marks { LevelRuns, find_runs, join_runs, no_exceptions, repaint, start_of }
import ./places { Places }
import ./ranking { Ranked, Ranking, shape_rule_bits }
import ./survey { Survey }
import ./trial { Trial }

pub type Ledger {
  pub readonly size: Int = 0,  // in bytes
  fixed_bits: Int,
  tile_bits: Int,
  ranking: Ranking,
  exact: ExactSizes,
  runs_of: List<List<LevelRuns>>,  // by kind
  run_ends: Gaps,
  exceptions: Gaps,
}

// Whether no changes are on trial.
pub spec fn Ledger.is_at_rest(self) -> Bool { @run_ends.is_kept() and @exceptions.is_kept() }

// Starts with every tile in a kind of its own.
pub fn Ledger.new(survey: Survey, places: Places) -> Ledger {
  claim result.is_at_rest()

  tile_bits = index_bits(survey.palette.size)
  spec view = start_of(survey)
  (run_ends, runs_of) = find_runs(survey, places, proof_only(view))
  var ledger = Ledger {
    fixed_bits: fixed_front_bits(survey),
    tile_bits,
    ranking: Ranking.new(survey, proof_only(view), runs_of),
    exact: ExactSizes { counts: List.filled(survey.palette.size, 0) },
    runs_of,
    run_ends,
    exceptions: no_exceptions(places, proof_only(view)),
  }

  ledger.size = ledger.size_with(ledger.ranking)
  ledger
}

fn Ledger.size_with(self, ranking: Ranking) -> Int {
  kind_count = ranking.kinds.size
  var body = 0, front = @fixed_bits + @exact.bits
  for ranked in ranking.kinds {
    front += ranked.shape_bits + number_bits(@exact.counts[ranked.kind], 0)
  }

  front += number_bits(kind_count, 0) + number_bits(ranking.order, 0)
  front += @exact.kinds_named * index_bits(kind_count + 1)
  for at, exceptions in @exceptions.levels {
    bits = ranking.code_bits[at]
      + @run_ends.levels[at].bits
      + number_bits(exceptions.marks, 0)
      + exceptions.bits
      + exceptions.marks * @tile_bits
    front += number_bits(bits, format.level_bits_order)
    body += bits
  }

  pack_size(front, body)
}

// Enters the merge that's on trial if the pack would then be smaller than `limit` bytes, and
// returns whether it did. The trial has to have been extended to the neighbors.
pub fn Ledger.enter(edit self, places: Places, census: Census, trial: Trial, limit: Int) -> Bool {
  proved require @is_at_rest()
  claim @is_at_rest()
  claim if result { @size < limit } else { identical(self, old self) }

  election = trial.election
  spec joining = election.joining(census)
  changes = Changes.of(census, trial)
  @exact.change(changes, 1, @tile_bits)
  repaint(edit @exceptions, places, census, changes, proof_only(joining))
  (met, joined) = join_runs(edit @run_ends, @runs_of, places, census, election)
  (rest, runs) =
    @ranking.without(election.from, election.into, @runs_of, proof_only(joining.before))
  merged = Ranked {
    kind: election.into,
    usual: election.usual.tile,
    runs: runs - met,
    shape_bits: shape_rule_bits(election.usual, election.leaders, @tile_bits, proof_only(joining)),
  }

  var ranking = rest
  unjoined = replace(edit @runs_of[election.into], joined)
  ranking.add(merged, @runs_of, proof_only(old @runs_of), proof_only(joining))

  size = @size_with(ranking)
  if size >= limit {
    @runs_of[election.into] = unjoined
    @exact.change(changes, -1, @tile_bits)
    @run_ends.undo()
    @exceptions.undo()
    return false
  }

  (@size, @ranking, @runs_of[election.from]) = (size, ranking, [])
  @run_ends.keep(proof_only(places.layout))
  @exceptions.keep(proof_only(places.layout))
  true
}
