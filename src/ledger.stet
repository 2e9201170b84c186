// The exact size of the complete pack, without writing it. This follows encode.stet bit for bit,
// and changes only what a merge changes.
import ./census { Census, is_listed }
import ./changes { Changes, ExactSizes }
import ./codes { Order, index_bits, number_bits }
import ./election { Election }
import ./encode { best_kind_order, fixed_front_bits, pack_size }
import ./format
import ./gaps { Gaps }
import ./grouping { Grouping }
import ./groups { Tally }
import ./marks { LevelRuns, find_runs, join_runs, no_exceptions, repaint, start_of }
import ./pattern { Kind, west }
import ./places { Places }
import ./survey { Survey, TileId }
import ./trial { Trial }

// A kind, in the order that the pack numbers them.
data Ranked { kind: Kind, usual: TileId, runs: Int, code_bits: Int = 0 }

fn Ranked.key(self) -> (Int, TileId) { (-@runs, @usual) }

// The part of the ledger that a trial replaces whole.
data Totals {
  ranking: List<Ranked>,
  kind_order: Order = 0,
  kind_code_bits: List<Int>,  // by level
  shape_bits: Int,
}

pub type Ledger {
  pub readonly size: Int = 0,  // in bytes
  fixed_bits: Int,
  tile_bits: Int,
  totals: Totals,
  exact: ExactSizes,
  runs_of: List<List<LevelRuns>>,  // by kind
  run_ends: Gaps,
  exceptions: Gaps,
}

// Whether no changes are on trial.
pub spec fn Ledger.is_at_rest(self) -> Bool { @run_ends.is_kept() and @exceptions.is_kept() }

// Starts with every tile in a kind of its own.
pub fn Ledger.new(survey: Survey, places: Places) -> Ledger {
  claim result.is_at_rest()

  tile_bits = index_bits(survey.palette.size)
  var ranking = List<Ranked>()
  for tile, windows in survey.windows_of {
    runs = windows.sum(window => if window.tiles[west] == tile { 0 } else { window.cells })
    ranking.push(Ranked { kind: u16(tile), usual: u16(tile), runs })
  }

  spec view = start_of(survey)
  (run_ends, runs_of) = find_runs(survey, places, proof_only(view))
  var ledger = Ledger {
    fixed_bits: fixed_front_bits(survey),
    tile_bits,
    totals: Totals {
      ranking: [],
      kind_code_bits: List.filled(survey.levels.size, 0),
      shape_bits: survey.palette.size * (tile_bits + number_bits(0, 0)),
    },
    exact: ExactSizes { counts: List.filled(survey.palette.size, 0) },
    runs_of,
    run_ends,
    exceptions: no_exceptions(places, proof_only(view)),
  }

  ledger.totals.ranking = ranking.sorted_by(ranked => ranked.key())
  ledger.totals.assign_codes(ledger.runs_of)
  ledger.size = ledger.size_with(ledger.totals)
  ledger
}

// Gives each kind the code for its rank.
fn Totals.assign_codes(edit self, runs_of: [List<LevelRuns>]) {
  @kind_order = best_kind_order(@ranking.map(ranked => ranked.runs))
  for number, edit ranked in @ranking {
    more = number_bits(number, @kind_order) - ranked.code_bits
    if more == 0 { continue }
    ranked.code_bits += more
    for count in runs_of[ranked.kind] { @kind_code_bits[count.level] += more * count.runs }
  }
}

fn Ledger.size_with(self, totals: Totals) -> Int {
  kind_count = totals.ranking.size
  var body = 0, front = @fixed_bits + totals.shape_bits + @exact.bits
  for ranked in totals.ranking { front += number_bits(@exact.counts[ranked.kind], 0) }
  front += number_bits(kind_count, 0) + number_bits(totals.kind_order, 0)
  front += @exact.kinds_named * index_bits(kind_count + 1)
  for at, exceptions in @exceptions.levels {
    bits = totals.kind_code_bits[at]
      + @run_ends.levels[at].bits
      + number_bits(exceptions.marks, 0)
      + exceptions.bits
      + exceptions.marks * @tile_bits
    front += number_bits(bits, format.level_bits_order)
    body += bits
  }

  pack_size(front, body)
}

// Enters the merge that's on trial if the pack would then be smaller than `limit` bytes, and
// returns whether it did. The trial has to have been extended to the neighbors.
pub fn Ledger.enter(edit self, places: Places, census: Census, trial: Trial, limit: Int) -> Bool {
  proved require @is_at_rest()
  claim @is_at_rest()
  claim if result { @size < limit } else { identical(self, old self) }

  election = trial.election
  var totals = copy @totals
  changes = Changes.of(census, trial)
  @exact.change(changes, 1, @tile_bits)
  @change_shapes(edit totals, census, election)
  repaint(edit @exceptions, places, census, changes, proof_only(election.joining(census)))
  (met, joined) = join_runs(edit @run_ends, @runs_of, places, census, election)
  runs = totals.ranking.sum(
    ranked => if ranked.kind == election.from or ranked.kind == election.into {
      ranked.runs
    } else {
      0
    }
  ) - met

  // The merged kind starts with no code, and takes the place of both.
  for ranked in totals.ranking {
    if ranked.kind != election.from and ranked.kind != election.into { continue }
    for count in @runs_of[ranked.kind] {
      totals.kind_code_bits[count.level] -= ranked.code_bits * count.runs
    }
  }

  totals.ranking.retain(ranked => ranked.kind != election.from and ranked.kind != election.into)
  merged = Ranked { kind: election.into, usual: election.usual.tile, runs }
  totals.ranking.insert(totals.ranking.partition_point(other => other.key() < merged.key()), merged)
  unjoined = replace(edit @runs_of[election.into], joined)
  totals.assign_codes(@runs_of)

  size = @size_with(totals)
  if size >= limit {
    @runs_of[election.into] = unjoined
    @exact.change(changes, -1, @tile_bits)
    @run_ends.undo()
    @exceptions.undo()
    return false
  }

  (@size, @totals, @runs_of[election.from]) = (size, totals, [])
  @run_ends.keep(proof_only(places.layout))
  @exceptions.keep(proof_only(places.layout))
  true
}

fn Ledger.change_shapes(self, edit totals: Totals, census: Census, election: Election) {
  for kind in [election.from, election.into] {
    count = census.standings.kinds[kind]
    totals.shape_bits -= @shape_rule_bits(count.shapes.map(shape => shape.leader), count.usual)
  }

  totals.shape_bits += @shape_rule_bits(election.leaders, election.usual)
}

fn Ledger.shape_rule_bits(self, leaders: [Tally], usual: Tally) -> Int {
  var bits = @tile_bits, listed = 0, next = 0
  for shape, leader in leaders {
    if not is_listed(leader, usual) { continue }
    bits += number_bits(shape - next, format.shape_gap_order) + @tile_bits
    (listed, next) = (listed + 1, shape + 1)
  }

  bits + number_bits(listed, 0)
}
