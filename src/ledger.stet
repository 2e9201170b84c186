// The exact size of the complete pack, without writing it. This follows encode.stet bit for bit,
// and changes only what a merge changes.
import ./census { Census }
import ./changes { Changes, ExactSizes }
import ./codes { bits_for, index_bits, number_bits }
import ./election { Election }
import ./encode { encode, fixed_front_bits, pack_size }
import ./format
import ./gaps { Gaps }
import ./grouping { Grouping, join }
import ./marks {
  LevelRuns, are_exceptions, are_run_ends, are_runs, find_runs, have_one_survey, have_runs,
  is_start, join_runs, keep_marks, no_exceptions, other_runs_stay, repaint,
}
import ./pattern { Kind }
import ./places { Places }
import ./ranking { Ranked, Ranking, labels_of, shape_rule_bits }
import ./sizes {
  exact_count, fixed_bits, is_pack_size, level_bits, pack_bytes, pack_has_one_size, rule_bits,
  shape_bits, width_of,
}
import ./survey { Survey }
import ./trial { Trial }
import ./view { View, view_of }

pub type Ledger {
  pub readonly places: ProofOnly<Places>,
  pub readonly grouping: Grouping,
  pub readonly size: Int,  // in bytes
  ranking: Ranking,
  books: Books,
}
  claim is_pack_size(@places.survey, @grouping.kinds, @size)
  claim @books.are_of(@places, @view()) and @books.have(@ranking, @places, @view())
  claim @books.run_ends.is_kept() and @books.exceptions.is_kept()

pub spec fn Ledger.view(self) -> View { view_of(@places.survey, @grouping.kinds) }

// Its size is that of the pack that `encode` writes.
pub proof fn Ledger.has_written_size(self) {
  claim if encode(@places.survey, @grouping) returns packed { packed.size == @size }

  if encode(@places.survey, @grouping) returns packed {
    pack_has_one_size(@places.survey, @grouping.kinds, packed.size, @size)
  }
}

// The part of the ledger that a trial changes in place.
data Books {
  fixed_bits: Int,
  tile_bits: Int,
  exact: ExactSizes,
  runs_of: List<List<LevelRuns>>,  // by kind
  run_ends: Gaps,
  exceptions: Gaps,
}

spec fn Books.are_of(self, places: Places, view: View) -> Bool {
  view.is_sound()
    and view.windows == places.survey.windows
    and @fixed_bits == fixed_bits(places.survey)
    and @tile_bits == width_of(view.kinds.size)
    and @exact.are_of(view)
    and have_runs(@runs_of, places.survey, view)
    and are_run_ends(@run_ends, places, view)
    and are_exceptions(@exceptions, places, view)
}

spec fn Books.have(self, ranking: Ranking, places: Places, view: View) -> Bool {
  ranking.is_of(view, @runs_of) and ranking.code_bits.size == places.survey.levels.size
}

// Starts with every tile in a kind of its own.
pub fn Ledger.new(survey: Survey, places: Places) -> Ledger {
  proved require identical(places.survey, survey)
  claim identical(result.places, places) and is_start(result.view(), survey)

  grouping = Grouping.apart(survey.palette.size)
  spec view = view_of(survey, grouping.kinds)
  (run_ends, runs_of) = find_runs(survey, places, proof_only(view))
  ranking = Ranking.new(survey, proof_only(view), runs_of)
  prove view.exact_rules().size == 0 by {
    if view.exact_rules().first() is some(pattern) { view.starts_without_misses(pattern) }
  }

  books = Books {
    fixed_bits: fixed_front_bits(survey),
    tile_bits: index_bits(survey.palette.size),
    exact: ExactSizes { counts: List.filled(survey.palette.size, 0) },
    runs_of,
    run_ends,
    exceptions: no_exceptions(places, proof_only(view)),
  }

  size = books.size_with(ranking, proof_only(places), proof_only(view))
  Ledger { places: proof_only(places), grouping, size, ranking, books }
}

fn Books.size_with(
  self,
  ranking: Ranking,
  places: ProofOnly<Places>,
  view: ProofOnly<View>,
) -> Int {
  spec survey = places.survey
  spec labels = labels_of(ranking.kinds)
  proved require @are_of(places, view), @have(ranking, places, view)
  claim is_pack_size(survey, view.kinds, result)

  proof ranking.has_sizes(survey, view, @runs_of)
  kind_count = ranking.kinds.size
  var rules = 0
  for at, ranked in ranking.kinds {
    invariant rules
      == labels[..at].sum(kind => shape_bits(view, kind) + bits_for(exact_count(view, kind), 0))

    prove labels[at] == ranked.kind
    rules += ranked.shape_bits + number_bits(@exact.counts[ranked.kind], 0)
  }

  prove rules + @exact.bits == rule_bits(view, labels)
  (sizes, body) = @level_sizes(ranking, places, view)
  front = @fixed_bits
    + number_bits(kind_count, 0)
    + number_bits(ranking.order, 0)
    + rules
    + @exact.bits
    + @exact.kinds_named * index_bits(kind_count + 1)
    + sizes
  size = pack_size(front, body)
  prove size == pack_bytes(survey, view, labels) by { unfold pack_bytes(survey, view, labels) }
  prove view == view_of(survey, view.kinds) and view.is_ranking(labels)
  size
}

// Returns the bits that say how large the levels are, and the levels' own.
inline fn Books.level_sizes(
  self,
  ranking: Ranking,
  places: ProofOnly<Places>,
  view: ProofOnly<View>,
) -> (Int, Int) {
  spec levels = places.survey.levels
  spec labels = labels_of(ranking.kinds)
  proved require @are_of(places, view), @have(ranking, places, view)
  claim result.0 == levels.sum(
    level => bits_for(level_bits(view, labels, ranking.order, level), format.level_bits_order)
  )
  claim result.1 == levels.sum(level => level_bits(view, labels, ranking.order, level))

  prove @exceptions.levels.size == levels.size by {
    unfold are_exceptions(@exceptions, places, view)
  }

  var sizes = 0, body = 0
  for at, exceptions in @exceptions.levels {
    invariant sizes == levels[..at].sum(
      level => bits_for(level_bits(view, labels, ranking.order, level), format.level_bits_order)
    )
    invariant body == levels[..at].sum(level => level_bits(view, labels, ranking.order, level))

    bits = ranking.code_bits[at]
      + @run_ends.levels[at].bits
      + number_bits(exceptions.marks, 0)
      + exceptions.bits
      + exceptions.marks * @tile_bits
    prove bits == level_bits(view, labels, ranking.order, levels[at]) by {
      ranking.has_sizes(places.survey, view, @runs_of)
      unfold are_run_ends(@run_ends, places, view)
      unfold are_exceptions(@exceptions, places, view)
      unfold level_bits(view, labels, ranking.order, levels[at])
    }

    sizes += number_bits(bits, format.level_bits_order)
    body += bits
  }

  (sizes, body)
}

// Whether the census has counted the rules of this ledger's levels and grouping.
pub spec fn Ledger.agrees_with(self, census: Census) -> Bool {
  census.view() == @view() and have_one_survey(census, @places)
}

// Enters the merge that's on trial if the pack would then be smaller than `limit` bytes, and
// returns whether it did.
pub fn Ledger.enter(edit self, places: Places, census: Census, trial: Trial, limit: Int) -> Bool {
  spec joining = trial.election.joining(census)
  proved require identical(places, @places), @agrees_with(census), trial.is_extended(census)
  claim if result {
    identical(@places, places) and @view() == joining.after() and @size < limit
  } else {
    identical(self, old self)
  }

  claim every written: Int {
    if is_pack_size(places.survey, joining.after().kinds, written) { result == (written < limit) }
  }

  election = trial.election
  changes = Changes.of(census, trial)
  (ranking, unjoined) = @books.try_merge(@ranking, places, census, election, changes)
  size = @books.size_with(ranking, proof_only(places), proof_only(joining.after()))
  prove every written: Int {
    not is_pack_size(places.survey, joining.after().kinds, written) or written == size
  } by {
    if is_pack_size(places.survey, joining.after().kinds, written) {
      pack_has_one_size(places.survey, joining.after().kinds, written, size)
    }
  }

  if size >= limit {
    @books.undo(changes, election.into, unjoined, proof_only(old @books))
    return false
  }

  @books.keep(ranking, election.from, proof_only(places), proof_only(joining.after()))
  join(edit @grouping.kinds, election.from, election.into)
  (@size, @ranking) = (size, ranking)
  true
}

// Whether these are other books with a merge on trial, which has replaced one kind's runs.
spec fn Books.are_on_trial(
  self,
  was: Books,
  changes: Changes,
  into: Kind,
  unjoined: [LevelRuns],
) -> Bool {
  @fixed_bits == was.fixed_bits
    and @tile_bits == was.tile_bits
    and @exact.has_changed(was.exact, changes, 1, @tile_bits)
    and into < @runs_of.size
    and @runs_of.with_item_at(into, unjoined) == was.runs_of
    and identical(@run_ends.as_kept(), was.run_ends)
    and identical(@exceptions.as_kept(), was.exceptions)
}

// Returns the new ranking, and the runs that the merged kind's have replaced.
fn Books.try_merge(
  edit self,
  ranking: Ranking,
  places: Places,
  census: Census,
  election: Election,
  changes: Changes,
) -> (Ranking, List<LevelRuns>) {
  spec joining = election.joining(census)
  proved require have_one_survey(census, places),
    election.is_held(census),
    changes.turn_rules(joining),
    changes.turn_exceptions(census.groups, joining)
  proved require @are_of(places, joining.before),
    @have(ranking, places, joining.before),
    @run_ends.is_kept(),
    @exceptions.is_kept()
  claim @are_of(places, joining.after())
    and @have(result.0, places, joining.after())
    and not joining.after().has_kind(election.from)
  claim @are_on_trial(old self, changes, election.into, result.1)

  proof joining.joins_kinds()
  @exact.change(changes, 1, @tile_bits)
  proof @exact.follow_merge(old @exact, changes, joining)
  repaint(edit @exceptions, places, census, changes, proof_only(joining))
  (met, joined) = join_runs(edit @run_ends, @runs_of, places, census, election)

  (rest, runs) = ranking.without(election.from, election.into, @runs_of, proof_only(joining.before))
  merged = Ranked {
    kind: election.into,
    usual: election.usual.tile,
    runs: runs - met,
    shape_bits: u16(
      shape_rule_bits(election.usual, election.leaders, @tile_bits, proof_only(joining))
    ),
  }

  unjoined = replace(edit @runs_of[election.into], joined)
  prove every kind, counts in @runs_of {
    not joining.after().has_kind(kind) or are_runs(counts, places.survey, joining.after(), kind)
  } by {
    if joining.after().has_kind(kind) and kind != election.into {
      other_runs_stay(counts, places.survey, joining, kind)
    }
  }

  var changed = rest
  changed.add(merged, @runs_of, proof_only(old @runs_of), proof_only(joining))
  (changed, unjoined)
}

fn Books.undo(
  edit self,
  changes: Changes,
  into: Kind,
  take unjoined: List<LevelRuns>,
  was: ProofOnly<Books>,
) {
  proved require @are_on_trial(was, changes, into, unjoined)
  claim identical(self, was)

  @runs_of[into] = unjoined
  @exact.change(changes, -1, @tile_bits)
  @run_ends.undo()
  @exceptions.undo()
}

// Also frees the runs of the kind that has gone.
fn Books.keep(
  edit self,
  ranking: Ranking,
  gone: Kind,
  places: ProofOnly<Places>,
  view: ProofOnly<View>,
) {
  proved require @are_of(places, view), @have(ranking, places, view), not view.has_kind(gone)
  claim @are_of(places, view)
    and @have(ranking, places, view)
    and @run_ends.is_kept()
    and @exceptions.is_kept()

  @runs_of[gone] = []
  proof ranking.needs_no_other_runs(view, old @runs_of, gone)
  keep_marks(edit @run_ends, edit @exceptions, places, view)
}
