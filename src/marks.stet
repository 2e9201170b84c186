// The levels' runs and exceptions under the current grouping, kept up to date through each merge.
part proofs/marks

import ./census { Census }
import ./changes { Changes, times_requested }
import ./election { Election }
import ./format
import ./gaps { Gaps, Layout }
import ./grouping { are_apart, joined }
import ./groups { GroupId, Groups, Request }
import ./joining { Joining, is_between, west_joins }
import ./pattern { Kind, Pattern, center, outside, west }
import ./places { Places, is_wrap, tile_at }
import ./sizes { exceptions_in, kinds_in, run_ends, runs_ended }
import ./survey { Survey, SurveyedLevel, TileId }
import ./view { View }

// How many runs a kind has in one level.
pub data LevelRuns { level: Int, runs: Int }

pub spec fn runs_in(counts: [LevelRuns], level: Int) -> Int {
  counts.sum(count => if count.level == level { count.runs } else { 0 })
}

// Whether a list has a kind's runs in every level.
pub spec fn are_runs(counts: [LevelRuns], survey: Survey, view: View, kind: Int) -> Bool {
  opaque

  every at, level in survey.levels {
    runs_in(counts, at) == runs_ended(kinds_in(view, level), level.windows.size, kind)
  }
}

pub spec fn have_runs(runs_of: [List<LevelRuns>], survey: Survey, view: View) -> Bool {
  runs_of.size == view.kinds.size and every kind, counts in runs_of {
    not view.has_kind(kind) or are_runs(counts, survey, view, kind)
  }
}

// Whether the marks are the last cells of the runs.
pub spec fn are_run_ends(marks: Gaps, places: Places, view: View) -> Bool {
  opaque

  marks.fixed_order == format.run_order
    and marks.is_settled(places.layout)
    and every at, level in places.survey.levels {
      marks.marks(places.layout.levels[at]) == run_ends(kinds_in(view, level))
    }
}

pub spec fn are_exceptions(marks: Gaps, places: Places, view: View) -> Bool {
  opaque

  marks.fixed_order is none
    and marks.is_settled(places.layout)
    and every at, level in places.survey.levels {
      marks.marks(places.layout.levels[at]) == exceptions_in(view, level)
    }
}

// Whether each tile is a kind of its own.
pub spec fn is_start(view: View, survey: Survey) -> Bool {
  view.windows == survey.windows
    and view.kinds.size == survey.palette.size
    and are_apart(view.kinds)
}

pub fn no_exceptions(places: Places, view: ProofOnly<View>) -> Gaps {
  proved require is_start(view, places.survey)
  claim result.is_kept() and are_exceptions(result, places, view) by {
    prove every window in view.windows { not view.is_exception(window) } by {
      view.starts_without_misses(view.pattern(window))
    }
  }

  Gaps(places.layout, none)
}

// Returns the runs' ends, and each kind's runs.
pub fn find_runs(
  survey: Survey,
  places: Places,
  view: ProofOnly<View>,
) -> (Gaps, List<List<LevelRuns>>) {
  proved require identical(places.survey, survey), is_start(view, survey)
  claim result.0.is_kept() and are_run_ends(result.0, places, view) by {
    unfold are_run_ends(result.0, places, view)
  }

  claim result.1.size == survey.palette.size
      and every kind, counts in result.1 { are_runs(counts, survey, view, kind) } by {
    prove every kind, counts in result.1 { are_runs(counts, survey, view, kind) } by {
      unfold are_runs(counts, survey, view, kind)
    }
  }

  var ends = Gaps(places.layout, format.run_order)
  var runs_of = List.filled(survey.palette.size, List<LevelRuns>())
  for at, level in survey.levels {
    invariant ends.fixed_order == format.run_order
      and ends.is_sound(places.layout)
      and runs_of.size == survey.palette.size
    invariant every other, extent in places.layout.levels {
      every cell in 0..extent.cells {
        ends.has(extent.start + cell)
          == (other < at and run_ends(kinds_in(view, survey.levels[other]))[cell])
      }
    }

    invariant every kind, counts in runs_of {
      every other, its_level in survey.levels {
        runs_in(counts, other)
          == if other < at {
            runs_ended(kinds_in(view, its_level), its_level.windows.size, kind)
          } else {
            0
          }
      }
    }

    prove kinds_in(view, level) == level.windows.map(id => places.tile_of[id])
    add_runs(places, at, level.windows, proof_only(kinds_in(view, level)), edit ends, edit runs_of)
  }

  ends.settle(places.layout)
  ends.keep(proof_only(places.layout))
  prove every at, level in survey.levels {
    ends.marks(places.layout.levels[at]) == run_ends(kinds_in(view, level))
  }

  (ends, runs_of)
}

fn add_runs(
  places: Places,
  at: Int,
  windows: [u32],
  kinds: ProofOnly<List<Kind>>,
  edit ends: Gaps,
  edit runs_of: [List<LevelRuns>],
) {
  proved require ends.is_sound(places.layout),
    places.layout.levels.get(at)?.cells == windows.size,
    kinds.size == windows.size
  proved require every cell, id in windows {
    places.tile_of.get(id) == kinds[cell] and kinds[cell] != outside
  }

  claim ends.fixed_order == old ends.fixed_order and ends.is_sound(places.layout)
  claim has_marked(ends, old ends, places.layout, at, run_ends(kinds), windows.size)
  claim every kind, counts in runs_of {
    every level: Int {
      runs_in(counts, level)
        == runs_in((old runs_of)[kind], level)
          + if level == at { runs_ended(kinds, windows.size, kind) } else { 0 }
    }
  }

  var tile = places.tile_of[windows[0]]
  for cell in 0..windows.size {
    invariant ends.fixed_order == old ends.fixed_order
      and ends.is_sound(places.layout)
      and tile == (kinds.get(cell) else outside)
    invariant has_marked(ends, old ends, places.layout, at, run_ends(kinds), cell)
    invariant every kind, counts in runs_of {
      every level: Int {
        runs_in(counts, level)
          == runs_in((old runs_of)[kind], level)
            + if level == at { runs_ended(kinds, cell, kind) } else { 0 }
      }
    }

    next = if windows.get(cell + 1) is some(id) { places.tile_of[id] } else { outside }
    prove run_ends(kinds)[cell] == (next != tile)
    if next == tile { continue }
    ends.flip(places.layout, places.layout.levels[at].start + cell)
    count_run(edit runs_of[tile], at)
    tile = next
  }
}

inline fn count_run(edit counts: List<LevelRuns>, level: Int) {
  claim every other: Int {
    runs_in(counts, other) == runs_in(old counts, other) + Int(other == level)
  }

  if edit counts.last() is some(last) and last.level == level {
    last.runs += 1
  } else {
    counts.push(LevelRuns { level, runs: 1 })
  }
}

// Whether the census is of the levels that these are the places of.
pub spec fn have_one_survey(census: Census, places: Places) -> Bool {
  census.view().windows == places.survey.windows and census.groups.numbers == places.numbers
}

pub fn repaint(
  edit exceptions: Gaps,
  places: Places,
  census: Census,
  changes: Changes,
  joining: ProofOnly<Joining>,
) {
  proved require have_one_survey(census, places), joining.before == census.view()
  proved require changes.turn_exceptions(census.groups, joining),
    are_exceptions(exceptions, places, joining.before)
  claim identical(exceptions.as_kept(), (old exceptions).as_kept())
    and are_exceptions(exceptions, places, joining.after())

  prove exceptions.is_sound(places.layout) by {
    unfold are_exceptions(exceptions, places, joining.before)
  }

  proof census.groups.have_patterns(census.view())
  cells = places.cells_of(census.groups.requested_windows(changes.repainted), 0)
  prove are_repainted(cells, places, joining)
  prove every position in cells { places.layout.has_cell(position) } by {
    prove cells.count_of(position) > 0
  }

  exceptions.flip_all(places.layout, cells)
  exceptions.settle(places.layout)
  proof exceptions_follow(exceptions, old exceptions, cells, places, joining)
}

// Joins the runs that meet. Returns how many meet inside a row, and the merged kind's runs.
pub fn join_runs(
  edit ends: Gaps,
  runs_of: [List<LevelRuns>],
  places: Places,
  census: Census,
  election: Election,
) -> (Int, List<LevelRuns>) {
  spec joining = election.joining(census)
  spec survey = places.survey
  proved require have_one_survey(census, places),
    election.is_held(census),
    are_run_ends(ends, places, census.view())
  proved require max(election.from, election.into) < runs_of.size
  proved require are_runs(runs_of[election.from], survey, census.view(), election.from),
    are_runs(runs_of[election.into], survey, census.view(), election.into)
  claim identical(ends.as_kept(), (old ends).as_kept())
    and are_run_ends(ends, places, joining.after())
  claim joining.after().runs(election.into)
    == joining.before.runs(election.from) + joining.before.runs(election.into) - result.0
  claim are_runs(result.1, survey, joining.after(), election.into)

  (met, meetings) = find_meetings(places, census, election)
  var runs = ends.levels.map(level => -level.marks)
  proof meetings_are_cells(meetings, places, joining)
  ends.flip_all(places.layout, meetings)
  ends.settle(places.layout)
  proof run_ends_follow(ends, old ends, meetings, places, joining)

  add_counts(runs_of[election.from], edit runs)
  add_counts(runs_of[election.into], edit runs)
  var joined = List<LevelRuns>()
  for at, left in ends.levels {
    invariant every level: Int {
      runs_in(joined, level)
        == if 0 <= level < at { runs[level] + ends.levels[level].marks } else { 0 }
    }

    count = runs[at] + left.marks
    if count != 0 { joined.push(LevelRuns { level: at, runs: count }) }
  }

  proof runs_follow(
    joined,
    runs_of[election.from],
    runs_of[election.into],
    ends,
    old ends,
    places,
    joining,
  )
  (met, joined)
}

inline fn add_counts(counts: [LevelRuns], edit runs: [Int]) {
  claim every level, sum in runs { sum == (old runs)[level] + runs_in(counts, level) }

  for count in counts { runs[count.level] += count.runs }
}

// Returns how often the two kinds meet inside a row, and the cell before each meeting.
fn find_meetings(places: Places, census: Census, election: Election) -> (Int, List<Size>) {
  spec joining = election.joining(census)
  proved require have_one_survey(census, places), election.is_held(census)
  claim joining.after().runs(election.into)
    == joining.before.runs(election.from) + joining.before.runs(election.into) - result.0
  claim are_meetings(result.1, places, joining)

  (met, beginnings) = find_beginnings(census, election)
  proof census.groups.have_patterns(census.view())
  windows = census.groups.requested_windows(beginnings)
  prove every id, window in places.survey.windows {
    windows.count_of(places.numbers[id]) == Int(joining.ends_run(joining.before.pattern(window)))
  } by {
    owner = u32(census.groups.owner(window))
    prove windows.count_of(places.numbers[id])
      == times_requested(beginnings, owner, window.tiles[center])
  }

  var meetings = places.cells_of(windows, 1)
  proof census.standings.have_tiles(election.from)
  tiles = census.standings.kinds[election.from].tiles
  places.add_wraps(tiles, census.standings.kind_of, election.into, edit meetings)
  prove every position: Size {
    places.wraps_into(position, tiles, joining.before.kinds, joining.into)
      == meets_at_wrap(places, joining, position)
  }

  (met, meetings)
}

// Returns the cells and the groups that begin a run just after one of the other kind.
inline fn find_beginnings(census: Census, election: Election) -> (Int, List<Request>) {
  spec joining = election.joining(census)
  spec groups = census.groups
  proved require election.is_held(census)
  claim joining.after().runs(election.into)
    == joining.before.runs(election.from) + joining.before.runs(election.into) - result.0
  claim every request in result.1 { groups.has(request.group) }
  claim every id: GroupId {
    every tile: TileId {
      times_requested(result.1, id, tile)
        == Int(groups.has(id) and joining.ends_run(groups.pattern(id)))
    }
  } by {
    west_joins(groups.pattern(id), election.from, election.into)
  }

  prove groups.are_all(
    election.border,
    pattern => is_between(pattern, election.from, election.into),
  )

  var cells = 0, beginnings = List<Request>()
  for at, id in election.border {
    invariant cells == election.border[..at].sum(done => if joining.ends_run(groups.pattern(done)) {
      groups.cells(done, none)
    } else {
      0
    })

    invariant every other: GroupId {
      every tile: TileId {
        times_requested(beginnings, other, tile)
          == if joining.ends_run(groups.pattern(other)) {
            election.border[..at].count_of(other)
          } else {
            0
          }
      }
    }

    group = census.groups.all[id]
    if group.neighbors.west()
        == if group.kind == election.from { election.into } else { election.from } {
      cells += census.groups.cell_count(id)
      beginnings.push(Request { group: id })
    }
  }

  proof beginnings_add_up(groups, election.border, joining)
  (cells, beginnings)
}

pub fn keep_marks(
  edit ends: Gaps,
  edit exceptions: Gaps,
  places: ProofOnly<Places>,
  view: ProofOnly<View>,
) {
  proved require are_run_ends(ends, places, view), are_exceptions(exceptions, places, view)
  claim ends.is_kept() and are_run_ends(ends, places, view)

  claim exceptions.is_kept() and are_exceptions(exceptions, places, view)

  ends.keep(proof_only(places.layout))
  exceptions.keep(proof_only(places.layout))
}
