// Why flipping a few marks gives the runs and the exceptions that counting afresh would.
part of marks

// Whether one level's marks have been flipped where a list says, up to some cell.
spec fn has_marked(
  marks: Gaps,
  was: Gaps,
  layout: Layout,
  at: Int,
  flips: [Bool],
  end: Int,
) -> Bool {
  every other, extent in layout.levels {
    every cell in 0..extent.cells {
      marks.has(extent.start + cell)
        == (was.has(extent.start + cell)
          != (other == at and cell < end and flips.get(cell) == true))
    }
  }
}

spec fn are_repainted(cells: [Size], places: Places, joining: Joining) -> Bool {
  every position: Size {
    cells.count_of(position) == Int(
      places.window(position) is some(window)
        and joining.before.is_exception(window) != joining.after().is_exception(window)
    )
  }
}

proof fn exceptions_follow(
  marks: Gaps,
  was: Gaps,
  cells: [Size],
  places: Places,
  joining: Joining,
) {
  require joining.before.windows == places.survey.windows,
    are_exceptions(was, places, joining.before),
    are_repainted(cells, places, joining)
  require marks.fixed_order == was.fixed_order,
    marks.is_settled(places.layout),
    marks.is_flipped(was, places.layout, cells)
  claim are_exceptions(marks, places, joining.after())

  unfold are_exceptions(was, places, joining.before)
  prove every at, level in places.survey.levels {
    marks.marks(places.layout.levels[at]) == exceptions_in(joining.after(), level)
  } by {
    extent = places.layout.levels[at]
    prove every cell in 0..extent.cells {
      marks.marks(extent)[cell] == exceptions_in(joining.after(), level)[cell]
    } by {
      prove cells.count_of(extent.start + cell) == Int(
        exceptions_in(joining.before, level)[cell] != exceptions_in(joining.after(), level)[cell]
      )
    }
  }
}

proof fn beginnings_add_up(groups: Groups, border: [GroupId], joining: Joining) {
  require joining.is_sound(),
    groups.follow(joining.before),
    groups.are_all(border, pattern => is_between(pattern, joining.from, joining.into))
  claim joining.after().runs(joining.into)
    == joining.before.runs(joining.from)
      + joining.before.runs(joining.into)
      - border.sum(id => if joining.ends_run(groups.pattern(id)) {
        groups.cells(id, none)
      } else {
        0
      })

  groups.patterns_add_up(
    joining.before,
    border,
    pattern => is_between(pattern, joining.from, joining.into),
    pattern => joining.ends_run(pattern),
    none,
  )
  prove every pattern: Pattern {
    not joining.ends_run(pattern) or is_between(pattern, joining.from, joining.into)
  }

  joining.joins_runs()
}

spec fn are_both(joining: Joining, first: Kind?, second: Kind?) -> Bool {
  (first == joining.from and second == joining.into)
    or (first == joining.into and second == joining.from)
}

spec fn meets_at_wrap(places: Places, joining: Joining, position: Int) -> Bool {
  (ending, beginning) = (
    tile_at(places.survey, places.layout, position),
    tile_at(places.survey, places.layout, position + 1),
  )
  is_wrap(places.survey, places.layout, position)
    and are_both(joining, joining.before.kinds.get(ending), joining.before.kinds.get(beginning))
}

spec fn are_meetings(cells: [Size], places: Places, joining: Joining) -> Bool {
  every position: Size {
    cells.count_of(position)
      == Int(
        places.window(position + 1) is some(window)
          and joining.ends_run(joining.before.pattern(window))
      ) + Int(meets_at_wrap(places, joining, position))
  }
}

// A cell's pattern has the kind of the cell before it to its west, unless it begins a row.
proof fn west_is_before(places: Places, view: View, at: Int, cell: Int) {
  require view.is_sound(),
    view.windows == places.survey.windows,
    0 <= at < places.survey.levels.size,
    0 <= cell < places.survey.levels[at].windows.size
  claim view.pattern(view.windows[places.survey.levels[at].windows[cell]])[west]
    == if cell % places.survey.levels[at].width == 0 {
      outside
    } else {
      kinds_in(view, places.survey.levels[at])[cell - 1]
    }
}

// A run only ends in a row just before a cell of the same level.
proof fn beginning_has_cell_before(places: Places, joining: Joining, position: Int) {
  require joining.is_sound(), joining.before.windows == places.survey.windows
  claim if places.window(position + 1) is some(window)
      and joining.ends_run(joining.before.pattern(window)) {
    places.layout.has_cell(position)
      and places.layout.level_at(position) == places.layout.level_at(position + 1)
  }
}

proof fn meetings_are_cells(cells: [Size], places: Places, joining: Joining) {
  require joining.is_sound(),
    joining.before.windows == places.survey.windows,
    are_meetings(cells, places, joining)
  claim every position in cells { places.layout.has_cell(position) } by {
    beginning_has_cell_before(places, joining, position)
  }
}

proof fn meeting_is_listed(cells: [Size], places: Places, joining: Joining, at: Int, cell: Int) {
  require joining.is_sound(),
    joining.before.windows == places.survey.windows,
    are_meetings(cells, places, joining)
  require 0 <= at < places.survey.levels.size, 0 <= cell < places.survey.levels[at].windows.size
  claim cells.count(position => position == places.layout.levels[at].start + cell) == Int(
    are_both(
      joining,
      kinds_in(joining.before, places.survey.levels[at]).get(cell),
      kinds_in(joining.before, places.survey.levels[at]).get(cell + 1),
    )
  )

  (level, position) = (places.survey.levels[at], places.layout.levels[at].start + cell)
  places.has_window(at, cell)
  prove cells.count(listed => listed == position) == cells.count_of(position)
  if cell + 1 < level.windows.size {
    places.has_window(at, cell + 1)
    west_is_before(places, joining.before, at, cell + 1)
    cases (cell + 1) % level.width == 0
  } else {
    beginning_has_cell_before(places, joining, position)
  }
}

proof fn kinds_join(joining: Joining, level: SurveyedLevel) {
  require joining.is_sound()
  claim kinds_in(joining.after(), level)
    == joined(kinds_in(joining.before, level), joining.from, joining.into)
}

proof fn run_ends_follow(marks: Gaps, was: Gaps, cells: [Size], places: Places, joining: Joining) {
  require joining.is_sound(),
    joining.before.windows == places.survey.windows,
    are_run_ends(was, places, joining.before),
    are_meetings(cells, places, joining)
  require marks.fixed_order == was.fixed_order,
    marks.is_settled(places.layout),
    marks.is_flipped(was, places.layout, cells)
  claim are_run_ends(marks, places, joining.after())

  prove every at, level in places.survey.levels {
    marks.marks(places.layout.levels[at]) == run_ends(kinds_in(joining.after(), level))
  } by {
    extent = places.layout.levels[at]
    kinds_join(joining, level)
    prove every cell in 0..extent.cells {
      marks.marks(extent)[cell] == run_ends(kinds_in(joining.after(), level))[cell]
    } by {
      meeting_is_listed(cells, places, joining, at, cell)
      prove was.marks(extent)[cell] == run_ends(kinds_in(joining.before, level))[cell]
      prove cells.count(listed => listed == extent.start + cell)
        == cells.count_of(extent.start + cell)
    }
  }
}

// The merged kind has the runs of both, less one for each end that has gone.
proof fn runs_join(kinds: [Kind], from: Kind, into: Kind, cells: Int, other: Int) {
  spec after = joined(kinds, from, into)

  decreases cells
  require 0 <= cells <= kinds.size, from != into

  claim runs_ended(after, cells, into) - run_ends(after)[..cells].count_of(true)
    == runs_ended(kinds, cells, from)
      + runs_ended(kinds, cells, into)
      - run_ends(kinds)[..cells].count_of(true)
  claim other == from
    or other == into
    or runs_ended(after, cells, other) == runs_ended(kinds, cells, other)

  if cells > 0 { runs_join(kinds, from, into, cells - 1, other) }
}

proof fn runs_follow(
  both: [LevelRuns],
  first: [LevelRuns],
  second: [LevelRuns],
  marks: Gaps,
  was: Gaps,
  places: Places,
  joining: Joining,
) {
  spec survey = places.survey

  require joining.is_sound(),
    are_run_ends(was, places, joining.before),
    are_run_ends(marks, places, joining.after())
  require are_runs(first, survey, joining.before, joining.from),
    are_runs(second, survey, joining.before, joining.into)
  require was.levels.size == marks.levels.size,
    every at, level in marks.levels {
      runs_in(both, at)
        == runs_in(first, at) + runs_in(second, at) + level.marks - was.levels[at].marks
    }

  claim are_runs(both, survey, joining.after(), joining.into)

  unfold are_run_ends(was, places, joining.before)
  unfold are_run_ends(marks, places, joining.after())
  prove every at, level in survey.levels {
    runs_in(both, at)
      == runs_ended(kinds_in(joining.after(), level), level.windows.size, joining.into)
  } by {
    kinds_join(joining, level)
    runs_join(
      kinds_in(joining.before, level),
      joining.from,
      joining.into,
      level.windows.size,
      joining.into,
    )
  }
}

pub proof fn other_runs_stay(counts: [LevelRuns], survey: Survey, joining: Joining, kind: Int) {
  require joining.is_sound(),
    not joining.takes(kind),
    are_runs(counts, survey, joining.before, kind)
  claim are_runs(counts, survey, joining.after(), kind)

  prove every at, level in survey.levels {
    runs_in(counts, at) == runs_ended(kinds_in(joining.after(), level), level.windows.size, kind)
  } by {
    kinds_join(joining, level)
    runs_join(kinds_in(joining.before, level), joining.from, joining.into, level.windows.size, kind)
  }
}
