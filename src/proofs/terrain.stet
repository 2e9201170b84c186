// What the reader knows partway through a level's runs.
part of terrain

// Whether it has read just the runs over the cells before `x`, and they follow the format.
spec fn Terrain.has_read_runs(self, pack: Pack) -> Bool {
  cells = @place.row_start + @x
  last = run_over(pack, @place.start, cells - 1)
  @place.row_start >= 0
    and has_runs(pack, @place.start, cells)
    and last.cells == cells
    and last.end == @position
}

pub spec fn Terrain.is_between_rows(self, pack: Pack) -> Bool {
  @has_read_runs(pack)
    and (every cell in @place.row_start..@place.row_start + @x {
      kind_at(pack, @place.start, cell) == @kind
    })
    and run_over(pack, @place.start, @place.row_start - 1).cells == @place.row_start + @x
}

// Whether the row has the kinds so far. The cell after the wanted ones has the last run's kind.
pub spec fn Terrain.is_within_row(self, pack: Pack, row: [Kind]) -> Bool {
  width = row.size - overrun
  width >= 0
    and @has_read_runs(pack)
    and (every cell in @place.row_start..@place.row_start + @x {
      kind_at(pack, @place.start, cell) == row[min(cell - @place.row_start, width)]
    })
    and if @x >= width {
      run_over(pack, @place.start, @place.row_start + width - 1).cells == @place.row_start + @x
    }
}

proof fn next_run(pack: Pack, start: Int, cells: Int) {
  spec position = run_over(pack, start, cells - 1).end
  spec run = run_at(pack, position, cells)

  require cells >= 0, run_over(pack, start, cells - 1).cells == cells, has_runs(pack, start, cells)

  claim every cell in cells..run.cells { run_over(pack, start, cell) == run }
  claim every cell in cells..run.cells {
    has_runs(pack, start, cell + 1) == has_run_at(pack, position)
  }

  claim run_over(pack, start, run.cells - 1) == run
  claim has_runs(pack, start, run.cells) == has_run_at(pack, position)
  claim has_runs(pack, start, cells + 1) == has_run_at(pack, position)
}

pub proof fn fewer_runs(pack: Pack, start: Int, cells: Int, more: Int) {
  require cells <= more
  claim if has_runs(pack, start, more) { has_runs(pack, start, cells) }
}

pub proof fn kinds_are_known(pack: Pack, start: Int, cells: Int) {
  require has_runs(pack, start, cells)
  claim every cell in 0..cells { 0 <= kind_at(pack, start, cell) < pack.rules.by_shape.size }
}

proof fn run_goes_on(pack: Pack, start: Int, cell: Int) {
  spec run = run_over(pack, start, cell)

  require cell >= -1

  claim every later in cell..run.cells { run_over(pack, start, later) == run }
}
