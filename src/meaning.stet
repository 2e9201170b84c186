// What a level's bits mean. This is the second half of FORMAT.md, for the unpacker's claims to use.
// Cells are numbered row by row, and `start` is the bit of the body where the level begins.
import ./codes { code_at, has_code_at }
import ./format
import ./pack { Entry, Pack }
import ./pattern { Kind, outside }

// `cells` counts from the start of the level to the end of the run, and `end` is the next bit.
pub spec data Run { kind: Int, cells: Int, end: Int }

// The run whose codes begin at a position, after some cells.
pub spec fn run_at(pack: Pack, position: Int, cells: Int) -> Run {
  kind = code_at(pack.body, position, pack.kind_order)
  length = code_at(pack.body, kind.end, format.run_order)
  Run { kind: kind.value, cells: cells + length.value + 1, end: length.end }
}

pub spec fn has_run_at(pack: Pack, position: Int) -> Bool {
  kind = code_at(pack.body, position, pack.kind_order)
  has_code_at(pack.body, position, pack.kind_order)
    and kind.value < pack.rules.by_shape.size
    and has_code_at(pack.body, kind.end, format.run_order)
}

// The run that a cell is in.
pub spec fn run_over(pack: Pack, start: Int, cell: Int) -> Run {
  decreases cell + 1

  if cell < 0 { return Run { kind: 0, cells: 0, end: start } }
  last = run_over(pack, start, cell - 1)
  if cell < last.cells { last } else { run_at(pack, last.end, cell) }
}

// Whether the runs over the first cells follow the format.
pub spec fn has_runs(pack: Pack, start: Int, cells: Int) -> Bool {
  decreases cells

  if cells <= 0 { return true }
  last = run_over(pack, start, cells - 2)
  has_runs(pack, start, cells - 1) and (cells <= last.cells or has_run_at(pack, last.end))
}

pub spec fn kind_at(pack: Pack, start: Int, cell: Int) -> Int { run_over(pack, start, cell).kind }

// The kind at any place in or around a level.
pub spec fn kind_near(pack: Pack, entry: Entry, x: Int, y: Int) -> Kind {
  if not (0 <= x < entry.width and 0 <= y < entry.height) { return outside }
  kind = kind_at(pack, entry.start, y * entry.width + x)
  if 0 <= kind < outside { u16(kind) } else { outside }
}
