// Reads a level's run-coded terrain, a row at a time. Each `row` here has `overrun` more cells than
// are wanted, so that a run can be written as whole vectors. The next run writes over the excess.

must not panic

part proofs/terrain

import cursor/low_bits { Reader, word_matches }
import ./codes { Number, data_of, read_number, reader_at }
import ./damaged { Damaged }
import ./format
import ./level { max_side }
import ./meaning { has_run_at, has_runs, kind_at, run_at, run_over }
import ./pack { Entry, Pack }
import ./pattern { Kind }
import ./run_table { head_bits, max_length_bits, max_run_bits }

pub const overrun = 32
const longest_row = max_side * max_side + overrun

// One load has the bits of this many short runs.
const runs_per_load = 57 / max_run_bits

// The bit where the level begins, and the number of this row's first cell.
pub spec data Place { start: Int, row_start: Int }

pub type Terrain {
  pub readonly place: ProofOnly<Place>,
  position: Int,   // in bits of the pack's body
  x: Size = 0,     // where the last run ends, counting from the start of this row
  kind: Kind = 0,  // of the run that this row begins with
} where position >= 0

pub fn Terrain.open(entry: Entry) -> Terrain {
  claim result.place == Place { start: entry.start, row_start: 0 }
  claim every pack: Pack { result.is_between_rows(pack) }

  Terrain { place: proof_only(Place { start: entry.start, row_start: 0 }), position: entry.start }
}

// Whether the terrain has moved on by a row, and the row has those cells' kinds.
pub spec fn Terrain.has_given(self, pack: Pack, before: Place, row: [Kind]) -> Bool {
  @is_between_rows(pack)
    and @place == Place { ..before, row_start: before.row_start + row.size - overrun }
    and every x in 0..row.size - overrun {
      row[x] == kind_at(pack, before.start, before.row_start + x)
    }
}

pub simd fn Terrain.read_row(edit self, pack: Pack, edit row: [Kind]) fails Damaged {
  require overrun <= row.size <= longest_row
  proved require @is_between_rows(pack)
  claim succeeds == has_runs(pack, old @place.start, old @place.row_start + row.size - overrun)
  claim if succeeds { @has_given(pack, old @place, row) }

  // Every kind that it gives is one of the pack's.
  claim if succeeds {
    every x in 0..row.size - overrun { row[x] < pack.rules.by_shape.size }
  }

  @begin_row(proof_only(pack), edit row)
  @finish_row(pack, edit row)
}

pub inline fn Terrain.begin_row(self, pack: ProofOnly<Pack>, edit row: [Kind]) {
  require overrun <= row.size
  proved require @is_between_rows(pack)
  claim @is_within_row(pack, row)

  proof run_goes_on(pack, @place.start, @place.row_start - 1)
  fill(edit row, 0, @x, @kind)
}

// Reads a few short runs of a row that has been begun. Returns whether more of them may follow.
pub inline fn Terrain.read_some(edit self, pack: Pack, edit row: [Kind]) -> Bool {
  require row.size <= longest_row
  proved require @is_within_row(pack, row)
  claim @is_within_row(pack, row) and @place == old @place

  (body, table, width) = (pack.body, pack.runs, row.size - overrun)
  if @x >= width or @position >> 3 > body.size - 8 { return false }
  var bits = body.load_le64(@position >> 3) >> (@position & 7)
  proof low_bits.shifted_load_matches(body, @position)
  for done in 0..runs_per_load {
    invariant @is_within_row(pack, row) and @place == old @place
    invariant word_matches(bits, body, @position, 0, 57 - done * max_run_bits)
    invariant @position + 57 - done * max_run_bits <= 8 * body.size

    head = Int(bits & ((1 << head_bits) - 1))
    size = table.run_bits[head]
    if size == 0 { return false }

    proof {
      table.gives_codes(pack.rules.by_shape.size, pack.kind_order, bits, body, @position)
      next_run(pack, @place.start, @place.row_start + @x)
      low_bits.right_shift_matches(bits, body, @position, 57 - done * max_run_bits, size)
    }

    kind = table.kinds[head]
    for k in 0..overrun { row[@x + k] = kind }
    @x += table.lengths[Int((bits >> table.kind_bits[head]) & ((1 << max_length_bits) - 1))]
    @position += size
    bits >>= size
    if @x >= width { return false }
  }

  true
}

pub inline fn Terrain.finish_row(edit self, pack: Pack, edit row: [Kind]) fails Damaged {
  require overrun <= row.size <= longest_row
  proved require @is_within_row(pack, row)
  claim succeeds == has_runs(pack, old @place.start, old @place.row_start + row.size - overrun)
  claim if succeeds { @has_given(pack, old @place, row) }
  claim if succeeds {
    every x in 0..row.size - overrun { row[x] < pack.rules.by_shape.size }
  }

  width = row.size - overrun
  loop {
    invariant @is_within_row(pack, row) and @place == old @place

    while @read_some(pack, edit row) {}

    if @x >= width { break }
    proof next_run(pack, @place.start, @place.row_start + @x)
    proof fewer_runs(pack, @place.start, @place.row_start + @x + 1, @place.row_start + width)
    run = read_any_run(pack, @position)
    fill(edit row, @x, @x + run.length, run.kind)
    (@position, @x) = (run.end, @x + run.length)
  }

  proof kinds_are_known(pack, @place.start, @place.row_start + width)
  (@x, @kind) = (@x - width, row[width])
  @place = proof_only(Place { ..@place, row_start: @place.row_start + width })
}

// If the run goes on past the wanted cells, this also writes the one after them.
inline fn fill(edit row: [Kind], from: Size, to: Size, kind: Kind) {
  require from + overrun <= row.size
  claim every x in 0..from { row[x] == (old row)[x] }
  claim every x in from..min(to, row.size - overrun + 1) { row[x] == kind }

  var x = from
  loop {
    invariant every at in from..x { row[at] == kind }

    for k in 0..overrun { row[x + k] = kind }
    x += overrun
    if x >= to or x + overrun > row.size { break }
  }
}

// `end` is where the run's codes end.
data Run { kind: Kind, length: Size, end: Int }

simd fn read_any_run(pack: Pack, position: Int) -> Run fails Damaged {
  require position >= 0
  spec run = run_at(pack, position, 0)
  claim succeeds == has_run_at(pack, position)
  claim if succeeds {
    result.kind == run.kind and result.length == run.cells and result.end == run.end
  }

  var reader = reader_at(pack.body, position)
  kind = read_number(edit reader, pack.kind_order)
  if kind >= pack.rules.by_shape.size { fail :malformed }
  length = read_number(edit reader, format.run_order) + 1
  Run { kind: u16(kind), length, end: reader.position }
}

// Call this after the last row. It returns a reader of what follows the terrain.
pub fn Terrain.finish(self, pack: Pack) -> Reader fails Damaged {
  spec last = run_over(pack, @place.start, @place.row_start - 1)
  proved require @is_between_rows(pack)
  claim succeeds == (last.cells == @place.row_start and last.end <= 8 * pack.body.size)
  claim if succeeds { result.position == last.end and data_of(result) == pack.body }

  if @x > 0 { fail :malformed }
  reader_at(pack.body, @position)
}

// Checks a level's runs without filling any cells, and returns a reader of what follows them.
pub simd fn skip_terrain(pack: Pack, start: Size, cells: Number) -> Reader fails Damaged {
  spec last = run_over(pack, start, cells - 1)
  claim succeeds
    == (has_runs(pack, start, cells) and last.cells == cells and last.end <= 8 * pack.body.size)
  claim if succeeds { result.position == last.end and data_of(result) == pack.body }

  var position: Int = start, covered: Size = 0
  while covered < cells {
    // A run ends just here, both in the cells and in the bits.
    invariant run_over(pack, start, covered - 1).cells == covered
    invariant run_over(pack, start, covered - 1).end == position
    invariant position >= 0 and has_runs(pack, start, covered)
    invariant if covered >= cells { last.cells == covered and has_runs(pack, start, cells) }

    proof next_run(pack, start, covered)
    proof fewer_runs(pack, start, covered + 1, cells)
    run = read_any_run(pack, position)
    (position, covered) = (run.end, covered + run.length)
  }

  if covered > cells { fail :malformed }
  reader_at(pack.body, position)
}
