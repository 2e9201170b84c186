// Reads a level's run-coded terrain, a row at a time. Each `row` here has `overrun` more cells than
// are wanted, so that a run can be written as whole vectors. The next run writes over the excess.

must not panic

import cursor/low_bits { Reader }
import ./codes { Number, read_number }
import ./damaged { Damaged }
import ./format
import ./level { max_side }
import ./pack { Entry, Pack }
import ./pattern { Kind }
import ./run_table { RunTable, head_bits, max_length_bits, max_run_bits }

pub const overrun = 32
const longest_row = max_side * max_side + overrun

// One load has the bits of this many short runs.
const runs_per_load = 57 / max_run_bits

pub type Terrain {
  position: Int,   // in bits of the pack's body
  x: Size = 0,     // where the last run ends, counting from the start of this row
  kind: Kind = 0,  // of the run that this row begins with
} where position >= 0

pub fn Terrain.open(entry: Entry) -> Terrain { Terrain { position: entry.start } }

pub simd fn Terrain.read_row(edit self, pack: Pack, edit row: [Kind]) fails Damaged {
  require overrun <= row.size <= longest_row

  @begin_row(edit row)
  @finish_row(pack, edit row)
}

pub inline fn Terrain.begin_row(self, edit row: [Kind]) {
  require overrun <= row.size

  fill(edit row, 0, @x, @kind)
}

// Reads a few short runs of a row that has been begun. Returns whether more of them may follow.
pub inline fn Terrain.read_some(edit self, body: [u8], table: RunTable, edit row: [Kind]) -> Bool {
  require row.size <= longest_row

  width = row.size - overrun
  if @x >= width or @position >> 3 > body.size - 8 { return false }
  var bits = body.load_le64(@position >> 3) >> (@position & 7)
  for _ in 0..runs_per_load {
    head = Int(bits & ((1 << head_bits) - 1))
    size = table.run_bits[head]
    if size == 0 { return false }

    kind = table.kinds[head]
    for k in 0..overrun { row[@x + k] = kind }
    @x += table.lengths[Int((bits >> table.kind_bits[head]) & ((1 << max_length_bits) - 1))]
    @position += size
    bits >>= size
    if @x >= width { return false }
  }

  true
}

pub inline fn Terrain.finish_row(edit self, pack: Pack, edit row: [Kind]) fails Damaged {
  require overrun <= row.size <= longest_row

  width = row.size - overrun
  loop {
    while @read_some(pack.body, pack.runs, edit row) {}
    if @x >= width { break }
    run = read_any_run(pack, @position)
    fill(edit row, @x, @x + run.length, run.kind)
    (@position, @x) = (run.end, @x + run.length)
  }

  (@x, @kind) = (@x - width, row[width])
}

// If the run goes on past the wanted cells, this also writes the one after them.
inline fn fill(edit row: [Kind], from: Size, to: Size, kind: Kind) {
  require from + overrun <= row.size

  var x = from
  loop {
    for k in 0..overrun { row[x + k] = kind }
    x += overrun
    if x >= to or x + overrun > row.size { break }
  }
}

// `end` is where the run's codes end.
data Run { kind: Kind, length: Size, end: Int }

simd fn read_any_run(pack: Pack, position: Int) -> Run fails Damaged {
  var reader = reader_at(pack, position)
  kind = read_number(edit reader, pack.kind_order)
  if kind >= pack.rules.by_shape.size { fail :malformed }
  length = read_number(edit reader, format.run_order) + 1
  Run { kind: u16(kind), length, end: reader.position }
}

inline fn reader_at(pack: Pack, position: Int) -> Reader fails Damaged {
  var reader = low_bits.reader(pack.body)
  reader.skip(position) catch _ { fail :malformed }
  reader
}

// Call this after the last row. It returns a reader of what follows the terrain.
pub fn Terrain.finish(self, pack: Pack) -> Reader fails Damaged {
  if @x > 0 { fail :malformed }
  reader_at(pack, @position)
}
