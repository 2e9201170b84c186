// Reads a level's run-coded terrain, a row at a time.

must not panic

import cursor/low_bits { Reader }
import ./codes { Number, Order, read_number }
import ./damaged { Damaged }
import ./format
import ./pack { Entry, Pack }
import ./pattern { Kind }

const short_run = 32

pub type Terrain {
  reader: Reader,
  kind_order: Order,
  pub readonly kind_count: u16,
  kind: Kind = 0,
  left: Size = 0,  // how much of the current run belongs to later rows
} where left == 0 or kind < kind_count

pub fn Terrain.open(pack: Pack, entry: Entry) -> Terrain fails Damaged {
  claim if succeeds { result.kind_count == pack.rules.by_shape.size }

  var reader = low_bits.reader(pack.body)
  reader.skip(entry.start) catch _ { fail :malformed }
  Terrain { reader, kind_order: pack.kind_order, kind_count: u16(pack.rules.by_shape.size) }
}

pub fn Terrain.read_row(edit self, edit row: [Kind]) fails Damaged {
  claim @kind_count == old @kind_count
  claim if succeeds {
    every x in 0..row.size { row[x] < @kind_count }
  }

  var x = 0
  while x < row.size {
    if @left == 0 {
      kind = read_number(edit @reader, @kind_order)
      if kind >= @kind_count { fail :malformed }
      @kind = u16(kind)
      @left = read_number(edit @reader, format.run_order) + 1
    }

    length = min(@left, row.size - x)

    // Filling a fixed count needs no loop to mispredict, and the next run writes over the excess.
    if length <= short_run and x + short_run <= row.size {
      row[x..x + short_run].fill(@kind)
    } else {
      row[x..x + length].fill(@kind)
    }

    @left -= length
    x += length
  }
}

// Call this after the last row. It returns a reader of what follows the terrain.
pub fn Terrain.finish(take self) -> Reader fails Damaged {
  if @left > 0 { fail :malformed }
  @reader
}
