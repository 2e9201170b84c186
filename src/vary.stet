// Turns a level's plain tiles into its real ones, in place.

must not panic

import ./codes { Number, read_index, reader_at }
import ./damaged { Damaged }
import ./level { Coordinate, Tile, max_side }
import ./pack { Entry }
import ./tile_sets { max_sets }
import ./variants { Picked, Picks, Variants, read_gap }

// How far a level has come through one set's picks. The next pick has already been read.
data Cursor {
  picks: Picks,
  done: Number = 0,   // how many picks have been used
  gap: Number = 0,    // how many of the set's cells come before the next
  tile: Tile = 0,     // its tile
  position: Int = 0,  // the bit after it
}

pub fn vary(variants: Variants, entry: Entry, edit tiles: [Tile]) fails Damaged {
  require tiles.size == entry.width * entry.height

  var cursors = [Cursor { picks: Picks { guess: :tile(0) } }; max_sets]
  for number, picked in variants.picked {
    picks = picked.in_level(entry.number)
    cursors[number] = Cursor { picks, position: picks.start }
    cursors[number].read_pick(picked)
  }

  for y in 0..entry.height {
    vary_row(variants, y, edit cursors, edit tiles[y * entry.width..(y + 1) * entry.width])
  }
}

fn vary_row(variants: Variants, y: Coordinate, edit cursors: [Cursor; max_sets], edit row: [Tile])
    fails Damaged {
  require 0 < row.size <= max_side

  // Plain tiles come in runs, so a set is looked up only where the tile changes.
  var plain = row[0], set = variants.sets.number_of(plain)
  for x in 0..row.size {
    if row[x] != plain { (plain, set) = (row[x], variants.sets.number_of(row[x])) }
    number = set else continue
    row[x] = cursors[number].next_tile(variants.picked[number], x, y)
  }
}

inline fn Cursor.next_tile(edit self, picked: Picked, x: Coordinate, y: Coordinate) -> Tile
    fails Damaged {
  if @done >= @picks.count { return @picks.guess.tile_at(picked.set, x, y) }
  if @gap > 0 {
    @gap -= 1
    return @picks.guess.tile_at(picked.set, x, y)
  }

  tile = @tile
  @done += 1
  @read_pick(picked)
  tile
}

inline fn Cursor.read_pick(edit self, picked: Picked) fails Damaged {
  if @done >= @picks.count { return }
  var reader = reader_at(picked.bits, @position)
  @gap = read_gap(edit reader, @picks.gap_order)
  @tile = picked.choices[read_index(edit reader, picked.choices.size)]
  @position = reader.position
}
