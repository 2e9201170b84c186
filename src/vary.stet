// Turns a level's plain tiles into its real ones, in place.

must not panic

import ./codes { Number, read_index, reader_at }
import ./damaged { Damaged }
import ./level { Tile }
import ./pack { Entry }
import ./tile_sets { max_sets }
import ./variants { Picked, Variants }

// How far a level has come through one set's picks.
data Cursor {
  guess: Tile = 0,
  left: Number = 0,   // picks that haven't been used
  position: Int = 0,  // the bit where the next one begins
}

pub fn vary(variants: Variants, entry: Entry, edit tiles: [Tile]) fails Damaged {
  require tiles.size == entry.width * entry.height

  var cursors = [Cursor {}; max_sets]
  for number, picked in variants.picked {
    picks = picked.in_level(entry.number)
    cursors[number] = Cursor { guess: picks.guess, left: picks.count, position: picks.start }
  }

  for y in 0..entry.height {
    vary_row(variants, edit cursors, edit tiles[y * entry.width..(y + 1) * entry.width])
  }
}

fn vary_row(variants: Variants, edit cursors: [Cursor; max_sets], edit row: [Tile]) fails Damaged {
  require row.size > 0

  // Plain tiles come in runs, so a set is looked up only where the tile changes.
  var plain = row[0], set = variants.sets.number_of(plain)
  for x in 0..row.size {
    if row[x] != plain { (plain, set) = (row[x], variants.sets.number_of(row[x])) }
    number = set else continue
    row[x] = cursors[number].next_tile(variants.picked[number])
  }
}

inline fn Cursor.next_tile(edit self, picked: Picked) -> Tile fails Damaged {
  if @left == 0 { return @guess }
  var reader = reader_at(picked.bits, @position)
  tile = picked.choices[read_index(edit reader, picked.choices.size)]
  (@left, @position) = (@left - 1, reader.position)
  tile
}
