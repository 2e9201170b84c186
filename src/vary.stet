// Turns a level's plain tiles into its real ones, in place.

must not panic

part proofs/vary

import ./codes { Number, read_index, reader_at }
import ./damaged { Damaged }
import ./level { Coordinate, Tile }
import ./meaning { nth_pick, picked_tile, picks_before, place_in_set, varied_tile, has_picks }
import ./pack { Entry }
import ./tile_sets { max_sets }
import ./variants { Picked, Picks, Variants, read_gap }

// How far a level has come through one set's picks. The next pick has already been read.
data Cursor {
  picks: Picks,
  done: Number = 0,   // how many picks have been used
  gap: Number = 0,    // how many of the set's cells come before the next
  tile: Tile = 0,     // its tile
  position: Int = 0,  // the bit after it
}

pub fn vary(variants: Variants, entry: Entry, edit tiles: [Tile]) fails Damaged {
  require tiles.size == entry.width * entry.height
  claim never fails
  claim every cell, tile in tiles { tile == varied_tile(variants, entry, old tiles, cell) }

  var cursors = [Cursor { picks: Picks { guess: :tile(0) } }; max_sets]
  for number, picked in variants.picked {
    invariant every done in 0..number {
      cursors[done].is_at(variants.picked[done], entry.number, 0)
    }

    picks = picked.in_level(entry.number)
    cursors[number] = Cursor { picks, position: picks.start }
    cursors[number].read_pick(picked, proof_only(0))
  }

  for y in 0..entry.height {
    // Each cursor has passed its set's cells in the rows above, and just those rows have changed.
    invariant are_at(cursors, variants, entry.number, old tiles, y * entry.width)
    invariant every cell, tile in tiles {
      tile
        == if cell < y * entry.width {
          varied_tile(variants, entry, old tiles, cell)
        } else {
          (old tiles)[cell]
        }
    }

    edit row = tiles[y * entry.width..(y + 1) * entry.width]
    vary_row(variants, entry, proof_only(old tiles), y, edit cursors, edit row)
  }
}

fn vary_row(
  variants: Variants,
  entry: Entry,
  plain: ProofOnly<List<Tile>>,
  y: Coordinate,
  edit cursors: [Cursor; max_sets],
  edit row: [Tile],
) fails Damaged {
  spec first = y * entry.width
  require row.size == entry.width
  proved require first + row.size <= plain.size
    and every x, tile in row { tile == plain[first + x] }
  proved require are_at(cursors, variants, entry.number, plain, first)
  claim never fails
  claim are_at(cursors, variants, entry.number, plain, first + row.size)
  claim every cell in first..first + row.size {
    row[cell - first] == varied_tile(variants, entry, plain, cell)
  }

  // Plain tiles come in runs, so a set is looked up only where the tile changes.
  var last = row[0], set = variants.sets.number_of(last)
  for x in 0..row.size {
    invariant set == variants.sets.number_of(last)
    invariant are_at(cursors, variants, entry.number, plain, first + x)
    invariant every later in x..row.size { row[later] == plain[first + later] }
    invariant every cell in first..first + x {
      row[cell - first] == varied_tile(variants, entry, plain, cell)
    }

    if row[x] != last { (last, set) = (row[x], variants.sets.number_of(row[x])) }
    number = set else continue
    spec place = place_in_set(variants.sets, number, plain, first + x)
    row[x] = cursors[number].next_tile(
      variants.picked[number],
      proof_only(entry.number),
      proof_only(place),
      x,
      y,
    )
  }
}

inline fn Cursor.next_tile(
  edit self,
  picked: Picked,
  level: ProofOnly<Size>,
  place: ProofOnly<Size>,
  x: Coordinate,
  y: Coordinate,
) -> Tile fails Damaged {
  proved require @is_at(picked, level, place)
  claim never fails
  claim @is_at(picked, level, place + 1)
  claim if succeeds { result == picked_tile(picked, level, place, x, y) }

  if @done >= @picks.count { return @picks.guess.tile_at(picked.set, x, y) }
  if @gap > 0 {
    @gap -= 1
    return @picks.guess.tile_at(picked.set, x, y)
  }

  tile = @tile
  @done += 1
  @read_pick(picked, proof_only(place + 1))
  tile
}

inline fn Cursor.read_pick(edit self, picked: Picked, place: ProofOnly<Int>) fails Damaged {
  spec list = (old self).picks.list(picked.choices.size)
  spec last = nth_pick(picked.bits, list, old @done - 1)
  proved require has_picks(picked.bits, list, @picks.count)
  proved require last.end == @position and last.place + 1 == place
  claim never fails
  claim @has_read(picked, place) and @picks == old @picks and @done == old @done

  if @done >= @picks.count { return }
  var reader = reader_at(picked.bits, @position)
  @gap = read_gap(edit reader, @picks.gap_order)
  @tile = picked.choices[read_index(edit reader, picked.choices.size)]
  @position = reader.position
}
