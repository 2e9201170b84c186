// A *mix* has the tiles of a group that has several. It begins with how many tiles and cells it
// has. Its tallies follow, the top one first, in room for a power of 2. All mixes share one list.
import ./groups { Tally }
import ./survey { TileId }

pub inline fn tallies_at(mixes: [Tally], mix: Int) -> [Tally] {
  mixes[mix + 1..mix + 1 + mixes[mix].tile]
}

pub spec fn mix_tallies(mixes: [Tally], mix: Int) -> [Tally] {
  if 0 <= mix < mixes.size and mix + 1 + mixes[mix].tile <= mixes.size {
    mixes[mix + 1..mix + 1 + mixes[mix].tile]
  } else {
    []
  }
}

pub spec fn cells_of(tallies: [Tally], tile: Int) -> Int {
  tallies.sum(tally => if tally.tile == tile { Int(tally.cells) } else { 0 })
}

spec fn room_for(size: u16) -> Int {
  opaque

  claim result >= max(size, 2) and if size <= 2 { result == 2 }

  if size <= 2 { 2 } else { 1 << (Int(size) - 1).bit_width() }
}

proof fn room_grows(size: u16) {
  require 1 <= size < 0xffff
  claim room_for(size + 1)
    == if size > 1 and Int(size).is_power_of_two() { 2 * size } else { room_for(size) }
}

pub spec fn mix_end(mixes: [Tally], mix: Int) -> Int {
  mix + 1 + room_for(mixes.get(mix)?.tile else 0)
}

// Whether there are some, no tile is there twice, and the top one is first.
pub spec fn are_tallies(tallies: [Tally]) -> Bool {
  tallies.size > 0 and every at, tally in tallies {
    not tally.beats(tallies[0]) and every earlier in 0..at { tallies[earlier].tile != tally.tile }
  }
}

pub proof fn tallies_have_cells(tallies: [Tally]) {
  decreases tallies.size
  require every at, tally in tallies {
    every earlier in 0..at { tallies[earlier].tile != tally.tile }
  }

  claim every tally in tallies { cells_of(tallies, tally.tile) == tally.cells }
  claim every tile: Int {
    cells_of(tallies, tile) == 0 or any tally in tallies { tally.tile == tile }
  }

  if tallies.size > 0 { tallies_have_cells(tallies[..tallies.size - 1]) }
}

pub spec fn is_mix(mixes: [Tally], mix: Int) -> Bool {
  0 <= mix and mix_end(mixes, mix) <= mixes.size and are_tallies(mix_tallies(mixes, mix))
}

// Whether a mix has only grown in its own room, or has moved past all that was there before.
pub spec fn spares_others(mixes: [Tally], mix: Int, before: [Tally], old_mix: Int) -> Bool {
  mixes.size >= before.size
    and (mix >= before.size or (mix == old_mix and mix_end(mixes, mix) == mix_end(before, old_mix)))
    and every at, item in before {
      old_mix <= at < mix_end(before, old_mix) or mixes[at] == item
    }
}

// Returns its place.
pub fn add_mix(edit mixes: List<Tally>, tile: TileId, cells: Size) -> Int {
  claim result == old mixes.size and mixes[..result] == old mixes and is_mix(mixes, result)
  claim mix_tallies(mixes, result) == [Tally { tile, cells }] and mixes[result].cells == cells

  mixes.extend([Tally { tile: 1, cells }, Tally { tile, cells }, Tally { tile, cells: 0 }])
  mixes.size - 3
}

pub fn add_to_mix(edit mixes: List<Tally>, edit mix: Int, more: Tally) {
  spec before = mix_tallies(old mixes, old mix)
  proved require is_mix(mixes, mix)
  claim is_mix(mixes, mix) and spares_others(mixes, mix, old mixes, old mix)
  claim mixes[mix].cells == (old mixes)[old mix].cells + more.cells
  claim every tile: Int {
    cells_of(mix_tallies(mixes, mix), tile)
      == cells_of(before, tile) + if tile == more.tile { more.cells } else { 0 }
  }

  place = tallies_at(mixes, mix).find_where(tally => tally.tile == more.tile)
    else add_tile(edit mixes, edit mix, more.tile)
  spec with_tile = mix_tallies(mixes, mix)
  mixes[mix].cells += more.cells
  mixes[mix + 1 + place].cells += more.cells
  spec added = mix_tallies(mixes, mix)
  prove added == with_tile.with_item_at(place, mixes[mix + 1 + place])
  if mixes[mix + 1 + place].beats(mixes[mix + 1]) {
    mixes.swap(mix + 1, mix + 1 + place)
    prove mix_tallies(mixes, mix)
      == added.with_item_at(0, added[place]).with_item_at(place, added[0])
  }
}

// Gives a mix a last tally with no cells, and returns its place. A mix that's full is moved.
inline fn add_tile(edit mixes: List<Tally>, edit mix: Int, tile: TileId) -> Int {
  spec before = mix_tallies(old mixes, old mix)
  proved require is_mix(mixes, mix)
  claim 0 <= mix
    and mix_end(mixes, mix) <= mixes.size
    and spares_others(mixes, mix, old mixes, old mix)
  claim mixes[mix].cells == (old mixes)[old mix].cells
  claim result == before.size and mix_tallies(mixes, mix) == before + [Tally { tile, cells: 0 }]

  size = Int(mixes[mix].tile)
  if size > 1 and size.is_power_of_two() {
    moved = mixes.size
    mixes.grow_by(1 + 2 * size, Tally { tile, cells: 0 })
    mixes.copy_items(mix, moved, 1 + size)
    mix = moved
  }

  mixes[mix].tile += 1
  proof room_grows(u16(size))
  mixes[mix + 1 + size] = Tally { tile, cells: 0 }
  size
}

// Adds all of another mix's cells.
pub fn add_whole_mix(edit mixes: List<Tally>, edit mix: Int, giver: Int) {
  spec before = mix_tallies(old mixes, old mix)
  spec given = mix_tallies(old mixes, giver)
  proved require is_mix(mixes, mix), is_mix(mixes, giver)
  proved require mix_end(mixes, mix) <= giver or mix_end(mixes, giver) <= mix
  claim is_mix(mixes, mix) and spares_others(mixes, mix, old mixes, old mix)
  claim mixes[mix].cells == (old mixes)[old mix].cells + (old mixes)[giver].cells
  claim every tile: Int {
    cells_of(mix_tallies(mixes, mix), tile) == cells_of(before, tile) + cells_of(given, tile)
  }

  total = mixes[mix].cells + mixes[giver].cells
  for at in 0..Int(mixes[giver].tile) {
    invariant is_mix(mixes, mix) and spares_others(mixes, mix, old mixes, old mix)
    invariant every tile: Int {
      cells_of(mix_tallies(mixes, mix), tile)
        == cells_of(before, tile) + cells_of(given[..at], tile)
    }

    add_to_mix(edit mixes, edit mix, copy mixes[giver + 1 + at])
  }

  mixes[mix].cells = total
}
