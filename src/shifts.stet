// How many more cells each tile of two kinds would have of each shape, if the kinds were one. From
// that it finds the shapes' new leaders. A *member* is a tile's place among those of both kinds.
import ./codes { lowest_bit }
import ./groups { Tally }
import ./joining { Joining }
import ./mixes { cells_of }
import ./pattern { Kind, Shape, shape_count }
import ./standings { ByShape, Standings, are_shifts, leads }
import ./survey { TileId }

pub type Shifts {
  pub readonly tiles: List<TileId> = [],
  pub readonly rows: List<ByShape> = [],
  shifted: List<u64> = [],  // a bit for each of a row's shapes that may not be 0
}
  claim @shifted.size == @tiles.size <= @rows.size
  claim every member, row in @rows { is_zero_but_for(row, @shifted.get(member) else 0) }

spec fn is_zero_but_for(row: ByShape, shapes: u64) -> Bool {
  every shape, cells in row { cells == 0 or has_bit(shapes, shape) }
}

pub fn Shifts.new() -> Shifts { Shifts {} }

pub inline fn Shifts.start(edit self, first: [TileId], second: [TileId]) {
  claim @tiles == first + second and every row in @rows {
    every cells in row { cells == 0 }
  }

  for member, shapes in @shifted { clear_row(edit @rows[member], shapes) }

  @tiles.clear()
  @tiles.extend(first)
  @tiles.extend(second)
  @rows.grow_to(@tiles.size, [0; shape_count])
  @shifted.clear()
  @shifted.grow_by(@tiles.size, 0)
}

inline fn clear_row(edit row: ByShape, shapes: u64) {
  proved require is_zero_but_for(row, shapes)
  claim every cells in row { cells == 0 }

  var left = shapes
  while left != 0 {
    invariant is_zero_but_for(row, left)

    proof lowest_bit(left)
    row[left.trailing_zeros()] = 0
    left &= left - 1
  }
}

// Whether a tile is this member, and no other.
spec fn Shifts.has_at(self, tile: TileId, member: Int) -> Bool {
  every at, its_tile in @tiles { (its_tile == tile) == (at == member) }
}

// Whether the tiles that have cells are members, at their places from `first` on.
pub spec fn Shifts.has_all(self, tallies: [Tally], first: Int, place_of: [u16]) -> Bool {
  every tile, place in place_of {
    tile > 0xffff or cells_of(tallies, tile) == 0 or @has_at(u16(tile), first + place)
  }
}

// Moves a group's cells from one shape to another. Its kind's members begin at `first`.
pub inline fn Shifts.add(
  edit self,
  tallies: [Tally],
  first: Int,
  place_of: [u16],
  before: Shape,
  after: Shape,
) {
  proved require @has_all(tallies, first, place_of)
  claim @tiles == old @tiles and @has_moved(old self, tallies, before, after)

  for at, tally in tallies {
    invariant @tiles == old @tiles and @has_moved(old self, tallies[..at], before, after)

    @add_cells(first + place_of[tally.tile], tally.cells, before, after)
  }
}

pub spec fn Shifts.has_moved(
  self,
  was: Shifts,
  tallies: [Tally],
  before: Shape,
  after: Shape,
) -> Bool {
  @tiles.size == was.tiles.size and every member, tile in @tiles {
    every shape, more in @rows[member] {
      more == was.rows[member][shape] + shift(cells_of(tallies, tile), shape, before, after)
    }
  }
}

pub spec fn shift(cells: Int, shape: Int, before: Int, after: Int) -> Int {
  (if shape == after { cells } else { 0 }) - if shape == before { cells } else { 0 }
}

inline fn Shifts.add_cells(edit self, member: Int, cells: Size, before: Shape, after: Shape) {
  claim @tiles == old @tiles and every at in 0..@tiles.size {
    every shape, more in @rows[at] {
      more
        == (old @rows)[at][shape]
          + if at == member { shift(cells, shape, before, after) } else { 0 }
    }
  }

  edit row = @rows[member]
  row[before] -= cells
  row[after] += cells
  edit shapes = @shifted[member]
  shapes |= u64(1) << before
  shapes |= u64(1) << after
}

type Leaders = [Tally; shape_count]

spec fn Shifts.cells(self, counts: [ByShape], member: Int, shape: Int) -> Int {
  opaque

  if 0 <= member < @tiles.size and 0 <= shape < shape_count and @tiles[member] < counts.size {
    counts[@tiles[member]][shape] + @rows[member][shape]
  } else {
    0
  }
}

inline fn Shifts.tally(self, counts: [ByShape], member: Int, shape: Int) -> Tally {
  claim @tiles.get(member) == result.tile and result.cells == @cells(counts, member, shape)

  tile = @tiles[member]
  Tally { tile, cells: counts[tile][shape] + @rows[member][shape] }
}

spec fn Shifts.is_tally(self, counts: [ByShape], tally: Tally, shape: Int) -> Bool {
  any member in 0..@tiles.size {
    @tiles[member] == tally.tile and @cells(counts, member, shape) == tally.cells
  }
}

spec fn Shifts.yields(self, counts: [ByShape], member: Int, shape: Int, leader: Tally) -> Bool {
  cells = @cells(counts, member, shape)
  @tiles.get(member) is some(tile)
    and (cells < leader.cells or (cells == leader.cells and leader.tile <= tile))
}

// Whether each leader is a member's tally, and no worse than it was.
spec fn Shifts.improves(self, counts: [ByShape], leaders: Leaders, was: Leaders) -> Bool {
  every shape, leader in leaders {
    leader == was[shape] or (leader.beats(was[shape]) and @is_tally(counts, leader, shape))
  }
}

pub inline fn Shifts.find_leaders(
  self,
  standings: Standings,
  from: Kind,
  into: Kind,
  edit leaders: [Tally; shape_count],
) {
  spec joining = Joining { before: standings.view(), from, into }
  proved require joining.is_sound(),
    @tiles == standings.kinds[into].tiles + standings.kinds[from].tiles,
    are_shifts(@rows, @tiles, joining)
  claim every shape, leader in leaders { leads(leader, joining.after(), into, :shape(shape)) } by {
    @has_found(standings, from, into, shape, leader)
  }

  @compare_leaders(standings, from, into, edit leaders)
  changed = @challenge_shifted(standings.counts, edit leaders)
  @challenge_others(standings, from, into, changed, edit leaders)
}

spec fn Shifts.beats_leaders(
  self,
  standings: Standings,
  from: Kind,
  into: Kind,
  shape: Int,
  leader: Tally,
) -> Bool {
  (first, second) = (standings.member_leading(into, shape), standings.member_leading(from, shape))
  @is_tally(standings.counts, leader, shape)
    and @yields(standings.counts, first, shape, leader)
    and standings.kinds.get(into) is some(standing)
    and @yields(standings.counts, standing.tiles.size + second, shape, leader)
}

// Whether a leader has beaten every member that could be ahead of it.
spec fn Shifts.is_found(
  self,
  standings: Standings,
  from: Kind,
  into: Kind,
  shape: Int,
  leader: Tally,
) -> Bool {
  is_clear = leader.cells > max(standings.runner_up(from, shape), standings.runner_up(into, shape))
    or every shapes in @shifted { not has_bit(shapes, shape) }
  @beats_leaders(standings, from, into, shape, leader) and every member, shapes in @shifted {
    @yields(standings.counts, member, shape, leader) or (is_clear and not has_bit(shapes, shape))
  }
}

inline fn Shifts.compare_leaders(
  self,
  standings: Standings,
  from: Kind,
  into: Kind,
  edit leaders: Leaders,
) {
  claim every shape, leader in leaders { @beats_leaders(standings, from, into, shape, leader) }

  (lighter, heavier) = (standings.kinds[from], standings.kinds[into])
  for shape in 0..shape_count {
    first = @tally(standings.counts, standings.place_of[heavier.shapes[shape].leader.tile], shape)
    second = @tally(
      standings.counts,
      heavier.tiles.size + standings.place_of[lighter.shapes[shape].leader.tile],
      shape,
    )
    leaders[shape] = if second.beats(first) { second } else { first }
  }
}

// Returns a bit for each shape that has changed.
inline fn Shifts.challenge_shifted(self, counts: [ByShape], edit leaders: Leaders) -> u64 {
  claim @improves(counts, leaders, old leaders)
  claim every member, shapes in @shifted {
    every shape, leader in leaders {
      if has_bit(shapes, shape) {
        has_bit(result, shape) and @yields(counts, member, shape, leader)
      }
    }
  }

  var changed = u64(0)
  for member, shapes in @shifted {
    changed |= shapes
    @challenge_shapes(counts, member, shapes, edit leaders)
  }

  changed
}

inline fn Shifts.challenge_shapes(
  self,
  counts: [ByShape],
  member: Int,
  shapes: u64,
  edit leaders: Leaders,
) {
  claim @improves(counts, leaders, old leaders)
  claim every shape, leader in leaders {
    not has_bit(shapes, shape) or @yields(counts, member, shape, leader)
  }

  var left = shapes
  while left != 0 {
    invariant every shape, leader in leaders {
      not has_bit(shapes, shape) or has_bit(left, shape) or @yields(counts, member, shape, leader)
    }

    next = Int(left.trailing_zeros())
    tally = @tally(counts, member, next)
    if tally.beats(leaders[next]) { leaders[next] = tally }
    left &= left - 1
  }
}

// If a leader has lost cells, a tile that wasn't on the border may have overtaken it.
inline fn Shifts.challenge_others(
  self,
  standings: Standings,
  from: Kind,
  into: Kind,
  changed: u64,
  edit leaders: Leaders,
) {
  claim @improves(standings.counts, leaders, old leaders)
  claim every shape, leader in leaders {
    not has_bit(changed, shape) or @is_safe(standings, from, into, shape, leader)
  }

  (lighter, heavier) = (standings.kinds[from], standings.kinds[into])
  var left = changed
  while left != 0 {
    invariant every shape, leader in leaders {
      not has_bit(changed, shape)
        or has_bit(left, shape)
        or @is_safe(standings, from, into, shape, leader)
    }

    proof lowest_bit(left)
    next = Int(left.trailing_zeros())
    left &= left - 1
    if leaders[next].cells <= max(lighter.shapes[next].runner_up, heavier.shapes[next].runner_up) {
      @challenge_all(standings.counts, next, edit leaders[next])
    }
  }
}

spec fn Shifts.is_safe(
  self,
  standings: Standings,
  from: Kind,
  into: Kind,
  shape: Int,
  leader: Tally,
) -> Bool {
  leader.cells > max(standings.runner_up(from, shape), standings.runner_up(into, shape))
    or every member in 0..@tiles.size { @yields(standings.counts, member, shape, leader) }
}

inline fn Shifts.challenge_all(self, counts: [ByShape], shape: Int, edit leader: Tally) {
  claim leader == old leader or (leader.beats(old leader) and @is_tally(counts, leader, shape))
  claim every member in 0..@tiles.size { @yields(counts, member, shape, leader) }

  for member in 0..@tiles.size {
    tally = @tally(counts, member, shape)
    if tally.beats(leader) { leader = tally }
  }
}

proof fn Shifts.has_found(
  self,
  standings: Standings,
  from: Kind,
  into: Kind,
  shape: Int,
  leader: Tally,
) {
  spec joining = Joining { before: standings.view(), from, into }

  require joining.is_sound(),
    @tiles == standings.kinds[into].tiles + standings.kinds[from].tiles,
    are_shifts(@rows, @tiles, joining)
  require 0 <= shape < shape_count, @is_found(standings, from, into, shape, leader)

  claim leads(leader, joining.after(), into, :shape(shape))

  (before, after, counts) = (joining.before, joining.after(), standings.counts)
  standings.have_tiles(from)
  standings.have_tiles(into)
  prove every member, tile in @tiles {
    after.kinds.get(tile) == into
      and @cells(counts, member, shape) == after.votes(:shape(shape), tile)
      and (has_bit(@shifted[member], shape)
        or after.votes(:shape(shape), tile) == before.votes(:shape(shape), tile))
  }

  prove after.kinds.get(leader.tile) == into
    and leader.cells == after.votes(:shape(shape), leader.tile)
  winner = after.winner(into, :shape(shape))
  kind = before.kinds[winner]
  first = if kind == into { 0 } else { standings.kinds[into].tiles.size }
  member = first + standings.place_of[winner]
  prove @yields(counts, member, shape, leader) by {
    standings.have_leaders(kind)
    race = standings.kinds[kind].shapes[shape]
    leading = first + standings.member_leading(kind, shape)
    prove @tiles.get(leading) == race.leader.tile and @yields(counts, leading, shape, leader)
    prove before.beats(:shape(shape), race.leader.tile, winner)
  }
}
