// Finds the leader of each shape, if two kinds were one. Only the cells on the kinds' border can
// change their shapes, so it reads each of those once, and with that it also finds a floor under
// the merged kind's cost. One election is used again and again, for the sake of its lists.
//
// The floor rests on two facts. More cells never make a group cheaper, and a pool of groups that
// have different tiles never costs less than they did apart.
import ./census { Census, Share, is_listed, no_leader }
import ./groups { Group, GroupId, Groups, Key, Tally, Vote }
import ./joining { Joining, is_between, mask_joins }
import ./neighbors { Neighbors }
import ./pattern {
  Kind, Shape, joined_pattern, mask_of, outside, shape_by_mask, shape_count, shape_of, shapes_rise,
}
import ./prices { Cost }
import ./shifts { Shifts, shift }
import ./standings { Standings, are_leaders, are_shifts, leads }

const interior_shape = shape_count - 1

pub type Election {
  // The lighter kind joins the heavier. The fields below describe the kind that they'd make.
  pub readonly from: Kind = 0,
  pub readonly into: Kind = 0,
  pub readonly usual: Tally = no_leader,
  pub readonly runs: Int = 0,
  pub readonly leaders: [Tally; shape_count] = [no_leader; shape_count],
  pub readonly border: List<GroupId> = [],  // the groups of either kind that see the other
  pub readonly least_group_bits: Int = 0,   // this counts nothing for the border, but the interior
  pub readonly interior_vote: Vote = Vote { cells: 0, top: no_leader, hits: 0 },

  pub readonly shifts: Shifts,
  // by member, its cells whose neighbors would all be of the merged kind
  interiors: List<Int> = [],
}

pub fn Election.new() -> Election { Election { shifts: Shifts() } }

pub spec fn Election.is_between(self, first: Kind, second: Kind) -> Bool {
  (@from == first and @into == second) or (@from == second and @into == first)
}

pub spec fn Election.joining(self, census: Census) -> Joining {
  Joining { before: census.view(), from: @from, into: @into }
}

// Whether it has the border and the leaders that counting afresh would give.
pub spec fn Election.is_held(self, census: Census) -> Bool {
  @joining(census).is_sound()
    and @has_border(census)
    and @has_shifts(census)
    and are_leaders(@usual, @leaders, @joining(census))
}

pub spec fn Election.has_border(self, census: Census) -> Bool {
  is_whole_border(@border, census, @from, @into)
}

pub spec fn is_whole_border(ids: [GroupId], census: Census, from: Kind, into: Kind) -> Bool {
  opaque

  census.groups.are_all(ids, pattern => is_between(pattern, from, into))
}

pub spec fn Election.has_shifts(self, census: Census) -> Bool {
  @shifts.tiles == census.standings.members(@from, @into)
    and are_shifts(@shifts.rows, @shifts.tiles, @joining(census))
}

pub fn Election.cost(self, census: Census, group_bits: Int) -> Cost {
  listed = @leaders.count(leader => is_listed(leader, @usual))
  Cost { rule_bits: census.prices.of_shapes(listed) + group_bits, runs: @runs }
}

pub spec fn Election.shapes_tile(self, census: Census, kind: Kind, shape: Shape) -> Int {
  if kind == @into { @leaders[shape].tile } else { census.shapes_tile(kind, shape) }
}

// The mask of a group of either kind, once the two are one.
pub inline fn Election.merged_mask(self, group: Group) -> u8 { mask_after(group, @from, @into) }

inline fn mask_after(group: Group, from: Kind, into: Kind) -> u8 {
  claim if from != into
      and max(from, into) < outside
      and (group.kind == from or group.kind == into)
      and group.mask == mask_of(group.pattern()) {
    result == mask_of(joined_pattern(group.pattern(), from, into))
  } by {
    if from != into and max(from, into) < outside { mask_joins(group.pattern(), from, into) }
  }

  claim shape_by_mask[result] >= group.shape()

  more = group.neighbors.mask_of(if group.kind == from { into } else { from })
  proof shapes_rise(group.mask, more)
  group.mask | more
}

pub inline fn is_interior(group: Group, merged_mask: u8) -> Bool {
  (merged_mask == 0xff) & (not group.is_at_edge)
}

pub simd fn Election.hold(edit self, census: Census, first: Kind, second: Kind) {
  claim @is_between(first, second) and @is_held(census)

  is_lighter = census.costs[first].weight < census.costs[second].weight
  (@from, @into) = if is_lighter { (first, second) } else { (second, first) }
  list_border(census, @from, @into, edit @border)
  @usual = find_usual(census.standings, @from, @into)
  @runs = census.runs_together(first, second)

  var shares = [[Share {}; shape_count]; 2]
  shift_border(census, @from, @into, @border, edit @shifts, edit @interiors, edit shares)
  @shifts.find_leaders(census.standings, @from, @into, edit @leaders)
  @find_floor(census, shares)
}

inline fn list_border(census: Census, from: Kind, into: Kind, edit border: List<GroupId>) {
  claim Joining { before: census.view(), from, into }.is_sound()
  claim is_whole_border(border, census, from, into)

  proof census.has_border(from, into)
  border.clear()
  census.groups.select(
    census.borders.all[census.borders.find(from, into)].groups,
    edit border,
    _ => true,
  )
}

inline fn find_usual(standings: Standings, from: Kind, into: Kind) -> Tally {
  spec joining = Joining { before: standings.view(), from, into }
  proved require joining.is_sound()
  claim leads(result, joining.after(), into, :anywhere) by {
    standings.have_leaders(from)
    standings.have_leaders(into)
    joining.keeps_totals()
  }

  (lighter, heavier) = (standings.kinds[from].usual, standings.kinds[into].usual)
  if lighter.beats(heavier) { lighter } else { heavier }
}

// How many more cells of a shape some groups would give a tile.
spec fn shifted_by(
  groups: Groups,
  ids: [GroupId],
  from: Kind,
  into: Kind,
  tile: Int,
  shape: Int,
) -> Int {
  decreases ids.size

  id = ids.last() else return 0
  (before, after) = (groups.pattern(id), joined_pattern(groups.pattern(id), from, into))
  shifted_by(groups, ids[..ids.size - 1], from, into, tile, shape)
    + shift(groups.cells(id, tile), shape, shape_of(before), shape_of(after))
}

proof fn shifts_add_up(
  groups: Groups,
  ids: [GroupId],
  from: Kind,
  into: Kind,
  tile: Int,
  shape: Int,
) {
  decreases ids.size
  claim shifted_by(groups, ids, from, into, tile, shape)
    == ids.sum(id => if shape_of(joined_pattern(groups.pattern(id), from, into)) == shape {
      groups.cells(id, tile)
    } else {
      0
    })
      - ids.sum(id => if shape_of(groups.pattern(id)) == shape {
        groups.cells(id, tile)
      } else {
        0
      })

  if ids.size > 0 {
    shifts_add_up(groups, ids[..ids.size - 1], from, into, tile, shape)
  }
}

proof fn border_shifts_votes(
  census: Census,
  border: [GroupId],
  from: Kind,
  into: Kind,
  tile: Int,
  shape: Int,
) {
  spec joining = Joining { before: census.view(), from, into }

  require joining.is_sound(), is_whole_border(border, census, from, into)

  claim joining.after().votes(:shape(shape), tile)
    == joining.before.votes(:shape(shape), tile)
      + shifted_by(census.groups, border, from, into, tile, shape)

  unfold is_whole_border(border, census, from, into)
  (groups, view) = (census.groups, census.view())
  prove border.sum(id => if shape_of(groups.pattern(id)) == shape {
    groups.cells(id, tile)
  } else {
    0
  }) == joining.border_votes(view, shape, tile) by {
    groups.patterns_add_up(
      view,
      border,
      pattern => is_between(pattern, from, into),
      pattern => shape_of(pattern) == shape,
      tile,
    )
  }

  prove border.sum(id => if shape_of(joined_pattern(groups.pattern(id), from, into)) == shape {
    groups.cells(id, tile)
  } else {
    0
  }) == joining.border_votes(joining.after(), shape, tile) by {
    joining.joins_patterns()
    groups.patterns_add_up(
      view,
      border,
      pattern => is_between(pattern, from, into),
      pattern => shape_of(joined_pattern(pattern, from, into)) == shape,
      tile,
    )
  }

  shifts_add_up(groups, border, from, into, tile, shape)
  joining.shifts_votes(shape, tile)
}

inline fn shift_border(
  census: Census,
  from: Kind,
  into: Kind,
  border: [GroupId],
  edit shifts: Shifts,
  edit interiors: List<Int>,
  edit shares: [[Share; shape_count]; 2],
) {
  spec joining = Joining { before: census.view(), from, into }
  proved require joining.is_sound(), is_whole_border(border, census, from, into)
  claim shifts.tiles == census.standings.members(from, into)
    and are_shifts(shifts.rows, shifts.tiles, joining)

  standings = census.standings
  shifts.start(standings.kinds[into].tiles, standings.kinds[from].tiles)
  interiors.clear()
  interiors.grow_by(shifts.tiles.size, 0)
  first_of_from = standings.kinds[into].tiles.size
  shape_tiles = [standings.shape_tiles[into], standings.shape_tiles[from]]
  for at, id in border {
    invariant shifts.tiles == standings.members(from, into) and every member, tile in shifts.tiles {
      every shape, more in shifts.rows[member] {
        more == shifted_by(census.groups, border[..at], from, into, tile, shape)
      }
    }

    group = census.groups.all[id]
    side = Int(group.kind == from)
    (first, mask) = (side * first_of_from, mask_after(group, from, into))
    (before, after) = (group.shape(), shape_by_mask[mask])
    proof has_members(census, border, from, into, id, shifts)
    prove before == shape_of(group.pattern())
      and after == shape_of(joined_pattern(group.pattern(), from, into))
    census.groups.with_tallies(
      group,
      tallies => shifts.add(tallies, first, standings.place_of, before, after),
    )
    if is_interior(group, mask) { add_interior(census, group, first, edit interiors) }

    (bits, orphan_bits) = census.price_both_ways(group, shape_tiles[side][before])
    shares[side][before].bits += bits
    shares[side][before].orphan_bits += orphan_bits
  }

  prove every member, tile in shifts.tiles {
    every shape, more in shifts.rows[member] {
      joining.after().votes(:shape(shape), tile) == joining.before.votes(:shape(shape), tile) + more
    }
  } by {
    border_shifts_votes(census, border, from, into, tile, shape)
  }
}

// The tiles of a group on the border are members of its kind.
proof fn has_members(
  census: Census,
  border: [GroupId],
  from: Kind,
  into: Kind,
  id: GroupId,
  shifts: Shifts,
) {
  spec standings = census.standings

  require Joining { before: census.view(), from, into }.is_sound(),
    is_whole_border(border, census, from, into),
    border.has(id)
  require shifts.tiles == standings.members(from, into)

  claim census.groups.has(id)
    and max(from, into) < outside
    and census.groups.all[id].mask == mask_of(census.groups.pattern(id))
  claim census.groups.all[id].kind == from or census.groups.all[id].kind == into
  claim shifts.has_all(
    census.groups.tallies_of(census.groups.all[id]),
    if census.groups.all[id].kind == from { standings.kinds[into].tiles.size } else { 0 },
    standings.place_of,
  )

  unfold is_whole_border(border, census, from, into)
  prove border.count_of(id) > 0
  census.groups.have_votes(census.view(), id)
  standings.have_tiles(from)
  standings.have_tiles(into)
}

inline fn add_interior(census: Census, group: Group, first_member: Int, edit interiors: [Int]) {
  census.groups.with_tallies(group, tallies => {
    for tally in tallies {
      interiors[first_member + census.standings.place_of[tally.tile]] += tally.cells
    }
  })
}

inline fn Election.find_floor(edit self, census: Census, shares: [[Share; shape_count]; 2]) {
  claim identical(self, Election {
    ..old self,
    least_group_bits: @least_group_bits,
    interior_vote: @interior_vote,
    interiors: @interiors,
  })

  var bits = @price_interior(census)
  for side, kind in [@into, @from] {
    for shape, count in census.costs[kind].shapes {
      bits += if census.standings.shape_tiles[kind][shape] == @leaders[shape].tile {
        count.bits - shares[side][shape].bits
      } else {
        hits = census.cells_with(kind, @leaders[shape].tile, shape)
        count.orphan_bits - shares[side][shape].orphan_bits - census.prices.of_exceptions(hits)
      }
    }
  }

  @least_group_bits = bits
}

// Pools the kinds' interiors with the border's, and returns how much that adds to the floor.
inline fn Election.price_interior(edit self, census: Census) -> Int {
  var bits = 0
  for (kind, first_member) in [(@into, 0), (@from, census.standings.kinds[@into].tiles.size)] {
    if census.standings.kinds[kind].shapes[interior_shape].leader.cells == 0 { continue }
    key = Key { neighbors: Neighbors.all(kind), kind }
    group = census.groups.all[census.groups.find(key, key.hash()) else continue]
    bits -= @least_bits(census, group)
    add_interior(census, group, first_member, edit @interiors)
  }

  var vote = Vote { cells: 0, top: no_leader, hits: 0 }
  for member, tile in @shifts.tiles {
    vote.add(Tally { tile, cells: @interiors[member] }, @leaders[interior_shape].tile)
  }

  @interior_vote = vote
  bits + census.prices.of_group(vote)
}

// What the floor counts for a group that's not on the border. If its shape has a new leader, each
// cell of that tile can save at most an exception.
pub inline fn Election.least_bits(self, census: Census, group: Group) -> Int {
  leader = @leaders[group.shape()].tile
  vote = census.groups.vote(group, leader)
  if leader == census.standings.shape_tiles[group.kind][group.shape()] {
    census.prices.of_group(vote)
  } else {
    census.prices.of_orphan(vote) - census.prices.of_exceptions(vote.hits)
  }
}
