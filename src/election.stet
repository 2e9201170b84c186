// Finds the leader of each shape, if two kinds were one. Only the cells on the kinds' border can
// change their shapes, so it reads each of those once, and with that it also finds a floor under
// the merged kind's cost. One election is used again and again, for the sake of its lists.
//
// The floor rests on two facts. More cells never make a group cheaper, and a pool of groups that
// have different tiles never costs less than they did apart.
import ./census { Census, Share, is_listed, no_leader }
import ./groups { Group, GroupId, Key, Tally, Vote }
import ./neighbors { Neighbors }
import ./pattern { Kind, shape_by_mask, shape_count }
import ./prices { Cost }
import ./standings { ByShape }
import ./survey { TileId }

const interior_shape = shape_count - 1

pub type Election {
  // The lighter kind joins the heavier. The fields below describe the kind that they'd make.
  pub readonly from: Kind = 0,
  pub readonly into: Kind = 0,
  pub readonly usual: Tally = no_leader,
  pub readonly runs: Int = 0,
  pub readonly leaders: [Tally; shape_count] = [no_leader; shape_count],
  pub readonly border: List<GroupId> = [],  // the groups of either kind that see the other
  pub readonly least_group_bits: Int = 0,   // this counts nothing for the border, but the interior
  pub readonly interior_vote: Vote = Vote { cells: 0, top: no_leader, hits: 0 },

  // By *member*, which is a tile's place among those of `into` and then those of `from`.
  tiles: List<TileId> = [],
  // how many more cells it would have of each shape
  pub readonly shifts: List<ByShape> = [],
  shifted: List<u64> = [],    // a bit for each of those that may not be 0
  interiors: List<Int> = [],  // its cells whose neighbors would all be of the merged kind
}

pub fn Election.new() -> Election { Election {} }

pub spec fn Election.is_between(self, first: Kind, second: Kind) -> Bool {
  (@from == first and @into == second) or (@from == second and @into == first)
}

pub fn Election.cost(self, census: Census, group_bits: Int) -> Cost {
  listed = @leaders.count(leader => is_listed(leader, @usual))
  Cost { rule_bits: census.prices.of_shapes(listed) + group_bits, runs: @runs }
}

// The mask of a group of either kind, once the two are one.
pub inline fn Election.merged_mask(self, group: Group) -> u8 {
  group.mask | group.neighbors.mask_of(@from ^ @into ^ group.kind)
}

pub inline fn is_interior(group: Group, merged_mask: u8) -> Bool {
  (merged_mask == 0xff) & (not group.is_at_edge)
}

pub simd fn Election.hold(edit self, census: Census, first: Kind, second: Kind) {
  claim @is_between(first, second)

  is_lighter = census.costs[first].weight < census.costs[second].weight
  (@from, @into) = if is_lighter { (first, second) } else { (second, first) }
  @border.clear()
  census.groups.select(
    census.borders.all[census.borders.find(first, second)].groups,
    edit @border,
    _ => true,
  )

  (from, into) = (census.standings.kinds[@from], census.standings.kinds[@into])
  @usual = if from.usual.beats(into.usual) { from.usual } else { into.usual }
  @runs = census.runs_together(first, second)
  @list_members(into.tiles, from.tiles)

  var shares = [[Share {}; shape_count]; 2]
  @shift_border(census, edit shares)
  @find_leaders(census)

  var bits = @price_interior(census)
  for side, kind in [@into, @from] {
    for shape, count in census.costs[kind].shapes {
      bits += if census.standings.shape_tiles[kind][shape] == @leaders[shape].tile {
        count.bits - shares[side][shape].bits
      } else {
        hits = census.cells_with(kind, @leaders[shape].tile, shape)
        count.orphan_bits - shares[side][shape].orphan_bits - census.prices.of_exceptions(hits)
      }
    }
  }

  @least_group_bits = bits
}

inline fn Election.list_members(edit self, first: [TileId], second: [TileId]) {
  for member, edit shapes in @shifted {
    while shapes != 0 {
      @shifts[member][shapes.trailing_zeros()] = 0
      shapes &= shapes - 1
    }
  }

  @tiles.clear()
  @tiles.extend(first)
  @tiles.extend(second)
  @shifts.grow_to(@tiles.size, [0; shape_count])
  @shifted.clear()
  @shifted.grow_by(@tiles.size, 0)
  @interiors.clear()
  @interiors.grow_by(@tiles.size, 0)
}

inline fn Election.shift_border(edit self, census: Census, edit shares: [[Share; shape_count]; 2]) {
  first_of_from = census.standings.kinds[@into].tiles.size
  shape_tiles = [census.standings.shape_tiles[@into], census.standings.shape_tiles[@from]]
  for id in @border {
    group = census.groups.all[id]
    side = Int(group.kind == @from)
    mask = @merged_mask(group)
    (before, after) = (Int(group.shape()), Int(shape_by_mask[mask]))
    inside = Int(is_interior(group, mask))
    census.groups.each_tally(group, tally => {
      member = side * first_of_from + census.standings.place_of[tally.tile]
      edit shifts = @shifts[member]
      shifts[before] -= tally.cells
      shifts[after] += tally.cells
      @interiors[member] += inside * tally.cells
      @shifted[member] |= (u64(1) << before) | (u64(1) << after)
    })

    (bits, orphan_bits) = census.price_both_ways(group, shape_tiles[side][before])
    shares[side][before].bits += bits
    shares[side][before].orphan_bits += orphan_bits
  }
}

inline fn Election.find_leaders(edit self, census: Census) {
  (from, into) = (census.standings.kinds[@from], census.standings.kinds[@into])
  for shape in 0..shape_count {
    var first = into.shapes[shape].leader, second = from.shapes[shape].leader
    first.cells += @shifts[census.standings.place_of[first.tile]][shape]
    second.cells += @shifts[into.tiles.size + census.standings.place_of[second.tile]][shape]
    @leaders[shape] = if second.beats(first) { second } else { first }
  }

  var changed = u64(0)
  for member in 0..@shifted.size {
    var left = @shifted[member]
    changed |= left
    while left != 0 {
      @challenge(census, member, left.trailing_zeros())
      left &= left - 1
    }
  }

  // If a leader has lost cells, a tile that wasn't on the border may have overtaken it.
  while changed != 0 {
    shape = changed.trailing_zeros()
    changed &= changed - 1
    if @leaders[shape].cells <= max(from.shapes[shape].runner_up, into.shapes[shape].runner_up) {
      for member in 0..@tiles.size { @challenge(census, member, shape) }
    }
  }
}

inline fn Election.challenge(edit self, census: Census, member: Int, shape: Int) {
  tile = @tiles[member]
  tally = Tally { tile, cells: census.standings.counts[tile][shape] + @shifts[member][shape] }
  if tally.beats(@leaders[shape]) { @leaders[shape] = tally }
}

// Pools the kinds' interiors with the border's, and returns how much that adds to the floor.
inline fn Election.price_interior(edit self, census: Census) -> Int {
  var bits = 0
  for (kind, first_member) in [(@into, 0), (@from, census.standings.kinds[@into].tiles.size)] {
    if census.standings.kinds[kind].shapes[interior_shape].leader.cells == 0 { continue }
    key = Key { neighbors: Neighbors.all(kind), kind }
    group = census.groups.all[census.groups.find(key, key.hash()) else continue]
    bits -= @least_bits(census, group)
    census.groups.each_tally(group, tally => {
      member = first_member + census.standings.place_of[tally.tile]
      @interiors[member] += tally.cells
    })
  }

  var vote = Vote { cells: 0, top: no_leader, hits: 0 }
  for member, tile in @tiles {
    vote.add(Tally { tile, cells: @interiors[member] }, @leaders[interior_shape].tile)
  }

  @interior_vote = vote
  bits + census.prices.of_group(vote)
}

// What the floor counts for a group that's not on the border. If its shape has a new leader, each
// cell of that tile can save at most an exception.
pub inline fn Election.least_bits(self, census: Census, group: Group) -> Int {
  leader = @leaders[group.shape()].tile
  vote = census.groups.vote(group, leader)
  if leader == census.standings.shape_tiles[group.kind][group.shape()] {
    census.prices.of_group(vote)
  } else {
    census.prices.of_orphan(vote) - census.prices.of_exceptions(vote.hits)
  }
}
