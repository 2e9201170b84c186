// Finds the leader of each shape, if two kinds were one. Only the cells on the kinds' border can
// change their shapes, so it reads each of those once, and with that it also finds a floor under
// the merged kind's cost. One election is used again and again, for the sake of its lists.
//
// The floor rests on two facts. More cells never make a group cheaper, and a pool of groups that
// have different tiles never costs less than they did apart.
import ./census { Census, Share, is_listed, no_leader }
import ./groups { Group, GroupId, Key, Tally, Vote }
import ./neighbors { Neighbors }
import ./pattern { Kind, shape_by_mask, shape_count }
import ./prices { Cost }
import ./shifts { Shifts }
import ./standings { ByShape }
import ./survey { TileId }

const interior_shape = shape_count - 1

pub type Election {
  // The lighter kind joins the heavier. The fields below describe the kind that they'd make.
  pub readonly from: Kind = 0,
  pub readonly into: Kind = 0,
  pub readonly usual: Tally = no_leader,
  pub readonly runs: Int = 0,
  pub readonly leaders: [Tally; shape_count] = [no_leader; shape_count],
  pub readonly border: List<GroupId> = [],  // the groups of either kind that see the other
  pub readonly least_group_bits: Int = 0,   // this counts nothing for the border, but the interior
  pub readonly interior_vote: Vote = Vote { cells: 0, top: no_leader, hits: 0 },

  pub readonly shifts: Shifts,
  // by member, its cells whose neighbors would all be of the merged kind
  interiors: List<Int> = [],
}

pub fn Election.new() -> Election { Election { shifts: Shifts() } }

pub spec fn Election.is_between(self, first: Kind, second: Kind) -> Bool {
  (@from == first and @into == second) or (@from == second and @into == first)
}

pub fn Election.cost(self, census: Census, group_bits: Int) -> Cost {
  listed = @leaders.count(leader => is_listed(leader, @usual))
  Cost { rule_bits: census.prices.of_shapes(listed) + group_bits, runs: @runs }
}

// The mask of a group of either kind, once the two are one.
pub inline fn Election.merged_mask(self, group: Group) -> u8 {
  group.mask | group.neighbors.mask_of(@from ^ @into ^ group.kind)
}

pub inline fn is_interior(group: Group, merged_mask: u8) -> Bool {
  (merged_mask == 0xff) & (not group.is_at_edge)
}

pub simd fn Election.hold(edit self, census: Census, first: Kind, second: Kind) {
  claim @is_between(first, second)

  is_lighter = census.costs[first].weight < census.costs[second].weight
  (@from, @into) = if is_lighter { (first, second) } else { (second, first) }
  @border.clear()
  census.groups.select(
    census.borders.all[census.borders.find(first, second)].groups,
    edit @border,
    _ => true,
  )

  (from, into) = (census.standings.kinds[@from], census.standings.kinds[@into])
  @usual = if from.usual.beats(into.usual) { from.usual } else { into.usual }
  @runs = census.runs_together(first, second)
  @shifts.start(into.tiles, from.tiles)
  @interiors.clear()
  @interiors.grow_by(@shifts.tiles.size, 0)

  var shares = [[Share {}; shape_count]; 2]
  @shift_border(census, edit shares)
  @shifts.find_leaders(census.standings, @from, @into, edit @leaders)

  var bits = @price_interior(census)
  for side, kind in [@into, @from] {
    for shape, count in census.costs[kind].shapes {
      bits += if census.standings.shape_tiles[kind][shape] == @leaders[shape].tile {
        count.bits - shares[side][shape].bits
      } else {
        hits = census.cells_with(kind, @leaders[shape].tile, shape)
        count.orphan_bits - shares[side][shape].orphan_bits - census.prices.of_exceptions(hits)
      }
    }
  }

  @least_group_bits = bits
}

inline fn Election.shift_border(edit self, census: Census, edit shares: [[Share; shape_count]; 2]) {
  first_of_from = census.standings.kinds[@into].tiles.size
  shape_tiles = [census.standings.shape_tiles[@into], census.standings.shape_tiles[@from]]
  for id in @border {
    group = census.groups.all[id]
    side = Int(group.kind == @from)
    mask = @merged_mask(group)
    (before, after) = (group.shape(), shape_by_mask[mask])
    inside = Int(is_interior(group, mask))
    census.groups.with_tallies(group, tallies => {
      @shifts.add(tallies, side * first_of_from, census.standings.place_of, before, after)
      for tally in tallies {
        @interiors[side * first_of_from + census.standings.place_of[tally.tile]] += inside
          * tally.cells
      }
    })

    (bits, orphan_bits) = census.price_both_ways(group, shape_tiles[side][before])
    shares[side][before].bits += bits
    shares[side][before].orphan_bits += orphan_bits
  }
}

// Pools the kinds' interiors with the border's, and returns how much that adds to the floor.
inline fn Election.price_interior(edit self, census: Census) -> Int {
  var bits = 0
  for (kind, first_member) in [(@into, 0), (@from, census.standings.kinds[@into].tiles.size)] {
    if census.standings.kinds[kind].shapes[interior_shape].leader.cells == 0 { continue }
    key = Key { neighbors: Neighbors.all(kind), kind }
    group = census.groups.all[census.groups.find(key, key.hash()) else continue]
    bits -= @least_bits(census, group)
    census.groups.each_tally(group, tally => {
      member = first_member + census.standings.place_of[tally.tile]
      @interiors[member] += tally.cells
    })
  }

  var vote = Vote { cells: 0, top: no_leader, hits: 0 }
  for member, tile in @shifts.tiles {
    vote.add(Tally { tile, cells: @interiors[member] }, @leaders[interior_shape].tile)
  }

  @interior_vote = vote
  bits + census.prices.of_group(vote)
}

// What the floor counts for a group that's not on the border. If its shape has a new leader, each
// cell of that tile can save at most an exception.
pub inline fn Election.least_bits(self, census: Census, group: Group) -> Int {
  leader = @leaders[group.shape()].tile
  vote = census.groups.vote(group, leader)
  if leader == census.standings.shape_tiles[group.kind][group.shape()] {
    census.prices.of_group(vote)
  } else {
    census.prices.of_orphan(vote) - census.prices.of_exceptions(vote.hits)
  }
}
