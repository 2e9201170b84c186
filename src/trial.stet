// Works out what a merge would do to the rules, without changing the census. One trial is used
// again and again, for the sake of its lists.
import ./census { Census, no_leader }
import ./election { Election, is_interior }
import ./grouping { Merge }
import ./groups { Group, GroupId, Key, Tally, Vote }
import ./pattern { Kind, Shape, shape_by_mask, shape_count }
import ./pools { Pools, Slate }
import ./prices { Cost }
import ./survey { TileId }

// A pool's vote, and the tile of its shape.
pub data Verdict { vote: Vote, shapes_tile: TileId }

pub type Trial {
  pub readonly election: Election,
  pub readonly moving: List<GroupId> = [],    // the two kinds' groups that would change patterns
  pub readonly pools: Pools,                  // all that could change a rule or an exception
  pub readonly verdicts: List<Verdict> = [],  // by pool
  neighbors: List<GroupId> = [],              // the other kinds' groups that would change patterns
  chosen: List<GroupId> = [],
  slate: Slate,
}

pub fn Trial.new(tile_count: Size) -> Trial {
  Trial { election: Election(), pools: Pools(), slate: Slate(tile_count) }
}

pub spec fn Trial.is_of(self, merge: Merge, census: Census) -> Bool {
  max(merge.first, merge.second) < census.standings.kind_of.size
    and @election.is_between(
      census.standings.kind_of[merge.first],
      census.standings.kind_of[merge.second],
    )
}

// Puts a merge on trial, and returns a floor under what the merged kind would cost.
pub fn Trial.begin(edit self, census: Census, first: Kind, second: Kind) -> Cost {
  claim @election.is_between(first, second)

  @election.hold(census, first, second)
  @election.cost(census, @election.least_group_bits)
}

// Returns a higher floor, which adds the pools where a cell on the border misses its shape's tile.
pub simd fn Trial.least_cost(edit self, census: Census) -> Cost {
  (from, into) = (@election.from, @election.into)
  @chosen.clear()
  for id in @election.border {
    group = census.groups.all[id]
    mask = @election.merged_mask(group)
    is_hit = group.has_only(@election.leaders[shape_by_mask[mask]].tile)
    if not (is_hit | is_interior(group, mask)) { @chosen.push(id) }
  }

  @pools.clear(@chosen.size)
  for id in @chosen {
    group = census.groups.all[id]
    @pools.add(
      census.groups,
      id,
      group.merged_key(from, into),
      shape_by_mask[@election.merged_mask(group)],
      true,
    )
  }

  first_resident = @pools.parts.size
  @pools.add_residents(census.groups, 0)
  for at in 0..@pools.all.size {
    // The lighter kind may have the same pattern too.
    pool = copy @pools.all[at]
    if census.standings.kinds[from].shapes[pool.shape].leader.cells == 0 { continue }
    key = Key { neighbors: pool.key.neighbors.replacing(into, from), kind: from }
    if census.groups.find(key, key.hash()) is some(id) { @pools.put(u32(at), id) }
  }

  @verdicts.clear()
  take_votes(census, @election, @pools, edit @verdicts, edit @slate)
  counted = @pools.parts[first_resident..].sum(
    part => @election.least_bits(census, census.groups.all[part.group])
  )
  @election.cost(
    census,
    @election.least_group_bits
      - counted
      + @verdicts.sum(verdict => census.prices.of_group(verdict.vote)),
  )
}

// Returns what the merged kind would cost, and finds the pools that would change in it.
pub simd fn Trial.weigh(edit self, census: Census) -> Cost {
  (from, into) = (@election.from, @election.into)

  // All of the lighter kind's groups move, and those of the other that see it.
  @moving.clear()
  for id in @election.border {
    if census.groups.all[id].kind == into { @moving.push(id) }
  }

  for shape in 0..shape_count {
    census.groups.select(
      census.shelves.at(from, shape),
      edit @moving,
      group => group.shape() == shape,
    )
  }

  // Where a shape has a new leader, a group that stays may gain hits or lose them.
  @chosen.clear()
  for shape, count in census.standings.kinds[into].shapes {
    (before, after) = (count.leader.tile, @election.leaders[shape].tile)
    if before == after { continue }
    census.groups.select(census.shelves.at(into, shape), edit @chosen, group => {
      census.groups.has_either(group, before, after)
        and group.shape() == shape
        and not group.neighbors.has(from)
    })
  }

  @pools.clear(@chosen.size + @moving.size)
  for id in @chosen {
    group = census.groups.all[id]
    @pools.add(census.groups, id, group.key(), group.shape(), true)
  }

  pool_moving(census, @election, @moving, edit @chosen, edit @pools)
  @verdicts.clear()
  take_votes(census, @election, @pools, edit @verdicts, edit @slate)

  var bits = census.costs[into].shapes.sum(shape => shape.bits)
  for verdict in @verdicts { bits += census.prices.of_group(verdict.vote) }
  for part in @pools.parts {
    group = census.groups.all[part.group]
    if group.kind == into { bits -= census.prices.of_group(census.vote(group)) }
  }

  @election.cost(census, bits)
}

// After `weigh`, adds the pools that would change in other kinds.
pub simd fn Trial.extend_to_neighbors(edit self, census: Census) {
  @neighbors.clear()
  for other, border in census.borders.places[@election.from] {
    // A kind of one tile has no rules to change.
    if other == @election.into or census.standings.kinds[other].tiles.size == 1 { continue }
    census.groups.select(
      census.borders.all[border].groups,
      edit @neighbors,
      group => group.kind == other,
    )
  }

  @pools.make_room(@neighbors.size)
  pool_moving(census, @election, @neighbors, edit @chosen, edit @pools)
  take_votes(census, @election, @pools, edit @verdicts, edit @slate)
}

simd fn pool_moving(
  census: Census,
  election: Election,
  moving: [GroupId],
  edit quiet: List<GroupId>,
  edit pools: Pools,
) {
  (from, into, first_pool) = (election.from, election.into, pools.all.size)

  // Most groups are *quiet*: all of their cells have their shape's tile, before and after. One can
  // only matter by outvoting an exact rule, so it's left out unless its pattern may have one.
  quiet.clear()
  for id in moving {
    group = census.groups.all[id]
    key = group.merged_key(from, into)
    var is_quiet = group.has_only(census.standings.shape_tiles[group.kind][group.shape()])
    var shape = group.shape()
    if key.kind == into {
      shape = shape_by_mask[election.merged_mask(group)]
      is_quiet &= group.has_only(election.leaders[shape].tile)
    }

    if is_quiet { quiet.push(id) } else { pools.add(census.groups, id, key, shape, true) }
  }

  for id in quiet {
    group = census.groups.all[id]
    key = group.merged_key(from, into)
    may_have_rule = census.ruled.may_have_rule(key.hash())
    if may_have_rule | pools.may_have(key) {
      mask = if key.kind == into { election.merged_mask(group) } else { group.mask }
      pools.add(census.groups, id, key, shape_by_mask[mask], may_have_rule)
    }
  }

  pools.add_residents(census.groups, first_pool)
}

// Adds the verdicts of the pools that have none yet.
simd fn take_votes(
  census: Census,
  election: Election,
  pools: Pools,
  edit verdicts: List<Verdict>,
  edit slate: Slate,
) {
  for at in verdicts.size..pools.all.size {
    pool = pools.all[at]
    shapes_tile = if pool.key.kind == election.into {
      election.leaders[pool.shape].tile
    } else {
      census.standings.shape_tiles[pool.key.kind][pool.shape]
    }

    verdicts.push(Verdict {
      vote: pools.vote(census.groups, at, shapes_tile, edit slate),
      shapes_tile,
    })
  }
}
