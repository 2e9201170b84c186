// Works out what a merge would do to the rules, without changing the census. One trial is used
// again and again, for the sake of its lists.
import ./census { Census, no_leader }
import ./election { Election, is_interior }
import ./grouping { Merge }
import ./groups { Group, GroupId, Key, Tally, Vote }
import ./pattern { Kind, Shape, shape_by_mask, shape_count }
import ./prices { Cost }
import ./survey { TileId }

// Groups that would have one pattern. They're its *parts*.
pub data Pool {
  key: Key,
  hash: u64,
  vote: Vote = Vote { cells: 0, top: no_leader, hits: 0 },
  first: u32,
  shapes_tile: TileId = 0,
  shape: Shape,
  has_resident: Bool,  // whether a part has that pattern already
}

data Part { group: GroupId, next: u32 }
const no_part = u32.max_value()

pub type Trial {
  pub readonly election: Election,
  pub readonly moving: List<GroupId> = [],  // the two kinds' groups that would change patterns
  pub readonly pools: List<Pool> = [],      // all that could change a rule or an exception
  parts: List<Part> = [],
  chosen: List<GroupId> = [],
  slots: List<u32> = [],     // a hash table of places in `pools`, plus 1
  cells_by_tile: List<Int>,  // all 0 between votes
}

pub fn Trial.new(tile_count: Size) -> Trial {
  Trial { election: Election(), cells_by_tile: List.filled(tile_count, 0) }
}

pub inline fn Trial.each_part(self, pool: Pool, visit: fn(GroupId)) {
  var at = pool.first
  while at != no_part {
    visit(@parts[at].group)
    at = @parts[at].next
  }
}

pub spec fn Trial.is_of(self, merge: Merge, census: Census) -> Bool {
  max(merge.first, merge.second) < census.standings.kind_of.size
    and @election.is_between(
      census.standings.kind_of[merge.first],
      census.standings.kind_of[merge.second],
    )
}

// Puts a merge on trial, and returns a floor under what the merged kind would cost.
pub fn Trial.begin(edit self, census: Census, first: Kind, second: Kind) -> Cost {
  claim @election.is_between(first, second)

  @election.hold(census, first, second)
  @election.cost(census, @election.least_group_bits)
}

// Returns a higher floor, which adds the pools where a cell on the border misses its shape's tile.
pub simd fn Trial.least_cost(edit self, census: Census) -> Cost {
  (from, into) = (@election.from, @election.into)
  @chosen.clear()
  for id in @election.border {
    group = census.groups.all[id]
    mask = @election.merged_mask(group)
    is_hit = group.has_only(@election.leaders[shape_by_mask[mask]].tile)
    if not (is_hit | is_interior(group, mask)) { @chosen.push(id) }
  }

  @clear_pools(@chosen.size)
  for at in 0..@chosen.size {
    group = census.groups.all[@chosen[at]]
    @add_part(census, @chosen[at], group.merged_key(from, into), @election.merged_mask(group), true)
  }

  @find_residents(census, 0)
  var bits = @election.least_group_bits
  for at in 0..@pools.size {
    pool = copy @pools[at]
    if pool.has_resident {
      bits -= @election.least_bits(census, census.groups.all[@parts[pool.first].group])
    }

    // The lighter kind may have the same pattern too.
    if census.standings.kinds[from].shapes[pool.shape].leader.cells > 0 {
      key = Key { neighbors: pool.key.neighbors.replacing(into, from), kind: from }
      if census.groups.find(key, key.hash()) is some(id) {
        bits -= @election.least_bits(census, census.groups.all[id])
        @put_first(at, id)
      }
    }

    @take_vote(census, at)
    bits += census.prices.of_group(@pools[at].vote)
  }

  @election.cost(census, bits)
}

// Returns what the merged kind would cost, and finds the pools that would change in it.
pub simd fn Trial.weigh(edit self, census: Census) -> Cost {
  (from, into) = (@election.from, @election.into)

  // All of the lighter kind's groups move, and those of the other that see it.
  @moving.clear()
  for id in @election.border {
    if census.groups.all[id].kind == into { @moving.push(id) }
  }

  for shape in 0..shape_count {
    census.groups.select(
      census.shelves.at(from, shape),
      edit @moving,
      group => group.shape() == shape,
    )
  }

  // Where a shape has a new leader, a group that stays may gain hits or lose them.
  @chosen.clear()
  for shape, count in census.standings.kinds[into].shapes {
    (before, after) = (count.leader.tile, @election.leaders[shape].tile)
    if before == after { continue }
    census.groups.select(census.shelves.at(into, shape), edit @chosen, group => {
      census.groups.has_either(group, before, after)
        and group.shape() == shape
        and not group.neighbors.has(from)
    })
  }

  @clear_pools(@chosen.size + @moving.size)
  for at in 0..@chosen.size {
    group = census.groups.all[@chosen[at]]
    @add_part(census, @chosen[at], group.key(), group.mask, true)
  }

  for edit pool in @pools { pool.has_resident = true }
  @pool_moving(census, 0, 0)

  var bits = census.costs[into].shapes.sum(shape => shape.bits)
  for pool in @pools {
    bits += census.prices.of_group(pool.vote)
    @each_part(pool, id => {
      group = census.groups.all[id]
      if group.kind == into { bits -= census.prices.of_group(census.vote(group)) }
    })
  }

  @election.cost(census, bits)
}

// After `weigh`, adds the pools that would change in other kinds.
pub simd fn Trial.extend_to_neighbors(edit self, census: Census) {
  first_moving = @moving.size
  for other, border in census.borders.places[@election.from] {
    // A kind of one tile has no rules to change.
    if other == @election.into or census.standings.kinds[other].tiles.size == 1 { continue }
    census.groups.select(
      census.borders.all[border].groups,
      edit @moving,
      group => group.kind == other,
    )
  }

  @clear_slots(@moving.size - first_moving)
  @pool_moving(census, first_moving, @pools.size)
  @moving.truncate(first_moving)
}

// Pools the moving groups from `first_moving` on, and takes the votes from `first_pool` on.
simd fn Trial.pool_moving(edit self, census: Census, first_moving: Int, first_pool: Int) {
  (from, into) = (@election.from, @election.into)

  // Most groups are *quiet*: all of their cells have their shape's tile, before and after. One can
  // only matter by outvoting an exact rule, so it's left out unless its pattern may have one.
  @chosen.clear()
  for at in first_moving..@moving.size {
    id = @moving[at]
    group = census.groups.all[id]
    key = group.merged_key(from, into)
    var is_quiet = group.has_only(census.standings.shape_tiles[group.kind][group.shape()])
    var mask = group.mask
    if key.kind == into {
      mask = @election.merged_mask(group)
      is_quiet &= group.has_only(@election.leaders[shape_by_mask[mask]].tile)
    }

    if is_quiet { @chosen.push(id) } else { @add_part(census, id, key, mask, true) }
  }

  for at in 0..@chosen.size {
    group = census.groups.all[@chosen[at]]
    key = group.merged_key(from, into)
    may_have_rule = census.ruled.may_have_rule(key.hash())
    if may_have_rule | (@slots[@home(key.hash())] != 0) {
      mask = if key.kind == into { @election.merged_mask(group) } else { group.mask }
      @add_part(census, @chosen[at], key, mask, may_have_rule)
    }
  }

  @find_residents(census, first_pool)
  for at in first_pool..@pools.size { @take_vote(census, at) }
}

fn Trial.clear_pools(edit self, most_pools: Size) {
  @pools.clear()
  @parts.clear()
  @clear_slots(most_pools)
}

fn Trial.clear_slots(edit self, most_pools: Size) {
  @slots.clear()
  @slots.grow_by(4 * most_pools + 1, 0)
}

inline fn Trial.home(self, hash: u64) -> Int { Int(hash.mul_high(u64(@slots.size))) }

// Adds a group to its new pattern's pool. If there's none, it opens one, or does nothing.
inline fn Trial.add_part(
  edit self,
  census: Census,
  id: GroupId,
  key: Key,
  mask: u8,
  may_open: Bool,
) {
  hash = key.hash()
  var slot = @home(hash)
  while @slots[slot] != 0 {
    if @pools[@slots[slot] - 1].key == key { return @put_first(@slots[slot] - 1, id) }
    slot = if slot + 1 == @slots.size { 0 } else { slot + 1 }
  }

  if not may_open { return }
  census.groups.prefetch_slot(hash)
  @pools.push(Pool {
    key,
    hash,
    first: u32(@parts.size),
    shape: shape_by_mask[mask],
    has_resident: false,
  })

  @parts.push(Part { group: id, next: no_part })
  @slots[slot] = u32(@pools.size)
}

inline fn Trial.put_first(edit self, pool: Int, id: GroupId) {
  @parts.push(Part { group: id, next: @pools[pool].first })
  @pools[pool].first = u32(@parts.size - 1)
}

// Adds the groups that have the new pools' patterns already.
simd fn Trial.find_residents(edit self, census: Census, first_pool: Int) {
  for pool in @pools[first_pool..] { census.groups.prefetch_match(pool.hash) }
  for at in first_pool..@pools.size {
    if @pools[at].has_resident { continue }
    id = census.groups.find(@pools[at].key, @pools[at].hash) else continue
    census.groups.prefetch_tallies(census.groups.all[id])
    @put_first(at, id)
    @pools[at].has_resident = true
  }
}

inline fn Trial.take_vote(edit self, census: Census, at: Int) {
  edit pool = @pools[at]
  pool.shapes_tile = if pool.key.kind == @election.into {
    @election.leaders[pool.shape].tile
  } else {
    census.standings.shape_tiles[pool.key.kind][pool.shape]
  }

  // The first part is the likeliest to have many tiles, so only the others' are tallied apart.
  first = @parts[pool.first]
  group = census.groups.all[first.group]
  var vote = census.groups.vote(group, pool.shapes_tile)
  if first.next != no_part {
    add_votes(census, @parts, first, pool.shapes_tile, edit vote, edit @cells_by_tile)
  }

  pool.vote = vote
}

// Adds the parts that come after `first` to its vote.
inline fn add_votes(
  census: Census,
  parts: [Part],
  first: Part,
  shapes_tile: TileId,
  edit vote: Vote,
  edit cells_by_tile: [Int],
) {
  var at = first.next
  while at != no_part {
    census.groups.each_tally(census.groups.all[parts[at].group], tally => {
      cells_by_tile[tally.tile] += tally.cells
      vote.cells += tally.cells
      vote.hits += if tally.tile == shapes_tile { tally.cells } else { 0 }
      vote.challenge(Tally { tile: tally.tile, cells: cells_by_tile[tally.tile] })
    })

    at = parts[at].next
  }

  census.groups.each_tally(census.groups.all[first.group], tally => {
    vote.challenge(Tally { tile: tally.tile, cells: tally.cells + cells_by_tile[tally.tile] })
  })

  at = first.next
  while at != no_part {
    census.groups.each_tally(census.groups.all[parts[at].group], tally => {
      cells_by_tile[tally.tile] = 0
    })

    at = parts[at].next
  }
}
