// Works out what a merge would do to the census, without changing it. One trial is used again and
// again, for the sake of its lists.
import ./census { Census, is_listed, no_leader }
import ./groups { Group, GroupId, Key, Tally, Vote }
import ./neighbors { Neighbors }
import ./pattern { Kind, Shape, shape_by_mask, shape_count }
import ./prices { Cost }
import ./survey { TileId }

// The groups that would have one pattern. They're its *parts*.
pub data Pool {
  key: Key,
  hash: u64,
  vote: Vote = Vote { cells: 0, top: no_leader, hits: 0 },
  first: u32,
  shapes_tile: TileId = 0,
  mask: u8,
  was_there: Bool,  // whether its first part has that pattern already
}

pub inline fn Pool.shape(self) -> Shape { shape_by_mask[@mask] }

data Part { group: GroupId, next: u32 }
const no_part = u32.max_value()

// How far ahead of its loop a group or a slot is fetched.
const lookahead = 24

pub type Trial {
  // The lighter kind joins the heavier. The fields below describe the kind that they'd make.
  pub readonly from: Kind = 0,
  pub readonly into: Kind = 0,
  pub readonly usual: Tally = no_leader,
  pub readonly runs: Int = 0,
  pub readonly leaders: [Tally; shape_count] = [no_leader; shape_count],

  // Cells by shape and then by tile, as in a KindCount, but only for the shapes in `recounted`.
  counts: List<Int> = [],
  recounted: u64 = 0,

  pub readonly border: List<GroupId> = [],  // the groups of either kind that see the other
  pub readonly pools: List<Pool> = [],
  parts: List<Part> = [],
  moving: List<GroupId> = [],
  slots: List<u32> = [],     // a hash table of places in `pools`, plus 1
  cells_by_tile: List<Int>,  // all 0 between votes
}

pub fn Trial.new(tile_count: Size) -> Trial { Trial { cells_by_tile: List.filled(tile_count, 0) } }

pub inline fn Trial.first_part(self, pool: Pool) -> GroupId { @parts[pool.first].group }

pub inline fn Trial.is_alone(self, pool: Pool) -> Bool { @parts[pool.first].next == no_part }

pub inline fn Trial.each_part(self, pool: Pool, visit: fn(GroupId)) {
  var at = pool.first
  while at != no_part {
    visit(@parts[at].group)
    at = @parts[at].next
  }
}

// Returns what the merged kind would cost, and finds the pools that would change in it.
pub fn Trial.weigh(edit self, census: Census, first: Kind, second: Kind) -> Cost {
  @elect_leaders(census, first, second)
  (from, into) = (census.kinds[@from], census.kinds[@into])

  // All of the lighter kind's groups change. The other's do if they see it, or get a new leader.
  @moving.clear()
  for shape, count in into.shapes {
    if count.leader.tile == @leaders[shape].tile { continue }
    select(
      edit @moving,
      census,
      count.groups,
      group => group.shape() == shape and not group.neighbors.has(@from),
    )
  }

  staying = @moving.size
  for id in @border {
    if census.groups.all[id].kind == @into { @moving.push(id) }
  }

  for shape, count in from.shapes {
    select(edit @moving, census, count.groups, group => group.shape() == shape)
  }

  @pool_moving(census, staying)

  var bits = into.shapes.sum(shape => shape.bits)
  for pool in @pools {
    bits += census.prices.of_group(pool.vote)
    @each_part(pool, id => {
      group = census.groups.all[id]
      if group.kind == @into {
        bits -= census.prices.of_group(
          census.groups.vote(group, census.shape_tiles[@into][group.shape()])
        )
      }
    })
  }

  @cost(census, bits)
}

// Returns at most what `weigh` would, and usually little less, in a fraction of the time. More
// cells never make a group cheaper, and pooling the two kinds' groups never costs less than both
// did. So the only pools that have to be found are those where a cell on the border misses its
// shape's tile.
pub fn Trial.least_cost(edit self, census: Census, first: Kind, second: Kind) -> Cost {
  @elect_leaders(census, first, second)
  var bits = 0
  for shape in 0..shape_count {
    bits += @least_for_shape(census, @from, shape) + @least_for_shape(census, @into, shape)
  }

  @moving.clear()
  for id in @border {
    group = census.groups.all[id]
    bits -= @least_for_group(census, group)
    vote = census.groups.vote(group, @leaders[shape_by_mask[@merged_mask(group)]].tile)
    if vote.hits < vote.cells { @moving.push(id) }
  }

  @clear_slots(@moving.size + 1)
  for at in 0..@moving.size {
    @add_part(census.groups.all[@moving[at]], @moving[at], false)
  }

  // The kinds' interiors have most of their cells, so pooling those too is worth a lookup.
  interior = Key { neighbors: Neighbors.all(@into), kind: @into }
  if not @pools.any(pool => pool.key == interior) {
    @pools.push(Pool {
      key: interior,
      hash: interior.hash(),
      first: no_part,
      mask: 0xff,
      was_there: false,
    })
  }

  @find_residents(census, 0)
  for at in 0..@pools.size {
    pool = copy @pools[at]
    if pool.was_there {
      bits -= @least_for_group(census, census.groups.all[@first_part(pool)])
    }

    // The lighter kind may have the same pattern too.
    if census.kinds[@from].shapes[pool.shape()].leader.cells > 0 {
      key = Key { neighbors: pool.key.neighbors.replacing(@into, @from), kind: @from }
      if census.groups.find(key, key.hash()) is some(id) {
        bits -= @least_for_group(census, census.groups.all[id])
        @put_first(at, id)
      }
    }

    if @pools[at].first == no_part { continue }
    @take_vote(census, at)
    bits += census.prices.of_group(@pools[at].vote)
  }

  @cost(census, bits)
}

// How many of the pools' cells no rule could paint. Later merges only pool more cells, so the two
// kinds together will always have at least this many exceptions.
pub fn Trial.conflicts(self) -> Int { @pools.sum(pool => pool.vote.cells - pool.vote.top.cells) }

// The least that a group could cost under the new leader of its present shape. If that isn't the
// old leader, each of its cells can save at most an exception.
inline fn Trial.least_for_group(self, census: Census, group: Group) -> Int {
  leader = @leaders[group.shape()].tile
  vote = census.groups.vote(group, leader)
  if leader == census.shape_tiles[group.kind][group.shape()] {
    census.prices.of_group(vote)
  } else {
    census.prices.of_orphan(vote) - census.prices.of_exceptions(vote.hits)
  }
}

// The sum of `least_for_group` over a kind's groups of one shape.
inline fn Trial.least_for_shape(self, census: Census, kind: Kind, shape: Int) -> Int {
  (count, leader) = (census.kinds[kind], @leaders[shape].tile)
  if leader == count.shapes[shape].leader.tile { return count.shapes[shape].bits }
  place = shape * count.tiles.size + census.place_of[leader]
  hits = if census.kind_of[leader] == kind { count.counts[place] } else { 0 }
  count.shapes[shape].orphan_bits - census.prices.of_exceptions(hits)
}

// After `weigh`, adds the pools that would change in other kinds.
pub fn Trial.extend_to_neighbors(edit self, census: Census) {
  @moving.clear()
  for other, border in census.kinds[@from].borders {
    if other != @into {
      select(edit @moving, census, census.borders[border].groups, group => group.kind == other)
    }
  }

  @pool_moving(census, 0)
}

fn Trial.cost(self, census: Census, group_bits: Int) -> Cost {
  listed = @leaders.count(leader => is_listed(leader, @usual))
  Cost { rule_bits: census.prices.of_shapes(listed) + group_bits, runs: @runs }
}

// The group's mask once the two kinds are one.
inline fn Trial.merged_mask(self, group: Group) -> u8 {
  group.mask | group.neighbors.mask_of(if group.kind == @from { @into } else { @from })
}

// Begins a trial. Only the cells on the kinds' border can change their shapes.
fn Trial.elect_leaders(edit self, census: Census, first: Kind, second: Kind) {
  is_lighter = census.kinds[first].weight < census.kinds[second].weight
  (@from, @into) = if is_lighter { (first, second) } else { (second, first) }
  (from, into) = (census.kinds[@from], census.kinds[@into])
  border = census.borders[census.border_of(first, second)]
  @usual = if from.usual.beats(into.usual) { from.usual } else { into.usual }
  @runs = census.runs_together(first, second)
  @pools.clear()
  @parts.clear()

  size = into.tiles.size + from.tiles.size
  @counts.grow_to(shape_count * size, 0)
  @recounted = 0
  @border.clear()
  select(edit @border, census, border.groups, _ => true)
  for at in 0..@border.size {
    id = @border[at]
    group = census.groups.all[id]
    (before, after) = (Int(group.shape()), Int(shape_by_mask[@merged_mask(group)]))
    wanted = (u64(1) << before) | (u64(1) << after)
    if wanted & ~@recounted != 0 { @load_counts(census, wanted & ~@recounted) }
    offset = if group.kind == @from { into.tiles.size } else { 0 }
    census.groups.each_tally(group, tally => {
      place = offset + census.place_of[tally.tile]
      @counts[before * size + place] -= tally.cells
      @counts[after * size + place] += tally.cells
    })
  }

  for shape in 0..shape_count {
    var leader = into.shapes[shape].leader
    if (@recounted >> shape) & 1 == 0 {
      if from.shapes[shape].leader.beats(leader) { leader = from.shapes[shape].leader }
    } else {
      counts = @counts.chunk(shape, size)
      leader = no_leader
      for place, cells in counts {
        if cells < leader.cells { continue }
        tile = into.tiles.get(place) else from.tiles[place - into.tiles.size]
        tally = Tally { tile, cells }
        if tally.beats(leader) { leader = tally }
      }
    }

    @leaders[shape] = leader
  }
}

fn Trial.load_counts(edit self, census: Census, shapes: u64) {
  (from, into) = (census.kinds[@from], census.kinds[@into])
  @recounted |= shapes
  var left = shapes
  while left != 0 {
    shape = left.trailing_zeros()
    left &= left - 1
    edit counts = @counts.chunk(shape, into.tiles.size + from.tiles.size)
    counts[..into.tiles.size].copy_from(into.counts.chunk(shape, into.tiles.size))
    counts[into.tiles.size..].copy_from(from.counts.chunk(shape, from.tiles.size))
  }
}

// Appends how many cells of each of the merged kind's tiles would have a shape.
pub fn Trial.append_counts(self, census: Census, shape: Int, edit counts: List<Int>) {
  (from, into) = (census.kinds[@from], census.kinds[@into])
  if (@recounted >> shape) & 1 == 1 {
    counts.extend(@counts.chunk(shape, into.tiles.size + from.tiles.size))
  } else {
    counts.extend(into.counts.chunk(shape, into.tiles.size))
    counts.extend(from.counts.chunk(shape, from.tiles.size))
  }
}

inline fn select(
  edit chosen: List<GroupId>,
  census: Census,
  ids: [GroupId],
  is_wanted: fn(Group) -> Bool,
) {
  start = chosen.size
  var end = start
  chosen.grow_by(ids.size, 0)
  for id in ids {
    chosen[end] = id
    end += Int(census.groups.is_live(id))
  }

  for id in chosen[start..min(start + lookahead, end)] { census.groups.all.prefetch(id) }
  var kept = start
  for at in start..end {
    if at + lookahead < end { census.groups.all.prefetch(chosen[at + lookahead]) }
    group = census.groups.all[chosen[at]]
    census.groups.prefetch_tallies(group)
    chosen[kept] = chosen[at]
    kept += Int(is_wanted(group))
  }

  chosen.truncate(kept)
}

// Sorts the moving groups into new pools, and takes each pool's vote. The first `staying` of them
// keep their patterns.
fn Trial.pool_moving(edit self, census: Census, staying: Int) {
  start = @pools.size
  @clear_slots(@moving.size)
  for at in 0..@moving.size {
    id = @moving[at]
    @add_part(census.groups.all[id], id, at < staying)
  }

  @find_residents(census, start)
  for at in start..@pools.size { @take_vote(census, at) }
}

// Adds the groups that have the new pools' patterns already.
fn Trial.find_residents(edit self, census: Census, start: Int) {
  for pool in @pools[start..] { census.groups.prefetch_slot(pool.hash) }
  for pool in @pools[start..] { census.groups.prefetch_match(pool.hash) }
  for at in start..@pools.size {
    if @pools[at].was_there { continue }
    id = census.groups.find(@pools[at].key, @pools[at].hash) else continue
    census.groups.prefetch_tallies(census.groups.all[id])
    @put_first(at, id)
    @pools[at].was_there = true
  }
}

fn Trial.clear_slots(edit self, most_pools: Size) {
  @slots.clear()
  @slots.grow_by(3 * most_pools + 1, 0)
}

inline fn Trial.add_part(edit self, group: Group, id: GroupId, is_staying: Bool) {
  is_merging = (group.kind == @from) | (group.kind == @into)
  key = Key {
    neighbors: group.neighbors.replacing(@from, @into),
    kind: if is_merging { @into } else { group.kind },
  }

  hash = key.hash()
  var slot = Int(hash.mul_high(u64(@slots.size)))
  while @slots[slot] != 0 {
    if @pools[@slots[slot] - 1].key == key {
      // The first part stays first.
      edit first = @parts[@pools[@slots[slot] - 1].first]
      next = replace(edit first.next, u32(@parts.size))
      @parts.push(Part { group: id, next })
      return
    }

    slot = if slot + 1 == @slots.size { 0 } else { slot + 1 }
  }

  mask = if is_merging { @merged_mask(group) } else { group.mask }
  @pools.push(Pool { key, hash, first: u32(@parts.size), mask, was_there: is_staying })
  @parts.push(Part { group: id, next: no_part })
  @slots[slot] = u32(@pools.size)
}

inline fn Trial.put_first(edit self, pool: Int, id: GroupId) {
  @parts.push(Part { group: id, next: @pools[pool].first })
  @pools[pool].first = u32(@parts.size - 1)
}

inline fn Trial.take_vote(edit self, census: Census, at: Int) {
  (kind, shape) = (@pools[at].key.kind, @pools[at].shape())
  shapes_tile = if kind == @into { @leaders[shape].tile } else { census.shape_tiles[kind][shape] }
  vote = if @is_alone(@pools[at]) {
    census.groups.vote(census.groups.all[@first_part(@pools[at])], shapes_tile)
  } else {
    vote_together(census, @parts, @pools[at].first, shapes_tile, edit @cells_by_tile)
  }

  (@pools[at].vote, @pools[at].shapes_tile) = (vote, shapes_tile)
}

fn vote_together(
  census: Census,
  parts: [Part],
  first: u32,
  shapes_tile: TileId,
  edit cells_by_tile: [Int],
) -> Vote {
  var vote = Vote { cells: 0, top: no_leader, hits: 0 }, at = first
  while at != no_part {
    census.groups.each_tally(census.groups.all[parts[at].group], tally => {
      cells_by_tile[tally.tile] += tally.cells
      vote.cells += tally.cells
      if tally.tile == shapes_tile { vote.hits += tally.cells }
      so_far = Tally { tile: tally.tile, cells: cells_by_tile[tally.tile] }
      if so_far.beats(vote.top) { vote.top = so_far }
    })

    at = parts[at].next
  }

  at = first
  while at != no_part {
    census.groups.each_tally(census.groups.all[parts[at].group], tally => {
      cells_by_tile[tally.tile] = 0
    })

    at = parts[at].next
  }

  vote
}
