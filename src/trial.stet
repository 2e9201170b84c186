// Works out what a merge would do to the rules, without changing the census. One trial is used
// again and again, for the sake of its lists.
part proofs/trial

import ./census { Census }
import ./election { Election, is_interior, is_whole_border }
import ./grouping { Merge }
import ./groups { Group, GroupId, Key }
import ./joining { mask_joins }
import ./pattern {
  Kind, Pattern, Shape, center, mask_of, outside, sees, shape_by_mask, shape_count, shape_of,
}
import ./pools { Pools, Slate }
import ./prices { Cost, Verdict }
import ./survey { Window }
import ./view { View }

pub type Trial {
  pub readonly election: Election,
  pub readonly moving: List<GroupId> = [],    // the two kinds' groups that would change patterns
  pub readonly pools: Pools,                  // all that could change a rule or an exception
  pub readonly verdicts: List<Verdict> = [],  // by pool
  neighbors: List<GroupId> = [],              // the other kinds' groups that would change patterns
  chosen: List<GroupId> = [],
  slate: Slate,
}

pub fn Trial.new(tile_count: Size) -> Trial {
  Trial { election: Election(), pools: Pools(), slate: Slate(tile_count) }
}

pub spec fn Trial.is_of(self, merge: Merge, census: Census) -> Bool {
  max(merge.first, merge.second) < census.standings.kind_of.size
    and @election.is_between(
      census.standings.kind_of[merge.first],
      census.standings.kind_of[merge.second],
    )
}

// Puts a merge on trial, and returns a floor under what the merged kind would cost.
pub fn Trial.begin(edit self, census: Census, first: Kind, second: Kind) -> Cost {
  claim @election.is_between(first, second) and @election.is_held(census)

  @election.hold(census, first, second)
  @election.cost(census, @election.least_group_bits)
}

// Returns a higher floor, which adds the pools where a cell on the border misses its shape's tile.
pub simd fn Trial.least_cost(edit self, census: Census) -> Cost {
  claim identical(@election, old @election)

  (from, into) = (@election.from, @election.into)
  @chosen.clear()
  for id in @election.border {
    group = census.groups.all[id]
    mask = @election.merged_mask(group)
    is_hit = group.has_only(@election.leaders[shape_by_mask[mask]].tile)
    if not (is_hit | is_interior(group, mask)) { @chosen.push(id) }
  }

  @pools.clear(@chosen.size)
  for id in @chosen {
    group = census.groups.all[id]
    @pools.add(
      census.groups,
      id,
      group.merged_key(from, into),
      shape_by_mask[@election.merged_mask(group)],
      true,
    )
  }

  first_resident = @pools.parts.size
  @pools.add_residents(census.groups, 0)
  for at in 0..@pools.all.size {
    // The lighter kind may have the same pattern too.
    pool = copy @pools.all[at]
    if census.standings.kinds[from].shapes[pool.shape].leader.cells == 0 { continue }
    key = Key { neighbors: pool.key.neighbors.replacing(into, from), kind: from }
    if census.groups.find(key, key.hash()) is some(id) { @pools.put(u32(at), id) }
  }

  @verdicts.clear()
  take_votes(census, @election, @pools, edit @verdicts, edit @slate)
  counted = @pools.parts[first_resident..].sum(
    part => @election.least_bits(census, census.groups.all[part.group])
  )
  @election.cost(
    census,
    @election.least_group_bits
      - counted
      + @verdicts.sum(verdict => census.prices.of_group(verdict.vote)),
  )
}

// Returns what the merged kind would cost, and finds the pools that would change in it.
pub simd fn Trial.weigh(edit self, census: Census) -> Cost {
  proved require @election.is_held(census)
  claim identical(@election, old @election) and @is_weighed(census)

  list_moving(census, @election, edit @moving)
  list_stirred(census, @election, edit @chosen)
  @pools.clear(@chosen.size + @moving.size)
  pool_stirred(census, @election, @chosen, edit @pools)
  pool_moving(census, @election, @moving, proof_only(true), edit @chosen, edit @pools)
  @verdicts.clear()
  take_votes(census, @election, @pools, edit @verdicts, edit @slate)
  @cost(census)
}

inline fn Trial.cost(self, census: Census) -> Cost {
  var bits = census.costs[@election.into].shapes.sum(shape => shape.bits)
  for verdict in @verdicts { bits += census.prices.of_group(verdict.vote) }
  for part in @pools.parts {
    group = census.groups.all[part.group]
    if group.kind == @election.into { bits -= census.prices.of_group(census.vote(group)) }
  }

  @election.cost(census, bits)
}

// All of the lighter kind's groups move, and those of the other that see it.
inline fn list_moving(census: Census, election: Election, edit moving: List<GroupId>) {
  spec groups = census.groups
  proved require election.is_held(census)
  claim are_moving(moving, census, election, true) by {
    unfold is_whole_border(election.border, census, election.from, election.into)
  }

  moving.clear()
  for at, id in election.border {
    invariant every other: GroupId {
      moving.count_of(other)
        == if groups.pattern(other)[center] == election.into {
          election.border[..at].count_of(other)
        } else {
          0
        }
    }

    if census.groups.all[id].kind == election.into { moving.push(id) }
  }

  spec on_border = moving
  for shape in 0..shape_count {
    invariant every id: GroupId {
      moving.count_of(id)
        == on_border.count_of(id) + Int(
          groups.has(id) and groups.all[id].kind == election.from and groups.all[id].shape() < shape
        )
    }

    census.select_shape(election.from, shape, edit moving, _ => true)
  }
}

// Where a shape has a new leader, a group that stays may gain hits or lose them.
inline fn list_stirred(census: Census, election: Election, edit stirred: List<GroupId>) {
  claim are_stirred(stirred, census, election, shape_count)

  stirred.clear()
  for shape, leader in election.leaders {
    before = census.standings.shape_tiles[election.into][shape]
    if before == leader.tile { continue }
    census.select_shape(election.into, shape, edit stirred, group => {
      census.groups.has_either(group, before, leader.tile)
        and not group.neighbors.has(election.from)
    })
  }
}

spec fn are_stirred(ids: [GroupId], census: Census, election: Election, shapes: Int) -> Bool {
  every id: GroupId {
    ids.count_of(id) == Int(
      census.groups.has(id) and {
        group = census.groups.all[id]
        group.kind == election.into
          and group.shape() < shapes
          and not sees(group.pattern(), election.from)
          and is_stirred(census, election, group, group.shape())
      }
    )
  }
}

inline fn pool_stirred(census: Census, election: Election, stirred: [GroupId], edit pools: Pools) {
  spec groups = census.groups
  proved require election.is_held(census), are_stirred(stirred, census, election, shape_count)
  proved require pools.all.is_empty(), pools.parts.is_empty()
  claim awaits_turn(pools, census, election, true)
  claim every pattern: Pattern {
    pools.place(pattern) == -1 or pattern[center] == election.into
  }

  claim every id: GroupId {
    not groups.has(id)
      or moves(census, election, id)
      or is_pooled_or_calm(pools, census, election, id)
  } by {
    if groups.has(id) and not moves(census, election, id) { stays_calm(census, election, id) }
  }

  for at, id in stirred {
    invariant pools.are_of(groups, election.from, election.into)
    invariant every pattern: Pattern {
      pools.place(pattern) == -1 or pattern[center] == election.into
    }

    invariant every other: GroupId {
      pools.times(other) == stirred[..at].count_of(other)
        and (not groups.has(other)
          or (pools.place(groups.pattern(other)) >= 0) == (pools.times(other) > 0))
    }

    prove stirred.count_of(id) > 0
    proof know_group(census, election, id)
    group = census.groups.all[id]
    pools.add(census.groups, id, group.key(), group.shape(), true)
  }
}

// Whether the pools have all their parts, but for those that move in a turn.
spec fn awaits_turn(pools: Pools, census: Census, election: Election, is_own_turn: Bool) -> Bool {
  pools.are_of(census.groups, election.from, election.into) and every id: GroupId {
    now = goal(census, election, id)
    is_awaited =
      moves(census, election, id) and is_in_turn(census, election, is_own_turn, now[center])
    pools.times(id) == Int(census.groups.has(id) and pools.place(now) >= 0 and not is_awaited)
  }
}

// Adds the pools that would change in other kinds.
pub simd fn Trial.extend_to_neighbors(edit self, census: Census) {
  proved require @is_weighed(census)
  claim identical(@election, old @election) and @is_extended(census)

  prove @has_pools(census) and awaits_turn(@pools, census, @election, false)

  list_neighbors(census, @election, edit @neighbors)
  @pools.make_room(@neighbors.size)
  prove awaits_turn(@pools, census, @election, false)

  pool_moving(census, @election, @neighbors, proof_only(false), edit @chosen, edit @pools)
  prove every at in 0..@verdicts.size {
    @pools.all[at].key.pattern() == (old @pools).all[at].key.pattern()
  } by {
    @pools.have_places()
  }

  take_votes(census, @election, @pools, edit @verdicts, edit @slate)
  prove every id: GroupId {
    not census.groups.has(id) or is_pooled_or_calm(@pools, census, @election, id)
  } by {
    if census.groups.has(id) and goal(census, @election, id)[center] != @election.into {
      if not moves(census, @election, id) {
        stays_calm(census, @election, id)
      } else if @neighbors.count_of(id) == 0 {
        lone_tile_is_calm(census, @election, id)
      }
    }
  }
}

inline fn list_neighbors(census: Census, election: Election, edit moving: List<GroupId>) {
  spec groups = census.groups
  proved require election.is_held(census)
  claim are_moving(moving, census, election, false)

  moving.clear()
  places = census.borders.places[election.from]
  others = places.keys()
  for at, other in others {
    invariant every id: GroupId {
      kind = groups.pattern(id)[center]
      is_moving =
        groups.has(id) and is_in_turn(census, election, false, kind) and others[..at].has(kind)
      moving.count_of(id)
        == if is_moving { census.borders.between(election.from, kind).count_of(id) } else { 0 }
    }

    prove not others[..at].has(other)
      and census.borders.place(election.from, other) == places.value_at(at)
    if other == election.into or census.standings.kinds[other].tiles.size == 1 { continue }
    border = census.borders.all[places.value_at(at)]
    census.groups.select(border.groups, edit moving, group => group.kind == other)
  }

  prove every id: GroupId {
    moving.count_of(id) == Int(
      moves(census, election, id)
        and is_in_turn(census, election, false, goal(census, election, id)[center])
    )
  } by {
    if groups.has(id) {
      know_group(census, election, id)
      census.has_border(election.from, groups.pattern(id)[center])
    }
  }
}

// Most groups are *quiet*: all of their cells have their shape's tile, before and after. One can
// only matter by outvoting an exact rule, so it's left out unless its pattern may have one.
simd fn pool_moving(
  census: Census,
  election: Election,
  moving: [GroupId],
  is_own_turn: ProofOnly<Bool>,
  edit quiet: List<GroupId>,
  edit pools: Pools,
) {
  proved require election.is_held(census),
    are_moving(moving, census, election, is_own_turn),
    awaits_turn(pools, census, election, is_own_turn)
  claim pools.are_whole(census.groups, election.from, election.into)
    and have_grown(pools, old pools, census, election, is_own_turn)
  claim every id: GroupId {
    moving.count_of(id) == 0 or is_pooled_or_calm(pools, census, election, id)
  }

  first_pool = pools.all.size
  pool_loud(census, election, moving, is_own_turn, edit quiet, edit pools)
  pool_quiet(census, election, quiet, is_own_turn, edit pools)
  prove every id: GroupId {
    pools.times(id)
      == (old pools).times(id)
        + Int(moving.count_of(id) > 0 and pools.place(goal(census, election, id)) >= 0)
  }

  spec without_residents = pools
  pools.add_residents(census.groups, first_pool)
  prove every id: GroupId {
    pools.times(id) == Int(census.groups.has(id) and pools.place(goal(census, election, id)) >= 0)
  }
}

// The shape that a group would have.
inline fn merged_shape(election: Election, group: Group) -> Shape {
  is_merged = (group.kind == election.from) | (group.kind == election.into)
  if is_merged { shape_by_mask[election.merged_mask(group)] } else { group.shape() }
}

inline fn pool_loud(
  census: Census,
  election: Election,
  moving: [GroupId],
  is_own_turn: ProofOnly<Bool>,
  edit quiet: List<GroupId>,
  edit pools: Pools,
) {
  proved require election.is_held(census),
    are_moving(moving, census, election, is_own_turn),
    pools.are_of(census.groups, election.from, election.into)
  claim are_sorted_out(moving, quiet, pools, old pools, census, election, is_own_turn)

  quiet.clear()
  for at, id in moving {
    invariant are_sorted_out(moving[..at], quiet, pools, old pools, census, election, is_own_turn)

    prove moving.count_of(id) > 0
    (key, shape, is_it_quiet) = look_at(census, election, id)
    if is_it_quiet { quiet.push(id) } else { pools.add(census.groups, id, key, shape, true) }
  }
}

// Returns a moving group's new pattern and shape, and whether it's quiet.
inline fn look_at(census: Census, election: Election, id: GroupId) -> (Key, Shape, Bool) {
  proved require election.is_held(census), moves(census, election, id)
  claim result.0.pattern() == goal(census, election, id)
    and result.1 == shape_of(goal(census, election, id))
  claim if result.2 { is_quiet(census, election, id) } by { moves_quietly(census, election, id) }

  proof know_group(census, election, id)
  group = census.groups.all[id]
  (key, shape) = (group.merged_key(election.from, election.into), merged_shape(election, group))
  was_hit = group.has_only(census.standings.shape_tiles[group.kind][group.shape()])
  (
    key,
    shape,
    was_hit & ((key.kind != election.into) | (group.tile == election.leaders[shape].tile)),
  )
}

// Whether each of some groups has been put in its pool, or else listed as quiet.
spec fn are_sorted_out(
  ids: [GroupId],
  quiet: [GroupId],
  pools: Pools,
  was: Pools,
  census: Census,
  election: Election,
  is_own_turn: Bool,
) -> Bool {
  pools.are_of(census.groups, election.from, election.into)
    and have_grown(pools, was, census, election, is_own_turn)
    and every id: GroupId {
      loud = pools.times(id) - was.times(id)
      loud >= 0
        and loud + quiet.count_of(id) == ids.count_of(id)
        and (loud == 0 or pools.place(goal(census, election, id)) >= 0)
        and (quiet.count_of(id) == 0 or is_quiet(census, election, id))
    }
}

inline fn pool_quiet(
  census: Census,
  election: Election,
  quiet: [GroupId],
  is_own_turn: ProofOnly<Bool>,
  edit pools: Pools,
) {
  proved require election.is_held(census), pools.are_of(census.groups, election.from, election.into)
  proved require every id: GroupId {
    if quiet.count_of(id) > 0 {
      moves(census, election, id)
        and is_quiet(census, election, id)
        and is_in_turn(census, election, is_own_turn, goal(census, election, id)[center])
    }
  }

  claim pools.are_of(census.groups, election.from, election.into)
    and have_grown(pools, old pools, census, election, is_own_turn)
  claim every id: GroupId {
    pools.times(id)
      == (old pools).times(id)
        + if pools.place(goal(census, election, id)) >= 0 { quiet.count_of(id) } else { 0 }
  }

  claim every id: GroupId {
    quiet.count_of(id) == 0 or is_pooled_or_calm(pools, census, election, id)
  } by {
    unfold is_quiet(census, election, id)
  }

  for at, id in quiet {
    invariant pools.are_of(census.groups, election.from, election.into)
      and have_grown(pools, old pools, census, election, is_own_turn)

    invariant every other: GroupId {
      (now, done) = (goal(census, election, other), quiet[..at].count_of(other))
      pools.times(other)
          == (old pools).times(other) + (if pools.place(now) >= 0 { done } else { 0 })
        and (done == 0 or not census.ruled.has(now) or pools.place(now) >= 0)
    }

    prove quiet.count_of(id) > 0
    group = census.groups.all[id]
    key = group.merged_key(election.from, election.into)
    may_have_rule = census.ruled.may_have_rule(key)
    if may_have_rule | pools.may_have(key) {
      pools.add(census.groups, id, key, look_at(census, election, id).1, may_have_rule)
    }
  }
}

// Adds the verdicts of the pools that have none yet.
simd fn take_votes(
  census: Census,
  election: Election,
  pools: Pools,
  edit verdicts: List<Verdict>,
  edit slate: Slate,
) {
  spec is_right = election.is_held(census)
    and pools.are_whole(census.groups, election.from, election.into)
    and are_verdicts(old verdicts, pools, election.joining(census).after())
  claim if is_right {
    verdicts.size == pools.all.size
      and are_verdicts(verdicts, pools, election.joining(census).after())
  }

  for at in verdicts.size..pools.all.size {
    verdicts.push(take_vote(census, election, pools, at, edit slate))
  }
}

inline fn take_vote(
  census: Census,
  election: Election,
  pools: Pools,
  at: Int,
  edit slate: Slate,
) -> Verdict {
  claim if election.is_held(census)
      and pools.are_whole(census.groups, election.from, election.into) {
    result.is_of(election.joining(census).after(), pools.all[at].key.pattern())
  } by {
    has_verdict(census, election, pools, at, result)
  }

  pool = pools.all[at]
  shapes_tile = if pool.key.kind == election.into {
    election.leaders[pool.shape].tile
  } else {
    census.standings.shape_tiles[pool.key.kind][pool.shape]
  }

  Verdict { vote: pools.vote(census.groups, at, shapes_tile, edit slate), shapes_tile }
}

proof fn has_verdict(census: Census, election: Election, pools: Pools, at: Int, verdict: Verdict) {
  spec joining = election.joining(census)

  require election.is_held(census),
    pools.are_whole(census.groups, election.from, election.into),
    0 <= at < pools.all.size
  require verdict.shapes_tile
    == election.shapes_tile(census, pools.all[at].key.kind, pools.all[at].shape)
  require verdict.vote.is_over(tile => pools.cells(census.groups, at, tile), verdict.shapes_tile)

  claim verdict.is_of(joining.after(), pools.all[at].key.pattern())

  pattern = pools.all[at].key.pattern()
  prove verdict.shapes_tile == joining.after().tile_for_shape_of(pattern) by {
    pools.have_places()
    unfold pools.are_of(census.groups, election.from, election.into)
    know_group(census, election, pools.parts[pools.all[at].last].group)
  }

  prove every tile: Int {
    pools.cells(census.groups, at, tile) == joining.after().votes(:pattern(pattern), tile)
  } by {
    pools.have_votes(census.groups, joining, at, tile)
  }

  verdict.follows_votes(joining.after(), pattern)
}
