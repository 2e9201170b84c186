// What a trial has found at each of its steps.
part of trial

// A group's pattern after the merge.
spec fn goal(census: Census, election: Election, id: Int) -> Pattern {
  election.joining(census).pattern(census.groups.pattern(id))
}

spec fn moves(census: Census, election: Election, id: Int) -> Bool {
  census.groups.has(id) and goal(census, election, id) != census.groups.pattern(id)
}

// A trial pools the merged kind's groups, and then those of its neighbors that have several tiles.
spec fn is_in_turn(census: Census, election: Election, is_own_turn: Bool, kind: Kind) -> Bool {
  if is_own_turn {
    kind == election.into
  } else {
    kind != election.into and census.standings.kinds.get(kind)?.tiles.size != 1
  }
}

spec fn are_moving(ids: [GroupId], census: Census, election: Election, is_own_turn: Bool) -> Bool {
  every id: GroupId {
    ids.count_of(id) == Int(
      moves(census, election, id)
        and is_in_turn(census, election, is_own_turn, goal(census, election, id)[center])
    )
  }
}

spec fn is_pooled_or_calm(pools: Pools, census: Census, election: Election, id: Int) -> Bool {
  pools.place(goal(census, election, id)) >= 0
    or election.joining(census).is_calm_at(census.groups.pattern(id))
}

spec fn are_verdicts(verdicts: [prices.Verdict], pools: Pools, view: View) -> Bool {
  verdicts.size <= pools.all.size
    and every at, verdict in verdicts { verdict.is_of(view, pools.all[at].key.pattern()) }
}

// Whether its pools have all their parts and the right verdicts.
spec fn Trial.has_pools(self, census: Census) -> Bool {
  @election.is_held(census)
    and are_moving(@moving, census, @election, true)
    and @pools.are_whole(census.groups, @election.from, @election.into)
    and @verdicts.size == @pools.all.size
    and are_verdicts(@verdicts, @pools, @election.joining(census).after())
}

// Whether it has a pool wherever a rule or an exception of the merged kind could change.
pub spec fn Trial.is_weighed(self, census: Census) -> Bool {
  opaque

  @has_pools(census)
    and (every pattern: Pattern {
      @pools.place(pattern) == -1 or pattern[center] == @election.into
    })
    and every id: GroupId {
      if census.groups.has(id) and goal(census, @election, id)[center] == @election.into {
        is_pooled_or_calm(@pools, census, @election, id)
      }
    }
}

// Whether it has a pool wherever any rule or exception could change.
pub spec fn Trial.is_extended(self, census: Census) -> Bool {
  opaque

  @has_pools(census) and every id: GroupId {
    not census.groups.has(id) or is_pooled_or_calm(@pools, census, @election, id)
  }
}

pub proof fn Trial.has_election(self, census: Census) {
  require @is_extended(census)
  claim @election.is_held(census)
  claim every id: GroupId {
    pattern = census.groups.pattern(id)
    if census.groups.has(id)
        and (pattern[center] == @election.from
          or (pattern[center] == @election.into and sees(pattern, @election.from))) {
      @moving.count_of(id) > 0
    }
  }
}

pub proof fn Trial.has_verdicts(self, census: Census) {
  require @is_extended(census)
  claim @election.joining(census).is_sound() and @verdicts.size == @pools.all.size
  claim every at, verdict in @verdicts {
    verdict.is_of(@election.joining(census).after(), @pools.all[at].key.pattern())
  }

  claim every id: GroupId {
    @pools.times(id) == Int(
      census.groups.has(id)
        and @pools.place(@election.joining(census).pattern(census.groups.pattern(id))) >= 0
    )
  }

  claim every part in @pools.parts {
    census.groups.has(part.group)
      and part.pool
        == @pools.place(@election.joining(census).pattern(census.groups.pattern(part.group)))
  } by {
    @pools.have_places()
  }
}

// Where there's no pool, the exact rules stay as they were.
pub proof fn Trial.has_all_rules(self, census: Census, pattern: Pattern) {
  spec joining = @election.joining(census)

  require @is_extended(census)

  claim (joining.after().has_exact_rule(pattern) and @pools.place(pattern) == -1)
    == (joining.before.has_exact_rule(pattern) and @pools.place(joining.pattern(pattern)) == -1)

  joining.joins_patterns()
  joining.before.rule_has_window(pattern)
  joining.after().rule_has_window(pattern)
  if @pools.place(joining.pattern(pattern)) == -1 {
    @is_calm_without_pool(census, joining.pattern(pattern))
  }
}

// And so do the exceptions.
pub proof fn Trial.has_all_exceptions(self, census: Census, window: Window) {
  spec joining = @election.joining(census)

  require @is_extended(census), joining.before.windows.has(window)

  claim @pools.place(joining.after().pattern(window)) >= 0
    or joining.after().is_exception(window) == joining.before.is_exception(window)

  joining.joins_patterns()
  if @pools.place(joining.after().pattern(window)) == -1 {
    @is_calm_without_pool(census, joining.after().pattern(window))
  }
}

proof fn Trial.is_calm_without_pool(self, census: Census, now: Pattern) {
  spec joining = @election.joining(census)
  spec before = joining.before

  require @is_extended(census), @pools.place(now) == -1, joining.pattern(now) == now

  claim joining.after().has_exact_rule(now) == before.has_exact_rule(now)
  claim every window in before.windows {
    if joining.after().pattern(window) == now {
      joining.after().is_exception(window) == before.is_exception(window)
        and (before.pattern(window) == now or not before.has_exact_rule(before.pattern(window)))
    }
  }

  prove every window in before.windows {
    joining.after().pattern(window) != now or joining.is_calm(window)
  } by {
    joining.joins_patterns()
    prove is_pooled_or_calm(@pools, census, @election, u32(census.groups.owner(window)))
  }

  joining.keeps_calm_rule(now)
}

// What the census and the election say of one group.
proof fn know_group(census: Census, election: Election, id: Int) {
  spec joining = election.joining(census)
  spec now = goal(census, election, id)

  require election.is_held(census), census.groups.has(id)

  claim election.from != election.into
    and max(election.from, election.into) < outside
    and now[center] < census.standings.kinds.size
  claim census.groups.all[id].mask == mask_of(census.groups.pattern(id))
  claim now[center] == election.into or mask_of(now) == census.groups.all[id].mask
  claim census.shapes_tile(census.groups.all[id].kind, census.groups.all[id].shape())
    == joining.before.tile_for_shape_of(census.groups.pattern(id))
  claim election.shapes_tile(census, now[center], shape_of(now))
    == joining.after().tile_for_shape_of(now)

  pattern = census.groups.pattern(id)
  census.has_shapes_tile(id)
  census.groups.have_votes(joining.before, id)
  joining.joins_kinds()
  mask_joins(pattern, election.from, election.into)
  prove any window in joining.before.windows { joining.after().pattern(window) == now } by {
    joining.joins_patterns()
  }

  joining.after().shape_tile_wins(now)
  joining.before.shape_tile_wins(pattern)
  if now[center] != election.into { joining.keeps_other_kind(now[center]) }
}

// Whether a group that keeps its pattern has neither the old tile of its shape nor the new.
proof fn stays_calm(census: Census, election: Election, id: Int) {
  spec pattern = census.groups.pattern(id)

  require election.is_held(census), census.groups.has(id), not moves(census, election, id)

  claim election.joining(census).is_calm_at(pattern)
    or (pattern[center] == election.into
      and is_stirred(census, election, census.groups.all[id], census.groups.all[id].shape()))

  know_group(census, election, id)
  census.groups.have_votes(census.view(), id)
  if pattern[center] != election.into
      or not is_stirred(census, election, census.groups.all[id], census.groups.all[id].shape()) {
    election.joining(census).stays_calm(pattern)
  }
}

spec fn is_stirred(census: Census, election: Election, group: Group, shape: Shape) -> Bool {
  (before, after) = (census.shapes_tile(election.into, shape), election.leaders[shape].tile)
  before != after and census.groups.has_either(group, u16.wrap(before), after)
}

spec fn is_quiet(census: Census, election: Election, id: Int) -> Bool {
  opaque

  (joining, now) = (election.joining(census), goal(census, election, id))
  joining.before.has_exact_rule(now) or joining.is_calm_at(census.groups.pattern(id))
}

proof fn moves_quietly(census: Census, election: Election, id: Int) {
  spec now = goal(census, election, id)

  require election.is_held(census), moves(census, election, id), not census.groups.all[id].is_mixed
  require census.groups.all[id].tile
    == census.shapes_tile(census.groups.all[id].kind, census.groups.all[id].shape())
  require census.groups.all[id].tile == election.shapes_tile(census, now[center], shape_of(now))

  claim is_quiet(census, election, id)

  know_group(census, election, id)
  census.groups.have_votes(census.view(), id)
  if not census.view().has_exact_rule(now) {
    election.joining(census).moves_calmly(census.groups.pattern(id), census.groups.all[id].tile)
  }
}

proof fn lone_tile_is_calm(census: Census, election: Election, id: Int) {
  spec kind = census.groups.pattern(id)[center]

  require election.is_held(census), census.groups.has(id), not election.joining(census).takes(kind)
  require census.standings.kinds.get(kind)?.tiles.size == 1

  claim election.joining(census).is_calm_at(census.groups.pattern(id))

  census.standings.have_tiles(kind)
  election.joining(census)
    .lone_tile_is_calm(census.groups.pattern(id), census.standings.kinds[kind].tiles[0])
}

// Whether the pools have kept their places, and any new ones are of this turn's kinds.
spec fn have_grown(
  pools: Pools,
  was: Pools,
  census: Census,
  election: Election,
  is_own_turn: Bool,
) -> Bool {
  pools.all.size >= was.all.size and every pattern: Pattern {
    pools.place(pattern) == was.place(pattern)
      or (was.place(pattern) == -1
        and pools.place(pattern) >= was.all.size
        and is_in_turn(census, election, is_own_turn, pattern[center]))
  }
}
