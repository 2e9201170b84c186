// What the pools' hash table and chains of parts hold.
part of pools

spec fn are_apart(all: [Pool]) -> Bool {
  opaque

  every at, pool in all {
    pool.hash == pool.key.hash() and every earlier in 0..at { all[earlier].key != pool.key }
  }
}

spec fn are_entered(slots: [u32], all: [Pool]) -> Bool {
  opaque

  claim if result { slots.size > 0 }

  slots.size > 0 and every at, pool in all { finds(slots, home(slots, pool.hash), at + 1) }
}

// Whether `link` is the last of a pool's parts before `end`.
spec fn is_last_before(parts: [Part], pool: Int, end: Int, link: u32) -> Bool {
  (link == no_part or (link < min(end, parts.size) and parts[link].pool == pool))
    and every at, part in parts {
      at >= end or part.pool != pool or (link != no_part and at <= link)
    }
}

spec fn are_chained(parts: [Part], all: [Pool]) -> Bool {
  opaque

  parts.size <= no_part
    and (every at, part in parts {
      part.pool < all.size and is_last_before(parts, part.pool, at, part.next)
    })
    and every at, pool in all {
      pool.last != no_part and is_last_before(parts, at, parts.size, pool.last)
    }
}

spec fn place_in(all: [Pool], pattern: Pattern) -> Int {
  opaque

  claim result == -1 or (0 <= result < all.size and all[result].key.pattern() == pattern)
  claim every at, pool in all { pool.key.pattern() != pattern or 0 <= result <= at }

  all.find_where(pool => pool.key.pattern() == pattern) else -1
}

proof fn have_places(all: [Pool]) {
  require are_apart(all)
  claim every at, pool in all {
    place_in(all, pool.key.pattern()) == at and pool.hash == pool.key.hash()
  }
}

pub proof fn Pools.have_places(self) {
  claim every at, pool in @all { @place(pool.key.pattern()) == at }
  claim every pattern: Pattern {
    @place(pattern) == -1 or @all.get(@place(pattern))?.key.pattern() == pattern
  }

  claim every part in @parts { part.pool < @all.size }
  claim every at, pool in @all { @parts.get(pool.last)?.pool == at }

  have_places(@all)
}

proof fn is_missing(slots: [u32], all: [Pool], key: Key, end: Int) {
  spec start = home(slots, key.hash())

  require are_apart(all), are_entered(slots, all), 0 <= end < slots.size, slots[end] == 0
  require every passed, entry in slots {
    not is_passed(passed, start, end) or all.get(Int(entry) - 1)?.key != key
  }

  claim place_in(all, key.pattern()) == -1

  at = place_in(all, key.pattern())
  if at >= 0 { prove all[at].key == key and finds(slots, start, at + 1) }
}

proof fn one_more_entry(slots: [u32], all: [Pool], pool: Pool, slot: Int) {
  require are_entered(slots, all),
    reaches(slots, home(slots, pool.hash), slot),
    slots[slot] == 0,
    all.size < no_part
  claim are_entered(slots.with_item_at(slot, u32(all.size + 1)), all + [pool])
}

proof fn one_more_pool(parts: [Part], all: [Pool], pool: Pool, id: GroupId) {
  require are_apart(all), are_chained(parts, all), place_in(all, pool.key.pattern()) == -1
  require pool.hash == pool.key.hash(), pool.last == parts.size < no_part, all.size < no_part
  claim are_apart(all + [pool])

  claim are_chained(parts + [Part { group: id, pool: u32(all.size), next: no_part }], all + [pool])

  claim every pattern: Pattern {
    place_in(all + [pool], pattern)
      == if pattern == pool.key.pattern() { all.size } else { place_in(all, pattern) }
  }
}

spec fn go_back(parts: [Part]) -> Bool {
  parts.size <= no_part and every at, part in parts { part.next == no_part or part.next < at }
}

// How many cells have a tile, in a part and those that it leads to.
spec fn chained_cells(parts: [Part], groups: Groups, at: Int, tile: Int) -> Int {
  decreases at
  claim result >= 0

  part = parts.get(at) else return 0
  groups.cells(part.group, tile)
    + if part.next < at { chained_cells(parts, groups, part.next, tile) } else { 0 }
}

proof fn chain_has_pool(
  parts: [Part],
  all: [Pool],
  groups: Groups,
  pool: Int,
  end: Int,
  link: u32,
  tile: Int,
) {
  decreases end
  require are_chained(parts, all), 0 <= end <= parts.size, is_last_before(parts, pool, end, link)
  claim chained_cells(parts, groups, link, tile)
    == parts[..end].sum(part => if part.pool == pool { groups.cells(part.group, tile) } else { 0 })

  if end > 0 {
    chain_has_pool(
      parts,
      all,
      groups,
      pool,
      end - 1,
      if link == end - 1 { parts[link].next } else { link },
      tile,
    )
  }
}

// Whether each pool has all the groups that the merge would put in it, once.
pub spec fn Pools.are_whole(self, groups: Groups, from: Kind, into: Kind) -> Bool {
  @are_of(groups, from, into) and every id: GroupId {
    @times(id)
      == Int(groups.has(id) and @place(joined_pattern(groups.pattern(id), from, into)) >= 0)
  }
}

// A whole pool's cells are the votes for its pattern after the merge.
pub proof fn Pools.have_votes(self, groups: Groups, joining: Joining, at: Int, tile: Int) {
  require joining.is_sound(),
    groups.follow(joining.before),
    @are_whole(groups, joining.from, joining.into),
    0 <= at < @all.size
  claim @cells(groups, at, tile) == joining.after().votes(:pattern(@all[at].key.pattern()), tile)

  (wanted, ids) = (@all[at].key.pattern(), @parts.map(part => part.group))
  prove @cells(groups, at, tile)
      == @parts.sum(part => if part.pool == at { groups.cells(part.group, tile) } else { 0 }) by {
    chain_has_pool(@parts, @all, groups, at, @parts.size, @all[at].last, tile)
  }

  @have_places()
  prove every part in @parts {
    (part.pool == at) == (joining.pattern(groups.pattern(part.group)) == wanted)
  }

  groups.patterns_add_up(
    joining.before,
    ids,
    pattern => @place(joining.pattern(pattern)) >= 0,
    pattern => joining.pattern(pattern) == wanted,
    tile,
  )
  joining.joins_patterns()
  unfold joining.after().votes(:pattern(wanted), tile)
}

spec fn count_in(cells: [Int], tile: Int) -> Int { cells.get(tile) else 0 }

// Whether a vote has gone on from `first` by these counts, as if they were of other groups' tiles.
spec fn follows(vote: Vote, first: Vote, cells: [Int], shapes_tile: TileId) -> Bool {
  vote.hits == first.hits + count_in(cells, shapes_tile)
    and (vote.top == first.top or vote.top.cells <= count_in(cells, vote.top.tile))
    and every tile: TileId { holds_off(vote.top, tile, count_in(cells, tile)) }
}
