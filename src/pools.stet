// A *pool* is some groups that would have one pattern after a merge. They're its *parts*.
part proofs/pools

import ./groups { Group, GroupId, Groups, Key, Tally, Vote, holds_off }
import ./joining { Joining }
import ./mixes { cells_of }
import ./pattern { Kind, Pattern, Shape, joined_pattern, shape_of }
import ./probing { finds, is_passed, reaches }
import ./survey { TileId }

// `last` is its latest part.
pub data Pool { key: Key, hash: u64, last: u32, shape: Shape }

// `next` is the same pool's part before this one.
pub data Part { group: GroupId, pool: u32, next: u32 }
const no_part = u32.max_value()

pub type Pools {
  pub readonly all: List<Pool>,
  pub readonly parts: List<Part>,
  slots: List<u32>,  // a hash table of places in `all`, plus 1
}
  claim are_apart(@all) and are_entered(@slots, @all) and are_chained(@parts, @all)

// The place of the pool that has a pattern, or -1.
pub spec fn Pools.place(self, pattern: Pattern) -> Int { place_in(@all, pattern) }

// How many parts a group is.
pub spec fn Pools.times(self, id: GroupId) -> Int { @parts.count(part => part.group == id) }

// Whether each part is in the pool that this merge would put it in.
pub spec fn Pools.are_of(self, groups: Groups, from: Kind, into: Kind) -> Bool {
  opaque

  (every part in @parts {
    groups.has(part.group)
      and @all.get(part.pool)?.key.pattern()
        == joined_pattern(groups.pattern(part.group), from, into)
  })
    and every pool in @all {
      pool.shape == shape_of(pool.key.pattern())
        and joined_pattern(pool.key.pattern(), from, into) == pool.key.pattern()
    }
}

pub fn Pools.new() -> Pools { Pools { all: [], parts: [], slots: [0] } }

pub fn Pools.clear(edit self, most_pools: Size) {
  claim @all.is_empty() and @parts.is_empty() and every pattern: Pattern { @place(pattern) == -1 }

  @all.clear()
  @parts.clear()
  @slots.clear()
  @slots.grow_by(4 * most_pools + 1, 0)
}

pub fn Pools.make_room(edit self, more_pools: Size) {
  claim @all == old @all and @parts == old @parts

  @slots.clear()
  @slots.grow_by(4 * (@all.size + more_pools) + 1, 0)
  for at, pool in @all {
    invariant are_entered(@slots, @all[..at])

    var slot = home(@slots, pool.hash)
    while @slots[slot] != 0 {
      invariant reaches(@slots, home(@slots, pool.hash), slot)

      slot = if slot + 1 == @slots.size { 0 } else { slot + 1 }
    }

    entry = u32(at + 1)
    proof one_more_entry(@slots, @all[..at], pool, slot)
    prove @all[..at + 1] == @all[..at] + [pool]
    @slots[slot] = entry
  }
}

inline fn home(slots: [u32], hash: u64) -> Int { Int(hash.mul_high(u64(slots.size))) }

// A quick test, which may also say so of a key that no pool has.
pub inline fn Pools.may_have(self, key: Key) -> Bool {
  claim result or @place(key.pattern()) == -1 by {
    if not result { is_missing(@slots, @all, key, home(@slots, key.hash())) }
  }

  @slots[home(@slots, key.hash())] != 0
}

// Returns the slot that has the pool with a key, or else the empty one where it would go.
inline fn Pools.find_slot(self, key: Key) -> Int {
  claim reaches(@slots, home(@slots, key.hash()), result)
    and Int(@slots[result]) - 1 == @place(key.pattern())

  start = home(@slots, key.hash())
  var slot = start
  while @slots[slot] != 0 {
    if @all[@slots[slot] - 1].key == key {
      proof have_places(@all)
      return slot
    }

    slot = if slot + 1 == @slots.size { 0 } else { slot + 1 }
  }

  proof is_missing(@slots, @all, key, slot)
  slot
}

// Adds a group to its new pattern's pool. If there's none, it opens one, or does nothing.
pub inline fn Pools.add(
  edit self,
  groups: Groups,
  id: GroupId,
  key: Key,
  shape: Shape,
  may_open: Bool,
) {
  spec opens = may_open and (old self).place(key.pattern()) == -1
  claim every pattern: Pattern {
    @place(pattern)
      == if opens and pattern == key.pattern() { old @all.size } else { (old self).place(pattern) }
  }

  claim @all.size == old @all.size + Int(opens)
  claim every other: GroupId {
    @times(other) == (old self).times(other) + Int(other == id and @place(key.pattern()) >= 0)
  }

  claim every from: Kind {
    every into: Kind {
      is_its_key = groups.has(id)
        and key.pattern() == joined_pattern(groups.pattern(id), from, into)
        and shape == shape_of(key.pattern())
      if from != into and is_its_key and (old self).are_of(groups, from, into) {
        @are_of(groups, from, into)
      }
    }
  } by {
    unfold @are_of(groups, from, into)
  }

  slot = @find_slot(key)
  if @slots[slot] != 0 { return @put(@slots[slot] - 1, id) }
  if not may_open { return }
  pool = Pool { key, hash: key.hash(), last: u32(@parts.size + 1) - 1, shape }
  groups.prefetch_slot(pool.hash)
  entry = u32(@all.size + 1)
  proof one_more_entry(@slots, @all, pool, slot)
  proof one_more_pool(@parts, @all, pool, id)
  @parts.push(Part { group: id, pool: entry - 1, next: no_part })
  @all.push(pool)
  @slots[slot] = entry
}

pub inline fn Pools.put(edit self, at: u32, id: GroupId) {
  claim at < @all.size == old @all.size
    and @all == (old @all).with_item_at(at, Pool { ..(old @all)[at], last: @all[at].last })
  claim @parts == old @parts + [Part { group: id, pool: at, next: (old @all)[at].last }]
  claim every pattern: Pattern { @place(pattern) == (old self).place(pattern) }

  (next, last) = (@all[at].last, u32(@parts.size + 1) - 1)
  @parts.push(Part { group: id, pool: at, next })
  @all[at].last = last
}

// Adds the groups that have the later pools' patterns already.
pub simd fn Pools.add_residents(edit self, groups: Groups, first_pool: Size) {
  claim @all.size == old @all.size
    and every pattern: Pattern { @place(pattern) == (old self).place(pattern) }
  claim every id: GroupId {
    @times(id)
      == (old self).times(id) + Int(groups.has(id) and @place(groups.pattern(id)) >= first_pool)
  }

  claim every from: Kind {
    every into: Kind {
      if (old self).are_of(groups, from, into) { @are_of(groups, from, into) }
    }
  }

  for pool in @all[first_pool..] { groups.prefetch_match(pool.hash) }
  for at in first_pool..@all.size {
    invariant every id: GroupId {
      @times(id)
        == (old self).times(id)
          + Int(groups.has(id) and first_pool <= @place(groups.pattern(id)) < at)
    }

    @add_resident(groups, u32(at))
  }
}

inline fn Pools.add_resident(edit self, groups: Groups, at: u32) {
  claim @all.size == old @all.size
    and every pattern: Pattern { @place(pattern) == (old self).place(pattern) }
  claim every id: GroupId {
    @times(id) == (old self).times(id) + Int(groups.has(id) and @place(groups.pattern(id)) == at)
  }

  claim every from: Kind {
    every into: Kind {
      if (old self).are_of(groups, from, into) { @are_of(groups, from, into) }
    }
  } by {
    unfold (old self).are_of(groups, from, into)
  }

  resident = groups.find(@all[at].key, @all[at].hash) else return
  groups.prefetch_tallies(groups.all[resident])
  @put(at, resident)
}

// How many cells of a pool have a tile.
pub spec fn Pools.cells(self, groups: Groups, at: Int, tile: Int) -> Int {
  if @all.get(at) is some(pool) { chained_cells(@parts, groups, pool.last, tile) } else { 0 }
}

// A count for each tile, which is 0 between votes.
pub type Slate { cells: List<Int> }
  claim every cells in @cells { cells == 0 }

pub fn Slate.new(tile_count: Size) -> Slate { Slate { cells: List.filled(tile_count, 0) } }

// The last part is the likeliest to have many tiles, so only the others' are tallied apart.
pub inline fn Pools.vote(
  self,
  groups: Groups,
  at: Int,
  shapes_tile: TileId,
  edit slate: Slate,
) -> Vote {
  claim result.is_over(tile => @cells(groups, at, tile), shapes_tile)

  last = @parts[@all[at].last]
  group = groups.all[last.group]
  var vote = groups.vote(group, shapes_tile)
  if last.next != no_part {
    add_votes(groups, @parts, group, last.next, shapes_tile, edit vote, edit slate)
  }

  vote
}

// Adds a chain of parts to a group's vote.
inline fn add_votes(
  groups: Groups,
  parts: [Part],
  group: Group,
  start: u32,
  shapes_tile: TileId,
  edit vote: Vote,
  edit slate: Slate,
) {
  proved require go_back(parts),
    groups.all.has(group),
    vote.counts(groups.tallies_of(group), shapes_tile)
  claim vote.is_over(
    tile => cells_of(groups.tallies_of(group), tile) + chained_cells(parts, groups, start, tile),
    shapes_tile,
  )

  tally_chain(groups, parts, start, shapes_tile, edit vote, edit slate.cells)
  proof groups.have_tallies(group)
  groups.with_tallies(group, tallies => challenge_with(tallies, slate.cells, edit vote))
  prove every tile: TileId {
    holds_off(
      vote.top,
      tile,
      cells_of(groups.tallies_of(group), tile) + chained_cells(parts, groups, start, tile),
    )
  }

  wipe_chain(groups, parts, start, edit slate.cells)
}

inline fn tally_chain(
  groups: Groups,
  parts: [Part],
  start: u32,
  shapes_tile: TileId,
  edit vote: Vote,
  edit cells: [Int],
) {
  proved require go_back(parts), every count in cells { count == 0 }
  claim every tile: Int {
    count_in(cells, tile) == chained_cells(parts, groups, start, tile)
  }

  claim follows(vote, old vote, cells, shapes_tile)

  first: ProofOnly<Vote> = proof_only(vote)
  var at = start
  while at != no_part {
    invariant every tile: Int {
      count_in(cells, tile) + chained_cells(parts, groups, at, tile)
        == chained_cells(parts, groups, start, tile)
    }

    groups.with_tallies(
      groups.all[parts[at].group],
      tallies => add_tallies(tallies, shapes_tile, first, edit vote, edit cells),
    )
    at = parts[at].next
  }
}

inline fn add_tallies(
  tallies: [Tally],
  shapes_tile: TileId,
  first: ProofOnly<Vote>,
  edit vote: Vote,
  edit cells: [Int],
) {
  proved require follows(vote, first, cells, shapes_tile)
  claim follows(vote, first, cells, shapes_tile)
  claim every tile: Int {
    count_in(cells, tile) == count_in(old cells, tile) + cells_of(tallies, tile)
  }

  for tally in tallies {
    cells[tally.tile] += tally.cells
    vote.cells += tally.cells
    vote.hits += if tally.tile == shapes_tile { tally.cells } else { 0 }
    vote.challenge(Tally { tile: tally.tile, cells: cells[tally.tile] })
  }
}

inline fn challenge_with(tallies: [Tally], cells: [Int], edit vote: Vote) {
  claim vote.hits == old vote.hits and not (old vote.top).beats(vote.top)
  claim every tally in tallies {
    holds_off(vote.top, tally.tile, tally.cells + count_in(cells, tally.tile))
  }

  claim vote.top == old vote.top or any tally in tallies {
    tally.tile == vote.top.tile and tally.cells + count_in(cells, tally.tile) == vote.top.cells
  }

  for tally in tallies {
    vote.challenge(Tally { tile: tally.tile, cells: tally.cells + cells[tally.tile] })
  }
}

inline fn wipe_chain(groups: Groups, parts: [Part], start: u32, edit cells: [Int]) {
  proved require go_back(parts),
    every tile, count in cells { count == 0 or chained_cells(parts, groups, start, tile) > 0 }
  claim every count in cells { count == 0 }

  var at = start
  while at != no_part {
    invariant every tile, count in cells {
      count == 0 or chained_cells(parts, groups, at, tile) > 0
    }

    groups.with_tallies(groups.all[parts[at].group], tallies => wipe(tallies, edit cells))
    at = parts[at].next
  }
}

inline fn wipe(tallies: [Tally], edit cells: [Int]) {
  claim every tile, count in cells {
    count == 0 or (count == (old cells)[tile] and cells_of(tallies, tile) == 0)
  }

  for tally in tallies { cells[tally.tile] = 0 }
}
