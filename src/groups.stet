// A *group* is all the cells that have one pattern of kinds. At first each window is a group of
// its own. As kinds merge, groups whose patterns become alike are pooled.
import ./neighbors { Neighbors }
import ./pattern { Kind, Shape, center, mask_of, outside, shape_by_mask }
import ./survey { Survey, TileId, Window }

pub type GroupId = u32

const lookahead = 32

// A pattern of kinds.
pub data Key { neighbors: Neighbors, kind: Kind }

pub data Tally { tile: TileId, cells: Size }

// Whether a tile is commoner than another. The lower tile wins a tie.
pub inline fn Tally.beats(self, other: Tally) -> Bool {
  (@cells > other.cells) | ((@cells == other.cells) & (@tile < other.tile))
}

// All that decides which tile the rules give a group. `hits` are the cells that have its shape's.
pub data Vote { cells: Size, top: Tally, hits: Size }

// How many of the cells no rule could paint. Merges only pool more cells, so they never get fewer.
pub fn Vote.conflicts(self) -> Int { @cells - @top.cells }

pub inline fn Vote.challenge(edit self, tally: Tally) {
  if tally.beats(@top) { @top = tally }
}

// Adds a tile that hasn't been counted yet.
pub inline fn Vote.add(edit self, tally: Tally, shapes_tile: TileId) {
  @cells += tally.cells
  if tally.tile == shapes_tile { @hits = tally.cells }
  @challenge(tally)
}

pub type Group {
  pub readonly neighbors: Neighbors,
  pub readonly amount: u32,    // how many cells there are, or if it's mixed, its place in `mixes`
  pub readonly next: GroupId,  // the windows that have been pooled form a ring
  pub readonly kind: Kind,
  pub readonly tile: TileId,      // of the window with this number
  pub readonly mask: u8,          // of the neighbors that continue its terrain
  pub readonly is_at_edge: Bool,  // whether a neighbor is outside the level
  pub readonly is_mixed: Bool,
}

pub inline fn Group.key(self) -> Key { Key { neighbors: @neighbors, kind: @kind } }

// Its pattern once one kind has joined another.
pub inline fn Group.merged_key(self, from: Kind, into: Kind) -> Key {
  Key {
    neighbors: @neighbors.replacing(from, into),
    kind: if @kind == from { into } else { @kind },
  }
}

pub inline fn Group.has_only(self, tile: TileId) -> Bool { (@tile == tile) & (not @is_mixed) }

pub inline fn Group.shape(self) -> Shape { shape_by_mask[@mask] }

pub type Groups {
  pub readonly all: List<Group>,

  // The tiles of each group that has several, or too many cells for `amount`. A *mix* begins with
  // how many tiles and cells it has. Its tallies follow, the top one first, in room for a power
  // of 2.
  mixes: List<Tally>,
  gone: List<u64>,  // a bit for each group that has been pooled into another
  live_count: Size,
  ruled: List<u64>,  // a bit by hash, which is set for every pattern that has had an exact rule

  // A hash table. Each slot is 0, or has a group's number + 1 under some bits of its hash. A slot
  // is left behind when its group changes, until there are so many that the table is made again.
  slots: List<u32>,
  slots_used: Size,
  id_mask: u32,
}

// Whether each number below the count is there once.
pub spec fn is_numbering(numbers: [GroupId], count: Int) -> Bool {
  numbers.size == count
    and (every id, number in numbers {
      number < count and every earlier in 0..id { numbers[earlier] != number }
    })
    and every number in 0..count {
      any id in 0..count { numbers[id] == number }
    }
}

// Returns the group that each window starts as, by the window's id. Most merges are of rare tiles,
// so windows with the same rarest tile are put together, where they're read with fewer cache
// misses.
pub fn number_windows(survey: Survey) -> List<GroupId> {
  claim is_numbering(result, survey.window_count)

  numbers = number_by_rarity(survey.windows_of)
  var is_taken = List.filled(survey.window_count, false)
  for id, number in numbers {
    invariant is_taken.size == survey.window_count
    invariant every other, is_other_taken in is_taken {
      is_other_taken == any earlier in 0..id { numbers[earlier] == other }
    }

    invariant every at in 0..id {
      numbers[at] < is_taken.size and every earlier in 0..at { numbers[earlier] != numbers[at] }
    }

    if replace(edit is_taken[number], true) { panic("no two windows have one number") }
  }

  if numbers.size != is_taken.size or is_taken.has(false) { panic("every number has a window") }
  numbers
}

fn number_by_rarity(windows_of: [List<Window>]) -> List<GroupId> {
  by_rarity =
    windows_of.map(windows => windows.sum(window => window.cells)).sorted_indexes((a, b) => a < b)
  var ranks = List.filled(1 << 16, u16(0))
  ranks[outside] = outside
  for rank, tile in by_rarity { ranks[tile] = u16(rank) }

  var numbers = List.filled(windows_of.sum(windows => windows.size), u32(0))
  var next_by_rank = List.filled(windows_of.size, u32(0)), total = u32(0)
  for windows in windows_of {
    for window in windows { next_by_rank[least_rank(window, ranks)] += 1 }
  }

  for edit next in next_by_rank { (next, total) = (total, total + next) }
  for windows in windows_of {
    for window in windows {
      edit next = next_by_rank[least_rank(window, ranks)]
      numbers[window.id] = next
      next += 1
    }
  }

  numbers
}

inline fn least_rank(window: Window, ranks: [u16]) -> u16 {
  var least = outside
  for tile in window.tiles { least = min(least, ranks[tile]) }
  least
}

const blank = Group {
  neighbors: Neighbors { low: 0, high: 0 },
  amount: 0,
  next: 0,
  kind: 0,
  tile: 0,
  mask: 0,
  is_at_edge: false,
  is_mixed: false,
}

pub fn Groups.of(windows_of: [List<Window>], numbers: [GroupId]) -> Groups {
  count = numbers.size
  var groups = Groups {
    all: List.filled(count, blank),
    mixes: [],
    gone: List.filled(count.ceil_div(64), u64(0)),
    live_count: count,
    ruled: List.filled(1 << (count / 64).bit_width(), u64(0)),
    slots: [],
    slots_used: 0,
    id_mask: u32((1 << count.bit_width()) - 1),
  }

  for windows in windows_of {
    for window in windows {
      tile = window.tiles[center]
      neighbors = Neighbors.of(window.tiles)
      is_mixed = window.cells > u32.max_value()
      groups.all[numbers[window.id]] = Group {
        neighbors,
        amount: u32(if is_mixed { groups.add_mix(tile, window.cells) } else { window.cells }),
        next: numbers[window.id],
        kind: tile,
        tile,
        mask: mask_of(window.tiles),
        is_at_edge: neighbors.has(outside),
        is_mixed,
      }
    }
  }

  groups.make_table()
  groups
}

// Returns its place.
fn Groups.add_mix(edit self, tile: TileId, cells: Size) -> Int {
  @mixes.extend([Tally { tile: 1, cells }, Tally { tile, cells }, Tally { tile, cells: 0 }])
  @mixes.size - 3
}

inline fn Groups.tallies(self, mix: u32) -> [Tally] { @mixes[mix + 1..mix + 1 + @mixes[mix].tile] }

pub inline fn Groups.is_live(self, id: GroupId) -> Bool { (@gone[id >> 6] >> (id & 63)) & 1 == 0 }

// Appends the wanted ones of some groups, leaving out those that have been pooled. They're far
// apart in memory, so each is fetched well before it's read.
pub inline fn Groups.select(
  self,
  ids: [GroupId],
  edit chosen: List<GroupId>,
  is_wanted: fn(Group) -> Bool,
) {
  start = chosen.size
  var end = start
  chosen.extend(ids)
  for id in ids {
    chosen[end] = id
    end += Int(@is_live(id))
  }

  for id in chosen[start..min(start + lookahead, end)] { @all.prefetch(id) }
  var kept = start
  for at in start..end {
    if at + lookahead < end { @all.prefetch(chosen[at + lookahead]) }
    group = @all[chosen[at]]
    @prefetch_tallies(group)
    chosen[kept] = chosen[at]
    kept += Int(is_wanted(group))
  }

  chosen.truncate(kept)
}

// Visits each window of some groups, with its group's place among them. Following the rings side by
// side lets their loads overlap.
pub inline fn Groups.each_window(self, ids: [GroupId], visit: fn(Int, GroupId)) {
  var walks = List.filled_by(ids.size, at => (at, ids[at]))
  while not walks.is_empty() {
    var going_on = 0
    for step in 0..walks.size {
      (at, window) = walks[step]
      visit(at, window)
      next = @all[window].next
      @all.prefetch(next)
      walks[going_on] = (at, next)
      going_on += Int(next != ids[at])
    }

    walks.truncate(going_on)
  }
}

pub inline fn Groups.each_tally(self, group: Group, visit: fn(Tally)) {
  if group.is_mixed {
    for tally in @tallies(group.amount) { visit(tally) }
  } else {
    visit(Tally { tile: group.tile, cells: group.amount })
  }
}

pub inline fn Groups.has_either(self, group: Group, first: TileId, second: TileId) -> Bool {
  if group.is_mixed {
    @tallies(group.amount).any(tally => tally.tile == first or tally.tile == second)
  } else {
    (group.tile == first) | (group.tile == second)
  }
}

pub inline fn Groups.vote(self, group: Group, shapes_tile: TileId) -> Vote {
  if group.is_mixed {
    tallies = @tallies(group.amount)
    hits = tallies.first_where(tally => tally.tile == shapes_tile)?.cells else 0
    return Vote { cells: @mixes[group.amount].cells, top: tallies[0], hits }
  }

  Vote {
    cells: group.amount,
    top: Tally { tile: group.tile, cells: group.amount },
    hits: if group.tile == shapes_tile { group.amount } else { 0 },
  }
}

pub inline fn Key.hash(self) -> u64 {
  first = (@neighbors.low ^ 0x243f_6a88_85a3_08d3) *% 0x9e37_79b9_7f4a_7c15
  second = (@neighbors.high +% u64(@kind) *% 0xa409_3822_299f_31d1) +% first.rotate_left(29)
  (second ^ (second >> 32)) *% 0xd6e8_feb8_6659_fd93
}

inline fn Groups.home(self, hash: u64) -> Int { Int(hash.mul_high(u64(@slots.size))) }

inline fn Groups.tag(self, hash: u64) -> u32 { u32.wrap(hash) & ~@id_mask }

// A lookup waits for memory three times, so a batch of them is fetched in these three stages.
pub inline fn Groups.prefetch_slot(self, hash: u64) { @slots.prefetch(@home(hash)) }

pub inline fn Groups.prefetch_match(self, hash: u64) {
  var found = u32(0)
  for slot in @slots[@home(hash)..].first_items(4) {
    found |= if slot & ~@id_mask == @tag(hash) { slot & @id_mask } else { 0 }
  }

  @all.prefetch(max(Int(found) - 1, 0))
}

pub inline fn Groups.prefetch_tallies(self, group: Group) {
  @mixes.prefetch(Int(group.is_mixed) * group.amount)
}

pub inline fn Groups.find(self, key: Key, hash: u64) -> GroupId? {
  var at = @home(hash)
  while @slots[at] != 0 {
    if @slots[at] & ~@id_mask == @tag(hash) {
      id = (@slots[at] & @id_mask) - 1
      if @all[id].key() == key { return id }
    }

    at = if at + 1 == @slots.size { 0 } else { at + 1 }
  }

  none
}

inline fn Groups.ruled_word(self, hash: u64) -> Int { Int(hash >> 20) & (@ruled.size - 1) }

pub inline fn Groups.may_have_rule(self, hash: u64) -> Bool {
  (@ruled[@ruled_word(hash)] >> ((hash >> 14) & 63)) & 1 == 1
}

pub fn Groups.note_rule(edit self, hash: u64) {
  @ruled[@ruled_word(hash)] |= u64(1) << ((hash >> 14) & 63)
}

inline fn Groups.enter(edit self, id: GroupId, hash: u64) {
  var at = @home(hash)
  while @slots[at] != 0 {
    at = if at + 1 == @slots.size { 0 } else { at + 1 }
  }

  @slots[at] = @tag(hash) | (id + 1)
  @slots_used += 1
}

fn Groups.make_table(edit self) {
  @slots = []
  (@slots, @slots_used) = (List.filled(5 * @live_count / 2 + 8, u32(0)), 0)
  for id in 0..@all.size {
    if @all.get(id + 16) is some(later) { @prefetch_slot(later.key().hash()) }
    if @is_live(u32(id)) { @enter(u32(id), @all[id].key().hash()) }
  }
}

// Gives a group a pattern that no other has.
pub inline fn Groups.rename(edit self, id: GroupId, key: Key, mask: u8) {
  edit group = @all[id]
  (group.neighbors, group.kind, group.mask) = (key.neighbors, key.kind, mask)
  if 10 * @slots_used < 7 * @slots.size { @enter(id, key.hash()) } else { @make_table() }
}

// The group that's pooled keeps its pattern. That names a kind which is gone, so it's never found.
pub fn Groups.pool(edit self, from: GroupId, into: GroupId) {
  (giver, taker) = (copy @all[from], copy @all[into])
  (@all[from].next, @all[into].next) = (taker.next, giver.next)
  @gone[from >> 6] |= u64(1) << (from & 63)
  @live_count -= 1
  if not (giver.is_mixed or taker.is_mixed)
      and giver.tile == taker.tile
      and taker.amount.checked_add(giver.amount) is some(sum) {
    @all[into].amount = sum
    return
  }

  var mix = if taker.is_mixed { Int(taker.amount) } else { @add_mix(taker.tile, taker.amount) }
  if giver.is_mixed {
    for at in 0..@tallies(giver.amount).size { @add_to_mix(edit mix, @tallies(giver.amount)[at]) }
  } else {
    @add_to_mix(edit mix, Tally { tile: giver.tile, cells: giver.amount })
  }

  (@all[into].is_mixed, @all[into].amount) = (true, u32(mix))
}

// A mix that's full is moved.
fn Groups.add_to_mix(edit self, edit mix: Int, more: Tally) {
  size = Int(@mixes[mix].tile)
  place = @tallies(u32(mix)).find_where(tally => tally.tile == more.tile) else size
  if place == size {
    if size > 1 and size.is_power_of_two() {
      moved = @mixes.size
      @mixes.grow_by(1 + 2 * size, more)
      @mixes.copy_items(mix, moved, 1 + size)
      mix = moved
    }

    @mixes[mix].tile += 1
    @mixes[mix + 1 + place] = Tally { tile: more.tile, cells: 0 }
  }

  @mixes[mix].cells += more.cells
  @mixes[mix + 1 + place].cells += more.cells
  if @mixes[mix + 1 + place].beats(@mixes[mix + 1]) { @mixes.swap(mix + 1, mix + 1 + place) }
}
