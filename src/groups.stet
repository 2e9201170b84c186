// A *group* is all the cells that have one pattern of kinds. At first each window is a group of
// its own. As kinds merge, groups whose patterns become alike are pooled.
part proofs/groups

import ./mixes {
  add_mix, add_to_mix, add_whole_mix, cells_of, is_mix, mix_end, mix_tallies, spares_others,
  tallies_at, tallies_have_cells,
}
import ./neighbors { Neighbors }
import ./pattern { Kind, Pattern, Shape, center, joined_pattern, mask_of, outside, shape_by_mask }
import ./probing { all_are_passed, entering, finds, is_passed }
import ./survey { Survey, TileId, Window, are_listed, are_windows }
import ./view { View }

pub type GroupId = u32

const lookahead = 32

// A pattern of kinds.
pub data Key { neighbors: Neighbors, kind: Kind }

pub spec fn Key.pattern(self) -> Pattern { @neighbors.pattern(@kind) }

pub data Tally { tile: TileId, cells: Size }

// Whether a tile is commoner than another. The lower tile wins a tie.
pub inline fn Tally.beats(self, other: Tally) -> Bool {
  (@cells > other.cells) | ((@cells == other.cells) & (@tile < other.tile))
}

// All that decides which tile the rules give a group. `hits` are the cells that have its shape's.
pub data Vote { cells: Size, top: Tally, hits: Size }

// How many of the cells no rule could paint. Merges only pool more cells, so they never get fewer.
pub fn Vote.conflicts(self) -> Int { @cells - @top.cells }

pub inline fn Vote.challenge(edit self, tally: Tally) {
  if tally.beats(@top) { @top = tally }
}

// Adds a tile that hasn't been counted yet.
pub inline fn Vote.add(edit self, tally: Tally, shapes_tile: TileId) {
  @cells += tally.cells
  if tally.tile == shapes_tile { @hits = tally.cells }
  @challenge(tally)
}

pub type Group {
  pub readonly neighbors: Neighbors,
  pub readonly amount: u32,    // how many cells there are, or if it's mixed, its place in `mixes`
  pub readonly next: GroupId,  // the windows that have been pooled form a ring
  pub readonly kind: Kind,
  pub readonly tile: TileId,      // of the window with this number
  pub readonly mask: u8,          // of the neighbors that continue its terrain
  pub readonly is_at_edge: Bool,  // whether a neighbor is outside the level
  pub readonly is_mixed: Bool,
}

pub inline fn Group.key(self) -> Key { Key { neighbors: @neighbors, kind: @kind } }

pub spec fn Group.pattern(self) -> Pattern { @neighbors.pattern(@kind) }

// Its pattern once one kind has joined another.
pub inline fn Group.merged_key(self, from: Kind, into: Kind) -> Key {
  claim result.pattern() == joined_pattern(@pattern(), from, into)

  Key {
    neighbors: @neighbors.replacing(from, into),
    kind: if @kind == from { into } else { @kind },
  }
}

pub inline fn Group.has_only(self, tile: TileId) -> Bool { (@tile == tile) & (not @is_mixed) }

pub inline fn Group.shape(self) -> Shape { shape_by_mask[@mask] }

pub type Groups {
  pub readonly all: List<Group>,
  mixes: List<Tally>,  // for each group that has several tiles, or too many cells for `amount`
  gone: List<u64>,     // a bit for each group that has been pooled into another
  live_count: Size,
  table: Table,
  pub readonly windows: ProofOnly<List<Window>>,
  pub readonly numbers: ProofOnly<List<GroupId>>,  // by a window's id, the group that it started as
  rings: ProofOnly<Rings>,
}
  claim @all.size == @windows.size
    and @all.size <= 64 * @gone.size
    and is_numbering(@numbers, @all.size)
  claim every id, window in @windows {
    window.id == id and @all[@numbers[id]].tile == window.tiles[center]
  }
  claim @rings.link(@all, @gone) and have_mixes(@all, @mixes)
  claim @table.is_for(@all.size) and @table.has_all(@all, @gone)

  // A live group has the cells of its windows, and a pattern that no other has.
  claim every id, group in @all {
    every tile: Int? {
      is_gone(@gone, id)
        or counted_cells(group, @mixes, tile)
          == owned_cells(@windows, @rings.owners, @numbers, id, tile)
    }
  }
  claim every id, group in @all {
    every other in 0..id {
      is_gone(@gone, id) or is_gone(@gone, other) or @all[other].key() != group.key()
    }
  }

// Whether this is a group that hasn't been pooled.
pub spec fn Groups.has(self, id: Int) -> Bool { id < @all.size and not is_gone(@gone, id) }

pub spec fn Groups.pattern(self, id: Int) -> Pattern { @all.get(id)?.pattern() else [outside; 9] }

pub spec fn Groups.owner(self, window: Window) -> Int { owner_in(@rings.owners, @numbers, window) }

pub spec fn Groups.tallies_of(self, group: Group) -> [Tally] { tallies_in(group, @mixes) }

// How many of a group's cells have a tile, or with none, how many it has.
pub spec fn Groups.cells(self, id: Int, tile: Int?) -> Int {
  if @all.get(id) is some(group) { counted_cells(group, @mixes, tile) } else { 0 }
}

// Finds groups by their keys. Each slot is 0, or has a group's number + 1 under some bits of its
// hash. A slot is left behind when its group changes, until there are so many that the table is
// made again.
data Table { slots: List<u32>, used: Size = 0, id_mask: u32 }

// Whether each number below the count is there once.
pub spec fn is_numbering(numbers: [GroupId], count: Int) -> Bool {
  numbers.size == count
    and (every id, number in numbers {
      number < count and every earlier in 0..id { numbers[earlier] != number }
    })
    and every number in 0..count {
      any id in 0..count { numbers[id] == number }
    }
}

// Returns the group that each window starts as, by the window's id. Most merges are of rare tiles,
// so windows with the same rarest tile are put together, where they're read with fewer cache
// misses.
pub fn number_windows(survey: Survey) -> List<GroupId> {
  claim is_numbering(result, survey.window_count)

  numbers = number_by_rarity(survey.windows_of)
  var is_taken = List.filled(survey.window_count, false)
  for id, number in numbers {
    invariant every other, is_other_taken in is_taken {
      is_other_taken == any earlier in 0..id { numbers[earlier] == other }
    }

    invariant every at in 0..id {
      numbers[at] < is_taken.size and every earlier in 0..at { numbers[earlier] != numbers[at] }
    }

    if replace(edit is_taken[number], true) { panic("no two windows have one number") }
  }

  if numbers.size != is_taken.size or is_taken.has(false) { panic("every number has a window") }
  numbers
}

fn number_by_rarity(windows_of: [List<Window>]) -> List<GroupId> {
  by_rarity =
    windows_of.map(windows => windows.sum(window => window.cells)).sorted_indexes((a, b) => a < b)
  var ranks = List.filled(1 << 16, u16(0))
  ranks[outside] = outside
  for rank, tile in by_rarity { ranks[tile] = u16(rank) }

  var numbers = List.filled(windows_of.sum(windows => windows.size), u32(0))
  var next_by_rank = List.filled(windows_of.size, u32(0)), total = u32(0)
  for windows in windows_of {
    for window in windows { next_by_rank[least_rank(window, ranks)] += 1 }
  }

  for edit next in next_by_rank { (next, total) = (total, total + next) }
  for windows in windows_of {
    for window in windows {
      edit next = next_by_rank[least_rank(window, ranks)]
      numbers[window.id] = next
      next += 1
    }
  }

  numbers
}

inline fn least_rank(window: Window, ranks: [u16]) -> u16 {
  var least = outside
  for tile in window.tiles { least = min(least, ranks[tile]) }
  least
}

const blank = Group {
  neighbors: Neighbors { low: 0, high: 0 },
  amount: 0,
  next: 0,
  kind: 0,
  tile: 0,
  mask: 0,
  is_at_edge: false,
  is_mixed: false,
}

// `windows` are the same as `windows_of`, by their ids.
pub fn Groups.of(
  windows_of: [List<Window>],
  windows: ProofOnly<List<Window>>,
  numbers: [GroupId],
) -> Groups {
  proved require are_listed(windows_of, windows),
    are_windows(windows, windows_of.size),
    is_numbering(numbers, windows.size)
  claim result.windows == windows and result.numbers == numbers
  claim every id, window in windows {
    group = result.all[numbers[id]]
    result.owner(window) == numbers[id]
      and group.pattern() == window.tiles
      and group.mask == mask_of(window.tiles)
  }

  count = numbers.size
  (all, mixes) = lone_groups(windows_of, windows, numbers)
  gone = List.filled(count.ceil_div(64), u64(0))
  spec rings = Rings.apart(count)
  prove rings.link(all, gone)
  prove every at, number in numbers {
    every tile: Int? {
      counted_cells(all[number], mixes, tile)
        == owned_cells(windows, rings.owners, numbers, number, tile)
    }
  } by {
    owned_alone(windows, rings.owners, numbers, at, tile)
  }

  table = Table.of(all, gone, count)
  Groups {
    all,
    mixes,
    gone,
    live_count: count,
    table,
    windows,
    numbers: proof_only(numbers),
    rings: proof_only(rings),
  }
}

// Returns a group for each window, and their mixes.
fn lone_groups(
  windows_of: [List<Window>],
  windows: ProofOnly<List<Window>>,
  numbers: [GroupId],
) -> (List<Group>, List<Tally>) {
  proved require are_listed(windows_of, windows),
    are_windows(windows, windows_of.size),
    is_numbering(numbers, windows.size)
  claim result.0.size == numbers.size and have_mixes(result.0, result.1)
  claim every id, window in windows {
    is_alone(result.0[numbers[id]], result.1, window, numbers[id])
  }

  var all = List.filled(numbers.size, blank), mixes = List<Tally>()
  for tile, of_tile in windows_of {
    for at, window in of_tile {
      invariant every id, other in windows {
        if other.tiles[center] < tile or of_tile[..at].has(other) {
          is_alone(all[numbers[id]], mixes, other, numbers[id])
        }
      }

      put_alone(edit all, edit mixes, window, numbers[window.id])
    }
  }

  (all, mixes)
}

inline fn put_alone(edit all: [Group], edit mixes: List<Tally>, window: Window, number: GroupId) {
  proved require have_mixes(all, mixes)
  claim have_mixes(all, mixes) and keep_cells(all, mixes, old all, old mixes, number)
  claim number < all.size
    and is_alone(all[number], mixes, window, number)
    and all == (old all).with_item_at(number, all[number])

  tile = window.tiles[center]
  neighbors = Neighbors.of(window.tiles)
  is_mixed = window.cells > u32.max_value()
  all[number] = Group {
    neighbors,
    amount: u32(if is_mixed { add_mix(edit mixes, tile, window.cells) } else { window.cells }),
    next: number,
    kind: tile,
    tile,
    mask: mask_of(window.tiles),
    is_at_edge: neighbors.has(outside),
    is_mixed,
  }

  proof mixes_stay(old all, old mixes, number, all[number], mixes)
}

// Only for a group that's mixed.
pub inline fn Groups.tallies(self, group: Group) -> [Tally] {
  claim if group.is_mixed { result == @tallies_of(group) }

  tallies_at(@mixes, group.amount)
}

inline fn is_live_in(gone: [u64], id: GroupId) -> Bool {
  claim result == not is_gone(gone, id)

  (gone[id >> 6] >> (id & 63)) & 1 == 0
}

pub inline fn Groups.is_live(self, id: GroupId) -> Bool { is_live_in(@gone, id) }

// Appends the wanted ones of some groups, leaving out those that have been pooled. They're far
// apart in memory, so each is fetched well before it's read.
pub inline fn Groups.select(
  self,
  ids: [GroupId],
  edit chosen: List<GroupId>,
  is_wanted: fn(Group) -> Bool,
) {
  claim chosen.size >= old chosen.size and chosen[..old chosen.size] == old chosen
  claim every id: GroupId {
    chosen.count_of(id)
      == (old chosen).count_of(id)
        + if @has(id) and is_wanted(@all[id]) { ids.count_of(id) } else { 0 }
  }

  start = chosen.size
  end = @append_live(ids, edit chosen)
  spec live = chosen[start..end]
  for id in chosen[start..min(start + lookahead, end)] { @all.prefetch(id) }
  var kept = start
  for at in start..end {
    invariant every later in at..end { chosen[later] == live[later - start] }
    invariant every id: GroupId {
      chosen[..kept].count_of(id)
        == (old chosen).count_of(id)
          + if id < @all.size and is_wanted(@all[id]) { live[..at - start].count_of(id) } else { 0 }
    }

    if at + lookahead < end { @all.prefetch(chosen[at + lookahead]) }
    group = @all[chosen[at]]
    @prefetch_tallies(group)
    spec before = chosen[..kept]
    chosen[kept] = chosen[at]
    prove chosen[..kept] == before and chosen[..kept + 1] == before + [live[at - start]]
    kept += Int(is_wanted(group))
  }

  chosen.truncate(kept)
}

// Returns where they end. The list may have more after that.
inline fn Groups.append_live(self, ids: [GroupId], edit chosen: List<GroupId>) -> Int {
  spec start = old chosen.size
  claim start <= result <= chosen.size and chosen[..start] == old chosen
  claim every id: GroupId {
    chosen[start..result].count_of(id) == if is_gone(@gone, id) { 0 } else { ids.count_of(id) }
  }

  var end = chosen.size
  chosen.extend(ids)
  for at, id in ids {
    invariant start <= end <= start + at
      and chosen.size == start + ids.size
      and chosen[..start] == old chosen
    invariant every other: GroupId {
      chosen[start..end].count_of(other)
        == if is_gone(@gone, other) { 0 } else { ids[..at].count_of(other) }
    }

    chosen[end] = id
    end += Int(@is_live(id))
  }

  end
}

// Asks for a group's windows that have either of two tiles, or with none, for all of them.
pub data Request { group: GroupId, tiles: (TileId, TileId)? = none }

pub inline fn Request.wants(self, tile: TileId) -> Bool {
  (first, second) = @tiles else return true
  (tile == first) | (tile == second)
}

// Whether it asks for the window with this number.
pub spec fn Request.takes(self, groups: Groups, window: Int) -> Bool {
  groups.rings.owners.get(window) == @group
    and groups.all.get(window) is some(first)
    and @wants(first.tile)
}

// A request, and how far along its group's ring it has got.
data Walk { request: Request, window: GroupId }

// Returns the requested windows, as the groups that they started as. Following the rings side by
// side lets their loads overlap.
pub inline fn Groups.requested_windows(self, requests: [Request]) -> List<GroupId> {
  proved require every request in requests { @has(request.group) }
  claim every id, window in @windows {
    result.count_of(@numbers[id]) == requests.count(
      request => request.group == @owner(window) and request.wants(window.tiles[center])
    )
  }

  var walks = requests.map(request => Walk { request, window: request.group })
  var taken = List<GroupId>()
  var done = 0
  proof @windows_have_owners()
  while done < walks.size {
    invariant 0 <= done <= walks.size
    invariant every walk in walks {
      walk.window < @all.size and @rings.owners[walk.window] == walk.request.group
    }

    invariant every window in 0..@all.size {
      taken.count(number => number == window)
          + walks[done..].count(walk => walk.will_take(self, window))
        == requests.count(request => request.takes(self, window))
    }

    walk = copy walks[done]
    proof walk_goes_on(self, walk)
    group = @all[walk.window]
    @all.prefetch(group.next)
    if walk.request.wants(group.tile) { taken.push(walk.window) }
    spec later = walks[done + 1..]
    prove walks[done..] == [walk] + later
    if group.next != walk.request.group { walks.push(Walk { ..walk, window: group.next }) }
    done += 1
    prove walks[done..]
      == if group.next != walk.request.group {
        later + [Walk { ..walk, window: group.next }]
      } else {
        later
      }
  }

  prove every number in @numbers {
    taken.count(other => other == Int(number))
      == requests.count(request => request.takes(self, number))
  } by {
    prove number < @all.size and walks[done..].size == 0
  }

  prove every id, window in @windows {
    taken.count_of(@numbers[id]) == taken.count(number => number == Int(@numbers[id]))
      and requests.count(request => request.takes(self, @numbers[id])) == requests.count(
        request => request.group == @owner(window) and request.wants(window.tiles[center])
      )
  }

  taken
}

pub inline fn Groups.with_tallies(self, group: Group, visit: fn([Tally])) {
  if group.is_mixed {
    visit(@tallies(group))
  } else {
    visit([Tally { tile: group.tile, cells: group.amount }])
  }
}

pub inline fn Groups.has_either(self, group: Group, first: TileId, second: TileId) -> Bool {
  claim result
    or (cells_of(@tallies_of(group), first) == 0 and cells_of(@tallies_of(group), second) == 0)

  if group.is_mixed {
    @tallies(group).any(tally => tally.tile == first or tally.tile == second)
  } else {
    (group.tile == first) | (group.tile == second)
  }
}

// Whether a tile with so many cells has none, or doesn't beat the top one.
pub spec fn holds_off(top: Tally, tile: TileId, cells: Int) -> Bool {
  cells == 0 or cells < top.cells or (cells == top.cells and top.tile <= tile)
}

// Whether a vote is that of these cells. The tile of its top only matters if that has cells.
pub spec fn Vote.is_over(self, cells: fn(Int) -> Int, shapes_tile: TileId) -> Bool {
  @hits == cells(shapes_tile)
    and @top.cells == cells(@top.tile)
    and every tile: TileId { holds_off(@top, tile, cells(tile)) }
}

pub spec fn Vote.counts(self, tallies: [Tally], shapes_tile: TileId) -> Bool {
  @is_over(tile => cells_of(tallies, tile), shapes_tile)
}

pub inline fn Groups.vote(self, group: Group, shapes_tile: TileId) -> Vote {
  claim if @all.has(group) { result.counts(@tallies_of(group), shapes_tile) }

  proof if @all.has(group) { tallies_have_cells(@tallies_of(group)) }
  if group.is_mixed {
    tallies = @tallies(group)
    hits = tallies.first_where(tally => tally.tile == shapes_tile)?.cells else 0
    return Vote { cells: @mixes[group.amount].cells, top: tallies[0], hits }
  }

  Vote {
    cells: group.amount,
    top: Tally { tile: group.tile, cells: group.amount },
    hits: if group.tile == shapes_tile { group.amount } else { 0 },
  }
}

pub inline fn Groups.cell_count(self, id: GroupId) -> Int {
  claim result == @cells(id, none)

  if @all[id].is_mixed { @mixes[@all[id].amount].cells } else { @all[id].amount }
}

pub inline fn Key.hash(self) -> u64 {
  first = (@neighbors.low ^ 0x243f_6a88_85a3_08d3) *% 0x9e37_79b9_7f4a_7c15
  second = (@neighbors.high +% u64(@kind) *% 0xa409_3822_299f_31d1) +% first.rotate_left(29)
  (second ^ (second >> 32)) *% 0xd6e8_feb8_6659_fd93
}

inline fn Table.home(self, hash: u64) -> Int { Int(hash.mul_high(u64(@slots.size))) }

inline fn Table.tag(self, hash: u64) -> u32 { u32.wrap(hash) & ~@id_mask }

// A lookup waits for memory three times, so a batch of them is fetched in these three stages.
pub inline fn Groups.prefetch_slot(self, hash: u64) { @table.slots.prefetch(@table.home(hash)) }

pub inline fn Groups.prefetch_match(self, hash: u64) {
  var found = u32(0)
  for slot in @table.slots[@table.home(hash)..].first_items(4) {
    found |= if slot & ~@table.id_mask == @table.tag(hash) { slot & @table.id_mask } else { 0 }
  }

  @all.prefetch(max(Int(found) - 1, 0))
}

pub inline fn Groups.prefetch_tallies(self, group: Group) {
  @mixes.prefetch(Int(group.is_mixed) * group.amount)
}

pub inline fn Groups.find(self, key: Key, hash: u64) -> GroupId? {
  claim if result is some(id) { @has(id) and @all[id].key() == key }
  claim if result is none and hash == key.hash() {
    every id, group in @all { not @has(id) or group.key() != key }
  }

  table = @table
  home = table.home(hash)
  var at = home
  while table.slots[at] != 0 {
    invariant every slot, entry in table.slots {
      id = Int(entry & table.id_mask) - 1
      if is_passed(slot, home, at) and entry & ~table.id_mask == table.tag(hash) and @has(id) {
        @all[id].key() != key
      }
    }

    if table.slots[at] & ~table.id_mask == table.tag(hash) {
      id = (table.slots[at] & table.id_mask) - 1
      if @all[id].key() == key and @is_live(id) { return id }
    }

    at = if at + 1 == table.slots.size { 0 } else { at + 1 }
  }

  proof all_are_passed(table.slots, home, at)
  prove every id in 0..@all.size {
    not (@has(id) and hash == key.hash() and @all[id].key() == key)
  } by {
    if @has(id) and hash == key.hash() and @all[id].key() == key {
      entry = table.tag(hash) | u32(id + 1)
      prove entry & table.id_mask == id + 1
        and entry & ~table.id_mask == table.tag(hash)
        and entry != 0
    }
  }

  none
}

inline fn Table.enter(edit self, id: GroupId, key: Key) {
  proved require @is_for(id + 1)
  claim @has(id, key) and @slots.size == old @slots.size and @id_mask == old @id_mask
  claim every other: Int {
    every other_key: Key {
      if (old self).has(other, other_key) { @has(other, other_key) }
    }
  }

  hash = key.hash()
  home = @home(hash)
  var at = home
  while @slots[at] != 0 {
    at = if at + 1 == @slots.size { 0 } else { at + 1 }
  }

  entry = @tag(hash) | (id + 1)
  proof entering(@slots, home, at, entry)
  @slots[at] = entry
  @used += 1
}

fn Table.of(all: [Group], gone: [u64], live_count: Size) -> Table {
  claim result.is_for(all.size) and result.has_all(all, gone)

  id_mask = u32((1 << all.size.bit_width()) - 1)
  var table = Table { slots: List.filled(5 * live_count / 2 + 8, u32(0)), id_mask }
  for id, group in all {
    invariant table.is_for(all.size) and table.has_all(all[..id], gone)

    if all.get(id + 16) is some(later) { table.slots.prefetch(table.home(later.key().hash())) }
    if is_live_in(gone, u32(id)) { table.enter(u32(id), group.key()) }
  }

  table
}

// Gives a group a pattern that no other has.
pub inline fn Groups.rename(edit self, id: GroupId, key: Key, mask: u8) {
  proved require every other, group in @all { not @has(other) or group.key() != key }
  claim @is_like(old self) and id < @all.size and @all[id].key() == key and @all[id].mask == mask
  claim @all == (old @all).with_item_at(id, @all[id])
  claim every other: Int { @has(other) == (old self).has(other) }
  claim every window in @windows { @owner(window) == (old self).owner(window) }

  edit group = @all[id]
  (group.neighbors, group.kind, group.mask) = (key.neighbors, key.kind, mask)
  proof rings_stay(@rings, @all, old @all, @gone)
  if 10 * @table.used < 7 * @table.slots.size {
    @table.enter(id, key)
  } else {
    @table.slots = []
    @table = Table.of(@all, @gone, @live_count)
  }
}

pub spec fn Groups.is_like(self, other: Groups) -> Bool {
  @windows == other.windows and @numbers == other.numbers
}

// The group that's pooled keeps its pattern, but is never found again.
pub fn Groups.pool(edit self, from: GroupId, into: GroupId) {
  proved require @has(from), @has(into), from != into
  claim @is_like(old self)
  claim every id, group in @all {
    group.key() == (old @all)[id].key() and group.mask == (old @all)[id].mask
  }

  claim every id: Int { @has(id) == (id != from and (old self).has(id)) }
  claim every window in @windows {
    @owner(window) == if (old self).owner(window) == from { into } else { (old self).owner(window) }
  }

  (giver, taker) = (copy @all[from], copy @all[into])
  add_cells(edit @all, edit @mixes, from, into)
  (@all[from].next, @all[into].next) = (taker.next, giver.next)
  mark_gone(edit @gone, from)
  @live_count -= 1
  proof rings_join(@rings, @all, @gone, old @all, old @gone, from, into)
  @rings = proof_only(@rings.pooled(from, into))
  prove every id, group in @all {
    every tile: Int? {
      is_gone(@gone, id)
        or counted_cells(group, @mixes, tile)
          == owned_cells(@windows, @rings.owners, @numbers, id, tile)
    }
  } by {
    if id != from {
      owned_together(@windows, old @rings.owners, @numbers, from, into, id, tile)
    }
  }
}

inline fn mark_gone(edit gone: [u64], id: GroupId) {
  claim every other: Int {
    is_gone(gone, other) == (other == id or is_gone(old gone, other))
  }

  gone[id >> 6] |= u64(1) << (id & 63)
}

inline fn add_cells(edit all: [Group], edit mixes: List<Tally>, from: GroupId, into: GroupId) {
  proved require have_mixes(all, mixes), from != into, from < all.size, into < all.size
  claim have_mixes(all, mixes) and keep_cells(all, mixes, old all, old mixes, into)
  claim all == (old all).with_item_at(into, Group {
    ..(old all)[into],
    amount: all[into].amount,
    is_mixed: all[into].is_mixed,
  })

  claim every tile: Int? {
    counted_cells(all[into], mixes, tile)
      == counted_cells((old all)[into], old mixes, tile)
        + counted_cells((old all)[from], old mixes, tile)
  }

  (giver, taker) = (copy all[from], copy all[into])
  if not (giver.is_mixed or taker.is_mixed)
      and giver.tile == taker.tile
      and taker.amount.checked_add(giver.amount) is some(sum) {
    all[into].amount = sum
    proof mixes_stay(old all, mixes, into, all[into], mixes)
    return
  }

  var mix = if taker.is_mixed {
    Int(taker.amount)
  } else {
    add_mix(edit mixes, taker.tile, taker.amount)
  }

  if giver.is_mixed {
    add_whole_mix(edit mixes, edit mix, giver.amount)
  } else {
    add_to_mix(edit mixes, edit mix, Tally { tile: giver.tile, cells: giver.amount })
  }

  (all[into].is_mixed, all[into].amount) = (true, u32(mix))
  proof mixes_stay(old all, old mixes, into, all[into], mixes)
}
