// A *group* is all the cells that have one pattern of kinds. At first each window is a group, and
// has the same number. As kinds merge, groups whose patterns become alike are pooled.
import ./neighbors { Neighbors }
import ./pattern { Kind, Shape, center, mask_of, shape_by_mask }
import ./survey { TileId, Window }

pub type GroupId = u32

// A pattern of kinds.
pub data Key { neighbors: Neighbors, kind: Kind }

pub data Tally { tile: TileId, cells: Size }

// Whether a tile is commoner than another. The lower tile wins a tie.
pub inline fn Tally.beats(self, other: Tally) -> Bool {
  (@cells > other.cells) | ((@cells == other.cells) & (@tile < other.tile))
}

// All that decides which tile the rules give a group. `hits` are the cells that have its shape's.
pub data Vote { cells: Size, top: Tally, hits: Size }

pub type Group {
  pub readonly neighbors: Neighbors,
  amount: u32,                 // how many cells there are, or if it's mixed, its place in `mixes`
  pub readonly next: GroupId,  // the windows that have been pooled form a ring
  pub readonly kind: Kind,
  pub readonly tile: TileId,  // of the window with this number
  pub readonly mask: u8,      // of the neighbors that continue its terrain
  is_mixed: Bool,
}

pub inline fn Group.key(self) -> Key { Key { neighbors: @neighbors, kind: @kind } }

pub inline fn Group.shape(self) -> Shape { shape_by_mask[@mask] }

// The tiles of a group that has several, or too many cells for `amount`.
data Mix { tallies: List<Tally>, cells: Size, top: Tally }

pub type Groups {
  pub readonly all: List<Group>,
  mixes: List<Mix>,
  gone: List<u64>,  // a bit for each group that has been pooled into another
  live_count: Size,

  // A hash table. Each slot is 0, or has a group's number + 1 under some bits of its hash. A slot
  // is left behind when its group changes, until there are so many that the table is made again.
  slots: List<u32>,
  slots_used: Size,
  id_mask: u32,
}

pub fn Groups.of(windows_of: [List<Window>]) -> Groups {
  count = windows_of.sum(windows => windows.size)
  var groups = Groups {
    all: [],
    mixes: [],
    gone: List.filled(count.ceil_div(64), u64(0)),
    live_count: count,
    slots: [],
    slots_used: 0,
    id_mask: u32((1 << count.bit_width()) - 1),
  }

  groups.all.reserve_exact(count)
  for windows in windows_of {
    for window in windows {
      tile = window.tiles[center]
      is_mixed = window.cells > u32.max_value()
      groups.all.push(Group {
        neighbors: Neighbors.of(window.tiles),
        amount: u32(if is_mixed { groups.add_mix(tile, window.cells) } else { window.cells }),
        next: u32(groups.all.size),
        kind: tile,
        tile,
        mask: mask_of(window.tiles),
        is_mixed,
      })
    }
  }

  groups.make_table()
  groups
}

// Returns its place.
fn Groups.add_mix(edit self, tile: TileId, cells: Size) -> Int {
  top = Tally { tile, cells }
  @mixes.push(Mix { tallies: [top], cells, top })
  @mixes.size - 1
}

pub inline fn Groups.is_live(self, id: GroupId) -> Bool { (@gone[id >> 6] >> (id & 63)) & 1 == 0 }

// Visits the numbers that a group's windows started with.
pub inline fn Groups.each_window(self, id: GroupId, visit: fn(GroupId)) {
  var window = id
  loop {
    visit(window)
    window = @all[window].next
    if window == id { break }
  }
}

pub inline fn Groups.each_tally(self, group: Group, visit: fn(Tally)) {
  if group.is_mixed {
    for tally in @mixes[group.amount].tallies { visit(tally) }
  } else {
    visit(Tally { tile: group.tile, cells: group.amount })
  }
}

pub inline fn Groups.vote(self, group: Group, shapes_tile: TileId) -> Vote {
  if group.is_mixed { return @mixes[group.amount].vote(shapes_tile) }
  Vote {
    cells: group.amount,
    top: Tally { tile: group.tile, cells: group.amount },
    hits: if group.tile == shapes_tile { group.amount } else { 0 },
  }
}

fn Mix.vote(self, shapes_tile: TileId) -> Vote {
  if @top.tile == shapes_tile { return Vote { cells: @cells, top: @top, hits: @top.cells } }
  hits = @tallies.first_where(tally => tally.tile == shapes_tile)?.cells else 0
  Vote { cells: @cells, top: @top, hits }
}

pub inline fn Key.hash(self) -> u64 {
  first = (@neighbors.low ^ 0x243f_6a88_85a3_08d3) *% 0x9e37_79b9_7f4a_7c15
  second = (@neighbors.high +% u64(@kind) *% 0xa409_3822_299f_31d1) +% first.rotate_left(29)
  (second ^ (second >> 32)) *% 0xd6e8_feb8_6659_fd93
}

inline fn Groups.home(self, hash: u64) -> Int { Int(hash.mul_high(u64(@slots.size))) }

inline fn Groups.tag(self, hash: u64) -> u32 { u32.wrap(hash) & ~@id_mask }

pub inline fn Groups.prefetch(self, hash: u64) { @slots.prefetch(@home(hash)) }

pub inline fn Groups.find(self, key: Key, hash: u64) -> GroupId? {
  var at = @home(hash)
  while @slots[at] != 0 {
    if @slots[at] & ~@id_mask == @tag(hash) {
      id = (@slots[at] & @id_mask) - 1
      if @all[id].key() == key { return id }
    }

    at = if at + 1 == @slots.size { 0 } else { at + 1 }
  }

  none
}

inline fn Groups.enter(edit self, id: GroupId, hash: u64) {
  var at = @home(hash)
  while @slots[at] != 0 {
    at = if at + 1 == @slots.size { 0 } else { at + 1 }
  }

  @slots[at] = @tag(hash) | (id + 1)
  @slots_used += 1
}

fn Groups.make_table(edit self) {
  @slots = []
  (@slots, @slots_used) = (List.filled(5 * @live_count / 2 + 8, u32(0)), 0)
  for id in 0..@all.size {
    if @all.get(id + 16) is some(later) { @prefetch(later.key().hash()) }
    if @is_live(u32(id)) { @enter(u32(id), @all[id].key().hash()) }
  }
}

// Gives a group a pattern that no other has.
pub fn Groups.rename(edit self, id: GroupId, key: Key, mask: u8) {
  edit group = @all[id]
  (group.neighbors, group.kind, group.mask) = (key.neighbors, key.kind, mask)
  if 10 * @slots_used < 7 * @slots.size { @enter(id, key.hash()) } else { @make_table() }
}

// The group that's pooled keeps its pattern. That names a kind which is gone, so it's never found.
pub fn Groups.pool(edit self, from: GroupId, into: GroupId) {
  (giver, taker) = (copy @all[from], copy @all[into])
  (@all[from].next, @all[into].next) = (taker.next, giver.next)
  @gone[from >> 6] |= u64(1) << (from & 63)
  @live_count -= 1
  if not (giver.is_mixed or taker.is_mixed)
      and giver.tile == taker.tile
      and taker.amount.checked_add(giver.amount) is some(sum) {
    @all[into].amount = sum
    return
  }

  place = if taker.is_mixed { Int(taker.amount) } else { @add_mix(taker.tile, taker.amount) }
  (@all[into].is_mixed, @all[into].amount) = (true, u32(place))
  if giver.is_mixed {
    for tally in @mixes[giver.amount].tallies.take() { @mixes[place].add(tally) }
  } else {
    @mixes[place].add(Tally { tile: giver.tile, cells: giver.amount })
  }
}

fn Mix.add(edit self, more: Tally) {
  at = @tallies.find_where(tally => tally.tile == more.tile) else @tallies.size
  if at == @tallies.size { @tallies.push(more) } else { @tallies[at].cells += more.cells }
  @cells += more.cells
  if @tallies[at].beats(@top) { @top = @tallies[at] }
}
