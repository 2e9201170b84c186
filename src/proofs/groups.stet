// What the groups' rings, mixes and hash table hold.
part of groups

spec fn is_gone(gone: [u64], id: Int) -> Bool {
  id < 0 or has_bit(gone.get(id / 64) else 0, id % 64)
}

// By a window's number: its group, and how many steps along the ring it is from that. A group's own
// number also gives the length of its ring.
pub spec data Rings { owners: List<Int>, places: List<Int>, lengths: List<Int> }

spec fn Rings.apart(count: Int) -> Rings {
  numbers = range_list(0, count)
  Rings { owners: numbers, places: numbers.map(_ => 0), lengths: numbers.map(_ => 1) }
}

// Swapping two groups' links puts the giver's ring, with its own window last, after the taker's
// window.
spec fn Rings.pooled(self, from: Int, into: Int) -> Rings {
  require @places.size == @owners.size, @lengths.size == @owners.size
  require 0 <= from < @owners.size, 0 <= into < @owners.size

  Rings {
    owners: @owners.map(owner => if owner == from { into } else { owner }),
    places: range_list(0, @owners.size).map(window => {
      is_later = window == from or (@owners[window] == into and window != into)
      @places[window] + if is_later { @lengths[from] } else { 0 }
    }),
    lengths: @lengths.with_item_at(into, @lengths[into] + @lengths[from]),
  }
}

spec fn Rings.link(self, all: [Group], gone: [u64]) -> Bool {
  opaque

  @owners.size == all.size
    and @places.size == all.size
    and @lengths.size == all.size
    and (every window, owner in @owners {
      (next, place) = (all[window].next, @places[window])
      0 <= owner < all.size
        and not is_gone(gone, owner)
        and (owner == window or is_gone(gone, window))
        and 0 <= place < @lengths[owner]
        and (place == 0) == (owner == window)
        and next < all.size
        and @owners[next] == owner
        and @places[next] == if place + 1 == @lengths[owner] { 0 } else { place + 1 }
    })
    and every window, owner in @owners {
      every other in 0..window { @owners[other] != owner or @places[other] != @places[window] }
    }
}

spec fn have_same_links(all: [Group], before: [Group]) -> Bool {
  all.size == before.size and every id, group in all { group.next == before[id].next }
}

proof fn rings_stay(rings: Rings, all: [Group], before: [Group], gone: [u64]) {
  require rings.link(before, gone), have_same_links(all, before)
  claim rings.link(all, gone)
}

proof fn rings_join(
  rings: Rings,
  all: [Group],
  gone: [u64],
  before: [Group],
  was_gone: [u64],
  from: Int,
  into: Int,
) {
  require rings.link(before, was_gone), all.size == before.size, from != into
  require 0 <= from < all.size,
    0 <= into < all.size,
    not is_gone(was_gone, from),
    not is_gone(was_gone, into)
  require every id, group in all {
    group.next == before[if id == from { into } else if id == into { from } else { id }].next
      and is_gone(gone, id) == (id == from or is_gone(was_gone, id))
  }

  claim rings.owners.size == all.size
    and rings.places.size == all.size
    and rings.lengths.size == all.size
    and rings.pooled(from, into).link(all, gone)

  unfold rings.pooled(from, into).link(all, gone)
}

spec fn tallies_in(group: Group, mixes: [Tally]) -> [Tally] {
  if group.is_mixed {
    mix_tallies(mixes, group.amount)
  } else {
    [Tally { tile: group.tile, cells: group.amount }]
  }
}

spec fn total_in(group: Group, mixes: [Tally]) -> Int {
  if group.is_mixed { mixes.get(group.amount)?.cells else 0 } else { group.amount }
}

// Whether each mixed group has a mix to itself.
spec fn have_mixes(all: [Group], mixes: [Tally]) -> Bool {
  every id, group in all {
    not group.is_mixed
      or (is_mix(mixes, group.amount) and every other, rival in all {
        other == id
          or not rival.is_mixed
          or mix_end(mixes, group.amount) <= rival.amount
          or mix_end(mixes, rival.amount) <= group.amount
      })
  }
}

// Whether all but one of the groups have the cells that they had.
spec fn keep_cells(
  all: [Group],
  mixes: [Tally],
  before: [Group],
  old_mixes: [Tally],
  changed: Int,
) -> Bool {
  all.size == before.size and every id, group in all {
    id == changed
      or (tallies_in(group, mixes) == tallies_in(before[id], old_mixes)
        and total_in(group, mixes) == total_in(before[id], old_mixes))
  }
}

// One group's mix may grow or move, or it may get a first one, without touching the others.
proof fn mixes_stay(before: [Group], old_mixes: [Tally], id: Int, group: Group, mixes: [Tally]) {
  spec all = before.with_item_at(id, group)

  require have_mixes(before, old_mixes),
    0 <= id < before.size,
    not group.is_mixed or is_mix(mixes, group.amount)
  require if group.is_mixed and before[id].is_mixed {
    spares_others(mixes, group.amount, old_mixes, before[id].amount)
  } else {
    old_mixes.is_prefix_of(mixes) and (not group.is_mixed or group.amount >= old_mixes.size)
  }

  claim have_mixes(all, mixes) and keep_cells(all, mixes, before, old_mixes, id)
}

// Whether a group is just this window.
spec fn is_alone(group: Group, mixes: [Tally], window: Window, number: Int) -> Bool {
  group.pattern() == window.tiles
    and group.mask == mask_of(window.tiles)
    and group.next == number
    and group.tile == window.tiles[center]
    and tallies_in(group, mixes) == [Tally { tile: group.tile, cells: window.cells }]
    and total_in(group, mixes) == window.cells
}

spec fn owner_in(owners: [Int], numbers: [GroupId], window: Window) -> Int {
  if numbers.get(window.id) is some(number) { owners.get(number) else -1 } else { -1 }
}

// The cells of a group's windows that have a tile, or with none, all of them.
spec fn owned_cells(
  windows: [Window],
  owners: [Int],
  numbers: [GroupId],
  id: Int,
  tile: Int?,
) -> Int {
  windows.sum(window => if owner_in(owners, numbers, window) == id {
    cells_in(window, tile)
  } else {
    0
  })
}

pub spec fn cells_in(window: Window, tile: Int?) -> Int {
  if tile is none or tile == window.tiles[center] { window.cells } else { 0 }
}

spec fn counted_cells(group: Group, mixes: [Tally], tile: Int?) -> Int {
  if tile is some(wanted) {
    cells_of(tallies_in(group, mixes), wanted)
  } else {
    total_in(group, mixes)
  }
}

proof fn owned_alone(windows: [Window], owners: [Int], numbers: [GroupId], at: Int, tile: Int?) {
  require is_numbering(numbers, windows.size),
    owners == range_list(0, windows.size),
    0 <= at < windows.size
  require every id, window in windows { window.id == id }
  claim owned_cells(windows, owners, numbers, numbers[at], tile) == cells_in(windows[at], tile)
}

proof fn owned_together(
  windows: [Window],
  owners: [Int],
  numbers: [GroupId],
  from: Int,
  into: Int,
  id: Int,
  tile: Int?,
) {
  spec pooled = owners.map(owner => if owner == from { into } else { owner })

  require from != into, id != from, min(from, min(into, id)) >= 0

  claim owned_cells(windows, pooled, numbers, id, tile)
    == owned_cells(windows, owners, numbers, id, tile)
      + if id == into { owned_cells(windows, owners, numbers, from, tile) } else { 0 }
}

spec fn Table.has(self, id: Int, key: Key) -> Bool {
  0 <= id < @id_mask and finds(@slots, @home(key.hash()), @tag(key.hash()) | u32(id + 1))
}

spec fn Table.is_for(self, count: Int) -> Bool {
  @slots.size > 0 and count <= @id_mask and @id_mask & (@id_mask +% 1) == 0
}

spec fn Table.has_all(self, all: [Group], gone: [u64]) -> Bool {
  every id, group in all { is_gone(gone, id) or @has(id, group.key()) }
}

// Whether a walk has yet to come to a window that it wants.
spec fn Walk.will_take(self, groups: Groups, window: Int) -> Bool {
  @request.takes(groups, window)
    and (groups.rings.places.get(@window) else 0) <= (groups.rings.places.get(window) else 0)
}

proof fn walk_goes_on(groups: Groups, walk: Walk) {
  spec next = groups.all[walk.window].next

  require walk.window < groups.all.size, groups.rings.owners.get(walk.window) == walk.request.group

  claim next < groups.all.size and groups.rings.owners.get(next) == walk.request.group
  claim every window in 0..groups.all.size {
    Int(walk.will_take(groups, window))
      == Int(window == walk.window and walk.request.wants(groups.all[window].tile)) + Int(
        next != walk.request.group and Walk { ..walk, window: next }.will_take(groups, window)
      )
  }
}

// Each window is in a live group, and each live group has its own window.
pub proof fn Groups.windows_have_owners(self) {
  claim @rings.owners.size == @all.size
    and @rings.places.size == @all.size
    and @rings.lengths.size == @all.size
  claim every window in @windows { @has(@owner(window)) }
  claim every id in 0..@all.size {
    @rings.places[id] >= 0 and if @has(id) { @rings.owners[id] == id and @rings.places[id] == 0 }
  }

  claim every id in 0..@all.size {
    if @has(id) {
      any window in @windows { @owner(window) == id }
    }
  } by {
    if @numbers.find(u32(id)) is some(at) { prove @owner(@windows[at]) == id }
  }
}

spec fn Groups.is_among(self, window: Window, ids: [GroupId]) -> Bool {
  0 <= @owner(window) <= u32.max_value() and ids.count_of(u32(@owner(window))) > 0
}

// The cells of some groups are those of their windows.
pub proof fn Groups.cells_add_up(self, ids: [GroupId], tile: Int?) {
  decreases ids.size
  require every id in ids { @has(id) and ids.count_of(id) == 1 }
  claim ids.sum(id => @cells(id, tile))
    == @windows.sum(window => if @is_among(window, ids) { cells_in(window, tile) } else { 0 })

  if ids.last() is some(last) {
    @cells_add_up(ids[..ids.size - 1], tile)
    prove @cells(last, tile) == owned_cells(@windows, @rings.owners, @numbers, last, tile)
  }
}

// Whether each window is in the group that has its pattern under some grouping.
pub spec fn Groups.follow(self, view: View) -> Bool {
  opaque

  @windows == view.windows
    and @have_masks()
    and every window in @windows { @pattern(@owner(window)) == view.pattern(window) }
}

pub spec fn Groups.have_masks(self) -> Bool {
  every id, group in @all { not @has(id) or group.mask == mask_of(group.pattern()) }
}

pub proof fn Groups.have_patterns(self, view: View) {
  require @follow(view)
  claim @windows == view.windows and every window in view.windows {
    @has(@owner(window)) and @pattern(@owner(window)) == view.pattern(window)
  }

  claim every id: Int {
    every other: Int {
      if @has(id) and @has(other) and @pattern(id) == @pattern(other) { id == other }
    }
  }
}

// A group's cells are the votes for its pattern.
pub proof fn Groups.have_votes(self, view: View, id: Int) {
  spec pattern = @pattern(id)

  require @follow(view), view.is_sound(), @has(id)

  claim @all[id].mask == mask_of(pattern)
    and view.has_kind(pattern[center])
    and any window in view.windows { view.pattern(window) == pattern }
  claim every tile: Int {
    cells_of(@tallies_of(@all[id]), tile) == view.votes(:pattern(pattern), tile)
  } by {
    prove @cells(id, tile) == owned_cells(@windows, @rings.owners, @numbers, id, tile)
    unfold view.votes(:pattern(pattern), tile)
  }

  claim every tile: Int {
    view.votes(:pattern(pattern), tile) == 0 or view.kinds.get(tile) == pattern[center]
  } by {
    view.voter_has_kind(pattern, tile)
  }

  @windows_have_owners()
  @have_patterns(view)
  prove every window in view.windows { (@owner(window) == id) == (view.pattern(window) == pattern) }
  prove any window in view.windows { view.pattern(window) == pattern }
}

// Whether a list has each group with a pattern of some sort once, and no other.
pub spec fn Groups.are_all(self, ids: [GroupId], is_listed: fn(Pattern) -> Bool) -> Bool {
  every id: GroupId {
    ids.count_of(id) == Int(@has(id) and is_listed(@pattern(id)))
  }
}

pub proof fn Groups.patterns_add_up(
  self,
  view: View,
  ids: [GroupId],
  is_listed: fn(Pattern) -> Bool,
  is_wanted: fn(Pattern) -> Bool,
  tile: Int?,
) {
  require @follow(view), @are_all(ids, is_listed)
  claim ids.sum(id => if is_wanted(@pattern(id)) { @cells(id, tile) } else { 0 })
    == view.windows.sum(
      window => if is_listed(view.pattern(window)) and is_wanted(view.pattern(window)) {
        cells_in(window, tile)
      } else {
        0
      }
    )

  wanted = ids.filter(id => is_wanted(@pattern(id)))
  @have_patterns(view)
  prove every id: GroupId {
    wanted.count_of(id) == Int(@has(id) and is_listed(@pattern(id)) and is_wanted(@pattern(id)))
  }

  @cells_add_up(wanted, tile)
  prove ids.sum(id => if is_wanted(@pattern(id)) { @cells(id, tile) } else { 0 })
    == wanted.sum(id => @cells(id, tile))
  prove every window in view.windows {
    @is_among(window, wanted)
      == (is_listed(view.pattern(window)) and is_wanted(view.pattern(window)))
  }
}

pub proof fn Groups.have_tallies(self, group: Group) {
  spec tallies = @tallies_of(group)

  require @all.has(group)

  claim every tally in tallies { cells_of(tallies, tally.tile) == tally.cells }
  claim every tile: Int {
    cells_of(tallies, tile) == 0 or any tally in tallies { tally.tile == tile }
  }
}
