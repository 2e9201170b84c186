// Where each two kinds meet.
import ./groups { GroupId, Groups, is_numbering }
import ./joining { is_between }
import ./pattern { Kind, Pattern, center, east, joined_pattern, neighbors, outside, sees, south }
import ./seams { Repeats, find_repeats, is_seam }
import ./survey { Survey, Window }

pub data Border {
  side_by_side: Int = 0,  // pairs of cells in one row
  contacts: Int = 0,  // those, and pairs in one column
  seams: Int = 0,  // the contacts that may be between two terrains
  first_contact: Int = Int.max_value(),  // ranks borders that have as many contacts
  groups: List<GroupId> = [],  // those of either kind that see the other. Some may have been pooled
  ends: ProofOnly<Pair>,
}

data Pair { low: Kind, high: Kind }

spec fn pair_of(a: Kind, b: Kind) -> Pair { Pair { low: min(a, b), high: max(a, b) } }

pub type Borders {
  pub readonly all: List<Border>,
  pub readonly places: List<Map<Kind, u32>>,  // by kind, where its borders are in `all`
}
  claim every a: Kind {
    every b: Kind {
      if @place(a, b) is some(place) {
        a != b and @place(b, a) == place and place < @all.size and @all[place].ends == pair_of(a, b)
      }
    }
  }

pub spec fn Borders.place(self, a: Kind, b: Kind) -> u32? {
  if a < @places.size { @places[a].get(b) } else { none }
}

pub spec fn Borders.between(self, a: Kind, b: Kind) -> [GroupId] {
  if @place(a, b) is some(place) and place < @all.size { @all[place].groups } else { [] }
}

// Whether an id is once on each border that a pattern is on, and on no other.
pub spec fn Borders.lists(self, id: GroupId, pattern: Pattern) -> Bool {
  opaque

  every a: Kind {
    every b: Kind {
      @between(a, b).count_of(id) == Int(is_on_border(pattern, a, b))
    }
  }
}

pub spec fn is_on_border(pattern: Pattern, a: Kind, b: Kind) -> Bool {
  a != b and max(a, b) < outside and is_between(pattern, a, b)
}

// Returns its place in `all`. As kinds merge, that only ever stands for more of their tiles.
pub fn Borders.find(self, first: Kind, second: Kind) -> u32 {
  claim @place(first, second) == result

  @places[first].get(second) else panic("only kinds that touch are merged")
}

const no_border = u32.max_value()

// Starts with every tile in a kind of its own.
pub fn Borders.of(survey: Survey, numbers: [GroupId]) -> Borders {
  proved require survey.is_sound(), is_numbering(numbers, survey.windows.size)
  claim result.places.size == survey.palette.size
  claim every id, window in survey.windows { result.lists(numbers[id], window.tiles) }

  repeats = find_repeats(survey)
  var borders = Borders { all: [], places: List.filled(survey.palette.size, Map<Kind, u32>()) }
  var border_with = List.filled(survey.palette.size, no_border)
  for tile, windows in survey.windows_of {
    invariant every id, window in survey.windows {
      borders.lists_if(window.tiles[center] < tile, numbers[id], window.tiles)
    }

    proof survey.lists_windows(tile)
    borders.note_places(u16(tile), edit border_with)
    for at, window in windows {
      invariant every id, other in survey.windows {
        borders.lists_if(
          other.tiles[center] < tile or windows[..at].has(other),
          numbers[id],
          other.tiles,
        )
      }

      if windows.get(at + 16) is some(later) { numbers.prefetch(later.id) }
      prove not windows[..at].has(window)
      borders.add_window(window, numbers[window.id], repeats, edit border_with)
    }

    borders.forget_places(u16(tile), edit border_with)
  }

  borders.shrink()

  borders
}

spec fn Borders.lists_if(self, is_added: Bool, id: GroupId, pattern: Pattern) -> Bool {
  opaque

  every a: Kind {
    every b: Kind {
      @between(a, b).count_of(id) == Int(is_added and is_on_border(pattern, a, b))
    }
  }
}

// Whether a list says where one kind's borders are, as its map does more slowly.
spec fn Borders.has_places(self, kind: Kind, border_with: [u32]) -> Bool {
  @all.size <= no_border and every other, place in border_with {
    other > outside or place == (@place(kind, u16(other)) else no_border)
  }
}

fn Borders.note_places(self, kind: Kind, edit border_with: [u32]) {
  proved require every place in border_with { place == no_border }
  claim @has_places(kind, border_with)

  if @all.size > no_border { panic("there are fewer borders than 32 bits can count") }
  others = @places[kind].keys()
  for done, other in others {
    invariant every at, noted in border_with {
      at > outside
        or noted
          == if others[..done].has(u16(at)) {
            @place(kind, u16(at)) else no_border
          } else {
            no_border
          }
    }

    border_with[other] = @find(kind, other)
  }
}

fn Borders.forget_places(self, kind: Kind, edit border_with: [u32]) {
  proved require @has_places(kind, border_with), border_with.size <= outside
  claim every place in border_with { place == no_border }

  for other, _ in @places[kind] { border_with[other] = no_border }
}

fn Borders.shrink(edit self) {
  claim @places.size == old @places.size
  claim every a: Kind {
    every b: Kind { @between(a, b) == (old self).between(a, b) }
  }

  for edit border in @all { border.groups.shrink_to_fit() }
}

inline fn Borders.add_window(
  edit self,
  window: Window,
  id: GroupId,
  repeats: [Repeats],
  edit border_with: [u32],
) {
  proved require @has_places(window.tiles[center], border_with),
    @lists_if(false, id, window.tiles),
    window.tiles[center] != outside
  claim @has_places(window.tiles[center], border_with) and @places.size == old @places.size
  claim @lists_if(true, id, window.tiles) by {
    prove every other: Kind {
      sees(window.tiles, other) == is_among(window.tiles, 8, other)
    }
  }

  claim every other: GroupId {
    every is_added: Bool {
      every pattern: Pattern {
        if other != id and (old self).lists_if(is_added, other, pattern) {
          @lists_if(is_added, other, pattern)
        }
      }
    }
  }

  tile = window.tiles[center]
  prove every a: Kind {
    every b: Kind { @between(a, b).count_of(id) == 0 }
  } by {
    unfold @lists_if(false, id, window.tiles)
  }

  for at, place in neighbors {
    invariant @has_places(tile, border_with) and @places.size == old @places.size
    invariant every a: Kind {
      every b: Kind {
        is_seen = a != b
          and max(a, b) < outside
          and ((a == tile and is_among(window.tiles, at, b))
            or (b == tile and is_among(window.tiles, at, a)))
        @between(a, b)
          == if is_seen { (old self).between(a, b) + [id] } else { (old self).between(a, b) }
      }
    }

    other = window.tiles[place]
    if other == tile or other == outside { continue }
    if border_with[other] == no_border { border_with[other] = @open(tile, other) }
    @add(copy border_with[other], window, id, place, repeats)
  }
}

// Whether one of the first neighbors has a kind.
spec fn is_among(pattern: Pattern, count: Int, kind: Kind) -> Bool {
  any at in 0..min(count, 8) { pattern[neighbors[at]] == kind }
}

fn Borders.open(edit self, first: Kind, second: Kind) -> u32 {
  proved require first != second, @place(first, second) is none
  claim @places.size == old @places.size and @all.size <= no_border
  claim every a: Kind {
    every b: Kind {
      @between(a, b) == (old self).between(a, b)
        and @place(a, b)
          == if pair_of(a, b) == pair_of(first, second) { result } else { (old self).place(a, b) }
    }
  }

  @all.push(Border { ends: proof_only(pair_of(first, second)) })
  place = u32(@all.size) - 1
  @places[first][second] = place
  @places[second][first] = place
  place
}

// Adds a window that has the border's other kind at `place`.
inline fn Borders.add(
  edit self,
  at: u32,
  window: Window,
  id: GroupId,
  place: Int,
  repeats: [Repeats],
) {
  claim identical(@places, old @places) and @all.size == old @all.size
  claim every a: Kind {
    every b: Kind {
      was = (old self).between(a, b)
      @between(a, b) == if @place(a, b) == at and was.last() != id { was + [id] } else { was }
    }
  }

  edit border = @all[at]
  if border.groups.last() != id { border.groups.push(id) }
  if place == east { border.side_by_side += window.cells }
  if place == east or place == south {
    border.contacts += window.cells
    if is_seam(window, place, repeats) { border.seams += window.cells }

    // Contacts are in the order of their first tiles, and then of where they first appear.
    order = (Int(window.tiles[center]) << 36) + 9 * Int(window.id) + place
    border.first_contact = min(border.first_contact, order)
  }
}

// Hands one kind's borders over to another, before any group has moved. Returns the groups of other
// kinds that are on them.
pub fn Borders.join(edit self, from: Kind, into: Kind, groups: Groups) -> List<GroupId> {
  proved require from != into, max(from, into) < outside
  proved require every id: GroupId { not groups.has(id) or @lists(id, groups.pattern(id)) }
  claim every id: GroupId {
    not groups.has(id) or @lists(id, joined_pattern(groups.pattern(id), from, into))
  }

  claim every id: GroupId {
    kind = groups.pattern(id)[center]
    if groups.has(id) and kind != into and is_on_border(groups.pattern(id), kind, from) {
      result.count_of(id) > 0
    }
  }

  claim every a: Kind {
    every b: Kind {
      @place(a, b) is none
        or (a != from
          and (a == into
            or (old self).place(a, b) is not none
            or (old self).place(a, from) is not none))
    }
  }

  var moving = List<GroupId>()
  (others, places) = (@places[from].keys(), @places[from].values())
  for at, other in others {
    invariant every a: Kind { @place(from, a) is none or others[at..].has(a) }
    invariant every a: Kind {
      every b: Kind {
        @place(a, b) is none
          or a == into
          or (old self).place(a, b) is not none
          or (a != from and (old self).place(a, from) is not none)
      }
    }

    invariant every a: Kind {
      every b: Kind {
        is_done = (a == from or a == into) and b != from and @place(from, b) is none
        if a == from or a == into {
          is_done or (a == into and b == from) or @between(a, b) == (old self).between(a, b)
        } else {
          b == from or b == into or @between(a, b) == (old self).between(a, b)
        }
      }
    }

    invariant every a: Kind {
      a == from
        or a == into
        or @place(from, a) is not none
        or @is_handed_over(old self, a, from, into, groups, moving)
    }

    if places.get(at + 8) is some(later) { @all.prefetch(later) }
    if other == into {
      _ = @remove(from, into)
    } else {
      @hand_over(other, from, into, groups, edit moving)
    }
  }

  @forget(from)
  prove every id: GroupId {
    pattern = groups.pattern(id)
    if groups.has(id) {
      @lists(id, joined_pattern(pattern, from, into))
        and if pattern[center] != into and is_on_border(pattern, pattern[center], from) {
          moving.count_of(id) > 0
        }
    }
  } by {
    if groups.has(id) {
      @has_joined(old self, from, into, id, groups.pattern(id), moving.count_of(id))
    }
  }

  moving
}

// Frees the map of a kind that has no borders left.
fn Borders.forget(edit self, kind: Kind) {
  proved require every other: Kind { @place(kind, other) is none }
  claim every a: Kind {
    every b: Kind {
      @place(a, b) == (old self).place(a, b) and @between(a, b) == (old self).between(a, b)
    }
  }

  @places[kind] = Map()
}

proof fn Borders.has_joined(
  self,
  before: Borders,
  from: Kind,
  into: Kind,
  id: GroupId,
  pattern: Pattern,
  times_moved: Int,
) {
  require from != into, max(from, into) < outside, before.lists(id, pattern)
  require every a: Kind { @place(from, a) is none }
  require every a: Kind {
    every b: Kind {
      a == from or a == into or b == from or b == into or @between(a, b) == before.between(a, b)
    }
  }

  require every other: Kind {
    given = before.between(from, other).count_of(id)
    is_listed_already = pattern[center] == other and sees(pattern, into)
    other == from
      or other == into
      or (@between(into, other).count_of(id)
          == before.between(into, other).count_of(id) + (if is_listed_already { 0 } else { given })
        and (pattern[center] != other or times_moved >= given))
  }

  claim @lists(id, joined_pattern(pattern, from, into))
  claim if pattern[center] != into and is_on_border(pattern, pattern[center], from) {
    times_moved > 0
  }

  joined = joined_pattern(pattern, from, into)
  prove every b: Kind {
    @between(into, b).count_of(id) == Int(is_on_border(joined, into, b))
  }

  prove every a: Kind {
    every b: Kind {
      @between(a, b).count_of(id) == Int(is_on_border(joined, a, b))
    }
  } by {
    prove @between(a, b) == @between(b, a)
  }
}

// Whether `other` has its groups that saw `from` on its border with `into`, and in `moving`.
spec fn Borders.is_handed_over(
  self,
  before: Borders,
  other: Kind,
  from: Kind,
  into: Kind,
  groups: Groups,
  moving: [GroupId],
) -> Bool {
  every id: GroupId {
    if groups.has(id) {
      (group, given) = (groups.all[id], before.between(from, other).count_of(id))
      is_listed_already = group.kind == other and sees(group.pattern(), into)
      @between(into, other).count_of(id)
          == before.between(into, other).count_of(id) + (if is_listed_already { 0 } else { given })
        and (group.kind != other or moving.count_of(id) >= given)
    }
  }
}

// Returns its place, and what was there.
fn Borders.remove(edit self, first: Kind, second: Kind) -> (u32, Border) {
  claim result.1.groups == (old self).between(first, second)
    and first != second
    and @is_free(result.0)
  claim every a: Kind {
    every b: Kind {
      if pair_of(a, b) == pair_of(first, second) {
        @place(a, b) is none
      } else {
        @place(a, b) == (old self).place(a, b) and @between(a, b) == (old self).between(a, b)
      }
    }
  }

  place = @places[first].swap_remove(second) else panic("only a border that's there is removed")
  @places[second].swap_remove(first)
  (place, replace(edit @all[place], Border { ends: proof_only(pair_of(first, second)) }))
}

spec fn Borders.is_free(self, place: u32) -> Bool {
  place < @all.size and @all[place].groups.is_empty() and every a: Kind {
    every b: Kind { @place(a, b) != place }
  }
}

// Returns the place of two kinds' border. If they have none, it's given the spare place.
fn Borders.find_or_put(edit self, first: Kind, second: Kind, spare: u32) -> u32 {
  proved require first != second, @is_free(spare)
  claim every a: Kind {
    every b: Kind {
      @between(a, b) == (old self).between(a, b)
        and @place(a, b)
          == if pair_of(a, b) == pair_of(first, second) { result } else { (old self).place(a, b) }
    }
  }

  place = copy @places[first].get_or_insert(second, spare)
  if place != spare { return place }
  @places[second][first] = spare
  @all[spare].ends = proof_only(pair_of(first, second))
  spare
}

fn Borders.hand_over(
  edit self,
  other: Kind,
  from: Kind,
  into: Kind,
  groups: Groups,
  edit moving: List<GroupId>,
) {
  proved require other != into, from != into
  claim other != from
    and @place(from, other) is none
    and @is_handed_over(old self, other, from, into, groups, moving)
  claim every id: GroupId { moving.count_of(id) >= (old moving).count_of(id) }
  claim every a: Kind {
    every b: Kind {
      pair_of(a, b) == pair_of(from, other)
        or pair_of(a, b) == pair_of(into, other)
        or (@place(a, b) == (old self).place(a, b) and @between(a, b) == (old self).between(a, b))
    }
  }

  (place, given) = @remove(from, other)
  kept = @find_or_put(into, other, place)
  edit border = @all[kept]
  border.side_by_side += given.side_by_side
  border.contacts += given.contacts
  border.seams += given.seams
  border.first_contact = min(border.first_contact, given.first_contact)
  sort_out(given.groups, other, into, groups, edit border.groups, edit moving)
}

simd fn sort_out(
  given: [GroupId],
  other: Kind,
  into: Kind,
  groups: Groups,
  edit listed: List<GroupId>,
  edit moving: List<GroupId>,
) {
  claim every id: GroupId {
    is_new =
      groups.has(id) and not (groups.all[id].kind == other and sees(groups.all[id].pattern(), into))
    listed.count_of(id) == (old listed).count_of(id) + if is_new { given.count_of(id) } else { 0 }
  }

  claim every id: GroupId {
    moving.count_of(id)
      == (old moving).count_of(id)
        + if groups.has(id) and groups.all[id].kind == other { given.count_of(id) } else { 0 }
  }

  start = moving.size
  groups.select(given, edit moving, _ => true)
  spec live = moving[start..]
  prove moving == old moving + live
  prove every id: GroupId {
    live.count_of(id) == if groups.has(id) { given.count_of(id) } else { 0 }
  }

  var kept = start
  for at in start..moving.size {
    invariant start <= kept <= at and moving.size == start + live.size
    invariant every later in at..moving.size { moving[later] == live[later - start] }
    invariant every id: GroupId {
      (pattern, done) = (groups.pattern(id), live[..at - start].count_of(id))
      moving[..kept].count_of(id)
          == (old moving).count_of(id) + (if pattern[center] == other { done } else { 0 })
        and listed.count_of(id)
          == (old listed).count_of(id)
            + if pattern[center] == other and sees(pattern, into) { 0 } else { done }
    }

    id = moving[at]
    group = groups.all[id]
    is_listed_already = (group.kind == other) & group.neighbors.has(into)
    if not is_listed_already { listed.push(id) }
    spec before = moving[..kept]
    moving[kept] = id
    prove moving[..kept] == before and moving[..kept + 1] == before + [id]
    kept += Int(group.kind == other)
  }

  moving.truncate(kept)
}
