// What holds of the census between merges, and partway through one.
part of census

// Whether each group is on the borders and the shelf that its pattern calls for.
pub spec fn are_filed(groups: Groups, borders: Borders, shelves: Shelves) -> Bool {
  opaque

  every id: GroupId {
    if groups.has(id) {
      borders.lists(id, groups.pattern(id))
        and shelves.holds(id, groups.all[id].kind, groups.all[id].shape())
    }
  }
}

pub spec fn are_between_kinds(borders: Borders, view: View) -> Bool {
  opaque

  every a: Kind {
    every b: Kind { borders.place(a, b) is none or view.has_kind(a) }
  }
}

// A border's list has each group that's on it once, besides some that have been pooled.
pub proof fn Census.has_border(self, first: Kind, second: Kind) {
  claim if @borders.place(first, second) is not none {
    Joining { before: @view(), from: first, into: second }.is_sound()
  }

  claim every id: GroupId {
    if @groups.has(id) {
      @borders.between(first, second).count_of(id)
        == Int(is_on_border(@groups.pattern(id), first, second))
    }
  }
}

pub proof fn Census.has_shapes_tile(self, id: Int) {
  require @groups.has(id)
  claim @shapes_tile(@groups.all[id].kind, @groups.all[id].shape())
    == @view().tile_for_shape_of(@groups.pattern(id))

  @groups.have_votes(@view(), id)
  @standings.have_leaders(@groups.all[id].kind)
  @view().shape_tile_wins(@groups.pattern(id))
}

proof fn starts_sound(
  groups: Groups,
  borders: Borders,
  shelves: Shelves,
  ruled: RuleFilter,
  view: View,
) {
  require view.is_sound(),
    are_apart(view.kinds),
    groups.windows == view.windows,
    borders.places.size == view.kinds.size
  require every id, window in view.windows {
    (number, group) = (groups.numbers[id], groups.all[groups.numbers[id]])
    groups.owner(window) == number
      and group.pattern() == window.tiles
      and group.mask == mask_of(window.tiles)
      and borders.lists(number, window.tiles)
      and shelves.holds(number, window.tiles[center], shape_of(window.tiles))
  }

  claim groups.follow(view)
  claim are_filed(groups, borders, shelves)
  claim are_between_kinds(borders, view)

  claim ruled.covers(view)

  view.sees_tiles()
  groups.windows_have_owners()
}

spec fn has_moved(groups: Groups, id: Int, from: Kind, into: Kind) -> Bool {
  not groups.has(id) or joined_pattern(groups.pattern(id), from, into) == groups.pattern(id)
}

// Whether each group has the pattern that it had at the start of a merge, or the one that it will
// have at the end. Those of the lighter kind are on no shelf.
spec fn is_moving(groups: Groups, shelves: Shelves, start: Groups, from: Kind, into: Kind) -> Bool {
  opaque

  claim if result { groups.is_like(start) }

  from != into
    and max(from, into) < outside
    and groups.is_like(start)
    and groups.have_masks()
    and (every window in groups.windows {
      joined_pattern(groups.pattern(groups.owner(window)), from, into)
        == joined_pattern(start.pattern(start.owner(window)), from, into)
    })
    and every id: GroupId {
      if groups.has(id) {
        (group, was) = (groups.all[id], start.pattern(id))
        start.has(id)
          and (group.pattern() == was or group.pattern() == joined_pattern(was, from, into))
          and shelves.holds(
            id,
            if group.kind == from { unshelved } else { group.kind },
            group.shape(),
          )
      }
    }
}

proof fn is_ready_to_move(census: Census, joining: Joining) {
  spec groups = census.groups

  require joining.is_sound(), joining.before == census.view()

  claim max(joining.from, joining.into) < outside and groups.have_masks()

  claim every id: GroupId {
    if groups.has(id) {
      groups.all[id].kind < outside
        and census.borders.lists(id, groups.pattern(id))
        and census.shelves.holds(id, groups.all[id].kind, groups.all[id].shape())
    }
  } by {
    if groups.has(id) { groups.have_votes(census.view(), id) }
  }
}

proof fn all_have_moved(
  groups: Groups,
  borders: Borders,
  shelves: Shelves,
  start: Groups,
  joining: Joining,
) {
  require joining.is_sound(),
    start.follow(joining.before),
    is_moving(groups, shelves, start, joining.from, joining.into)
  require every id: GroupId { has_moved(groups, id, joining.from, joining.into) }
  require every id: GroupId {
    not start.has(id) or borders.lists(id, joining.pattern(start.pattern(id)))
  }

  claim groups.follow(joining.after()) by { joining.joins_patterns() }

  claim are_filed(groups, borders, shelves)
}
