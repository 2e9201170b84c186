// The groups of each kind, by their shapes. A group stays on a shelf after it's pooled, or has gone
// on to another shape. Merges only give it shapes with higher numbers, so it never comes back.
import ./groups { GroupId, Groups, is_numbering }
import ./pattern { Kind, center, shape_count, shape_of }
import ./survey { Survey, Window }

pub type Shelves { lists: List<List<List<GroupId>>> }

// Stands for the kind of a group that's on no shelf.
pub const unshelved = -1

spec fn Shelves.times(self, id: GroupId, kind: Int, shape: Int) -> Int {
  if @lists.get(kind) is some(shapes) and shapes.get(shape) is some(ids) {
    ids.count_of(id)
  } else {
    0
  }
}

// Whether a group is once on this shelf, and otherwise only on earlier ones of its kind.
pub spec fn Shelves.holds(self, id: GroupId, kind: Int, shape: Int) -> Bool {
  opaque

  every any_kind: Int {
    every any_shape: Int {
      is_own = any_kind == kind and kind != unshelved
      (is_own and any_shape < shape)
        or @times(id, any_kind, any_shape) == Int(is_own and any_shape == shape)
    }
  }
}

// Starts with every tile in a kind of its own.
pub fn Shelves.of(survey: Survey, numbers: [GroupId]) -> Shelves {
  proved require survey.is_sound(), is_numbering(numbers, survey.windows.size)
  claim every id, window in survey.windows {
    result.holds(numbers[id], window.tiles[center], shape_of(window.tiles))
  } by {
    prove every kind: Int {
      every shape: Int {
        result.times(numbers[id], kind, shape)
          == Int(kind == window.tiles[center] and shape == shape_of(window.tiles))
      }
    } by {
      if 0 <= kind < survey.palette.size and 0 <= shape < shape_count {
        is_listed_once(survey, numbers, id, kind, shape)
      }
    }
  }

  Shelves { lists: survey.windows_of.map(windows => sort_by_shape(windows, numbers)) }
}

spec fn times_among(windows: [Window], numbers: [GroupId], id: GroupId, shape: Int) -> Int {
  windows.count(window => numbers.get(window.id) == id and shape_of(window.tiles) == shape)
}

proof fn is_listed_once(survey: Survey, numbers: [GroupId], id: Int, tile: Int, shape: Int) {
  require survey.is_sound(),
    is_numbering(numbers, survey.windows.size),
    0 <= id < numbers.size,
    0 <= tile < survey.palette.size
  claim times_among(survey.windows_of[tile], numbers, numbers[id], shape)
    == Int(survey.windows[id].tiles[center] == tile and shape_of(survey.windows[id].tiles) == shape)
}

fn sort_by_shape(windows: [Window], numbers: [GroupId]) -> List<List<GroupId>> {
  claim result.size == shape_count and every shape, ids in result {
    every id: GroupId { ids.count_of(id) == times_among(windows, numbers, id, shape) }
  }

  var shapes = List.filled(shape_count, List<GroupId>())
  for at, window in windows {
    invariant shapes.size == shape_count and every shape, ids in shapes {
      every id: GroupId {
        ids.count_of(id) == times_among(windows[..at], numbers, id, shape)
      }
    }

    shapes[shape_of(window.tiles)].push(numbers[window.id])
  }

  for edit ids in shapes { ids.shrink_to_fit() }
  shapes
}

// Select the groups that still have this shape.
pub inline fn Shelves.at(self, kind: Kind, shape: Int) -> [GroupId] {
  claim every id: GroupId {
    every its_kind: Int {
      if @holds(id, its_kind, shape) { result.count_of(id) == Int(its_kind == kind) }
    }
  }

  @lists[kind][shape]
}

pub fn Shelves.clear(edit self, kind: Kind) {
  claim every id: GroupId {
    every its_kind: Int {
      every shape: Int {
        if (old self).holds(id, its_kind, shape) {
          @holds(id, if its_kind == kind { unshelved } else { its_kind }, shape)
        }
      }
    }
  }

  @lists[kind] = []
}

pub inline fn Shelves.put(edit self, id: GroupId, kind: Kind, shape: Int) {
  claim every other: GroupId {
    every its_kind: Int {
      every its_shape: Int {
        if (old self).holds(other, its_kind, its_shape) {
          if other != id {
            @holds(other, its_kind, its_shape)
          } else if its_kind == unshelved or (its_kind == kind and its_shape < shape) {
            @holds(id, kind, shape)
          }
        }
      }
    }
  }

  @lists[kind][shape].push(id)
}

// Takes the groups that no longer belong on a shelf off it.
pub fn Shelves.tidy(edit self, kind: Kind, shape: Int, groups: Groups) {
  claim every id: GroupId {
    every its_kind: Int {
      if groups.has(id) and (old self).holds(id, its_kind, groups.all[id].shape()) {
        @holds(id, its_kind, groups.all[id].shape())
      }
    }
  }

  var kept = List<GroupId>()
  groups.select(@lists[kind][shape], edit kept, group => group.shape() == shape)
  @lists[kind][shape] = kept
}
