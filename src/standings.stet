// Which tiles each kind has, and which of them is the commonest in each shape.
import ./grouping { Grouping, are_apart, join, joined }
import ./groups { Tally }
import ./joining { Joining }
import ./learn { Situation }
import ./pattern { Kind, shape_count, shape_of }
import ./survey { Survey, TileId, Window }
import ./view { View }

pub type ByShape = [Int; shape_count]

// `runner_up` is the most cells that any other tile has.
pub data Race { leader: Tally, runner_up: Int = -1 }

pub data Standing {
  tiles: List<TileId>,  // none, once it has joined another kind
  usual: Tally,
  shapes: List<Race>,
}

// A kind has the number of one of its tiles.
pub type Standings {
  pub readonly windows: ProofOnly<List<Window>>,
  pub readonly kinds: List<Standing>,
  pub readonly counts: List<ByShape>,                     // cells by tile and shape
  pub readonly kind_of: List<Kind>,                       // by tile
  pub readonly place_of: List<u16>,                       // by tile, its place among its kind's
  pub readonly shape_tiles: List<[TileId; shape_count]>,  // by kind, its shapes' leaders again
}
  claim @view().is_sound()
    and @kinds.size == @kind_of.size
    and @shape_tiles.size == @kind_of.size
    and @place_of.size == @kind_of.size
  claim are_counts(@counts, @view())
  claim every kind, standing in @kinds {
    are_placed(standing.tiles, kind, @kind_of, @place_of)
      and (not @view().has_kind(kind) or standing.is_right(@view(), kind, @shape_tiles[kind]))
  }

pub spec fn Standings.view(self) -> View { View { windows: @windows, kinds: @kind_of } }

pub spec fn are_counts(counts: [ByShape], view: View) -> Bool {
  opaque

  counts.size == view.kinds.size and every tile, row in counts {
    every shape, cells in row { cells == view.votes(:shape(shape), tile) }
  }
}

// Whether these are a kind's tiles, each at its place.
pub spec fn are_placed(tiles: [TileId], kind: Int, kind_of: [Kind], place_of: [u16]) -> Bool {
  opaque

  place_of.size == kind_of.size
    and (every at, tile in tiles { kind_of.get(tile) == kind and place_of[tile] == at })
    and every tile, its_kind in kind_of { its_kind != kind or tiles.get(place_of[tile]) == tile }
}

// Whether this is the commonest of a kind's tiles in some situation, with all its cells.
pub spec fn leads(leader: Tally, view: View, kind: Int, situation: Situation) -> Bool {
  leader.tile == view.winner(kind, situation) and leader.cells == view.votes(situation, leader.tile)
}

pub spec fn Race.is_right(self, view: View, kind: Int, shape: Int) -> Bool {
  leads(@leader, view, kind, :shape(shape)) and every tile, its_kind in view.kinds {
    its_kind != kind or tile == @leader.tile or view.votes(:shape(shape), tile) <= @runner_up
  }
}

pub spec fn Standing.is_right(
  self,
  view: View,
  kind: Int,
  shape_tiles: [TileId; shape_count],
) -> Bool {
  opaque

  leads(@usual, view, kind, :anywhere)
    and @shapes.size == shape_count
    and every shape, race in @shapes {
      race.is_right(view, kind, shape) and shape_tiles[shape] == race.leader.tile
    }
}

// The tiles of the kind that a merge makes.
pub spec fn Standings.members(self, from: Kind, into: Kind) -> [TileId] {
  if max(from, into) < @kinds.size { @kinds[into].tiles + @kinds[from].tiles } else { [] }
}

spec fn Standings.race(self, kind: Int, shape: Int) -> Race? { @kinds.get(kind)?.shapes.get(shape) }

pub spec fn Standings.runner_up(self, kind: Int, shape: Int) -> Int {
  @race(kind, shape)?.runner_up else -1
}

// The place of a shape's leader among its kind's tiles.
pub spec fn Standings.member_leading(self, kind: Int, shape: Int) -> Int {
  if @race(kind, shape) is some(race) and @place_of.get(race.leader.tile) is some(place) {
    place
  } else {
    -1
  }
}

pub proof fn Standings.have_leaders(self, kind: Int) {
  require @view().has_kind(kind)
  claim 0 <= kind < @kinds.size
    and @kinds[kind].shapes.size == shape_count
    and leads(@kinds[kind].usual, @view(), kind, :anywhere)
  claim every shape, race in @kinds[kind].shapes {
    race.is_right(@view(), kind, shape) and @shape_tiles[kind][shape] == race.leader.tile
  }
}

pub proof fn Standings.have_tiles(self, kind: Int) {
  require 0 <= kind < @kinds.size
  claim every at, tile in @kinds[kind].tiles {
    @kind_of.get(tile) == kind and @place_of[tile] == at
  }

  claim every tile, its_kind in @kind_of {
    its_kind != kind or @kinds[kind].tiles.get(@place_of[tile]) == tile
  }
}

// Starts with every tile in a kind of its own.
pub fn Standings.of(survey: Survey) -> Standings {
  proved require survey.is_sound()
  claim result.windows == survey.windows
    and result.kind_of.size == survey.palette.size
    and are_apart(result.kind_of)

  tile_count = survey.palette.size
  kind_of = Grouping.apart(tile_count).kinds
  spec view = View { windows: survey.windows, kinds: kind_of }
  sums = survey.windows_of.map(windows => count_shapes(windows))
  prove every tile, (total, row) in sums { are_lone_votes(view, tile, total, row) } by {
    lone_votes(survey, view, tile, total, row)
  }

  counts = sums.map(((_, row)) => row)
  kinds = List.filled_by(tile_count, tile => Standing.alone(u16(tile), sums[tile].0, sums[tile].1))
  place_of = List.filled(tile_count, u16(0))
  shape_tiles = List.filled_by(tile_count, tile => [u16(tile); shape_count])

  Standings { windows: survey.windows, kinds, counts, kind_of, place_of, shape_tiles }
}

fn Standing.alone(tile: TileId, total: Int, row: ByShape) -> Standing {
  Standing {
    tiles: [tile],
    usual: Tally { tile, cells: total },
    shapes: row.map(cells => Race { leader: Tally { tile, cells } }),
  }
}

spec fn cells_of_shape(windows: [Window], shape: Int) -> Int {
  windows.sum(window => if shape_of(window.tiles) == shape { Int(window.cells) } else { 0 })
}

// Returns all the windows' cells, and those of each shape.
fn count_shapes(windows: [Window]) -> (Int, ByShape) {
  claim result.0 == windows.sum(window => Int(window.cells))
    and every shape, cells in result.1 { cells == cells_of_shape(windows, shape) }

  var total = 0, row = [0; shape_count]
  for at, window in windows {
    invariant total == windows[..at].sum(earlier => Int(earlier.cells))
      and every shape, cells in row { cells == cells_of_shape(windows[..at], shape) }

    total += window.cells
    row[shape_of(window.tiles)] += window.cells
  }

  (total, row)
}

spec fn are_lone_votes(view: View, tile: Int, total: Int, row: ByShape) -> Bool {
  total == view.votes(:anywhere, tile)
    and every shape, cells in row { cells == view.votes(:shape(shape), tile) }
}

proof fn lone_votes(survey: Survey, view: View, tile: Int, total: Int, row: ByShape) {
  require survey.is_sound(),
    view.windows == survey.windows,
    are_apart(view.kinds),
    view.kinds.size == survey.palette.size
  require 0 <= tile < survey.palette.size,
    total == survey.windows_of[tile].sum(window => Int(window.cells))
  require every shape, cells in row { cells == cells_of_shape(survey.windows_of[tile], shape) }
  claim are_lone_votes(view, tile, total, row)

  view.sees_tiles()
  prove every shape, cells in row { cells == view.votes(:shape(shape), tile) }
}

// Whether these are the leaders of the kind that a merge makes.
pub spec fn are_leaders(usual: Tally, leaders: [Tally; shape_count], joining: Joining) -> Bool {
  leads(usual, joining.after(), joining.into, :anywhere) and every shape, leader in leaders {
    leads(leader, joining.after(), joining.into, :shape(shape))
  }
}

// Whether this is how many more cells some tiles have of each shape, after a merge.
pub spec fn are_shifts(shifts: [ByShape], tiles: [TileId], joining: Joining) -> Bool {
  shifts.size >= tiles.size and every member, tile in tiles {
    every shape, more in shifts[member] {
      joining.after().votes(:shape(shape), tile) == joining.before.votes(:shape(shape), tile) + more
    }
  }
}

// `shifts` are for the tiles of `into`, and then those of `from`.
pub fn Standings.join(
  edit self,
  from: Kind,
  into: Kind,
  usual: Tally,
  leaders: [Tally; shape_count],
  shifts: [ByShape],
) {
  spec joining = Joining { before: (old self).view(), from, into }
  proved require Joining { before: @view(), from, into }.is_sound()
  proved require are_leaders(usual, leaders, Joining { before: @view(), from, into })
  proved require are_shifts(shifts, @kinds[into].tiles + @kinds[from].tiles, Joining {
    before: @view(),
    from,
    into,
  })

  claim @view() == joining.after()

  proof joining.joins_kinds()
  tiles = @kinds[into].tiles + @kinds[from].tiles
  place_after(@kinds[from].tiles, @kinds[into].tiles.size, edit @place_of)
  join(edit @kind_of, from, into)
  proof tiles_join(old self, from, into, @place_of)
  shift_counts(edit @counts, tiles, shifts, proof_only(joining), proof_only(@place_of))
  shapes = leaders.map(leader => Race { leader })
  @kinds[from] = Standing { tiles: [], usual, shapes: [] }
  @kinds[into] = Standing { tiles, usual, shapes }
  find_runners_up(edit @kinds[into].shapes, tiles, @counts)
  for shape, leader in leaders { @shape_tiles[into][shape] = leader.tile }

  prove @kinds[into].is_right(joining.after(), into, @shape_tiles[into])

  prove every kind, standing in @kinds {
    joining.takes(kind)
      or not joining.before.has_kind(kind)
      or standing.is_right(joining.after(), kind, @shape_tiles[kind])
  } by {
    if not joining.takes(kind) and joining.before.has_kind(kind) {
      standing.stays_right(joining, kind, @shape_tiles[kind])
    }
  }
}

proof fn Standing.stays_right(
  self,
  joining: Joining,
  kind: Int,
  shape_tiles: [TileId; shape_count],
) {
  require joining.is_sound(),
    joining.before.has_kind(kind),
    not joining.takes(kind),
    @is_right(joining.before, kind, shape_tiles)
  claim @is_right(joining.after(), kind, shape_tiles)

  joining.keeps_totals()
  joining.keeps_other_votes()
  joining.keeps_other_kind(kind)
  unfold @is_right(joining.before, kind, shape_tiles)
}

fn place_after(tiles: [TileId], first: Int, edit place_of: [u16]) {
  claim are_placed_after(place_of, old place_of, tiles, first)

  for at, tile in tiles { place_of[tile] = u16(first + at) }
}

spec fn are_placed_after(place_of: [u16], before: [u16], tiles: [TileId], first: Int) -> Bool {
  place_of.size == before.size and every tile, place in place_of {
    if any listed in tiles { listed == tile } {
      tiles.get(place - first) == tile
    } else {
      place == before[tile]
    }
  }
}

proof fn tiles_join(before: Standings, from: Kind, into: Kind, place_of: [u16]) {
  spec kind_of = joined(before.kind_of, from, into)

  require from != into, max(from, into) < before.kinds.size
  require are_placed_after(
    place_of,
    before.place_of,
    before.kinds[from].tiles,
    before.kinds[into].tiles.size,
  )

  claim are_placed([], from, kind_of, place_of)

  claim are_placed(before.kinds[into].tiles + before.kinds[from].tiles, into, kind_of, place_of)

  claim every kind, standing in before.kinds {
    kind == from or kind == into or are_placed(standing.tiles, kind, kind_of, place_of)
  }
}

fn shift_counts(
  edit counts: [ByShape],
  tiles: [TileId],
  shifts: [ByShape],
  joining: ProofOnly<Joining>,
  place_of: ProofOnly<List<u16>>,
) {
  proved require joining.is_sound(),
    are_counts(counts, joining.before),
    are_shifts(shifts, tiles, joining)
  proved require are_placed(tiles, joining.into, joining.after().kinds, place_of)
  claim are_counts(counts, joining.after()) by { joining.keeps_other_votes() }

  for member, tile in tiles {
    invariant every other, row in counts {
      is_shifted = joining.takes(joining.before.kinds[other]) and place_of[other] < member
      every shape, cells in row {
        cells
          == (old counts)[other][shape]
            + if is_shifted { shifts[place_of[other]][shape] } else { 0 }
      }
    }

    add_row(edit counts[tile], shifts[member])
  }
}

inline fn add_row(edit row: ByShape, more: ByShape) {
  claim every shape, cells in row { cells == (old row)[shape] + more[shape] }

  for shape, edit cells in row { cells += more[shape] }
}

fn find_runners_up(edit shapes: [Race], tiles: [TileId], counts: [ByShape]) {
  proved require shapes.size == shape_count, every tile in tiles { tile < counts.size }
  claim every shape, race in shapes {
    race.leader == (old shapes)[shape].leader and race.bounds(shape, tiles, counts)
  }

  for tile in tiles { raise_runners_up(edit shapes, tile, counts[tile]) }
}

inline fn raise_runners_up(edit shapes: [Race], tile: TileId, row: ByShape) {
  proved require shapes.size == shape_count
  claim every shape, race in shapes {
    race.leader == (old shapes)[shape].leader
      and race.runner_up >= (old shapes)[shape].runner_up
      and (tile == race.leader.tile or row[shape] <= race.runner_up)
  }

  for shape, edit race in shapes {
    if tile != race.leader.tile { race.runner_up = max(race.runner_up, row[shape]) }
  }
}

spec fn Race.bounds(self, shape: Int, tiles: [TileId], counts: [ByShape]) -> Bool {
  require 0 <= shape < shape_count

  every tile in tiles {
    tile == @leader.tile or (tile < counts.size and counts[tile][shape] <= @runner_up)
  }
}
