// Learns which tile each pattern of neighboring kinds usually produces, for one kind at a time.
import ./grouping { Grouping }
import ./pattern { Pattern, Shape, shape_count, shape_of }
import ./survey { TileId, Window }

// An exact rule takes about as much room as two and a half exceptions.
pub const min_exact_gain = 3

// A window, as it looks under some grouping.
pub data Sighting { pattern: Pattern, shape: Shape, cells: Size, window: u32 }

// Everywhere that one tile appears.
pub data Uses { tile: TileId, sightings: List<Sighting> }

pub data KindRules {
  usual: TileId,  // the kind's commonest tile, which also stands in for shapes that never appear
  by_shape: [TileId; shape_count],
  exact: Map<Pattern, TileId>,  // these come before the shapes' rules
  misses: Int,                  // how many cells the rules get wrong
}

// The tile that has been seen most often so far. The earlier tile wins a tie.
data Leader { tile: TileId, cells: Int }

fn Leader.challenge(edit self, tile: TileId, cells: Int) {
  if cells > @cells { self = Leader { tile, cells } }
}

pub fn uses_of(tiles: [TileId], windows_of: [List<Window>], grouping: Grouping) -> List<Uses> {
  tiles.map(tile => Uses {
    tile,
    sightings: windows_of[tile].map(window => {
      pattern = grouping.pattern_of(window)
      Sighting { pattern, shape: shape_of(pattern), cells: window.cells, window: window.id }
    }),
  })
}

pub fn KindRules.tile_for(self, sighting: Sighting) -> TileId {
  @exact.get(sighting.pattern) else @by_shape[sighting.shape]
}

spec fn times_seen(sightings: [Sighting], shape: Int) -> Int {
  claim result >= 0

  sightings.sum(sighting => if sighting.shape == shape { Int(sighting.cells) } else { 0 })
}

// Whether no other tile of the kind is seen more often with this shape.
spec fn is_commonest(tile: TileId, kind: [Uses], shape: Int) -> Bool {
  any winner in kind {
    winner.tile == tile and every rival in kind {
      times_seen(rival.sightings, shape) <= times_seen(winner.sightings, shape)
    }
  }
}

// `kind` has the uses of each of the kind's tiles.
pub fn learn(kind: [Uses]) -> KindRules {
  require kind.size > 0
  claim every shape in 0..shape_count { is_commonest(result.by_shape[shape], kind, shape) }

  var usual = Leader { tile: kind[0].tile, cells: 0 }, misses = 0
  for uses in kind {
    invariant any member in kind { member.tile == usual.tile }

    cells = uses.sightings.sum(sighting => sighting.cells)
    usual.challenge(uses.tile, cells)
    misses += cells
  }

  var by_shape = [usual.tile; shape_count]
  leaders = shape_leaders(kind, usual.tile)
  for shape, leader in leaders {
    by_shape[shape] = leader.tile
    misses -= leader.cells
  }

  var exact = Map<Pattern, TileId>()
  for pattern, gain in exact_gains(kind, by_shape) {
    if gain.cells >= min_exact_gain {
      exact[pattern] = gain.tile
      misses -= gain.cells
    }
  }

  KindRules { usual: usual.tile, by_shape, exact, misses }
}

// Either the leader has been seen at least as often as any other tile, or no tile has this shape.
spec fn leads(leader: Leader, kind: [Uses], shape: Int, usual: TileId) -> Bool {
  (every rival in kind { times_seen(rival.sightings, shape) <= leader.cells })
    and ((leader.tile == usual and leader.cells == 0) or any winner in kind {
      winner.tile == leader.tile and times_seen(winner.sightings, shape) == leader.cells
    })
}

fn shape_leaders(kind: [Uses], usual: TileId) -> [Leader; shape_count] {
  claim every shape in 0..shape_count { leads(result[shape], kind, shape, usual) }

  var leaders = [Leader { tile: usual, cells: 0 }; shape_count]
  for uses in kind {
    counts = count_shapes(uses.sightings)
    for shape in 0..shape_count { leaders[shape].challenge(uses.tile, counts[shape]) }
  }

  leaders
}

fn count_shapes(sightings: [Sighting]) -> [Int; shape_count] {
  claim every shape in 0..shape_count { result[shape] == times_seen(sightings, shape) }

  var counts = [0; shape_count]
  for sighting in sightings { counts[sighting.shape] += sighting.cells }

  counts
}

// For each pattern that may be worth an exact rule, returns the commonest tile other than the one
// that its shape gives, and how many more cells have that tile than have the shape's.
fn exact_gains(kind: [Uses], by_shape: [TileId; shape_count]) -> Map<Pattern, Leader> {
  var rivals = Map<Pattern, Leader>(), is_contested = [false; shape_count]
  for uses in kind {
    var missed = Map<Pattern, Int>()
    for sighting in uses.sightings {
      if by_shape[sighting.shape] != uses.tile {
        missed.get_or_insert(sighting.pattern, 0) += sighting.cells
      }
    }

    for pattern, cells in missed {
      if cells < min_exact_gain { continue }
      rivals.get_or_insert(pattern, Leader { tile: uses.tile, cells }).challenge(uses.tile, cells)
      is_contested[shape_of(pattern)] = true
    }
  }

  for uses in kind {
    for sighting in uses.sightings {
      if not is_contested[sighting.shape] or by_shape[sighting.shape] != uses.tile { continue }
      if edit rivals.get(sighting.pattern) is some(rival) { rival.cells -= sighting.cells }
    }
  }

  rivals
}
