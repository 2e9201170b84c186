// Learns which tile each pattern of neighboring kinds usually produces, for one kind at a time.
part proofs/learn

import ./grouping { Grouping, pattern_under }
import ./pattern { Pattern, Shape, shape_count, shape_of }
import ./survey { TileId, Window }

// An exact rule takes about as much room as two and a half exceptions.
pub const min_exact_gain = 3

// A window, as it looks under some grouping.
pub data Sighting { pattern: Pattern, shape: Shape, cells: Size, window: u32 }
  where shape == shape_of(pattern)

// Everywhere that one tile appears.
pub data Uses { tile: TileId, sightings: List<Sighting> }

pub data KindRules {
  usual: TileId,  // the kind's commonest tile, which also stands in for shapes that never appear
  by_shape: [TileId; shape_count],
  exact: Map<Pattern, TileId>,  // these come before the shapes' rules
  misses: Int,                  // how many cells the rules get wrong
}

// The tile that has been seen most often so far. The earlier tile wins a tie.
data Leader { tile: TileId, cells: Int }

fn Leader.challenge(edit self, tile: TileId, cells: Int) {
  if cells > @cells { self = Leader { tile, cells } }
}

// Whether each tile has a sighting for each of its windows.
pub spec fn are_uses(
  kind: [Uses],
  tiles: [TileId],
  windows_of: [List<Window>],
  grouping: Grouping,
) -> Bool {
  kind.size == tiles.size and every at, uses in kind {
    uses.tile == tiles[at]
      and windows_of.get(uses.tile) is some(windows)
      and uses.sightings.size == windows.size
      and every place, seen in uses.sightings {
        seen.pattern == pattern_under(grouping.kinds, windows[place].tiles)
          and seen.cells == windows[place].cells
          and seen.window == windows[place].id
      }
  }
}

pub fn uses_of(tiles: [TileId], windows_of: [List<Window>], grouping: Grouping) -> List<Uses> {
  claim are_uses(result, tiles, windows_of, grouping)

  tiles.map(tile => Uses {
    tile,
    sightings: windows_of[tile].map(window => {
      pattern = grouping.pattern_of(window)
      Sighting { pattern, shape: shape_of(pattern), cells: window.cells, window: window.id }
    }),
  })
}

pub fn KindRules.tile_for(self, sighting: Sighting) -> TileId {
  @exact.get(sighting.pattern) else @by_shape[sighting.shape]
}

// Where a tile's cells are counted.
pub spec type Situation = anywhere | shape(Int) | pattern(Pattern)

pub spec fn Situation.covers(self, pattern: Pattern) -> Bool {
  match self {
    :anywhere => true
    :shape(shape) => shape_of(pattern) == shape
    :pattern(wanted) => pattern == wanted
  }
}

pub spec fn cells_in(sightings: [Sighting], situation: Situation) -> Int {
  claim result >= 0

  sightings.sum(seen => if situation.covers(seen.pattern) { Int(seen.cells) } else { 0 })
}

// How many cells have a tile in some situation.
pub spec fn votes(kind: [Uses], situation: Situation, tile: TileId) -> Int {
  claim result >= 0

  kind.sum(uses => if uses.tile == tile { cells_in(uses.sightings, situation) } else { 0 })
}

// Whether a tile is seen more often than a rival, or as often and is no higher. A rival that's
// never seen doesn't count.
pub spec fn outvotes(kind: [Uses], situation: Situation, tile: TileId, rival: TileId) -> Bool {
  (ours, theirs) = (votes(kind, situation, tile), votes(kind, situation, rival))
  theirs == 0 or ours > theirs or (ours == theirs and tile <= rival)
}

// How many more of a pattern's cells have this tile than have its shape's.
pub spec fn gain(
  kind: [Uses],
  by_shape: [TileId; shape_count],
  pattern: Pattern,
  tile: TileId,
) -> Int {
  votes(kind, :pattern(pattern), tile) - votes(kind, :pattern(pattern), by_shape[shape_of(pattern)])
}

pub spec fn is_rising(kind: [Uses]) -> Bool {
  every later in 0..kind.size {
    every at in 0..later { kind[at].tile < kind[later].tile }
  }
}

// Each rule names the commonest tile, and the lower tile wins a tie. A pattern has an exact rule
// just if that paints enough more cells correctly.
pub spec fn KindRules.follow_votes(self, kind: [Uses]) -> Bool {
  (every shape in 0..shape_count {
    every rival: TileId { outvotes(kind, :shape(shape), @by_shape[shape], rival) }
  })
    and every pattern: Pattern {
      if @exact.get(pattern) is some(tile) {
        gain(kind, @by_shape, pattern, tile) >= min_exact_gain
          and every rival: TileId { outvotes(kind, :pattern(pattern), tile, rival) }
      } else {
        every rival: TileId { gain(kind, @by_shape, pattern, rival) < min_exact_gain }
      }
    }
}

// Whether it's the kind's commonest tile, or its first if it has no cells at all.
pub spec fn is_usual(tile: TileId, kind: [Uses]) -> Bool {
  (votes(kind, :anywhere, tile) > 0 or kind.first()?.tile == tile)
    and every rival: TileId { outvotes(kind, :anywhere, tile, rival) }
}

// `kind` has the uses of each of the kind's tiles.
pub fn learn(kind: [Uses]) -> KindRules {
  require kind.size > 0
  proved require is_rising(kind)
  claim result.follow_votes(kind)
  claim is_usual(result.usual, kind)
  claim every shape, tile in result.by_shape {
    if votes(kind, :shape(shape), tile) == 0 { tile == result.usual }
  }

  var usual = Leader { tile: kind[0].tile, cells: 0 }, misses = 0
  for at, uses in kind {
    invariant is_ahead(usual, kind[..at], :anywhere)
      and (usual.cells > 0 or usual.tile == kind[0].tile)

    cells = uses.sightings.sum(sighting => sighting.cells)
    prove cells == cells_in(uses.sightings, :anywhere)
    usual.challenge(uses.tile, cells)
    misses += cells
  }

  var by_shape = [usual.tile; shape_count]
  leaders = shape_leaders(kind, usual.tile)
  for shape, leader in leaders {
    by_shape[shape] = leader.tile
    misses -= leader.cells
  }

  var exact = Map<Pattern, TileId>()
  rivals = exact_gains(kind, by_shape)
  for pattern, rival in rivals {
    invariant every any_pattern: Pattern {
      exact.get(any_pattern)
        == if not _rest.has(any_pattern)
            and rivals.get(any_pattern) is some(best)
            and best.cells >= min_exact_gain {
              some(best.tile)
            } else {
              none
            }
    }

    if rival.cells >= min_exact_gain {
      exact[pattern] = rival.tile
      misses -= rival.cells
    }
  }

  KindRules { usual: usual.tile, by_shape, exact, misses }
}

fn shape_leaders(kind: [Uses], usual: TileId) -> [Leader; shape_count] {
  proved require is_rising(kind)
  claim every leader in result { leader.cells > 0 or leader.tile == usual }
  claim every shape in 0..shape_count { is_ahead(result[shape], kind, :shape(shape)) }

  var leaders = [Leader { tile: usual, cells: 0 }; shape_count]
  for at, uses in kind {
    invariant every shape in 0..shape_count { is_ahead(leaders[shape], kind[..at], :shape(shape)) }

    counts = count_shapes(uses.sightings)
    for shape in 0..shape_count { leaders[shape].challenge(uses.tile, counts[shape]) }
  }

  leaders
}

fn count_shapes(sightings: [Sighting]) -> [Int; shape_count] {
  claim every shape in 0..shape_count { result[shape] == cells_in(sightings, :shape(shape)) }

  var counts = [0; shape_count]
  for sighting in sightings { counts[sighting.shape] += sighting.cells }

  counts
}

// For each pattern that may be worth an exact rule, returns the commonest tile other than the one
// that its shape gives, and how many more cells have that tile than have the shape's.
fn exact_gains(kind: [Uses], by_shape: [TileId; shape_count]) -> Map<Pattern, Leader> {
  proved require is_rising(kind)
  claim every pattern: Pattern {
    is_best_rival(result.get(pattern)?.tile, kind, by_shape, pattern)
  }

  claim every pattern, rival in result { rival.cells == gain(kind, by_shape, pattern, rival.tile) }

  var is_contested = [false; shape_count]
  var rivals = find_rivals(kind, by_shape, edit is_contested)
  spec found = rivals
  for at, uses in kind {
    invariant every pattern: Pattern {
      less(rivals.get(pattern), 0) == less(
        found.get(pattern),
        votes(kind[..at], :pattern(pattern), by_shape[shape_of(pattern)]),
      )
    }

    spec before = rivals
    for done, sighting in uses.sightings {
      invariant every pattern: Pattern {
        hits = if by_shape[shape_of(pattern)] == uses.tile {
          cells_in(uses.sightings[..done], :pattern(pattern))
        } else {
          0
        }

        less(rivals.get(pattern), 0) == less(before.get(pattern), hits)
      }

      if not is_contested[sighting.shape] or by_shape[sighting.shape] != uses.tile { continue }
      if edit rivals.get(sighting.pattern) is some(rival) { rival.cells -= sighting.cells }
    }
  }

  rivals
}

// Also marks the shapes of the patterns that it returns.
fn find_rivals(
  kind: [Uses],
  by_shape: [TileId; shape_count],
  edit is_contested: [Bool; shape_count],
) -> Map<Pattern, Leader> {
  proved require is_rising(kind)
  claim every pattern, _ in result { is_contested[shape_of(pattern)] }
  claim every pattern: Pattern {
    is_counted_rival(result.get(pattern), kind, by_shape, pattern)
  }

  var rivals = Map<Pattern, Leader>()
  for at, uses in kind {
    invariant every pattern, _ in rivals { is_contested[shape_of(pattern)] }
    invariant every pattern: Pattern {
      is_counted_rival(rivals.get(pattern), kind[..at], by_shape, pattern)
    }

    spec before = rivals
    missed = count_misses(uses, by_shape)
    for pattern, cells in missed {
      invariant every other, _ in rivals { is_contested[shape_of(other)] }
      invariant every other: Pattern {
        less(rivals.get(other), 0) == challenged(
          before.get(other),
          uses.tile,
          if _rest.has(other) { 0 } else { missed.get(other) else 0 },
        )
      }

      if cells < min_exact_gain { continue }
      rivals.get_or_insert(pattern, Leader { tile: uses.tile, cells }).challenge(uses.tile, cells)
      is_contested[shape_of(pattern)] = true
    }

    proof next_votes(kind, at)
  }

  rivals
}

// By pattern, how many of a tile's cells the shapes' rules get wrong.
fn count_misses(uses: Uses, by_shape: [TileId; shape_count]) -> Map<Pattern, Int> {
  claim every pattern: Pattern {
    (result.get(pattern) else 0) == misses_in(uses.sightings, uses.tile, by_shape, pattern)
  }

  var missed = Map<Pattern, Int>()
  for done, sighting in uses.sightings {
    invariant every pattern: Pattern {
      (missed.get(pattern) else 0)
        == misses_in(uses.sightings[..done], uses.tile, by_shape, pattern)
    }

    if by_shape[sighting.shape] != uses.tile {
      missed.get_or_insert(sighting.pattern, 0) += sighting.cells
    }
  }

  missed
}
