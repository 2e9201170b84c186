// What the counts mean partway through a kind's tiles.
part of learn

// The tiles rise, so the next one has had no votes yet, and every earlier one is lower.
proof fn next_votes(kind: [Uses], at: Int) {
  require is_rising(kind), 0 <= at < kind.size
  claim every situation: Situation {
    every tile: TileId {
      if tile == kind[at].tile {
        votes(kind[..at], situation, tile) == 0
          and votes(kind[..at + 1], situation, tile) == cells_in(kind[at].sightings, situation)
      } else {
        votes(kind[..at + 1], situation, tile) == votes(kind[..at], situation, tile)
          and (tile < kind[at].tile or votes(kind[..at], situation, tile) == 0)
      }
    }
  }
}

spec fn is_ahead(leader: Leader, kind: [Uses], situation: Situation) -> Bool {
  leader.cells == votes(kind, situation, leader.tile)
    and every rival: TileId { outvotes(kind, situation, leader.tile, rival) }
}

// Whether no tile but the shape's outvotes this one. With none, none is worth an exact rule.
spec fn is_best_rival(
  tile: TileId?,
  kind: [Uses],
  by_shape: [TileId; shape_count],
  pattern: Pattern,
) -> Bool {
  every other: TileId {
    other == by_shape[shape_of(pattern)]
      or if tile is some(best) {
        outvotes(kind, :pattern(pattern), best, other)
      } else {
        votes(kind, :pattern(pattern), other) < min_exact_gain
      }
  }
}

spec fn is_counted_rival(
  leader: Leader?,
  kind: [Uses],
  by_shape: [TileId; shape_count],
  pattern: Pattern,
) -> Bool {
  is_best_rival(leader?.tile, kind, by_shape, pattern)
    and if leader is some(best) {
      best.cells == votes(kind, :pattern(pattern), best.tile) >= min_exact_gain
    }
}

spec fn misses_in(
  sightings: [Sighting],
  tile: TileId,
  by_shape: [TileId; shape_count],
  pattern: Pattern,
) -> Int {
  if by_shape[shape_of(pattern)] == tile { 0 } else { cells_in(sightings, :pattern(pattern)) }
}

spec data Count { tile: TileId, cells: Int }

spec fn less(leader: Leader?, hits: Int) -> Count? {
  best = try leader
  Count { tile: best.tile, cells: best.cells - hits }
}

spec fn challenged(leader: Leader?, tile: TileId, cells: Int) -> Count? {
  if cells >= min_exact_gain and cells > (leader?.cells else Int.min_value()) {
    Count { tile, cells }
  } else {
    less(leader, 0)
  }
}

pub proof fn votes_of_one(uses: [Uses], at: Int, situation: Situation) {
  decreases uses.size
  require is_rising(uses), 0 <= at < uses.size
  claim votes(uses, situation, uses[at].tile) == cells_in(uses[at].sightings, situation)

  if at < uses.size - 1 { votes_of_one(uses[..uses.size - 1], at, situation) }
}
