// Which terrain kind each tile belongs to.
import ./pattern { Kind, Pattern, outside }
import ./survey { TileId, Window }

// There are as many kind numbers as tiles, but a merge leaves one of them unused.
pub data Grouping { kinds: List<Kind> }

pub spec fn are_apart(kinds: [Kind]) -> Bool {
  every tile, kind in kinds { kind == tile }
}

// Gives every tile a kind of its own.
pub fn Grouping.apart(tile_count: Size) -> Grouping {
  claim result.kinds.size == tile_count and are_apart(result.kinds)

  Grouping { kinds: List.filled_by(tile_count, tile => u16(tile)) }
}

// Kinds are named by one of their tiles, so that this still makes sense after other merges.
pub data Merge { first: TileId, second: TileId }

// Whether two lists put the same tiles together, whatever they call the kinds.
pub spec fn is_same_partition(kinds: [Kind], others: [Kind]) -> Bool {
  kinds.size == others.size and every a in 0..kinds.size {
    every b in 0..kinds.size { (kinds[a] == kinds[b]) == (others[a] == others[b]) }
  }
}

pub spec fn joined(kinds: [Kind], from: Kind, into: Kind) -> [Kind] {
  kinds.map(kind => if kind == from { into } else { kind })
}

pub fn Grouping.keeps_apart(self, merge: Merge) -> Bool {
  max(merge.first, merge.second) < @kinds.size and @kinds[merge.first] != @kinds[merge.second]
}

pub fn Grouping.merged(take self, merge: Merge) -> Grouping {
  require merge.first < @kinds.size, merge.second < @kinds.size
  claim result.kinds == joined(@kinds, @kinds[merge.second], @kinds[merge.first])

  // It joins those two kinds, and neither joins nor splits any other.
  claim every a in 0..@kinds.size {
    every b in 0..@kinds.size {
      pair = [@kinds[merge.first], @kinds[merge.second]]
      (result.kinds[a] == result.kinds[b])
        == (@kinds[a] == @kinds[b] or (pair.has(@kinds[a]) and pair.has(@kinds[b])))
    }
  }

  var kinds = @kinds
  join(edit kinds, @kinds[merge.second], @kinds[merge.first])
  Grouping { kinds }
}

pub fn join(edit kinds: [Kind], from: Kind, into: Kind) {
  claim kinds == joined(old kinds, from, into)

  for edit kind in kinds {
    kind = if kind == from { into } else { kind }
  }
}

pub spec fn are_members(tiles: [TileId], kinds: [Kind], kind: Int) -> Bool {
  (every later in 0..tiles.size {
    every at in 0..later { tiles[at] < tiles[later] }
  })
    and (every tile in tiles { kinds.get(tile) == kind })
    and every tile in 0..kinds.size {
      kinds[tile] != kind or any member in tiles { member == tile }
    }
}

// Returns the tiles of each kind number, in rising order.
pub fn Grouping.members(self) -> List<List<TileId>> {
  claim result.size == @kinds.size and every kind in @kinds { kind < @kinds.size }
  claim every kind, tiles in result { are_members(tiles, @kinds, kind) }

  var members = List.filled(@kinds.size, List<TileId>())
  for tile, kind in @kinds { members[kind].push(u16(tile)) }

  members
}

pub inline fn Grouping.kind_of(self, tile: TileId) -> Kind {
  if tile == outside { outside } else { @kinds[tile] }
}

// The kinds of a block of tiles.
pub spec fn pattern_under(kinds: [Kind], tiles: [TileId; 9]) -> Pattern {
  var pattern = [outside; 9]
  for place in 0..9 {
    if tiles[place] != outside { pattern[place] = kinds.get(tiles[place]) else outside }
  }

  pattern
}

pub inline fn Grouping.pattern_of(self, window: Window) -> Pattern {
  claim result == pattern_under(@kinds, window.tiles)

  var pattern = [outside; 9]
  for place in 0..9 { pattern[place] = @kind_of(window.tiles[place]) }
  pattern
}
