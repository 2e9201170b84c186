// What one merge does to the rules, for claims to use. These facts are why the search can leave
// most of its counts alone.
import ./grouping { joined }
import ./learn { Situation }
import ./pattern {
  Kind, Pattern, center, continues, joined_pattern, mask_for, mask_of, neighbors, outside, sees,
  shape_count, west,
}
import ./sizes { listed_shapes, shape_bits }
import ./survey { Window }
import ./view { View }

pub spec data Joining { before: View, from: Kind, into: Kind }

pub spec fn Joining.after(self) -> View {
  View { windows: @before.windows, kinds: joined(@before.kinds, @from, @into) }
}

pub spec fn Joining.is_sound(self) -> Bool {
  @before.is_sound() and @from != @into and @before.has_kind(@from) and @before.has_kind(@into)
}

pub spec fn Joining.takes(self, kind: Int) -> Bool { kind == @from or kind == @into }

pub spec fn Joining.pattern(self, pattern: Pattern) -> Pattern {
  joined_pattern(pattern, @from, @into)
}

// Whether a pattern is of one of two kinds, and sees the other.
pub spec fn is_between(pattern: Pattern, first: Kind, second: Kind) -> Bool {
  (pattern[center] == first and sees(pattern, second))
    or (pattern[center] == second and sees(pattern, first))
}

pub proof fn Joining.joins_kinds(self) {
  require @is_sound()
  claim @after().is_sound() and @from < @before.kinds.size and @into < @before.kinds.size
  claim every kind: Int {
    @after().has_kind(kind) == (kind != @from and @before.has_kind(kind))
  }
}

pub proof fn Joining.joins_patterns(self) {
  require @is_sound()
  claim every window in @before.windows {
    @after().pattern(window) == @pattern(@before.pattern(window))
  } by {
    unfold @after().pattern(window)
    unfold @before.pattern(window)
    unfold joined_pattern(@before.pattern(window), @from, @into)
  }
}

// Only a pattern that's between the two kinds gets another mask.
pub proof fn mask_joins(pattern: Pattern, from: Kind, into: Kind) {
  spec mask = mask_of(joined_pattern(pattern, from, into))

  require from != into, from != outside, into != outside

  claim if pattern[center] == from { mask == mask_of(pattern) | mask_for(pattern, into) }
  claim if pattern[center] == into { mask == mask_of(pattern) | mask_for(pattern, from) }
  claim is_between(pattern, from, into) or mask == mask_of(pattern)

  unfold joined_pattern(pattern, from, into)
  unfold sees(pattern, from)
  unfold sees(pattern, into)
  mask_has_bits(pattern, from)
  mask_has_bits(pattern, into)
  mask_has_bits(joined_pattern(pattern, from, into), into)
  if pattern[center] == from {
    bits_make_byte(mask, mask_of(pattern), mask_for(pattern, into))
  } else if pattern[center] == into {
    bits_make_byte(mask, mask_of(pattern), mask_for(pattern, from))
  }

  if not is_between(pattern, from, into) {
    bits_make_byte(mask, mask_of(pattern), mask_of(pattern))
  }
}

spec fn is_on(mask: u8, bit: Int) -> Bool {
  opaque

  0 <= bit < 8 and (mask >> bit) & 1 == 1
}

proof fn mask_has_bits(pattern: Pattern, kind: Kind) {
  claim every bit in 0..8 {
    is_on(mask_of(pattern), bit) == continues(pattern[neighbors[bit]], pattern[center])
  }

  claim every bit in 0..8 {
    is_on(mask_for(pattern, kind), bit) == (pattern[neighbors[bit]] == kind)
  }
}

proof fn bits_make_byte(both: u8, first: u8, second: u8) {
  require every bit in 0..8 {
    is_on(both, bit) == (is_on(first, bit) or is_on(second, bit))
  }

  claim both == first | second
}

pub proof fn west_joins(pattern: Pattern, from: Kind, into: Kind) {
  claim joined_pattern(pattern, from, into)[west]
    == if pattern[west] == from { into } else { pattern[west] }
  claim sees(pattern, pattern[west])
}

// The votes that a tile has in a shape, from windows that are between the two kinds.
pub spec fn Joining.border_votes(self, view: View, shape: Int, tile: Int) -> Int {
  @before.windows.sum(window => {
    if is_between(@before.pattern(window), @from, @into) {
      view.votes_in(window, :shape(shape), tile)
    } else {
      0
    }
  })
}

pub proof fn Joining.shifts_votes(self, shape: Int, tile: Int) {
  spec (before, after) = (@before, @after())

  require @is_sound()

  claim after.votes(:shape(shape), tile) - before.votes(:shape(shape), tile)
    == @border_votes(after, shape, tile) - @border_votes(before, shape, tile)

  @joins_patterns()
  prove every window in before.windows {
    is_between(before.pattern(window), @from, @into)
      or after.votes_in(window, :shape(shape), tile) == before.votes_in(window, :shape(shape), tile)
  } by {
    mask_joins(before.pattern(window), @from, @into)
  }
}

pub proof fn Joining.keeps_totals(self) {
  claim every tile: Int {
    @after().votes(:anywhere, tile) == @before.votes(:anywhere, tile)
  }
}

pub proof fn Joining.keeps_other_votes(self) {
  require @is_sound()
  claim every tile, kind in @before.kinds {
    every shape in 0..shape_count {
      @takes(kind) or @after().votes(:shape(shape), tile) == @before.votes(:shape(shape), tile)
    }
  } by {
    @shifts_votes(shape, tile)
    if not @takes(kind) {
      prove every window in @before.windows {
        window.tiles[center] != tile or not is_between(@before.pattern(window), @from, @into)
      }
    }
  }
}

// The other kinds keep their shapes' rules and their runs.
pub proof fn Joining.keeps_other_kind(self, kind: Int) {
  spec (before, after) = (@before, @after())

  require @is_sound(), before.has_kind(kind), not @takes(kind)

  claim after.usual(kind) == before.usual(kind) and after.runs(kind) == before.runs(kind)
  claim every shape in 0..shape_count {
    after.winner(kind, :shape(shape)) == before.winner(kind, :shape(shape))
      and after.shape_tile(kind, shape) == before.shape_tile(kind, shape)
  }

  claim shape_bits(after, kind) == shape_bits(before, kind)

  @keeps_totals()
  @keeps_other_votes()
  prove after.has_kind(kind) by { @joins_kinds() }
  prove after.usual(kind) == before.usual(kind) by { @same_winner(kind, :anywhere) }
  prove every shape in 0..shape_count {
    after.winner(kind, :shape(shape)) == before.winner(kind, :shape(shape))
  }

  prove every shape in 0..shape_count {
    after.shape_tile(kind, shape) == before.shape_tile(kind, shape)
  }

  prove listed_shapes(after, kind) == listed_shapes(before, kind)
  prove after.runs(kind) == before.runs(kind) by {
    @joins_patterns()
    prove every window in before.windows {
      before.pattern(window)[center] != kind
        or after.beginnings(window) == before.beginnings(window)
    }

    unfold after.runs(kind)
    unfold before.runs(kind)
  }
}

proof fn Joining.same_winner(self, kind: Int, situation: Situation) {
  spec (before, after) = (@before, @after())

  require before.has_kind(kind), after.has_kind(kind), not @takes(kind)
  require every tile, its_kind in before.kinds {
    its_kind != kind or after.votes(situation, tile) == before.votes(situation, tile)
  }

  claim after.winner(kind, situation) == before.winner(kind, situation)
}

// Whether a cell of this pattern begins a run just after one of the other kind.
pub spec fn Joining.ends_run(self, pattern: Pattern) -> Bool {
  (pattern[center] == @from and pattern[west] == @into)
    or (pattern[center] == @into and pattern[west] == @from)
}

pub proof fn Joining.joins_runs(self) {
  spec (before, after) = (@before, @after())

  require @is_sound()

  claim after.runs(@into)
    == before.runs(@from)
      + before.runs(@into)
      - before.windows.sum(window => if @ends_run(before.pattern(window)) {
        Int(window.cells)
      } else {
        0
      })

  @joins_patterns()
  prove every window in before.windows {
    after.pattern(window)[west]
      == if before.pattern(window)[west] == @from { @into } else { before.pattern(window)[west] }
  }
}

// Whether a window gives no reason to look at its new pattern's rule. If it keeps its pattern, it's
// no more or less of a hit than it was. If it doesn't, it's a hit both before and after, and joins
// no exact rule's cells.
pub spec fn Joining.is_calm(self, window: Window) -> Bool {
  opaque

  (was, now, tile) = (@before.pattern(window), @after().pattern(window), window.tiles[center])
  (was_hit, is_hit) =
    (tile == @before.tile_for_shape_of(was), tile == @after().tile_for_shape_of(now))
  if was == now {
    was_hit == is_hit
  } else {
    was_hit and is_hit and not @before.has_exact_rule(now)
  }
}

// If all the windows that end up with a pattern are calm, no exact rule or exception changes there.
pub proof fn Joining.keeps_calm_rule(self, now: Pattern) {
  spec (before, after) = (@before, @after())

  require @is_sound(), @pattern(now) == now
  require every window in before.windows { after.pattern(window) != now or @is_calm(window) }

  claim after.has_exact_rule(now) == before.has_exact_rule(now)
  claim every window in before.windows {
    if after.pattern(window) == now {
      after.is_exception(window) == before.is_exception(window)
        and (before.pattern(window) == now or not before.has_exact_rule(before.pattern(window)))
    }
  } by {
    if after.pattern(window) == now and before.pattern(window) != now { @mover_has_no_rule(window) }
  }

  (was_hit, is_hit) = (before.tile_for_shape_of(now), after.tile_for_shape_of(now))
  prove every window in before.windows {
    tile = window.tiles[center]
    if before.pattern(window) == now {
      after.pattern(window) == now and (tile == was_hit) == (tile == is_hit)
    } else {
      after.pattern(window) != now or (tile == is_hit and not before.has_exact_rule(now))
    }
  } by {
    @joins_patterns()
  }

  prove every tile: Int {
    (was, is_now) = (before.votes(:pattern(now), tile), after.votes(:pattern(now), tile))
    is_now >= was
      and (is_now == was or (tile == is_hit and not before.has_exact_rule(now)))
      and (was == 0 or (tile == was_hit) == (tile == is_hit))
  } by {
    before.votes_have_window(:pattern(now), tile)
  }

  before.rule_follows_votes(now)
  after.rule_follows_votes(now)
  prove if before.has_exact_rule(now) { after.painted(now) == before.painted(now) }
}

proof fn Joining.mover_has_no_rule(self, mover: Window) {
  spec (before, after) = (@before, @after())
  spec (was, now) = (before.pattern(mover), after.pattern(mover))

  require @is_sound(), before.windows.has(mover), was != now
  require every window in before.windows { after.pattern(window) != now or @is_calm(window) }

  claim not before.has_exact_rule(was) and not before.is_exception(mover)

  @joins_patterns()
  prove every window in before.windows {
    before.pattern(window) != was or window.tiles[center] == before.tile_for_shape_of(was)
  }

  before.votes_have_window(:pattern(was), before.painted(was))
  before.rule_follows_votes(was)
}

// Whether all the windows that have a pattern before the merge are calm.
pub spec fn Joining.is_calm_at(self, pattern: Pattern) -> Bool {
  opaque

  every window in @before.windows { @before.pattern(window) != pattern or @is_calm(window) }
}

pub proof fn Joining.stays_calm(self, pattern: Pattern) {
  spec was_hit = @before.tile_for_shape_of(pattern)
  spec is_hit = @after().tile_for_shape_of(pattern)

  require @is_sound(), @pattern(pattern) == pattern
  require was_hit == is_hit
    or (@before.votes(:pattern(pattern), was_hit) == 0
      and @before.votes(:pattern(pattern), is_hit) == 0)

  claim @is_calm_at(pattern)

  @joins_patterns()
  prove every window in @before.windows {
    @before.pattern(window) != pattern or @is_calm(window)
  } by {
    @before.votes_have_window(:pattern(pattern), window.tiles[center])
  }
}

pub proof fn Joining.moves_calmly(self, pattern: Pattern, tile: Int) {
  require @is_sound(), not @before.has_exact_rule(@pattern(pattern))
  require tile == @before.tile_for_shape_of(pattern),
    tile == @after().tile_for_shape_of(@pattern(pattern))
  require every other: Int {
    other == tile or @before.votes(:pattern(pattern), other) == 0
  }

  claim @is_calm_at(pattern)

  @joins_patterns()
  prove every window in @before.windows {
    @before.pattern(window) != pattern or @is_calm(window)
  } by {
    @before.votes_have_window(:pattern(pattern), window.tiles[center])
  }
}

// A kind of one tile has no rules to change.
pub proof fn Joining.lone_tile_is_calm(self, pattern: Pattern, tile: Int) {
  spec kind = pattern[center]

  require @is_sound(), not @takes(kind), @before.kinds.get(tile) == kind
  require every other, its_kind in @before.kinds { its_kind != kind or other == tile }

  claim @is_calm_at(pattern)

  prove @before.has_kind(kind) and @after().has_kind(kind)
  prove tile == @before.tile_for_shape_of(pattern)
  prove every other: Int {
    other == tile or @before.votes(:pattern(pattern), other) == 0
  }

  @moves_calmly(pattern, tile)
}
