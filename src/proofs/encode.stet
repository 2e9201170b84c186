// Why the rules that are learned for a pack are those of its view.
part of encode

// Whether these are the view's rules for a kind.
spec fn are_rules_of(rules: KindRules, view: View, kind: Kind) -> Bool {
  rules.usual == view.usual(kind)
    and (every shape, tile in rules.by_shape { tile == view.shape_tile(kind, shape) })
    and every pattern: Pattern {
      rules.exact.has(pattern) == (pattern[center] == kind and view.has_exact_rule(pattern))
        and if rules.exact.get(pattern) is some(tile) {
          tile == view.winner(kind, :pattern(pattern))
        }
    }
}

spec fn LearnedKind.is_of(self, survey: Survey, grouping: Grouping) -> Bool {
  view = view_of(survey, grouping.kinds)
  tiles = @uses.map(uses => uses.tile)
  are_members(tiles, grouping.kinds, @kind)
    and are_uses(@uses, tiles, survey.windows_of, grouping)
    and are_rules_of(@rules, view, @kind)
    and @runs == view.runs(@kind)
}

// Whether the uses have the votes of a kind's tiles, and no others.
spec fn have_votes(kind_uses: [Uses], view: View, kind: Kind) -> Bool {
  every situation: Situation {
    every tile: TileId {
      votes(kind_uses, situation, tile)
        == if view.kinds.get(tile) == kind { view.votes(situation, tile) } else { 0 }
    }
  }
}

proof fn tile_votes(
  survey: Survey,
  grouping: Grouping,
  tiles: [TileId],
  kind_uses: [Uses],
  at: Int,
  situation: Situation,
) {
  spec (view, tile) = (view_of(survey, grouping.kinds), tiles[at])

  require survey.is_sound(),
    are_uses(kind_uses, tiles, survey.windows_of, grouping),
    0 <= at < tiles.size

  claim cells_in(kind_uses[at].sightings, situation) == view.votes(situation, tile)

  spec windows = survey.windows_of[tile]
  patterns_are_under(view)
  prove cells_in(kind_uses[at].sightings, situation)
    == windows.sum(window => view.votes_in(window, situation, tile))
}

proof fn uses_have_votes(
  survey: Survey,
  grouping: Grouping,
  kind: Kind,
  tiles: [TileId],
  kind_uses: [Uses],
) {
  spec view = view_of(survey, grouping.kinds)

  require survey.is_sound(), are_members(tiles, grouping.kinds, kind)
  require are_uses(kind_uses, tiles, survey.windows_of, grouping)

  claim have_votes(kind_uses, view, kind)

  prove every situation: Situation {
    every at, tile in tiles {
      votes(kind_uses, situation, tile) == view.votes(situation, tile)
    }
  } by {
    tile_votes(survey, grouping, tiles, kind_uses, at, situation)
  }
}

proof fn winner_is_views(
  kind_uses: [Uses],
  view: View,
  kind: Kind,
  situation: Situation,
  tile: TileId,
) {
  require view.is_sound(), view.has_kind(kind), have_votes(kind_uses, view, kind)
  require every rival: TileId { outvotes(kind_uses, situation, tile, rival) }
  claim if votes(kind_uses, situation, tile) > 0 {
    tile == view.winner(kind, situation)
  } else {
    view.votes(situation, view.winner(kind, situation)) == 0
  }
}

proof fn exact_rule_is_views(
  rules: KindRules,
  kind_uses: [Uses],
  view: View,
  kind: Kind,
  pattern: Pattern,
) {
  require view.is_sound(),
    view.has_kind(kind),
    have_votes(kind_uses, view, kind),
    rules.follow_votes(kind_uses)
  require every shape, tile in rules.by_shape { tile == view.shape_tile(kind, shape) }
  claim rules.exact.has(pattern) == (pattern[center] == kind and view.has_exact_rule(pattern))
  claim if rules.exact.get(pattern) is some(tile) { tile == view.winner(kind, :pattern(pattern)) }

  if rules.exact.get(pattern) is some(tile) {
    winner_is_views(kind_uses, view, kind, :pattern(pattern), tile)
    view.voter_has_kind(pattern, tile)
  } else {
    prove gain(kind_uses, rules.by_shape, pattern, u16(view.winner(kind, :pattern(pattern))))
      < min_exact_gain
  }
}

proof fn rules_are_views(rules: KindRules, kind_uses: [Uses], view: View, kind: Kind) {
  require view.is_sound(), have_votes(kind_uses, view, kind), kind_uses.size > 0
  require view.kinds.get(kind_uses[0].tile) == kind,
    every tile in 0..kind_uses[0].tile { view.kinds[tile] != kind }
  require rules.follow_votes(kind_uses), is_usual(rules.usual, kind_uses)
  require every shape, tile in rules.by_shape {
    if votes(kind_uses, :shape(shape), tile) == 0 { tile == rules.usual }
  }

  claim are_rules_of(rules, view, kind)

  winner_is_views(kind_uses, view, kind, :anywhere, rules.usual)

  prove every pattern: Pattern {
    rules.exact.has(pattern) == (pattern[center] == kind and view.has_exact_rule(pattern))
      and if rules.exact.get(pattern) is some(tile) { tile == view.winner(kind, :pattern(pattern)) }
  } by {
    exact_rule_is_views(rules, kind_uses, view, kind, pattern)
  }
}

spec fn beginnings_in(uses: Uses) -> Int {
  uses.sightings.sum(seen => if seen.pattern[west] == seen.pattern[center] {
    0
  } else {
    Int(seen.cells)
  })
}

proof fn runs_are_views(
  survey: Survey,
  grouping: Grouping,
  kind: Kind,
  tiles: [TileId],
  kind_uses: [Uses],
) {
  spec view = view_of(survey, grouping.kinds)

  require survey.is_sound(), view.is_sound(), are_members(tiles, grouping.kinds, kind)
  require are_uses(kind_uses, tiles, survey.windows_of, grouping)

  claim kind_uses.sum(uses => beginnings_in(uses)) == view.runs(kind)

  patterns_are_under(view)
  prove every at, tile in tiles {
    beginnings_in(kind_uses[at])
      == view.windows.sum(window => if identical(window.tiles[center], tile) {
        view.beginnings(window)
      } else {
        0
      })
  } by {
    prove beginnings_in(kind_uses[at])
      == survey.windows_of[tile].sum(window => view.beginnings(window))
  }

  prove every tile in tiles { tiles.count_of(tile) == 1 }
  sum_by_keys(
    view.windows,
    window => window.tiles[center],
    tiles,
    window => view.beginnings(window),
  )
  prove every window in view.windows {
    (tiles.count_of(window.tiles[center]) > 0) == (view.pattern(window)[center] == kind)
  }

  unfold view.runs(kind)
}
