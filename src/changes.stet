// The exact rules and the exceptions that a merge would change, and what the exact rules take in a
// pack.
import ./census { Census }
import ./groups { GroupId, Groups, Request }
import ./joining { Joining }
import ./pattern { Pattern, center, neighbors, outside }
import ./prices { has_exact_rule }
import ./sizes { exact_bits, exact_count, flag_bits, kinds_named, last_other, names_in, width_of }
import ./sums { sum_in_any_order }
import ./survey { TileId }
import ./trial { Trial }
import ./view { View }

pub data Changes {
  added: List<Pattern>,  // of exact rules
  removed: List<Pattern>,
  repainted: List<Request>,  // the windows that become exceptions, or stop being them
}

pub spec fn Changes.turn_rules(self, joining: Joining) -> Bool {
  every pattern: Pattern {
    Int(joining.after().has_exact_rule(pattern)) + @removed.count_of(pattern)
      == Int(joining.before.has_exact_rule(pattern)) + @added.count_of(pattern)
  }
}

pub spec fn Changes.turn_exceptions(self, groups: Groups, joining: Joining) -> Bool {
  (every request in @repainted { groups.has(request.group) })
    and every window in joining.before.windows {
      times_requested(@repainted, groups.owner(window), window.tiles[center])
        == Int(joining.before.is_exception(window) != joining.after().is_exception(window))
    }
}

pub spec fn times_requested(requests: [Request], group: Int, tile: TileId) -> Int {
  requests.count(request => request.group == group and request.wants(tile))
}

pub fn Changes.of(census: Census, trial: Trial) -> Changes {
  spec joining = trial.election.joining(census)
  proved require trial.is_extended(census)
  claim result.turn_rules(joining) and result.turn_exceptions(census.groups, joining)

  added = new_rules(proof_only(census), trial)
  (removed, repainted) = undo_parts(census, trial)
  proof trial.has_verdicts(census)
  prove every pattern: Pattern {
    Int(joining.after().has_exact_rule(pattern)) + removed.count_of(pattern)
      == Int(joining.before.has_exact_rule(pattern)) + added.count_of(pattern)
  } by {
    trial.has_all_rules(census, pattern)
  }

  prove every window in joining.before.windows {
    times_requested(repainted, census.groups.owner(window), window.tiles[center])
      == Int(joining.before.is_exception(window) != joining.after().is_exception(window))
  } by {
    trial.has_all_exceptions(census, window)
    census.groups.have_patterns(joining.before)
    joining.joins_patterns()
    owner = u32(census.groups.owner(window))
    prove times_requested(repainted, owner, window.tiles[center])
      == if is_repainted(joining, census.groups.pattern(owner), window.tiles[center]) {
        trial.pools.times(owner)
      } else {
        0
      }
  }

  Changes { added, removed, repainted }
}

fn new_rules(census: ProofOnly<Census>, trial: Trial) -> List<Pattern> {
  spec after = trial.election.joining(census).after()
  proved require trial.is_extended(census)
  claim every pattern: Pattern {
    result.count_of(pattern)
      == Int(after.has_exact_rule(pattern) and trial.pools.place(pattern) >= 0)
  }

  proof trial.pools.have_places()
  var added = List<Pattern>()
  for at, pool in trial.pools.all {
    invariant every pattern: Pattern {
      added.count_of(pattern)
        == Int(after.has_exact_rule(pattern) and 0 <= trial.pools.place(pattern) < at)
    }

    if has_exact_rule(trial.verdicts[at].vote) {
      added.push(pool.key.neighbors.around(pool.key.kind))
    }
  }

  added
}

// Whether a tile is painted in a pattern's cells just one of before and after a merge.
spec fn is_repainted(joining: Joining, pattern: Pattern, tile: TileId) -> Bool {
  (joining.before.painted(pattern) == tile)
    != (joining.after().painted(joining.pattern(pattern)) == tile)
}

// Returns the exact rules that the pools' parts have now, and their windows that would be
// repainted.
fn undo_parts(census: Census, trial: Trial) -> (List<Pattern>, List<Request>) {
  spec joining = trial.election.joining(census)
  spec groups = census.groups
  spec parts = trial.pools.parts
  proved require trial.is_extended(census)
  claim every pattern: Pattern {
    result.0.count_of(pattern) == Int(
      joining.before.has_exact_rule(pattern) and trial.pools.place(joining.pattern(pattern)) >= 0
    )
  }

  claim every request in result.1 { groups.has(request.group) }
  claim every id: GroupId {
    every tile: TileId {
      times_requested(result.1, id, tile)
        == if is_repainted(joining, groups.pattern(id), tile) { trial.pools.times(id) } else { 0 }
    }
  }

  proof trial.has_verdicts(census)
  var removed = List<Pattern>(), repainted = List<Request>()
  for at, part in trial.pools.parts {
    invariant every pattern: Pattern {
      removed.count_of(pattern)
        == if joining.before.has_exact_rule(pattern) {
          parts[..at].count(done => groups.pattern(done.group) == pattern)
        } else {
          0
        }
    }

    invariant every id: GroupId {
      every tile: TileId {
        times_requested(repainted, id, tile)
          == if is_repainted(joining, groups.pattern(id), tile) {
            parts[..at].count(done => done.group == id)
          } else {
            0
          }
      }
    }

    (group, before) = (census.groups.all[part.group], census.verdict(part.group))
    if has_exact_rule(before.vote) { removed.push(group.neighbors.around(group.kind)) }
    tiles = (before.painted(), trial.verdicts[part.pool].painted())
    prove tiles.1 == joining.after().painted(joining.pattern(groups.pattern(part.group)))
    if tiles.0 != tiles.1 { repainted.push(Request { group: part.group, tiles }) }
  }

  prove every pattern: Pattern {
    if joining.before.has_exact_rule(pattern) {
      parts.count(part => groups.pattern(part.group) == pattern)
        == Int(trial.pools.place(joining.pattern(pattern)) >= 0)
    }
  } by {
    joining.before.rule_has_window(pattern)
    groups.have_patterns(joining.before)
    if joining.before.windows.first_where(window => joining.before.pattern(window) == pattern)
        is some(window) {
      owner = u32(groups.owner(window))

      prove parts.count(part => groups.pattern(part.group) == pattern) == trial.pools.times(owner)
    }
  }

  (removed, repainted)
}

pub data ExactSizes {
  bits: Int = 0,         // apart from the indexes of kinds
  kinds_named: Int = 0,  // how many of those indexes there are
  counts: List<Int>,     // by kind
}

// Whether these are the sums over a grouping's exact rules.
pub spec fn ExactSizes.are_of(self, view: View) -> Bool {
  @bits == view.exact_rules().sum(pattern => exact_bits(pattern, width_of(view.kinds.size)))
    and @kinds_named == kinds_named(view)
    and @counts.size == view.kinds.size
    and every kind, count in @counts { count == exact_count(view, kind) }
}

// Whether it differs from other sizes by some rules.
spec fn ExactSizes.exceed(
  self,
  was: ExactSizes,
  rules: [Pattern],
  sign: Sign,
  tile_bits: Int,
) -> Bool {
  @bits == was.bits + signed(sign, rules.sum(pattern => exact_bits(pattern, tile_bits)))
    and @kinds_named == was.kinds_named + signed(sign, rules.sum(pattern => names_in(pattern, 8)))
    and @counts.size == was.counts.size
    and every kind, count in @counts {
      count == was.counts[kind] + signed(sign, rules.sum(pattern => Int(pattern[center] == kind)))
    }
}

type Sign = Int where it == 1 or it == -1

spec fn signed(sign: Sign, amount: Int) -> Int {
  if sign < 0 { -amount } else { amount }
}

// Makes the changes, or with a sign of -1, takes them back.
pub fn ExactSizes.change(edit self, changes: Changes, sign: Sign, tile_bits: Int) {
  claim @has_changed(old self, changes, sign, tile_bits)

  @add(changes.added, sign, tile_bits)
  @add(changes.removed, -sign, tile_bits)
}

pub spec fn ExactSizes.has_changed(
  self,
  was: ExactSizes,
  changes: Changes,
  sign: Sign,
  tile_bits: Int,
) -> Bool {
  @bits == was.bits + signed(sign, changes.gain(pattern => exact_bits(pattern, tile_bits)))
    and @kinds_named
      == was.kinds_named + signed(sign, changes.gain(pattern => names_in(pattern, 8)))
    and @counts.size == was.counts.size
    and every kind, count in @counts {
      count
        == was.counts[kind] + signed(sign, changes.gain(pattern => Int(pattern[center] == kind)))
    }
}

spec fn Changes.gain(self, amount: fn(Pattern) -> Int) -> Int {
  @added.sum(amount) - @removed.sum(amount)
}

fn ExactSizes.add(edit self, rules: [Pattern], sign: Sign, tile_bits: Int) {
  claim @exceed(old self, rules, sign, tile_bits)

  for pattern in rules {
    (flags, names) = measure(pattern)
    @bits += sign * (flags + tile_bits)
    @kinds_named += sign * names
    @counts[pattern[center]] += sign
  }
}

// Returns the bits that say how a rule's neighbors are named, and how many kinds it names.
inline fn measure(pattern: Pattern) -> (Int, Int) {
  claim result == (flag_bits(pattern, 8), names_in(pattern, 8))

  var flags = 0, names = 0, last_named = outside
  for at, place in neighbors {
    invariant flags == flag_bits(pattern, at)
      and names == names_in(pattern, at)
      and last_named == last_other(pattern, at)

    kind = pattern[place]
    flags += if kind == pattern[center] { 1 } else { 2 }
    if kind != pattern[center] and kind != last_named { (names, last_named) = (names + 1, kind) }
  }

  (flags, names)
}

pub proof fn ExactSizes.follow_merge(self, was: ExactSizes, changes: Changes, joining: Joining) {
  spec tile_bits = width_of(joining.before.kinds.size)

  require was.are_of(joining.before),
    changes.turn_rules(joining),
    @has_changed(was, changes, 1, tile_bits)

  claim @are_of(joining.after())

  changes.add_up(joining, pattern => exact_bits(pattern, tile_bits))
  changes.add_up(joining, pattern => names_in(pattern, 8))
  prove every kind, count in @counts { count == exact_count(joining.after(), kind) } by {
    changes.add_up(joining, pattern => Int(pattern[center] == kind))
  }
}

proof fn Changes.add_up(self, joining: Joining, amount: fn(Pattern) -> Int) {
  require @turn_rules(joining)
  claim joining.after().exact_rules().sum(amount)
    == joining.before.exact_rules().sum(amount) + @gain(amount)

  sum_in_any_order(
    joining.after().exact_rules() + @removed,
    joining.before.exact_rules() + @added,
    amount,
  )
}
