// What the rules would be under the current grouping. It's kept up to date through each merge, by
// visiting only the groups that have the lighter of the two kinds in their patterns.
part proofs/census

import parallel
import ./borders { Borders, is_on_border }
import ./election { Election }
import ./grouping { are_apart }
import ./groups { Group, GroupId, Groups, Tally, Vote, is_numbering }
import ./joining { Joining, mask_joins }
import ./pattern {
  Kind, Pattern, Shape, center, joined_pattern, mask_of, outside, shape_count, shape_of, west,
}
import ./prices { Cost, RulePrices, Verdict, has_exact_rule }
import ./rule_filter { RuleFilter }
import ./shelves { Shelves, unshelved }
import ./standings { Standings }
import ./survey { Survey, TileId }
import ./trial { Trial }
import ./view { View }

pub const no_leader = Tally { tile: outside, cells: 0 }

// What some groups cost, and what they would as orphans.
pub data Share { bits: Int = 0, orphan_bits: Int = 0 }

// The figures that only guide the search.
pub data KindCost {
  runs: Int = 0,    // counted as if each row began a new one
  weight: Int = 0,  // how many windows it's in
  shapes: List<Share>,
}

pub type Census {
  pub readonly prices: RulePrices,
  pub readonly groups: Groups,
  pub readonly standings: Standings,
  pub readonly borders: Borders,
  pub readonly shelves: Shelves,
  pub readonly ruled: RuleFilter,
  pub readonly costs: List<KindCost>,
}
  claim @groups.follow(@view()) and @ruled.covers(@view())
  claim are_filed(@groups, @borders, @shelves) and are_between_kinds(@borders, @view())

pub spec fn Census.view(self) -> View { @standings.view() }

// Starts with every tile in a kind of its own. `numbers` is from `number_windows`.
pub fn Census.of(survey: Survey, numbers: [GroupId]) -> Census {
  proved require survey.is_sound(), is_numbering(numbers, survey.windows.size)
  claim result.view().windows == survey.windows and result.groups.numbers == numbers
  claim result.standings.kind_of.size == survey.palette.size and are_apart(result.standings.kind_of)

  prices = RulePrices(survey.palette.size)
  ((groups, shelves), (standings, borders, costs)) = parallel.both_complete(
    () => (Groups.of(survey.windows_of, survey.windows, numbers), Shelves.of(survey, numbers)),
    () => {
      found = Borders.of(survey, numbers)
      lone_costs =
        List.filled_by(survey.palette.size, tile => lone_cost(survey, u16(tile), found, prices))
      (Standings.of(survey), found, lone_costs)
    },
  )

  ruled = RuleFilter(numbers.size)
  proof starts_sound(groups, borders, shelves, ruled, standings.view())
  Census { prices, groups, standings, borders, shelves, ruled, costs }
}

fn lone_cost(survey: Survey, tile: TileId, borders: Borders, prices: RulePrices) -> KindCost {
  var cost = KindCost {
    weight: survey.windows_of[tile].size,
    shapes: List.filled(shape_count, Share {}),
  }

  for _, place in borders.places[tile] { cost.weight += borders.all[place].groups.size }
  for window in survey.windows_of[tile] {
    if window.tiles[west] != tile { cost.runs += window.cells }
    cost.shapes[shape_of(window.tiles)].orphan_bits += prices.of_one_tile_orphan(window.cells)
  }

  cost
}

// How many runs two kinds would have as one.
pub fn Census.runs_together(self, first: Kind, second: Kind) -> Int {
  @costs[first].runs + @costs[second].runs - @borders.all[@borders.find(first, second)].side_by_side
}

pub fn Census.cost(self, kind: Kind) -> Cost {
  (standing, count) = (@standings.kinds[kind], @costs[kind])
  listed = standing.shapes.count(race => is_listed(race.leader, standing.usual))
  rule_bits = @prices.of_shapes(listed) + count.shapes.sum(shape => shape.bits)
  Cost { rule_bits, runs: count.runs }
}

// How many cells of a tile have a shape, or 0 if the tile is of another kind.
pub inline fn Census.cells_with(self, kind: Kind, tile: TileId, shape: Int) -> Int {
  if @standings.kind_of[tile] == kind { @standings.counts[tile][shape] } else { 0 }
}

pub spec fn Census.shapes_tile(self, kind: Kind, shape: Shape) -> Int {
  if @standings.shape_tiles.get(kind) is some(tiles) { tiles[shape] } else { -1 }
}

pub inline fn Census.vote(self, group: Group) -> Vote {
  @groups.vote(group, @standings.shape_tiles[group.kind][group.shape()])
}

pub inline fn Census.verdict(self, id: GroupId) -> Verdict {
  proved require @groups.has(id)
  claim result.is_of(@view(), @groups.pattern(id)) by {
    @has_shapes_tile(id)
    @groups.have_votes(@view(), id)
    result.follows_votes(@view(), @groups.pattern(id))
  }

  group = @groups.all[id]
  Verdict { vote: @vote(group), shapes_tile: @standings.shape_tiles[group.kind][group.shape()] }
}

// Appends the wanted ones of the groups that have a kind and a shape.
pub inline fn Census.select_shape(
  self,
  kind: Kind,
  shape: Int,
  edit chosen: List<GroupId>,
  is_wanted: fn(Group) -> Bool,
) {
  claim every id: GroupId {
    is_chosen = @groups.has(id)
      and @groups.all[id].kind == kind
      and @groups.all[id].shape() == shape
      and is_wanted(@groups.all[id])
    chosen.count_of(id) == (old chosen).count_of(id) + Int(is_chosen)
  } by {
    unfold are_filed(@groups, @borders, @shelves)
  }

  @groups.select(
    @shelves.at(kind, shape),
    edit chosen,
    group => group.shape() == shape and is_wanted(group),
  )
}

// Returns what a group costs, and what it would as an orphan.
pub inline fn Census.price_both_ways(self, group: Group, shapes_tile: TileId) -> (Int, Int) {
  if group.is_mixed {
    vote = @groups.vote(group, shapes_tile)
    return (@prices.of_group(vote), @prices.of_orphan(vote))
  }

  orphan_bits = @prices.of_one_tile_orphan(group.amount)
  (Int(group.tile != shapes_tile) * orphan_bits, orphan_bits)
}

// Whether a shape needs a rule of its own in the pack.
pub inline fn is_listed(leader: Tally, usual: Tally) -> Bool {
  (leader.cells > 0) & (leader.tile != usual.tile)
}

// Makes the merge that's on trial.
pub fn Census.merge(edit self, trial: Trial) {
  spec joining = trial.election.joining(old self)
  proved require trial.is_extended(self)
  claim @view() == joining.after() and @groups.is_like(old @groups)

  proof trial.has_election(self)
  proof is_ready_to_move(self, joining)
  note_rules(edit @ruled, trial, proof_only(old self))
  election = trial.election
  (from, into) = (election.from, election.into)
  others = @borders.join(from, into, @groups)
  @shelves.clear(from)

  shape_tiles = copy @standings.shape_tiles[into]
  @standings.join(from, into, election.usual, election.leaders, election.shifts.rows)
  change_leaders(
    edit @costs,
    edit @shelves,
    @groups,
    @prices,
    election,
    shape_tiles,
    proof_only(old @groups),
  )
  move_all(
    edit @groups,
    edit @shelves,
    edit @costs,
    @standings,
    @prices,
    election,
    trial.moving,
    proof_only(old @groups),
  )
  move_all(
    edit @groups,
    edit @shelves,
    edit @costs,
    @standings,
    @prices,
    election,
    others,
    proof_only(old @groups),
  )
  prove every id: GroupId { has_moved(@groups, id, from, into) }

  proof all_have_moved(@groups, @borders, @shelves, old @groups, joining)
  prove are_between_kinds(@borders, joining.after()) by { joining.joins_kinds() }

  @costs[into].runs = election.runs
  @costs[into].weight += copy @costs[from].weight
  @costs[from].shapes = []
}

fn note_rules(edit ruled: RuleFilter, trial: Trial, census: ProofOnly<Census>) {
  spec joining = trial.election.joining(census)
  proved require trial.is_extended(census), ruled.covers(joining.before)
  claim ruled.covers(joining.after())

  for at, verdict in trial.verdicts {
    invariant every pattern: Pattern { not (old ruled).has(pattern) or ruled.has(pattern) }
    invariant every done in 0..at {
      not has_exact_rule(trial.verdicts[done].vote)
        or ruled.has(trial.pools.all[done].key.pattern())
    }

    if has_exact_rule(verdict.vote) { ruled.note_rule(trial.pools.all[at].key) }
  }

  prove every pattern: Pattern {
    not joining.after().has_exact_rule(pattern) or ruled.has(pattern)
  } by {
    trial.has_all_rules(census, pattern)
  }
}

// Prices the groups again where a shape has a new tile.
fn change_leaders(
  edit costs: [KindCost],
  edit shelves: Shelves,
  groups: Groups,
  prices: RulePrices,
  election: Election,
  shape_tiles: [TileId; shape_count],
  start: ProofOnly<Groups>,
) {
  proved require is_moving(groups, shelves, start, election.from, election.into)
  claim is_moving(groups, shelves, start, election.from, election.into)

  for shape, leader in election.leaders {
    before = shape_tiles[shape]
    if before == leader.tile { continue }
    shelves.tidy(election.into, shape, groups)

    for id in shelves.at(election.into, shape) {
      group = groups.all[id]
      if not groups.has_either(group, before, leader.tile) { continue }
      add_prices(edit costs, prices, group, groups.vote(group, before), -1)
      add_prices(edit costs, prices, group, groups.vote(group, leader.tile), 1)
    }
  }
}

// Each of a batch's lookups is fetched while the others are.
const batch_size = 128

simd fn move_all(
  edit groups: Groups,
  edit shelves: Shelves,
  edit costs: [KindCost],
  standings: Standings,
  prices: RulePrices,
  election: Election,
  ids: [GroupId],
  start: ProofOnly<Groups>,
) {
  spec from = election.from
  spec into = election.into
  proved require is_moving(groups, shelves, start, from, into)
  claim is_moving(groups, shelves, start, from, into)
  claim every id: GroupId {
    if ids.count_of(id) > 0 or has_moved(old groups, id, from, into) {
      has_moved(groups, id, from, into)
    }
  }

  for at, id in ids {
    if at % batch_size == 0 {
      prefetch_moves(groups, ids[at..].first_items(batch_size), election)
    }

    if ids.get(at + batch_size) is some(later) { groups.all.prefetch(later) }
    move(edit groups, edit shelves, edit costs, standings, prices, election, id, start)
  }
}

inline fn prefetch_moves(groups: Groups, batch: [GroupId], election: Election) {
  var hashes = [u64(0); batch_size]
  for at, id in batch {
    hashes[at] = groups.all[id].merged_key(election.from, election.into).hash()
    groups.prefetch_slot(hashes[at])
  }

  for hash in hashes[..batch.size] { groups.prefetch_match(hash) }
}

// Gives a group its new pattern, or pools it with the one that has it.
inline fn move(
  edit groups: Groups,
  edit shelves: Shelves,
  edit costs: [KindCost],
  standings: Standings,
  prices: RulePrices,
  election: Election,
  id: GroupId,
  start: ProofOnly<Groups>,
) {
  spec from = election.from
  spec into = election.into
  proved require is_moving(groups, shelves, start, from, into)
  claim is_moving(groups, shelves, start, from, into)

  claim every other: GroupId {
    if other == id or has_moved(old groups, other, from, into) {
      has_moved(groups, other, from, into)
    }
  }

  prove from != into and max(from, into) < outside and groups.have_masks()

  group = copy groups.all[id]
  key = group.merged_key(election.from, election.into)
  if key == group.key() or not groups.is_live(id) { return }
  proof mask_joins(group.pattern(), from, into)
  if groups.find(key, key.hash()) is some(resident) {
    reprice(edit costs, groups, standings, prices, id, -1)
    reprice(edit costs, groups, standings, prices, resident, -1)
    groups.pool(id, resident)
    reprice(edit costs, groups, standings, prices, resident, 1)
  } else if key.kind == election.into {
    reprice(edit costs, groups, standings, prices, id, -1)
    groups.rename(id, key, election.merged_mask(group))
    reprice(edit costs, groups, standings, prices, id, 1)
    shape = groups.all[id].shape()
    if group.kind != key.kind or group.shape() != shape { shelves.put(id, key.kind, shape) }
  } else {
    groups.rename(id, key, group.mask)
  }
}

inline fn reprice(
  edit costs: [KindCost],
  groups: Groups,
  standings: Standings,
  prices: RulePrices,
  id: GroupId,
  sign: Int,
) {
  group = groups.all[id]
  add_prices(
    edit costs,
    prices,
    group,
    groups.vote(group, standings.shape_tiles[group.kind][group.shape()]),
    sign,
  )
}

inline fn add_prices(
  edit costs: [KindCost],
  prices: RulePrices,
  group: Group,
  vote: Vote,
  sign: Int,
) {
  edit share = costs[group.kind].shapes[group.shape()]
  share.bits += sign * prices.of_group(vote)
  share.orphan_bits += sign * prices.of_orphan(vote)
}
