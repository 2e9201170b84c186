// What the rules would be under the current grouping. It's kept up to date through each merge, by
// visiting only the groups that have the lighter of the two kinds in their patterns.
import parallel
import ./borders { Borders, is_on_border }
import ./election { Election }
import ./grouping { Grouping, are_apart, join, joined }
import ./groups { Group, GroupId, Groups, Tally, Vote }
import ./joining { Joining }
import ./pattern {
  Kind, Shape, center, east, neighbors, outside, shape_count, shape_of, south, west,
}
import ./prices { Cost, RulePrices, Verdict, has_exact_rule }
import ./rule_filter { RuleFilter }
import ./shelves { Shelves }
import ./standings { Standings }
import ./survey { Survey, TileId, Window }
import ./trial { Trial }
import ./view { View }

pub const no_leader = Tally { tile: outside, cells: 0 }

// What some groups cost, and what they would as orphans.
pub data Share { bits: Int = 0, orphan_bits: Int = 0 }

// The figures that only guide the search.
pub data KindCost {
  runs: Int = 0,    // counted as if each row began a new one
  weight: Int = 0,  // how many windows it's in
  exact_rules: Int = 0,
  shapes: List<Share>,
}

pub type Census {
  pub readonly prices: RulePrices,
  pub readonly groups: Groups,
  pub readonly standings: Standings,
  pub readonly borders: Borders,
  pub readonly shelves: Shelves,
  pub readonly ruled: RuleFilter,
  pub readonly costs: List<KindCost>,
}
  claim @groups.follow(@view()) and @ruled.covers(@view())
  claim are_filed(@groups, @borders, @shelves) and are_between_kinds(@borders, @view())

pub spec fn Census.view(self) -> View { @standings.view() }

// Whether each group is on the borders and the shelf that its pattern calls for.
pub spec fn are_filed(groups: Groups, borders: Borders, shelves: Shelves) -> Bool {
  opaque

  every id: GroupId {
    if groups.has(id) {
      borders.lists(id, groups.pattern(id))
        and shelves.holds(id, groups.all[id].kind, groups.all[id].shape())
    }
  }
}

pub spec fn are_between_kinds(borders: Borders, view: View) -> Bool {
  opaque

  every a: Kind {
    every b: Kind { borders.place(a, b) is none or view.has_kind(a) }
  }
}

// A border's list has each group that's on it once, besides some that have been pooled.
pub proof fn Census.has_border(self, first: Kind, second: Kind) {
  claim if @borders.place(first, second) is not none {
    Joining { before: @view(), from: first, into: second }.is_sound()
  }

  claim every id: GroupId {
    if @groups.has(id) {
      @borders.between(first, second).count_of(id)
        == Int(is_on_border(@groups.pattern(id), first, second))
    }
  } by {
    unfold @borders.lists(id, @groups.pattern(id))
  }

  unfold are_filed(@groups, @borders, @shelves)
  unfold are_between_kinds(@borders, @view())
}

// Starts with every tile in a kind of its own. `numbers` is from `number_windows`.
pub fn Census.of(survey: Survey, numbers: [GroupId]) -> Census {
  claim result.standings.kind_of.size == survey.palette.size and are_apart(result.standings.kind_of)

  prices = RulePrices(survey.palette.size)
  ((groups, shelves), (standings, borders, costs)) = parallel.both_complete(
    () => (Groups.of(survey.windows_of, survey.windows, numbers), Shelves.of(survey, numbers)),
    () => {
      found = Borders.of(survey, numbers)
      lone_costs =
        List.filled_by(survey.palette.size, tile => lone_cost(survey, u16(tile), found, prices))
      (Standings.of(survey), found, lone_costs)
    },
  )

  Census { prices, groups, standings, borders, shelves, ruled: RuleFilter(numbers.size), costs }
}

fn lone_cost(survey: Survey, tile: TileId, borders: Borders, prices: RulePrices) -> KindCost {
  var cost = KindCost {
    weight: survey.windows_of[tile].size,
    shapes: List.filled(shape_count, Share {}),
  }

  for _, place in borders.places[tile] { cost.weight += borders.all[place].groups.size }
  for window in survey.windows_of[tile] {
    if window.tiles[west] != tile { cost.runs += window.cells }
    cost.shapes[shape_of(window.tiles)].orphan_bits += prices.of_plain_orphan(window.cells)
  }

  cost
}

// How many runs two kinds would have as one.
pub fn Census.runs_together(self, first: Kind, second: Kind) -> Int {
  @costs[first].runs + @costs[second].runs - @borders.all[@borders.find(first, second)].side_by_side
}

pub fn Census.cost(self, kind: Kind) -> Cost {
  (standing, count) = (@standings.kinds[kind], @costs[kind])
  listed = standing.shapes.count(race => is_listed(race.leader, standing.usual))
  rule_bits = @prices.of_shapes(listed) + count.shapes.sum(shape => shape.bits)
  Cost { rule_bits, runs: count.runs }
}

// How many cells of a tile have a shape, or 0 if the tile is of another kind.
pub inline fn Census.cells_with(self, kind: Kind, tile: TileId, shape: Int) -> Int {
  if @standings.kind_of[tile] == kind { @standings.counts[tile][shape] } else { 0 }
}

pub spec fn Census.shapes_tile(self, kind: Kind, shape: Shape) -> Int {
  if @standings.shape_tiles.get(kind) is some(tiles) { tiles[shape] } else { -1 }
}

pub proof fn Census.has_shapes_tile(self, id: Int) {
  require @groups.has(id)
  claim @shapes_tile(@groups.all[id].kind, @groups.all[id].shape())
    == @view().tile_for_shape_of(@groups.pattern(id))

  @groups.have_votes(@view(), id)
  @standings.have_leaders(@groups.all[id].kind)
  @view().shape_tile_wins(@groups.pattern(id))
}

pub inline fn Census.vote(self, group: Group) -> Vote {
  @groups.vote(group, @standings.shape_tiles[group.kind][group.shape()])
}

pub inline fn Census.verdict(self, id: GroupId) -> Verdict {
  proved require @groups.has(id)
  claim result.is_of(@view(), @groups.pattern(id)) by {
    @has_shapes_tile(id)
    @groups.have_votes(@view(), id)
    result.follows_votes(@view(), @groups.pattern(id))
  }

  group = @groups.all[id]
  Verdict { vote: @vote(group), shapes_tile: @standings.shape_tiles[group.kind][group.shape()] }
}

// Appends the wanted ones of the groups that have a kind and a shape.
pub inline fn Census.select_shape(
  self,
  kind: Kind,
  shape: Int,
  edit chosen: List<GroupId>,
  is_wanted: fn(Group) -> Bool,
) {
  claim every id: GroupId {
    is_chosen = @groups.has(id)
      and @groups.all[id].kind == kind
      and @groups.all[id].shape() == shape
      and is_wanted(@groups.all[id])
    chosen.count_of(id) == (old chosen).count_of(id) + Int(is_chosen)
  } by {
    unfold are_filed(@groups, @borders, @shelves)
  }

  @groups.select(
    @shelves.at(kind, shape),
    edit chosen,
    group => group.shape() == shape and is_wanted(group),
  )
}

// Returns what a group costs, and what it would as an orphan.
pub inline fn Census.price_both_ways(self, group: Group, shapes_tile: TileId) -> (Int, Int) {
  if group.is_mixed {
    vote = @groups.vote(group, shapes_tile)
    return (@prices.of_group(vote), @prices.of_orphan(vote))
  }

  orphan_bits = @prices.of_plain_orphan(group.amount)
  (Int(group.tile != shapes_tile) * orphan_bits, orphan_bits)
}

// Whether a shape needs a rule of its own in the pack.
pub inline fn is_listed(leader: Tally, usual: Tally) -> Bool {
  (leader.cells > 0) & (leader.tile != usual.tile)
}

// Makes the merge that's on trial, which has to have been weighed.
pub fn Census.merge(edit self, trial: Trial) {
  claim @standings.kind_of
    == joined(old @standings.kind_of, trial.election.from, trial.election.into)

  election = trial.election
  moving = @borders.join(election.from, election.into, @groups)
  @shelves.clear(election.from)
  shape_tiles = copy @standings.shape_tiles[election.into]
  @standings.join(
    election.from, election.into, election.usual, election.leaders, election.shifts.rows,
  )
  @change_leaders(election, shape_tiles)
  @move_all(trial.moving, election)
  @move_all(moving, election)
  @join_costs(election)
}

// Each of a batch's lookups is fetched while the others are.
const batch_size = 128

simd fn Census.move_all(edit self, ids: [GroupId], election: Election) {
  for batch in ids.chunks(batch_size) {
    var hashes = [u64(0); batch_size]
    for at, id in batch {
      hashes[at] = @groups.all[id].merged_key(election.from, election.into).hash()
      @groups.prefetch_slot(hashes[at])
    }

    for hash in hashes[..batch.size] { @groups.prefetch_match(hash) }
    for at, id in batch { @move(id, hashes[at], election) }
  }
}

fn Census.change_leaders(edit self, election: Election, shape_tiles: [TileId; shape_count]) {
  for shape, leader in election.leaders {
    before = shape_tiles[shape]
    if before == leader.tile { continue }
    @shelves.tidy(election.into, shape, @groups)
    for id in copy @shelves.at(election.into, shape) {
      group = copy @groups.all[id]
      if not @groups.has_either(group, before, leader.tile) { continue }
      @add_prices(group, @groups.vote(group, before), -1)
      @add_prices(group, @vote(group), 1)
    }
  }
}

// Gives a group its new pattern, or pools it with the one that has it.
inline fn Census.move(edit self, id: GroupId, hash: u64, election: Election) {
  group = copy @groups.all[id]
  key = group.merged_key(election.from, election.into)
  if @groups.find(key, hash) is some(resident) {
    @add_prices(group, @vote(group), -1)
    @reprice(resident, -1)
    @groups.pool(id, resident)
    @reprice(resident, 1)
  } else if key.kind == election.into {
    @add_prices(group, @vote(group), -1)
    @groups.rename(id, key, election.merged_mask(group))
    @reprice(id, 1)
    shape = @groups.all[id].shape()
    if group.kind != key.kind or group.shape() != shape { @shelves.put(id, key.kind, shape) }
  } else {
    @groups.rename(id, key, group.mask)
    if has_exact_rule(@vote(group)) { @ruled.note_rule(key) }
  }
}

inline fn Census.reprice(edit self, id: GroupId, sign: Int) {
  group = copy @groups.all[id]
  @add_prices(group, @vote(group), sign)
}

inline fn Census.add_prices(edit self, group: Group, vote: Vote, sign: Int) {
  edit count = @costs[group.kind].shapes[group.shape()]
  count.bits += sign * @prices.of_group(vote)
  count.orphan_bits += sign * @prices.of_orphan(vote)
  if has_exact_rule(vote) {
    @costs[group.kind].exact_rules += sign
    if sign == 1 { @ruled.note_rule(group.key()) }
  }
}

fn Census.join_costs(edit self, election: Election) {
  @costs[election.into].runs = election.runs
  @costs[election.into].weight += copy @costs[election.from].weight
  @costs[election.from].shapes = []
}
