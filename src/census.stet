// What the rules would be under the current grouping. It's kept up to date through each merge, by
// visiting only the groups that have the lighter of the two kinds in their patterns.
import parallel
import ./borders { Borders }
import ./election { Election }
import ./grouping { Grouping, are_apart, join, joined }
import ./groups { Group, GroupId, Groups, Tally, Vote }
import ./pattern { Kind, center, east, neighbors, outside, shape_count, shape_of, south, west }
import ./prices { Cost, RulePrices, has_exact_rule }
import ./rule_filter { RuleFilter }
import ./shelves { Shelves }
import ./survey { Survey, TileId, Window }
import ./trial { Trial }

pub const no_leader = Tally { tile: outside, cells: 0 }

// The groups of one kind that have one shape.
pub data ShapeCount {
  leader: Tally,
  runner_up: Int = -1,  // the most cells that any other tile has
  bits: Int = 0,
  orphan_bits: Int = 0,
}

pub data KindCount {
  tiles: List<TileId>,  // none, once it has joined another kind
  usual: Tally,
  runs: Int = 0,    // counted as if each row began a new one
  weight: Int = 0,  // how many windows it's in
  exact_rules: Int = 0,
  shapes: List<ShapeCount>,
}

// A kind has the number of one of its tiles.
pub type Census {
  pub readonly prices: RulePrices,
  pub readonly groups: Groups,
  pub readonly ruled: RuleFilter,
  pub readonly kinds: List<KindCount>,
  pub readonly borders: Borders,
  pub readonly shelves: Shelves,
  pub readonly counts: List<[Int; shape_count]>,          // cells by tile and shape
  pub readonly kind_of: List<Kind>,                       // by tile
  pub readonly place_of: List<u16>,                       // by tile, its place among its kind's
  pub readonly shape_tiles: List<[TileId; shape_count]>,  // by kind, its shapes' leaders again
}

// Starts with every tile in a kind of its own. `numbers` is from `number_windows`.
pub fn Census.of(survey: Survey, numbers: [GroupId]) -> Census {
  claim result.kind_of.size == survey.palette.size and are_apart(result.kind_of)

  tile_count = survey.palette.size
  ((groups, shelves), (kinds, borders)) = parallel.both_complete(
    () => (Groups.of(survey.windows_of, survey.windows, numbers), Shelves.of(survey, numbers)),
    () => {
      var found = List.filled_by(tile_count, tile => lone_tile(survey, u16(tile)))
      found_borders = Borders.of(survey, numbers)
      for tile, edit kind in found {
        for _, place in found_borders.places[tile] {
          kind.weight += found_borders.all[place].groups.size
        }
      }

      (found, found_borders)
    },
  )

  var counts = List.filled(tile_count, [0; shape_count])
  for tile, kind in kinds {
    for shape, count in kind.shapes { counts[tile][shape] = count.leader.cells }
  }

  Census {
    prices: RulePrices(tile_count),
    groups,
    ruled: RuleFilter(numbers.size),
    kinds,
    borders,
    shelves,
    counts,
    kind_of: Grouping.apart(tile_count).kinds,
    place_of: List.filled(tile_count, u16(0)),
    shape_tiles: List.filled_by(tile_count, tile => [u16(tile); shape_count]),
  }
}

fn lone_tile(survey: Survey, tile: TileId) -> KindCount {
  prices = RulePrices(survey.palette.size)
  var kind = KindCount {
    tiles: [tile],
    usual: Tally { tile, cells: 0 },
    weight: survey.windows_of[tile].size,
    shapes: List.filled(shape_count, ShapeCount { leader: Tally { tile, cells: 0 } }),
  }

  for window in survey.windows_of[tile] {
    kind.usual.cells += window.cells
    if window.tiles[west] != tile { kind.runs += window.cells }
    edit count = kind.shapes[shape_of(window.tiles)]
    count.leader.cells += window.cells
    count.orphan_bits += prices.of_plain_orphan(window.cells)
  }

  kind
}

// How many runs two kinds would have as one.
pub fn Census.runs_together(self, first: Kind, second: Kind) -> Int {
  @kinds[first].runs + @kinds[second].runs - @borders.all[@borders.find(first, second)].side_by_side
}

pub fn Census.cost(self, kind: Kind) -> Cost {
  count = @kinds[kind]
  listed = count.shapes.count(shape => is_listed(shape.leader, count.usual))
  rule_bits = @prices.of_shapes(listed) + count.shapes.sum(shape => shape.bits)
  Cost { rule_bits, runs: count.runs }
}

// How many cells of a tile have a shape, or 0 if the tile is of another kind.
pub inline fn Census.cells_with(self, kind: Kind, tile: TileId, shape: Int) -> Int {
  if @kind_of[tile] == kind { @counts[tile][shape] } else { 0 }
}

pub inline fn Census.vote(self, group: Group) -> Vote {
  @groups.vote(group, @shape_tiles[group.kind][group.shape()])
}

// Returns what a group costs, and what it would as an orphan.
pub inline fn Census.price_both_ways(self, group: Group, shapes_tile: TileId) -> (Int, Int) {
  if group.is_mixed {
    vote = @groups.vote(group, shapes_tile)
    return (@prices.of_group(vote), @prices.of_orphan(vote))
  }

  orphan_bits = @prices.of_plain_orphan(group.amount)
  (Int(group.tile != shapes_tile) * orphan_bits, orphan_bits)
}

// Whether a shape needs a rule of its own in the pack.
pub inline fn is_listed(leader: Tally, usual: Tally) -> Bool {
  (leader.cells > 0) & (leader.tile != usual.tile)
}

// Makes the merge that's on trial, which has to have been weighed.
pub fn Census.merge(edit self, trial: Trial) {
  claim @kind_of == joined(old @kind_of, trial.election.from, trial.election.into)

  election = trial.election
  moving = @borders.join(election.from, election.into, @groups)
  @shelves.clear(election.from)
  @change_leaders(election)
  @move_all(trial.moving, election)
  @move_all(moving, election)
  @join_tiles(election)
}

// Each of a batch's lookups is fetched while the others are.
const batch_size = 128

simd fn Census.move_all(edit self, ids: [GroupId], election: Election) {
  for batch in ids.chunks(batch_size) {
    var hashes = [u64(0); batch_size]
    for at, id in batch {
      hashes[at] = @groups.all[id].merged_key(election.from, election.into).hash()
      @groups.prefetch_slot(hashes[at])
    }

    for hash in hashes[..batch.size] { @groups.prefetch_match(hash) }
    for at, id in batch { @move(id, hashes[at], election) }
  }
}

fn Census.change_leaders(edit self, election: Election) {
  for shape, leader in election.leaders {
    before = replace(edit @shape_tiles[election.into][shape], leader.tile)
    if before == leader.tile { continue }
    @shelves.tidy(election.into, shape, @groups)
    for id in copy @shelves.at(election.into, shape) {
      group = copy @groups.all[id]
      if not @groups.has_either(group, before, leader.tile) { continue }
      @add_prices(group, @groups.vote(group, before), -1)
      @add_prices(group, @vote(group), 1)
    }
  }
}

// Gives a group its new pattern, or pools it with the one that has it.
inline fn Census.move(edit self, id: GroupId, hash: u64, election: Election) {
  group = copy @groups.all[id]
  key = group.merged_key(election.from, election.into)
  if @groups.find(key, hash) is some(resident) {
    @add_prices(group, @vote(group), -1)
    @reprice(resident, -1)
    @groups.pool(id, resident)
    @reprice(resident, 1)
  } else if key.kind == election.into {
    @add_prices(group, @vote(group), -1)
    @groups.rename(id, key, election.merged_mask(group))
    @reprice(id, 1)
    shape = @groups.all[id].shape()
    if group.kind != key.kind or group.shape() != shape { @shelves.put(id, key.kind, shape) }
  } else {
    @groups.rename(id, key, group.mask)
    if has_exact_rule(@vote(group)) { @ruled.note_rule(hash) }
  }
}

inline fn Census.reprice(edit self, id: GroupId, sign: Int) {
  group = copy @groups.all[id]
  @add_prices(group, @vote(group), sign)
}

inline fn Census.add_prices(edit self, group: Group, vote: Vote, sign: Int) {
  edit count = @kinds[group.kind].shapes[group.shape()]
  count.bits += sign * @prices.of_group(vote)
  count.orphan_bits += sign * @prices.of_orphan(vote)
  if has_exact_rule(vote) {
    @kinds[group.kind].exact_rules += sign
    if sign == 1 { @ruled.note_rule(group.key().hash()) }
  }
}

fn Census.join_tiles(edit self, election: Election) {
  (tiles, weight) = (@kinds[election.from].tiles.take(), @kinds[election.from].weight)
  @kinds[election.from].shapes = []
  join(edit @kind_of, election.from, election.into)

  edit into = @kinds[election.into]
  for tile in tiles {
    @place_of[tile] = u16(into.tiles.size)
    into.tiles.push(tile)
  }

  (into.usual, into.runs) = (election.usual, election.runs)
  into.weight += weight
  for shape, edit count in into.shapes {
    (count.leader, count.runner_up) = (election.leaders[shape], -1)
  }

  for member, tile in into.tiles {
    for shape, edit count in into.shapes {
      @counts[tile][shape] += election.shifts[member][shape]
      if tile != count.leader.tile { count.runner_up = max(count.runner_up, @counts[tile][shape]) }
    }
  }
}
