// A slow model of the search, which has to make the same merges as the real one. It learns the
// rules afresh for every estimate, and writes the whole pack for every merge that it tries. It has
// its own plans and its own rules for seams, so a change to the real ones has to be made here too.
import parallel
import ./encode { count_runs, encode }
import ./grouping { Grouping }
import ./learn { uses_of }
import ./pattern { Pattern, center, east, outside, south }
import ./samples { with_moved }
import ./slow_estimate { Prices, estimate_bits }
import ./survey { Survey, TileId, Window }

// An edge tile touches its own terrain often, so a kind is only tried with those it touches most.
const partners_per_kind = 8

// The smallest pack so far.
pub data SlowBest { survey: read Survey, grouping: Grouping, packed: List<u8> }

// Starts with every tile in a kind of its own.
pub fn SlowBest.new(survey: Survey) -> SlowBest {
  grouping = Grouping.apart(survey.palette.size)
  SlowBest { survey, packed: encode(survey, grouping), grouping }
}

// Returns whether the proposal was adopted.
pub fn SlowBest.offer(edit self, proposal: Grouping) -> Bool {
  packed = encode(@survey, proposal)
  if packed.size >= @packed.size { return false }
  self = SlowBest { survey: @survey, grouping: proposal, packed }
  true
}

// How often two tiles are side by side, or one above the other, and how often that's along a line
// in which neither of them repeats.
data Contact { first: TileId, second: TileId, count: Int = 0, seams: Int = 0 }

// Kinds are named by one of their tiles, so that this still makes sense after other merges.
data Merge { first: TileId, second: TileId }

// A stage doesn't try a merge that was refused again, until one of its kinds has grown.
data Attempt { merge: Merge, tile_count: Int }

// The grouping as a round sees it, with each kind's tiles and estimated bits.
data Round {
  grouping: Grouping,
  members: List<List<TileId>>,
  windows_of: List<List<Window>>,
  bits: List<F64>,
  prices: Prices,
}

// How a stage of the search ranks the merges. A run really costs about 3 bits, but overrating it
// joins each edge to its terrain early. Holding the commonest tile back stops a backdrop that has
// no edges of its own, as grass often hasn't, from swallowing its neighbors'. Keeping to one side
// of each seam stops two edges that face each other from being joined, as a cave's soon would be.
table Stage  | run_bits: F64 | holds_backdrop: Bool | keeps_seams: Bool {
  careful    | 3.0           | false                | false
  brisk      | 8.0           | false                | false
  eager      | 20.0          | false                | false
  foreground | 20.0          | true                 | false
  inland     | 20.0          | false                | true
}

// The order of the merges decides where they get stuck, so the search is made once for each plan.
const plans: List<List<Stage>> = [
  [:careful, :eager],
  [:brisk, :eager],
  [:eager],
  [:foreground, :careful, :eager],
]

// This one is followed too if over a fifth, and under four fifths, of the contacts are seams. The
// earlier plan wins a tie.
const inland_plan: List<Stage> = [:inland, :careful, :eager]

pub fn slow_search(survey: Survey) -> SlowBest {
  contacts = find_contacts(survey)
  (seams, count) = count_between(contacts, (first, second) => first != second)
  chosen = if seams * 5 > count and seams * 5 < count * 4 { plans + [inland_plan] } else { plans }
  outcomes = parallel.map(chosen, plan => follow_plan(plan, survey, contacts))
  outcomes.min_by(best => best.packed.size) else panic("there's at least one plan")
}

fn follow_plan(plan: [Stage], survey: Survey, contacts: [Contact]) -> SlowBest {
  var best = SlowBest.new(survey)
  for stage in plan {
    var refused = Set<Attempt>()
    while run_round(edit best, edit refused, contacts, stage) {}
  }

  best
}

// Returns whether any merge was made.
fn run_round(
  edit best: SlowBest,
  edit refused: Set<Attempt>,
  contacts: [Contact],
  stage: Stage,
) -> Bool {
  var round = Round.new(best.survey, best.grouping, stage.run_bits)
  var merges = likely_merges(round, contacts).filter(merge => not refused.has(round.attempt(merge)))
  if stage.holds_backdrop and commonest_tile(best.survey) is some(backdrop) {
    merges.retain(merge => not round.involves(merge, backdrop))
  }

  if stage.keeps_seams {
    merges.retain(merge => {
      (seams, count) = count_between(contacts, (first, second) => round.joins(merge, first, second))
      seams < count - seams
    })
  }

  gains = parallel.map(merges, merge => round.gain(merge))

  // Once a merge is made, those that promise under half as much wait for the next round. By then a
  // better partner may have grown, and a merge that's made too early can't be undone.
  var bar = 0.0
  for index in gains.sorted_indexes((a, b) => a > b) {
    if gains[index] <= bar { break }
    merge = merges[index]
    if bar > 0.0 and round.gain(merge) <= bar { continue }
    if best.offer(round.merged(merge)) {
      round.apply(merge)
      bar = max(bar, gains[index] / 2.0)
    } else {
      refused.add(round.attempt(merge))
    }
  }

  bar > 0.0
}

fn commonest_tile(survey: Survey) -> TileId? {
  u16(try survey.windows_of.find_max_by(windows => windows.sum(window => window.cells)))
}

fn find_contacts(survey: Survey) -> List<Contact> {
  repeating = find_repeating(survey)
  var contacts = Map<(TileId, TileId), Contact>()
  for windows in survey.windows_of {
    for window in windows {
      for place in [east, south] {
        (first, second) = (window.tiles[center], window.tiles[place])
        if second == outside { continue }
        edit contact = contacts.get_or_insert((first, second), Contact { first, second })
        contact.count += window.cells
        if not repeating.has((first, place)) and not repeating.has((second, place)) {
          contact.seams += window.cells
        }
      }
    }
  }

  contacts.values()
}

// Each tile and side, where at least one of its cells in eight has the same tile on that side.
fn find_repeating(survey: Survey) -> Set<(TileId, Int)> {
  var repeating = Set<(TileId, Int)>()
  for tile, windows in survey.windows_of {
    for place in [east, south] {
      alike = windows.filter(window => window.tiles[place] == tile).sum(window => window.cells)
      if alike >= windows.sum(window => window.cells).ceil_div(8) {
        repeating.add((u16(tile), place))
      }
    }
  }

  repeating
}

// Returns how many seams and contacts some pairs of tiles have.
fn count_between(contacts: [Contact], is_wanted: fn(TileId, TileId) -> Bool) -> (Int, Int) {
  wanted = contacts.filter(contact => is_wanted(contact.first, contact.second))
  (wanted.sum(contact => contact.seams), wanted.sum(contact => contact.count))
}

fn likely_merges(round: Round, contacts: [Contact]) -> List<Merge> {
  var touching = List.filled(round.members.size, Map<u16, Int>())
  for contact in contacts {
    first = round.grouping.kind_of(contact.first)
    second = round.grouping.kind_of(contact.second)
    if first == second { continue }
    touching[first].get_or_insert(second, 0) += contact.count
    touching[second].get_or_insert(first, 0) += contact.count
  }

  var merges = Set<Merge>()
  for kind, counts in touching {
    for partner in counts.entry_list()
        .sorted_by(entry => -entry.value)
        .first_items(partners_per_kind) {
      (a, b) = (round.members[kind][0], round.members[partner.key][0])
      merges.add(Merge { first: min(a, b), second: max(a, b) })
    }
  }

  merges.keys()
}

fn Round.new(survey: Survey, grouping: Grouping, run_bits: F64) -> Round {
  members = grouping.members()
  windows_of = parallel.map(survey.windows_of, windows => combine_alike(windows, grouping))
  total_runs = members.sum(tiles => count_runs(uses_of(tiles, windows_of, grouping)))
  prices = Prices { run_bits, total_runs }
  bits = parallel.map(members, tiles => estimate_bits(tiles, windows_of, grouping, prices))
  Round { grouping, members, windows_of, bits, prices }
}

// Kinds are never split, so windows whose kinds are alike stay so, and one can stand for them all.
fn combine_alike(windows: [Window], grouping: Grouping) -> List<Window> {
  var combined = Map<Pattern, Window>()
  for window in windows {
    combined.get_or_insert(grouping.pattern_of(window), Window {
      ..window,
      cells: 0,
    }).cells += window.cells
  }

  combined.values()
}

fn Round.involves(self, merge: Merge, tile: TileId) -> Bool {
  [merge.first, merge.second].any(member => @grouping.kind_of(member) == @grouping.kind_of(tile))
}

fn Round.joins(self, merge: Merge, first: TileId, second: TileId) -> Bool {
  @grouping.kind_of(first) != @grouping.kind_of(second)
    and @involves(merge, first)
    and @involves(merge, second)
}

fn Round.attempt(self, merge: Merge) -> Attempt {
  tile_count = [merge.first, merge.second].sum(tile => @members[@grouping.kind_of(tile)].size)
  Attempt { merge, tile_count }
}

fn Round.merged(self, merge: Merge) -> Grouping {
  with_moved(@grouping, @members[@grouping.kind_of(merge.second)], @grouping.kind_of(merge.first))
}

// Estimates how many bits the merge would save.
fn Round.gain(self, merge: Merge) -> F64 {
  (first, second) = (@grouping.kind_of(merge.first), @grouping.kind_of(merge.second))
  if first == second { return 0.0 }

  tiles = (@members[first] + @members[second]).sorted()
  @bits[first] + @bits[second] - estimate_bits(tiles, @windows_of, @merged(merge), @prices)
}

fn Round.apply(edit self, merge: Merge) {
  kind = @grouping.kind_of(merge.first)
  @grouping = @merged(merge)
  @members = @grouping.members()
  @bits[kind] = estimate_bits(@members[kind], @windows_of, @grouping, @prices)
}
