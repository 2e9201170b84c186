// Groups the tiles into terrain kinds by trying merges, the most promising first.
import parallel
import ./census { Census }
import ./encode { encode }
import ./grouping { Grouping }
import ./ledger { Ledger }
import ./pattern { Kind }
import ./places { Places }
import ./prices { Cost, RunPrices }
import ./survey { Survey, TileId }
import ./trial { Trial }

// An edge tile touches its own terrain often, so a kind is only tried with those it touches most.
const partners_per_kind = 8

// Kinds are named by one of their tiles, so that this still makes sense after other merges.
data Merge { first: TileId, second: TileId }

// A stage doesn't try a merge that was refused again, until one of its kinds has grown.
data Attempt { merge: Merge, tile_count: Int }

// How a stage of the search ranks the merges. A run really costs about 3 bits, but overrating it
// joins each edge to its terrain early. Holding the commonest tile back stops a backdrop that has
// no edges of its own, as grass often hasn't, from swallowing its neighbors'.
table Stage  | run_bits: F64 | holds_backdrop: Bool {
  careful    | 3.0           | false
  brisk      | 8.0           | false
  eager      | 20.0          | false
  foreground | 20.0          | true
}

// The order of the merges decides where they get stuck, so the search is made once for each plan.
const plans: List<List<Stage>> = [
  [:careful, :eager],
  [:brisk, :eager],
  [:eager],
  [:foreground, :careful, :eager],
]

pub data Found { grouping: Grouping, packed: List<u8> }

data Outcome { grouping: Grouping, size: Int }

pub fn search(survey: Survey) -> Found {
  best =
    follow_plans(survey).min_by(outcome => outcome.size) else panic("there's at least one plan")
  packed = encode(survey, best.grouping)
  if packed.size != best.size { panic("the pack isn't the size that the search worked out") }
  Found { grouping: best.grouping, packed }
}

fn follow_plans(survey: Survey) -> List<Outcome> {
  (census, places) = parallel.both_complete(() => Census.of(survey), () => Places.of(survey))
  ledger = Ledger(survey, places, census)
  backdrop = census.kinds.find_max_by(kind => kind.usual.cells).map(tile => u16(tile))
  parallel.map(plans, plan => {
    var search = Search {
      census,
      ledger,
      trial: Trial(census.kinds.size),
      labels: census.kind_of,
      refused: Set(),
      conflicts: List.filled(census.borders.size, 0),
    }

    for stage in plan {
      search.refused.clear()
      held_back = if stage.holds_backdrop { backdrop } else { none }
      while search.run_round(places, stage.run_bits, held_back) {}
    }

    kinds = search.census.kind_of.map(kind => search.labels[kind])
    Outcome { grouping: Grouping { kinds }, size: search.ledger.size }
  })
}

// One plan's progress.
type Search {
  census: Census,
  ledger: Ledger,
  trial: Trial,
  labels: List<Kind>,  // by the census's number for a kind, the grouping's. Ties go by these
  refused: Set<Attempt>,
  conflicts: List<Int>,  // by border, the most that a trial has found
}

// Each kind's estimated bits. During a round, only those of a kind that grows are estimated again.
data Round { prices: RunPrices, bits: List<F64> }

fn Round.new(census: Census, run_bits: F64) -> Round {
  total_runs = census.kinds.sum(kind => if kind.tiles.is_empty() { 0 } else { kind.runs })
  prices = RunPrices { run_bits, total_runs }
  bits = List.filled_by(census.kinds.size, kind => {
    if census.kinds[kind].tiles.is_empty() { 0.0 } else { prices.bits(census.cost(u16(kind))) }
  })

  Round { prices, bits }
}

// Estimates how many bits a merge would save.
fn Round.gain(self, first: Kind, second: Kind, cost: Cost) -> F64 {
  @bits[first] + @bits[second] - @prices.bits(cost)
}

// Returns whether any merge was made.
fn Search.run_round(edit self, places: Places, run_bits: F64, held_back: TileId?) -> Bool {
  var round = Round.new(@census, run_bits)
  merges = @likely_merges().filter(merge => {
    (first, second) = @kinds_of(merge)
    is_held = held_back is some(tile) and [first, second].has(@census.kind_of[tile])
    not is_held and not @refused.has(@attempt(merge))
  })

  // Most merges are never weighed, since the most that they could gain leaves them under the bar.
  ceilings = @most_gains(round, merges)
  var unweighed = Heap.of(ceilings, Promise.outranks), weighed = Heap<Promise>()

  // Once a merge is made, those that promise under half as much wait for the next round. By then a
  // better partner may have grown, and a merge that's made too early can't be undone.
  var bar = 0.0
  loop {
    // Merges are ranked by their gains before any was made, so weigh all that may yet be wanted.
    while bar == 0.0
        and unweighed.peek() is some(next)
        and next.gain > max(weighed.peek()?.gain else 0.0, 0.0) / 2.0 {
      index = next.index
      unweighed.pop(Promise.outranks)
      weighed.push(Promise { gain: @weigh(round, merges[index]), index }, Promise.outranks)
    }

    best = weighed.pop(Promise.outranks) else break
    if best.gain <= bar { break }
    if @weigh(round, merges[best.index]) > bar and @offer(places, merges[best.index]) {
      round.bits[@trial.into] = round.prices.bits(@census.cost(@trial.into))
      bar = max(bar, best.gain / 2.0)
    }
  }

  bar > 0.0
}

// `index` is the merge's place among the round's. The earlier wins a tie.
data Promise { gain: F64, index: Int }

fn Promise.outranks(self, other: Promise) -> Bool {
  @gain > other.gain or (@gain == other.gain and @index < other.index)
}

// Returns the most that each merge could gain, leaving out those that are known to lose.
fn Search.most_gains(edit self, round: Round, merges: [Merge]) -> List<Promise> {
  var ceilings = List<Ceiling>()
  for index, merge in merges {
    (first, second) = @kinds_of(merge)
    border = @census.border_of(first, second)
    rule_bits = @census.prices.of_exceptions(@conflicts[border])
    gain = round.gain(first, second, Cost { rule_bits, runs: @census.runs_together(first, second) })
    if gain > 0.0 {
      ceilings.push(Ceiling { first, second, border, promise: Promise { gain, index } })
    }
  }

  lower_ceilings(@census, round, edit ceilings)
  for ceiling in ceilings {
    @conflicts[ceiling.border] = max(@conflicts[ceiling.border], ceiling.conflicts)
  }

  ceilings.map(ceiling => ceiling.promise)
}

data Ceiling { first: Kind, second: Kind, border: u32, promise: Promise, conflicts: Int = 0 }

// Cores that have finished their own plans join in.
fn lower_ceilings(census: Census, round: Round, edit ceilings: [Ceiling]) {
  ceilings.parallel_chunks(ceilings.size / 16 + 1, (_, edit part) => {
    var trial = Trial(census.kinds.size)
    for edit ceiling in part {
      cost = trial.least_cost(census, ceiling.first, ceiling.second)
      ceiling.promise.gain = round.gain(ceiling.first, ceiling.second, cost)
      ceiling.conflicts = trial.conflicts()
    }
  })
}

fn Search.kinds_of(self, merge: Merge) -> (Kind, Kind) {
  (@census.kind_of[merge.first], @census.kind_of[merge.second])
}

fn Search.attempt(self, merge: Merge) -> Attempt {
  (first, second) = @kinds_of(merge)
  Attempt { merge, tile_count: @census.kinds[first].tiles.size + @census.kinds[second].tiles.size }
}

// Puts a merge on trial, and returns its estimated gain.
fn Search.weigh(edit self, round: Round, merge: Merge) -> F64 {
  (first, second) = @kinds_of(merge)
  if first == second { return 0.0 }
  cost = @trial.weigh(@census, first, second)
  round.gain(first, second, cost)
}

// Makes the merge that's on trial if the complete pack is smaller with it. Returns whether it did.
fn Search.offer(edit self, places: Places, merge: Merge) -> Bool {
  claim if result { @ledger.size < old @ledger.size } else { identical(@census, old @census) }

  @trial.extend_to_neighbors(@census)
  size = @ledger.size
  if not @ledger.enter(places, @census, @trial, size) {
    @refused.add(@attempt(merge))
    return false
  }

  @labels[@trial.into] = @labels[@census.kind_of[merge.first]]
  @census.merge(@trial)
  true
}

// How much a kind touches another.
data Partner { kind: Kind, contacts: Int, first_contact: Int }

inline fn Partner.outranks(self, other: Partner) -> Bool {
  @contacts > other.contacts
    or (@contacts == other.contacts and @first_contact < other.first_contact)
}

fn Search.likely_merges(self) -> List<Merge> {
  lowest_tiles = @census.kinds.map(kind => kind.tiles.min() else 0)
  var merges = Set<Merge>(), partners = List<Partner>()
  for kind in @labels.sorted_indexes((a, b) => a < b) {
    partners.clear()
    for other, place in @census.kinds[kind].borders {
      border = @census.borders[place]
      if border.contacts == 0 { continue }
      partner = Partner {
        kind: other,
        contacts: border.contacts,
        first_contact: border.first_contact,
      }

      if partners.size == partners_per_kind {
        if not partner.outranks(partners[partners_per_kind - 1]) { continue }
        partners.pop()
      }

      partners.insert(partners.partition_point(better => better.outranks(partner)), partner)
    }

    for partner in partners {
      (a, b) = (lowest_tiles[kind], lowest_tiles[partner.kind])
      merges.add(Merge { first: min(a, b), second: max(a, b) })
    }
  }

  merges.keys()
}
