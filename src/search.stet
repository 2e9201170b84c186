// Groups the tiles into terrain kinds by trying merges, the most promising first.
import parallel
import ./best { Best }
import ./census { Census }
import ./encode { encode }
import ./grouping { Grouping, Merge, are_apart }
import ./groups { number_windows }
import ./ledger { Ledger }
import ./marks { have_one_survey }
import ./pattern { Kind }
import ./places { Places }
import ./prices { Cost, RunPrices }
import ./seams { are_telling, is_mostly_seam }
import ./sizes { is_pack_size, pack_has_one_size }
import ./survey { Survey, TileId }
import ./trial { Trial }

// An edge tile touches its own terrain often, so a kind is only tried with those it touches most.
const partners_per_kind = 8

// A stage doesn't try a merge that was refused again, until one of its kinds has grown.
data Attempt { merge: Merge, tile_count: Int }

// How a stage of the search ranks the merges. A run really costs about 3 bits, but overrating it
// joins each edge to its terrain early. Holding the commonest tile back stops a backdrop that has
// no edges of its own, as grass often hasn't, from swallowing its neighbors'. Keeping to one side
// of each seam stops two edges that face each other from being joined, as a cave's soon would be.
table Stage  | run_bits: F64 | holds_backdrop: Bool | keeps_seams: Bool {
  careful    | 3.0           | false                | false
  brisk      | 8.0           | false                | false
  eager      | 20.0          | false                | false
  foreground | 20.0          | true                 | false
  inland     | 20.0          | false                | true
}

// The order of the merges decides where they get stuck, so the search is made once for each plan.
// The smallest pack wins, and then the lowest rank. The plans are begun from the top, so the one
// that's often the slowest is there, in case there aren't enough cores.
table Plan   | rank: Int | needs_seams: Bool | stages: List<Stage> {
  inland     | 5         | true              | [:inland, :careful, :eager]
  careful    | 1         | false             | [:careful, :eager]
  brisk      | 2         | false             | [:brisk, :eager]
  eager      | 3         | false             | [:eager]
  foreground | 4         | false             | [:foreground, :careful, :eager]
}

pub data Found { grouping: Grouping, packed: List<u8> }

pub fn search(survey: Survey) -> Found {
  proved require survey.is_sound()
  claim is_within_first_size(survey, result.packed.size)

  best = follow_plans(survey)
  packed = encode(survey, best.ledger.grouping)
  if packed.size != best.ledger.size { panic("the pack isn't the size that the search worked out") }
  Found { grouping: best.grouping, packed }
}

// Returns what the winning plan found.
fn follow_plans(survey: Survey) -> Best {
  proved require survey.is_sound()
  claim identical(result.ledger.places.survey, survey)
    and is_within_first_size(survey, result.ledger.size)

  numbers = number_windows(survey)
  (census, (places, ledger)) = parallel.both_complete(
    () => Census.of(survey, numbers),
    () => {
      found = Places.of(survey, numbers)
      start = Ledger(survey, found)
      (found, start)
    },
  )

  spec first_size = ledger.size
  spec apart = ledger.grouping.kinds
  backdrop = census.standings.kinds.find_max_by(kind => kind.usual.cells).map(tile => u16(tile))

  plans = Plan.all.filter(plan => not plan.needs_seams or are_telling(census.borders.all))

  // Each search needs its own census and ledger. They're large, so the last takes the originals.
  var searches = parallel.filled_by(plans.size - 1, _ => Search.new(census, ledger))
  searches.push(Search.new(census, ledger))
  prove every search in searches {
    not search.is_census_behind and search.is_in(places) and search.best.ledger.size == first_size
  }

  searches.parallel_each((at, edit search) => search.follow(plans[at].stages, places, backdrop))

  // No plan ends with a larger pack than they all began with.
  prove every search in searches {
    search.is_in(places) and search.best.ledger.size <= first_size
  }

  prove every search in searches { is_within_first_size(survey, search.best.ledger.size) } by {
    is_no_larger(survey, apart, first_size, search.best.ledger.size)
  }

  scores = List.filled_by(plans.size, at => (searches[at].best.ledger.size, plans[at].rank))
  winner = scores.find_min_by(score => score) else panic("there's at least one plan")
  searches[winner].best
}

// Whether a size is at most that of the pack with every tile in a kind of its own.
pub spec fn is_within_first_size(survey: Survey, size: Int) -> Bool {
  opaque

  every kinds: List<Kind> {
    every unmerged: Int {
      if kinds.size == survey.palette.size
          and are_apart(kinds)
          and is_pack_size(survey, kinds, unmerged) {
        size <= unmerged
      }
    }
  }
}

proof fn is_no_larger(survey: Survey, apart: [Kind], first_size: Int, size: Int) {
  require apart.size == survey.palette.size,
    are_apart(apart),
    is_pack_size(survey, apart, first_size),
    size <= first_size
  claim is_within_first_size(survey, size)

  prove every kinds: List<Kind> {
    every unmerged: Int {
      if kinds.size == apart.size and are_apart(kinds) and is_pack_size(survey, kinds, unmerged) {
        unmerged == first_size
      }
    }
  } by {
    pack_has_one_size(survey, apart, unmerged, first_size)
  }
}

// One plan's progress.
type Search {
  best: Best,
  census: Census,
  trial: Trial,
  is_census_behind: ProofOnly<Bool> = proof_only(false),  // between an offer and making its merge
  refused: Set<Attempt>,
  bar: F64 = 0.0,        // the last round's, which is a guess at the next one's
  conflicts: List<Int>,  // by border, the most that a trial has found
}
  claim have_one_survey(@census, @best.ledger.places)
  claim if @is_census_behind {
    @trial.is_extended(@census) and @best.ledger.view() == @trial.election.joining(@census).after()
  } else {
    @best.ledger.view() == @census.view()
  }

spec fn Search.is_in(self, places: Places) -> Bool { identical(@best.ledger.places, places) }

fn Search.new(take census: Census, take ledger: Ledger) -> Search {
  proved require ledger.agrees_with(census)
  claim not result.is_census_behind and identical(result.best.ledger, ledger)

  Search {
    trial: Trial(census.standings.kinds.size),
    best: Best(ledger),
    refused: Set(),
    conflicts: List.filled(census.borders.all.size, 0),
    census,
  }
}

fn Search.follow(edit self, stages: [Stage], places: Places, backdrop: TileId?) {
  proved require not @is_census_behind, @is_in(places)
  claim @is_in(places) and @best.ledger.size <= old @best.ledger.size

  for stage in stages {
    invariant not @is_census_behind
      and @is_in(places)
      and @best.ledger.size <= old @best.ledger.size

    @refused.clear()
    held_back = if stage.holds_backdrop { backdrop } else { none }
    while @run_round(places, stage, held_back) {}
  }
}

// Each kind's estimated bits. During a round, only those of a kind that grows are estimated again.
data Round { prices: RunPrices, bits: List<F64> }

fn Round.new(census: Census, run_bits: F64) -> Round {
  total_runs = census.costs.sum(cost => if cost.shapes.is_empty() { 0 } else { cost.runs })
  prices = RunPrices { run_bits, total_runs }
  bits = List.filled_by(census.standings.kinds.size, kind => {
    if census.standings.kinds[kind].tiles.is_empty() {
      0.0
    } else {
      prices.bits(census.cost(u16(kind)))
    }
  })

  Round { prices, bits }
}

// Estimates how many bits a merge would save.
fn Round.gain(self, first: Kind, second: Kind, cost: Cost) -> F64 {
  @bits[first] + @bits[second] - @prices.bits(cost)
}

// Returns whether any merge was made.
fn Search.run_round(edit self, places: Places, stage: Stage, held_back: TileId?) -> Bool {
  proved require not @is_census_behind, @is_in(places)
  claim not @is_census_behind and @is_in(places) and @best.ledger.size <= old @best.ledger.size

  // Kinds are only merged once the ledger has found that the complete pack shrinks.
  claim before Census.merge(_, _) { last Search.offer returned true }

  var round = Round.new(@census, stage.run_bits)
  merges = @likely_merges().filter(merge => {
    (first, second) = @kinds_of(merge)
    is_held = held_back is some(tile) and [first, second].has(@census.standings.kind_of[tile])
    crosses_seam =
      stage.keeps_seams and is_mostly_seam(@census.borders.all[@census.borders.find(first, second)])
    not is_held and not crosses_seam and not @refused.has(@attempt(merge))
  })

  // Most merges are never weighed, since a ceiling on their gain leaves them under the bar.
  var candidates = @candidates(round, merges)
  sharpen_all(@census, round, edit candidates, :rough, @bar / 2.0)
  var queue = Heap.of(@worth_keeping(candidates, 0.0), Candidate.outranks)

  // Once a merge is made, those that promise under half as much wait for the next round. By then a
  // better partner may have grown, and a merge that's made too early can't be undone.
  first = @find_first_merge(places, round, edit queue) else return false
  @bar = first.gain / 2.0

  // The others are ranked by their gains before any merge was made.
  var others = queue.into_list().filter(candidate => candidate.gain > @bar)
  sharpen_all(@census, round, edit others, :exact, @bar)
  @make(edit round)
  for other in @worth_keeping(others, copy @bar).sorted_by(other => (-other.gain, other.index)) {
    if @still_clears(round, other.merge, copy @bar) and @offer(places, other.merge) {
      @make(edit round)
    }
  }

  true
}

// Gives each merge a first ceiling, from the conflicts that earlier rounds found.
fn Search.candidates(self, round: Round, merges: [Merge]) -> List<Candidate> {
  List.filled_by(merges.size, index => {
    (first, second) = @kinds_of(merges[index])
    border = @census.borders.find(first, second)
    rule_bits = @census.prices.of_exceptions(@conflicts[border])
    gain = round.gain(first, second, Cost { rule_bits, runs: @census.runs_together(first, second) })
    Candidate { merge: merges[index], index, border, gain }
  })
}

// Notes the candidates' conflicts, and returns those that are over a bar.
fn Search.worth_keeping(edit self, candidates: [Candidate], bar: F64) -> List<Candidate> {
  for candidate in candidates {
    @conflicts[candidate.border] = max(@conflicts[candidate.border], candidate.conflicts)
  }

  candidates.filter(candidate => candidate.gain > bar)
}

// Offers the merges in the order of their gains, and returns the first that the ledger enters.
fn Search.find_first_merge(
  edit self,
  places: Places,
  round: Round,
  edit queue: Heap<Candidate>,
) -> Candidate? {
  proved require not @is_census_behind, @is_in(places)
  claim @is_census_behind == (result is not none)
    and @is_in(places)
    and @best.ledger.size <= old @best.ledger.size

  loop {
    var next = try queue.pop(Candidate.outranks)
    is_on_trial =
      next.sharpen(@census, round, edit @trial, :exact, (queue.peek()?.gain else 0.0) / 2.0)
    if next.gain <= 0.0 { continue }
    if queue.peek() is some(rival) and rival.outranks(next) {
      queue.push(next, Candidate.outranks)
    } else if (is_on_trial or @still_clears(round, next.merge, 0.0))
        and @offer(places, next.merge) {
      return next
    }
  }
}

// Puts a merge on trial, and returns whether its gain is over the bar as things stand.
fn Search.still_clears(edit self, round: Round, merge: Merge, bar: F64) -> Bool {
  proved require not @is_census_behind
  claim if result { @trial.is_of(merge, @census) and @trial.is_weighed(@census) }

  (first, second) = @kinds_of(merge)
  first != second
    and round.gain(first, second, @trial.begin(@census, first, second)) > bar
    and round.gain(first, second, @trial.weigh(@census)) > bar
}

// How well a merge's gain is known. Until it's exact, it's a ceiling.
type Step = unseen | rough | close | exact

data Candidate {
  merge: Merge,
  index: Int,  // among the round's merges. The earlier wins a tie
  border: u32,
  gain: F64,
  step: Step = :unseen,
  conflicts: Int = 0,
}

fn Candidate.outranks(self, other: Candidate) -> Bool {
  @gain > other.gain or (@gain == other.gain and @index < other.index)
}

// Works out the gain as far as `last`, but stops once it's known not to be over the bar.
// Returns whether it has left the merge on trial, and weighed.
fn Candidate.sharpen(
  edit self,
  census: Census,
  round: Round,
  edit trial: Trial,
  last: Step,
  bar: F64,
) -> Bool {
  claim if result { trial.is_of(@merge, census) and trial.is_weighed(census) }

  if @step == last or @gain <= bar { return false }
  (first, second) =
    (census.standings.kind_of[@merge.first], census.standings.kind_of[@merge.second])
  rough = trial.begin(census, first, second)
  if @step is :unseen {
    (@gain, @step) = (min(@gain, round.gain(first, second, rough)), :rough)
    @conflicts = trial.election.interior_vote.conflicts()
    if last is :rough or @gain <= bar { return false }
  }

  if @step is :rough {
    (@gain, @step) = (min(@gain, round.gain(first, second, trial.least_cost(census))), :close)
    @conflicts += trial.verdicts.sum(verdict => verdict.vote.conflicts())
    if @gain <= bar { return false }
  }

  (@gain, @step) = (round.gain(first, second, trial.weigh(census)), :exact)
  true
}

// Cores that have finished their own plans join in.
fn sharpen_all(census: Census, round: Round, edit candidates: [Candidate], last: Step, bar: F64) {
  candidates.parallel_chunks(candidates.size / 8 + 1, (_, edit part) => {
    var trial = Trial(census.standings.kinds.size)
    for edit candidate in part { _ = candidate.sharpen(census, round, edit trial, last, bar) }
  })
}

fn Search.kinds_of(self, merge: Merge) -> (Kind, Kind) {
  (@census.standings.kind_of[merge.first], @census.standings.kind_of[merge.second])
}

fn Search.attempt(self, merge: Merge) -> Attempt {
  (first, second) = @kinds_of(merge)
  Attempt {
    merge,
    tile_count: @census.standings.kinds[first].tiles.size
      + @census.standings.kinds[second].tiles.size,
  }
}

// Adopts the merge that's on trial, if the complete pack is smaller with it. Returns whether it
// did.
fn Search.offer(edit self, places: Places, merge: Merge) -> Bool {
  proved require not @is_census_behind,
    @is_in(places),
    @trial.is_of(merge, @census),
    @trial.is_weighed(@census)
  claim @is_census_behind == result and @is_in(places)
  claim if result { @best.ledger.size < old @best.ledger.size } else { identical(@best, old @best) }
  claim identical(@census, old @census)

  @trial.extend_to_neighbors(@census)
  is_adopted = @best.offer(merge, places, @census, @trial)
  @is_census_behind = proof_only(is_adopted)
  if not is_adopted { @refused.add(@attempt(merge)) }
  is_adopted
}

// Brings the census up to date with the merge that has just been adopted.
fn Search.make(edit self, edit round: Round) {
  proved require @is_census_behind
  claim not @is_census_behind and identical(@best, old @best)

  into = @trial.election.into
  @census.merge(@trial)
  @is_census_behind = proof_only(false)
  round.bits[into] = round.prices.bits(@census.cost(into))
}

// How much a kind touches another.
data Partner { kind: Kind, contacts: Int, first_contact: Int }

inline fn Partner.outranks(self, other: Partner) -> Bool {
  @contacts > other.contacts
    or (@contacts == other.contacts and @first_contact < other.first_contact)
}

fn Search.likely_merges(self) -> List<Merge> {
  lowest_tiles = @census.standings.kinds.map(kind => kind.tiles.min() else 0)
  var merges = Set<Merge>(), partners = List<Partner>()

  // The census names each kind by one of its tiles. Ties go by the grouping's names.
  for kind in @best.grouping.kinds.sorted_indexes((a, b) => a < b) {
    partners.clear()
    for other, place in @census.borders.places[kind] {
      border = @census.borders.all[place]
      if border.contacts == 0 { continue }
      partner = Partner {
        kind: other,
        contacts: border.contacts,
        first_contact: border.first_contact,
      }

      if partners.size == partners_per_kind {
        if not partner.outranks(partners[partners_per_kind - 1]) { continue }
        partners.pop()
      }

      partners.insert(partners.partition_point(better => better.outranks(partner)), partner)
    }

    for partner in partners {
      (a, b) = (lowest_tiles[kind], lowest_tiles[partner.kind])
      merges.add(Merge { first: min(a, b), second: max(a, b) })
    }
  }

  merges.keys()
}
