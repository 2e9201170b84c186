// One plan's grouping so far, and the size of its pack. Its fields can only be changed here, so
// whatever the search proposes, kinds only merge two at a time, and only when the size falls.
import ./census { Census }
import ./grouping { Grouping, Merge, are_apart, is_same_partition, joined }
import ./ledger { Ledger }
import ./places { Places }
import ./trial { Trial }

pub type Best { pub readonly grouping: Grouping, pub readonly ledger: Ledger }
  claim @ledger.is_at_rest()

// Starts with every tile in a kind of its own, as a new ledger does.
pub fn Best.new(tile_count: Size, take ledger: Ledger) -> Best {
  proved require ledger.is_at_rest()
  claim result.grouping.kinds.size == tile_count and are_apart(result.grouping.kinds)

  Best { grouping: Grouping.apart(tile_count), ledger }
}

// Whether the census has counted the rules of this grouping, whatever it calls the kinds.
pub spec fn Best.agrees_with(self, census: Census) -> Bool {
  is_same_partition(@grouping.kinds, census.standings.kind_of)
}

// Whether it will have, once it has made the merge that's on trial.
pub spec fn Best.will_agree_with(self, census: Census, trial: Trial) -> Bool {
  is_same_partition(
    @grouping.kinds,
    joined(census.standings.kind_of, trial.election.from, trial.election.into),
  )
}

// Adopts a merge if the ledger finds that the complete pack is smaller with it, and returns whether
// it did. The trial has to have been extended to the neighbors.
pub fn Best.offer(edit self, merge: Merge, places: Places, census: Census, trial: Trial) -> Bool {
  require @grouping.keeps_apart(merge)
  proved require @agrees_with(census), trial.is_of(merge, census)
  claim if result {
    @grouping == (old @grouping).merged(merge)
      and @ledger.size < old @ledger.size
      and @will_agree_with(census, trial)
  } else {
    identical(self, old self)
  }

  size = @ledger.size
  if not @ledger.enter(places, census, trial, size) { return false }
  @grouping = @grouping.merged(merge)
  true
}
