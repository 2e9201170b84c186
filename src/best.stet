// One plan's grouping so far, and the size of its pack. Its fields can only be changed here, so
// whatever the search proposes, kinds only merge two at a time, and only when the pack shrinks.
import ./census { Census }
import ./encode { encode }
import ./grouping { Grouping, Merge, is_same_partition }
import ./ledger { Ledger }
import ./places { Places }
import ./trial { Trial }

// The ledger has the same grouping, but calls each kind what the census does.
pub type Best { pub readonly grouping: Grouping, pub readonly ledger: Ledger }
  claim is_same_partition(@grouping.kinds, @ledger.grouping.kinds)

pub fn Best.new(take ledger: Ledger) -> Best {
  claim identical(result.ledger, ledger) and result.grouping == ledger.grouping

  Best { grouping: copy ledger.grouping, ledger }
}

// Adopts a merge if the complete pack is smaller with it, and returns whether it did.
pub fn Best.offer(edit self, merge: Merge, places: Places, census: Census, trial: Trial) -> Bool {
  spec joining = trial.election.joining(census)
  require @grouping.keeps_apart(merge)
  proved require identical(places, @ledger.places), @ledger.agrees_with(census)
  proved require trial.is_of(merge, census), trial.is_extended(census)
  claim if result {
    @grouping == (old @grouping).merged(merge)
      and @ledger.size < old @ledger.size
      and identical(@ledger.places, places)
      and @ledger.view() == joining.after()
  } else {
    identical(self, old self)
  }

  // It's the packs that `encode` would write that decide.
  claim if encode(places.survey, old @ledger.grouping) returns before {
    if encode(places.survey, Grouping { kinds: joining.after().kinds }) returns after {
      result == (after.size < before.size)
    }
  } by {
    (old @ledger).has_written_size()
  }

  size = @ledger.size
  if not @ledger.enter(places, census, trial, size) { return false }
  @grouping = @grouping.merged(merge)
  true
}
