// The smallest pack so far. Its fields can only be changed here, so whatever the search proposes,
// a grouping is only adopted if the whole pack has been written with it and came out smaller.
import ./encode { encode }
import ./grouping { Grouping }
import ./survey { Survey }

pub type Best {
  pub readonly survey: read Survey,
  pub readonly grouping: Grouping,
  pub readonly packed: List<u8>,
}
  claim @packed == encode(@survey, @grouping)

// Starts with every tile in a kind of its own.
pub fn Best.new(survey: Survey) -> Best {
  grouping = Grouping.apart(survey.palette.size)
  Best { survey, packed: encode(survey, grouping), grouping }
}

// Returns whether the proposal was adopted.
pub fn Best.offer(edit self, proposal: Grouping) -> Bool {
  claim result == (encode(@survey, proposal).size < old @packed.size)
  claim if result { @grouping == proposal } else { identical(self, old self) }
  claim identical(@survey, old @survey)

  // Trying a grouping never costs the game any room.
  claim @packed.size <= old @packed.size

  packed = encode(@survey, proposal)
  if packed.size >= @packed.size { return false }
  self = Best { survey: @survey, grouping: proposal, packed }
  true
}
