// Remembers which patterns have had an exact rule, by a bit for each hash. It may say so of others
// too.

import ./groups { Key }
import ./view { View }

pub type RuleFilter { words: List<u64> }

pub fn RuleFilter.new(group_count: Size) -> RuleFilter {
  RuleFilter { words: List.filled(1 << (group_count / 64).bit_width(), u64(0)) }
}

inline fn RuleFilter.word_of(self, hash: u64) -> Int { Int(hash >> 20) & (@words.size - 1) }

pub spec fn RuleFilter.has(self, hash: u64) -> Bool {
  has_bit(@words.get(@word_of(hash)) else 0, Int((hash >> 14) & 63))
}

pub inline fn RuleFilter.may_have_rule(self, hash: u64) -> Bool {
  claim result == @has(hash)

  (@words[@word_of(hash)] >> ((hash >> 14) & 63)) & 1 == 1
}

pub fn RuleFilter.note_rule(edit self, hash: u64) {
  claim every other: u64 {
    if other == hash or (old self).has(other) { @has(other) }
  }

  @words[@word_of(hash)] |= u64(1) << ((hash >> 14) & 63)
  proof set_bit_if((old @words)[@word_of(hash)], Int((hash >> 14) & 63), true)
}

// Whether it has the pattern of each exact rule.
pub spec fn RuleFilter.covers(self, view: View) -> Bool {
  opaque

  every key: Key { not view.has_exact_rule(key.pattern()) or @has(key.hash()) }
}
