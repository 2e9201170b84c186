// Remembers which patterns have had an exact rule, by a bit for each hash. It may say so of others
// too.

import ./groups { Key }
import ./neighbors { neighbors_of }
import ./pattern { Pattern, center }
import ./view { View }

pub type RuleFilter { words: List<u64> }

pub fn RuleFilter.new(group_count: Size) -> RuleFilter {
  RuleFilter { words: List.filled(1 << (group_count / 64).bit_width(), u64(0)) }
}

inline fn RuleFilter.word_of(self, hash: u64) -> Int { Int(hash >> 20) & (@words.size - 1) }

spec fn RuleFilter.has_hash(self, hash: u64) -> Bool {
  has_bit(@words.get(@word_of(hash)) else 0, Int((hash >> 14) & 63))
}

pub spec fn RuleFilter.has(self, pattern: Pattern) -> Bool {
  opaque

  @has_hash(Key { neighbors: neighbors_of(pattern), kind: pattern[center] }.hash())
}

// Whether it has the pattern of each exact rule.
pub spec fn RuleFilter.covers(self, view: View) -> Bool {
  opaque

  every pattern: Pattern { not view.has_exact_rule(pattern) or @has(pattern) }
}

pub inline fn RuleFilter.may_have_rule(self, key: Key) -> Bool {
  claim result == @has(key.pattern())

  hash = key.hash()
  (@words[@word_of(hash)] >> ((hash >> 14) & 63)) & 1 == 1
}

pub fn RuleFilter.note_rule(edit self, key: Key) {
  claim every pattern: Pattern {
    if pattern == key.pattern() or (old self).has(pattern) { @has(pattern) }
  }

  @note_hash(key.hash())
}

inline fn RuleFilter.note_hash(edit self, hash: u64) {
  claim every other: u64 {
    if other == hash or (old self).has_hash(other) { @has_hash(other) }
  }

  @words[@word_of(hash)] |= u64(1) << ((hash >> 14) & 63)
}
