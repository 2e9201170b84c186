// The kinds of a cell's eight neighbors, packed four to a word so that they're compared together.
part proofs/neighbors

import ./pattern { Kind, Pattern, center, joined_pattern, mask_for, neighbors, sees, west }

// In reading order, from the lowest 16 bits of `low`.
pub data Neighbors { low: u64, high: u64 }

const ones: u64 = 0x0001_0001_0001_0001
const low_bits: u64 = 0x7fff_7fff_7fff_7fff

// A product with this has each lane's bits 0 and 4 at their places in its top byte.
const gathering: u64 = 0x0100_0200_0400_0800

spec fn lane_of(word: u64, lane: Int) -> Kind {
  require 0 <= lane < 4

  u16.wrap(word >> (16 * lane))
}

spec fn packed(a: Kind, b: Kind, c: Kind, d: Kind) -> u64 {
  u64(a) | (u64(b) << 16) | (u64(c) << 32) | (u64(d) << 48)
}

pub spec fn neighbors_of(p: Pattern) -> Neighbors {
  opaque

  Neighbors { low: packed(p[0], p[1], p[2], p[3]), high: packed(p[5], p[6], p[7], p[8]) }
}

pub spec fn Neighbors.pattern(self, kind: Kind) -> Pattern {
  opaque

  claim result[center] == kind and neighbors_of(result) == self by { unfold neighbors_of(result) }

  (a, b) = (@low, @high)
  [
    lane_of(a, 0),
    lane_of(a, 1),
    lane_of(a, 2),
    lane_of(a, 3),
    kind,
    lane_of(b, 0),
    lane_of(b, 1),
    lane_of(b, 2),
    lane_of(b, 3),
  ]
}

pub inline fn Neighbors.of(pattern: Pattern) -> Neighbors {
  claim result.pattern(pattern[center]) == pattern

  var low = u64(0), high = u64(0)
  for lane in 0..4 {
    low |= u64(pattern[neighbors[lane]]) << (16 * lane)
    high |= u64(pattern[neighbors[4 + lane]]) << (16 * lane)
  }

  Neighbors { low, high }
}

pub inline fn Neighbors.all(kind: Kind) -> Neighbors {
  Neighbors { low: u64(kind) * ones, high: u64(kind) * ones }
}

pub fn Neighbors.around(self, kind: Kind) -> Pattern {
  claim result == @pattern(kind)

  var pattern = [kind; 9]
  for lane in 0..4 {
    pattern[neighbors[lane]] = u16.wrap(@low >> (16 * lane))
    pattern[neighbors[4 + lane]] = u16.wrap(@high >> (16 * lane))
  }

  pattern
}

pub inline fn Neighbors.west(self) -> Kind {
  claim every own: Kind { result == @pattern(own)[west] }

  u16(@low >> 48)
}

// Has a 1 in each lane that holds the kind.
inline fn lanes_with(word: u64, kind: Kind) -> u64 {
  claim result == flags_of(word, kind)

  different = word ^ in_every_lane(kind)
  proof zero_lanes(different)
  proof equal_lanes(word, kind)
  (~(((different & low_bits) +% low_bits) | different) >> 15) & ones
}

inline fn in_every_lane(kind: Kind) -> u64 {
  claim result == packed(kind, kind, kind, kind)

  u64(kind) * ones
}

// Has a bit for each neighbor of this kind, lowest first.
pub inline fn Neighbors.mask_of(self, kind: Kind) -> u8 {
  claim every own: Kind { result == mask_for(@pattern(own), kind) }

  proof @gathering_flags(kind)
  lanes = lanes_with(@low, kind) | (lanes_with(@high, kind) <<% 4)
  u8((lanes *% gathering) >> 56)
}

pub inline fn Neighbors.has(self, kind: Kind) -> Bool {
  claim every own: Kind { result == sees(@pattern(own), kind) }

  proof @gathering_flags(kind)
  lanes_with(@low, kind) | lanes_with(@high, kind) != 0
}

pub inline fn Neighbors.replacing(self, from: Kind, to: Kind) -> Neighbors {
  claim every own: Kind {
    result.pattern(if own == from { to } else { own }) == joined_pattern(@pattern(own), from, to)
  } by {
    unfold @pattern(own)
    unfold result.pattern(if own == from { to } else { own })
    unfold joined_pattern(@pattern(own), from, to)
  }

  Neighbors { low: replace_lanes(@low, from, to), high: replace_lanes(@high, from, to) }
}

inline fn replace_lanes(word: u64, from: Kind, to: Kind) -> u64 {
  claim every lane in 0..4 {
    lane_of(result, lane) == if lane_of(word, lane) == from { to } else { lane_of(word, lane) }
  }

  proof flags_times(
    lane_of(word, 0) == from,
    lane_of(word, 1) == from,
    lane_of(word, 2) == from,
    lane_of(word, 3) == from,
    from ^ to,
  )
  proof xor_lanes(
    word,
    change_of(word, 0, from, to),
    change_of(word, 1, from, to),
    change_of(word, 2, from, to),
    change_of(word, 3, from, to),
  )
  word ^ (lanes_with(word, from) *% u64(from ^ to))
}

type Choice = Int where 0 <= it < 6

test "packed neighbors behave like a pattern" (choices: [Choice; 9], from: Choice, to: Choice) {
  kinds = [u16(0), 1, 0x7fff, 0x8000, 0xfffe, 0xffff]
  var pattern = [u16(0); 9], replaced = [u16(0); 9], mask = u8(0)
  for place, choice in choices {
    pattern[place] = kinds[choice]
    replaced[place] = kinds[if choice == from and place != center { to } else { choice }]
  }

  for bit, place in neighbors {
    if choices[place] == from { mask |= u8(1) << bit }
  }

  packed = Neighbors.of(pattern)
  expect packed.around(pattern[center]) == pattern and packed.west() == pattern[3]
  expect packed.mask_of(kinds[from]) == mask and packed.has(kinds[from]) == (mask != 0)
  expect packed.replacing(kinds[from], kinds[to]) == Neighbors.of(replaced)
}
