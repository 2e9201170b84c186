// Facts about the four lanes of a word.
part of neighbors

spec fn flags(a: Bool, b: Bool, c: Bool, d: Bool) -> u64 {
  opaque

  packed(u16(a), u16(b), u16(c), u16(d))
}

spec fn flags_of(word: u64, kind: Kind) -> u64 {
  flags(
    lane_of(word, 0) == kind,
    lane_of(word, 1) == kind,
    lane_of(word, 2) == kind,
    lane_of(word, 3) == kind,
  )
}

proof fn xor_lanes(word: u64, a: Kind, b: Kind, c: Kind, d: Kind) {
  spec mixed = word ^ packed(a, b, c, d)
  claim lane_of(mixed, 0) == lane_of(word, 0) ^ a and lane_of(mixed, 1) == lane_of(word, 1) ^ b
  claim lane_of(mixed, 2) == lane_of(word, 2) ^ c and lane_of(mixed, 3) == lane_of(word, 3) ^ d
}

proof fn equal_lanes(word: u64, kind: Kind) {
  spec different = word ^ packed(kind, kind, kind, kind)
  claim flags_of(different, 0) == flags_of(word, kind)

  prove (lane_of(different, 0) == 0) == (lane_of(word, 0) == kind) by bits
  prove (lane_of(different, 1) == 0) == (lane_of(word, 1) == kind) by bits
  prove (lane_of(different, 2) == 0) == (lane_of(word, 2) == kind) by bits
  prove (lane_of(different, 3) == 0) == (lane_of(word, 3) == kind) by bits
}

proof fn zero_lanes(word: u64) {
  claim (~(((word & low_bits) +% low_bits) | word) >> 15) & ones == flags_of(word, 0)
}

proof fn flags_gathered(a: Bool, b: Bool, c: Bool, d: Bool, e: Bool, f: Bool, g: Bool, h: Bool) {
  claim (flags(a, b, c, d) | flags(e, f, g, h) != 0) == (a or b or c or d or e or f or g or h)
  claim ((flags(a, b, c, d) | (flags(e, f, g, h) <<% 4)) *% gathering) >> 56
    == u64(a)
      | (u64(b) << 1)
      | (u64(c) << 2)
      | (u64(d) << 3)
      | (u64(e) << 4)
      | (u64(f) << 5)
      | (u64(g) << 6)
      | (u64(h) << 7)
}

proof fn Neighbors.gathering_flags(self, kind: Kind) {
  spec low = flags_of(@low, kind)
  spec high = flags_of(@high, kind)
  claim every own: Kind { (low | high != 0) == sees(@pattern(own), kind) }

  claim every own: Kind {
    ((low | (high <<% 4)) *% gathering) >> 56 == mask_for(@pattern(own), kind)
  }

  flags_gathered(
    lane_of(@low, 0) == kind,
    lane_of(@low, 1) == kind,
    lane_of(@low, 2) == kind,
    lane_of(@low, 3) == kind,
    lane_of(@high, 0) == kind,
    lane_of(@high, 1) == kind,
    lane_of(@high, 2) == kind,
    lane_of(@high, 3) == kind,
  )
}

proof fn flags_times(a: Bool, b: Bool, c: Bool, d: Bool, n: u16) {
  claim flags(a, b, c, d) *% u64(n) == packed(
    if a { n } else { 0 },
    if b { n } else { 0 },
    if c { n } else { 0 },
    if d { n } else { 0 },
  )
}

spec fn change_of(word: u64, lane: Int, from: Kind, to: Kind) -> u16 {
  require 0 <= lane < 4

  if lane_of(word, lane) == from { from ^ to } else { 0 }
}
