// The kinds of a cell's eight neighbors, packed four to a word so that they're compared together.
import ./pattern { Kind, Pattern, center, neighbors }

// In reading order, from the lowest 16 bits of `low`.
pub data Neighbors { low: u64, high: u64 }

const ones: u64 = 0x0001_0001_0001_0001
const low_bits: u64 = 0x7fff_7fff_7fff_7fff

pub inline fn Neighbors.of(pattern: Pattern) -> Neighbors {
  var low = u64(0), high = u64(0)
  for lane in 0..4 {
    low |= u64(pattern[neighbors[lane]]) << (16 * lane)
    high |= u64(pattern[neighbors[4 + lane]]) << (16 * lane)
  }

  Neighbors { low, high }
}

pub inline fn Neighbors.all(kind: Kind) -> Neighbors {
  Neighbors { low: u64(kind) * ones, high: u64(kind) * ones }
}

pub fn Neighbors.around(self, kind: Kind) -> Pattern {
  var pattern = [kind; 9]
  for lane in 0..4 {
    pattern[neighbors[lane]] = u16.wrap(@low >> (16 * lane))
    pattern[neighbors[4 + lane]] = u16.wrap(@high >> (16 * lane))
  }

  pattern
}

pub inline fn Neighbors.west(self) -> Kind { u16(@low >> 48) }

// Has a 1 in each lane that holds the kind.
inline fn lanes_with(word: u64, kind: Kind) -> u64 {
  different = word ^ (u64(kind) * ones)
  (~(((different & low_bits) +% low_bits) | different) >> 15) & ones
}

// Has a bit for each neighbor of this kind, lowest first.
pub inline fn Neighbors.mask_of(self, kind: Kind) -> u8 {
  // The product moves each lane's bits 0 and 4 to their places in the top byte.
  lanes = lanes_with(@low, kind) | (lanes_with(@high, kind) <<% 4)
  u8((lanes *% 0x0100_0200_0400_0800) >> 56)
}

pub inline fn Neighbors.has(self, kind: Kind) -> Bool {
  lanes_with(@low, kind) | lanes_with(@high, kind) != 0
}

pub inline fn Neighbors.replacing(self, from: Kind, to: Kind) -> Neighbors {
  Neighbors {
    low: @low ^ (lanes_with(@low, from) *% u64(from ^ to)),
    high: @high ^ (lanes_with(@high, from) *% u64(from ^ to)),
  }
}

type Choice = Int where 0 <= it < 6

test "packed neighbors behave like a pattern" (choices: [Choice; 9], from: Choice, to: Choice) {
  kinds = [u16(0), 1, 0x7fff, 0x8000, 0xfffe, 0xffff]
  var pattern = [u16(0); 9], replaced = [u16(0); 9], mask = u8(0)
  for place, choice in choices {
    pattern[place] = kinds[choice]
    replaced[place] = kinds[if choice == from and place != center { to } else { choice }]
  }

  for bit, place in neighbors {
    if choices[place] == from { mask |= u8(1) << bit }
  }

  packed = Neighbors.of(pattern)
  expect packed.around(pattern[center]) == pattern and packed.west() == pattern[3]
  expect packed.mask_of(kinds[from]) == mask and packed.has(kinds[from]) == (mask != 0)
  expect packed.replacing(kinds[from], kinds[to]) == Neighbors.of(replaced)
}
