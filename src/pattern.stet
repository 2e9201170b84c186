// The 3 by 3 block around a cell, and the coarser *shape* by which most tile sets choose an edge.

pub type Kind = u16

// Stands for a neighbor that's beyond the level's border.
pub const outside: u16 = 0xffff

// Nine kinds, in reading order.
pub type Pattern = [Kind; 9]
pub const center = 4
pub const west = 3
pub const east = 5
pub const south = 7
pub const neighbors = [0, 1, 2, 3, 5, 6, 7, 8]

// A shape says which neighbors continue the cell's terrain. A corner only counts if both of the
// sides next to it do too, which leaves 47 of the 256 masks.
pub const shape_count = 47
pub type Shape = u8 where it < shape_count

// Most games draw a terrain as if it ran on past the border. Exact rules cover those that don't.
pub inline fn continues(neighbor: Kind, kind: Kind) -> Bool {
  (neighbor == kind) | (neighbor == outside)
}

// Has a bit for each neighbor that continues the cell's terrain, lowest first in reading order.
pub inline fn mask_of(pattern: Pattern) -> u8 {
  var mask = u8(0)
  for bit in 0..8 {
    mask |= if continues(pattern[neighbors[bit]], pattern[center]) { u8(1) << bit } else { 0 }
  }

  mask
}

pub inline fn shape_of(pattern: Pattern) -> Shape { shape_by_mask[mask_of(pattern)] }

// Whether a neighbor has this kind.
pub spec fn sees(p: Pattern, kind: Kind) -> Bool {
  opaque

  p[0] == kind
    or p[1] == kind
    or p[2] == kind
    or p[3] == kind
    or p[5] == kind
    or p[6] == kind
    or p[7] == kind
    or p[8] == kind
}

// Has a bit for each neighbor of this kind.
pub spec fn mask_for(p: Pattern, kind: Kind) -> u8 {
  u8(p[0] == kind)
    | (u8(p[1] == kind) << 1)
    | (u8(p[2] == kind) << 2)
    | (u8(p[3] == kind) << 3)
    | (u8(p[5] == kind) << 4)
    | (u8(p[6] == kind) << 5)
    | (u8(p[7] == kind) << 6)
    | (u8(p[8] == kind) << 7)
}

// A pattern once one kind has joined another.
pub spec fn joined_pattern(pattern: Pattern, from: Kind, into: Kind) -> Pattern {
  opaque

  claim result[center] == if pattern[center] == from { into } else { pattern[center] }
  claim from == into
      or (result == pattern) == (pattern[center] != from and not sees(pattern, from)) by {
    unfold sees(pattern, from)
  }

  claim every kind: Kind {
    sees(result, kind)
      == if kind == into {
        sees(pattern, from) or sees(pattern, into)
      } else {
        kind != from and sees(pattern, kind)
      }
  } by {
    unfold sees(result, kind)
    unfold sees(pattern, kind)
    unfold sees(pattern, from)
  }

  var joined = pattern
  for place in 0..9 {
    joined[place] = if pattern[place] == from { into } else { pattern[place] }
  }

  joined
}

// The shapes are numbered in the order of their masks.
pub const shape_by_mask: [Shape; 256] = number_shapes() else panic("there are only 47 shapes")

// So more neighbors of its own terrain never give a cell an earlier shape.
pub proof fn shapes_rise(mask: u8, more: u8) {
  claim shape_by_mask[mask | more] >= shape_by_mask[mask]
}

fn number_shapes() -> [Shape; 256]? {
  masks = List.filled_by(256, mask => without_loose_corners(u8(mask)))
  distinct = Set.of(masks).keys().sorted()
  var shapes: [Shape; 256] = [0; 256]
  for mask, kept in masks {
    shapes[mask] = try Shape.of(try u8.of(try distinct.find(kept)))
  }

  shapes
}

// Each corner's bit, and the bits of the two sides next to it.
const corners: [(u8, u8); 4] = [
  (0b0000_0001, 0b0000_1010),
  (0b0000_0100, 0b0001_0010),
  (0b0010_0000, 0b0100_1000),
  (0b1000_0000, 0b0101_0000),
]

fn without_loose_corners(mask: u8) -> u8 {
  var kept = mask
  for (corner, sides) in corners {
    if mask & sides != sides { kept &= ~corner }
  }

  kept
}
