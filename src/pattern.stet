// The 3 by 3 block around a cell, and the coarser *shape* by which most tile sets choose an edge.

pub type Kind = u16

// Stands for a neighbor that's beyond the level's border.
pub const outside: u16 = 0xffff

// Nine kinds, in reading order.
pub type Pattern = [Kind; 9]
pub const center = 4
pub const west = 3
pub const east = 5
pub const south = 7
pub const neighbors = [0, 1, 2, 3, 5, 6, 7, 8]

// A shape says which neighbors continue the cell's terrain. A corner only counts if both of the
// sides next to it do too, which leaves 47 of the 256 masks.
pub const shape_count = 47
pub type Shape = u8 where it < shape_count

// Most games draw a terrain as if it ran on past the border. Exact rules cover those that don't.
pub inline fn continues(neighbor: Kind, kind: Kind) -> Bool {
  (neighbor == kind) | (neighbor == outside)
}

// Has a bit for each neighbor that continues the cell's terrain, lowest first in reading order.
pub inline fn mask_of(pattern: Pattern) -> u8 {
  var mask = u8(0)
  for bit in 0..8 {
    mask |= if continues(pattern[neighbors[bit]], pattern[center]) { u8(1) << bit } else { 0 }
  }

  mask
}

pub inline fn shape_of(pattern: Pattern) -> Shape { shape_by_mask[mask_of(pattern)] }

// The shapes are numbered in the order of their masks.
pub const shape_by_mask: [Shape; 256] = number_shapes() else panic("there are only 47 shapes")

fn number_shapes() -> [Shape; 256]? {
  masks = List.filled_by(256, mask => without_loose_corners(u8(mask)))
  distinct = Set.of(masks).keys().sorted()
  var shapes: [Shape; 256] = [0; 256]
  for mask, kept in masks {
    shapes[mask] = try Shape.of(try u8.of(try distinct.find(kept)))
  }

  shapes
}

// Each corner's bit, and the bits of the two sides next to it.
const corners: [(u8, u8); 4] = [
  (0b0000_0001, 0b0000_1010),
  (0b0000_0100, 0b0001_0010),
  (0b0010_0000, 0b0100_1000),
  (0b1000_0000, 0b0101_0000),
]

fn without_loose_corners(mask: u8) -> u8 {
  var kept = mask
  for (corner, sides) in corners {
    if mask & sides != sides { kept &= ~corner }
  }

  kept
}
