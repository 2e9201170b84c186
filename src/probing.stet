// Words for the claims about hash tables. In each of them, a slot is empty if it's 0, and a lookup
// goes on from its home to the next slot until it meets an empty one.

// Whether a lookup passes this slot on its way from its home to `end`.
pub spec fn is_passed(slot: Int, home: Int, end: Int) -> Bool {
  if home <= end { home <= slot < end } else { slot >= home or slot < end }
}

// Whether a lookup gets from its home to `end`.
pub spec fn reaches(slots: [u32], home: Int, end: Int) -> Bool {
  0 <= end < slots.size and every slot, entry in slots {
    if is_passed(slot, home, end) { entry != 0 }
  }
}

// Whether a lookup from this home gets to an entry.
pub spec fn finds(slots: [u32], home: Int, entry: Int) -> Bool {
  opaque

  entry != 0 and any end in 0..slots.size { slots[end] == entry and reaches(slots, home, end) }
}

// A lookup that has met an empty slot has passed every entry that it could find.
pub proof fn all_are_passed(slots: [u32], home: Int, end: Int) {
  require 0 <= home < slots.size, 0 <= end < slots.size, slots[end] == 0
  claim every entry: u32 {
    if finds(slots, home, entry) {
      any slot in 0..slots.size { slots[slot] == entry and is_passed(slot, home, end) }
    }
  }
}

// Filling the empty slot that a lookup has met loses no other entry.
pub proof fn entering(slots: [u32], home: Int, end: Int, entry: u32) {
  spec filled = slots.with_item_at(end, entry)

  require reaches(slots, home, end), slots[end] == 0, entry != 0

  claim finds(filled, home, entry)
  claim every other_home: Int {
    every other: Int {
      if finds(slots, other_home, other) { finds(filled, other_home, other) }
    }
  }
}
