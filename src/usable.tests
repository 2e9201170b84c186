import ./samples { Label, flat_pack }

test "one cell too many is refused, though a game can still open the pack" {
  packed = flat_pack([Label { name: "a" }, Label { name: "b", width: 8065, height: 8321 }])
  expect open_usable(packed) fails Unusable.too_many_cells("b", 8065, 8321)
  expect Pack.open(packed).levels.size == 2
}

// To unpack them would take 256 GB, or minutes.
test "a thousand of the largest levels are checked without being unpacked" {
  labels = List.filled_by(1000, number => Label { name: "{number}", width: 8192, height: 8192 })
  expect open_usable(flat_pack(labels)).levels.size == 1000
}
