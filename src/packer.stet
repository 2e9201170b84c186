// Packs and unpacks whole levels, for callers that don't mind allocating.
import ./level { Level }
import ./pack { Entry, Pack }
import ./search { search }
import ./survey { Survey }
import ./unpack { spare_size, unpack }

pub fn pack_levels(levels: [Level]) -> List<u8> {
  claim if succeeds { comes_back(result, levels) }

  survey = Survey.of(levels)
  packed = search(survey).packed
  if not comes_back(packed, levels) { panic("the pack doesn't give back its levels") }
  packed
}

pub data Unpacked { level: Level, exceptions: Int }

pub fn unpack_level(pack: Pack, entry: Entry) -> Unpacked {
  var tiles = List.filled(entry.width * entry.height, i32(0))
  var spare = List.filled(spare_size(entry.width), u16(0))
  exceptions = unpack(pack, entry, edit tiles, edit spare)
  level = Level { name: entry.name, width: entry.width, height: entry.height, tiles }
  Unpacked { level, exceptions }
}

fn comes_back(packed: [u8], levels: [Level]) -> Bool {
  pack = Pack.open(packed) catch _ { return false }
  if pack.levels.size != levels.size { return false }
  for at, entry in pack.levels {
    unpacked = unpack_level(pack, entry) catch _ { return false }
    if unpacked.level != levels[at] { return false }
  }

  true
}

test "the last check notices any difference" {
  level = Level { name: "a", width: 2, height: 1, tiles: [4, 5] }
  packed = pack_levels([level])
  expect not comes_back(packed, [])
  expect not comes_back(packed, [level, level])
  expect not comes_back(packed[1..], [level])
  expect not comes_back(packed, [Level { ..level, name: "b" }])
  expect not comes_back(packed, [Level { ..level, tiles: [4, 6] }])
  expect not comes_back(packed, [Level { ..level, width: 1, height: 2 }])
}
