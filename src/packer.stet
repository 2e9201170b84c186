// Packs and unpacks whole levels, for callers that don't mind allocating.
import parallel
import ./encode_variants { add_variants, has_front_and_body }
import ./level { Level }
import ./meaning { exceptions_of, is_valid, tiles_of }
import ./pack { Entry, Pack }
import ./recount { has_commonest_rules, passes_recount }
import ./search { search }
import ./survey { Survey }
import ./tile_sets { TileSets }
import ./unpack { spare_size, unpack }

pub fn pack_levels(levels: [Level], sets: TileSets = TileSets()) -> List<u8> {
  claim if succeeds { comes_back(result, levels) }
  claim if succeeds {
    Pack.open(result) returns pack and holds_levels(pack, levels)
  }

  claim if succeeds {
    Pack.open(result) returns pack and has_commonest_rules(pack, sets.plain_levels(levels))
  }

  // The terrain, the rules and the exceptions depend on nothing but the plain levels.
  claim if succeeds {
    Survey.of(sets.plain_levels(levels)) returns survey
      and has_front_and_body(result, search(survey).packed)
  }

  claim if succeeds and sets.all.is_empty() {
    Survey.of(levels) returns survey and result == search(survey).packed
  }

  if sets.all.is_empty() { return pack_over(levels, levels, sets) }
  pack_over(sets.plain_levels(levels), levels, sets)
}

// The search sees only the plain levels. The variants add the same bytes whatever it finds.
fn pack_over(plain: [Level], levels: [Level], sets: TileSets) -> List<u8> {
  claim if succeeds { comes_back(result, levels) }
  claim if succeeds {
    Pack.open(result) returns pack
      and holds_levels(pack, levels)
      and has_commonest_rules(pack, plain)
  }

  claim if succeeds {
    Survey.of(plain) returns survey
      and has_front_and_body(result, search(survey).packed)
      and if sets.all.is_empty() { result == search(survey).packed }
  }

  survey = Survey.of(plain)
  var packed = search(survey).packed
  if not sets.all.is_empty() { packed = add_variants(packed, sets, levels) }
  (is_whole, are_rules_right) = parallel.both_complete(
    () => comes_back(packed, levels),
    () => has_right_rules(packed, plain, survey),
  )
  if not is_whole { panic("the pack doesn't give back its levels") }
  if not are_rules_right { panic("the pack's rules don't pass a recount") }
  packed
}

// Whether the format makes these the pack's levels, so that `unpack` gives them in any array.
spec fn holds_levels(pack: Pack, levels: [Level]) -> Bool {
  pack.levels.size == levels.size and every at, entry in pack.levels {
    level = levels[at]
    entry.name == level.name
      and entry.width == level.width
      and entry.height == level.height
      and is_valid(pack, entry)
      and tiles_of(pack, entry) == level.tiles
  }
}

pub data Unpacked { level: Level, exceptions: Int }

pub fn unpack_level(pack: Pack, entry: Entry) -> Unpacked {
  claim succeeds == is_valid(pack, entry)
  claim if succeeds { result.level.tiles == tiles_of(pack, entry) }
  claim if succeeds { result.exceptions == exceptions_of(pack, entry).count }

  var tiles = List.filled(entry.width * entry.height, i32(0))
  var spare = List.filled(spare_size(entry.width), u16(0))
  exceptions = unpack(pack, entry, edit tiles, edit spare)
  level = Level { name: entry.name, width: entry.width, height: entry.height, tiles }
  Unpacked { level, exceptions }
}

fn comes_back(packed: [u8], levels: [Level]) -> Bool {
  claim if result {
    Pack.open(packed) returns pack and holds_levels(pack, levels)
  }

  pack = Pack.open(packed) catch _ { return false }
  if pack.levels.size != levels.size { return false }
  for at, entry in pack.levels {
    unpacked = unpack_level(pack, entry) catch _ { return false }
    if unpacked.level != levels[at] { return false }
  }

  true
}

fn has_right_rules(packed: [u8], levels: [Level], survey: Survey) -> Bool {
  proved require survey.is_of(levels)
  claim if result {
    Pack.open(packed) returns pack and has_commonest_rules(pack, levels)
  }

  pack = Pack.open(packed) catch _ { return false }
  passes_recount(pack, levels, survey)
}

test "the last check notices any difference" {
  level = Level { name: "a", width: 2, height: 1, tiles: [4, 5] }
  packed = pack_levels([level])
  expect not comes_back(packed, [])
  expect not comes_back(packed, [level, level])
  expect not comes_back(packed[1..], [level])
  expect not comes_back(packed, [Level { ..level, name: "b" }])
  expect not comes_back(packed, [Level { ..level, tiles: [4, 6] }])
  expect not comes_back(packed, [Level { ..level, width: 1, height: 2 }])
}
