import ./encode { encode }
import ./samples { Doodle, DoodleTile, grouping_of, levels_of, pack_of, unpack_all, with_checksum }
import ./grouping { Grouping }
import ./level { Level }
import ./survey { Survey, max_tiles }

test "every level comes back, however its tiles are grouped" (
  doodles: List<Doodle>,
  choices: [DoodleTile; 6],
) {
  levels = levels_of(doodles)
  survey = Survey.of(levels)
  expect unpack_all(encode(survey, grouping_of(choices, survey.palette.size))) == levels
}

// Three tiles in two kinds, and one level of 7 by 1 that takes 20 bits.
const front = "00100 1 1 1  011 1  00 1 1  10 010 0000 1 01100 01 1  010 1100 10000110 101100 100000 1001010000000"

test "a level that breaks the format is refused" {
  expect unpack_all(pack_of(front, "1 100 010 01100 010 111 01"))[0].tiles == [0, 2, 1, 2, 1, 1, 1]
  body = each(
    "1 100 011 01100 010 111 01",       // a third kind
    "1 100 010 01010 010 111 01",       // a run that goes past the end
    "1 100 010 01100 010 111 11",       // a fourth tile
    "1 100 010 01100 010 01110 01",     // an exception past the end
    "1 100 010 01100 1 0000000",        // fewer bits than the directory says
    "1 100 010 01100 011 10 01 10 01",  // more of them
  )
  packed = pack_of(front, body)
  expect unpack_all(packed) fails Damaged.malformed
  pack = Pack.open(packed)
  expect check_level(pack, pack.levels[0]) fails Damaged.malformed
}

test "the most tiles and kinds that a pack can name come back" {
  set_time_limit(120s)
  tiles = List.filled_by(max_tiles, at => i32(at * 65536 - (1 << 31)))
  levels = [Level { name: "a", width: 255, height: 257, tiles }]
  expect unpack_all(encode(Survey.of(levels), Grouping.apart(max_tiles))) == levels
}
