import ./tile_sets { TileSet }

fn row_of(first: Int, count: Int) -> Text { List.filled_by(count, at => "{first + at}").join(",") }

fn pairs(count: Int) -> Text {
  List.filled_by(count, at => "random {row_of(2 * at, 2)}\n").join("")
}

test "sets keep their order, and their tiles as listed" {
  sets = parse("random 48, 46,47 ,45\r\n\r\nrepeat  2x2 147,146,146,147\r\nrandom 900,-1\r\n")
  expect sets.all == [
    TileSet { tiles: [48, 46, 47, 45] },
    TileSet { tiles: [147, 146, 146, 147], texture: Texture { width: 2, height: 2 } },
    TileSet { tiles: [900, -1] },
  ]
  expect format(sets) == "random 48,46,47,45\nrepeat 2x2 147,146,146,147\nrandom 900,-1\n"
}

test "tiles are spelled as in levels" {
  text = "\u{feff} \t\n  repeat\t1x3  +1,\t-2147483648 , 2147483647, "
  expect format(parse(text)) == "repeat 1x3 1,-2147483648,2147483647\n"
}

test "a file may have no sets" {
  expect parse(each("", "\n", " \r\n\r\n", "\u{feff}")).all.is_empty()
}

test "the largest sets are accepted, and the most" {
  text = each("random {row_of(0, 64)}\n", "repeat 64x1 {row_of(0, 64)}\n", pairs(256))
  expect format(parse(text)) == text
  expect parse(pairs(257)) fails BadLine { number: 257, problem: :bad_set(:too_many_sets) }
}

test "the first wrong line is named" {
  cases: List<(Text, Problem)> = [
    ("Random 1,2", :unknown_word),
    ("random1,2", :unknown_word),
    ("1,2", :unknown_word),
    ("# grass", :unknown_word),
    ("repeat 1,2", :bad_sides),
    ("repeat 2x 1,2", :bad_sides),
    ("repeat 2X1 1,2", :bad_sides),
    ("repeat 2x1x1 1,2", :bad_sides),
    ("repeat 0x2 1,2", :bad_sides),
    ("repeat -2x-1 1,2", :bad_sides),
    ("repeat 9223372036854775809x2 1,2", :bad_sides),
    ("random", :bad_tile),
    ("repeat 2x1", :bad_tile),
    ("random 1 2", :bad_tile),
    ("random 1,,2", :bad_tile),
    ("random 2x1 1,2", :bad_tile),
    ("random 1,2147483648", :bad_tile),
    ("random 1,2\rrandom 3,4", :bad_tile),
    ("random 1", :bad_set(:too_few_tiles)),
    ("repeat 2x1 1,1", :bad_set(:too_few_tiles)),
    ("random {row_of(10, 65)}", :bad_set(:too_many_tiles)),
    ("repeat 13x5 {row_of(10, 65)}", :bad_set(:too_many_tiles)),
    ("repeat 2x2 1,2,3", :bad_set(:wrong_count(3, 4))),
    ("repeat 2x1 1,2,3", :bad_set(:wrong_count(3, 2))),
    ("random 1,2,1", :bad_set(:listed_twice(1))),
    ("random 1,9", :bad_set(:in_two_sets(9))),
    ("repeat 2x1 8,3", :bad_set(:in_two_sets(8))),
  ]
  for (line, problem) in cases {
    _ = parse("random 8,9\n\n{line}\nwrong too\n") catch bad {
      expect bad == BadLine { number: 3, problem }
      continue
    }

    panic("{line} was accepted")
  }
}

const pieces = [",2", ",1", ",-3", " ", ",", "\r", "\n", "x", "\nrandom 4,5", "\nrepeat 1x2 6,7"]

test "any text is refused, or gives sets that read back the same" (choices: List<u8>) {
  start = each("random 1", "repeat 3x1 1")
  sets = parse(start + choices.map(n => pieces[n % pieces.size]).join("")) catch _ { return }
  expect parse(format(sets)).all == sets.all
}
