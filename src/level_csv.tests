test "a level is read row by row" {
  expect parse("a", "1,2,3\n-1,0,7\n")
    == Level { name: "a", width: 3, height: 2, tiles: [1, 2, 3, -1, 0, 7] }
}

test "other editors' spellings give the same level" {
  text =
    each("1,2\n3,4", "1,2\r\n3,4\r\n", "1,2,\n3,4\n\n", " 1, 2\n 3, 4 \n", "\u{feff}1,2\n3,4\n")
  expect format(parse("a", text)) == "1,2\n3,4\n"
}

test "a mistake is reported with its place" {
  expect parse("a", each("", " \n\n")) fails :empty
  expect parse("a", "1,2\n3\n") fails :uneven(2, 1, 2)
  expect parse("a", "1,2\n3,4,5\n") fails :uneven(2, 3, 2)
  expect parse("a", "1,2\n\n3,4\n") fails :bad_tile(2, 1)
  expect parse("a", "1,,2\n") fails :bad_tile(1, 2)
  expect parse("a", "1,2\n3,x\n") fails :bad_tile(2, 2)
  expect parse("a", "2147483647,2147483648") fails :bad_tile(1, 2)
  expect parse("a", "-2147483648,-2147483649") fails :bad_tile(1, 2)
}

test "a level that's written reads back the same" (first: [Tile; 3], rest: List<[Tile; 3]>) {
  tiles = first.list() + rest.flat_map(row => row.list())
  level = Level { name: "a", width: 3, height: 1 + rest.size, tiles }
  expect parse("a", format(level)) == level
}

type Piece = Int where 0 <= it < 14

test "the quick reader of a row agrees with the full one, or leaves it" (pieces: List<Piece>) {
  spellings = ["0", "9", "42", "1234567", ",", ",", "7,", "305,", " ", "-", "+", "/", ":", "é"]
  line = pieces.map(piece => spellings[piece]).join("")
  var quick: List<Tile> = [5], full: List<Tile> = [5]
  if parse_simple_row(line, edit quick) is some(count) {
    expect parse_row(line, 1, edit full) == count
  }

  expect quick == full
}

test "the quick reader takes rows of numbers up to seven digits long" {
  var tiles = List<Tile>()
  expect parse_simple_row("0,12,345,6789,10000,007,9999999,1", edit tiles) == 8
  expect parse_simple_row(each("", "1,", "12345678", "1,-2", "1,2 "), edit tiles) is none
  expect tiles == [0, 12, 345, 6789, 10000, 7, 9999999, 1]
}

test "rows that end with a comma and a lone CR aren't read as one row" {
  expect parse("a", "1,2,\r3,4,\r5,6\r") fails :bad_tile(1, 3)
}

table LineEnd | text: Str | is_promised: Bool {
  lf          | "\n"      | true
  cr_lf       | "\r\n"    | true
  cr          | "\r"      | false
  cr_cr_lf    | "\r\r\n"  | false
  lf_cr       | "\n\r"    | false
  page        | "\u{c}"   | false
  tab_down    | "\u{b}"   | false
}

data SpelledRow { tiles: [Tile; 2], is_spaced: Bool, has_last_comma: Bool, end: LineEnd }

fn SpelledRow.spell(self) -> Text {
  space = if @is_spaced { " \t" } else { "" }
  @tiles.map(tile => "{space}{tile}{space}").join(",")
    + (if @has_last_comma { "," } else { "" })
    + @end.text
}

test "however a level is spelled, it's refused or read as it was meant" (
  first: SpelledRow,
  rest: List<SpelledRow>,
) {
  rows = [first] + rest
  level = parse("a", rows.map(row => row.spell()).join("")) catch _ {
    expect rows.any(row => not row.end.is_promised)
    return
  }

  expect level == Level {
    name: "a",
    width: 2,
    height: rows.size,
    tiles: rows.flat_map(row => row.tiles.list()),
  }
}
