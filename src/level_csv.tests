test "a level is read row by row" {
  expect parse("a", "1,2,3\n-1,0,7\n")
    == Level { name: "a", width: 3, height: 2, tiles: [1, 2, 3, -1, 0, 7] }
}

test "other editors' spellings give the same level" {
  text =
    each("1,2\n3,4", "1,2\r\n3,4\r\n", "1,2,\n3,4\n\n", " 1, 2\n 3, 4 \n", "\u{feff}1,2\n3,4\n")
  expect format(parse("a", text)) == "1,2\n3,4\n"
}

test "a mistake is reported with its place" {
  expect parse("a", each("", " \n\n")) fails :empty
  expect parse("a", "1,2\n3\n") fails :uneven(2, 1, 2)
  expect parse("a", "1,2\n3,4,5\n") fails :uneven(2, 3, 2)
  expect parse("a", "1,2\n\n3,4\n") fails :bad_tile(2, 1)
  expect parse("a", "1,,2\n") fails :bad_tile(1, 2)
  expect parse("a", "1,2\n3,x\n") fails :bad_tile(2, 2)
  expect parse("a", "2147483647,2147483648") fails :bad_tile(1, 2)
  expect parse("a", "-2147483648,-2147483649") fails :bad_tile(1, 2)
}

test "a level that's written reads back the same" (first: [Tile; 3], rest: List<[Tile; 3]>) {
  tiles = first.list() + rest.flat_map(row => row.list())
  level = Level { name: "a", width: 3, height: 1 + rest.size, tiles }
  expect parse("a", format(level)) == level
}
