// Reads and writes a level as text: a line for each row, with commas between its tile numbers.
import ./level { Level, Side, Tile, max_side }

pub type BadLevel =
  | empty
  | too_large
  | bad_tile(line: Int, column: Int)
  | uneven(line: Int, found: Int, expected: Int)

pub BadLevel is Shown {
  fn text(self) -> LogLine {
    match self {
      :empty => "there are no tiles"
      :too_large => "a level can't be more than {max_side} tiles wide or high"
      :bad_tile(line, column) => "line {line}, tile {column}: expected a signed 32-bit number"
      :uneven(line, found, expected) => "line {line}: expected {expected} tiles, but found {found}"
    }
  }
}

pub const byte_order_mark = "\u{feff}"

// What may stand beside a number. Any other white space, such as a lone CR, may have ended a row.
pub const padding = ascii_set(" \t")

pub fn parse(name: Str, text: [u8]) -> Level fails BadLevel {
  body = (text.strip_prefix(byte_order_mark) else text).trim_end()
  if body.is_empty() { fail :empty }

  var tiles = List<Tile>(), columns = 0
  lines = body.lines()
  for index, line in lines {
    found = parse_simple_row(line, edit tiles) else parse_row(line, index + 1, edit tiles)
    if index == 0 {
      columns = found
      tiles.reserve_exact(min(columns * (lines.size - 1), body.size / 2))
    }

    if found != columns { fail :uneven(index + 1, found, columns) }
  }

  width = Side.of(columns) else fail :too_large
  height = Side.of(lines.size) else fail :too_large
  Level { name, width, height, tiles }
}

// Adds the row's tiles, and returns how many there were. Some editors end a row with a comma.
pub fn parse_row(line: [u8], line_number: Int, edit tiles: List<Tile>) -> Int fails BadLevel {
  row = line.trim()
  var column = 0
  for field in (row.strip_suffix(",") else row).split(',') {
    column += 1
    number = field.trim_chars(padding).to_int() else fail :bad_tile(line_number, column)
    tiles.push(i32.of(number) else fail :bad_tile(line_number, column))
  }

  column
}

// Does what `parse_row` does, for a row of nothing but short numbers with commas between them.
// For any other, it adds no tiles and returns none.
fn parse_simple_row(line: [u8], edit tiles: List<Tile>) -> Int? {
  start = tiles.size
  var at = 0
  while at <= line.size {
    var word = u64(0)
    if at + 8 <= line.size {
      word = line.load_le64(at)
    } else {
      for place, byte in line[at..] { word |= u64(byte) << (8 * place) }
    }

    (number, digits) = leading_number(word)
    at += digits + 1
    if not 1 <= digits <= 7 or (at <= line.size and line[at - 1] != ',') {
      tiles.truncate(start)
      return none
    }

    tiles.push(i32(number))
  }

  tiles.size - start
}

spec fn byte_at(word: u64, place: Int) -> Int { Int((word >> (8 * (place & 7))) & 0xff) }

// How many of a word's bytes are digits, up to the first that isn't.
spec fn digits_in(word: u64) -> Int {
  var digits = 0
  for place in 0..8 {
    if digits == place and 0x30 <= byte_at(word, place) <= 0x39 { digits += 1 }
  }

  digits
}

// The number that a word's first digits spell.
spec fn number_in(word: u64, digits: Int) -> Int {
  var number = 0
  for place in 0..8 {
    if place < digits { number = 10 * number + byte_at(word, place) - 0x30 }
  }

  number
}

// Returns the number that eight bytes begin with, and how many digits it has, with no branch.
inline fn leading_number(word: u64) -> (u32, Int) {
  claim result.1 == digits_in(word) by bits
  claim if result.1 > 0 { result.0 == number_in(word, result.1) }

  // A byte gets its top bit unless it's a digit. One may carry into the next, but never back.
  values = word ^ 0x3030_3030_3030_3030
  digits =
    (((values +% 0x7676_7676_7676_7676) | values) & 0x8080_8080_8080_8080).trailing_zeros() / 8
  ones = values <<% ((64 - 8 * digits) & 63)

  // The shift leaves just the digits' values, after some leading zeros.
  prove every place in 0..8 { digits == 0 or byte_at(ones, place) <= 9 } by bits
  prove every place in 0..8 {
    digits == 0
      or byte_at(ones, place)
        == if place + digits < 8 { 0 } else { byte_at(word, place + digits - 8) - 0x30 }
  } by bits

  (join_digits(ones), digits)
}

spec fn are_digit_values(word: u64) -> Bool {
  every place in 0..8 { byte_at(word, place) <= 9 }
}

// The lowest byte has the first digit's value.
inline fn join_digits(ones: u64) -> u32 {
  claim if are_digit_values(ones) {
    result
      == 10_000_000 * byte_at(ones, 0)
        + 1_000_000 * byte_at(ones, 1)
        + 100_000 * byte_at(ones, 2)
        + 10_000 * byte_at(ones, 3)
        + 1000 * byte_at(ones, 4)
        + 100 * byte_at(ones, 5)
        + 10 * byte_at(ones, 6)
        + byte_at(ones, 7)
  }

  pairs = ((ones *% (1 + (10 << 8))) >> 8) & 0x00ff_00ff_00ff_00ff
  fours = ((pairs *% (1 + (100 << 16))) >> 16) & 0x0000_ffff_0000_ffff
  u32((fours *% (1 + (10_000 << 32))) >> 32)
}

pub fn format_row(row: [Tile], edit text: Text) {
  for x, tile in row {
    if x > 0 { text.push(',') }
    text.add_int(tile)
  }

  text.push('\n')
}

pub fn format(level: Level) -> Text {
  var text = ""
  for row in level.tiles.chunks(level.width) { format_row(row, edit text) }
  text
}
