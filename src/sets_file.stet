// Reads and writes sets of variants as text, with a line for each.
import ./level { Tile }
import ./level_csv { BadLevel, byte_order_mark, format_row, padding, parse_row }
import ./tile_sets { BadSet, Texture, TextureSide, TileSets, max_listed }

pub type BadLine { number: Int, problem: Problem }

pub type Problem = unknown_word | bad_sides | bad_tile | bad_set(BadSet)

pub BadLine is Shown {
  fn text(self) -> LogLine {
    problem: LogLine = match @problem {
      :unknown_word => "expected random or repeat, and then a space"
      :bad_sides => "expected a size such as 2x2, of 2 to {max_listed} tiles"
      :bad_tile => "expected signed 32-bit numbers, with commas between them"
      :bad_set(bad) => "{bad}"
    }

    "line {@number}: {problem}"
  }
}

pub fn parse(text: [u8]) -> TileSets fails BadLine {
  var sets = TileSets()
  for index, line in (text.strip_prefix(byte_order_mark) else text).lines() {
    if line.trim().is_empty() { continue }
    add_line(edit sets, line) catch problem { fail BadLine { number: index + 1, problem } }
  }

  sets
}

fn add_line(edit sets: TileSets, line: [u8]) fails Problem {
  (word, rest) = cut_word(line)
  if word == "random".bytes { return add_set(edit sets, rest, none) }
  if word != "repeat".bytes { fail :unknown_word }
  (sides, row) = cut_word(rest)
  texture = parse_texture(sides) else fail :bad_sides
  add_set(edit sets, row, texture)
}

fn add_set(edit sets: TileSets, row: [u8], texture: Texture?) fails Problem {
  var tiles = List<Tile>()
  _ = parse_row(row, 0, edit tiles) catch _ { fail :bad_tile }
  sets.add(tiles, texture) catch bad { fail :bad_set(bad) }
}

// Returns the first word, and what follows it.
fn cut_word(text: [u8]) -> ([u8], [u8]) {
  rest = text.trim_chars(padding)
  end = rest.find_in(padding) else rest.size
  (rest[..end], rest[end..])
}

fn parse_texture(word: [u8]) -> Texture? {
  (width, height) = word.cut('x')
  Texture { width: try parse_side(width), height: try parse_side(try height) }
}

fn parse_side(digits: [u8]) -> TextureSide? { TextureSide.of(try digits.parse_digits(10)) }

pub fn format(sets: TileSets) -> Text {
  var text = ""
  for set in sets.all {
    if set.texture is some(sides) {
      text.add("repeat {sides.width}x{sides.height} ")
    } else {
      text.add("random ")
    }

    format_row(set.tiles, edit text)
  }

  text
}
