// Lists where a pack's exceptions are.
import ./codes { data_of }
import ./exceptions { Progress }
import ./level { Tile }
import ./level_csv { byte_order_mark }
import ./meaning { exceptions_of, is_valid, nth_exception, ruled_tiles, tiles_of }
import ./pack { Entry, Pack }
import ./packer { unpack_level }
import ./unpack { paint_by_rules, spare_size }

const header = "level,x,y,tile,expected"

// `tile` is the cell's real tile, and `expected` is the plain one that the rules give it.
data Row { x: u32, y: u32, tile: Tile, expected: Tile }

// Whether it's the row of a level's exception with this number.
spec fn Row.is_nth(self, pack: Pack, entry: Entry, n: Int) -> Bool {
  cell = @y * entry.width + @x
  @x < entry.width
    and @y < entry.height
    and cell == nth_exception(pack, exceptions_of(pack, entry), n).cell
    and tiles_of(pack, entry).get(cell) == @tile
    and ruled_tiles(pack, entry).get(cell) is some(ruled)
    and pack.variants.sets.is_plain_of(@expected, ruled)
}

// Has a row for each exception that's stored. Comparing the level with what the rules paint would
// miss some, since one in a hand-made pack may name the very tile that its rule does.
fn rows_of(pack: Pack, entry: Entry) -> List<Row> {
  claim succeeds == is_valid(pack, entry)
  claim if succeeds { result.size == unpack_level(pack, entry).exceptions }
  claim if succeeds {
    every n, row in result { row.is_nth(pack, entry, n) }
  }

  level = unpack_level(pack, entry).level
  var ruled = List.filled(entry.width * entry.height, i32(0))
  var spare = List.filled(spare_size(entry.width), u16(0))
  var reader = paint_by_rules(pack, entry, edit ruled, edit spare)
  spec list = exceptions_of(pack, entry)
  var progress = Progress.start(pack, edit reader, ruled.size), rows = List<Row>()
  rows.reserve(progress.left)
  while progress.left > 0 {
    invariant rows.size == list.count - progress.left

    (cell, _) = progress.read_next(pack, proof_only(list), edit reader)
    rows.push(Row {
      x: u32(cell % entry.width),
      y: u32(cell / entry.width),
      tile: level.tiles[cell],
      expected: pack.variants.sets.plain_tile(ruled[cell]),
    })
  }

  rows
}

// Passes the list to `add` as CSV, a line at a time.
pub fn write_list<E>(pack: Pack, add: fn([u8]) fails E) {
  add("{header}\n")
  for entry in pack.levels {
    name = csv_field(entry.name)
    for row in rows_of(pack, entry) { add("{name},{row.x},{row.y},{row.tile},{row.expected}\n") }
  }
}

// Whether a file's first line is just the list's header, as we or a spreadsheet would save it.
pub spec fn is_list(contents: [u8]) -> Bool {
  any line in ["level,x,y,tile,expected", "\u{feff}level,x,y,tile,expected"] {
    contents == line.bytes
      or (line.bytes + "\n".bytes).is_prefix_of(contents)
      or (line.bytes + "\r\n".bytes).is_prefix_of(contents)
  }
}

// How much of a file it takes to tell.
pub const max_header_size = byte_order_mark.size + header.size + "\r\n".size

pub fn has_header(start: [u8]) -> Bool {
  claim result == is_list(start)

  rest = (start.strip_prefix(byte_order_mark) else start).strip_prefix(header) else return false
  rest.is_empty() or rest.starts_with("\n") or rest.starts_with("\r\n")
}

const needs_quotes = ascii_set(",\"\r\n")

// The csv library would also quote a name that begins with a byte-order mark.
fn csv_field(name: Str) -> Text {
  if name.find_in(needs_quotes) is none { return name }
  doubled = name.replace("\"", "\"\"")
  "\"{doubled}\""
}
