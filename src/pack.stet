// Opens a pack. A game does this once, and then unpacks any level from it (see unpack.stet).

must not panic

import crc
import cursor
import leb128
import cursor/low_bits { Reader }
import ./codes { Order, read_index, read_number }
import ./damaged { Damaged }
import ./format
import ./level { Side, Tile }
import ./paint_tables { PaintTables }
import ./pattern { outside }
import ./rule_table { RuleTable, read_rule_table }
import ./run_table { RunTable }
import ./variants { Variants, read_variants }

// A level's line in the directory. `start` and `end` count bits of the body.
pub data Entry { number: Size, name: Text, width: Side, height: Side, start: Size, end: Size }

// The body is borrowed from the packed bytes, which may stay wherever the game keeps them.
pub type Pack {
  pub readonly palette: List<Tile>,
  pub readonly kind_order: Order,
  pub readonly rules: RuleTable,
  pub readonly runs: RunTable,
  pub readonly paint_tables: PaintTables,
  pub readonly levels: List<Entry>,
  pub readonly body: [u8],
  pub readonly variants: Variants,
} where palette.size <= outside and rules.by_shape.size <= outside
  claim @runs.is_for(@rules.by_shape.size, @kind_order)
  claim @paint_tables.is_for(@rules)

pub fn Pack.open(packed: [u8]) -> Pack fails Damaged {
  var sections = cursor.new(checked_contents(packed))
  front = sections.length_prefixed() catch _ { fail :malformed }

  var reader = low_bits.reader(front)
  palette = read_palette(edit reader)
  kind_count = read_number(edit reader)
  if kind_count > palette.size { fail :malformed }
  kind_order = Order.of(read_number(edit reader)) else fail :malformed
  rules = read_rule_table(edit reader, u16(kind_count), palette)
  levels = read_directory(edit reader)
  if reader.remaining() >= 8 { fail :malformed }

  body_size = (levels.last()?.end else 0).ceil_div(8)
  body = sections.rest.slice(0, body_size) else fail :malformed
  after_body = sections.rest[body_size..]
  has_sets = packed.starts_with(format.magic_with_sets)
  if not has_sets and not after_body.is_empty() { fail :malformed }
  variants = if has_sets {
    read_variants(after_body, levels.map(entry => entry.width * entry.height))
  } else {
    Variants {}
  }

  paint_tables = PaintTables(rules)
  runs = RunTable(u16(kind_count), kind_order)
  Pack { palette, kind_order, paint_tables, rules, runs, levels, body, variants }
}

// Returns what's between the magic number and the checksum.
fn checked_contents(packed: [u8]) -> [u8] fails Damaged {
  if not format.has_magic(packed) { fail :not_a_pack }
  end = packed.size - 4
  if end < format.magic.size or packed.load_le32(end) != crc.crc32(0, packed[..end]) {
    fail :bad_checksum
  }

  packed[format.magic.size..end]
}

fn read_palette(edit reader: Reader) -> List<Tile> fails Damaged {
  claim if succeeds { result.size <= outside }

  count = read_number(edit reader)
  if count > outside { fail :malformed }

  var palette = List<Tile>()
  for _ in 0..count {
    code = read_number(edit reader)
    tile = if palette.last() is some(last) {
      Int(last) + 1 + code
    } else {
      leb128.from_zigzag(u64(code))
    }

    palette.push(i32.of(tile) else fail :malformed)
  }

  palette
}

fn read_directory(edit reader: Reader) -> List<Entry> fails Damaged {
  var levels = List<Entry>(), start: Size = 0
  for _ in 0..read_number(edit reader) {
    name = read_name(edit reader)
    width = read_side(edit reader)
    height = read_side(edit reader)
    end = Size.of(start + read_number(edit reader, format.level_bits_order)) else fail :malformed
    levels.push(Entry { number: levels.size, name, width, height, start, end })
    start = end
  }

  levels
}

fn read_name(edit reader: Reader) -> Text fails Damaged {
  var bytes = List<u8>()
  for _ in 0..read_number(edit reader, format.name_order) {
    bytes.push(u8(read_index(edit reader, 256)))
  }

  bytes.into_text() else fail :malformed
}

fn read_side(edit reader: Reader) -> Side fails Damaged {
  Side.of(read_number(edit reader, format.side_order) + 1) else fail :malformed
}
