// Shows what the packer found.
import unicode
import ./level { Level, Tile }
import ./pack { Entry, Pack }
import ./packer { unpack_level }
import ./terrain { Terrain, overrun }

const tiles_shown = 6

// Returns the level with each cell's kind in place of its tile.
pub fn terrain_of(pack: Pack, entry: Entry) -> Level {
  cells = entry.width * entry.height
  var terrain = Terrain.open(entry), kinds = List.filled(cells + overrun, u16(0))
  terrain.read_row(pack, edit kinds)
  _ = terrain.finish(pack)
  Level {
    name: entry.name,
    width: entry.width,
    height: entry.height,
    tiles: kinds[..cells].map(kind => i32(kind)),
  }
}

// Returns a table of the kinds, and one of the levels.
pub fn describe(pack: Pack) -> Text {
  var cells_by_kind = List.filled(pack.rules.by_shape.size, Map<Tile, Int>())
  var level_rows: List<List<Text>> = [["level", "size", "exceptions", "bytes"]]
  for entry in pack.levels {
    unpacked = unpack_level(pack, entry)
    for at, kind in terrain_of(pack, entry).tiles {
      cells_by_kind[kind].increment(unpacked.level.tiles[at])
    }

    variant_bits = pack.variants.picked.sum(picked => picked.in_level(entry.number).size)
    bytes = (entry.end - entry.start + variant_bits).ceil_div(8)
    level_rows.push([
      entry.name,
      "{entry.width}x{entry.height}",
      "{unpacked.exceptions}",
      "{bytes}",
    ])
  }

  var kind_rows: List<List<Text>> = [["kind", "cells", "tiles", "commonest"]]
  for kind, cells in cells_by_kind {
    ranked = cells.entry_list().sorted_by(entry => (-entry.value, entry.key))
    commonest = ranked.first_items(tiles_shown).map(entry => "{entry.key}").join(" ")
    kind_rows.push(["{kind}", "{ranked.sum(entry => entry.value)}", "{ranked.size}", commonest])
  }

  unicode.format_table(kind_rows, [:right, :right, :right])
    + "\n"
    + unicode.format_table(level_rows, [:left, :right, :right, :right])
}
