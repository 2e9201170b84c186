// A slow model of the survey, to check the real one against.
import ./level { Level, Tile }
import ./pattern { center, outside }
import ./survey { Survey, SurveyedLevel, TileId, Window }

pub fn slow_survey(levels: [Level]) -> Survey {
  var used = Set<Tile>()
  for level in levels { used.extend(level.tiles) }

  palette = used.keys().sorted()
  var ids = Map<Tile, TileId>()
  for id, tile in palette { ids[tile] = u16(id) }

  var found = Map<[TileId; 9], Window>()
  surveyed = levels.map(level => survey_level(level, ids, edit found))

  var windows_of = List.filled(palette.size, List<Window>())
  for tiles, window in found { windows_of[tiles[center]].push(window) }
  Survey {
    palette,
    windows_of,
    windows: proof_only([]),
    window_count: found.size,
    levels: surveyed,
  }
}

fn survey_level(
  level: Level,
  ids: Map<Tile, TileId>,
  edit found: Map<[TileId; 9], Window>,
) -> SurveyedLevel {
  // A frame of `outside` gives every cell eight neighbors.
  stride = level.width + 2
  var framed = List.filled(stride * (level.height + 2), outside)
  for y in 0..level.height {
    for x, tile in level.tiles.chunk(y, level.width) {
      framed[(y + 1) * stride + x + 1] = ids.get(tile) else panic("the palette has every tile")
    }
  }

  var windows = List<u32>()
  for y in 0..level.height {
    for x in 0..level.width {
      var tiles = [outside; 9]
      for place in 0..9 {
        tiles[place] = framed[(y + place / 3) * stride + x + place % 3]
      }

      edit window = found.get_or_insert(tiles, Window { tiles, cells: 0, id: u32(found.size) })
      window.cells += 1
      windows.push(window.id)
    }
  }

  SurveyedLevel { name: level.name, width: level.width, height: level.height, windows }
}
