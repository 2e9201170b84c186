// Where each window's cells are, for the ledger. It doesn't depend on the grouping.
import ./gaps { Layout }
import ./groups { GroupId }
import ./pattern { center }
import ./survey { Survey, TileId }

// A span is a few cells in a row with one window. It's stored as its start * 256 + its length - 1.
const longest_span = 256

// The end of a row, and the tile at its other side. A run can go on into the next row.
pub data Wrap { last_cell: Size, other: TileId }

pub type Places {
  pub readonly layout: Layout,
  pub readonly tile_of: List<TileId>,    // by a window's id
  pub readonly wraps: List<List<Wrap>>,  // by tile
  window_ids: List<u32>,                 // by the group that a window starts as
  span_ends: List<Size>,                 // by a window's id
  spans: List<u64>,
}

pub fn Places.of(survey: Survey, numbers: [GroupId]) -> Places {
  layout = Layout(survey.levels.map(level => level.windows.size))
  var tile_of = List.filled(survey.window_count, u16(0))
  for windows in survey.windows_of {
    for window in windows { tile_of[window.id] = window.tiles[center] }
  }

  // This is a counting sort, so `span_ends` first has the counts, and then the starts.
  var span_ends = List<Size>.filled(survey.window_count, 0), total = 0
  for level in survey.levels {
    each_span(level.windows, (id, _, _) => { span_ends[id] += 1 })
  }

  for edit end in span_ends { (end, total) = (total, total + end) }
  var spans = List.filled(total, u64(0))
  for at, level in survey.levels {
    each_span(level.windows, (id, start, length) => {
      edit end = span_ends[id]
      spans[end] = u64(layout.levels[at].start + start) * longest_span + u64(length - 1)
      end += 1
    })
  }

  var window_ids = List.filled(numbers.size, u32(0))
  for id, number in numbers { window_ids[number] = u32(id) }
  wraps = find_wraps(survey, layout, tile_of)
  Places { layout, tile_of, wraps, window_ids, span_ends, spans }
}

inline fn each_span(windows: [u32], visit: fn(u32, Int, Int)) {
  var start = 0
  for end in 1..=windows.size {
    if end == windows.size or windows[end] != windows[start] or end - start == longest_span {
      visit(windows[start], start, end - start)
      start = end
    }
  }
}

fn find_wraps(survey: Survey, layout: Layout, tile_of: [TileId]) -> List<List<Wrap>> {
  var wraps = List.filled(survey.palette.size, List<Wrap>())
  for at, level in survey.levels {
    for y in 1..level.height {
      last = y * level.width - 1
      (ending, beginning) = (tile_of[level.windows[last]], tile_of[level.windows[last + 1]])
      if ending == beginning { continue }
      last_cell = layout.levels[at].start + last
      wraps[ending].push(Wrap { last_cell, other: beginning })
      wraps[beginning].push(Wrap { last_cell, other: ending })
    }
  }

  wraps
}

// Visits the position of each cell of the windows that started as these groups.
pub inline fn Places.each_cell(self, windows: [GroupId], visit: fn(Size)) {
  // Loops of their own let these loads overlap.
  ids = windows.map(window => @window_ids[window])
  ranges = ids.map(id => (if id == 0 { 0 } else { @span_ends[id - 1] }, @span_ends[id]))
  for at, (start, end) in ranges {
    if ranges.get(at + 16) is some(later) { @spans.prefetch(later.0) }
    for span in @spans[start..end] {
      first = Int(span / longest_span)
      for position in first..=first + Int(span % longest_span) { visit(position) }
    }
  }
}
