// Where each window's cells are, for the ledger. It doesn't depend on the grouping.
part proofs/places

import ./gaps { Layout }
import ./groups { GroupId, is_numbering }
import ./pattern { Kind, center }
import ./survey { Survey, TileId, Window }

// A span is a few cells in a row with one window. It's stored as its start * 256 + its length - 1.
const longest_span = 256

type Shift = Int where 0 <= it <= 1

// The end of a row, and the tile at its other side. A run can go on into the next row.
pub data Wrap { last_cell: Size, other: TileId }

pub type Places {
  pub readonly survey: ProofOnly<Survey>,
  pub readonly numbers: ProofOnly<List<GroupId>>,
  pub readonly layout: Layout,
  pub readonly tile_of: List<TileId>,  // by a window's id
  wraps: List<List<Wrap>>,             // by tile
  window_ids: List<u32>,               // by the group that a window starts as
  span_starts: List<Size>,             // by a window's id, and then where they all end
  spans: List<u64>,
}
  claim @survey.is_sound()
    and is_layout_of(@layout, @survey)
    and is_numbering(@numbers, @survey.windows.size)
  claim @tile_of == @survey.windows.map(window => window.tiles[center])
  claim are_wraps(@wraps, @survey, @layout, @layout.levels.size, 0)
  claim @window_ids.size == @numbers.size
    and every number, id in @window_ids { @numbers.get(id) == number }
  claim @span_starts.size == @numbers.size + 1 and every id in 0..@numbers.size {
    every position: Int {
      times_covered(@spans, @span_starts[id], @span_starts[id + 1], position)
        == Int(window_at(@survey, @layout, position) == id)
    }
  }

pub spec fn is_layout_of(layout: Layout, survey: Survey) -> Bool {
  layout.levels.size == survey.levels.size
    and every at, extent in layout.levels { extent.cells == survey.levels[at].windows.size }
}

// The id of the window at a position, or -1 if there's no cell there.
pub spec fn window_at(survey: Survey, layout: Layout, position: Int) -> Int {
  at = layout.level_at(position)
  if not layout.has_cell(position) or at >= survey.levels.size { return -1 }
  if survey.levels[at].windows.get(position - layout.levels[at].start) is some(id) {
    id
  } else {
    -1
  }
}

pub spec fn tile_at(survey: Survey, layout: Layout, position: Int) -> Int {
  if survey.windows.get(window_at(survey, layout, position)) is some(window) {
    window.tiles[center]
  } else {
    -1
  }
}

// Whether a position is the last of a row, and its level has another.
pub spec fn is_wrap(survey: Survey, layout: Layout, position: Int) -> Bool {
  at = layout.level_at(position)
  if not layout.has_cell(position) or at >= survey.levels.size { return false }
  next = position + 1 - layout.levels[at].start
  next < layout.levels[at].cells and next % survey.levels[at].width == 0
}

pub spec fn Places.window(self, position: Int) -> Window? {
  @survey.windows.get(window_at(@survey, @layout, position))
}

pub proof fn Places.has_window(self, at: Int, cell: Int) {
  spec level = @survey.levels[at]
  spec position = @layout.levels[at].start + cell

  require 0 <= at < @survey.levels.size, 0 <= cell < @survey.levels[at].windows.size

  claim position < @layout.size()
    and @layout.level_at(position) == at
    and @layout.has_cell(position)
  claim level.windows[cell] < @survey.windows.size
    and window_at(@survey, @layout, position) == level.windows[cell]
}

pub fn Places.of(survey: Survey, numbers: [GroupId]) -> Places {
  proved require survey.is_sound(), is_numbering(numbers, survey.windows.size)
  claim identical(result.survey, survey) and result.numbers == numbers

  layout = Layout(survey.levels.map(level => level.windows.size))
  tile_of = list_tiles(survey)
  (span_starts, spans) = sort_spans(survey, layout)
  var window_ids = List.filled(numbers.size, u32(0))
  for id, number in numbers {
    invariant window_ids.size == numbers.size
      and every done in 0..id { window_ids[numbers[done]] == done }

    window_ids[number] = u32(id)
  }

  Places {
    survey: proof_only(survey),
    numbers: proof_only(numbers),
    wraps: find_wraps(survey, layout, tile_of),
    layout,
    tile_of,
    window_ids,
    span_starts,
    spans,
  }
}

fn list_tiles(survey: Survey) -> List<TileId> {
  proved require survey.is_sound()
  claim result == survey.windows.map(window => window.tiles[center])

  var tile_of = List.filled(survey.window_count, u16(0))
  for tile, windows in survey.windows_of {
    for at, window in windows {
      invariant tile_of.size == survey.window_count
        and every done in 0..at { tile_of[windows[done].id] == tile }
      invariant every id, other in survey.windows {
        if other.tiles[center] < tile { tile_of[id] == other.tiles[center] }
      }

      tile_of[window.id] = window.tiles[center]
    }
  }

  tile_of
}

// Returns `span_starts` and `spans`. This is a counting sort.
fn sort_spans(survey: Survey, layout: Layout) -> (List<Size>, List<u64>) {
  proved require is_layout_of(layout, survey)
  claim result.0.size == survey.window_count + 1 and every id in 0..survey.window_count {
    every position: Int {
      times_covered(result.1, result.0[id], result.0[id + 1], position)
        == Int(window_at(survey, layout, position) == id)
    }
  }

  starts = count_spans(survey)
  var ends = copy starts[..survey.window_count]
  var spans = List.filled(starts[survey.window_count], u64(0))
  for at, level in survey.levels {
    invariant ends.size == survey.window_count
      and are_spans(spans, starts, ends, survey, layout, at, 0)

    var start = 0
    while start < level.windows.size {
      invariant are_spans(spans, starts, ends, survey, layout, at, start)

      (id, end) = (level.windows[start], span_end(level.windows, start))
      span = u64(layout.levels[at].start + start) * longest_span + u64(end - start - 1)
      place = ends[id]
      spec before = spans
      spans[place] = span
      proof one_more_span(before, starts, ends, survey, layout, at, start, end, span)
      (ends[id], start) = (place + 1, end)
    }
  }

  if ends != starts[1..] { panic("each window has the spans that were counted") }
  (starts, spans)
}

// Returns where each window's spans start, and then where they all end.
fn count_spans(survey: Survey) -> List<Size> {
  claim result.size == survey.window_count + 1 and is_rising(result)

  var starts = List<Size>.filled(survey.window_count + 1, 0)
  for level in survey.levels {
    var start = 0
    while start < level.windows.size {
      starts[level.windows[start] + 1] += 1
      start = span_end(level.windows, start)
    }
  }

  for id in 1..starts.size { starts[id] += starts[id - 1] }

  starts
}

inline fn span_end(windows: [u32], start: Int) -> Int {
  require 0 <= start < windows.size
  claim is_span(windows, start, result)

  var end = start + 1
  while end < windows.size and windows[end] == windows[start] and end - start < longest_span {
    end += 1
  }

  end
}

fn find_wraps(survey: Survey, layout: Layout, tile_of: [TileId]) -> List<List<Wrap>> {
  proved require survey.is_sound(),
    is_layout_of(layout, survey),
    tile_of == survey.windows.map(window => window.tiles[center])
  claim are_wraps(result, survey, layout, layout.levels.size, 0)

  var wraps = List.filled(survey.palette.size, List<Wrap>())
  for at, level in survey.levels {
    invariant are_wraps(wraps, survey, layout, at, 0)

    for y in 1..level.height {
      invariant are_wraps(wraps, survey, layout, at, (y - 1) * level.width)

      proof next_wrap(survey, layout, at, y)
      last = y * level.width - 1
      (ending, beginning) = (tile_of[level.windows[last]], tile_of[level.windows[last + 1]])
      last_cell = layout.levels[at].start + last
      prove ending == tile_at(survey, layout, last_cell)
        and beginning == tile_at(survey, layout, last_cell + 1)
      if ending == beginning { continue }
      wraps[ending].push(Wrap { last_cell, other: beginning })
      wraps[beginning].push(Wrap { last_cell, other: ending })
    }
  }

  wraps
}

// Whether one of these tiles is at one side of a wrap, and a tile of this kind is at the other.
pub spec fn Places.wraps_into(
  self,
  position: Int,
  tiles: [TileId],
  kinds: [Kind],
  kind: Kind,
) -> Bool {
  (ending, beginning) =
    (tile_at(@survey, @layout, position), tile_at(@survey, @layout, position + 1))
  is_wrap(@survey, @layout, position) and any tile in tiles {
    (tile == ending and kinds.get(beginning) == kind)
      or (tile == beginning and kinds.get(ending) == kind)
  }
}

// Appends the rows' ends where some tiles meet another kind.
pub fn Places.add_wraps(
  self,
  tiles: [TileId],
  kinds: [Kind],
  kind: Kind,
  edit positions: List<Size>,
) {
  proved require every at, tile in tiles {
    kinds.get(tile) != kind and every earlier in 0..at { tiles[earlier] != tile }
  }

  claim every position: Size {
    positions.count_of(position)
      == (old positions).count_of(position) + Int(@wraps_into(position, tiles, kinds, kind))
  }

  for at, tile in tiles {
    invariant every position: Size {
      positions.count_of(position)
        == (old positions).count_of(position) + Int(@wraps_into(position, tiles[..at], kinds, kind))
    }

    spec before = positions
    for done, wrap in @wraps[tile] {
      invariant every position: Size {
        positions.count_of(position)
          == before.count_of(position)
            + if kinds.get(across(@survey, @layout, position, tile)) == kind {
              @wraps[tile][..done].count(earlier => earlier.last_cell == position)
            } else {
              0
            }
      }

      if kinds[wrap.other] == kind { positions.push(wrap.last_cell) }
    }
  }
}

// How often a list has the group that a position's window starts as.
pub spec fn Places.times_listed(self, position: Int, windows: [GroupId]) -> Int {
  if @numbers.get(window_at(@survey, @layout, position)) is some(number) {
    windows.count_of(number)
  } else {
    0
  }
}

// Returns the position of each cell of the windows that started as these groups, less `shift`.
pub inline fn Places.cells_of(self, windows: [GroupId], shift: Shift) -> List<Size> {
  claim every position: Size {
    result.count_of(position) == @times_listed(position + shift, windows)
  }

  // Loops of their own let these loads overlap.
  ids = windows.map(window => @window_ids[window])
  ranges = ids.map(id => (@span_starts[id], @span_starts[id + 1]))
  var positions = List<Size>()
  for at, (start, end) in ranges {
    invariant every position: Size {
      positions.count_of(position) == @times_listed(position + shift, windows[..at])
    }

    if ranges.get(at + 16) is some(later) { @spans.prefetch(later.0) }
    add_cells(@spans, start, end, shift, edit positions)
  }

  positions
}

inline fn add_cells(
  spans: [u64],
  start: Size,
  end: Size,
  shift: Shift,
  edit positions: List<Size>,
) {
  claim every position: Size {
    positions.count_of(position)
      == (old positions).count_of(position) + times_covered(spans, start, end, position + shift)
  }

  for at in start..end {
    spec before = positions
    first = Int(spans[at] / longest_span) - shift
    for cell in first..first + Int(spans[at] % longest_span) + 1 {
      invariant every position: Size {
        positions.count_of(position) == before.count_of(position) + Int(first <= position < cell)
      }

      positions.push(cell)
    }
  }
}
