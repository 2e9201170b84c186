// What the lists of spans and wraps hold.
part of places

spec fn covers(span: u64, position: Int) -> Bool {
  span / longest_span <= position <= span / longest_span + span % longest_span
}

spec fn times_covered(spans: [u64], start: Int, end: Int, position: Int) -> Int {
  decreases end - start

  if 0 <= start < end <= spans.size {
    times_covered(spans, start, end - 1, position) + Int(covers(spans[end - 1], position))
  } else {
    0
  }
}

proof fn covering_is_local(spans: [u64], changed: [u64], start: Int, end: Int, position: Int) {
  require spans.size == changed.size,
    every at in 0..spans.size {
      if start <= at < end { spans[at] == changed[at] }
    }

  claim times_covered(changed, start, end, position) == times_covered(spans, start, end, position)
}

// Whether a position comes before a cell of some level.
spec fn is_before(layout: Layout, position: Int, level: Int, cell: Int) -> Bool {
  its_level = layout.level_at(position)
  its_level < level
    or (its_level == level
      and layout.levels.get(level) is some(extent)
      and position < extent.start + cell)
}

// Whether each window's spans cover just its cells so far, unless some window has had too many.
spec fn are_spans(
  spans: [u64],
  starts: [Size],
  ends: [Size],
  survey: Survey,
  layout: Layout,
  level: Int,
  cell: Int,
) -> Bool {
  starts.size == ends.size + 1
    and (every id, end in ends { starts[id] <= end })
    and if every id, end in ends { end <= starts[id + 1] } {
      every id, end in ends {
        every position: Int {
          times_covered(spans, starts[id], end, position) == Int(
            window_at(survey, layout, position) == id and is_before(layout, position, level, cell)
          )
        }
      }
    }
}

spec fn is_rising(starts: [Size]) -> Bool {
  every later in 0..starts.size {
    every at in 0..later { starts[at] <= starts[later] }
  }
}

proof fn one_more_span(
  spans: [u64],
  starts: [Size],
  ends: [Size],
  survey: Survey,
  layout: Layout,
  level: Int,
  start: Int,
  end: Int,
  span: u64,
) {
  spec id = survey.levels[level].windows[start]
  spec more = spans.with_item_at(ends[id], span)

  require is_layout_of(layout, survey),
    0 <= level < survey.levels.size,
    is_span(survey.levels[level].windows, start, end)
  require id < ends.size, ends[id] < spans.size, spans.size < 1 << 56, is_rising(starts)
  require span == (layout.levels[level].start + start) * longest_span + end - start - 1
  require are_spans(spans, starts, ends, survey, layout, level, start)

  claim are_spans(more, starts, ends.with_item_at(id, ends[id] + 1), survey, layout, level, end)

  if ends[id] < starts[id + 1]
      and every other, other_end in ends { other_end <= starts[other + 1] } {
    prove every other, other_end in ends {
      every position: Int {
        times_covered(more, starts[other], other_end, position)
          == times_covered(spans, starts[other], other_end, position)
      }
    } by {
      covering_is_local(spans, more, starts[other], other_end, position)
    }

    prove every position: Int {
      if covers(span, position) {
        window_at(survey, layout, position) == id
          and is_before(layout, position, level, end)
          and not is_before(layout, position, level, start)
      } else {
        is_before(layout, position, level, end) == is_before(layout, position, level, start)
          or not layout.has_cell(position)
      }
    }
  }
}

spec fn is_span(windows: [u32], start: Int, end: Int) -> Bool {
  0 <= start < end <= min(windows.size, start + longest_span)
    and every cell in start..end { windows[cell] == windows[start] }
}

// The other tile at a wrap, if one of its two different tiles is this one. Otherwise it's -1.
spec fn across(survey: Survey, layout: Layout, position: Int, tile: Int) -> Int {
  (ending, beginning) = (tile_at(survey, layout, position), tile_at(survey, layout, position + 1))
  if not is_wrap(survey, layout, position) or ending == beginning { return -1 }
  if tile == ending { beginning } else if tile == beginning { ending } else { -1 }
}

spec fn are_wraps(
  wraps: [List<Wrap>],
  survey: Survey,
  layout: Layout,
  level: Int,
  cell: Int,
) -> Bool {
  wraps.size == survey.palette.size and every tile, of_tile in wraps {
    (every wrap in of_tile { wrap.other == across(survey, layout, wrap.last_cell, tile) })
      and every position: Int {
        of_tile.count(wrap => wrap.last_cell == position) == Int(
          across(survey, layout, position, tile) >= 0 and is_before(layout, position, level, cell)
        )
      }
  }
}

// A level has one wrap after each row but its last.
proof fn next_wrap(survey: Survey, layout: Layout, level: Int, y: Int) {
  spec width = survey.levels[level].width
  spec last = layout.levels[level].start + y * width - 1

  require is_layout_of(layout, survey),
    survey.is_sound(),
    0 <= level < survey.levels.size,
    1 <= y <= survey.levels[level].height

  claim is_wrap(survey, layout, last) == (y < survey.levels[level].height)
    and layout.level_at(last) == level
  claim y == survey.levels[level].height or layout.level_at(last + 1) == level
  claim every position in last + 1 - width..last { not is_wrap(survey, layout, position) }
}
