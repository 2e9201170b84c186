// Guesses where one terrain ends and another begins, from the tiles alone. If a tile repeats along
// a row, its terrain runs on past both of its sides, so whatever is beside it has that terrain too.
// The same goes for a column. Any other two tiles that touch may be edges that face each other,
// which is a *seam*.
import ./borders { Border }
import ./pattern { center, east, south }
import ./survey { Survey, Window }

// A slip can put any tile next to itself, so it has to repeat in one of this many of its cells.
const cells_per_repeat = 8

pub data Repeats { across: Bool, down: Bool }

// By tile.
pub fn find_repeats(survey: Survey) -> List<Repeats> {
  survey.windows_of.map(windows => {
    Repeats { across: often_repeats(windows, east), down: often_repeats(windows, south) }
  })
}

fn often_repeats(windows: [Window], place: Int) -> Bool {
  repeated = windows.sum(window => if window.tiles[place] == window.tiles[center] {
    window.cells
  } else {
    0
  })

  repeated * cells_per_repeat >= windows.sum(window => window.cells)
}

// Whether there's a seam between a window's center and its neighbor to the east or the south.
pub inline fn is_seam(window: Window, place: Int, repeats: [Repeats]) -> Bool {
  (own, other) = (repeats[window.tiles[center]], repeats[window.tiles[place]])
  not if place == east { own.across | other.across } else { own.down | other.down }
}

// Whether two kinds with this border are likely to be in different terrains.
pub fn is_mostly_seam(border: Border) -> Bool { 2 * border.seams >= border.contacts }

// Where each terrain has its own edges, from a third to two thirds of the contacts between
// different tiles are seams. Far fewer means that a backdrop runs up to most edges, and far more
// that hardly any tile repeats. The seams say little about the terrain then.
pub fn are_telling(borders: [Border]) -> Bool {
  (seams, contacts) = (borders.sum(border => border.seams), borders.sum(border => border.contacts))
  contacts < 5 * seams < 4 * contacts
}
