fn window(tile: TileId, around: TileId, cells: Size) -> Window {
  var tiles = [around; 9]
  tiles[center] = tile
  Window { tiles, cells, id: 0 }
}

// Numbers the windows in the order that they're given.
fn groups_of(take windows: List<Window>) -> Groups {
  for id, edit window in windows { window.id = u32(id) }
  Groups.of([windows], proof_only(windows), windows.map(window => window.id))
}

fn Groups.lookup(self, kind: Kind, around: Kind) -> GroupId? {
  key = Key { neighbors: Neighbors.all(around), kind }
  @find(key, key.hash())
}

test "a group is found by its latest pattern, however often it's renamed" {
  var groups = groups_of([window(0, 0, 1), window(0, 1, 1), window(1, 0, 1)])
  for around in u16(2)..99 {
    groups.rename(1, Key { neighbors: Neighbors.all(around), kind: 0 }, 0)
    expect groups.lookup(0, around) == 1 and groups.lookup(0, around - 1) is none
    expect groups.lookup(0, 0) == 0 and groups.lookup(1, 0) == 2
  }
}

test "pooled groups add up their tiles, even past 32 bits" {
  n = each(5, (1 << 32) - 1, 1 << 40)
  var groups = groups_of([window(0, 0, n), window(0, 1, n), window(1, 0, n), window(1, 1, n)])
  groups.pool(3, 2)
  groups.pool(1, 2)
  expect groups.vote(groups.all[2], 0)
    == Vote { cells: 3 * n, top: Tally { tile: 1, cells: 2 * n }, hits: n }

  groups.pool(2, 0)
  expect groups.vote(groups.all[0], 1)
    == Vote { cells: 4 * n, top: Tally { tile: 0, cells: 2 * n }, hits: 2 * n }
  expect [u32(0), 1, 2, 3].filter(id => groups.is_live(id)) == [0]

  var ring: List<GroupId> = [0]
  for at in 0..4 { ring.push(groups.all[ring[at]].next) }
  expect ring.sorted() == [0, 0, 1, 2, 3]
}
