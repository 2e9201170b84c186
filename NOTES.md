# Notes

## Open questions
- **May several kinds be merged at once, if the pack is smaller at the end?** They aren't, because
  of rule 3. But in very ragged caves with 16 tiles, such as noise that's smoothed only once, no two
  tiles of one terrain shrink the pack when they're merged. So those can't reach their true kinds.

## Rules that must always hold
1. Every level comes back tile for tile, including its borders and deliberate oddities, whether or
   not its variants fit what was said of them.
2. Each neighbor pattern's rule names the tile seen most often there. A set of variants counts as
   one tile, its lowest.
3. Two kinds are merged only when the complete packed size falls.
4. A level unpacks into the game's own array, using only a few spare rows.
5. A damaged pack is refused, and no pack can crash the game's unpacker.
6. Packing never writes over one of my levels, or leaves half a pack.
7. `info`, `terrain`, `variants`, `exceptions` and `unpack` agree on whether a pack is usable, and
   one that isn't leaves my files as they were.
8. Any pack that `pack` writes is usable.
9. Swapping a cell's tile for another of its set never changes the terrain, the rules or which cells
   are exceptions.
10. Each level has as many rows in the list of exceptions as `info` counts for it, and each row
    names its cell's real tile.
11. Asking for the list never changes the pack's bytes.
12. The list never replaces anything but an empty file or an old list.

## Other rules
- A level is stored under its file's name, without the folder. Two with the same name are refused,
  whether they're being packed or are in a pack. Names are compared byte for byte.
- A pack is refused if a level's name is empty, is `.` or `..`, or has a slash or a NUL.
- A name that only the disk turns down, such as one of over 255 bytes, leaves a pack usable, and
  `unpack` exits with 2. If it had to make the folder, the earlier levels stay there.
- A level is CSV, as the Tiled editor exports one layer, and a tile is any signed 32-bit number, so
  that -1 and flipped tiles survive. A number over 2,147,483,647, as in a .tmx file, is refused,
  since it would come back as another number.
- A level's rows all have the same length, and it has at least one tile. Spaces, tabs, CR LF, a
  comma at the end of a row, a byte-order mark and blank lines at the end are accepted. The tiles
  come back, but that spelling doesn't. Rows that are parted by a lone CR are refused.
- The format holds up to 65,535 different tiles, where a set counts as one, and levels up to
  16,777,216 tiles wide or high.
- The command takes levels of up to 67,108,864 cells, and refuses to read or write a pack with a
  larger one. The format and the game's own calls have no such limit.
- A rule's pattern is a *shape* or an *exact pattern*. A shape is a cell's kind and which of its
  eight neighbors share that kind, as in the usual 47-tile sets, and every shape has a rule. An
  exact pattern is all nine kinds. It gets its own rule, which wins, only if that paints at least
  three more cells correctly.
- In a shape, a neighbor beyond the border counts as the cell's own kind. In an exact pattern, it's
  a kind apart.
- If two tiles tie for a rule, the lower number wins.
- A merge that leaves the size in bytes the same isn't made. Only kinds that touch are tried.
- Flawless caves that are smoothed a few times, with 16 or 47 tiles for each terrain, pack within 5%
  of their true kinds' size, whatever their tiles' numbers. With 16, a game lists no more rows than
  it has levels. README.md gives the search's limits.
- The same levels and sets, in the same order, always give the same pack.
- `pack` replaces its output only if that's a pack or is empty. It looks before it begins, and again
  just before it saves.
- `pack` reports the pack's size on standard error, so `-o /dev/stdout` gives just the pack.
- If any level breaks the format, the whole pack is refused as damaged, whichever level was asked
  for. The check's memory doesn't grow with the levels' cells.
- `unpack` writes nothing if one of its files is already there, unless it's given `--force`. If one
  appears meanwhile, it stops at that level, and keeps those that it has written. It never replaces
  the pack itself, or writes outside its folder.
- Each line of the file for `pack --variants` is a set, `random TILES` or `repeat WxH TILES`. The
  tiles are spelled as a level's row is, so a comma may end them. Blank lines, spare spaces and
  tabs, CR LF and a byte-order mark are accepted. `WxH` is one word, of digits and a small x.
- A set has at least two different tiles and lists at most 64, and a file has at most 256 sets. No
  tile is in two sets. Only a texture may list one twice, and it lists just W times H. Any other
  file is refused with exit 1 and its first wrong line, where blank lines count. One that can't be
  read gives exit 2.
- The kinds, rules and exceptions are those of the *plain* levels, in which each tile of a set is
  replaced by the set's lowest, even if no level uses that one.
- With any number of levels, a set adds to the plain levels' pack at most the sum of these:
  - For each of its cells, 2.1 bits if they have four tiles that are picked evenly, 0.8 if at least
    nine in ten have the same one of four, and 0.1 for an unbroken texture, wherever it begins in
    each level. A broken texture takes at most 0.1 bits a cell more than its tiles would as a
    `random` set, in the same order.
  - For each level in the pack, 3 bytes.
  - For listing it, 3 bytes, and 3 more for each tile that it lists. That's if all the sets' tiles
    are from 0 to 1,000. Otherwise a tile may take 9.
- A pack holds all of its sets, used or not. `variants` prints them in the file's order, with their
  tiles as listed. Broken variants make a pack damaged.
- `info` counts the real tiles under their kinds, and a level's bytes include its variants. A
  variant alone isn't an exception.
- A file of no sets gives the same pack as no file. A program from before sets refuses a pack that
  has any.
- A hand-made pack may store more variants than a set has cells in a level, so long as the whole
  level has that many cells. The spare ones aren't damage, and are ignored.
- The list has a row for each exception that the pack stores, even one in a hand-made pack that
  names the tile which the rules give anyway.
- A level's name goes in the list as it is, even if it begins with `=`, `+`, `-` or `@`.
- An old list is a file whose first line is just `level,x,y,tile,expected`, after any byte-order
  mark. That line ends with LF, CR LF or the end of the file. An empty file has no bytes at all.
- `pack` looks at the list's file before it begins, and again just before it saves the list. If it
  finds any other file, it exits with 1 and saves nothing more. A device or a pipe isn't looked at.
  Nor are /dev/stdout, /dev/stderr, /dev/fd/1 and /dev/fd/2, where the list is added to the stream.
- If the list's file is the pack itself, by any path or symbolic link, or is there but can't be
  read, the list can't be written: the pack is saved, and `pack` exits with 2. A hard link to the
  old pack counts as another pack.
- The pack and the list are each saved whole, but one after the other. A crash between them, or a
  second `pack` at the same time, can leave the list of another run beside the pack.
