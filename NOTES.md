# Notes

## Open questions
- **Should a name that only the disk turns down make a pack unusable?** It doesn't, since the rule
  for names doesn't list it. So `info` and `terrain` accept a hand-made pack with a name of over 255
  bytes, but on most disks `unpack` exits with 2. If it had to make the folder, the earlier levels
  stay there. It also exits with 2 for some names with the private characters U+10FE80 to U+10FEFF,
  which stand for the bytes of a file's name that aren't UTF-8.

## Rules that must always hold
1. Every level comes back tile for tile, including its borders and deliberate oddities.
2. Each neighbor pattern's rule names the tile seen most often there.
3. Two kinds are merged only when the complete packed size falls.
4. A level unpacks into the game's own array, using only a few spare rows.
5. A damaged pack is refused, and no pack can crash the game's unpacker.
6. Packing never writes over one of my levels, or leaves half a pack.
7. `info`, `terrain` and `unpack` agree on whether a pack is usable, and one that isn't leaves my
   files as they were.
8. Any pack that `pack` writes is usable.

## Other rules
- A level is stored under its file's name, without the folder. Two with the same name are refused,
  whether they're being packed or are in a pack. Names are compared byte for byte.
- A pack is refused if a level's name is empty, is `.` or `..`, or has a slash or a NUL.
- A level is CSV, as the Tiled editor exports one layer, and a tile is any signed 32-bit number, so
  that -1 and flipped tiles survive. A number over 2,147,483,647, as in a .tmx file, is refused,
  since it would come back as another number.
- A level's rows all have the same length, and it has at least one tile. Spaces, tabs, CR LF, a comma
  at the end of a row, a byte-order mark and blank lines at the end are accepted. The tiles come
  back, but that spelling doesn't. Rows that are parted by a lone CR are refused.
- The format holds up to 65,535 different tiles, and levels up to 16,777,216 tiles wide or high.
- The command takes levels of up to 67,108,864 cells, and refuses to read or write a pack with a
  larger one. The format and the game's own calls have no such limit.
- A rule's pattern is a *shape* or an *exact pattern*. A shape is a cell's kind and which of its
  eight neighbors share that kind, as in the usual 47-tile sets, and every shape has a rule. An
  exact pattern is all nine kinds. It gets its own rule, which wins, only if that paints at least
  three more cells correctly.
- In a shape, a neighbor beyond the border counts as the cell's own kind. In an exact pattern, it's
  a kind apart.
- If two tiles tie for a rule, the lower number wins.
- A merge that leaves the size in bytes the same isn't made. Only kinds that touch are tried.
- The same levels, in the same order, always give the same pack.
- `pack` replaces its output only if that's a pack or is empty. It looks before it begins, and again
  just before it saves.
- `pack` reports the pack's size on standard error, so `-o /dev/stdout` gives just the pack.
- If any level breaks the format, the whole pack is refused as damaged, whichever level was asked
  for. The check's memory doesn't grow with the levels' cells.
- `unpack` writes nothing if one of its files is already there, unless it's given `--force`. If one
  appears meanwhile, it stops at that level, and keeps those that it has written. It never replaces
  the pack itself, or writes outside its folder.
