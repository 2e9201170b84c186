# Notes

## Rules that must always hold
1. Every level comes back tile for tile, including its borders and deliberate oddities, whether or
   not its variants fit what was said of them.
2. Each neighbor pattern's rule names the tile seen most often there. A set of variants counts as
   one tile, its lowest.
3. Kinds are merged two at a time, and only when the complete packed size falls.
4. A level unpacks into the game's own array, using only a few spare rows.
5. A damaged pack is refused, and no pack can crash the game's unpacker.
6. Packing never writes over one of my levels, or leaves half a pack. The pack replaces only an
   empty file or an old pack, and the list of exceptions only an empty file or an old list.
7. `info`, `terrain`, `variants`, `exceptions` and `unpack` agree on whether a pack is usable, and
   one that isn't leaves my files as they were. Any pack that `pack` writes is usable.
8. Swapping a cell's tile for another of its set never changes the terrain, the rules or which cells
   are exceptions.
9. Each level has as many rows in the list of exceptions as `info` counts for it, and each row names
   its cell's real tile.
10. Asking for the list never changes the pack's bytes.

## Other rules
These are the ones that neither SPEC.md nor README.md gives.

### Levels
- A level's name is its file's, without the folder. It's refused, whether it's being packed or is in
  a pack, if it's empty, is `.` or `..`, has a slash or a NUL, or is another level's too. A name
  that only the disk turns down, such as one of over 255 bytes, leaves a pack usable, and `unpack`
  exits with 2. If it had to make the folder, the earlier levels stay there.
- A tile is any signed 32-bit number, so that -1 and flipped tiles survive. A number over
  2,147,483,647, as in a .tmx file, is refused, since it would come back as another number.
- A level's rows all have the same length, and it has at least one tile. Spaces, tabs, CR LF, a
  comma at the end of a row, a byte-order mark and blank lines at the end are accepted. The tiles
  come back, but that spelling doesn't. Rows that are parted by a lone CR are refused.
- The format holds up to 65,535 different tiles, where a set counts as one, and levels up to
  16,777,216 tiles wide or high.

### Kinds and rules
- A rule's pattern is a *shape* or an *exact pattern*. A shape is a cell's kind and which of its
  eight neighbors share that kind, as in the usual 47-tile sets, and a neighbor beyond the border
  counts as sharing it. An exact pattern is all nine kinds, and there the outside is a kind apart.
  Every shape has a rule, but an exact pattern's rule wins over it.
- Only kinds that touch are tried. A merge that leaves the size in bytes the same isn't made.
- The same levels and sets, in the same order, always give the same pack.

### Files
- `pack` looks at the pack's file and the list's before it begins, and at each again just before it
  saves it. If it may not replace what it finds, it exits with 1 and saves nothing more.
  - An empty file has no bytes at all. A device or a pipe isn't looked at.
  - An old list's first line is just `level,x,y,tile,expected`, after any byte-order mark. That line
    ends with LF, CR LF or the end of the file.
  - The list is added to /dev/stdout, /dev/stderr, /dev/fd/1 or /dev/fd/2, whatever they lead to.
  - If the list's file is the pack itself, by any path or symbolic link, or is there but can't be
    read, the list can't be written. A hard link to the old pack counts as another pack.
- The pack and the list are saved one after the other. A crash between them, or a second `pack` at
  the same time, can leave the list of another run beside the pack.
- `pack` reports the pack's size on standard error, so `-o /dev/stdout` gives just the pack.
- `unpack` writes nothing if one of its files is already there, unless it's given `--force`. If one
  appears meanwhile, it stops at that level, and keeps those that it has written. It never replaces
  the pack itself, or writes outside its folder.

### Variants
- In the file of sets, tiles are spelled as a level's row is, so a comma may end them. Blank lines,
  spare spaces and tabs, CR LF and a byte-order mark are accepted. `WxH` is one word, of digits and
  a small x. A wrong file is refused with its first wrong line, where blank lines count.
- A set's lowest tile stands for it even if no level uses that one.
- A pack holds all of its sets, used or not. `variants` prints them in the file's order, with their
  tiles as listed.
- `info` counts the real tiles under their kinds, and a level's bytes include its variants.

### Packs that are made by hand
- One may store more variants than a set has cells in a level, so long as the whole level has that
  many cells. The spare ones aren't damage, and are ignored.
- One may store an exception that names the tile which the rules give anyway. It still has a row in
  the list.
