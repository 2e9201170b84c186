# Tile Map Unpainter

`unpaint` packs a game's tile maps into one small file. Most tiles are just edges and corners of
grass, water or wall, so it groups them into terrain kinds, and learns which tile each pattern of
neighboring kinds usually produces. The pack holds the run-coded terrain, one shared rule table, and
the exceptions that were placed by hand. It needs to be told nothing about the tile set.

## Running it

A level is a CSV file with a line of tile numbers for each row, as Tiled exports a layer.

    stet build -o tmp/unpaint
    tmp/unpaint pack examples/*.csv -o tmp/game.pack
    tmp/unpaint unpack tmp/game.pack -o tmp/levels
    tmp/unpaint info tmp/game.pack
    tmp/unpaint terrain tmp/game.pack lakes.csv

`info` lists the kinds that were found, with their commonest tiles, and each level's exceptions.
`terrain` prints a level with kinds in place of tiles. The exit code is 1 if a level, a pack or a
request is refused, and 2 for a wrong command line or a file that can't be read or written.

| Levels | Tiles | `xz -9e` of the CSV | Pack | Time to pack | Time to unpack a level |
|-|-:|-:|-:|-:|-:|
| The three in examples/ | 51 | 672 bytes | 355 bytes | 20 ms | 8 µs |
| 50 generated ones, of 200 by 100 | 392 | 229,272 bytes | 111,340 bytes | 23 s | 110 µs |

Packing writes the whole pack for every merge that it tries, so its time grows with the cells times
the different tiles. It's meant for hundreds of tiles: 5,000 that never repeat take half a minute,
and tens of thousands take far longer. The search is greedy, so a rare tile may stay a kind of its
own, and with only one small level it may miss the best grouping.

## In a game

Call `Pack.open` (src/pack.stet) once, on the packed bytes. Then `unpack` (src/unpack.stet) fills
your own array of 32-bit tiles with any level, using four spare rows of 16-bit numbers that you lend
it. `unpack_level` in src/packer.stet shows the call. A few bytes can describe a huge level, so look
at its width and height before you allocate for a stranger's pack. For a reader in another language,
see [FORMAT.md](FORMAT.md).

## How sure it is

Proved:
- The search adopts a new grouping only if the complete pack is smaller with it.
- Among the uses of tiles that were collected for a kind, each shape's rule names a tile that's seen
  most often with that shape. Collecting those uses and storing the rules are only tested.
- No bytes can make opening a pack or unpacking a level panic, given arrays of the right sizes and
  short of running out of memory. Unpacking a level always ends, and never allocates.

Checked on every run of `pack`, before anything is saved:
- The pack gives back every level, tile for tile.

Only tested:
- A plain reader, written from FORMAT.md, gets the same levels. Counting their cells afresh gives
  the same shape rules and exact rules, apart from ties.
- The search finds the terrain under five styles of edges, and in a game of 400,000 cells.
- A pack that's cut short or has a flipped bit is refused.
- `pack` never replaces a level, and a crash leaves the old pack or the new one.
