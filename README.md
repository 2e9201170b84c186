# Tile Map Unpainter

`unpaint` packs a game's tile maps into one small file. Most tiles are just edges and corners of
grass, water or wall, so it groups them into terrain kinds, and learns which tile each pattern of
neighboring kinds usually produces. The pack holds the run-coded terrain, one shared rule table, and
the exceptions that were placed by hand. It needs to be told nothing about the tile set.

## Running it

A level is a CSV file with a line of tile numbers for each row, as Tiled exports a layer.

    stet build -o tmp/unpaint
    tmp/unpaint pack examples/*.csv -o tmp/game.pack
    tmp/unpaint unpack tmp/game.pack -o tmp/levels
    tmp/unpaint info tmp/game.pack
    tmp/unpaint terrain tmp/game.pack lakes.csv

`info` lists the kinds that were found, with their commonest tiles, and each level's exceptions.
`terrain` prints a level with kinds in place of tiles. The exit code is 1 if a level, a pack or a
request is refused, and 2 for a wrong command line or a file that can't be read or written.

| Levels | Tiles | `xz -9e` of the CSV | Pack | Time to pack | Time to unpack a level |
|-|-:|-:|-:|-:|-:|
| The three in examples/ | 51 | 672 bytes | 355 bytes | 10 ms | 4 µs |
| 100 generated ones, of 200 by 100 | 482 | 473,164 bytes | 448,508 bytes | 2.5 s | 60 µs |

Those times are from an x86-64 machine with four cores. Packing uses them all, and unpacking uses
one. To time the second row yourself:

    python3 bench/levels.py tmp/load
    tmp/unpaint pack tmp/load/*.csv -o tmp/load.pack
    stet build bench/game.stet -o tmp/game
    tmp/game tmp/load.pack

Packing those levels takes about 210 MB. It's meant for hundreds of tiles: 5,000 that never repeat
take a second and 100 MB, and 65,535 take 40 s and 1.2 GB. The search is greedy, so a rare tile may
stay a kind of its own, and with only one small level it may miss the best grouping.

## In a game

Call `Pack.open` (src/pack.stet) once, on the packed bytes. For the levels above, it takes about a
millisecond, and builds 0.3 MB of tables. Then `unpack` (src/unpack.stet) fills your own array of
32-bit tiles with any level, using four spare rows of 16-bit numbers that you lend it. The rows are
padded, so ask `spare_size` how much to lend. `unpack_level` in src/packer.stet shows the call.

A few bytes can describe a huge level, so look at its width and height before you allocate for a
stranger's pack. For a reader in another language, see [FORMAT.md](FORMAT.md).

## How sure it is

Proved, for the calls that return:
- **Merging.** A merge that the search offers is made if the complete pack that would be written
  with it is smaller than the one without, and otherwise it changes neither the grouping nor the
  ledger that keeps that size. A merge that's made is the one that was offered, and joins just two
  kinds. So the pack is never larger than with no merges. The ledger doesn't write those packs, but
  its number is proved to be their size after every merge of every plan (src/best.stet,
  src/ledger.stet). Which merges are offered is only tested.
- **Learning.** The survey counts each of the levels' cells just once. Every shape's rule and exact
  rule that's learned from it names the commonest tile there, and the lower tile wins a tie. A
  pattern gets an exact rule just if that paints at least three more cells correctly. Of the bits
  that store these rules, only their number is proved, and the recount below checks the rest.
- **Unpacking.** Once a pack is open, `unpack` gives just the tiles that the format says
  (src/meaning.stet), whatever your array and the spare rows held before. It refuses just the levels
  whose bits break the format, and every kind that it reads is one of the pack's. It always ends, and
  never allocates. This takes the rules and the list of levels as `Pack.open` has read them. It also
  takes as given how the 47 shapes are numbered, and which code the exceptions' gaps have. That all
  of those follow FORMAT.md is only tested.
- No bytes can make opening a pack or unpacking a level panic, given arrays of the right sizes and
  short of running out of memory. `stet release` proves that. That packing never panics, and always
  ends, is only tested.

Checked on every run of `pack`, before anything is saved:
- The pack gives back every level, tile for tile. It's proved that a pack which passes does so in
  any array.
- The rules that the pack stores pass a recount, by the kinds in its own terrain. It's proved that a
  pack which passes has the rules described above, for the levels' own cells.
- Each distinct 3 by 3 block of tiles has its own number, and room for the list of its cells. The
  proof of merging rests on those two checks.
- The pack has exactly the size that the search worked out. That's proved too.

Only tested:
- Levels are read from CSV and written back as NOTES.md says. The proofs begin and end with tiles in
  memory.
- A plain reader, written from FORMAT.md, gets the same levels, and counting their cells afresh
  gives the same rules.
- The search makes the same pack as a plain one, which writes the whole pack for each merge that it
  tries.
- The search finds the terrain under five styles of edges, and in a game of 400,000 cells.
- A pack that's cut short or has a flipped bit is refused.
- `pack` never replaces a level, and a crash leaves the old pack or the new one.
