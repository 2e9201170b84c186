# Tile Map Unpainter

`unpaint` packs a game's tile maps into one small file. Most tiles are just edges and corners of
grass, water or wall, so it groups them into terrain kinds, and learns which tile each pattern of
neighboring kinds usually produces. The pack holds the run-coded terrain, one shared rule table, and
the exceptions that were placed by hand. It needs to be told nothing about the tile set, though you
can [name the tiles that are variants](#variants-of-one-ground) of one ground.

## Running it

A level is a CSV file with a line of tile numbers for each row, as Tiled exports a layer. It
may have up to 67,108,864 cells, such as 8,192 by 8,192.

    stet build -o tmp/unpaint
    tmp/unpaint pack examples/*.csv -o tmp/game.pack
    tmp/unpaint unpack tmp/game.pack -o tmp/levels
    tmp/unpaint info tmp/game.pack
    tmp/unpaint terrain tmp/game.pack lakes.csv
    tmp/unpaint exceptions tmp/game.pack

`info` lists the kinds that were found, with their commonest tiles, and counts each level's
exceptions. `exceptions` says [where they are](#finding-your-slips), and `terrain` prints a level
with kinds in place of tiles. The exit code is 1 if a level, a pack or a request is refused, and 2
for a wrong command line or a file that can't be read or written.

Every command that reads a pack checks all of it first. It refuses it, and touches no file, if any
level breaks the format, has too many cells, has another's name, or has one that can't be a file's.
Names are compared byte for byte. So beware that on a disk that ignores case, `unpack --force` keeps
only the later of A.csv and a.csv. The check needs no memory for cells, but to show or write a level
of the largest size takes up to about 1 GB.

| Levels | Tiles | `xz -9e` of the CSV | Pack | Time to pack | Time to unpack a level |
|-|-:|-:|-:|-:|-:|
| The three in examples/ | 51 | 672 bytes | 355 bytes | 10 ms | 4 µs |
| 100 generated ones, of 200 by 100 | 482 | 473,164 bytes | 448,508 bytes | 0.8 s | 60 µs |

Those times are from an x86-64 machine with four cores. Packing uses them all, and unpacking uses
one. To time the second row yourself:

    python3 bench/levels.py tmp/load
    tmp/unpaint pack tmp/load/*.csv -o tmp/load.pack
    stet build bench/game.stet -o tmp/game
    tmp/game tmp/load.pack

Packing those levels takes about 250 MB. It's meant for hundreds of tiles: 5,000 that never repeat
take a second and 100 MB, and 65,535 take 40 s and 1.2 GB.

### Where the search goes wrong

The search is greedy, and each merge has to shrink the pack by itself. So it can miss the terrain.
The levels still come back, but the pack is larger, and the list of exceptions may name tiles that
are correct.

- A rare tile may stay a kind of its own, and one small level may be too little to go on.
- Flawless caves that are smoothed a few times, with 16 or 47 tiles for each terrain, pack within 5%
  of their true kinds' size, whatever their tiles' numbers. With 16, a game lists no more exceptions
  than it has levels. But one small level may miss the 5%, as some of 40 by 30 do.
- A layer of a thousand scattered decorations may get no merges at all, and pack worse than with
  `xz`.
- Very ragged caves with 16 tiles for each terrain, such as a random walk digs, or noise that's
  smoothed only once, can take up to four times the size of their true kinds.
- Dungeons with thin walls can be several percent over. Where two terrains have edges and a third
  has none, it now and then misses by more.
- It wants the smallest pack, and not the true terrain. So it lists correct tiles where that packs
  smaller, as in mazes: twelve flawless ones of 64 by 48 can list about 1,900.

## Finding your slips

An exception is a cell whose tile isn't the one that the rules give, so it's often a slip, such as a
wrong edge. `exceptions` prints them as CSV, for a spreadsheet. For examples/, the list begins:

    level,x,y,tile,expected
    lakes.csv,25,1,147,134
    meadow.csv,43,0,49,46

`x` and `y` count from 0 at the top left. `tile` is the cell's real tile, and `expected` is the one
that the rules give there, which for a set of variants is its lowest. Levels are in the pack's
order, and cells in reading order. A name with a comma, a double quote, a CR or an LF goes in double
quotes, and its own are doubled. Otherwise it's listed as it is, even if it begins with `=`, `+`, `-`
or `@`. To get a fresh list whenever you pack:

    tmp/unpaint pack examples/*.csv -o tmp/game.pack --exceptions tmp/odd.csv

The list is saved after the pack, and only if the pack was. It replaces only an empty file or an old
list, whose first line is the header above. Any other file is refused before anything is saved. If
the list can't be written, the exit code is 2 and the new pack stays. Keep it apart from your
levels, or the next `*.csv` will take it for one.

`pack` holds the whole list in memory. `exceptions` holds one level's at a time, which takes 2 GB if
every cell of the largest level is an exception.

## Variants of one ground

Grass that's picked at random from several tiles looks like terrain to the packer, and so does a
floor that repeats a texture. Such levels pack worse than with `xz`, unless you name those tiles in
a file, with a set on each line:

    random 46,47,48,49
    repeat 2x2 146,147,147,146

`random` tiles appear in any order. `repeat WxH` lists a texture's tiles row by row. It may begin at
a different place in each level, and any cell may break it. A set has at least two different tiles
and lists at most 64. Only a texture may list one twice, and it lists just W times H. A file has up
to 256 sets, and no tile is in two. With the file above, this level takes 386 bytes in place of 700:

    tmp/unpaint pack examples/variants/courts.csv --variants examples/variants/sets.txt \
      -o tmp/courts.pack
    tmp/unpaint variants tmp/courts.pack

A set counts as one tile, its lowest, so the kinds, rules and exceptions are those of the *plain*
levels, which have only that one. The pack holds its sets, which `variants` prints, so nothing else
needs the file. Every level comes back tile for tile, even if it doesn't fit what you said.

| A set's cells | Bits that each adds to the plain levels' pack |
|-|-:|
| Four tiles, picked evenly | 2 |
| Four tiles, where at least nine cells in ten have the same one | 0.7 |
| An unbroken texture | 0 |
| A texture that's broken everywhere | as for `random` |

However many levels there are, the first three take at most 2.1, 0.8 and 0.1 bits a cell, plus up to
3 bytes for each level. Listing a set takes up to 3 bytes, and 3 more for each of its tiles, or 9
more if any set has a tile outside 0 to 1,000. Consecutive tiles take under half a byte each. A
broken texture takes at most 0.1 bits a cell more than a `random` set of its tiles in that order.

Give bench/levels.py `--variants`, and its 100 levels get four grasses, a checkerboard and a
sets.txt. They pack to 690,015 bytes with that file and 986,138 without, where `xz -9e` needs
833,156. Each then unpacks in 150 µs. The slowest that was tried, a jumble of 256 broken textures,
took 0.7 ms.

## In a game

Call `Pack.open` (src/pack.stet) once, on the packed bytes. For the levels above, it takes about a
millisecond, and builds 0.3 MB of tables. Then `unpack` (src/unpack.stet) fills your own array of
32-bit tiles with any level, using four spare rows of 16-bit numbers that you lend it. The rows are
padded, so ask `spare_size` how much to lend. `unpack_level` in src/packer.stet shows the call.

The calls are the same for a pack with sets, and give the real tiles. `Pack.open` then reads through
all the variants to check them, which takes 3 ms for the 100 levels, and `unpack` uses about 20 KB
more of the stack.

A few bytes can describe a huge level, so look at its width and height before you allocate for a
stranger's pack. The command's limit on cells doesn't apply to these calls. `check_level` says
whether `unpack` would refuse a level, and needs no array. For a reader in another language, see
[FORMAT.md](FORMAT.md).

## How sure it is

Proved:
- **Merging.** When the search tries two kinds, they're merged just if that makes the complete pack
  smaller, and no other kinds are joined or split. So the pack is never larger than with no merges.
  Which kinds it tries is only tested.
- **Learning.** Each cell is counted once. Every rule names the commonest tile in its pattern, and
  the lower tile wins a tie. Most rules ask only which neighbors share a cell's kind. A rule that
  names all nine kinds is added just if it paints at least three more cells correctly.
- **Unpacking in a game.** Once a pack is open, the `unpack` call gives just the tiles that the pack
  describes, variants included, whatever your array and the spare rows held before. It refuses just
  the levels that break the format. It always ends, and never allocates.
- **No crashes in the game.** No bytes can make opening a pack or unpacking a level panic, given
  arrays of the right sizes and enough memory.
- **Sets.** The plain levels have each set's lowest tile in place of its others, and no other
  change. The terrain, rules and exceptions come from the plain levels alone, so swapping a tile for
  another of its set changes none of them. With no sets, nothing is added to the pack. A set is
  accepted just if it keeps the rules for sets above.
- **Exceptions.** A level's list has a row for each exception that the pack stores for it, in order.
  Each row has that cell's place, its real tile, and the tile that the rules give it, or the lowest
  of that one's set. That every level's rows are printed, and that `info` prints the same count, is
  only tested. A slip that the packer took for terrain isn't an exception, so it has no row.
- **Saving the list.** `pack` saves the list only if it's asked to, and only once the pack is saved.
  Before the list replaces an ordinary file, `pack` has found that it's empty or an old list, and
  isn't the new pack. That a refusal comes before the pack is saved, and that the list is only added
  to standard output or standard error, is only tested.
- **Checking a whole pack.** A pack that opens passes the check just if every level follows the
  format, has at most 67,108,864 cells, and has a name of its own that isn't empty, `.` or `..`, and
  has no slash or NUL. Until it has passed, `info`, `terrain`, `variants`, `exceptions` and `unpack`
  never succeed, or make or change a file. Checking a level always ends, and never allocates.

Where those proofs stop:
- Reading and writing text is only tested. That's the levels' CSV, the file of sets, and all that
  the commands print.
- They take as given what `Pack.open` reads from a pack, how a cell's neighbors are sorted into the
  47 shapes, and how each field of a pack is coded.
- Those of merging and learning are about runs that finish, and with sets, about the plain levels.
  They rely on checks that the packer makes of its own work, which stop it if they fail.

Checked on every run of `pack`, before anything is saved:
- The pack gives back every level, tile for tile. It's proved that a pack which passes does so in
  any array, and that `pack` saves only packs that the other commands' check would pass.
- The rules that the pack stores pass a recount. It's proved that a pack which passes has the rules
  described under Learning.

Only tested:
- Levels are read from CSV and written back as NOTES.md says.
- Packs follow FORMAT.md: a slow reader that's written from it gets the same levels, and counting
  their cells afresh gives the same rules. A pack that was written earlier still opens.
- A pack gives back its sets as they were listed, and doesn't open if its variants break the format.
- Variants add no more than the limit above, in games of up to 128 levels with one set, and in one
  level that mixes three.
- Packing always ends, and never panics.
- The search makes the same pack as a slow one, which writes the whole pack for each merge that it
  tries.
- The search finds the terrain under five styles of edges, and in a game of 400,000 cells.
- About a hundred games of flawless caves, with 16 or 47 tiles for each terrain, pack within 5% of
  their true kinds' size, though one small level may miss that, as some of 40 by 30 do. Those with
  16 list no more exceptions than they have levels.
- A pack that's cut short or has a flipped bit is refused.
- The five commands refuse an unusable pack with exit code 1, the same message and no output, and
  they accept a usable one.
- The pack never replaces a level. But a file that's saved over the old pack or list, while the new
  one is being written, is lost.
- A crash leaves the old pack or the new one, and likewise the list.
- `pack --exceptions` saves the text that `exceptions` prints, and the same pack as with no list.
- Without `--force`, `unpack` replaces no file, even one that appears while it runs.
