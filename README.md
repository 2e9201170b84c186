# Tile Map Unpainter

`unpaint` packs a game's levels into one small file, and gives them back tile for tile.

A level is a grid of tile numbers. It may use hundreds of them, but most are just the edges and
corners of a few sorts of ground, such as grass, water and wall. A pond's middle, its shores and its
corners are all water. Tiles that belong together like that are a *terrain kind*, or just a *kind*.

`unpaint` works out the kinds by itself, and learns *rules* such as "water with grass above it gets
tile 11". The *pack* then holds only where each kind is, one table of rules for the whole game, and
the *exceptions*, which are the cells whose tiles break the rules. A game can
[unpack a level](#in-a-game) straight into its own array, and you can list the exceptions to
[find your slips](#finding-your-slips).

## Packing levels and getting them back

Each level is a CSV file with a line of tile numbers for each row, as the Tiled editor exports a
layer. Build the program from the top of this project, with `stet build -o tmp/unpaint`. These
commands pack the three levels in examples/, and write them back into a new folder. You type what
follows each `$`.

    $ tmp/unpaint pack examples/*.csv -o tmp/game.pack
    packed 3,456 cells into 355 bytes
    $ tmp/unpaint unpack tmp/game.pack -o tmp/levels
    $ ls tmp/levels
    lakes.csv  meadow.csv  ruins.csv
    $ cmp examples/lakes.csv tmp/levels/lakes.csv && echo same
    same

`unpack` prints nothing if all goes well, and it replaces a file only if you add `--force`. `info`
shows the kinds that were found, with their commonest tiles, and counts each level's exceptions.
Here kind 0 is the grass, and kinds 1 and 2 are two other sorts of ground with their edges.

    $ tmp/unpaint info tmp/game.pack
    kind  cells  tiles  commonest
       0   2842      6  46 49 214 34 201 213
       1    479     28  146 128 136 142 104 112
       2    121     11  246 212 242 228 236 207
       3      3      1  48
       4      2      1  47
       5      2      1  200
       6      7      3  208 202 205

    level        size  exceptions  bytes
    lakes.csv   48x24           1     89
    meadow.csv  48x24           5     68
    ruins.csv   48x24           2     79

`tmp/unpaint terrain tmp/game.pack lakes.csv` prints that level with kinds in place of tiles.

The exit code is 1 if a level, a pack or a request is refused, and 2 for a wrong command line or a
file that can't be read or written. Every command that reads a pack first checks that all of it is
*usable*. It refuses the pack, and touches no file, if any level breaks the format, has too many
cells, has another's name, or has a name that can't be a file's. The check needs no memory for
cells.

## Finding your slips

An exception is often a slip, such as a wrong edge. `exceptions` prints them as CSV, for a
spreadsheet.

    $ tmp/unpaint exceptions tmp/game.pack | head -n 3
    level,x,y,tile,expected
    lakes.csv,25,1,147,134
    meadow.csv,43,0,49,46

`x` and `y` count from 0 at the top left. `tile` is the cell's real tile, and `expected` is the one
that the rules give there, which for a set of variants is its lowest. Levels are in the pack's
order, and cells in reading order. A name with a comma, a double quote, a CR or an LF goes in double
quotes, and its own are doubled. A slip that the packer took for terrain isn't an exception, so it
has no row. You can also get a fresh list whenever you pack.

    $ tmp/unpaint pack examples/*.csv -o tmp/game.pack --exceptions tmp/odd.csv
    packed 3,456 cells into 355 bytes

The list is saved after the pack, and only if the pack was. It replaces only an empty file or an old
list, whose first line is the header above. Any other file is refused before anything is saved. If
the list can't be written, the exit code is 2 and the new pack stays. Keep it apart from your
levels, or the next `*.csv` will take it for one.

## Variants of one ground

Grass that's chosen at random from several tiles looks like terrain to the packer, and so does a
floor that repeats a texture. Such levels pack worse than with `xz`, unless you name those tiles in
a file, with a *set* on each line. The pack holds its sets, so nothing else needs the file, and
`variants` prints them. This level would take 700 bytes without its two sets.

    $ tmp/unpaint pack examples/variants/courts.csv --variants examples/variants/sets.txt \
        -o tmp/courts.pack
    packed 1,152 cells into 386 bytes
    $ tmp/unpaint variants tmp/courts.pack
    random 46,47,48,49
    repeat 2x2 146,147,147,146

`random` tiles appear in any order. `repeat WxH` lists a texture's tiles row by row. It may begin at
a different place in each level, and any cell may break it. A set has at least two different tiles
and lists at most 64. Only a texture may list one twice, and it lists just W times H. A file has up
to 256 sets, and no tile is in two.

A set counts as one tile, its lowest, so the kinds, rules and exceptions are those of the *plain*
levels, which have only that one. Every level comes back, even if it doesn't fit what you said.

| A set's cells | Bits that each adds to the plain levels' pack | At most |
|-|-:|-:|
| Four tiles, chosen evenly | 2 | 2.1 |
| Four tiles, where at least nine cells in ten have the same one | 0.7 | 0.8 |
| An unbroken texture, wherever it begins | 0 | 0.1 |
| A texture that's broken everywhere | as for `random` with those tiles in that order | 0.1 more |

However many levels there are, a set also adds up to 3 bytes for each. Listing it takes up to 3
bytes, and 3 more for each of its tiles, or 9 more if any set has a tile outside 0 to 1,000.
Consecutive tiles take under half a byte each.

## In a game

Call `Pack.open` (src/pack.stet) once, on the packed bytes. It builds about 0.3 MB of tables. Then
`unpack` (src/unpack.stet) fills your own array of 32-bit tiles with any level, using four spare
rows of 16-bit numbers that you lend it. The rows are padded, so ask `spare_size` how much to lend.
`unpack_level` in src/packer.stet shows the call, and AGENTS.md lists the modules that you need.

The calls are the same for a pack with sets, and give the real tiles. `Pack.open` then reads through
all the variants to check them, and `unpack` uses about 20 KB more of the stack.

A few bytes can describe a huge level, so look at its width and height before you allocate for a
stranger's pack. The command's limit on cells doesn't apply to these calls. `check_level` says
whether `unpack` would refuse a level, and needs no array. For a reader in another language, see
[FORMAT.md](FORMAT.md).

## Sizes and times

| Levels | Tiles | Bytes with `xz -9e` | Bytes in the pack | Packing | Opening | Unpacking a level |
|-|-:|-:|-:|-:|-:|-:|
| The three in examples/ | 51 | 672 | 355 | 6 ms, 15 MB | 0.1 ms | 1 µs |
| 100 generated ones, of 200 by 100 | 500 | 473,164 | 448,508 | 1.0 s, 250 MB | 0.4 ms | 35 µs |
| The same, with four grasses and a checkerboard as sets | 504 | 833,156 | 690,015 | 1.0 s, 260 MB | 1.6 ms | 130 µs |
| One of 200 by 100, a jumble of 256 broken textures | 11,463 | 45,088 | 52,694 | 44 ms, 34 MB | 1.1 ms | 530 µs |
| 100 of 100 by 100, with 300 props each | 5,008 | 219,372 | 368,881 | 21 s, 270 MB | 0.9 ms | 47 µs |
| One whose tiles never repeat | 5,000 | 1,112 | 10,435 | 0.5 s, 100 MB | 0.3 ms | 33 µs |
| A larger one like it | 65,535 | 18,612 | 148,149 | 14 s, 1.2 GB | 0.6 ms | 370 µs |

Without its sets, the third game takes 986,138 bytes. All the times come from one run on an x86-64
machine with four cores. Packing uses them all, and its time is the best of three. Opening and
unpacking are a game's calls, which use one, and unpacking is the average of 1,000 turns. These
commands measure them again, in a few minutes.

    stet build bench/game.stet -o tmp/game
    python3 bench/times.py tmp/unpaint tmp/game tmp/times

## Limits

- A level may have up to 67,108,864 cells, such as 8,192 by 8,192. Showing or writing one of that
  size takes up to about 1 GB of memory.
- Only each level's size is limited, so a tiny pack of many huge levels can fill your disk. One of
  under 2 KB can unpack to 13 GB.
- The program is meant for hundreds of tiles. A few thousand tiles of props, such as trees and
  houses, can take half a minute or more to pack.
- `pack` holds the whole list of exceptions in memory. `exceptions` holds one level's at a time,
  which takes up to 2 GB if every cell of the largest level is an exception.
- The list passes on a level's name as it is. So its escape codes reach your terminal, and a
  spreadsheet may run a name that begins with `=`, `+`, `-` or `@`.
- Names are compared byte for byte. On a disk that ignores case, `unpack --force` keeps only the
  later of A.csv and a.csv.
- A file that someone saves over the old pack or list, while the new one is being written, is lost.

### Where the search goes wrong

The search for the kinds begins with a kind for each tile, and merges them two at a time. Each merge
has to shrink the pack by itself, so the search can miss the terrain. The levels still come back,
but the pack is larger, and the list of exceptions may name tiles that are correct.

- A rare tile may stay a kind of its own, and one small level may be too little to go on.
- A layer of a thousand scattered decorations may get no merges at all, and pack worse than with
  `xz`.
- Flawless caves that are smoothed a few times, with 16 or 47 tiles for each terrain, pack within 5%
  of their true kinds' size, whatever their tiles' numbers. With 16, a game lists no more exceptions
  than it has levels. But one small level may miss the 5%, as some of 40 by 30 do.
- Very ragged caves with 16 tiles for each terrain, such as a random walk digs, or noise that's
  smoothed only once, can take up to four times the size of their true kinds.
- Dungeons with thin walls can be several percent over. Where two terrains have edges and a third
  has none, it now and then misses by more.
- It wants the smallest pack, and not the true terrain. So it lists correct tiles where that packs
  smaller, as in mazes: twelve flawless ones of 64 by 48 can list about 1,900.

## How sure it is

What's *proved* holds for every input, and what's *tested* has only been tried on many.

**Your levels come back.** This is checked on every run, before `pack` saves anything. It's proved
that a pack which passes does so in any array, and that `pack` saves only usable packs.

**Unpacking is proved.** Once a pack is open, the game's call gives just the tiles that it
describes, variants included, whatever your arrays held. It refuses just the levels that break the
format, and so does `check_level`. Both always end, and never allocate. No bytes can make opening or
unpacking panic, given arrays of the right sizes and enough memory.

**Merging and learning are proved,** for the plain levels, in runs that finish and pass the packer's
own checks. Two kinds that are tried are merged just if the complete pack shrinks, and no others are
joined or split, so it's never larger than with no merges. Counting each cell once, every rule names
the commonest tile in its pattern, and the lower tile wins a tie. A rule on all nine kinds around a
cell is added just if it paints at least three more cells correctly. The stored rules are checked by
a recount on every run. Which merges are tried, how well they find the terrain, and that packing
ends without a panic are only tested.

**Sets are proved** to be accepted just if they keep the rules above. The plain levels differ only
in having each set's lowest tile, and they alone decide the terrain, rules and exceptions. With no
sets, nothing is added to the pack. That sets come back as listed is only tested. So is the limit on
their size, with one set in up to 128 levels, and with three in one level.

**A level's exceptions are proved** to have a row each, in order, with the right place, tile and
expected tile. That every level's rows are printed or saved, that `info` counts the same, and that
asking for them doesn't change the pack are only tested.

**Your files are partly covered by proofs.** A pack that opens passes the check just if it's usable,
and until it has, the five commands that take a pack never succeed, or make or change a file. The
list is saved only if it's asked for, after its pack. It replaces an ordinary file only once that's
found to be empty or an old list, and not the new pack. The rest is only tested: the pack never
replaces a level, `unpack` replaces nothing without `--force`, a crash leaves the old pack or list
or the new one, a wrong file for the list is refused before the pack is saved, and the list is only
added to standard output or error. So are the messages and exit codes.

**The proofs take as given** what `Pack.open` reads, how each field of a pack is coded, and how a
cell's neighbors are sorted into the 47 shapes. Tests cover those with a separate reader that's
written from FORMAT.md, and with old packs, broken variants, and packs that are cut short or have a
flipped bit. Reading and writing text, such as the CSV, the sets and all that's printed, is only
tested too.
