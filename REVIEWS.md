# Reviews

## 2027-01-09, of a7d2fde

One small bug was found, in the size of packs with sets. No level came back changed, and
nothing panicked.

### What was tried
- 12,000 generated games, with thin levels, extreme tiles, ties, odd names and up to 256 sets. A
  reader that was written afresh from FORMAT.md got the same levels, terrain and list of exceptions
  as the commands, and a recount got the same rules.
- 20,000 packs with flipped bits or cut short, under a right checksum. `info`, `variants`,
  `exceptions` and `unpack` always agreed, and a refusal wrote nothing.
- Links, pipes, a full disk, one file in two roles, odd CSV, names that aren't UTF-8 or have 255
  bytes, 300 kills, two runs at once, and packing on one, two and four cores.
- A level of 8,192 by 8,192 with real terrain (12 s, 1.2 GB), 10,000 small levels, noise, and
  65,535 and 65,536 tiles.

### Bug
**1. Variants can add more bits than NOTES.md allows.** It says that "with thousands of cells in a
set", each adds at most 2.1, 0.8 or 0.1 bits. The levels still come back.

The input is levels of 64 by 48 that are all tile 1, but for one patch of the set's cells. In level
i, counting from 0, the patch's top left is at (i % 12, i % 7). The plain levels have 46 there.

| Levels | Patch | Cells | The tile at (x, y) | Allowed | Seen | Bytes: plain, with the set |
|-|-|-:|-|-:|-:|-|
| 12 | 16 by 16 | 3,072 | 46 + 32 × ((y + i) % 8) + (x + 3i) % 8, as `repeat 8x8` | 0.1 | 0.112 | 654, 697 |
| 100 | 8 by 6 | 4,800 | 46 + (x + y + i) % 2, as `repeat 2x2 46,47,47,46` | 0.1 | 0.113 | 2,795, 2,863 |
| 100 | 10 by 10 | 10,000 | 46 to 49, picked evenly, as `random` | 2.1 | 2.15 | 3,695, 6,388 |
| 100 | 10 by 10 | 10,000 | 47 nine times in ten, else 46, 48 or 49, as `random` | 0.8 | 0.83 | 3,695, 4,733 |

The first row has as many levels, of the same size, as the game in the ticket on variants. That
ticket promised these sizes "on games like mine", so the others may be outside it, but not outside
NOTES.md. README.md does mention the extra bytes for each level and each set.

### For the owner to decide
README.md or NOTES.md names each of these gaps. Each was tried, and could hurt a user.

1. **The list replaces a level that has a slip in its first line.** In a copy of examples/, change
   the first tile of lakes.csv to 2147483694, a flipped tile as a .tmx file spells it. Then
   `pack --exceptions *.csv -o g.pack` exits with 0, and lakes.csv now holds the list. It isn't in
   the pack, so it's lost. A blank first line, a typo or an empty field there, or rows that end with
   a lone CR, do the same.
2. **The list replaces the file of sets, or another pack.** With one file for `--variants` and
   `--exceptions`, `pack` exits with 0, and only `variants` can give the sets back. Another pack is
   lost for good.
3. **A slip may not be in the list, since the packer can take it for terrain.** In
   examples/lakes.csv, change the edge at (24, 4) from 111 to 108, and pack the three levels. That
   cell has no row, the untouched (19, 4) has one, and the list falls from 8 rows to 2, with none
   left for meadow.csv. Of 200 wrong edge tiles, put in lakes.csv one at a time, 10 had no row. Of
   200 edges that were turned into grass, none had its own. So a short list doesn't mean few slips.
4. **Two runs at once can leave one's list beside the other's pack.** It did in 48 of 200 tries.
5. **A level that's saved over the old list, while the new one is being written, is lost.** It
   happened in all 10 tries that aimed for that moment.
6. **A level named `=1+1` is listed as it is,** so a spreadsheet may run it. A name's escape codes
   reach the terminal too, where `info` hides them.
7. **Tens of thousands of tiles can be slow.** A level of 400 by 300, where half the cells are 0 at
   random and each of the rest has a tile of its own, took 99 s and 1.1 GB. On the same machine,
   65,535 tiles that never repeat took 10 s.

## 2027-01-09, a second look, of ecfeaf3

One bug was found: the search misses the terrain of ordinary caves. No level came back changed, and
nothing panicked.

### What was tried
- Games whose terrain is known, with no slips: caves, dungeons, mazes, roads, islands, platforms and
  patches, with 16 or 47 tiles for each terrain, in 3 to 100 levels. Where the pack looked large,
  it was compared with one of the true kinds, written from FORMAT.md and checked by `unpack`.
- Layers of props and of scattered tiles, flipped tiles, 40 terrains, and 5,000 small rooms.
- The program from before sets, which writes the same bytes for bench/levels.py's game and refuses a
  pack with sets. Under valgrind, which has no AVX-512, packs and levels were the same too.
- README.md's sizes, which are right, and the game's own call, through bench/game.stet.
- A level with a byte-order mark or an 18 MB row as the list's file, closed or full standard
  streams, a limit on file size, empty paths, `..`, hard links, and names that begin with a dash.

### Bug
**1. Flawless caves get a pack that's nearly twice the size, and a list full of false slips.** This
writes twelve levels of floor and rock. Each has the usual 16 tiles, chosen by its four sides.

    import random
    random.seed(1)
    W, H, NEAR = 64, 48, (-1, 0, 1)
    for i in range(12):
        g = {(x, y): random.random() < 0.48 for y in range(H) for x in range(W)}
        for _ in range(4):
            g = {(x, y): sum(g.get((x + a, y + b), 1) for a in NEAR for b in NEAR) > 4
                 for x, y in g}
        def tile(x, y):
            sides = enumerate([(x, y - 1), (x - 1, y), (x + 1, y), (x, y + 1)])
            return 100 * g[x, y] + sum((g.get(s, g[x, y]) == g[x, y]) << n for n, s in sides)
        rows = (",".join(str(tile(x, y)) for x in range(W)) for y in range(H))
        open(f"l{i:02}.csv", "w").write("\n".join(rows) + "\n")

The right answer has tiles 0 to 15 in one kind and 100 to 115 in another, give or take a rare tile.
That pack takes 4,275 bytes, and has no exceptions. SPEC.md says that the command "recovers the
simple terrain", and README.md allows for a miss only with a rare tile or "only one small level".

`pack *.csv -o g.pack` exits with 0 and writes 7,940 bytes. `info` shows seven kinds, of which one
mixes floor and rock (112, 3, 2 and 9), and `exceptions` lists 1,948 cells that are all painted
correctly. A real slip would be lost among them. The levels do come back.

| Levels | Seeds | Games where it missed | Their size, against the true kinds' | Their false rows |
|-:|-|-:|-|-|
| 12 | 1 to 20 | 20 | 1.37 to 1.94 times | 770 to 1,948 |
| 100 | 1 to 10 | 2 (seeds 1 and 5) | 1.76 and 1.35 times | 12,157 and 7,362 |

With 47 tiles for each terrain, it missed in 2 of 10 such games of twelve levels. Dungeons of rooms
and corridors, with 47 tiles each for rock, wall and floor, do it too: 100 levels took 37,934 bytes
with 4,068 false rows, where the true kinds take 33,168 with none.

### For the owner to decide
The first review's gaps still stand. These are new.

1. **Correct tiles are listed as exceptions where that makes the pack smaller.** Twelve flawless
   mazes of 64 by 48, with 16 wall tiles, list 1,914 rows. Their pack is 9,409 bytes, and the true
   kinds' is 11,333 with no rows. So SPEC.md is met, but the list is no help in finding slips.
2. **The greedy search can make no merge at all in a layer of decorations.** Take 100 levels of 100
   by 100, where nine cells in ten are -1 and the rest are any of 1,000 tiles. They pack to 316,782
   bytes, where `xz -9e` needs 250,384, and a pack with one kind 190,115. With 500 tiles it's found.
3. **A few thousand tiles can be slow too.** README.md's 5,000 that never repeat take a second. But
   100 levels of 100 by 100, each with 300 props of up to 4 by 4, took 25 s with 5,035 tiles in all.
   Two such games with about 9,400 tiles took 61 s and 105 s.
4. **A stranger's tiny pack can fill the disk,** since only each level's cells are limited. One of
   1,630 bytes, with 100 levels of 8,192 by 8,192, is usable, and keeps `info` busy for 38 s. One
   such level unpacks to 134 MB, so the whole pack would write 13 GB.
