# Reviews

## 2027-01-09, of a7d2fde

One small bug was found, in the size of packs with sets. No level came back changed, and
nothing panicked.

### What was tried
- 12,000 generated games, with thin levels, extreme tiles, ties, odd names and up to 256 sets. A
  reader that was written afresh from FORMAT.md got the same levels, terrain and list of exceptions
  as the commands, and a recount got the same rules.
- 20,000 packs with flipped bits or cut short, under a right checksum. `info`, `variants`,
  `exceptions` and `unpack` always agreed, and a refusal wrote nothing.
- Links, pipes, a full disk, one file in two roles, odd CSV, names that aren't UTF-8 or have 255
  bytes, 300 kills, two runs at once, and packing on one, two and four cores.
- A level of 8,192 by 8,192 with real terrain (12 s, 1.2 GB), 10,000 small levels, noise, and
  65,535 and 65,536 tiles.

### Bug
**1. Variants can add more bits than NOTES.md allows.** It says that "with thousands of cells in a
set", each adds at most 2.1, 0.8 or 0.1 bits. The levels still come back.

The input is levels of 64 by 48 that are all tile 1, but for one patch of the set's cells. In level
i, counting from 0, the patch's top left is at (i % 12, i % 7). The plain levels have 46 there.

| Levels | Patch | Cells | The tile at (x, y) | Allowed | Seen | Bytes: plain, with the set |
|-|-|-:|-|-:|-:|-|
| 12 | 16 by 16 | 3,072 | 46 + 32 × ((y + i) % 8) + (x + 3i) % 8, as `repeat 8x8` | 0.1 | 0.112 | 654, 697 |
| 100 | 8 by 6 | 4,800 | 46 + (x + y + i) % 2, as `repeat 2x2 46,47,47,46` | 0.1 | 0.113 | 2,795, 2,863 |
| 100 | 10 by 10 | 10,000 | 46 to 49, picked evenly, as `random` | 2.1 | 2.15 | 3,695, 6,388 |
| 100 | 10 by 10 | 10,000 | 47 nine times in ten, else 46, 48 or 49, as `random` | 0.8 | 0.83 | 3,695, 4,733 |

The first row has as many levels, of the same size, as the game in the ticket on variants. That
ticket promised these sizes "on games like mine", so the others may be outside it, but not outside
NOTES.md. README.md does mention the extra bytes for each level and each set.

### For the owner to decide
README.md or NOTES.md names each of these gaps. Each was tried, and could hurt a user.

1. **The list replaces a level that has a slip in its first line.** In a copy of examples/, change
   the first tile of lakes.csv to 2147483694, a flipped tile as a .tmx file spells it. Then
   `pack --exceptions *.csv -o g.pack` exits with 0, and lakes.csv now holds the list. It isn't in
   the pack, so it's lost. A blank first line, a typo or an empty field there, or rows that end with
   a lone CR, do the same.
2. **The list replaces the file of sets, or another pack.** With one file for `--variants` and
   `--exceptions`, `pack` exits with 0, and only `variants` can give the sets back. Another pack is
   lost for good.
3. **A slip may not be in the list, since the packer can take it for terrain.** In
   examples/lakes.csv, change the edge at (24, 4) from 111 to 108, and pack the three levels. That
   cell has no row, the untouched (19, 4) has one, and the list falls from 8 rows to 2, with none
   left for meadow.csv. Of 200 wrong edge tiles, put in lakes.csv one at a time, 10 had no row. Of
   200 edges that were turned into grass, none had its own. So a short list doesn't mean few slips.
4. **Two runs at once can leave one's list beside the other's pack.** It did in 48 of 200 tries.
5. **A level that's saved over the old list, while the new one is being written, is lost.** It
   happened in all 10 tries that aimed for that moment.
6. **A level named `=1+1` is listed as it is,** so a spreadsheet may run it. A name's escape codes
   reach the terminal too, where `info` hides them.
7. **Tens of thousands of tiles can be slow.** A level of 400 by 300, where half the cells are 0 at
   random and each of the rest has a tile of its own, took 99 s and 1.1 GB. On the same machine,
   65,535 tiles that never repeat took 10 s.
