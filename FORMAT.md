# The pack format

| Part | Size |
|-|-|
| `TMU1`, or `TMU2` if the pack has sets of variants | 4 bytes |
| The size of the front in bytes | unsigned LEB128 |
| The front: palette, rule table and directory | bits, padded with zeros to a whole byte |
| The body: every level, back to back | bits, padded likewise |
| The variants, only after `TMU2` | bits, padded likewise |
| The CRC-32 of all the above | 4 bytes, little-endian |

Bits run from the lowest of each byte, and a field's lowest bit comes first.

- `index(n)` is one of n choices, in the fewest bits that can hold n − 1.
- `number(k)` is an Exp-Golomb code of order k. Add 2^k to the value, and say that b bits follow the
  sum's top bit. The code is b − k zeros, a one, and those b bits.

## The front

    number(0)    T, how many tiles there are, up to 65,535
    number(0)    the lowest tile, as 0, -1, 1, -2… for 0, 1, 2, 3…
    number(0)    for each later tile, how many numbers were skipped
    number(0)    K, how many kinds there are, up to T
    number(0)    the order of the runs' kind codes
    for each kind:
      index(T)   its usual tile, which every shape gives unless it's listed next
      number(0)  how many shapes are listed, each as:
        number(1)  how many shapes were skipped
        index(T)   its tile
      number(0)  how many exact rules there are, each as:
        eight neighbors in reading order, each as one of:
          0                  this kind
          1 0                the last one that this rule named, or at first the outside
          1 1 index(K + 1)   a kind, where K is the outside
        index(T)   its tile
    number(0)    how many levels there are, each as:
      number(3)  the size of its name, and then its UTF-8 bytes
      number(5)  its width − 1
      number(5)  its height − 1
      number(12) how many bits of the body it takes

The format sets no limit on a level's cells or its name. But the `unpaint` command refuses a pack if
a level has over 67,108,864 cells, if two have the same name, or if a name is empty, is `.` or `..`,
or has a slash or a NUL.

## A level

    runs, which go on from one row to the next until they've covered the level, each as:
      number(the kinds' order)  its kind. The kinds with most runs have the lowest numbers
      number(2)                 its length − 1
    number(0)    E, how many exceptions there are, each as:
      number(g)  how many cells were skipped, where g is log2(cells / E), rounded down
      index(T)   its tile

## Choosing a cell's tile

An exception wins. Otherwise it's the exact rule for the nine kinds around the cell, if there is
one, and otherwise its kind's rule for its shape.

To find the shape, make a mask with a bit for each neighbor, lowest first in reading order. Set it
if the neighbor has the cell's kind or is outside the level. Then clear each corner's bit unless
both sides next to it are set. That leaves 47 possible masks, which are numbered in rising order.

## The variants

These begin at the byte after the body, whose size the directory gives.

    number(0)      how many sets there are − 1, up to 256 sets, each as:
      index(2)     1 for a texture, and 0 for tiles in any order
      number(0)    a texture's width − 1, or else how many tiles are listed − 1
      number(0)    only for a texture, its height − 1
      the listed tiles, up to 64, each as one of:
        0 number(0)  a tile that's new to this set, as 0, -1, 1, -2… past the number that follows
                     the last new tile of any set. The first of all counts from 0
        1 index(n)   one of the n different tiles that this set has listed so far
    for each set:
      number(0)    in how many levels it varies. If that's none, nothing follows
      its C choices, which are at least two of its different tiles, in the order first listed:
        1                  all of them
        0 and a bit each   those whose bit is 1
      for each of those levels:
        number(0)     how many levels were skipped
        index(C + L)  the guess. L is how many tiles a texture lists, and 0 for another set
        number(0)     0 if no picks follow, 1 if they skip no cells, or else 2 + g, with g up to 48
        number(6)     how many picks there are − 1, each as:
          number(g)   if there's a g, how many of the set's cells were skipped
          index(C)    its choice

A set has at least two different tiles, no tile is in two sets, and only a texture lists one twice.

The front and the body give each cell a *plain* tile, as above. A set's cells are those whose plain
tile is in the set, in reading order, and the picks go to them in turn. A cell with a pick has that
choice, and any other has the guess. In a level where the set doesn't vary, all have its lowest tile.

A guess below C is that choice. The guess C + s is the texture, with its listed tile number s at the
level's top left. If it's W by H, cell (x, y) has its column (x + s) % W and row (y + s / W) % H.

A pick has to fall within as many cells as the whole level has. One that's past the set's last cell
has no effect, so that a pack can be checked without painting its levels.
