# Notes

## Open questions
- **What is a "pattern of neighboring kinds"?** Here a rule's pattern is one of two things. A
  *shape* is a cell's kind and which of its eight neighbors share that kind, as in the usual 47-tile
  sets. An *exact pattern* is all nine kinds. Every shape has a rule. An exact pattern gets its own,
  which wins, only if that paints at least three more cells correctly. In a trial, giving a rule to
  every exact pattern stopped the merges early, and left packs up to four times as large.
- **What does a level file look like?** The spec doesn't say. It's CSV, as the Tiled editor exports
  one layer, and a tile is any signed 32-bit number, so that -1 and flipped tiles survive.

## Rules that must always hold
1. Every level comes back tile for tile, including its borders and deliberate oddities.
2. Each neighbor pattern's rule names the tile seen most often there.
3. Two kinds are merged only when the complete packed size falls.
4. A level unpacks into the game's own array, using only a few spare rows.
5. A damaged pack is refused, and no pack can crash the game's unpacker.
6. Packing never writes over one of my levels, or leaves half a pack.

## Other rules
