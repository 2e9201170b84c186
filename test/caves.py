#!/usr/bin/env python3
# Packs caves of floor and rock, each with tiles for its own edges, and compares their sizes with
# those of packs that were written with just the two true kinds.
import os
import random

from program import run

WIDTH, HEIGHT = 64, 48
HEADER = "level,x,y,tile,expected\n"

# For twelve levels, from seed 1 on.
TRUE_SIZES = {
    16: [4275, 4258, 4329, 4384, 4208, 4229, 4338, 4277, 4303, 4215,
         4259, 4313, 4341, 4347, 4319, 4171, 4214, 4294, 4221, 4377],
    47: [4330, 4312, 4384, 4438, 4263, 4285, 4392, 4332, 4358, 4270,
         4314, 4369, 4397, 4403, 4373, 4226, 4268, 4348, 4276, 4432],
}


def threes(items):
    return zip(items, items[1:], items[2:])


# The nine cells around each one, in reading order.
def blocks(ground, outside):
    edge = [outside] * (WIDTH + 2)
    rows = [edge] + [[outside, *row, outside] for row in ground] + [edge]
    return [[a + b + c for a, b, c in zip(*map(threes, band))] for band in threes(rows)]


def draw_cave(rng):
    ground = [[rng.random() < 0.48 for _ in range(WIDTH)] for _ in range(HEIGHT)]
    for _ in range(4):
        ground = [[sum(block) > 4 for block in row] for row in blocks(ground, True)]
    return ground


def look(nw, n, ne, w, e, sw, s, se):
    return se & s & e, s, sw & s & w, e, w, ne & n & e, n, nw & n & w


LOOKS = sorted({look(*(mask >> bit & 1 for bit in range(8))) for mask in range(256)})


def tile_for(block, tile_count):
    nw, n, ne, w, _, e, sw, s, se = (cell in (block[4], None) for cell in block)
    if tile_count == 16:
        return 100 * block[4] + n + 2 * w + 4 * e + 8 * s
    return 100 * block[4] + LOOKS.index(look(nw, n, ne, w, e, sw, s, se))


def paint(seed, level_count, tile_count):
    rng = random.Random(seed)
    return [
        [[tile_for(block, tile_count) for block in row] for row in blocks(draw_cave(rng), None)]
        for _ in range(level_count)
    ]


# Returns the pack's size, and the list of its exceptions.
def pack(levels):
    names = [f"l{number:02}.csv" for number in range(len(levels))]
    for name, rows in zip(names, levels):
        with open(name, "w") as file:
            file.writelines(",".join(map(str, row)) + "\n" for row in rows)
    run("pack", *names, "-o", "g.pack", "--exceptions", "odd.csv")
    with open("odd.csv", newline="") as file:
        return os.path.getsize("g.pack"), file.read()


def check(seed, level_count, tile_count, true_size):
    size, listed = pack(paint(seed, level_count, tile_count))
    game = f"seed {seed}, with {level_count} levels and {tile_count} tiles"
    assert size <= 1.05 * true_size, f"{game}: {size} bytes, against {true_size}"
    rows = listed.count("\n") - 1
    assert tile_count != 16 or rows <= level_count, f"{game}: {rows} rows"


for tile_count, sizes in TRUE_SIZES.items():
    for seed, true_size in enumerate(sizes, 1):
        check(seed, 12, tile_count, true_size)
check(1, 100, 16, 34820)
check(5, 100, 16, 34752)

# One real slip is all that's listed, in place of a list that a spreadsheet has saved.
levels = paint(5, 3, 16)
levels[1][10][10] = 7
with open("odd.csv", "wb") as file:
    file.write(b"\xef\xbb\xbflevel,x,y,tile,expected\r\nl00.csv,2,5,11,15\r\n")
assert pack(levels)[1] == run("exceptions", "g.pack").stdout == HEADER + "l01.csv,10,10,7,15\n"
