#!/usr/bin/env python3
# Paints a whole game's levels: patches of nine terrains on grass, trees, houses and oddities.
import argparse
import os
import random

WIDTH, HEIGHT, TERRAINS, PROPS_PER_LEVEL = 200, 100, 9, 60
PROP_SIZES = [(2, 2), (2, 2), (2, 3), (2, 3), (3, 2), (3, 3), (3, 4), (4, 3)]
AROUND = [(dx, dy) for dy in (-1, 0, 1) for dx in (-1, 0, 1) if dx or dy]


def look(mask):
    nw, n, ne, w, e, sw, s, se = (mask >> bit & 1 for bit in range(8))
    return se & s & e, s, sw & s & w, e, w, ne & n & e, n, nw & n & w


# Tile 0 is grass. Then come each terrain's 47 tiles, the props' tiles, and a few for oddities alone.
LOOKS = sorted(set(map(look, range(256))))
SHAPES = [LOOKS.index(look(mask)) for mask in range(256)]
PROPS, first_spare_tile = [], 1 + 47 * TERRAINS
for size in PROP_SIZES:
    PROPS.append((*size, first_spare_tile))
    first_spare_tile += size[0] * size[1]
TILE_COUNT = first_spare_tile + 17


# Half of the patches are ovals, and half are rectangles.
def draw_terrain(rng):
    ground, grass = [[0] * WIDTH for _ in range(HEIGHT)], WIDTH * HEIGHT
    while 2 * grass > WIDTH * HEIGHT:
        kind, w, h = rng.randint(1, TERRAINS), rng.randint(3, 15), rng.randint(3, 15)
        left, top = rng.randrange(WIDTH) - w // 2, rng.randrange(HEIGHT) - h // 2
        is_oval = rng.random() < 0.5
        for y in range(max(top, 0), min(top + h, HEIGHT)):
            for x in range(max(left, 0), min(left + w, WIDTH)):
                across, down = (2 * (x - left) + 1 - w) / w, (2 * (y - top) + 1 - h) / h
                if not is_oval or across**2 + down**2 <= 1:
                    grass -= ground[y][x] == 0
                    ground[y][x] = kind
    return ground


def tile_at(ground, x, y):
    kind, mask = ground[y][x], 0
    if kind == 0:
        return 0
    for bit, (dx, dy) in enumerate(AROUND):
        if not (0 <= x + dx < WIDTH and 0 <= y + dy < HEIGHT) or ground[y + dy][x + dx] == kind:
            mask |= 1 << bit
    return 1 + 47 * (kind - 1) + SHAPES[mask]


# Grass gets four looks, and the middle of the first terrain becomes a checkerboard.
GRASSES, FLOORS = [0, 1000, 1001, 1002], [1 + SHAPES[255], 1003]
SETS = "random {},{},{},{}\n".format(*GRASSES) + "repeat 2x2 {0},{1},{1},{0}\n".format(*FLOORS)


def vary(rows, rng):
    start = rng.randrange(2)
    for y, row in enumerate(rows):
        for x, tile in enumerate(row):
            if tile == GRASSES[0]:
                row[x] = rng.choice(GRASSES)
            elif tile == FLOORS[0]:
                row[x] = FLOORS[(start + x + y) % 2]


def paint(rng, first_oddity, has_variants):
    ground = draw_terrain(rng)
    rows = [[tile_at(ground, x, y) for x in range(WIDTH)] for y in range(HEIGHT)]
    for _ in range(PROPS_PER_LEVEL):
        w, h, first = rng.choice(PROPS)
        left, top = rng.randrange(WIDTH - w + 1), rng.randrange(HEIGHT - h + 1)
        for at in range(w * h):
            rows[top + at // w][left + at % w] = first + at
    for row in rows:
        for x in range(WIDTH):
            if rng.randrange(100) == 0:
                row[x] = rng.randrange(first_oddity, TILE_COUNT)
    if has_variants:
        vary(rows, rng)
    return "".join(",".join(map(str, row)) + "\n" for row in rows)


parser = argparse.ArgumentParser()
parser.add_argument("folder")
parser.add_argument("--seed", type=int, default=1)
parser.add_argument("--own-oddities", action="store_true", help="give oddities tiles of their own")
parser.add_argument("--variants", action="store_true", help="vary the ground, and write sets.txt")
options = parser.parse_args()

rng = random.Random(options.seed)
os.makedirs(options.folder, exist_ok=True)
for number in range(100):
    with open(f"{options.folder}/level{number:03}.csv", "w") as file:
        file.write(paint(rng, first_spare_tile if options.own_oddities else 0, options.variants))
if options.variants:
    with open(f"{options.folder}/sets.txt", "w") as file:
        file.write(SETS)
