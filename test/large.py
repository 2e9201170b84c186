#!/usr/bin/env python3
# Packs a whole game's levels, and the widest, tallest and largest level that the command takes.
import os
import random

from program import run

WIDTH, HEIGHT, TERRAINS = 200, 100, 8
MAX_SIDE = 1 << 24


def round_trip(levels):
    for name, text in levels.items():
        with open(name, "w") as file:
            file.write(text)
    run("pack", *levels, "-o", "game.pack")
    run("unpack", "game.pack", "-o", "back")
    for name, text in levels.items():
        with open(f"back/{name}") as file:
            assert file.read() == text, f"{name} didn't come back"


def draw_terrain(rng):
    ground = [[0] * WIDTH for _ in range(HEIGHT)]
    for _ in range(WIDTH * HEIGHT // 60):
        kind, left, top = rng.randrange(TERRAINS), rng.randrange(WIDTH), rng.randrange(HEIGHT)
        right = min(left + rng.randint(2, 12), WIDTH)
        for row in ground[top : top + rng.randint(2, 9)]:
            row[left:right] = [kind] * (right - left)
    return ground


# A tile's thousands are its terrain. The rest says which sides and corners join it, or is an oddity.
def tile_at(ground, x, y, rng):
    kind = ground[y][x]
    if rng.randrange(200) == 0:
        return 1000 * kind + 999
    nw, n, ne, w, _, e, sw, s, se = (
        not (0 <= column < WIDTH and 0 <= row < HEIGHT) or ground[row][column] == kind
        for row in (y - 1, y, y + 1)
        for column in (x - 1, x, x + 1)
    )
    joins = [n, w, e, s, n and w and nw, n and e and ne, s and w and sw, s and e and se]
    return 1000 * kind + sum(is_joined << bit for bit, is_joined in enumerate(joins))


def paint(ground, rng):
    rows = ([tile_at(ground, x, y, rng) for x in range(WIDTH)] for y in range(HEIGHT))
    return "".join(",".join(map(str, row)) + "\n" for row in rows)


rng = random.Random(1)
grounds = {f"level{number}.csv": draw_terrain(rng) for number in range(20)}
round_trip({name: paint(ground, rng) for name, ground in grounds.items()})
assert os.path.getsize("game.pack") * 8 < len(grounds) * WIDTH * HEIGHT * 1.2, "over 1.2 bits a cell"

# The kinds are the terrains under other numbers, apart from a few rare tiles.
pairs = {}
for name, ground in grounds.items():
    for row, line in zip(ground, run("terrain", "game.pack", name).stdout.split(), strict=True):
        for pair in zip(row, line.split(","), strict=True):
            pairs[pair] = pairs.get(pair, 0) + 1
largest = sorted(pairs, key=pairs.get)[-TERRAINS:]
assert all(len(set(side)) == TERRAINS for side in zip(*largest)), largest
assert sum(map(pairs.get, largest)) > 0.999 * sum(pairs.values())

round_trip({"wide.csv": "1," * (MAX_SIDE - 1) + "2\n", "tall.csv": "1\n" * (MAX_SIDE - 1) + "3\n"})
with open("tall.csv", "a") as file:
    file.write("1\n")
result = run("pack", "tall.csv", "-o", "game.pack", exit_code=1)
assert "wide or high" in result.stderr, result.stderr

# One cell too many is refused, and the pack stays as it was.
with open("game.pack", "rb") as file:
    old_pack = file.read()
with open("over.csv", "w") as file:
    file.write(("1," * 8064 + "1\n") * 8321)
result = run("pack", "over.csv", "-o", "game.pack", exit_code=1)
assert result.stdout == "", result.stdout
assert "the level over.csv has too many cells" in result.stderr, result.stderr
with open("game.pack", "rb") as file:
    assert file.read() == old_pack

round_trip({"square.csv": ("1," * 8191 + "2\n") * 8192})

# A pack that was made by hand, whose level has just as many cells as are allowed.
with open("mod.pack", "wb") as file:
    file.write(bytes.fromhex("544d553119381c41602b045e61096c616b652e6373760f00003f00006b00"))
    file.write(bytes.fromhex("0100000e000010052a332b"))
result = run("info", "mod.pack")
assert result.stdout == (
    "kind     cells  tiles  commonest\n"
    "   0  67108864      1  5\n"
    "\n"
    "level          size  exceptions  bytes\n"
    "lake.csv  8x8388608           0      7\n"
), result.stdout
