#!/usr/bin/env python3
# Packs the widest, tallest and largest level that the command takes, with every cell in a set.
import os
import random

from program import run

MAX_SIDE = 1 << 24


def write(name, text):
    with open(name, "w") as file:
        file.write(text)


def listing(tiles):
    return ",".join(map(str, tiles))


# Returns the pack's size in bits.
def round_trip(text):
    write("level.csv", text)
    run("pack", "level.csv", "--variants", "sets.txt", "-o", "game.pack")
    run("unpack", "game.pack", "-o", "back", "--force")
    with open("back/level.csv") as file:
        assert file.read() == text, "the level didn't come back"
    assert run("variants", "game.pack").stdout == sets
    return 8 * os.path.getsize("game.pack")


# The most sets, and all but two are of the largest size.
sets = "random 1,2,3,4\nrepeat 2x2 5,6,7,8\n"
sets += "".join(f"repeat 8x8 {listing(range(64 * n, 64 * n + 64))}\n" for n in range(2, 256))
write("sets.txt", sets)

# Textures that are broken only in their last cell.
assert round_trip("8,7," * (MAX_SIDE // 2 - 1) + "8,5\n") < 0.01 * MAX_SIDE
assert round_trip("8\n6\n" * (MAX_SIDE // 2 - 1) + "8\n5\n") < 0.01 * MAX_SIDE

rng = random.Random(1)
rows = "".join(listing(rng.choices([1, 2, 3, 4], k=8192)) + "\n" for _ in range(64))
assert round_trip(rows * 128) < 2.01 * 8192 * 8192
assert "   0  67108864      4  " in run("info", "game.pack").stdout
