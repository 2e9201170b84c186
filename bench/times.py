#!/usr/bin/env python3
# Measures the games in README.md's table, all in one run.
import argparse
import glob
import os
import random
import subprocess
import sys
import time

parser = argparse.ArgumentParser()
parser.add_argument("unpaint", help="the built command")
parser.add_argument("game", help="the built bench/game.stet")
parser.add_argument("folder", help="where to write the levels and their packs")
options = parser.parse_args()

PROJECT = os.path.join(os.path.dirname(__file__), "..")
rng = random.Random(1)


def listing(tiles):
    return ",".join(map(str, tiles)) + "\n"


def write(folder, levels, sets=None):
    os.makedirs(folder, exist_ok=True)
    for number, rows in enumerate(levels):
        with open(f"{folder}/level{number:03}.csv", "w") as file:
            file.writelines(map(listing, rows))
    if sets:
        with open(f"{folder}/sets.txt", "w") as file:
            file.writelines(sets)


def examples(folder):
    os.makedirs(folder, exist_ok=True)
    subprocess.run(["cp", *glob.glob(f"{PROJECT}/examples/*.csv"), folder], check=True)


def generated(folder, *flags):
    subprocess.run([sys.executable, f"{PROJECT}/bench/levels.py", folder, *flags], check=True)


def generated_variants(folder):
    generated(folder, "--variants")


# Each cell has any tile of any of 256 textures.
def broken_textures(folder):
    sets = [f"repeat 8x8 {listing(range(64 * n, 64 * n + 64))}" for n in range(256)]
    write(folder, [[rng.choices(range(64 * 256), k=200) for _ in range(100)]], sets)


def unrepeated_5000(folder):
    write(folder, [[range(100 * y, 100 * y + 100) for y in range(50)]])


def unrepeated_65535(folder):
    write(folder, [[range(257 * y, 257 * y + 257) for y in range(255)]])


# Each level is empty but for 300 props of up to 4 by 4, which may overlap.
def props(folder):
    shapes, tile_count = [], 0
    while tile_count < 5000:
        width, height = rng.randint(1, 4), rng.randint(1, 4)
        shapes.append((width, height, tile_count))
        tile_count += width * height

    def scatter():
        rows = [[-1] * 100 for _ in range(100)]
        for width, height, first in rng.choices(shapes, k=300):
            left, top = rng.randrange(101 - width), rng.randrange(101 - height)
            for at in range(width * height):
                rows[top + at // width][left + at % width] = first + at
        return rows

    write(folder, (scatter() for _ in range(100)))


# Returns the seconds and the megabytes that it took.
def pack(arguments):
    start = time.monotonic()
    child = subprocess.Popen([options.unpaint, "pack", *arguments], stderr=subprocess.DEVNULL)
    _, status, usage = os.wait4(child.pid, 0)
    assert status == 0, "packing failed"
    return time.monotonic() - start, usage.ru_maxrss * 1024 / 1e6


def measure(make):
    folder = f"{options.folder}/{make.__name__}"
    make(folder)
    levels, out = sorted(glob.glob(f"{folder}/*.csv")), f"{folder}.pack"
    sets = [f"--variants={path}" for path in glob.glob(f"{folder}/sets.txt")]
    seconds, megabytes = min(pack([*levels, *sets, "-o", out]) for _ in range(3))
    print(f"{make.__name__}: {os.path.getsize(out):,} bytes, {seconds:.3f} s, {megabytes:.0f} MB")
    print(f"unpacking all {len(levels)} levels in each turn:", flush=True)
    subprocess.run([options.game, out], stdout=subprocess.DEVNULL, check=True)


for make in (examples, generated, generated_variants, broken_textures, props, unrepeated_5000,
             unrepeated_65535):
    measure(make)
