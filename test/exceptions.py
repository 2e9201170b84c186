#!/usr/bin/env python3
# Lists the exceptions of the widest, tallest and largest level that the command takes.
from program import run

MAX_SIDE = 1 << 24


# The level is all 2, but for an 8 in every thousandth cell, up to the very last.
def check(width, height):
    cells = width * height
    slips = range((cells - 1) % 1000, cells, 1000)
    text = bytearray((b"2," * (width - 1) + b"2\n") * height)
    for cell in slips:
        text[2 * cell] = ord("8")
    with open("level.csv", "wb") as file:
        file.write(text)

    run("pack", "level.csv", "--variants", "sets.txt", "-o", "game.pack", "--exceptions", "odd.csv")
    rows = (f"level.csv,{cell % width},{cell // width},8,1\n" for cell in slips)
    wanted = "level,x,y,tile,expected\n" + "".join(rows)
    with open("odd.csv", newline="") as file:
        assert file.read() == wanted, "the saved list is wrong"
    assert run("exceptions", "game.pack").stdout == wanted, "the printed list is wrong"
    assert run("info", "game.pack").stdout.split()[-2] == str(len(slips))


with open("sets.txt", "w") as file:
    file.write("random 2,1\nrandom 7,8\n")
check(MAX_SIDE, 1)
check(1, MAX_SIDE)
check(8192, 8192)
