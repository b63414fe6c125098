#!/usr/bin/env python3
# Builds large rasters on real cores, and checks every byte of each pyramid, and exports from it.
#
# A raster repeats one tile, whose sides are odd so that no two strips are alike. A level then
# repeats with the same period, apart from its last row and column, so the checker remembers the
# rows that it has pooled.
import math
import os
import random
import subprocess

from model import check_pyramid, halve, write_raster
from tool import PROGRAM, check_export

TILE = 7
rng = random.Random(1)
tile = [
    [math.nan if rng.random() < 0.4 else rng.randrange(-64, 1024) / 8 for _ in range(TILE)]
    for _ in range(TILE)
]


def check(width, height):
    cells = [[(value, int(value == value)) for value in row] for row in tile[:height]]
    rows = [(row * (width // TILE + 1))[:width] for row in cells]
    order = [y % TILE for y in range(height)]
    write_raster("raster", rows, order)
    subprocess.run([PROGRAM, "estimate", "raster"], check=True)
    subprocess.run([PROGRAM, "build", "raster", "pyramid"], check=True)
    check_pyramid("pyramid", rows, order)
    for number in range(1, 6):
        rows, order = halve(rows, order)
        window = (width // 3, height // 3, width - width // 3, height - height // 3)
        check_export("pyramid", rows, order, number, window, has_counts=number % 2 == 0)
    os.remove("raster")
    os.remove("pyramid")


check(8_193, 6_001)
check(1_000_001, 1)
check(1, 1_000_001)
