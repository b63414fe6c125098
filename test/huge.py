#!/usr/bin/env python3
# Builds a raster whose pyramid is over 4 GiB and whose top count is over 2^32, and checks every byte.
# Then it exports a part of each level.
#
# Most rows are zeros, which take no space in the raster. Their counts aren't zero, so a range of the
# pyramid that was skipped would still show.
import math
import os
import random
import shutil
import subprocess
import sys

from model import check_pyramid, halve, write_raster
from tool import PROGRAM, check_export

SIDE = 70_001
SPACE_NEEDED = 6_000_000_000

if shutil.disk_usage(".").free < SPACE_NEEDED:
    with open(os.environ["SKIP_FILE"], "w") as file:
        file.write("the pyramid needs 6 GB of disk")
    sys.exit()

rng = random.Random(1)


def marked_row(y):
    """Has no holes above or left of 65,536, so that one cell of level 16 covers exactly 2^32."""
    tile = [rng.randrange(-1_000, 30_000) // 16 * 16.0 for _ in range(7)]
    return [
        (math.nan, 0) if max(x, y) >= 65_536 and x % 3 == 0 else (tile[x % 7], 1)
        for x in range(SIDE)
    ]


# These are at the edges, where the raster passes 4 GiB and 8 GiB, where level 1 passes 2 GiB, and
# beside row 65,536. Level 2 passes 4 GiB above row 47,216.
marks = [0, 30_677, 30_678, 40_903, 47_216, 61_355, 65_535, 65_536, SIDE - 1]
rows = [[(0.0, 1)] * SIDE] + [marked_row(y) for y in marks]
order = [marks.index(y) + 1 if y in marks else 0 for y in range(SIDE)]

write_raster("raster", rows, order)
subprocess.run([PROGRAM, "estimate", "raster"], check=True)
subprocess.run([PROGRAM, "build", "raster", "pyramid"], check=True)
assert os.path.getsize("pyramid") > 1 << 32
mean, count = check_pyramid("pyramid", rows, order)
assert mean > 0 and count > 1 << 32, (mean, count)

# The corner of each level, of a million cells where it has that many. Other scripts are running, so
# only the best of three times is judged.
for number in range(1, 18):
    rows, order = halve(rows, order)
    side = min(1_000 << number, SIDE)
    window = (SIDE - side, SIDE - side, side, side)
    seconds = [check_export("pyramid", rows, order, number, window, c) for c in [False, True, False]]
    assert min(seconds) < 1, (number, seconds)
    seconds = [check_export("pyramid", rows, order, number, window, nodata=-9999) for _ in range(3)]
    assert min(seconds) < 1, (number, seconds)

os.remove("raster")
os.remove("pyramid")
