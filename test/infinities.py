#!/usr/bin/env python3
# Checks on real cores that a build names the first infinite cell, however many bands have one.
import math
import os
import struct
import subprocess

from model import write_raster
from tool import CORE_COUNTS, PROGRAM, is_earlier, with_cores, write_earlier


def check(width, height, cells):
    """The cells are (row, column) pairs, and all the others are zeros, which take no space."""
    write_raster("raster", [[(0.0, 1)] * width], [0] * height)
    with open("raster", "r+b") as file:
        for row, column in cells:
            file.seek(12 + 2 * (row * width + column))
            file.write(struct.pack("<e", math.inf if column % 2 else -math.inf))

    row, column = min(cells)
    message = f"the cell at column {column}, row {row} is infinite; mark missing data as NaN"
    for cores in CORE_COUNTS:
        build = subprocess.run(
            [PROGRAM, "build", "raster", "pyramid"],
            env=with_cores(cores),
            capture_output=True,
            text=True,
        )
        assert (build.returncode, build.stdout) == (1, ""), (cores, build)
        assert build.stderr == f"pyramid: bad raster: {message}\n", (cores, build)
        assert is_earlier("pyramid")
        assert sorted(os.listdir()) == ["pyramid", "raster"]


os.mkdir("work")
os.chdir("work")
write_earlier("pyramid")

# Row 1,023 ends a band, so the core that has the next band finds an infinity sooner.
check(8_193, 6_001, [(1_023, 8_192)] + [(row, 0) for row in range(1_024, 6_001)])
check(8_193, 6_001, [(6_000, 8_192)])
check(1_000_001, 40, [(17, 999_999), (17, 1_000_000), (18, 0), (32, 0)])
check(1, 1_000_001, [(1_000_000, 0)])

# These go through each lane of the vector search, and each of the loops that end it.
for column in range(87):
    check(87, 1, [(0, column)])

os.remove("raster")
os.remove("pyramid")
