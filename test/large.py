#!/usr/bin/env python3
# Builds large rasters on real cores, and checks every byte of each pyramid.
#
# A raster repeats one tile, whose sides are odd so that no two strips are alike. A level then
# repeats with the same period, apart from its last row and column, so the checker remembers the
# rows that it has pooled.
import functools
import math
import os
import random
import struct
import subprocess

TILE = 7
rng = random.Random(1)
tile = [
    [math.nan if rng.random() < 0.4 else rng.randrange(-64, 1024) / 8 for _ in range(TILE)]
    for _ in range(TILE)
]


@functools.cache
def pool(*children):
    count = sum(count for _, count in children)
    if count == 0:
        return (math.nan, 0)
    mean = math.fsum(mean * count for mean, count in children if count) / count
    return (struct.unpack("<e", struct.pack("<e", mean))[0], count)


def halve(rows, order):
    """Takes and returns a level as its distinct rows, and the index of the one at each height."""
    def pool_rows(pair):
        columns = [rows[index][start::2] + [(math.nan, 0)] * start for index in pair for start in (0, 1)]
        return list(map(pool, *columns))[: (len(rows[0]) + 1) // 2]

    pairs = [tuple(order[y : y + 2]) for y in range(0, len(order), 2)]
    indexes = {pair: index for index, pair in enumerate(dict.fromkeys(pairs))}
    return [pool_rows(pair) for pair in indexes], [indexes[pair] for pair in pairs]


def packed(code, values):
    return struct.pack(f"<{len(values)}{code}", *values)


def check(width, height):
    cells = [[(value, int(value == value)) for value in row] for row in tile[:height]]
    rows = [(row * (width // TILE + 1))[:width] for row in cells]
    order = [y % TILE for y in range(height)]
    with open("raster", "wb") as file:
        file.write(struct.pack("<4sII", b"NDR1", width, height))
        encoded = [packed("e", [mean for mean, _ in row]) for row in rows]
        file.writelines(encoded[index] for index in order)

    subprocess.run([os.environ["PROGRAM"], "estimate", "raster"], check=True)
    subprocess.run([os.environ["PROGRAM"], "build", "raster", "pyramid"], check=True)

    with open("pyramid", "rb") as file:
        assert file.read(12) == struct.pack("<4sII", b"NDP1", width, height)
        number = 0
        while (len(rows[0]), len(order)) != (1, 1):
            rows, order = halve(rows, order)
            number += 1
            size, code = (1, "B") if number <= 3 else (8, "Q")
            assert file.read(12) == struct.pack("<III", len(rows[0]), len(order), size)
            encoded = [
                packed("e", [mean for mean, _ in row]) + packed(code, [count for _, count in row])
                for row in rows
            ]
            for y, index in enumerate(order):
                assert file.read(len(encoded[index])) == encoded[index], (width, height, number, y)
        assert file.read() == b""

    os.remove("raster")
    os.remove("pyramid")


check(8_193, 6_001)
check(1_000_001, 1)
check(1, 1_000_001)
