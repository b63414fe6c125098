# A model of the pyramid for rasters that have few distinct rows, which the scripts here share.
#
# A level is its distinct rows, and the index of the one at each height. A cell is a mean and a count.
import decimal
import functools
import math
import os
import struct


@functools.cache
def pool(*children):
    count = sum(count for _, count in children)
    if count == 0:
        return (math.nan, 0)
    mean = math.fsum(mean * count for mean, count in children if count) / count
    return (struct.unpack("<e", struct.pack("<e", mean))[0], count)


def halve(rows, order):
    def pool_rows(pair):
        columns = [rows[index][start::2] + [(math.nan, 0)] * start for index in pair for start in (0, 1)]
        return list(map(pool, *columns))[: (len(rows[0]) + 1) // 2]

    pairs = [tuple(order[y : y + 2]) for y in range(0, len(order), 2)]
    indexes = {pair: index for index, pair in enumerate(dict.fromkeys(pairs))}
    return [pool_rows(pair) for pair in indexes], [indexes[pair] for pair in pairs]


def packed(code, values):
    return struct.pack(f"<{len(values)}{code}", *values)


def write_raster(path, rows, order):
    """Leaves a gap in the file for each row of zeros, so that those take no space."""
    encoded = [packed("e", [mean for mean, _ in row]) for row in rows]
    is_zero = [not any(row) for row in encoded]
    with open(path, "wb") as file:
        file.write(struct.pack("<4sII", b"NDR1", len(rows[0]), len(order)))
        for index in order:
            if is_zero[index]:
                file.seek(len(encoded[index]), os.SEEK_CUR)
            else:
                file.write(encoded[index])
        file.truncate()


def check_pyramid(path, rows, order):
    """Compares every byte, and returns the top cell."""
    width, height = len(rows[0]), len(order)
    with open(path, "rb") as file:
        assert file.read(12) == struct.pack("<4sII", b"NDP1", width, height)
        number = 0
        while (len(rows[0]), len(order)) != (1, 1):
            rows, order = halve(rows, order)
            number += 1
            size, code = (1, "B") if number <= 3 else (8, "Q")
            assert file.read(12) == struct.pack("<III", len(rows[0]), len(order), size)
            encoded = [
                packed("e", [mean for mean, _ in row]) + packed(code, [count for _, count in row])
                for row in rows
            ]
            for y, index in enumerate(order):
                assert file.read(len(encoded[index])) == encoded[index], (width, height, number, y)
        assert file.read() == b""

    return rows[order[0]][0]


@functools.cache
def mean_text(mean, hole):
    return hole if math.isnan(mean) else format(decimal.Decimal(mean + 0.0), "f")


def export_lines(rows, order, number, window, has_counts, nodata):
    """Takes the rows of level `number`."""
    column, row, width, height = window
    left, right = column >> number, math.ceil((column + width) / 2**number)
    top, bottom = row >> number, math.ceil((row + height) / 2**number)
    hole = "-99999" if nodata is None else str(nodata)
    lines = [
        " ".join(str(count) if has_counts else mean_text(mean, hole) for mean, count in cells[left:right])
        for cells in rows
    ]
    header = [
        f"ncols {right - left}",
        f"nrows {bottom - top}",
        f"xllcorner {left << number}",
        f"yllcorner {-bottom << number}",
        f"cellsize {1 << number}",
        f"NODATA_value {hole}",
    ]

    return header + [lines[index] for index in order[top:bottom]]
