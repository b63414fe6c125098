#!/usr/bin/env python3
# Exports on real cores, to real pipes and devices.
import math
import os
import signal
import struct
import subprocess

from model import halve, write_raster
from tool import CORE_COUNTS, PROGRAM, check_export, with_cores

EXPORT = [PROGRAM, "export", "pyramid", "--level", "1"]

# Level 1 has every finite half float and a hole in each row, moved along by one from the last.
readings = [x for x in struct.unpack("<65536e", struct.pack("<65536H", *range(65536))) if math.isfinite(x)]
cells = [(reading, 1) for reading in readings] + [(math.nan, 0)]
rows = [[cell for cell in cells[y:] + cells[:y] for _ in range(2)] for y in range(3)]
order = [y // 2 % 3 for y in range(10)]
write_raster("raster", rows, order)
subprocess.run([PROGRAM, "build", "raster", "pyramid"], check=True)
for nodata in [None, -9999, 65505]:
    check_export("pyramid", *halve(rows, order), 1, (0, 0, len(rows[0]), len(order)), nodata=nodata)


def expect_refusal(options, exit_code, message):
    for cores in CORE_COUNTS:
        result = subprocess.run(EXPORT + options, capture_output=True, env=with_cores(cores))
        assert (result.returncode, result.stdout) == (exit_code, b"")
        assert result.stderr.decode() == f"pyramid: {message}\n"


# Every row has these readings, so only the first row's may be named.
for nodata in [0, -32768, 65504]:
    cell = f"the cell at column {readings.index(nodata)}, row 0 of level 1"
    message = f"{cell} is {nodata}, and would be mistaken for a hole; choose another --nodata"
    expect_refusal(["--nodata", str(nodata)], 2, message)

if os.path.exists("/dev/full"):
    with open("/dev/full", "w") as full:
        assert subprocess.run(EXPORT, stdout=full).returncode == 1

assert subprocess.run(EXPORT, preexec_fn=lambda: os.close(1)).returncode == 1

# The export is far larger than a pipe holds, so it's still writing.
with subprocess.Popen(EXPORT, stdout=subprocess.PIPE) as export:
    export.stdout.readline()
    export.stdout.close()
    assert export.wait(30) == 1

with subprocess.Popen(EXPORT, stdout=subprocess.PIPE) as export:
    export.stdout.readline()
    export.send_signal(signal.SIGTERM)
    assert export.wait(30) == -signal.SIGTERM

# Every cell of the last row is damaged from this column on, so a later patch is refused sooner.
with open("pyramid", "r+b") as file:
    file.seek(24 + 4 * 3 * len(cells) + 2 * len(cells) + 8_191)
    file.write(b"\5" * (len(cells) - 8_191))

for options in [[], ["--nodata", "0"]]:
    expect_refusal(options, 1, "bad pyramid: the cell at column 8191, row 4 of level 1 is damaged")
