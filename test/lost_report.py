#!/usr/bin/env python3
# Checks how a build, an estimate and the help end if what they print is lost. export.py does exports.
import os
import signal
import subprocess

from model import check_pyramid, write_raster
from tool import PROGRAM, write_earlier

ROWS, ORDER = [[(1.0, 1)] * 9], [0] * 9


def check(output, exit_code):
    write_earlier("pyramid")
    for arguments in [["build", "raster", "pyramid"], ["estimate", "raster"], ["--help"]]:
        result = subprocess.run([PROGRAM, *arguments], stdout=output, stderr=subprocess.PIPE)
        assert result.returncode == exit_code, result

    check_pyramid("pyramid", ROWS, ORDER)


write_raster("raster", ROWS, ORDER)
if os.path.exists("/dev/full"):
    with open("/dev/full", "w") as full:
        check(full, 101)

reader, writer = os.pipe()
os.close(reader)
check(writer, -signal.SIGPIPE)
