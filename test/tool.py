# What the scripts here share for running the built program.
import os
import subprocess
import time

from model import export_lines, write_raster

PROGRAM = os.environ["PROGRAM"]

# A build may replace this, since it begins as a pyramid does.
EARLIER = b"NDP1, earlier"

CORE_COUNTS = [1, 2, 4, 64]


def with_cores(count):
    """The environment in which the program uses this many threads."""
    return {**os.environ, "STET_CORES": str(count)}


def write_earlier(path):
    with open(path, "wb") as file:
        file.write(EARLIER)


def is_earlier(path):
    with open(path, "rb") as file:
        return file.read(len(EARLIER) + 1) == EARLIER


def write_slow_raster(path, height=4_000_000):
    """Returns its rows and their order.

    A narrow raster is slow to pool for its size, so there's time to interrupt its build. Its cells
    are zeros, which take no space.
    """
    rows, order = [[(0.0, 1)] * 31], [0] * height
    write_raster(path, rows, order)
    return rows, order


def start_build(raster, pyramid, cores, draft_size=0, **options):
    """Returns the running build, once it has a draft of at least this size."""
    folder = os.path.dirname(pyramid) or "."
    names = set(os.listdir(folder))
    build = subprocess.Popen(
        [PROGRAM, "build", raster, pyramid],
        env=with_cores(cores),
        stdout=subprocess.PIPE,
        stderr=subprocess.PIPE,
        text=True,
        **options,
    )
    while not any(os.path.getsize(f"{folder}/{name}") >= draft_size for name in set(os.listdir(folder)) - names):
        assert build.poll() is None, "it ended before a draft was seen"
        time.sleep(0.001)

    return build


def check_export(path, rows, order, number, window, has_counts=False, nodata=None):
    """Takes the rows of level `number`, and compares all of an export. Returns its seconds."""
    options = ["--level", str(number), "--window", *map(str, window)] + ["--counts"] * has_counts
    if nodata is not None:
        options += ["--nodata", str(nodata)]
    start = time.monotonic()
    output = subprocess.check_output([PROGRAM, "export", *options, path])
    seconds = time.monotonic() - start
    expected = export_lines(rows, order, number, window, has_counts, nodata)
    assert output.decode().split("\n") == expected + [""], options
    return seconds
