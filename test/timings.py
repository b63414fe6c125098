#!/usr/bin/env python3
# Checks on real cores that a build's times are believable, and that an estimate comes near them.
#
# Other work on the machine only ever adds to a time, so each figure is the least that's been seen,
# and the commands are run again for as long as the figures disagree, up to a limit. The
# exception is processor time. The system may work that out from a few ticks of its clock, so it errs
# both ways, and its median is used.
import math
import random
import resource
import signal
import statistics
import subprocess
import sys
import time

from model import write_raster
from tool import PROGRAM, write_slow_raster

FACTOR = 3
TRIES = 30
LEVELS = 4  # the ones that an estimate measures


def run(*arguments):
    """Returns the first levels' times with the total, and the processor time that the program used."""
    before = resource.getrusage(resource.RUSAGE_CHILDREN)
    output = subprocess.check_output([PROGRAM, *arguments], text=True)
    after = resource.getrusage(resource.RUSAGE_CHILDREN)
    times = [float(line.split()[3]) for line in output.splitlines()[1:-1]]
    return times[:LEVELS] + [sum(times)], 1000 * (after.ru_utime - before.ru_utime)


def are_near(a, b):
    return 0 < a <= FACTOR * b and 0 < b <= FACTOR * a


def problems(built, processor, estimated):
    *levels, total = built
    if not levels[0] > levels[1] > levels[2] > 0:
        yield "a finer level has to take longer"
    if not are_near(total, processor):
        yield "pooling has to be most of the processor's work"
    if not all(map(are_near, built, estimated)):
        yield f"the estimate has to be within a factor of {FACTOR}"


def temperature(rng):
    return rng.uniform(5, 30)


def concentration(rng):
    """These span many powers of ten, so they take several times as long to pool."""
    return 10 ** rng.uniform(-6, 4)


def check(width, height, reading=temperature, empty_rows=0):
    rng = random.Random(1)
    cells = [(math.nan, 0) if rng.random() < 0.4 else (reading(rng), 1) for _ in range(width + 7)]
    rows = [cells[y : y + width] for y in range(7)] + [[(math.nan, 0)] * width]
    write_raster("raster", rows, [7 if y < empty_rows else y % 7 for y in range(height)])

    built = estimated = [math.inf] * (LEVELS + 1)
    processor = []
    for _ in range(TRIES):
        times, used = run("build", "raster", "pyramid")
        processor.append(used)
        built = list(map(min, built, times))
        estimated = list(map(min, estimated, run("estimate", "raster")[0]))
        found = list(problems(built, statistics.median(processor), estimated))
        if not found:
            return
        time.sleep(0.5)

    sys.exit(f"{width} x {height}: {found}\nbuilt: {built}\nprocessor: {processor}\nestimated: {estimated}")


def totals_if_held_up(*arguments):
    """Keeps the program suspended for most of the time. Returns its total, and its processor time."""
    before = resource.getrusage(resource.RUSAGE_CHILDREN)
    program = subprocess.Popen([PROGRAM, *arguments], stdout=subprocess.PIPE, text=True)
    while program.poll() is None:
        program.send_signal(signal.SIGSTOP)
        time.sleep(0.009)
        program.send_signal(signal.SIGCONT)
        time.sleep(0.001)

    after = resource.getrusage(resource.RUSAGE_CHILDREN)
    total = sum(float(line.split()[3]) for line in program.stdout.read().splitlines()[1:-1])
    return total, 1000 * (after.ru_utime + after.ru_stime - before.ru_utime - before.ru_stime)


def check_held_up():
    write_slow_raster("raster", 2_000_000)
    built, processor = totals_if_held_up("build", "raster", "pyramid")
    assert 0 < built <= processor, f"a build reported {built} ms, and used {processor}"
    estimated, _ = totals_if_held_up("estimate", "raster")
    assert are_near(estimated, built), f"an estimate was {estimated} ms, and a build {built}"


check_held_up()
check(12_001, 10_001)
check(1, 3_000_001)

# A map of the world has no data near the pole.
check(12_001, 6_001, concentration, empty_rows=300)
