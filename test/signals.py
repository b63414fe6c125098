#!/usr/bin/env python3
# Asks builds on real cores to stop, and checks that they do, and leave nothing behind.
import os
import signal
import subprocess
import time

from model import check_pyramid, write_raster

# A narrow raster is slow to pool for its size, so there's time to stop it. Zeros take no space.
ROWS, ORDER = [[(0.0, 1)] * 31], [0] * 4_000_000


def exit_code_after(number, cores, disposition=signal.SIG_DFL):
    """Sends the signal as soon as the build has made its draft."""
    with open("pyramid", "w") as file:
        file.write("NDP1, earlier")

    build = subprocess.Popen(
        [os.environ["PROGRAM"], "build", "raster", "pyramid"],
        env={**os.environ, "STET_CORES": str(cores)},
        preexec_fn=lambda: signal.signal(number, disposition),
        stderr=subprocess.PIPE,
    )
    while len(os.listdir()) == 2:
        assert build.poll() is None, "it ended before a draft was seen"
        time.sleep(0.001)

    build.send_signal(number)
    assert build.communicate()[1] == b""
    assert sorted(os.listdir()) == ["pyramid", "raster"], (number, cores, os.listdir())
    return build.returncode


os.mkdir("work")
os.chdir("work")
write_raster("raster", ROWS, ORDER)
for number in [signal.SIGINT, signal.SIGTERM, signal.SIGHUP]:
    for cores in [1, 2]:
        assert exit_code_after(number, cores) == -number
        assert open("pyramid", "rb").read(14) == b"NDP1, earlier", "it went on to the end"

# Under nohup, a build outlives its terminal.
assert exit_code_after(signal.SIGHUP, 2, signal.SIG_IGN) == 0
check_pyramid("pyramid", ROWS, ORDER)

os.remove("raster")
os.remove("pyramid")
