#!/usr/bin/env python3
# Asks builds on real cores to stop, and checks that they do, and leave nothing behind.
import os
import signal

from model import check_pyramid
from tool import is_earlier, start_build, write_earlier, write_slow_raster


def exit_code_after(number, cores, disposition=signal.SIG_DFL):
    """Sends the signal as soon as the build has made its draft."""
    write_earlier("pyramid")
    build = start_build("raster", "pyramid", cores, preexec_fn=lambda: signal.signal(number, disposition))
    build.send_signal(number)
    assert build.communicate()[1] == ""
    assert sorted(os.listdir()) == ["pyramid", "raster"], (number, cores, os.listdir())
    return build.returncode


os.mkdir("work")
os.chdir("work")
rows, order = write_slow_raster("raster")
for number in [signal.SIGINT, signal.SIGTERM, signal.SIGHUP]:
    for cores in [1, 2]:
        assert exit_code_after(number, cores) == -number
        assert is_earlier("pyramid"), "it went on to the end"

# Under nohup, a build outlives its terminal.
assert exit_code_after(signal.SIGHUP, 2, signal.SIG_IGN) == 0
check_pyramid("pyramid", rows, order)

os.remove("raster")
os.remove("pyramid")
