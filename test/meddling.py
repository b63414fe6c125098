#!/usr/bin/env python3
# Suspends builds on a real disk, kills them or changes their output, and checks what's left.
import atexit
import os
import signal
import socket
import struct
import subprocess

from model import write_raster
from tool import PROGRAM, is_earlier, start_build, write_earlier, write_slow_raster

ACL = "system.posix_acl_access"


def suspended_build():
    """Starts a build, and suspends it once its draft has been given its space."""
    build = start_build("raster", "work/o", cores=1, draft_size=1)
    build.send_signal(signal.SIGSTOP)
    atexit.register(build.kill)
    return build


def finish(build):
    build.send_signal(signal.SIGCONT)
    message = build.communicate()[1]
    return build.returncode, message


def check_newcomer(make, exit_code, message):
    write_earlier("work/o")
    build = suspended_build()
    os.rename("work/o", "work/moved")
    make("work/o")
    made = os.lstat("work/o")
    code, printed = finish(build)
    assert code == exit_code and printed.startswith(f"pyramid: work/o{message}"), (code, printed)
    assert os.lstat("work/o") == made and is_earlier("work/moved")
    assert sorted(os.listdir("work")) == ["moved", "o"]
    os.remove("work/o")
    os.remove("work/moved")


def permissions(path):
    found = os.stat(path)
    return found.st_mode, found.st_uid, found.st_gid, ACL in os.listxattr(path) and os.getxattr(path, ACL)


def share_with_one_user(path):
    """Lets user 7 read it, and not its group, though its mode then looks like 640."""
    entries = [(1, 6, -1), (2, 4, 7), (4, 0, -1), (16, 4, -1), (32, 0, -1)]
    os.setxattr(path, ACL, struct.pack("<I", 2) + b"".join(struct.pack("<HHi", *entry) for entry in entries))


def check_permissions(*changes):
    """Makes each change in turn during a rebuild, which has to keep it."""
    write_earlier("work/o")
    for change in changes:
        build = suspended_build()
        try:
            change("work/o")
        except OSError as error:
            print("skipped a change that this user or disk can't make:", error)
        wanted, earlier = permissions("work/o"), os.stat("work/o")
        assert finish(build) == (0, "")
        assert permissions("work/o") == wanted and os.stat("work/o").st_ino != earlier.st_ino
        assert os.listdir("work") == ["o"]
    os.remove("work/o")


def check_leftovers():
    """Kills some of five builds while the first still runs, and the last once it's alone."""
    first, second, third, fourth, last = [suspended_build() for _ in range(5)]
    for build in [second, fourth]:
        build.kill()
        build.communicate()
    assert finish(third) == (0, "") and len(os.listdir("work")) == 3
    assert finish(first) == (0, "") and len(os.listdir("work")) == 2
    last.kill()
    last.communicate()
    assert finish(suspended_build()) == (0, "") and os.listdir("work") == ["o"]


def check_crowd():
    """Builds that clear up at the same time mustn't take each other's drafts."""
    write_raster("small", [[(1.0, 1)] * 9], [0] * 9)
    for _ in range(5):
        command = [PROGRAM, "build", "small", "work/o"]
        builds = [subprocess.Popen(command, stdout=subprocess.DEVNULL) for _ in range(20)]
        assert [build.wait() for build in builds] == [0] * 20
        assert os.listdir("work") == ["o"]


write_slow_raster("raster")
os.mkdir("work")

for target in ["moved", "missing", "."]:
    check_newcomer(lambda path: os.symlink(target, path), 2, " became a link")
for make in [os.mkfifo, socket.socket(socket.AF_UNIX).bind]:
    check_newcomer(make, 1, ": it's a pipe, a socket or a device")

check_permissions(lambda path: os.chmod(path, 0o600), lambda path: os.chown(path, 5, 6))
check_permissions(share_with_one_user, lambda path: os.removexattr(path, ACL))

check_leftovers()
check_crowd()

os.remove("work/o")
os.remove("raster")
