#!/usr/bin/env python3
# Exports never wait for one another's output to be read, whichever of them reverses a killed fill.
import os
import select
import shutil
import signal
import subprocess
import time

SIDE = 1000  # An export of this size doesn't fit in a pipe.


def start(page, *arguments):
    command = [os.environ["PROGRAM"], page, *map(str, arguments)]
    return subprocess.Popen(command, stdout=subprocess.PIPE)


assert start("killed", "new", 1_000_000, 1_000_000).wait() == 0
fill = start("killed", "--memory", 1024, "fill", 0, 0)
while fill.poll() is None and os.path.getsize("killed/canvas.tiles") == 0:
    time.sleep(0.001)
fill.kill()
assert fill.wait() == -signal.SIGKILL, "the fill ended before it could be killed"

for attempt in range(20):
    page = shutil.copytree("killed", f"page{attempt}")
    exports = [start(page, "export", 0, 0, SIDE, SIDE) for _ in range(4)]
    try:
        for export in exports:
            assert select.select([export.stdout], [], [], 30)[0], "an export waited for another"
        for export in exports:
            assert export.stdout.read() == (b"." * SIDE + b"\n") * SIDE
            assert export.wait() == 0
    finally:
        for export in exports:
            export.kill()
