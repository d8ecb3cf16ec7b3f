#!/usr/bin/env python3
# Exports that keep overlapping don't hold off a change, and two that feed one reader don't hang.
import os
import select
import subprocess
import time

SIDE = 2000  # An export of this size doesn't fit in a pipe.


def start(*arguments):
    command = [os.environ["PROGRAM"], "page", *map(str, arguments)]
    return subprocess.Popen(command, stdout=subprocess.PIPE)


def start_export():
    return start("export", 0, 0, SIDE, SIDE)


def prints_within(process, seconds):
    return bool(select.select([process.stdout], [], [], seconds)[0])


def output_of(process):
    output = process.communicate()[0]
    assert process.returncode == 0
    return output


output_of(start("new", SIDE, SIDE))

# Each export is only read once the next has begun to print, or has been waiting for a second.
running = start_export()
assert prints_within(running, 30)
change = start("draw", "rect", 0, 0, 2, 1)
deadline = time.monotonic() + 30
while change.poll() is None:
    assert time.monotonic() < deadline, "the exports held off the change"
    later = start_export()
    prints_within(later, 1)
    output_of(running)
    running = later
assert output_of(change) == b"2 pixels changed\n"

# Now the running export isn't read until a later one, which has given way, is done.
assert prints_within(running, 30)
change = start("undo")
deadline = time.monotonic() + 30
waited = 0
while waited < 5:
    began = time.monotonic()
    assert began < deadline, "no export waited for the change"
    later = start_export()
    assert prints_within(later, 30), "an export waited for good"
    waited = time.monotonic() - began
    assert output_of(later).startswith(b"##.")
assert output_of(running).startswith(b"##.")
assert output_of(change) == b"undone, 0 steps left\n"
