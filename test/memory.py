#!/usr/bin/env python3
# At the default --memory, a page of raw tiles doesn't fill memory, and a work list goes to disk.
import os
import resource
import subprocess

MAX_MEGABYTES = 96
TILES = 24_576  # Their codes take 192 MiB.
TILES_PER_GRID = 2048


def run(*arguments, stdout=subprocess.PIPE):
    command = [os.environ["PROGRAM"], *map(str, arguments)]
    output = subprocess.run(command, check=True, stdout=stdout, text=True).stdout
    megabytes = resource.getrusage(resource.RUSAGE_CHILDREN).ru_maxrss // 1024
    assert megabytes < MAX_MEGABYTES, f"{arguments} took {megabytes} MB"
    return output


# Each tile begins with 40 rows of checks, which make it raw. A fill gets past them on the right.
with open("checks", "w") as grid:
    for _ in range(TILES_PER_GRID):
        grid.write(("#." * 126 + "\n" + ".#" * 126 + "\n") * 20 + "\n" * 216)

height = TILES * 256
run("tall", "new", 256, height)
for tile in range(0, TILES, TILES_PER_GRID):
    run("tall", "draw", "grid", 0, tile * 256, "checks")

all_raw = f"0 blank, 0 solid, 0 run-length, {TILES} raw"
assert all_raw in run("tall", "info")
run("tall", "export", 0, 0, 1, height, stdout=subprocess.DEVNULL)
run("tall", "fill", 255, 0)
assert all_raw in run("tall", "info")
assert run("tall", "export", 0, height - 1, 2, 1) == "##\n"
run("tall", "undo")
assert run("tall", "export", 0, height - 1, 2, 1) == "..\n"
assert run("tall", "undo", "--steps", TILES // TILES_PER_GRID) == "undone, 0 steps left\n"
assert f"{TILES} blank" in run("tall", "info")

# The fill removes its work file's name at once, so a second name is how we see what it wrote.
SIDE = 400_000
run("wide", "new", SIDE, SIDE)
open("work", "w").close()
os.link("work", "wide/canvas.work")
assert run("wide", "fill", SIDE // 2, SIDE // 2) == f"{SIDE * SIDE} pixels changed\n"
written = os.path.getsize("work")
assert written > 0, "the work list never went to disk"
assert written < 1_000_000, f"the work list took {written} bytes, more than a ring of tiles"

# One row of this page, as text, is larger than the memory that a command may take.
LENGTH = 128_000_000
run("long", "new", LENGTH, 1)
run("long", "draw", "rect", LENGTH - 3, 0, 3, 1)
with open("row", "w") as row:
    run("long", "export", 0, 0, LENGTH, 1, stdout=row)
assert run("long", "draw", "grid", 0, 0, "row", "--erase") == "3 pixels changed\n"
