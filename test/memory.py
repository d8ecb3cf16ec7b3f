#!/usr/bin/env python3
# At the default --memory, a page of raw tiles doesn't fill memory, and a work list goes to disk.
import os
import subprocess

from harness import Page

MAX_MEGABYTES = 96
TILES = 24_576  # Their codes take 192 MiB.
TILES_PER_GRID = 2048

# Each tile begins with 40 rows of checks, which make it raw. A fill gets past them on the right.
with open("checks", "w") as grid:
    for _ in range(TILES_PER_GRID):
        grid.write(("#." * 126 + "\n" + ".#" * 126 + "\n") * 20 + "\n" * 216)

height = TILES * 256
tall = Page("tall", max_megabytes=MAX_MEGABYTES)
tall.run("new", 256, height)
for tile in range(0, TILES, TILES_PER_GRID):
    tall.run("draw", "grid", 0, tile * 256, "checks")

all_raw = f"0 blank, 0 solid, 0 run-length, {TILES} raw"
assert all_raw in tall.run("info")
tall.run("export", 0, 0, 1, height, stdout=subprocess.DEVNULL)
tall.run("fill", 255, 0)
assert all_raw in tall.run("info")
assert tall.run("export", 0, height - 1, 2, 1) == "##\n"
tall.run("undo")
assert tall.run("export", 0, height - 1, 2, 1) == "..\n"
assert tall.run("undo", "--steps", TILES // TILES_PER_GRID) == "undone, 0 steps left\n"
assert f"{TILES} blank" in tall.run("info")

# The fill removes its work file's name at once, so a second name is how we see what it wrote.
SIDE = 400_000
wide = Page("wide", max_megabytes=MAX_MEGABYTES)
wide.run("new", SIDE, SIDE)
open("work", "w").close()
os.link("work", "wide/canvas.work")
assert wide.run("fill", SIDE // 2, SIDE // 2) == f"{SIDE * SIDE} pixels changed\n"
written = os.path.getsize("work")
assert written > 0, "the work list never went to disk"
assert written < 1_000_000, f"the work list took {written} bytes, more than a ring of tiles"

# One row of this page, as text, is larger than the memory that a command may take.
LENGTH = 128_000_000
long = Page("long", max_megabytes=MAX_MEGABYTES)
long.run("new", LENGTH, 1)
long.run("draw", "rect", LENGTH - 3, 0, 3, 1)
with open("row", "w") as row:
    long.run("export", 0, 0, LENGTH, 1, stdout=row)
assert long.run("draw", "grid", 0, 0, "row", "--erase") == "3 pixels changed\n"
