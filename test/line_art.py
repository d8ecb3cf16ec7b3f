#!/usr/bin/env python3
# Fills with --lines and --tone are quick on real pages, take little memory, and survive a kill.
from harness import Page, write_checks

MAX_MEGABYTES = 96

inside_lines = ("--layer", 2, "--lines", 1)
toned = (*inside_lines, "--tone", write_checks())

manga = Page("manga", max_megabytes=MAX_MEGABYTES, max_seconds=1)
manga.run("new", 12_142, 17_197, "--layers", 2)
manga.run("draw", "rect", 990, 990, 6020, 7020)
manga.run("draw", "rect", 1000, 1000, 6000, 7000, "--erase")
assert manga.run("fill", 2000, 2001, *toned) == "21000000 pixels changed\n"
assert manga.run("fill", 2000, 2001, *toned) == "0 pixels changed\n"
assert manga.run("export", 998, 999, 6, 2, "--layer", "1,2") == "######\n###.#.\n"

# A wall runs through each tile, so the bitmaps of this area alone would take 192 MiB.
HEIGHT = 24_576 * 256
tall = Page("tall", max_megabytes=MAX_MEGABYTES, max_seconds=60)
tall.run("new", 256, HEIGHT, "--layers", 2)
tall.run("draw", "rect", 100, 0, 1, HEIGHT)
before = tall.digests()
tall.kill_fill(0, 0, *toned)
assert tall.run("export", 0, 0, 2, 1, "--layer", 2) == "..\n"
assert tall.digests() == before
assert tall.run("fill", 0, 0, *toned) == f"{50 * HEIGHT} pixels changed\n"
tall.run("undo")
assert tall.digests() == before

SIDE = 1_000_000
huge = Page("huge", max_megabytes=MAX_MEGABYTES, max_seconds=60)
huge.run("new", SIDE, SIDE, "--layers", 2)
assert huge.run("fill", 0, 0, *inside_lines) == f"{SIDE * SIDE} pixels changed\n"
