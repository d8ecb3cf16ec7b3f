#!/usr/bin/env python3
# Fills a page whose pixels would take 31 GB, kills a fill partway, and undoes the rest.
from harness import Page

SIDE = 500_000

page = Page("page", max_megabytes=128)
page.run("new", SIDE, SIDE)
page.run("draw", "line", 0, 0, SIDE - 1, SIDE - 1)
before = page.digests()

page.kill_fill(1, 0)
assert page.run("export", 0, 0, 3, 2) == "#..\n.#.\n"
assert page.digests() == before

triangle = SIDE * (SIDE - 1) // 2
assert page.run("fill", 1, 0) == f"{triangle} pixels changed\n"
assert page.run("export", SIDE - 3, SIDE - 3, 3, 3) == "###\n.##\n..#\n"
assert page.run("fill", 0, 1) == f"{triangle} pixels changed\n"
assert f"0 blank, {(-(-SIDE // 256)) ** 2} solid, 0 run-length, 0 raw" in page.run("info")
page.run("undo")
page.run("undo")
assert page.digests() == before
