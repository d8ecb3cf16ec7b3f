#!/usr/bin/env python3
# No command holds a row, a column or the whole of a page, whichever way the page is large.
import subprocess

from harness import Page, write_checks

MAX_MEGABYTES = 24  # Each page's text takes over 30 MB.

checks = write_checks()
for width, height in [(32_000_000, 1), (1, 16_000_000), (6000, 6000)]:
    page = Page(f"{width}x{height}", "--memory", 1024, max_megabytes=MAX_MEGABYTES)
    whole = (0, 0, width, height)
    area, line = width * height, max(width, height)
    page.run("new", width, height)
    assert page.run("fill", 0, 0) == f"{area} pixels changed\n"
    page.run("export", *whole, "--format", "pbm", stdout=subprocess.DEVNULL)
    with open("grid", "w") as grid:
        page.run("export", *whole, stdout=grid)
    assert page.run("draw", "rect", *whole, "--erase") == f"{area} pixels changed\n"
    assert page.run("draw", "line", 0, 0, width - 1, height - 1) == f"{line} pixels changed\n"
    assert page.run("undo") == "undone, 2 steps left\n"
    assert page.run("draw", "grid", 0, 0, "grid") == f"{area} pixels changed\n"
    assert "tiles: 0 blank" in page.run("info")
    assert page.run("fill", 0, 0, "--erase", "--tone", checks) == f"{area // 2} pixels changed\n"
