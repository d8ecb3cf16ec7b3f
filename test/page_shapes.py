#!/usr/bin/env python3
# No command holds a row, a column or the whole of a page, whichever way the page is large.
import os
import resource
import subprocess

MAX_MEGABYTES = 24  # Each page's text takes over 30 MB.

with open("checks", "w") as tone:
    tone.write("#.\n.#\n")

for width, height in [(32_000_000, 1), (1, 16_000_000), (6000, 6000)]:
    page = f"{width}x{height}"

    def run(*arguments, stdout=subprocess.PIPE):
        command = [os.environ["PROGRAM"], page, "--memory", "1024", *map(str, arguments)]
        output = subprocess.run(command, check=True, stdout=stdout, text=True).stdout
        megabytes = resource.getrusage(resource.RUSAGE_CHILDREN).ru_maxrss // 1024
        assert megabytes < MAX_MEGABYTES, f"{page}: {arguments} took {megabytes} MB"
        return output

    whole = (0, 0, width, height)
    area, line = width * height, max(width, height)
    run("new", width, height)
    assert run("fill", 0, 0) == f"{area} pixels changed\n"
    run("export", *whole, "--format", "pbm", stdout=subprocess.DEVNULL)
    with open("grid", "w") as grid:
        run("export", *whole, stdout=grid)
    assert run("draw", "rect", *whole, "--erase") == f"{area} pixels changed\n"
    assert run("draw", "line", 0, 0, width - 1, height - 1) == f"{line} pixels changed\n"
    assert run("undo") == "undone, 2 steps left\n"
    assert run("draw", "grid", 0, 0, "grid") == f"{area} pixels changed\n"
    assert "tiles: 0 blank" in run("info")
    assert run("fill", 0, 0, "--erase", "--tone", "checks") == f"{area // 2} pixels changed\n"
