#!/usr/bin/env python3
# Exports that keep overlapping don't hold off a change, and two that feed one reader don't hang.
import time

from harness import Page, output_of, prints_within

SIDE = 2000  # An export of this size doesn't fit in a pipe.

page = Page("page")
page.run("new", SIDE, SIDE)


def start_export():
    return page.start("export", 0, 0, SIDE, SIDE)


# Each export is only read once the next has begun to print, or has been waiting for a second.
running = start_export()
assert prints_within(running, 30)
change = page.start("draw", "rect", 0, 0, 2, 1)
deadline = time.monotonic() + 30
while change.poll() is None:
    assert time.monotonic() < deadline, "the exports held off the change"
    later = start_export()
    prints_within(later, 1)
    output_of(running)
    running = later
assert output_of(change) == "2 pixels changed\n"

# Now the running export isn't read until a later one, which has given way, is done.
assert prints_within(running, 30)
change = page.start("undo")
deadline = time.monotonic() + 30
waited = 0
while waited < 5:
    began = time.monotonic()
    assert began < deadline, "no export waited for the change"
    later = start_export()
    assert prints_within(later, 30), "an export waited for good"
    waited = time.monotonic() - began
    assert output_of(later).startswith("##.")
assert output_of(running).startswith("##.")
assert output_of(change) == "undone, 0 steps left\n"
